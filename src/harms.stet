// What must never happen to someone who trusts a verdict. These claims start from the processes and
// their descriptors, and use none of the definitions in jobs.stet and flows.stet, so they check
// those definitions as well as the code.
import ./commands { Listing, Roles, Table }
import ./conventions { Convention }
import ./findings
import ./jobs { Descriptor, Process }
import ./routes { Route }
import ./flows

spec fn roles_in(listing: Listing, convention: Convention) -> Roles {
  if listing is :listed(row) { row.roles.of(convention) } else { Roles {} }
}

// A job isn't signed off while a step depends on what it reads from a socket, or from a pipe that
// nothing in the job has open for writing.
pub proof fn a_hidden_writer_is_never_clean(
  processes: [Process],
  known: Table,
  convention: Convention,
  consumer: Size,
  input: Descriptor,
) {
  require consumer < processes.size
  require roles_in(
    known.look_up(processes[consumer].command, processes[consumer].arguments),
    convention,
  ).depends
  require processes[consumer].descriptors.has(input)
  require input.can_read and input.number != 1 and input.number != 2
  require every process in processes {
    every other in process.descriptors {
      if other.file == input.file {
        other.kind == :socket or (other.kind == :pipe and not other.can_write)
      }
    }
  }

  claim if jobs.connect(processes, known) returns job and findings.examine(job) returns found {
    found.verdict != :clean
  }

  if jobs.connect(processes, known) returns job {
    prove any channel in job.channels { channel.file == input.file }
    at = job.channels.find_where(channel => channel.file == input.file) else return
    prove job.channels[at].writers.is_empty()
    prove any end in job.channels[at].readers { end.step == consumer }
    route: Route = [job.steps.size + at, consumer]
    prove flows.is_outside_input(job, convention, route)
  }
}
