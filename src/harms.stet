// What must never happen to someone who trusts a verdict. These claims start from the processes and
// their descriptors, and say nothing of channels or routes. So they check the definitions in
// jobs.stet and flows.stet, as well as the code.
import ./commands { Listing, Roles, Table }
import ./conventions { Convention }
import ./findings
import ./jobs { Descriptor, Process }
import ./routes { Route }
import ./flows

spec fn roles_in(listing: Listing, convention: Convention) -> Roles {
  if listing is :listed(row) { row.roles.of(convention) } else { Roles {} }
}

// If one step's output is another's input, and the second depends on what the first produces with
// another setting, that's reported as a mismatch between those two.
pub proof fn neighbors_that_disagree_are_named(
  processes: [Process],
  known: Table,
  convention: Convention,
  producer: Size,
  output: Descriptor,
  consumer: Size,
  input: Descriptor,
) {
  require producer < processes.size, consumer < processes.size
  require roles_in(
    known.look_up(processes[producer].command, processes[producer].arguments),
    convention,
  ).produces
  require roles_in(
    known.look_up(processes[consumer].command, processes[consumer].arguments),
    convention,
  ).depends
  require processes[producer].descriptors.has(output), processes[consumer].descriptors.has(input)
  require output.number == 1 and output.can_write and output.kind != :socket
  require input.number == 0 and input.can_read and input.file == output.file
  require processes[producer].choices.of(convention).meaning.key() is some(given)
    and processes[consumer].choices.of(convention).meaning.key() is some(wanted)
    and given != wanted

  claim if jobs.connect(processes, known) returns job and findings.examine(job) returns found {
    found.verdict == :mismatch and flows.is_traced(found.mismatches, convention, producer, consumer)
  }

  if jobs.connect(processes, known) returns job {
    prove any channel in job.channels { channel.file == input.file }
    at = job.channels.find_where(channel => channel.file == input.file) else return
    prove any end in job.channels[at].writers { end.step == producer and not end.may_be_idle }
    prove any end in job.channels[at].readers { end.step == consumer and not end.may_be_idle }
    route: Route = [producer, job.steps.size + at, consumer]
    prove flows.is_mismatch(job, convention, route)
  }
}

// A job isn't signed off while a step depends on what it reads from a socket, or from a pipe that
// nothing in the job has open for writing.
pub proof fn a_hidden_writer_is_never_clean(
  processes: [Process],
  known: Table,
  convention: Convention,
  consumer: Size,
  input: Descriptor,
) {
  require consumer < processes.size
  require roles_in(
    known.look_up(processes[consumer].command, processes[consumer].arguments),
    convention,
  ).depends
  require processes[consumer].descriptors.has(input)
  require input.can_read and input.number != 1 and input.number != 2
  require every process in processes {
    every other in process.descriptors {
      if other.file == input.file {
        other.kind == :socket or (other.kind == :pipe and not other.can_write)
      }
    }
  }

  claim if jobs.connect(processes, known) returns job and findings.examine(job) returns found {
    found.verdict != :clean
  }

  if jobs.connect(processes, known) returns job {
    prove any channel in job.channels { channel.file == input.file }
    at = job.channels.find_where(channel => channel.file == input.file) else return

    // A writer would have to be one of the descriptors that were ruled out above.
    prove every process in processes {
      every other in process.descriptors { other.file != input.file or not other.goes(:writes) }
    }

    prove job.channels[at].ends(:writes).first() is none
    prove job.channels[at].writers.is_empty()
    prove any end in job.channels[at].readers { end.step == consumer }
    route: Route = [job.steps.size + at, consumer]
    prove flows.is_outside_input(job, convention, route)
  }
}

// Nor is it signed off with a process that can't be read, or whose command has no row at all.
pub proof fn a_stranger_is_never_clean(processes: [Process], known: Table, stranger: Size) {
  require stranger < processes.size
  require processes[stranger].trouble is not none
    or every row in known.rows { row.command != processes[stranger].command }

  claim if jobs.connect(processes, known) returns job and findings.examine(job) returns found {
    found.verdict != :clean
  }
}
