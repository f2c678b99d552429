// What must never happen to someone who trusts a verdict. These claims start from the processes and
// their descriptors, and say nothing of channels or routes. So they check the definitions in
// jobs.stet and flows.stet, as well as the code.
import ./commands { Listing, Roles, Table }
import ./conventions { Convention, Meaning }
import ./findings
import ./jobs { Descriptor, FileId, Process }
import ./flows
import ./nodes { Route }
import ./zones

spec fn roles_in(listing: Listing, convention: Convention) -> Roles {
  if listing is :listed(row) { row.roles.of(convention) } else { Roles {} }
}

spec fn setting_of(process: Process, known: Table, convention: Convention) -> Meaning {
  is_utc = convention == :timezone and process.listing_in(known) is :listed(row) and row.uses_utc
  if is_utc { zones.utc } else { process.choices.of(convention).meaning }
}

// If one step's output is another's input, and the second depends on what the first produces with
// another setting, that's reported as a mismatch between those two.
pub proof fn neighbors_that_disagree_are_named(
  processes: [Process],
  known: Table,
  convention: Convention,
  producer: Size,
  output: Descriptor,
  consumer: Size,
  input: Descriptor,
) {
  require producer < processes.size, consumer < processes.size
  require roles_in(processes[producer].listing_in(known), convention).produces
  require roles_in(processes[consumer].listing_in(known), convention).depends
  require processes[producer].descriptors.has(output), processes[consumer].descriptors.has(input)
  require output.number == 1 and output.can_write and output.kind != :socket
  require input.number == 0 and input.can_read and input.file == output.file
  require setting_of(processes[producer], known, convention).key() is some(given)
    and setting_of(processes[consumer], known, convention).key() is some(wanted)
    and given != wanted

  claim if jobs.connect(processes, known) returns job and findings.examine(job) returns found {
    found.verdict == :mismatch
      and flows.is_traced(found.mismatches, convention, :step(producer), :step(consumer))
  }

  if jobs.connect(processes, known) returns job {
    prove any channel in job.channels { channel.file == input.file }
    at = job.channels.find_where(channel => channel.file == input.file) else return
    prove any end in job.channels[at].writers { end.step == producer and not end.may_be_unused }
    prove any end in job.channels[at].readers { end.step == consumer and not end.may_be_unused }
    route: Route = [:step(producer), :channel(at), :step(consumer)]
    prove flows.is_mismatch(job, convention, route)
  }
}

// It's a socket, or a pipe that nothing in the job has open for writing.
spec fn has_hidden_writer(processes: [Process], file: FileId) -> Bool {
  every process in processes {
    every other in process.descriptors {
      if other.file == file {
        other.kind == :socket or (other.kind == :pipe and not other.can_write)
      }
    }
  }
}

// A job isn't signed off while a step depends on what it reads from one of those.
pub proof fn a_hidden_writer_is_never_clean(
  processes: [Process],
  known: Table,
  convention: Convention,
  consumer: Size,
  input: Descriptor,
) {
  require consumer < processes.size
  require roles_in(processes[consumer].listing_in(known), convention).depends
  require processes[consumer].descriptors.has(input)
  require input.can_read and input.number != 1 and input.number != 2
  require has_hidden_writer(processes, input.file)

  claim if jobs.connect(processes, known) returns job and findings.examine(job) returns found {
    found.verdict != :clean
  }

  if jobs.connect(processes, known) returns job {
    at = job.channels.find_where(channel => channel.file == input.file) else return

    // A writer would have to be one of the descriptors that were ruled out above.
    prove every process in processes {
      every other in process.descriptors { other.file != input.file or not other.goes(:writes) }
    }

    prove job.channels[at].ends(:writes).first() is none
    prove any end in job.channels[at].readers { end.step == consumer }
    route: Route = [:channel(at), :step(consumer)]
    prove flows.is_outside_input(job, convention, route)
  }
}

// Nor is it signed off if a shell has such a pipe or socket as its standard input, and writes to a
// step that depends on what it reads.
pub proof fn a_shell_hides_no_writer(
  processes: [Process],
  known: Table,
  convention: Convention,
  shell: Size,
  stdin: Descriptor,
  output: Descriptor,
  consumer: Size,
  input: Descriptor,
) {
  require shell < processes.size, consumer < processes.size
  require roles_in(processes[shell].listing_in(known), convention).relays
  require roles_in(processes[consumer].listing_in(known), convention).depends
  require processes[shell].descriptors.has(stdin), processes[shell].descriptors.has(output)
  require processes[consumer].descriptors.has(input)
  require stdin.number == 0 and stdin.can_read and has_hidden_writer(processes, stdin.file)
  require output.goes(:writes) and input.goes(:reads) and input.file == output.file

  claim if jobs.connect(processes, known) returns job and findings.examine(job) returns found {
    found.verdict != :clean
  }

  if jobs.connect(processes, known) returns job {
    prove any channel in job.channels { channel.file == stdin.file }
    prove any channel in job.channels { channel.file == input.file }
    into = job.channels.find_where(channel => channel.file == stdin.file) else return
    out_of = job.channels.find_where(channel => channel.file == input.file) else return
    prove every process in processes {
      every other in process.descriptors { other.file != stdin.file or not other.goes(:writes) }
    }

    prove job.channels[into].ends(:writes).first() is none
    prove any end in job.channels[into].readers { end.step == shell and end.descriptor == 0 }
    prove any end in job.channels[out_of].writers { end.step == shell }
    prove any end in job.channels[out_of].readers { end.step == consumer }
    route: Route = [:channel(into), :step(shell), :channel(out_of), :step(consumer)]
    prove flows.is_outside_input(job, convention, route)
  }
}

// Nor is it signed off with a process that can't be read, whose name may be a title, or whose
// command has no row at all.
pub proof fn a_stranger_is_never_clean(processes: [Process], known: Table, stranger: Size) {
  require stranger < processes.size
  require processes[stranger].trouble is not none
    or processes[stranger].may_be_title
    or every row in known.rows { row.command != processes[stranger].command }

  claim if jobs.connect(processes, known) returns job and findings.examine(job) returns found {
    found.verdict != :clean
  }
}
