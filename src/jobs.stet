// Joins a job's processes to each other by the pipes and files that they have open.
import ./commands { Listing, Table }
import ./conventions { Choice, PerConvention }

pub type Kind = pipe | file | socket

// A file's identity doesn't depend on the name that it was opened by.
pub data FileId { device: Int, inode: Int }

pub data Descriptor {
  number: Int,
  file: FileId,
  kind: Kind,
  name: Text,
  can_read: Bool,
  can_write: Bool,
}

pub data Process {
  pid: Int,
  parent: Int,
  command: Text,
  arguments: List<Text>,
  choices: PerConvention<Choice>,
  descriptors: List<Descriptor>,
  // Why some of the above couldn't be read, if that's so.
  trouble: Text? = none,
}

pub data Step { process: Process, listing: Listing }

// Where a step reads or writes a channel.
pub data End {
  step: Size,
  descriptor: Int,
  // The step may only have inherited this descriptor, and never use it.
  may_be_idle: Bool,
}

pub data Channel { name: Text, kind: Kind, writers: List<End> = [], readers: List<End> = [] }

pub data Job { steps: List<Step>, channels: List<Channel> }

pub fn connect(processes: [Process], known: Table) -> Job {
  var held = Set<(Int, Int, FileId)>()
  for process in processes {
    for descriptor in process.descriptors {
      held.add((process.pid, descriptor.number, descriptor.file))
    }
  }

  var channels = Map<FileId, Channel>()
  for step, process in processes {
    for descriptor in process.descriptors {
      is_inherited = held.has((process.parent, descriptor.number, descriptor.file))
      may_be_idle = is_inherited and not process.was_told_of(descriptor)
      end = End { step, descriptor: descriptor.number, may_be_idle }
      edit channel = channels.get_or_insert(descriptor.file, Channel {
        name: descriptor.name,
        kind: descriptor.kind,
      })

      if descriptor.is_input() { channel.readers.push(end) }
      if descriptor.is_output() { channel.writers.push(end) }
    }
  }

  steps = processes.map(process => {
    Step { process, listing: known.look_up(process.command, process.arguments) }
  })

  Job { steps, channels: channels.values() }
}

// A standard stream has its usual direction, even if it was opened for both.
fn Descriptor.is_input(self) -> Bool { @can_read and not (@can_write and @number is 1 | 2) }

// What's written to a socket goes to its peer, which isn't traced, and never to its own readers.
fn Descriptor.is_output(self) -> Bool {
  @can_write and not (@can_read and @number == 0) and @kind != :socket
}

// A command knows of its standard streams, and of a descriptor that's named as in /dev/fd/63.
fn Process.was_told_of(self, descriptor: Descriptor) -> Bool {
  descriptor.number <= 2 or @arguments.any(word => word.ends_with("/fd/{descriptor.number}"))
}

// Whether it's read, though nothing in the job is known to write to it. A descriptor that's open
// for both doesn't account for what it reads.
pub fn Channel.is_fed_from_outside(self) -> Bool {
  @readers.any(reader => @writers.all(writer => writer == reader or writer.may_be_idle))
}
