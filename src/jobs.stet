// Joins a job's processes to each other by the pipes and files that they have open.
import ./commands { Listing, Table }
import ./conventions { Choice, Convention, Meaning, PerConvention }
import ./zones

pub type Kind = pipe | file | socket

// A file's identity doesn't depend on the name that it was opened by.
pub data FileId { device: Int, inode: Int }

pub data Descriptor {
  number: Int,
  file: FileId,
  kind: Kind,
  name: Text,
  can_read: Bool,
  can_write: Bool,
  appends: Bool = false,
  // What its file was like at this look.
  is_empty: Bool = false,
  modified: Moment = Moment.epoch(),
}

// Why a process can't be read.
pub type Trouble =
  | io_error(message: Text)
  | bad_format
  // It was starting another program or exiting, so its parts may not belong together.
  | changing
  | overwritten_environment

pub data Process {
  pid: Int,
  parent: Int,
  command: Text,
  // Its name had a blank in it, and `command` comes from what was before that.
  may_be_title: Bool = false,
  arguments: List<Text>,
  choices: PerConvention<Choice>,
  descriptors: List<Descriptor>,
  // Why some of the above couldn't be read, if that's so.
  trouble: Trouble? = none,
}

// A title says nothing of what's running, so it gets no row.
pub fn Process.listing_in(self, known: Table) -> Listing {
  if @may_be_title { :unlisted } else { known.look_up(@command, @arguments) }
}

pub data Step { process: Process, listing: Listing }

const utc_by_table = Choice { meaning: zones.utc, origin: "UTC (by the table)" }

// What a step is judged by. If its row says utc, its own zone plays no part.
pub spec fn Step.meaning(self, convention: Convention) -> Meaning {
  match (convention, @listing) {
    (:timezone, :listed(row)) if row.uses_utc => zones.utc
    else => @process.choices.of(convention).meaning
  }
}

pub fn Step.choice(self, convention: Convention) -> read Choice {
  claim result.meaning == @meaning(convention)

  if convention == :timezone and @listing is :listed(row) and row.uses_utc { return utc_by_table }
  @process.choices.of(convention)
}

// Where a step reads or writes a channel.
pub data End {
  step: Size,
  descriptor: Int,
  // The step may only have inherited this descriptor, and never use it.
  may_be_unused: Bool,
  // It's a writer that had closed the channel, and its data may have gone before the readers came.
  may_be_lost: Bool = false,
}

pub fn End.is_certain(self) -> Bool { not @may_be_unused and not @may_be_lost }

// Data that no step is known to have written.
pub type Outside =
  | unseen_writer  // Something has written it during the job, or may have.
  | input_file     // It was there before.

// Each of its writers feeds each of its readers.
pub data Channel {
  file: FileId,
  name: Text,
  kind: Kind,
  writers: List<End> = [],
  readers: List<End> = [],
  outside: Outside? = none,
}

// A reason that a watch may not have seen the whole job.
pub type Lapse =
  | stopped  // It was stopped before the job ended.
  | gap      // More than 2 seconds passed between two of its looks.

// How much of the job's run was looked at.
pub type Coverage = one_look | watch(lapses: List<Lapse>)

pub fn Coverage.lapses(self) -> List<Lapse> {
  if self is :watch(lapses) { lapses } else { [] }
}

pub data Job { steps: List<Step>, channels: List<Channel>, coverage: Coverage = :one_look }
  where every channel in channels {
    channel.writers.all(end => end.step < steps.size)
      and channel.readers.all(end => end.step < steps.size)
  }

pub type Direction = reads | writes

pub spec fn Channel.ends(self, direction: Direction) -> [End] {
  if direction == :reads { @readers } else { @writers }
}

// One that's open both ways is read and written, except that 0 is only read, and 1 and 2 are only
// written. Nothing is ever seen to write to a socket.
pub spec fn Descriptor.goes(self, direction: Direction) -> Bool {
  is_two_way = @can_read and @can_write
  match direction {
    :reads => if is_two_way { @number != 1 and @number != 2 } else { @can_read }
    :writes => @kind != :socket and if is_two_way { @number != 0 } else { @can_write }
  }
}

spec fn holds(processes: [Process], pid: Int, number: Int, file: FileId) -> Bool {
  any process in processes {
    process.pid == pid
      and any held in process.descriptors { held.number == number and held.file == file }
  }
}

// It's above 2, the process's parent has it too, and no argument names it.
pub spec fn may_be_unused(processes: [Process], process: Process, descriptor: Descriptor) -> Bool {
  descriptor.number > 2
    and holds(processes, process.parent, descriptor.number, descriptor.file)
    and every word in process.arguments { not word.ends_with("/fd/{descriptor.number}") }
}

// The end stands for this descriptor of its step.
spec fn End.is_for(self, processes: [Process], descriptor: Descriptor) -> Bool {
  @step < processes.size
    and @descriptor == descriptor.number
    and @may_be_unused == may_be_unused(processes, processes[@step], descriptor)
    and not @may_be_lost
}

// The descriptor has an end in its file's channel, for each way that it goes.
spec fn Channel.includes(self, processes: [Process], step: Int, descriptor: Descriptor) -> Bool {
  @file == descriptor.file and every direction: Direction {
    if descriptor.goes(direction) {
      any end in @ends(direction) { end.step == step and end.is_for(processes, descriptor) }
    }
  }
}

// Each end stands for a descriptor that has the channel's file open in that direction, and the
// channel's name and kind are those of a descriptor for that file.
spec fn Channel.is_real(self, processes: [Process]) -> Bool {
  (any process in processes {
    any descriptor in process.descriptors {
      descriptor.file == @file and descriptor.name == @name and descriptor.kind == @kind
    }
  })
    and every direction: Direction {
      every end in @ends(direction) {
        end.step < processes.size and any descriptor in processes[end.step].descriptors {
          descriptor.file == @file
            and descriptor.goes(direction)
            and end.is_for(processes, descriptor)
        }
      }
    }
}

pub fn connect(processes: [Process], known: Table) -> Job {
  // Each process is one step, with the row for its own command line, unless that may be a title.
  claim result.steps.size == processes.size and result.coverage == :one_look
  claim every at, step in result.steps {
    step.process == processes[at]
      and if processes[at].may_be_title {
        step.listing == :unlisted
      } else {
        step.listing == known.look_up(processes[at].command, processes[at].arguments)
      }
  }

  // No descriptor is lost, none is made up, and no file is split over two channels.
  claim every step, process in processes {
    every descriptor in process.descriptors {
      any channel in result.channels { channel.includes(processes, step, descriptor) }
    }
  }

  claim every channel in result.channels { channel.is_real(processes) }
  claim every at, channel in result.channels {
    every earlier in 0..at { result.channels[earlier].file != channel.file }
  }

  // A file that lacks a writer is an input, and a pipe or a socket has one that can't be seen.
  claim every channel in result.channels {
    (channel.outside == :input_file) == (channel.lacks_writer() and channel.kind == :file)
      and (channel.outside == :unseen_writer) == (channel.lacks_writer() and channel.kind != :file)
  }

  steps = processes.map(process => Step { process, listing: process.listing_in(known) })
  channels = channels_of(processes).values().map(channel => {
    Channel { ..channel, outside: channel.outside_at_one_look() }
  })

  Job { steps, channels }
}

// What some processes have open, as a pid, a descriptor's number and its file.
pub type Held = Set<(Int, Int, FileId)>

pub fn Process.add_to(self, edit held: Held) {
  for descriptor in @descriptors { held.add((@pid, descriptor.number, descriptor.file)) }
}

fn held_by(processes: [Process]) -> Held {
  claim every key: (Int, Int, FileId) { result.has(key) == holds(processes, key.0, key.1, key.2) }

  var held = Held()
  for process in processes { process.add_to(edit held) }
  held
}

spec fn is_connected(
  channels: Map<FileId, Channel>,
  processes: [Process],
  step: Int,
  descriptor: Descriptor,
) -> Bool {
  channels.get(descriptor.file) is some(channel) and channel.includes(processes, step, descriptor)
}

fn channels_of(processes: [Process]) -> Map<FileId, Channel> {
  claim every file, channel in result { channel.file == file and channel.is_real(processes) }
  claim every step, process in processes {
    every descriptor in process.descriptors { is_connected(result, processes, step, descriptor) }
  }

  held = held_by(processes)
  var channels = Map<FileId, Channel>()
  for step, process in processes {
    for at, descriptor in process.descriptors {
      invariant every file, channel in channels {
        channel.file == file and channel.is_real(processes)
      }

      invariant every earlier in 0..step {
        every other in processes[earlier].descriptors {
          is_connected(channels, processes, earlier, other)
        }
      }

      invariant every earlier in 0..at {
        is_connected(channels, processes, step, process.descriptors[earlier])
      }

      end = End {
        step,
        descriptor: descriptor.number,
        may_be_unused: descriptor.may_be_unused(process, held),
      }

      prove end.is_for(processes, descriptor)
      edit channel = channels.get_or_insert(descriptor.file, Channel {
        file: descriptor.file,
        name: descriptor.name,
        kind: descriptor.kind,
      })

      if descriptor.is_input() { channel.readers.push(end) }
      if descriptor.is_output() { channel.writers.push(end) }
      prove descriptor.goes(:reads) == descriptor.is_input()
      prove descriptor.goes(:writes) == descriptor.is_output()
      prove channel.includes(processes, step, descriptor)
      prove channel.is_real(processes)
    }
  }

  channels
}

// A standard stream has its usual direction, even if it was opened for both.
pub fn Descriptor.is_input(self) -> Bool { @can_read and not (@can_write and @number is 1 | 2) }

// What's written to a socket goes to its peer, which isn't traced, and never to its own readers.
pub fn Descriptor.is_output(self) -> Bool {
  @can_write and not (@can_read and @number == 0) and @kind != :socket
}

// `held` is what all of the job's processes have open.
pub fn Descriptor.may_be_unused(self, process: Process, held: Held) -> Bool {
  held.has((process.parent, @number, @file)) and not process.was_told_of(self)
}

// A command knows of its standard streams, and of a descriptor that's named as in /dev/fd/63.
fn Process.was_told_of(self, descriptor: Descriptor) -> Bool {
  descriptor.number <= 2 or @arguments.any(word => word.ends_with("/fd/{descriptor.number}"))
}

// Some reader has no writer but itself, or ones that may be unused.
pub spec fn Channel.lacks_writer(self) -> Bool {
  any reader in @readers {
    not any writer in @writers { not writer.may_be_unused and writer != reader }
  }
}

// Whether it's read, though nothing in the job is known to write to it. A descriptor that's open
// for both doesn't account for what it reads.
pub fn Channel.is_fed_from_outside(self) -> Bool {
  claim result == @lacks_writer()

  @readers.any(reader => @writers.all(writer => writer == reader or writer.may_be_unused))
}

fn Channel.outside_at_one_look(self) -> Outside? {
  if not @is_fed_from_outside() { return none }
  if @kind == :file { :input_file } else { :unseen_writer }
}
