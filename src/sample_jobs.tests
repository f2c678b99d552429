// Helpers for building jobs in tests.
import ./commands { Table }
import ./conventions { Choice, Meaning, PerConvention }
import ./jobs { Descriptor, FileId, Job, Kind, Process }

pub const sample_table = """
  command  order             encoding   timezone
  sort     produces          preserves  preserves
  merge    depends,produces  preserves  preserves
  cat      preserves         preserves  preserves
  shuf     -                 preserves  preserves
  join     depends           -          -
  wc       -                 -          -
  date     -                 produces   produces
  load     -                 depends    depends
  bash     relays            relays     relays
  """

const supplied_bytes: [u8] = embed "../commands.table"

// The table that comes with the program.
pub fn supplied_table() -> Table { commands.parse(supplied_bytes.utf8_lossy()) }

pub fn reads(number: Int, inode: Int, kind: Kind = :pipe) -> Descriptor {
  file = FileId { device: 1, inode }
  Descriptor { number, file, kind, name: "{kind.name}:[{inode}]", can_read: true, can_write: false }
}

pub fn writes(number: Int, inode: Int, kind: Kind = :pipe) -> Descriptor {
  Descriptor { ..reads(number, inode, kind), can_read: false, can_write: true }
}

pub fn reads_and_writes(number: Int, inode: Int, kind: Kind = :pipe) -> Descriptor {
  Descriptor { ..reads(number, inode, kind), can_write: true }
}

// A process that has `setting` for every convention, where "?" is one that isn't known.
pub fn process(pid: Int, command: Str, setting: Str, descriptors: [Descriptor]) -> Process {
  meaning: Meaning = if setting == "?" { :unknown } else { :exact(setting) }
  choice = Choice { meaning, origin: setting }
  choices = PerConvention { order: choice, encoding: choice, timezone: choice }
  Process { pid, parent: 0, command, arguments: [], choices, descriptors }
}

pub fn job_of(processes: [Process]) -> Job { jobs.connect(processes, commands.parse(sample_table)) }

// Each stage is a command and its setting. Pids count from 1, and stage n writes to pipe n.
pub fn pipeline(stages: [(Text, Text)]) -> Job {
  job_of(List.filled_by(stages.size, index => {
    input: List<Descriptor> = if index == 0 { [] } else { [reads(0, index)] }
    process(index + 1, stages[index].0, stages[index].1, input + [writes(1, index + 1)])
  }))
}
