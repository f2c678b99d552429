// Helpers for building jobs in tests.
import ./commands { Table }
import ./conventions { Choice, Meaning, PerConvention }
import ./environment { Environment }
import ./flows { Trace }
import ./jobs { Descriptor, FileId, Job, Kind, Process }

pub const sample_table = """
  command  order             encoding   timezone
  sort     produces          preserves  preserves
  merge    depends,produces  preserves  preserves
  cat      preserves         preserves  preserves
  shuf     -                 preserves  preserves
  join     depends           -          -
  wc       -                 -          -
  date     -                 produces   produces
  load     -                 depends    depends
  bash     relays            relays     relays
  """

const supplied_bytes: [u8] = embed "../commands.table"

// The table that comes with the program.
pub fn supplied_table() -> Table { commands.parse(supplied_bytes.utf8_lossy()) }

pub fn env_of(variables: [(Text, Text)]) -> Environment {
  Environment { variables: Map.of_pairs(variables) }
}

pub fn reads(number: Int, inode: Int, kind: Kind = :pipe) -> Descriptor {
  file = FileId { device: 1, inode }
  Descriptor { number, file, kind, name: "{kind.name}:[{inode}]", can_read: true, can_write: false }
}

pub fn writes(number: Int, inode: Int, kind: Kind = :pipe) -> Descriptor {
  Descriptor { ..reads(number, inode, kind), can_read: false, can_write: true }
}

pub fn reads_and_writes(number: Int, inode: Int, kind: Kind = :pipe) -> Descriptor {
  Descriptor { ..reads(number, inode, kind), can_write: true }
}

// A process that has `setting` for every convention, where "?" is one that isn't known.
pub fn process(pid: Int, command: Str, setting: Str, descriptors: [Descriptor]) -> Process {
  meaning: Meaning = if setting == "?" { :unknown } else { :exact(setting) }
  choice = Choice { meaning, origin: setting }
  choices = PerConvention { order: choice, encoding: choice, timezone: choice }
  Process { pid, parent: 0, command, arguments: [], choices, descriptors }
}

pub fn job_of(processes: [Process]) -> Job { jobs.connect(processes, commands.parse(sample_table)) }

// Each stage of a pipeline is a command and its setting.
pub type Stages = List<(Text, Text)>

// Pids count from 1, and a stage writes to the pipe that has its pid for a number.
pub fn processes_in(pipelines: [Stages]) -> List<Process> {
  var processes = List<Process>()
  for stages in pipelines {
    for at, (command, setting) in stages {
      pid = processes.size + 1
      input: List<Descriptor> = if at == 0 { [] } else { [reads(0, pid - 1)] }
      processes.push(process(pid, command, setting, input + [writes(1, pid)]))
    }
  }

  processes
}

pub fn pipeline(stages: Stages) -> Job { job_of(processes_in([stages])) }

// The positions of a mismatch's producer and consumer.
pub fn steps_at_ends(trace: Trace) -> (Int, Int) {
  :step(producer) = trace.source else panic("a mismatch begins at a step")
  (producer, trace.consumer)
}
