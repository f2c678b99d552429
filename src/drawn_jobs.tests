// Small jobs for generated tests, with few enough files that their steps often share one.
import ./conventions { Choice, Meaning, PerConvention }
import ./jobs { Descriptor, FileId, Kind, Process }

// All but mystery are in the sample table.
pub type Command = sort | join | cat | date | load | bash | merge | shuf | mystery

pub table Target | kind: Kind | device: Int | inode: Int {
  first_pipe     | :pipe      | 1           | 1
  second_pipe    | :pipe      | 1           | 2
  third_pipe     | :pipe      | 1           | 3
  file           | :file      | 2           | 1
  other_file     | :file      | 3           | 1
  socket         | :socket    | 4           | 1
}

pub type Access = reading | writing | both
pub type Setting = first | second | unknown

pub data DrawnStep {
  command: Command,
  settings: PerConvention<Setting>,
  stdin: Target,
  stdout: Target,
  // Descriptors 2, 3 and so on.
  others: Others,
  // It's a child of the step before it, and has that one's descriptors above 2 in place of its own.
  is_forked: Bool,
}

pub type Others = List<(Target, Access)> where it.size <= 3
pub type DrawnJob = List<DrawnStep> where 1 <= it.size <= 6

pub const first_pid = 500

fn descriptor(number: Int, target: Target, access: Access) -> Descriptor {
  Descriptor {
    number,
    file: FileId { device: target.device, inode: target.inode },
    kind: target.kind,
    name: "/{target.name}",
    can_read: access != :writing,
    can_write: access != :reading,
  }
}

fn choice(setting: Setting, variable: Str) -> Choice {
  meaning: Meaning = if setting == :unknown { :unknown } else { :exact(setting.name) }
  Choice { meaning, origin: "{variable}={setting.name}" }
}

pub fn processes_of(drawn: [DrawnStep]) -> List<Process> {
  var processes = List<Process>()
  for at, step in drawn {
    var descriptors: List<Descriptor> = [
      descriptor(0, step.stdin, :reading),
      descriptor(1, step.stdout, :writing),
    ]

    for index, (target, access) in step.others {
      descriptors.push(descriptor(index + 2, target, access))
    }

    is_forked = step.is_forked and at > 0
    if is_forked {
      descriptors.retain(own => own.number <= 2)
      descriptors += processes[at - 1].descriptors.filter(inherited => inherited.number > 2)
    }

    processes.push(Process {
      pid: first_pid + at,
      parent: if is_forked { first_pid + at - 1 } else { 1 },
      command: step.command.name,
      arguments: ["secret"],
      choices: PerConvention {
        order: choice(step.settings.order, "LC_COLLATE"),
        encoding: choice(step.settings.encoding, "LC_CTYPE"),
        timezone: choice(step.settings.timezone, "TZ"),
      },
      descriptors,
    })
  }

  processes
}
