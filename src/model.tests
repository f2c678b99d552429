// A slow and plain version of the rules, which pushes data forward through a small job until
// nothing changes. It shares no code with the real one, which searches backward.
import ./commands { Roles, Row, Table }
import ./conventions { PerConvention }
import ./findings
import ./flows { Trace }
import ./jobs { Descriptor, Process }
import ./sample_jobs { process, reads, writes }

type Pipe = a | b | c | d

table Setting | text: Str {
  first       | "sv"
  second      | "de"
  unreadable  | "?"
}

// The roles are none for an unknown command.
data Stage { roles: Roles?, setting: Setting, inputs: [Pipe; 2], output: Pipe, log: Pipe? }
type Stages = List<Stage> where it.size <= 7

fn Stage.has(self, role: fn(Roles) -> Bool, if_unknown: Bool) -> Bool {
  if @roles is some(roles) { role(roles) } else { if_unknown }
}

fn Stage.feeds(self, other: Stage) -> Bool {
  other.inputs.any(pipe => pipe == @output or @log == pipe)
}

// The pairs of a producer and a consumer that its data reaches.
fn pairs_in(stages: [Stage], if_unknown: Bool) -> Set<(Int, Int)> {
  var arrived = Set<(Int, Int)>()
  for _ in stages {
    for from, sender in stages {
      for to, receiver in stages {
        if not sender.feeds(receiver) { continue }
        if sender.has(roles => roles.produces, if_unknown) { arrived.add((from, to)) }
        if not sender.has(roles => roles.preserves, if_unknown) { continue }
        for origin in 0..stages.size {
          if arrived.has((origin, from)) { arrived.add((origin, to)) }
        }
      }
    }
  }

  arrived.retain(((from, to)) => from != to and stages[to].has(roles => roles.depends, if_unknown))
  arrived
}

// Each stage gets a command of its own, whose roles are about sort order alone.
fn examine(stages: [Stage]) -> findings.Findings {
  var rows = List<Row>(), processes = List<Process>()
  for index, stage in stages {
    command = "stage{index}"
    if stage.roles is some(order) {
      roles = PerConvention { order, encoding: Roles {}, timezone: Roles {} }
      rows.push(Row { line_number: index, command, arguments: [], roles })
    }

    var open: List<Descriptor> = [writes(1, Int(stage.output))]
    if stage.log is some(pipe) { open.push(writes(2, Int(pipe))) }
    for at, pipe in stage.inputs { open.push(reads(3 + at, Int(pipe))) }
    processes.push(process(index + 1, command, stage.setting.text, open))
  }

  findings.examine(jobs.connect(processes, Table { rows }))
}

fn pairs_of(traces: [Trace]) -> List<(Int, Int)> {
  traces
    .filter(trace => trace.convention == :order)
    .map(trace => (Int(trace.source()), Int(trace.consumer())))
    .sorted()
}

test "mismatches and doubts are those of the model" (stages: Stages) {
  var mismatches = List<(Int, Int)>(), doubts = List<(Int, Int)>()
  certain = pairs_in(stages, if_unknown: false)
  for (from, to) in pairs_in(stages, if_unknown: true) {
    (given, wanted) = (stages[from].setting, stages[to].setting)
    are_known = given != :unreadable and wanted != :unreadable
    if are_known and given == wanted { continue }
    if are_known and certain.has((from, to)) {
      mismatches.push((from, to))
    } else {
      doubts.push((from, to))
    }
  }

  found = examine(stages)
  expect pairs_of(found.mismatches) == mismatches.sorted()
  expect pairs_of(found.doubts) == doubts.sorted()
  expect (found.verdict == :mismatch) == not mismatches.is_empty()
  if not doubts.is_empty() or stages.any(stage => stage.roles is none) {
    expect found.verdict != :clean
  }
}
