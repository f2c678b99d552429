// A slow and plain version of the rules, which pushes data forward through a small job until
// nothing changes. It shares no code with the real one, which searches backward.
import ./commands { Roles, Row }
import ./conventions { Convention, PerConvention }
import ./findings
import ./flows { Trace }
import ./jobs { Descriptor, Process }
import ./sample_jobs { process, reads, steps_at_ends, supplied_table, writes }

type Pipe = a | b | c | d

table Setting | text: Str {
  first       | "sv"
  second      | "de"
  unreadable  | "?"
  utc         | "0"  // A zone is known by its offsets.
}

type Shell = sh | bash | dash | ksh

// A shell gets its row from the supplied table.
type Command = unknown | listed(Roles) | shell(Shell)

data Stage {
  command: Command,
  setting: Setting,
  stdin: Pipe,
  other_input: Pipe,
  output: Pipe,
  log: Pipe?,
  // Its row says utc, if its roles allow that.
  asks_for_utc: Bool = false,
}

type Stages = List<Stage> where it.size <= 7

fn Stage.has(self, role: fn(Roles) -> Bool, if_unknown: Bool) -> Bool {
  match @command {
    :unknown => if_unknown
    :listed(roles) => role(roles)
    :shell(_) => false
  }
}

fn Stage.uses_utc(self, convention: Convention) -> Bool {
  @asks_for_utc
    and convention == :timezone
    and @has(roles => roles.produces or roles.depends, false)
}

fn Stage.judged_by(self, convention: Convention) -> Setting {
  if @uses_utc(convention) { :utc } else { @setting }
}

fn Stage.reads_any(self, pipes: [Pipe]) -> Bool { pipes.has(@stdin) or pipes.has(@other_input) }

fn Stage.outputs(self) -> List<Pipe> { Pipe.all.filter(pipe => pipe == @output or @log == pipe) }

// The pipes that data in `first` reaches, or with `may`, all that it may reach.
fn pipes_reached(stages: [Stage], first: [Pipe], may: Bool) -> List<Pipe> {
  var reached = copy first
  for _ in stages {
    for stage in stages {
      passes = if stage.command is :shell(_) or stage.has(roles => roles.relays, false) {
        may and reached.has(stage.stdin)
      } else {
        stage.has(roles => roles.preserves, may) and stage.reads_any(reached)
      }

      if passes { reached.extend(stage.outputs()) }
    }
  }

  reached
}

// The pairs of a producer and a consumer that its data reaches.
fn pairs_in(stages: [Stage], may: Bool) -> Set<(Int, Int)> {
  var pairs = Set<(Int, Int)>()
  for from, producer in stages {
    if not producer.has(roles => roles.produces, may) { continue }
    reached = pipes_reached(stages, producer.outputs(), may)
    for to, consumer in stages {
      if from != to and consumer.has(roles => roles.depends, may) and consumer.reads_any(reached) {
        pairs.add((from, to))
      }
    }
  }

  pairs
}

fn depends_on_unseen_writer(stages: [Stage]) -> Bool {
  outside = Pipe.all.filter(pipe => not stages.any(stage => stage.outputs().has(pipe)))
  reached = pipes_reached(stages, outside, may: true)
  stages.any(stage => stage.has(roles => roles.depends, false) and stage.reads_any(reached))
}

// Each listed stage gets a command of its own, whose roles are about this convention alone.
fn examine(stages: [Stage], convention: Convention) -> findings.Findings {
  var known = supplied_table(), processes = List<Process>()
  for index, stage in stages {
    command = if stage.command is :shell(shell) { Text(shell.name) } else { "stage{index}" }
    if stage.command is :listed(listed) {
      roles = PerConvention {
        order: if convention == :order { listed } else { Roles {} },
        encoding: if convention == :encoding { listed } else { Roles {} },
        timezone: if convention == :timezone { listed } else { Roles {} },
      }

      uses_utc = stage.uses_utc(convention)
      known.rows.push(Row { line_number: index, command, arguments: [], roles, uses_utc })
    }

    var open: List<Descriptor> = [reads(0, Int(stage.stdin)), writes(1, Int(stage.output))]
    if stage.log is some(pipe) { open.push(writes(2, Int(pipe))) }
    open.push(reads(3, Int(stage.other_input)))
    processes.push(process(index + 1, command, stage.setting.text, open))
  }

  findings.examine(jobs.connect(processes, known))
}

fn pairs_of(traces: [Trace], convention: Convention) -> List<(Int, Int)> {
  traces.filter(trace => trace.convention == convention).map(trace => steps_at_ends(trace)).sorted()
}

fn compare_with_model(stages: [Stage], convention: Convention) {
  var mismatches = List<(Int, Int)>(), doubts = List<(Int, Int)>()
  certain = pairs_in(stages, may: false)
  for (from, to) in pairs_in(stages, may: true) {
    (given, wanted) = (stages[from].judged_by(convention), stages[to].judged_by(convention))
    are_known = given != :unreadable and wanted != :unreadable
    if are_known and given == wanted { continue }
    if are_known and certain.has((from, to)) {
      mismatches.push((from, to))
    } else {
      doubts.push((from, to))
    }
  }

  found = examine(stages, convention)
  expect pairs_of(found.mismatches, convention) == mismatches.sorted()
  expect pairs_of(found.doubts, convention) == doubts.sorted()
  expect found.unseen_writers.is_empty() == not depends_on_unseen_writer(stages)
  expect (found.verdict == :mismatch) == not mismatches.is_empty()
  expect (found.verdict == :clean)
    == (mismatches.is_empty()
      and doubts.is_empty()
      and not depends_on_unseen_writer(stages)
      and stages.all(stage => stage.command != :unknown))
}

test "the findings are those of the model" (stages: Stages, convention: Convention) {
  compare_with_model(stages, convention)
}

// Few of the jobs above have a route that needs a shell, so these have only shells in the middle.
data Wiring { shell: Shell, setting: Setting, stdin: Pipe, other_input: Pipe, output: Pipe }
type Wirings = List<Wiring> where it.size <= 4

test "the findings are those of the model for shells between a producer and a consumer" (
  wirings: Wirings,
  wanted: Setting,
  convention: Convention,
) {
  producer = Stage {
    command: :listed(Roles { produces: true }),
    setting: :first,
    stdin: :d,
    other_input: :d,
    output: :a,
    log: none,
  }

  consumer = Stage {
    command: :listed(Roles { depends: true }),
    setting: wanted,
    stdin: :b,
    other_input: :b,
    output: :d,
    log: none,
  }

  shells = wirings.map(Wiring { shell, setting, stdin, other_input, output } => {
    Stage { command: :shell(shell), setting, stdin, other_input, output, log: none }
  })

  compare_with_model([producer, consumer] + shells, convention)
}
