// Words the findings for a person.
import printf
import unicode
import ./conventions { Choice, Convention }
import ./findings { Findings }
import ./flows { Trace }
import ./jobs { Channel, End, Job, Lapse, Step, Trouble }
import ./nodes { Node, Route }
import ./repeats { Group }

// A brief report has no steps or connections, and says a repeated finding once.
pub type Detail = full | brief

pub fn text_of(job: Job, found: Findings, detail: Detail = :full) -> Text {
  // The Result line is the same in both kinds of report.
  claim result.ends_with(verdict_line(job, found))

  var sections = List<Text>()
  if detail == :full { sections += [steps_section(job), connections_section(job)] }
  sections += trace_sections(job, found.mismatches, detail, (trace, route) => {
    clash_section(job, "MISMATCH", trace, route)
  })

  sections += trace_sections(job, found.doubts, detail, (trace, route) => {
    clash_section(job, "POSSIBLE MISMATCH", trace, route)
  })

  sections += trace_sections(job, found.unseen_writers, detail, (trace, route) => {
    unseen_writer_section(job, trace, route)
  })

  sections.push(uncertain_steps_section(job, detail))
  sections.push(input_files_section(job, found.input_files, detail))
  sections += job.coverage.lapses().map(lapse_line)
  sections.push(verdict_line(job, found))
  sections.retain(section => not section.is_empty())
  sections.join("\n")
}

// Commands, paths and settings are chosen by other processes, and mustn't be able to forge a line
// of the report or control the terminal.
fn line(text: Str) -> Text { "{printf.replace_control_chars(text)}\n" }

fn section(heading: Str, items: [Text]) -> Text {
  if items.is_empty() { return "" }
  line(heading) + items.map(item => line("  {item}")).join("")
}

// Arguments may hold passwords, so only those that the table names are shown.
fn command_of(step: Step) -> Text { step.listing.row()?.title() else step.process.command }

fn name_of(step: Step) -> Text { "{command_of(step)}[{step.process.pid}]" }

fn origin_of(step: Step, convention: Convention) -> Text { step.choice(convention).origin }

fn steps_section(job: Job) -> Text {
  var rows: List<List<Text>> = [["step"] + Convention.all.map(convention => Text(convention.title))]
  for step in job.steps {
    cells = [name_of(step)] + Convention.all.map(convention => origin_of(step, convention))
    rows.push(cells.map(cell => printf.replace_control_chars(cell)))
  }

  section("Steps", unicode.format_table(rows, []).lines().map(row => Text(row)))
}

fn connections_section(job: Job) -> Text {
  shared = job.channels.filter(channel => joins_steps(channel))
  lines = shared.map(channel => {
    "{names_at(job, channel.writers)} -> {channel.name} -> {names_at(job, channel.readers)}"
  })

  // In a watch, a step that opens a file twice may be in two of its channels.
  section("Connections", Set.of(lines).keys())
}

fn joins_steps(channel: Channel) -> Bool {
  channel.writers.any(writer => channel.readers.any(reader => reader.step != writer.step))
}

fn names_at(job: Job, ends: [End]) -> Text {
  Set.of(ends.map(end => end.step)).keys().map(step => name_of(job.steps[step])).join(", ")
}

// Which of the items are printed. A full report leaves none out.
fn shown<T, K: Key + Copy>(items: [T], detail: Detail, key_of: pure fn(T) -> K) -> List<Group> {
  match detail {
    :full => List.filled_by(items.size, at => Group { first: at })
    :brief => repeats.groups_of(items, key_of)
  }
}

fn more_like_it(group: Group) -> Text { "and {group.left_out.with_commas()} more like it" }

// The step at one end of a trace, without its pid.
data Party { command: Text, is_known: Bool, setting: Choice }

// What a trace has in common with its repeats. The route between its ends is no part of that, since
// it gets longer with each round of a loop that passes a file on.
data Likeness { convention: Convention, producer: Party?, consumer: Party }

fn party_of(step: Step, convention: Convention) -> Party {
  Party {
    command: command_of(step),
    is_known: step.listing is :listed(_),
    setting: step.choice(convention),
  }
}

fn likeness_of(job: Job, trace: Trace) -> Likeness {
  // So no finding is counted under one in another convention, or with other commands or settings.
  claim result.convention == trace.convention
  claim (result.producer is none) == (trace.source is :channel(_))
  claim if result.producer is some(producer) and trace.source is :step(at) {
    producer.command == command_of(job.steps[at])
      and producer.setting.meaning == job.steps[at].meaning(trace.convention)
  }

  claim result.consumer.command == command_of(job.steps[trace.consumer])
    and result.consumer.setting.meaning == job.steps[trace.consumer].meaning(trace.convention)

  convention = trace.convention
  Likeness {
    convention,
    producer: trace.source.step_in(job).map(step => party_of(step, convention)),
    consumer: party_of(job.steps[trace.consumer], convention),
  }
}

fn trace_sections(
  job: Job,
  traces: [Trace],
  detail: Detail,
  section_of: fn(Trace, Route) -> Text,
) -> List<Text> {
  groups = shown(traces, detail, trace => likeness_of(job, trace))
  routes = flows.routes_of(job, groups.map(group => traces[group.first]))
  List.filled_by(groups.size, at => {
    group = groups[at]
    text = section_of(traces[group.first], routes[at])
    if group.left_out == 0 { text } else { text + line("  {more_like_it(group)}") }
  })
}

fn clash_section(job: Job, label: Str, trace: Trace, route: Route) -> Text {
  producer = trace.source.step_in(job) else panic("a mismatch begins at a step")
  consumer = job.steps[trace.consumer]
  heading = "{label} in {trace.convention.title}: {name_of(producer)} to {name_of(consumer)}"
  var lines = route_lines(job, trace.convention, route)
  if flows.agreement_of(producer, consumer, trace.convention) == :unsure {
    lines.push("These two settings can't be compared.")
  }

  section(heading, lines)
}

fn unseen_writer_section(job: Job, trace: Trace, route: Route) -> Text {
  consumer = name_of(job.steps[trace.consumer])
  heading = "UNCERTAIN {trace.convention.title}: {consumer} depends on a writer that can't be seen"
  section(heading, route_lines(job, trace.convention, route))
}

fn route_lines(job: Job, convention: Convention, route: Route) -> List<Text> {
  List.filled_by(route.size, at => match route[at] {
    :step(step) => step_line(job.steps[step], convention, route, at)
    :channel(channel) => channel_line(job.channels[channel], route, at)
  })
}

fn step_line(step: Step, convention: Convention, route: Route, at: Size) -> Text {
  setting = origin_of(step, convention)
  (role, possible_role) = if at == 0 {
    ("produces it with {setting}", "may produce it with {setting}")
  } else if at == route.size - 1 {
    ("depends on it with {setting}", "may depend on it with {setting}")
  } else {
    ("preserves it", "may preserve it")
  }

  :listed(row) = step.listing else return "{name_of(step)} is unknown, and {possible_role}"
  "{name_of(step)} {if row.roles.of(convention).relays { possible_role } else { role }}"
}

fn channel_line(channel: Channel, route: Route, at: Size) -> Text {
  writer = if at == 0 { "?" } else { descriptor_of(channel.writers, route[at - 1]) }
  "  {writer} -> {channel.name} -> {descriptor_of(channel.readers, route[at + 1])}"
}

fn descriptor_of(ends: [End], step: Node) -> Text {
  // A shell's input is its lowest descriptor, which a watch may have seen last.
  own = ends.filter(end => step == :step(end.step)).sorted_by(end => end.descriptor)
  end = own.first_where(end => end.is_certain()) else own[0]
  var text = "fd {end.descriptor}"
  if end.may_be_unused { text.add(" (inherited, and may be unused)") }
  if end.may_be_lost { text.add(" (closed earlier, and its data may be gone)") }
  text
}

// A line of a list. Its repeats are those that read the same without their pids.
data Item { text: Text, without_pid: Text }

// There may be millions of repeats, so only the lines that are printed are kept.
fn list_section<T>(heading: Str, things: [T], detail: Detail, item_of: pure fn(T) -> Item) -> Text {
  section(heading, shown(things, detail, thing => item_of(thing).without_pid).map(group => {
    text = item_of(things[group.first]).text
    if group.left_out == 0 { text } else { "{text} ({more_like_it(group)})" }
  }))
}

fn uncertain_steps_section(job: Job, detail: Detail) -> Text {
  items = job.steps.flat_map(step => {
    reasons_to_doubt(step).map(reason => uncertain_step_item(step, reason))
  })

  list_section("UNCERTAIN steps", items, detail, item => item)
}

fn uncertain_step_item(step: Step, reason: Str) -> Item {
  // The reason that it can't be read may have its pid too, as in /proc/4321/environ.
  without_pid = reason.replace("/proc/{step.process.pid}/", "/proc/PID/")
  Item { text: "{name_of(step)} {reason}", without_pid: "{command_of(step)}[PID] {without_pid}" }
}

fn reasons_to_doubt(step: Step) -> List<Text> {
  var reasons = List<Text>()
  if step.process.trouble is some(trouble) { reasons.push("can't be read: {wording_of(trouble)}") }
  if step.process.may_be_title { reasons.push("is unknown, since its name may be a title") }
  match step.listing {
    :listed(_) => {}
    :doubtful(row) =>
      reasons.push("may match {row.title()}, on line {row.line_number} of the table")
    :unlisted => if reasons.is_empty() { reasons.push("isn't in the table") }
  }

  reasons
}

fn wording_of(trouble: Trouble) -> Text {
  match trouble {
    :io_error(message) => message
    :bad_format => "its files in /proc have an unexpected format"
    :changing => "it has no command line, or kept changing"
    :overwritten_environment => "it has overwritten its starting environment"
  }
}

fn input_files_section(job: Job, traces: [Trace], detail: Detail) -> Text {
  list_section("Not checked, since no running step writes them", traces, detail, trace => {
    input_file_item(job, trace)
  })
}

fn input_file_item(job: Job, trace: Trace) -> Item {
  file = trace.source.channel_in(job)?.name else panic("an input begins at a channel")
  consumer = job.steps[trace.consumer]
  need = "depends on its {trace.convention.title}"
  Item {
    text: "{file}: {name_of(consumer)} {need}",
    without_pid: "{file}: {command_of(consumer)}[PID] {need}",
  }
}

fn lapse_line(lapse: Lapse) -> Text {
  line(match lapse {
    :stopped => "UNCERTAIN watch: it was stopped before the job ended"
    :gap => "UNCERTAIN watch: it didn't look at the job for more than 2 seconds"
  })
}

fn verdict_line(job: Job, found: Findings) -> Text {
  line(match found.verdict {
    :mismatch => "Result: {found.mismatches.size.with_noun("mismatch", "mismatches")}"
    :uncertain => "Result: uncertain"
    :clean if job.coverage == :one_look => "Result: no mismatch among the running steps"
    :clean => "Result: no mismatch among the steps that were seen"
  })
}
