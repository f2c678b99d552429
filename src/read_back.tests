// Reads the report on a generated job as an auditor would, and holds each line of its findings
// against the processes. It shares no code with the report.
import ./conventions { Convention }
import ./drawn_jobs { DrawnJob, processes_of }
import ./findings
import ./flows { Trace }
import ./jobs { Descriptor, Job, Process }
import ./nodes { Node }
import ./report
import ./sample_jobs { job_of }

fn title_of(convention: Convention) -> Str {
  match convention {
    :order => "sort order"
    :encoding => "text encoding"
    :timezone => "time zone"
  }
}

fn label_of(process: Process) -> Text { "{process.command}[{process.pid}]" }

fn process_at(job: Job, node: Node) -> Process {
  :step(at) = node else panic("it's a step")
  job.steps[at].process
}

fn label_at(job: Job, node: Node) -> Text { label_of(process_at(job, node)) }

fn file_at(job: Job, node: Node) -> Text {
  :channel(at) = node else panic("it's a channel")
  job.channels[at].name
}

// The descriptors by which a process reads or writes the file.
fn open_on(process: Process, file: Str, writes: Bool) -> List<Descriptor> {
  process.descriptors.filter(open => {
    can_write = open.can_write and open.kind != :socket
    can_read = open.can_read and not (open.can_write and open.number == 2)
    open.name == file and if writes { can_write } else { can_read }
  })
}

// What the report may call the step's end of the file. An inherited descriptor only comes into it
// if there's no other, and a shell's input is always its standard input.
fn names_for_end(job: Job, node: Node, file: Str, writes: Bool) -> List<Text> {
  process = process_at(job, node)
  if process.command == "bash" and not writes { return ["fd 0"] }
  open = open_on(process, file, writes)
  own = open.filter(each => each.number <= 2 or process.parent == 1)
  if not own.is_empty() { return own.map(each => "fd {each.number}") }
  open.map(each => "fd {each.number} (inherited, and may be unused)")
}

fn step_line(job: Job, trace: Trace, route: [Node], at: Size) -> Text {
  process = process_at(job, route[at])
  setting = process.choices.of(trace.convention).origin
  (is_first, is_last) = (at == 0, at == route.size - 1)
  role = match (process.command[..], is_first, is_last) {
    ("mystery", true, _) => "is unknown, and may produce it with {setting}"
    ("mystery", _, true) => "is unknown, and may depend on it with {setting}"
    ("mystery", _, _) => "is unknown, and may preserve it"
    ("bash", _, _) => "may preserve it"
    (_, true, _) => "produces it with {setting}"
    (_, _, true) => "depends on it with {setting}"
    else => "preserves it"
  }

  "  {label_of(process)} {role}"
}

fn check_route(job: Job, trace: Trace, lines: [Text]) {
  route = flows.routes_of(job, [trace])[0]
  expect lines.size == route.size
  for at, node in route {
    if node is :step(_) {
      expect lines[at] == step_line(job, trace, route, at)
      continue
    }

    [writer, file, reader] = lines[at].trim().split_text(" -> ").list() else panic("it's a hop")
    expect file == file_at(job, node)
    expect names_for_end(job, route[at + 1], file, writes: false).has(reader)
    expect if at == 0 {
      writer == "?"
    } else {
      names_for_end(job, route[at - 1], file, writes: true).has(writer)
    }
  }
}

fn check_clash(job: Job, label: Str, trace: Trace, section: [Text]) {
  ends = [trace.source, :step(trace.consumer)]
  between = ends.map(end => label_at(job, end)).join(" to ")
  expect section[0] == "{label} in {title_of(trace.convention)}: {between}"
  if ends.any(end => process_at(job, end).choices.of(trace.convention).meaning == :unknown) {
    expect section[section.size - 1] == "  These two settings can't be compared."
    check_route(job, trace, section[1..section.size - 1])
  } else {
    check_route(job, trace, section[1..])
  }
}

// Takes the next section off the front of the report.
fn next(edit sections: List<List<Text>>) -> List<Text> { sections.remove(0) }

// A section that would have no items is left out.
fn check_list(edit sections: List<List<Text>>, heading: Str, items: [Text]) {
  if items.is_empty() { return }
  expect next(edit sections) == [Text(heading)] + items.map(item => "  {item}")
}

fn connections_in(processes: [Process]) -> List<Text> {
  files = Set.of(processes.flat_map(process => process.descriptors.map(open => open.name))).keys()
  files.filter_map(file => {
    writers =
      processes.filter(each => not open_on(each, file, writes: true).is_empty()).map(label_of)
    readers =
      processes.filter(each => not open_on(each, file, writes: false).is_empty()).map(label_of)
    if not writers.any(writer => readers.any(reader => reader != writer)) { return none }
    "{writers.join(", ")} -> {file} -> {readers.join(", ")}"
  })
}

test "the report has every finding, with the right steps and descriptors, and nothing else" (
  drawn: DrawnJob,
) {
  processes = processes_of(drawn)
  job = job_of(processes)
  found = findings.examine(job)
  text = report.text_of(job, found)
  var sections = text.split_text("\n\n").map(section => section.lines().map(line => Text(line)))

  expect next(edit sections)[2..].map(row => row.words().list().join(" "))
    == processes.map(each => {
      origins = Convention.all.map(convention => each.choices.of(convention).origin)
      "{label_of(each)} {origins.join(" ")}"
    })

  check_list(edit sections, "Connections", connections_in(processes))
  for trace in found.mismatches { check_clash(job, "MISMATCH", trace, next(edit sections)) }
  for trace in found.doubts {
    check_clash(job, "POSSIBLE MISMATCH", trace, next(edit sections))
  }

  for trace in found.unseen_writers {
    section = next(edit sections)
    consumer = label_at(job, :step(trace.consumer))
    expect section[0]
      == "UNCERTAIN {title_of(trace.convention)}: {consumer} depends on a writer that can't be seen"
    check_route(job, trace, section[1..])
  }

  unknown = processes.filter(each => each.command == "mystery")
  check_list(
    edit sections,
    "UNCERTAIN steps",
    unknown.map(each => "{label_of(each)} isn't in the table"),
  )
  check_list(
    edit sections,
    "Not checked, since no running step writes them",
    found.input_files.map(trace => {
      consumer = label_at(job, :step(trace.consumer))
      "{file_at(job, trace.source)}: {consumer} depends on its {title_of(trace.convention)}"
    }),
  )

  // The result is what the rest of the text says, whatever the findings' verdict is.
  certain = text.lines().count(line => line.starts_with("MISMATCH"))
  result = if certain > 0 {
    "{certain} mismatch{if certain > 1 { "es" } else { "" }}"
  } else if text.contains("\nPOSSIBLE") or text.contains("\nUNCERTAIN") {
    "uncertain"
  } else {
    "no mismatch among the running steps"
  }

  expect sections == [["Result: {result}"]]
  expect not text.contains("secret")
}
