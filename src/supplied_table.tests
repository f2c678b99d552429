// Puts each command of the supplied table into a pipeline, to see what its row makes of a
// difference.
import ./commands { Table }
import ./findings
import ./flows { Trace }
import ./jobs { Process }
import ./sample_jobs { process, reads, supplied_table, writes }

// The supplied table, and two commands that produce everything and depend on everything.
fn known() -> Table {
  probes = commands.parse("""
    command  order     encoding  timezone
    source   produces  produces  produces
    sink     depends   depends   depends
    """)
  Table { rows: supplied_table().rows + probes.rows }
}

// The conventions whose mismatches are traced from one step to the other.
fn traced(traces: [Trace], from: Size, to: Size) -> Text {
  between = traces.filter(trace => trace.source == :step(from) and trace.consumer == to)
  between.map(trace => Text(trace.convention.name)).join(" ")
}

// In `source | COMMAND | sink`, where all three differ: the conventions that the command needs of
// the source, those that it passes on to the sink, and those that it gives the sink itself.
fn effects_of(command_line: Str) -> (Text, Text, Text) {
  words = command_line.words().map(word => Text(word))
  found = findings.examine(
    jobs.connect(
      [
        process(1, "source", "sv", [writes(1, 1)]),
        Process {
          ..process(2, words[0], "de", [reads(0, 1), writes(1, 2)]),
          arguments: copy words[1..],
        },
        process(3, "sink", "C", [reads(0, 2)]),
      ],
      known(),
    )
  )
  expect found.doubts == []
  (traced(found.mismatches, 0, 1), traced(found.mismatches, 0, 2), traced(found.mismatches, 1, 2))
}

const everything = "order encoding timezone"

test "sorting replaces the order, and merging or checking also needs it" {
  expect effects_of("sort") == ("", "encoding timezone", "order")
  expect effects_of(each("sort -m", "sort --merge")) == ("order", "encoding timezone", "order")
  expect effects_of(each("sort -c", "sort -C", "sort --check")) == ("order", "", "")
}

test "joining needs the order, and keeps it" {
  expect effects_of(each("join", "comm")) == ("order", everything, "")
}

test "a filter hides no difference" {
  expect effects_of(each("cat", "tee", "head", "tail", "uniq", "cut")) == ("", everything, "")
  expect effects_of("grep") == ("encoding", everything, "")
  expect effects_of("shuf") == ("", "encoding timezone", "")
}

test "copying or moving keeps everything, and removing or making a folder cares about nothing" {
  expect effects_of(each("cp", "mv")) == ("", everything, "")
  expect effects_of(each("rm", "mkdir")) == ("", "", "")
}

test "names and times are written in the step's own settings" {
  expect effects_of("ls") == ("", "", everything)
  expect effects_of("date") == ("", "", "encoding timezone")
  expect effects_of(each("date -f", "date --file")) == ("timezone", "order", "encoding timezone")
}

test "asking date for UTC changes none of its roles" {
  rest = each("", "-f", "--file")
  expect effects_of("date {each("-u", "--utc", "--universal")} {rest}") == effects_of("date {rest}")
}

test "counting characters needs the encoding, and counting lines doesn't" {
  expect effects_of(each("wc -m", "wc --chars", "wc -l -m")) == ("encoding", "", "")
  expect effects_of(each("wc -l", "wc --lines", "sleep")) == ("", "", "")
}

test "counting lines doesn't hide a count of words or columns" {
  expect effects_of(each("wc -l -w", "wc -l -L")) == ("encoding", "", "")
}
