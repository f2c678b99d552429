// Holds the brief report against a plain model that shortens the full report's text, and against
// loops that go on for longer.
import ./drawn_jobs { DrawnJob, processes_of }
import ./findings
import ./jobs { Descriptor, Job, Process }
import ./report
import ./sample_jobs { job_of, process, reads, writes }
import ./sample_looks { watched }

type Lines = List<Text>

fn without_pids(line: Str) -> Text {
  line.split('[').map(part => Text(part.cut(']').1 else part)).join("")
}

// A finding's heading, and what it says of the steps at its two ends.
fn gist_of(finding: Lines) -> Lines {
  ends = finding[1..].filter(line => line.contains(" it with "))
  ([finding[0]] + ends).map(line => without_pids(line))
}

fn shortened_list(list: Lines) -> Lines {
  var kept = Lines()
  for at, line in list {
    if list[..at].any(other => without_pids(other) == without_pids(line)) { continue }
    more = list[at + 1..].count(other => without_pids(other) == without_pids(line))
    kept.push(if more == 0 { line } else { "{line} (and {more} more like it)" })
  }

  kept
}

fn shortened(full: Str) -> Text {
  sections = full.split_text("\n\n").map(section => section.lines().map(line => Text(line)))
  gists = sections.map(section => gist_of(section))
  var kept = List<Lines>()
  for at, section in sections {
    if section[0] is "Steps" | "Connections" or gists[..at].has(gists[at]) { continue }
    more = gists[at + 1..].count(gist => gist == gists[at])
    if section[0] == "UNCERTAIN steps" or section[0].starts_with("Not checked") {
      kept.push(shortened_list(section))
    } else {
      kept.push(if more == 0 { section } else { section + ["  and {more} more like it"] })
    }
  }

  kept.map(section => section.join("\n") + "\n").join("\n")
}

// The same processes in a later round, with other pids and pipes, but the same files.
fn in_round(processes: [Process], round: Int) -> List<Process> {
  processes.map(each => {
    var later = Process { ..each, pid: each.pid + 10 * round, parent: each.parent + 10 * round }
    for edit descriptor in later.descriptors {
      if descriptor.kind == :file { continue }
      descriptor.file.inode += 10 * round
      descriptor.name.add("{round}")
    }

    later
  })
}

test "a brief report is the full one without its steps, its connections and its repeats" (
  looped: DrawnJob,
  other: DrawnJob,
) {
  job = job_of(
    processes_of(looped) + in_round(processes_of(other), 1) + in_round(processes_of(looped), 2)
  )

  found = findings.examine(job)
  expect report.text_of(job, found, :brief) == shortened(report.text_of(job, found, :full))
}

// `looks_in` gives what each look at a round sees.
fn brief_on_loop(rounds: Int, looks_in: fn(Int) -> List<List<Process>>) -> Text {
  job = watched(List.filled_by(rounds, round => looks_in(round)).join([]))
  report.text_of(job, findings.examine(job), :brief)
}

test "a loop that passes a file on has ever longer routes, and still one finding" {
  rounds = each(2, 3, 60)
  text = brief_on_loop(rounds, round => {
    (pid, before, after) = (10 * round, round + 100, round + 101)
    [
      [process(pid + 1, "sort", "sv", [writes(1, 7, :file)])],
      [
        process(pid + 2, "cat", "C", [
          reads(0, 7, :file),
          writes(1, after, :file),
          reads(3, before, :file),
        ]),
      ],
      [process(pid + 3, "join", "C", [reads(3, after, :file)])],
    ]
  })

  pairs = rounds * (rounds + 1) / 2
  expect text == """
    MISMATCH in sort order: sort[1] to join[3]
      sort[1] produces it with sv
        fd 1 -> file:[7] -> fd 0
      cat[2] preserves it
        fd 1 -> file:[101] -> fd 3
      join[3] depends on it with C
      and {(pairs - 1).with_commas()} more like it

    Not checked, since no running step writes them
      file:[100]: join[3] depends on its sort order (and {rounds - 1} more like it)

    Result: {pairs.with_commas()} mismatches

    """
}

// Data may need a round for each of the two files to come around, so early rounds can find more. A
// finding gains its count with its first repeat, however late that comes.
test "more rounds of a loop add no lines" (drawn: DrawnJob, appends: Bool, is_in_turn: Bool) {
  body = processes_of(drawn).map(step => {
    Process { ..step, descriptors: step.descriptors.map(each => Descriptor { ..each, appends }) }
  })

  sizes = [4, 7].map(rounds => {
    brief_on_loop(rounds, round => {
      processes = in_round(body, round)
      if is_in_turn { processes.map(step => List.filled(1, step)) } else { [processes] }
    })
      .lines()
      .count(line => not line.starts_with("  and "))
  })

  expect sizes[1] == sizes[0]
}
