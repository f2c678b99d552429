// Tests of the brief report.
import ./conventions { Choice }
import ./findings
import ./jobs { Descriptor, Job, Process }
import ./report
import ./sample_jobs {
  Stages, job_of, pipeline, process, processes_in, reads, supplied_table, writes,
}

fn brief_on(job: Job) -> Text { report.text_of(job, findings.examine(job), :brief) }

fn brief_on_pipelines(pipelines: [Stages]) -> Text { brief_on(job_of(processes_in(pipelines))) }

const sort_join: Stages = [("sort", "sv"), ("join", "C")]

test "a repeated mismatch is printed once, and the result counts them all" {
  expect brief_on_pipelines(List.filled(1201, sort_join)) == """
    MISMATCH in sort order: sort[1] to join[2]
      sort[1] produces it with sv
        fd 1 -> pipe:[1] -> fd 0
      join[2] depends on it with C
      and 1,200 more like it

    Result: 1,201 mismatches

    """
}

test "a clean job's brief report is its result" {
  expect brief_on_pipelines([[("sort", "C"), ("join", "C")]])
    == "Result: no mismatch among the running steps\n"
}

// Each heading, and each count of repeats.
fn outline(text: Str) -> List<Text> {
  kept = text.lines().filter(line => line.starts_with("  and ") or not line.starts_with(" "))
  kept.filter(line => not line.is_empty()).map(line => Text(line))
}

test "a mismatch with another command or setting is no repeat, and keeps its place" {
  other: Stages = each(
    [("merge", "sv"), ("join", "C")],
    [("sort", "sv"), ("merge", "C")],
    [("sort", "de"), ("join", "C")],
    [("sort", "sv"), ("join", "de")],
    [("sort", "C"), ("join", "sv")],
  )

  expect outline(brief_on_pipelines([sort_join, other, sort_join])) == [
    "MISMATCH in sort order: sort[1] to join[2]",
    "  and 1 more like it",
    "MISMATCH in sort order: {other[0].0}[3] to {other[1].0}[4]",
    "Result: 3 mismatches",
  ]
}

test "a mismatch is no repeat if its setting is only shown alike, or only means the same" {
  var processes = processes_in([sort_join, sort_join])
  processes[2].choices.order = each(
    Choice { meaning: :exact("de"), origin: "sv" },
    Choice { meaning: :exact("sv"), origin: "LANG=sv" },
  )

  expect brief_on(job_of(processes)).count("MISMATCH in") == 2
}

test "a mismatch in another convention is no repeat" {
  expect outline(brief_on_pipelines(List.filled(2, [("date", "sv"), ("load", "C")]))) == [
    "MISMATCH in text encoding: date[1] to load[2]",
    "  and 1 more like it",
    "MISMATCH in time zone: date[1] to load[2]",
    "  and 1 more like it",
    "Result: 4 mismatches",
  ]
}

test "a command goes by its row, and one that's unknown isn't taken for one that has a row" {
  var processes = processes_in(List.filled(3, [("sort", "?"), ("join", "C")]))
  processes[2].arguments = ["-m"]
  processes[4].arguments = ["-um"]
  text = brief_on(jobs.connect(processes, supplied_table()))
  expect outline(text)[..3]
    == ["sort[1] to join[2]", "sort -m[3] to join[4]", "sort[5] to join[6]"].map(
      ends => "POSSIBLE MISMATCH in sort order: {ends}"
    )
}

test "a mismatch is a repeat whatever steps are in between, unless they make it only possible" {
  by_cat: Stages = [("sort", "sv"), ("cat", "de"), ("join", "C")]
  by_shell: Stages = [("sort", "sv"), ("bash", "de"), ("join", "C")]
  expect outline(brief_on_pipelines([by_shell, by_cat, sort_join, by_shell, by_shell])) == [
    "MISMATCH in sort order: sort[4] to join[6]",
    "  and 1 more like it",
    "POSSIBLE MISMATCH in sort order: sort[1] to join[3]",
    "  and 2 more like it",
    "Result: 2 mismatches",
  ]
}

test "a long trace is printed whole, as in the full report" {
  stages: Stages = sort_join[..1] + List.filled(100, ("cat", "C")) + sort_join[1..]
  job = pipeline(stages)
  expect brief_on(job).count(" preserves it\n") == 100
  expect report.text_of(job, findings.examine(job)).ends_with("\n\n{brief_on(job)}")
}

test "the count of repeats comes after the line about settings that can't be compared" {
  expect brief_on_pipelines(List.filled(2, [("sort", "?"), ("join", "C")]))
    .ends_with("can't be compared.\n  and 1 more like it\n\nResult: uncertain\n")
}

test "writers that can't be seen are alike if one command depends on them with one setting" {
  readers = [("join", "C"), ("join", "sv"), ("merge", "C"), ("join", "C")]
  job = job_of(List.filled_by(readers.size, at => {
    process(at + 1, readers[at].0, readers[at].1, [reads(at, 7 + at)])
  }))

  expect outline(brief_on(job)) == [
    "UNCERTAIN sort order: join[1] depends on a writer that can't be seen",
    "  and 1 more like it",
    "UNCERTAIN sort order: join[2] depends on a writer that can't be seen",
    "UNCERTAIN sort order: merge[3] depends on a writer that can't be seen",
    "Result: uncertain",
  ]
}

test "uncertain steps that differ only in their pid are listed once" {
  commands: List<Text> = ["tac", "rev", "tac", "tac[1]", "tac", "tac"]
  var processes = List.filled_by(commands.size, at => process(at + 1, commands[at], "{at}", []))
  processes[4].may_be_title = true
  expect brief_on(job_of(processes)) == """
    UNCERTAIN steps
      tac[1] isn't in the table (and 2 more like it)
      rev[2] isn't in the table
      tac[1][4] isn't in the table
      tac[5] is unknown, since its name may be a title

    Result: uncertain

    """
}

test "steps that can't be read are listed once, though the reason has their pid too" {
  reasons = [(1, "fdinfo/1"), (2, "fdinfo/1"), (3, "environ"), (4, "fdinfo/4"), (5, "fdinfo/1")]
  job = job_of(reasons.map(((pid, file)) => {
    Process {
      ..process(pid, "cat", "?", []),
      trouble: :io_error("/proc/{pid}/{file}: access is denied"),
    }
  }))

  expect brief_on(job) == """
    UNCERTAIN steps
      cat[1] can't be read: /proc/1/fdinfo/1: access is denied (and 2 more like it)
      cat[3] can't be read: /proc/3/environ: access is denied
      cat[4] can't be read: /proc/4/fdinfo/4: access is denied

    Result: uncertain

    """
}

test "each file that isn't checked is listed, once for each command and convention" {
  readers = [("join", 7), ("join", 2), ("merge", 7), ("load", 7), ("join", 7)]
  job = job_of(List.filled_by(readers.size, at => {
    process(at + 1, readers[at].0, "{at}", [reads(3, readers[at].1, :file)])
  }))

  expect brief_on(job) == """
    Not checked, since no running step writes them
      file:[7]: join[1] depends on its sort order (and 1 more like it)
      file:[2]: join[2] depends on its sort order
      file:[7]: merge[3] depends on its sort order
      file:[7]: load[4] depends on its text encoding
      file:[7]: load[4] depends on its time zone

    Result: no mismatch among the running steps

    """
}
