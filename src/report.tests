import ./jobs { Descriptor, Process }
import ./sample_jobs { job_of, pipeline, process, reads, supplied_table, writes }

fn report_on(job: Job) -> Text { text_of(job, findings.examine(job)) }

test "a mismatch is traced through each pipe and step" {
  expect report_on(pipeline([("sort", "sv"), ("cat", "de"), ("join", "C")])) == """
    Steps
      step     sort order  text encoding  time zone
      sort[1]  sv          sv             sv
      cat[2]   de          de             de
      join[3]  C           C              C

    Connections
      sort[1] -> pipe:[1] -> cat[2]
      cat[2] -> pipe:[2] -> join[3]

    MISMATCH in sort order: sort[1] to join[3]
      sort[1] produces it with sv
        fd 1 -> pipe:[1] -> fd 0
      cat[2] preserves it
        fd 1 -> pipe:[2] -> fd 0
      join[3] depends on it with C

    Result: 1 mismatch

    """
}

test "a possible mismatch shows what's in doubt" {
  report = report_on(job_of([
    process(1, "sort", "?", [writes(1, 7)]),
    process(2, "mystery", "C", [reads(0, 7), writes(1, 8), reads(9, 8)]),
    Process { ..process(3, "join", "C", [reads(9, 8)]), parent: 2 },
  ]))
  expect report.contains("""
    POSSIBLE MISMATCH in sort order: sort[1] to join[3]
      sort[1] produces it with ?
        fd 1 -> pipe:[7] -> fd 0
      mystery[2] is unknown, and may preserve it
        fd 1 -> pipe:[8] -> fd 9 (inherited, and may be unused)
      join[3] depends on it with C
      These two settings can't be compared.
    """)
  expect report.ends_with("UNCERTAIN steps\n  mystery[2] isn't in the table\n\nResult: uncertain\n")
}

test "a shell may preserve a convention, and isn't unknown" {
  expect report_on(pipeline([("sort", "sv"), ("bash", "?"), ("join", "C")])).ends_with("""
    POSSIBLE MISMATCH in sort order: sort[1] to join[3]
      sort[1] produces it with sv
        fd 1 -> pipe:[1] -> fd 0
      bash[2] may preserve it
        fd 1 -> pipe:[2] -> fd 0
      join[3] depends on it with C

    Result: uncertain

    """)
}

test "inputs from outside the job are listed" {
  expect report_on(job_of([process(1, "join", "C", [reads(0, 7), reads(3, 8, :file)])]))
    .ends_with("""
      UNCERTAIN sort order: join[1] depends on a writer that can't be seen
          ? -> pipe:[7] -> fd 0
        join[1] depends on it with C

      Not checked, since no running step writes them
        file:[8]: join[1] depends on its sort order

      Result: uncertain

      """)
}

test "a step whose row says utc has that zone, and its other settings are its own" {
  date = Process { ..process(1, "date", each("JST", "?"), [writes(1, 7)]), arguments: ["-u"] }
  reader = Process { ..process(2, "date", "JST", [reads(0, 7)]), arguments: ["-f", "-"] }
  report = report_on(jobs.connect([date, reader], supplied_table()))
  own = date.choices.order.origin
  expect report.lines()[2].words().list().join(" ") == "date -u[1] {own} {own} UTC (by the table)"
  expect report.ends_with("""
    MISMATCH in time zone: date -u[1] to date -f[2]
      date -u[1] produces it with UTC (by the table)
        fd 1 -> pipe:[7] -> fd 0
      date -f[2] depends on it with JST

    Result: 1 mismatch

    """)
}

test "a process's trouble is given" {
  (trouble, reason) = each(
    (Trouble.io_error("access is denied"), "access is denied"),
    (Trouble.bad_format, "its files in /proc have an unexpected format"),
    (Trouble.changing, "it has no command line, or kept changing"),
    (Trouble.overwritten_environment, "it has overwritten its starting environment"),
  )

  hidden = Process { ..process(1, "cat", "?", []), trouble }
  expect report_on(job_of([hidden])).contains("\n  cat[1] can't be read: {reason}\n")
}

test "a step that may match a row is unknown, and only the row's words are shown" {
  merge = Process { ..process(2, "sort", "C", [reads(0, 7)]), arguments: ["-um"] }
  steps = [process(1, "sort", "sv", [writes(1, 7)]), merge]
  expect report_on(jobs.connect(steps, supplied_table())).ends_with("""
    POSSIBLE MISMATCH in sort order: sort[1] to sort[2]
      sort[1] produces it with sv
        fd 1 -> pipe:[7] -> fd 0
      sort[2] is unknown, and may depend on it with C

    UNCERTAIN steps
      sort[2] may match sort -m, on line {supplied_table().rows[0].line_number} of the table

    Result: uncertain

    """)

  report = report_on(
    jobs.connect([Process { ..merge, trouble: :io_error("it changed") }], supplied_table())
  )
  expect report.contains("sort[2] can't be read: it changed\n  sort[2] may match sort -m,")
  expect not report.contains("-um")
}

test "other processes can't forge a line, and their arguments aren't shown" {
  forged = "\u{1b}[2J\nResult: fine\n"
  report = report_on(job_of([
    process(1, forged, forged, [Descriptor { ..writes(1, 7), name: forged }]),
    Process { ..process(2, "join", "C", [reads(0, 7)]), arguments: ["--password=hunter2"] },
  ]))
  expect report.lines().filter(row => row.starts_with("Result")) == ["Result: uncertain"]
  expect not report.contains(each("\u{1b}", "hunter2"))
}

test "data that may be lost gives only a possible mismatch" {
  var job = pipeline([("sort", "sv"), ("join", "C")])
  job.channels[0].writers[0].may_be_lost = true
  expect report_on(job).ends_with("""
    POSSIBLE MISMATCH in sort order: sort[1] to join[2]
      sort[1] produces it with sv
        fd 1 (closed earlier, and its data may be gone) -> pipe:[1] -> fd 0
      join[2] depends on it with C

    Result: uncertain

    """)
}

test "a watch is only clean if it lasted until the job ended" {
  agreeing = pipeline([("sort", "C"), ("join", "C")])
  clashing = pipeline([("sort", "sv"), ("join", "C")])
  stopped = "\n\nUNCERTAIN watch: it was stopped before the job ended\n\n"
  expect report_on(Job { ..agreeing, coverage: :watch([]) })
    .ends_with("-> join[2]\n\nResult: no mismatch among the steps that were seen\n")
  expect report_on(Job { ..agreeing, coverage: :watch([:stopped]) })
    .ends_with("{stopped}Result: uncertain\n")
  expect report_on(Job { ..clashing, coverage: :watch([:stopped]) })
    .ends_with("{stopped}Result: 1 mismatch\n")
}
