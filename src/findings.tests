import ./flows { routes_of }
import ./jobs { Process }
import ./sample_jobs { job_of, pipeline, process, reads, writes }

test "known steps that agree where it matters are clean" {
  expect examine(pipeline([("sort", "C"), ("cat", "?"), ("join", "C")])).verdict == :clean
}

test "a certain mismatch isn't also a doubt, and outranks one" {
  found = examine(pipeline([("sort", "sv"), ("join", "C"), ("mystery", "C")]))
  expect found.verdict == :mismatch
  expect found.doubts == []
}

test "an unknown command may produce, preserve or depend on a convention" {
  stages: List<(Text, Text)> = each(
    [("mystery", "sv"), ("join", "C")],
    [("sort", "sv"), ("mystery", "C")],
    [("sort", "sv"), ("mystery", "C"), ("join", "C")],
  )
  found = examine(pipeline(stages))
  expect found.verdict == :uncertain
  expect found.doubts.has(Trace {
    convention: :order,
    outlook: :possible,
    source: :step(0),
    consumer: stages.size - 1,
  })
}

test "an unknown command isn't harmless, even if it agrees or stands alone" {
  expect examine(pipeline([("sort", "C"), ("mystery", "C"), ("join", "C")])).verdict == :uncertain
  expect examine(job_of([process(1, "mystery", "C", [])])).verdict == :uncertain
}

test "a process that can't be read isn't harmless" {
  hidden = Process { ..process(1, "cat", "?", []), trouble: :io_error("access is denied") }
  expect examine(job_of([hidden])).verdict == :uncertain
}

test "settings that can't be compared leave a doubt" {
  job = pipeline([("sort", "?"), ("join", each("C", "?"))])
  found = examine(job)
  expect found.verdict == :uncertain
  expect routes_of(job, found.doubts) == [[:step(0), :channel(0), :step(1)]]
}

test "a descriptor that may be unused leaves a doubt" {
  job = job_of([
    process(1, "sort", "sv", [writes(1, 7)]),
    process(2, "cat", "C", [reads(63, 7)]),
    Process { ..process(3, "join", "C", [reads(63, 7)]), parent: 2 },
  ])
  found = examine(job)
  expect found.verdict == :uncertain
  expect routes_of(job, found.doubts) == [[:step(0), :channel(0), :step(2)]]
}

test "a writer that can't be seen matters only if a step depends on its data" {
  first = process(1, "cat", "C", [reads(0, 7, each(:pipe, :socket)), writes(1, 8)])
  job = job_of([first, process(2, "join", "C", [reads(0, 8)])])
  found = examine(job)
  expect found.verdict == :uncertain
  expect routes_of(job, found.unseen_writers) == [[:channel(0), :step(0), :channel(1), :step(1)]]
  expect examine(job_of([first, process(2, "wc", "C", [reads(0, 8)])])).verdict == :clean
}

test "an input file is noted" {
  job = job_of([process(1, "join", "C", [reads(3, 7, :file)])])
  found = examine(job)
  expect found.verdict == :clean
  expect routes_of(job, found.input_files) == [[:channel(0), :step(0)]]
}

test "a file may have a writer that can't be seen" {
  var job = job_of([process(1, "join", "C", [reads(3, 7, :file)])])
  job.channels[0].outside = :unseen_writer
  found = examine(job)
  expect found.verdict == :uncertain
  expect (routes_of(job, found.unseen_writers), found.input_files)
    == ([[:channel(0), :step(0)]], [])
}

test "a shell may pass on its standard input, though no step writes it" {
  kind: jobs.Kind = each(:pipe, :socket, :file)
  job = job_of([
    process(1, "bash", "C", [reads(0, 7, kind), writes(1, 8), reads(3, 9, kind)]),
    process(2, "join", "C", [reads(0, 8)]),
  ])
  found = examine(job)
  expect found.verdict == if kind == :file { :clean } else { :uncertain }
  expect routes_of(job, found.unseen_writers + found.input_files)
    == [[:channel(0), :step(0), :channel(1), :step(1)]]
}
