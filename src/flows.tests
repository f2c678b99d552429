import ./sample_jobs { job_of, pipeline, process, reads, writes }

// Shows each trace as its convention and the commands along it.
fn outline(job: Job, traces: [Trace]) -> List<Text> {
  traces.map(trace => {
    names = routes_of(job, [trace])[0].filter_map(node => node.step_in(job)?.process.command)
    "{trace.convention.name}: {names.join(" ")}"
  })
}

fn mismatches_in(job: Job) -> List<Text> { outline(job, mismatches(job)) }

test "a producer and a consumer that differ are a mismatch" {
  expect mismatches_in(pipeline([("sort", "sv"), ("join", "C")])) == ["order: sort join"]
  expect mismatches_in(pipeline([("date", "sv"), ("load", "C")]))
    == ["encoding: date load", "timezone: date load"]
  expect mismatches_in(pipeline([("sort", "sv"), ("join", "sv")])) == []
}

test "a step that preserves a convention carries it, whatever its own setting" {
  expect mismatches_in(pipeline([("sort", "sv"), ("cat", "C"), ("cat", "de"), ("join", "C")]))
    == ["order: sort cat cat join"]
  expect mismatches_in(pipeline([("sort", "C"), ("cat", "sv"), ("join", "C")])) == []
}

test "a difference that no step depends on isn't flagged" {
  expect mismatches_in(pipeline([("sort", "sv"), (each("wc", "load"), "C")])) == []
  expect mismatches_in(pipeline([("join", "C"), ("sort", "sv")])) == []
}

test "a convention stops at a step that drops or replaces it" {
  expect mismatches_in(pipeline([("sort", "sv"), (each("shuf", "sort"), "C"), ("join", "C")])) == []
  expect mismatches_in(pipeline([("date", "sv"), ("shuf", "C"), ("load", "C")])).size == 2
}

test "a step can depend on a convention and produce it" {
  expect mismatches_in(pipeline([("sort", "C"), ("merge", "sv"), ("join", "C")]))
    == ["order: sort merge", "order: merge join"]
}

test "every producer is traced to every consumer of a shared file" {
  job = job_of([
    process(1, "sort", "sv", [writes(1, 7, :file)]),
    process(2, "sort", "de", [writes(1, 7, :file)]),
    process(3, "join", "C", [reads(3, 7, :file)]),
    process(4, "join", "de", [reads(3, 7, :file)]),
  ])
  expect routes_of(job, mismatches(job)) == [
    [:step(0), :channel(0), :step(2)],
    [:step(1), :channel(0), :step(2)],
    [:step(0), :channel(0), :step(3)],
  ]
}

test "steps that only write to the same log aren't connected" {
  job = job_of([
    process(1, "sort", "sv", [writes(2, 7, :file)]),
    process(2, "join", "C", [writes(2, 7, :file)]),
  ])
  expect mismatches_in(job) == []
}
