import ./sample_jobs { process, reads, sample_table, writes }
import ./sample_looks { look_at, look_of, seen }

fn take_in_all(looks: [Look]) -> (List<Text>, List<Snapshot>) {
  known = commands.parse(sample_table)
  var cast = Cast.new()
  taken = List.filled_by(looks.size, at => cast.take_in(looks[at], looks.get(at + 1), known))
  (cast.steps.map(step => "{step.process.command}[{step.process.pid}]"), taken)
}

// Each word is what one look saw of process 1: a command, and any setting after a colon.
fn steps_for(words: Str) -> Text {
  sightings = words.words().map(word => match word {
    "in_exec" => Sighting.in_exec
    "exiting" => :exiting
    "denied" =>
      :unreadable(Process { ..process(1, word, "?", []), trouble: :io_error("access is denied") })
    "titled" => seen(Process { ..process(1, word, "?", []), trouble: :overwritten_environment })
    else => seen(process(1, word.cut(':').0, word.cut(':').1 else "C", []))
  })

  looks = List.filled_by(sightings.size, at => look_of(at + 1, [(1, sightings[at])]))
  take_in_all(looks).0.join(" ").replace("[1]", "")
}

test "a new command line or environment begins a new step" {
  expect steps_for("bash bash join join join") == "bash join"
  expect steps_for("sort:C sort:C sort:sv") == "sort sort"
  expect steps_for("bash bash in_exec in_exec join") == "bash join"
  expect steps_for("bash bash in_exec bash exiting") == "bash"
}

test "a step that one look saw is left out if it's replaced, and not if it ends" {
  expect steps_for("bash env join") == "join"
  expect steps_for("bash bash env in_exec in_exec join") == "bash join"
  expect steps_for(each("env", "env exiting")) == "env"
}

test "a step that can't be read is never left out, and leaves no other out" {
  expect steps_for("sort denied sort") == "sort denied sort"
  expect steps_for("denied denied titled sort") == "denied titled sort"
}

test "steps come in the order first seen, and a pid that's used again replaces nothing" {
  reused = Look {
    ..look_at(3, []),
    sightings: Map.of_pairs([(Identity { pid: 2, started: 5 }, seen(process(2, "cat", "C", [])))]),
  }

  sort = process(9, "sort", "C", [])
  expect take_in_all([
    look_at(1, [sort]),
    look_at(2, [process(2, "join", "C", []), sort]),
    reused,
  ]).0 == ["sort[9]", "join[2]", "cat[2]"]
}

test "a step that's left out has nothing open" {
  (_, taken) = take_in_all([
    look_at(1, [process(1, "env", "C", [writes(1, 7)])]),
    look_at(2, [process(1, "sort", "C", [writes(1, 7)])]),
  ])
  expect taken.map(snapshot => snapshot.files.size) == [0, 1]
}

test "an inherited descriptor may still be unused once the parent has gone" {
  child = Process { ..process(2, "join", "C", [reads(5, 7)]), parent: 1 }
  (_, taken) =
    take_in_all([look_at(1, [process(1, "bash", "C", [reads(5, 7)]), child]), look_at(2, [child])])
  expect taken[1].files.values()[0].readers == [End { step: 1, descriptor: 5, may_be_unused: true }]
}
