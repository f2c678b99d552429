// A slow and plain version of a watch's rules for one file or pipe, which README.md and NOTES.md
// give. It keeps every look, and goes through them for each pair of steps. It shares no code with
// the real one, which keeps none.
import random
import ./commands
import ./findings { Findings }
import ./flows { Trace }
import ./jobs { Descriptor, Kind }
import ./sample_jobs { process, reads, steps_at_ends, writes }
import ./sample_looks { look_at, time_of }
import ./timelines { Timeline }

const last_look = 12

type StepNumber = Int where 0 <= it <= 3
type LookNumber = Int where 1 <= it <= last_look
type Length = Int where 1 <= it <= 3
type Mode = reading | writing | appending

data Hold { step: StepNumber, mode: Mode, first: LookNumber, length: Length }

data Story {
  is_pipe: Bool,
  holds: Holds,
  empty_at: List<LookNumber>,
  // The file is modified just before each of these looks.
  changes: Changes,
  // These steps are named sort, and have it open as a scratch file, unless it's a pipe.
  sorts: List<StepNumber>,
}

type Holds = List<Hold> where it.size <= 6
type Changes = List<LookNumber> where it.size <= 3

fn Story.has_open(self, step: Int, mode: Mode, look: Int) -> Bool {
  look <= last_look and @holds.any(hold => {
    hold.step == step and hold.mode == mode and hold.first <= look < hold.first + hold.length
  })
}

fn Story.looks_with(self, step: Int, mode: Mode) -> List<Int> {
  all_looks().filter(look => @has_open(step, mode, look))
}

fn all_looks() -> List<Int> { List.filled_by(last_look, at => at + 1) }

fn all_writers() -> List<(Int, Mode)> {
  [0, 1, 2, 3].flat_map(step => [Mode.writing, :appending].map(mode => (step, mode)))
}

fn Story.is_written(self, look: Int) -> Bool {
  all_writers().any(((step, mode)) => @has_open(step, mode, look))
}

fn Story.is_empty(self, look: Int) -> Bool { @empty_at.any(each => each == look) }

fn Story.opened_at(self, step: Int, mode: Mode, look: Int) -> Int {
  if @has_open(step, mode, look - 1) { @opened_at(step, mode, look - 1) } else { look }
}

fn Story.last_change(self, look: Int) -> Int? {
  @changes.map(each => Int(each)).filter(change => change <= look).max()
}

// The changes that some look could see, with no writer at the two looks before or the two after.
fn Story.unseen_changes(self) -> List<Int> {
  if @is_pipe { return [] }
  held = all_looks().filter(look => @holds.any(hold => @has_open(hold.step, hold.mode, look)))
  held
    .filter_map(look => @last_change(look))
    .filter(change => not [-2, -1, 0, 1].any(offset => @is_written(change + offset)))
}

type Fate = gone | possible | certain

// What becomes of data that's written by one look, for a reader that opens the file at another.
fn Story.fate(self, written: Int, opened: Int) -> Fate {
  var fate = Fate.certain
  if @unseen_changes().any(change => written < change <= opened) { fate = :possible }
  for (step, mode) in all_writers() {
    for look in @looks_with(step, mode) {
      if look >= opened or @opened_at(step, mode, look) <= written { continue }
      if @is_empty(look) { return :gone }
      if mode != :appending { fate = :possible }
    }
  }

  fate
}

fn Story.fates(self, writer: Int, reader: Int) -> List<Fate> {
  var fates = List<Fate>()
  for written in @looks_with(writer, :writing) + @looks_with(writer, :appending) {
    for look in @looks_with(reader, :reading) {
      if look == written { fates.push(:certain) }
      if look <= written { continue }
      fates.push(
        if @is_pipe { :possible } else { @fate(written, @opened_at(reader, :reading, look)) }
      )
    }
  }

  fates
}

fn Story.is_sort(self, step: Int) -> Bool { @sorts.any(each => each == step) }

fn Story.has_unseen_writer(self, reader: Int) -> Bool {
  looks = @looks_with(reader, :reading)
  if @is_pipe {
    return not looks.is_empty() and not looks.any(look => @is_written(look))
  }

  not @is_sort(reader) and looks.any(look => {
    opened = @opened_at(reader, :reading, look)
    @unseen_changes().any(change => change <= look and @fate(change - 1, opened) != :gone)
  })
}

fn Story.is_unchecked(self, reader: Int) -> Bool {
  not @is_pipe and not @is_sort(reader) and @looks_with(reader, :reading).any(look => {
    not all_looks().any(each => each <= look and (@is_written(each) or @unseen_changes().has(each)))
  })
}

// Each step produces a sort order of its own, depends on it, and passes none on.
const model_table = """
  command  order             encoding  timezone
  merge    depends,produces  -         -
  sort     depends,produces  -         -
  """

fn Story.watched(self) -> Findings {
  known = commands.parse(model_table)
  kind: Kind = if @is_pipe { :pipe } else { :file }
  var timeline = Timeline.new(time_of(0))
  for look in all_looks() {
    modified = time_of(@last_change(look) else -9) - 25ms
    processes = List.filled_by(4, step => {
      open = Mode.all.filter(mode => @has_open(step, mode, look)).map(mode => Descriptor {
        ..if mode == :reading { reads(0, 7, kind) } else { writes(Int(mode), 7, kind) },
        number: Int(mode) + if @is_sort(step) { 3 } else { 0 },
        name: "/tmp/sortAb12Cd",
        appends: mode == :appending,
        is_empty: @is_empty(look),
        modified,
      })

      process(step + 1, if @is_sort(step) { "sort" } else { "merge" }, "setting{step}", open)
    })

    timeline.add(look_at(look, processes), known)
  }

  findings.examine(timeline.finish(known, was_stopped: false))
}

fn pairs_of(traces: [Trace]) -> List<(Int, Int)> {
  traces.map(trace => steps_at_ends(trace)).sorted()
}

fn consumers_of(traces: [Trace]) -> List<Int> { traces.map(trace => Int(trace.consumer)).sorted() }

fn compare_with_model(story: Story) {
  steps = [0, 1, 2, 3]
  pairs = steps.flat_map(writer => steps.filter(each => each != writer).map(each => (writer, each)))
  found = story.watched()
  expect pairs_of(found.mismatches) == pairs.filter(((w, r)) => story.fates(w, r).has(:certain))
  expect pairs_of(found.doubts) == pairs.filter(((w, r)) => {
    story.fates(w, r).has(:possible) and not story.fates(w, r).has(:certain)
  })

  expect consumers_of(found.unseen_writers) == steps.filter(step => story.has_unseen_writer(step))
  expect consumers_of(found.input_files) == steps.filter(step => story.is_unchecked(step))
}

test "a watch's findings are those of the model" (story: Story) { compare_with_model(story) }

// Drawn numbers lean to the ends of their ranges, so few of the stories above have steps in turn.
test "a watch's findings are those of the model when the holds are spread evenly" {
  var rng = random.new(17)
  for _ in 0..3000 {
    compare_with_model(Story {
      is_pipe: rng.below(5) == 0,
      holds: List.filled_by(6, _ => Hold {
        step: rng.below(4),
        mode: Mode.all[rng.below(3)],
        first: 1 + rng.below(last_look),
        length: 1 + rng.below(3),
      }),
      empty_at: all_looks().filter(_ => rng.below(4) == 0).map(look => LookNumber(look)),
      changes: List.filled_by(rng.below(4), _ => LookNumber(1 + rng.below(last_look))),
      sorts: List.filled_by(rng.below(3), _ => StepNumber(rng.below(4))),
    })
  }
}
