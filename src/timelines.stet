// Gathers the looks of a watch into one job. It only keeps the last few of them.
import ./casts { Cast }
import ./commands { Table }
import ./histories { History, Occasion }
import ./jobs { Job, Lapse }
import ./looks { Look }
import ./snapshots { FileKey, Snapshot }

// A modification time is judged by this many looks after it.
const looks_ahead = 2

// A watch may be held up within a look too, so this runs from one's beginning to the next one's
// end.
const longest_gap = 2s

pub type Timeline {
  cast: Cast = Cast.new(),
  // It waits for the next look, which may leave some of its steps out.
  latest: Look? = none,
  // The looks before that, which wait to be recorded in the histories.
  waiting: List<Snapshot> = [],
  last_recorded: Occasion,
  histories: Map<FileKey, History> = Map(),
  // Those of scratch files whose inodes have been used again.
  past_histories: List<History> = [],
  has_gap: Bool = false,
}

pub fn Timeline.new(start: Moment) -> Timeline {
  Timeline {
    last_recorded: Occasion {
      number: 0,
      time: start,
      watch_start: start,
      two_back: start,
      one_back: start,
      two_ahead: start,
    },
  }
}

pub fn Timeline.add(edit self, take look: Look, known: Table) {
  // A gap is more than 2 seconds by either clock, and is never forgotten.
  claim @latest?.began == (old look).began
  claim @has_gap
    == (old @has_gap
      or (old @latest is some(before)
        and ((old look).ended.date - before.began.date > 2s
          or (old look).ended.monotonic - before.began.monotonic > 2s)))

  if @latest.take() is some(earlier) {
    if look.ended.since(earlier.began) > longest_gap { @has_gap = true }
    @waiting.push(@cast.take_in(earlier, look, known))
  }

  @latest = look
  if @waiting.size > looks_ahead { @record_next() }
}

pub fn Timeline.finish(take self, known: Table, was_stopped: Bool) -> Job {
  claim result.coverage is :watch(lapses)
    and lapses.has(:stopped) == was_stopped
    and lapses.has(:gap) == old @has_gap

  if @latest.take() is some(last) { @waiting.push(@cast.take_in(last, none, known)) }
  while not @waiting.is_empty() { @record_next() }
  channels = @past_histories.flat_map(history => history.channels())
    + @histories.map((_, history) => history.channels()).join([])

  var lapses = List<Lapse>()
  if was_stopped { lapses.push(:stopped) }
  if @has_gap { lapses.push(:gap) }
  Job { steps: @cast.steps, channels, coverage: :watch(lapses) }
}

fn Timeline.record_next(edit self) {
  snapshot = @waiting.remove(0)
  now = Occasion {
    number: @last_recorded.number + 1,
    time: snapshot.time,
    watch_start: @last_recorded.watch_start,
    two_back: @last_recorded.one_back,
    one_back: @last_recorded.time,
    two_ahead: @waiting.last()?.time else snapshot.time,
  }

  for key, usage in snapshot.files {
    is_written_next = @waiting.first()?.files.get(key) is some(next) and not next.writers.is_empty()
    edit history = @histories.get_or_insert_by(key, () => History.new(key, usage.name))
    if history.is_over(usage) {
      @past_histories.push(replace(edit history, History.new(key, usage.name)))
    }

    history.add(now, usage, is_written_next)
  }

  @last_recorded = now
}
