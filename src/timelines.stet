// Gathers the looks of a watch into one job.
import ./commands { Table }
import ./histories { History }
import ./jobs { Coverage, Job }
import ./looks { Cast, FileKey, Look, Snapshot }

pub type Timeline {
  cast: Cast = Cast.new(),
  // It waits for the next look, which may leave some of its steps out.
  latest: Look? = none,
  // How many looks the histories have been given.
  looks: Int = 0,
  histories: Map<FileKey, History> = Map(),
}

pub fn Timeline.new() -> Timeline { Timeline {} }

pub fn Timeline.add(edit self, take look: Look, known: Table) {
  if @latest.take() is some(earlier) { @record(@cast.take_in(earlier, look, known)) }
  @latest = look
}

pub fn Timeline.finish(take self, known: Table, coverage: Coverage) -> Job {
  if @latest.take() is some(last) { @record(@cast.take_in(last, none, known)) }
  channels = @histories.map((_, history) => history.channels()).join([])
  Job { steps: @cast.steps, channels, coverage }
}

fn Timeline.record(edit self, snapshot: Snapshot) {
  @looks += 1
  for key, usage in snapshot.files {
    @histories.get_or_insert_by(key, () => History.new(key, usage.name)).add(@looks, usage)
  }
}
