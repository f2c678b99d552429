// Works out whose data each reader of one file or pipe gets, over the looks of a watch. It keeps a
// record for each descriptor and each pair that shares data, and none for a look.
import ./jobs { Channel, End, Kind, Outside }
import ./looks { FileKey, Usage }

// Where a look comes among the others. One before the first counts as the watch's start, and one
// after the last as the last.
pub data Occasion {
  // Looks are numbered in order, since the clock may be set back.
  number: Int,
  time: Moment,
  watch_start: Moment,
  // The times of the looks around it.
  two_back: Moment,
  one_back: Moment,
  two_ahead: Moment,
}

data Span { after: Moment, until: Moment }

fn Span.has(self, time: Moment) -> Bool { @after < time <= @until }

// The times that have this look among the two before them, or the two after.
fn Occasion.nearby(self) -> Span { Span { after: @two_back, until: @two_ahead } }

// A writer whose data may still be there.
data Source {
  // The first and the last look of its latest spell with the file open.
  opened: Int,
  last: Int,
  last_time: Moment,
}

// What a reader gets.
data Intake {
  // The file's name when the reader came.
  name: Text,
  // The last look at which it had the file open.
  last: Int,
  // The writers whose data it may get, and whether it's sure to.
  writers: Map<End, Bool> = Map(),
  // It opened the file before that had any writer.
  came_first: Bool = false,
  // One look saw it together with a writer.
  met_writer: Bool = false,
  gets_unseen_data: Bool = false,
}

pub type History {
  key: FileKey,
  name: Text,
  sources: Map<End, Source> = Map(),
  // A writer that was last seen before this look may have been overwritten.
  overwritten_at: Int = 0,
  intakes: Map<End, Intake> = Map(),
  // The modification times that the latest spell of writing accounts for.
  written: Span? = none,
  // The modification time that was last judged.
  modified: Moment? = none,
  // When a look last found it empty, with a writer holding it.
  emptied: Moment? = none,
  // It may still have the data of a writer that can't be seen.
  has_unseen_data: Bool = false,
}

pub fn History.new(key: FileKey, name: Str) -> History { History { key, name } }

// 0 if the reader can't get the writer's data, 1 if it may, and 2 if it does.
spec fn Intake.link(self, writer: End) -> Int {
  is_sure = @writers.get(writer) else return 0
  if is_sure { 2 } else { 1 }
}

spec fn link(intakes: Map<End, Intake>, writer: End, reader: End) -> Int {
  if intakes.get(reader) is some(intake) { intake.link(writer) } else { 0 }
}

spec fn is_writing(usage: Usage, writer: End) -> Bool {
  any each in usage.writers { each.end == writer }
}

// A look that isn't added is one at which no step had the file open. `is_written_next` says whether
// a step has it open for writing at the look after this one.
pub fn History.add(edit self, now: Occasion, usage: Usage, is_written_next: Bool) {
  // The sources are the writers seen so far, and none is dropped unless the file is found empty.
  claim every writer: End {
    has_come = (old @sources).has(writer) or is_writing(usage, writer)
    @sources.has(writer) == has_come or (has_come and usage.writers.any(each => each.finds_empty))
  }

  claim every writer: End {
    every reader: End {
      (before, after) = (link(old @intakes, writer, reader), link(@intakes, writer, reader))
      has_come = (old @sources).has(writer) or is_writing(usage, writer)
      is_reading = usage.readers.has(reader)

      // Data never goes back in time, and a later look never weakens a link.
      (if has_come and is_reading { after >= before } else { after == before })
        // No link is missed because the writer came earlier, and a look that sees both is sure.
        and (not (has_come and is_reading and not (old @intakes).has(reader)) or after > 0)
        and (not (is_writing(usage, writer) and is_reading) or after == 2)
    }
  }

  if @key.kind == :file { @judge_modification(now, usage, is_written_next) }
  @add_writers(now, usage)
  for at, reader in usage.readers {
    invariant every other: End {
      @intakes.has(other) == ((old @intakes).has(other) or usage.readers[..at].has(other))
    }

    invariant every writer: End {
      every other: End {
        (before, after) = (link(old @intakes, writer, other), link(@intakes, writer, other))
        is_done = usage.readers[..at].has(other)
        (if @sources.has(writer) and is_done { after >= before } else { after == before })
          and (not (@sources.has(writer) and is_done and not (old @intakes).has(other))
            or after > 0)
          and (not (is_writing(usage, writer) and is_done) or after == 2)
      }
    }

    @add_reader(now.number, usage, reader)
  }

  // What a second writer does only matters to the readers that come after this look.
  if @key.kind == :file { @overwrite(now, usage) }
}

// Looks for a writer that has slipped between the looks, or is outside the job.
fn History.judge_modification(edit self, now: Occasion, usage: Usage, is_written_next: Bool) {
  time = usage.modified
  if @modified == time or not (now.watch_start < time <= now.time) { return }
  @modified = time
  is_accounted_for = (@written?.has(time) else false)
    or (not usage.writers.is_empty() and time > now.two_back)
    or (is_written_next and time > now.one_back)
  if is_accounted_for { return }

  // It's a writer that doesn't append. Its time may have been set back, as by cp -p.
  for _, source in @sources {
    if source.last_time < time { @overwritten_at = max(@overwritten_at, source.last + 1) }
  }

  if @emptied is some(emptied) and time <= emptied { return }
  @has_unseen_data = true
  @name = usage.name
}

fn History.add_writers(edit self, now: Occasion, usage: Usage) {
  claim every writer: End {
    @sources.has(writer) == ((old @sources).has(writer) or is_writing(usage, writer))
  }

  for writer in usage.writers {
    opened = if @sources.get(writer.end) is some(source) and source.last == now.number - 1 {
      source.opened
    } else {
      @name = usage.name
      now.number
    }

    @sources[writer.end] = Source { opened, last: now.number, last_time: now.time }
  }

  if usage.writers.is_empty() { return }
  var span = now.nearby()
  if @written is some(earlier) and earlier.until >= span.after {
    span.after = min(span.after, earlier.after)
  }

  @written = span
}

fn History.overwrite(edit self, now: Occasion, usage: Usage) {
  for writer in usage.writers {
    opened = @sources[writer.end].opened
    if not writer.appends { @overwritten_at = max(@overwritten_at, opened) }
    if writer.finds_empty {
      @sources.retain((_, source) => source.last >= opened)
      @has_unseen_data = false
      @emptied = now.time
    }
  }
}

fn History.add_reader(edit self, look: Int, usage: Usage, reader: End) {
  claim every other: End {
    @intakes.has(other) == ((old @intakes).has(other) or other == reader)
  }

  claim every writer: End {
    every other: End {
      (before, after) = (link(old @intakes, writer, other), link(@intakes, writer, other))
      if other != reader {
        after == before
      } else if is_writing(usage, writer) {
        after == 2
      } else if @sources.has(writer) {
        after >= before and ((old @intakes).has(reader) or after > 0)
      } else {
        after == before
      }
    }
  }

  has_just_opened = @intakes.get(reader)?.last != look - 1
  edit intake = @intakes.get_or_insert_by(reader, () => Intake { name: @name, last: look })
  intake.last = look
  if has_just_opened {
    // Another reader may have taken what was in a pipe.
    intake.link_earlier(
      @sources,
      sure_from: if @key.kind == :file { @overwritten_at } else { look },
    )
    has_writer = @has_unseen_data or @sources.any((writer, _) => accounts_for(writer, reader))
    if not has_writer { intake.came_first = true }
  }

  if @has_unseen_data { intake.gets_unseen_data = true }
  if usage.writers.any(writer => accounts_for(writer.end, reader)) { intake.met_writer = true }
  intake.link_present(usage)
}

// A writer's data is only sure to be there if it was last seen at the look `sure_from`, or later.
fn Intake.link_earlier(edit self, sources: Map<End, Source>, sure_from: Int) {
  claim every writer: End {
    before = (old self).link(writer)
    if sources.has(writer) { @link(writer) >= max(before, 1) } else { @link(writer) == before }
  }

  for writer, source in sources {
    @writers[writer] = source.last >= sure_from or (@writers.get(writer) else false)
  }
}

fn Intake.link_present(edit self, usage: Usage) {
  claim every writer: End {
    @link(writer) == if is_writing(usage, writer) { 2 } else { (old self).link(writer) }
  }

  for writer in usage.writers { @writers[writer.end] = true }
}

// A descriptor that's open for both doesn't account for what it reads.
fn accounts_for(writer: End, reader: End) -> Bool { writer != reader and not writer.may_be_idle }

// What the readers in one channel have in common.
data Supply { name: Text, writers: List<End> = [], outside: Outside? = none }

fn Intake.supply(self) -> Supply {
  claim result.has_all_of(self)
  claim every end in result.writers {
    any writer, is_sure in @writers { stands_for(end, writer, is_sure) }
  }

  writers = @writers.map((writer, is_sure) => End { ..writer, may_be_lost: not is_sure })
  Supply { name: @name, writers }
}

spec fn stands_for(end: End, writer: End, is_sure: Bool) -> Bool {
  end == End { ..writer, may_be_lost: not is_sure }
}

spec fn are_linked(intakes: Map<End, Intake>, writers: [End], reader: End) -> Bool {
  intakes.get(reader) is some(intake) and every end in writers {
    any writer, is_sure in intake.writers { stands_for(end, writer, is_sure) }
  }
}

spec fn Supply.has_all_of(self, intake: Intake) -> Bool {
  every writer, is_sure in intake.writers { @writers.any(end => stands_for(end, writer, is_sure)) }
}

// Readers share a channel only if they have the same writers, so that no route joins a pair that
// shared no data. What comes from outside has channels of its own.
pub fn History.channels(self) -> List<Channel> {
  // A channel joins a writer to a reader just if they're linked.
  claim every channel in result {
    every reader in channel.readers { are_linked(@intakes, channel.writers, reader) }
  }

  claim every reader, intake in @intakes {
    every writer, is_sure in intake.writers {
      any channel in result {
        channel.readers.has(reader) and channel.writers.any(end => stands_for(end, writer, is_sure))
      }
    }
  }

  // A step may open a pipe again by another number, as by /dev/fd/63, after its writer has gone.
  fed_steps = Set.of(@intakes.filter_map((reader, intake) => {
    if intake.met_writer { reader.step } else { none }
  }))

  var groups = Map<Supply, List<End>>()
  for reader, intake in @intakes {
    invariant every supply, readers in groups {
      every each in readers { are_linked(@intakes, supply.writers, each) }
    }

    invariant every done, taken in @intakes {
      _rest.has(done)
        or taken.writers.is_empty()
        or any supply, readers in groups { readers.has(done) and supply.has_all_of(taken) }
    }

    name = intake.name
    if not intake.writers.is_empty() { groups.get_or_insert(intake.supply(), []).push(reader) }
    if @key.kind == :file and intake.came_first {
      groups.get_or_insert(Supply { name, outside: :input_file }, []).push(reader)
    }

    if intake.gets_unseen_data or (@key.kind != :file and not fed_steps.has(reader.step)) {
      groups.get_or_insert(Supply { name, outside: :unseen_writer }, []).push(reader)
    }
  }

  groups.map((Supply { name, writers, outside }, readers) => {
    Channel { file: @key.id, name, kind: @key.kind, writers, readers, outside }
  })
}
