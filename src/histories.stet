// Works out whose data each reader of one file or pipe gets, over the looks of a watch. It keeps a
// record for each descriptor and each pair that shares data, and none for a look.
import ./jobs { Channel, End, Kind, Outside }
import ./looks { FileKey, Usage }

// Where a look comes among the others. One before the first counts as the watch's start, and one
// after the last as the last.
pub data Occasion {
  // Looks are numbered in order, since the clock may be set back.
  number: Int,
  time: Moment,
  watch_start: Moment,
  // The times of the looks around it.
  two_back: Moment,
  one_back: Moment,
  two_ahead: Moment,
}

data Span { after: Moment, until: Moment }

fn Span.has(self, time: Moment) -> Bool { @after < time <= @until }

// The times that have this look among the two before them, or the two after.
fn Occasion.nearby(self) -> Span { Span { after: @two_back, until: @two_ahead } }

// A writer whose data may still be there.
data Source {
  // The first and the last look of its latest spell with the file open.
  opened: Int,
  last: Int,
  last_time: Moment,
}

// What a reader gets.
data Intake {
  // The file's name when the reader came.
  name: Text,
  // The last look at which it had the file open.
  last: Int,
  // The writers whose data it may get, and whether it's sure to.
  writers: Map<End, Bool> = Map(),
  // It opened the file before that had any writer.
  came_first: Bool = false,
  // One look saw it together with a writer.
  met_writer: Bool = false,
  gets_unseen_data: Bool = false,
}

pub type History {
  key: FileKey,
  name: Text,
  sources: Map<End, Source> = Map(),
  // A writer that was last seen before this look may have been overwritten.
  overwritten_at: Int = 0,
  intakes: Map<End, Intake> = Map(),
  // The modification times that the latest spell of writing accounts for.
  written: Span? = none,
  // The modification time that was last judged.
  modified: Moment? = none,
  // When a look last found it empty, with a writer holding it.
  emptied: Moment? = none,
  // It may still have the data of a writer that can't be seen.
  has_unseen_data: Bool = false,
}

pub fn History.new(key: FileKey, name: Str) -> History { History { key, name } }

// A look that isn't added is one at which no step had the file open. `is_written_next` says whether
// a step has it open for writing at the look after this one.
pub fn History.add(edit self, now: Occasion, usage: Usage, is_written_next: Bool) {
  if @key.kind == :file { @judge_modification(now, usage, is_written_next) }
  @add_writers(now, usage)
  for reader in usage.readers { @add_reader(now.number, usage, reader) }

  // What a second writer does only matters to the readers that come after this look.
  if @key.kind == :file { @overwrite(now, usage) }
}

// Looks for a writer that has slipped between the looks, or is outside the job.
fn History.judge_modification(edit self, now: Occasion, usage: Usage, is_written_next: Bool) {
  time = usage.modified
  if @modified == time or not (now.watch_start < time <= now.time) { return }
  @modified = time
  is_accounted_for = (@written?.has(time) else false)
    or (not usage.writers.is_empty() and time > now.two_back)
    or (is_written_next and time > now.one_back)
  if is_accounted_for { return }

  // It's a writer that doesn't append. Its time may have been set back, as by cp -p.
  for _, source in @sources {
    if source.last_time < time { @overwritten_at = max(@overwritten_at, source.last + 1) }
  }

  if @emptied is some(emptied) and time <= emptied { return }
  @has_unseen_data = true
  @name = usage.name
}

fn History.add_writers(edit self, now: Occasion, usage: Usage) {
  for writer in usage.writers {
    opened = if @sources.get(writer.end) is some(source) and source.last == now.number - 1 {
      source.opened
    } else {
      @name = usage.name
      now.number
    }

    @sources[writer.end] = Source { opened, last: now.number, last_time: now.time }
  }

  if usage.writers.is_empty() { return }
  var span = now.nearby()
  if @written is some(earlier) and earlier.until >= span.after {
    span.after = min(span.after, earlier.after)
  }

  @written = span
}

fn History.overwrite(edit self, now: Occasion, usage: Usage) {
  for writer in usage.writers {
    opened = @sources[writer.end].opened
    if not writer.appends { @overwritten_at = max(@overwritten_at, opened) }
    if writer.finds_empty {
      @sources.retain((_, source) => source.last >= opened)
      @has_unseen_data = false
      @emptied = now.time
    }
  }
}

fn History.add_reader(edit self, look: Int, usage: Usage, reader: End) {
  has_just_opened = @intakes.get(reader)?.last != look - 1
  edit intake = @intakes.get_or_insert_by(reader, () => Intake { name: @name, last: look })
  intake.last = look
  if has_just_opened {
    for writer, source in @sources {
      is_sure = @key.kind == :file and source.last >= @overwritten_at
      intake.writers[writer] = is_sure or (intake.writers.get(writer) else false)
    }

    has_writer = @has_unseen_data or @sources.any((writer, _) => accounts_for(writer, reader))
    if not has_writer { intake.came_first = true }
  }

  if @has_unseen_data { intake.gets_unseen_data = true }
  for writer in usage.writers {
    intake.writers[writer.end] = true
    if accounts_for(writer.end, reader) { intake.met_writer = true }
  }
}

// A descriptor that's open for both doesn't account for what it reads.
fn accounts_for(writer: End, reader: End) -> Bool { writer != reader and not writer.may_be_idle }

// Readers share a channel only if they have the same writers, so that no route joins a pair that
// shared no data. What comes from outside has channels of its own.
pub fn History.channels(self) -> List<Channel> {
  // A step may open a pipe again by another number, as by /dev/fd/63, after its writer has gone.
  fed_steps = Set.of(@intakes.filter_map((reader, intake) => {
    if intake.met_writer { reader.step } else { none }
  }))

  var groups = Map<(Text, List<End>, Outside?), List<End>>()
  for reader, intake in @intakes {
    writers = intake.writers.map((writer, is_sure) => End { ..writer, may_be_lost: not is_sure })
    if not writers.is_empty() {
      groups.get_or_insert((intake.name, writers, none), []).push(reader)
    }

    if @key.kind == :file and intake.came_first {
      groups.get_or_insert((intake.name, [], :input_file), []).push(reader)
    }

    if intake.gets_unseen_data or (@key.kind != :file and not fed_steps.has(reader.step)) {
      groups.get_or_insert((intake.name, [], :unseen_writer), []).push(reader)
    }
  }

  var channels = List<Channel>()
  for ((name, writers, outside), readers) in groups.into_list() {
    channels.push(Channel { file: @key.id, name, kind: @key.kind, writers, readers, outside })
  }

  channels
}
