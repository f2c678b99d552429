// Works out whose data each reader of one file or pipe gets, over the looks of a watch. It keeps a
// record for each descriptor, and none for a look.
part history_channels

import ./jobs { Channel, End, Kind, Outside }
import ./runs { Run, Runs }
import ./scratch_files
import ./snapshots { FileKey, Usage }

// Where a look comes among the others. One before the first counts as the watch's start, and one
// after the last as the last.
pub data Occasion {
  // Looks are numbered in order, since the clock may be set back.
  number: Int,
  time: Moment,
  watch_start: Moment,
  // The times of the looks around it.
  two_back: Moment,
  one_back: Moment,
  two_ahead: Moment,
}

data Span { after: Moment, until: Moment }

fn Span.has(self, time: Moment) -> Bool { @after < time <= @until }

// The times that have this look among the two before them, or the two after.
fn Occasion.nearby(self) -> Span { Span { after: @two_back, until: @two_ahead } }

// What's known of a writer.
data Source {
  // The first and the last look of its latest spell with the file open.
  opened: Int,
  last: Int,
  last_time: Moment,
}

// What a reader gets.
data Intake {
  // The file's name when the reader came.
  name: Text,
  // The last look at which it had the file open.
  last: Int,
  // The numbers of the writers whose data it gets, and of those whose data it only may get.
  sure: Runs = Runs.new(),
  doubtful: Runs = Runs.new(),
  // It opened the file before that had any writer.
  came_first: Bool = false,
  // One look saw it together with a writer.
  met_writer: Bool = false,
  gets_unseen_data: Bool = false,
}

pub type History {
  key: FileKey,
  // What it was called when it was last written, and whether it was only a scratch file then.
  name: Text,
  is_scratch: Bool = false,
  // A writer's number is its position here.
  sources: Map<End, Source> = Map(),
  // A writer's data may be gone if it was last seen before the first of these looks, and is gone if
  // that was before the second.
  overwritten_at: Int = 0,
  erased_at: Int = 0,
  intakes: Map<End, Intake> = Map(),
  // The modification times that the latest spell of writing accounts for.
  written: Span? = none,
  // The modification time that was last judged.
  modified: Moment? = none,
  // When a look last found it empty, with a writer holding it.
  emptied: Moment? = none,
  // It may still have the data of a writer that can't be seen.
  has_unseen_data: Bool = false,
}

pub fn History.new(key: FileKey, name: Str) -> History { History { key, name } }

// The file has been deleted, and this usage is of another one with the same inode.
pub fn History.is_over(self, usage: Usage) -> Bool {
  @is_scratch and scratch_files.has_taken_inode(usage, @name)
}

// 0 if the reader can't get this writer's data, 1 if it may, and 2 if it does.
spec fn Intake.link(self, number: Int) -> Int {
  if @sure.has(number) { 2 } else if @doubtful.has(number) { 1 } else { 0 }
}

spec fn link(intakes: Map<End, Intake>, number: Int, reader: End) -> Int {
  if intakes.get(reader) is some(intake) { intake.link(number) } else { 0 }
}

spec fn is_writing(sources: Map<End, Source>, usage: Usage, number: Int) -> Bool {
  any writer in usage.writers { sources.position(writer.end) == number }
}

// Each writer keeps its number, and the new numbers are just those of this look's new writers.
spec fn only_gains_writers(
  before: Map<End, Source>,
  after: Map<End, Source>,
  usage: Usage,
) -> Bool {
  every writer: End {
    if before.has(writer) {
      after.position(writer) == before.position(writer)
    } else {
      after.has(writer) == any each in usage.writers { each.end == writer }
    }
  }
}

// The writer has been seen, and the file hasn't been found empty after it.
spec fn is_left(sources: Map<End, Source>, erased_at: Int, number: Int) -> Bool {
  0 <= number < sources.size and sources.value_at(number).last >= erased_at
}

// What a look does to the link from a writer to a reader that has the file open.
spec fn History.may_relink(
  self,
  usage: Usage,
  number: Int,
  reader: End,
  before: Map<End, Intake>,
  erased_at: Int,
) -> Bool {
  (was, now) = (link(before, number, reader), link(@intakes, number, reader))
  if is_writing(@sources, usage, number) {
    now == 2
  } else if is_left(@sources, erased_at, number) {
    now >= was and (before.has(reader) or now > 0)
  } else {
    now == was
  }
}

// A look that isn't added is one at which no step had the file open. `is_written_next` says whether
// a step has it open for writing at the look after this one.
pub fn History.add(edit self, now: Occasion, usage: Usage, is_written_next: Bool) {
  claim only_gains_writers(old @sources, @sources, usage)
  claim @erased_at == old @erased_at or usage.writers.any(writer => writer.finds_empty)

  // A reader gains nothing unless it has the file open, so data never goes back in time. If it has,
  // it's sure of this look's writers, and if it's new, it misses no earlier one that's left.
  claim every number: Int {
    every reader: End {
      if usage.readers.has(reader) {
        @may_relink(usage, number, reader, old @intakes, old @erased_at)
      } else {
        link(@intakes, number, reader) == link(old @intakes, number, reader)
      }
    }
  }

  if @key.kind == :file { @judge_modification(now, usage, is_written_next) }
  @add_writers(now, usage)
  scratch_users = scratch_files.users_of(usage)
  for at, reader in usage.readers {
    invariant every other: End {
      @intakes.has(other) == ((old @intakes).has(other) or usage.readers[..at].has(other))
    }

    invariant every number: Int {
      every other: End {
        if usage.readers[..at].has(other) {
          @may_relink(usage, number, other, old @intakes, old @erased_at)
        } else {
          link(@intakes, number, other) == link(old @intakes, number, other)
        }
      }
    }

    @add_reader(now.number, usage, reader, is_input: not scratch_users.has(reader.step))
  }

  // What a second writer does only matters to the readers that come after this look.
  if @key.kind == :file { @overwrite(now, usage) }
}

// Looks for a writer that has slipped between the looks, or is outside the job.
fn History.judge_modification(edit self, now: Occasion, usage: Usage, is_written_next: Bool) {
  time = usage.modified else return
  if @modified == time or not (now.watch_start < time <= now.time) { return }
  @modified = time
  is_accounted_for = (@written?.has(time) else false)
    or (not usage.writers.is_empty() and time > now.two_back)
    or (is_written_next and time > now.one_back)
  if is_accounted_for { return }

  // It's a writer that doesn't append. Its time may have been set back, as by cp -p.
  for _, source in @sources {
    if source.last_time < time { @overwritten_at = max(@overwritten_at, source.last + 1) }
  }

  if @emptied is some(emptied) and time <= emptied { return }
  @has_unseen_data = true
  @take_name(usage)
}

fn History.take_name(edit self, usage: Usage) {
  @name = usage.name
  @is_scratch = scratch_files.is_only_scratch(usage)
}

fn History.add_writers(edit self, now: Occasion, usage: Usage) {
  claim only_gains_writers(old @sources, @sources, usage)

  for writer in usage.writers {
    opened = if @sources.get(writer.end) is some(source) and source.last == now.number - 1 {
      source.opened
    } else {
      @take_name(usage)
      now.number
    }

    @sources[writer.end] = Source { opened, last: now.number, last_time: now.time }
  }

  if usage.writers.is_empty() { return }
  var span = now.nearby()
  if @written is some(earlier) and earlier.until >= span.after {
    span.after = min(span.after, earlier.after)
  }

  @written = span
}

fn History.overwrite(edit self, now: Occasion, usage: Usage) {
  for writer in usage.writers {
    opened = @sources[writer.end].opened
    if not writer.appends { @overwritten_at = max(@overwritten_at, opened) }
    if writer.finds_empty {
      @erased_at = max(@erased_at, opened)
      @has_unseen_data = false
      @emptied = now.time
    }
  }
}

// The file `is_input` unless it's the reader's own scratch file.
fn History.add_reader(edit self, look: Int, usage: Usage, reader: End, is_input: Bool) {
  claim every other: End {
    @intakes.has(other) == ((old @intakes).has(other) or other == reader)
  }

  claim every number: Int {
    @may_relink(usage, number, reader, old @intakes, @erased_at) and every other: End {
      other == reader or link(@intakes, number, other) == link(old @intakes, number, other)
    }
  }

  has_just_opened = @intakes.get(reader)?.last != look - 1
  edit intake = @intakes.get_or_insert_by(reader, () => Intake { name: @name, last: look })
  intake.last = look
  if has_just_opened {
    // Another reader may have taken what was in a pipe.
    sure_from = if @key.kind == :file { @overwritten_at } else { look }
    intake.link_earlier(@sources, @erased_at, sure_from)
    has_writer = @has_unseen_data or @sources.any((writer, _) => accounts_for(writer, reader))
    if is_input and not has_writer { intake.came_first = true }
  }

  if is_input and @has_unseen_data { intake.gets_unseen_data = true }
  if usage.writers.any(writer => accounts_for(writer.end, reader)) { intake.met_writer = true }
  intake.link_present(@sources, usage)
}

// A writer's data is only sure to be there if it was last seen at the look `sure_from`, or later.
fn Intake.link_earlier(edit self, sources: Map<End, Source>, erased_at: Int, sure_from: Int) {
  claim every number: Int {
    was = (old self).link(number)
    if is_left(sources, erased_at, number) {
      @link(number) >= max(was, 1)
    } else {
      @link(number) == was
    }
  }

  for number in 0..sources.size {
    last = sources.value_at(number).last
    if last < erased_at { continue }
    if last >= sure_from { @sure.add(number) } else { @doubtful.add(number) }
  }
}

fn Intake.link_present(edit self, sources: Map<End, Source>, usage: Usage) {
  claim every number: Int {
    @link(number) == if is_writing(sources, usage, number) { 2 } else { (old self).link(number) }
  }

  for writer in usage.writers {
    @sure.add(sources.position(writer.end) else panic("a look's writers are added first"))
  }
}

// A descriptor that's open for both doesn't account for what it reads.
fn accounts_for(writer: End, reader: End) -> Bool { writer != reader and not writer.may_be_unused }
