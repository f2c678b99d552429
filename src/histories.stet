// Works out whose data each reader of one file or pipe gets, over the looks of a watch. It keeps a
// record for each descriptor and each pair that shares data, and none for a look.
import ./jobs { Channel, End, Kind, Outside }
import ./looks { FileKey, Usage }

// A writer whose data may still be there. Looks are numbered in order.
data Source {
  // The first and the last look of its latest spell with the file open.
  opened: Int,
  last: Int,
}

// What a reader gets.
data Intake {
  // The file's name when the reader came.
  name: Text,
  // The last look at which it had the file open.
  last: Int,
  // The writers whose data it may get, and whether it's sure to.
  writers: Map<End, Bool> = Map(),
  // It opened the file before that had any writer.
  came_first: Bool = false,
  // One look saw it together with a writer.
  met_writer: Bool = false,
}

pub type History {
  key: FileKey,
  name: Text,
  sources: Map<End, Source> = Map(),
  // A writer that was last seen before this look may have been overwritten.
  overwritten_at: Int = 0,
  intakes: Map<End, Intake> = Map(),
}

pub fn History.new(key: FileKey, name: Str) -> History { History { key, name } }

// A look that isn't added is one at which no step had the file open.
pub fn History.add(edit self, look: Int, usage: Usage) {
  for writer in usage.writers {
    opened = if @sources.get(writer.end) is some(source) and source.last == look - 1 {
      source.opened
    } else {
      @name = usage.name
      look
    }

    @sources[writer.end] = Source { opened, last: look }
  }

  for reader in usage.readers { @add_reader(look, usage, reader) }

  // What a second writer does only matters to the readers that come after this look.
  if @key.kind == :file {
    for writer in usage.writers {
      opened = @sources[writer.end].opened
      if writer.finds_empty { @sources.retain((_, source) => source.last >= opened) }
      if not writer.appends { @overwritten_at = max(@overwritten_at, opened) }
    }
  }
}

fn History.add_reader(edit self, look: Int, usage: Usage, reader: End) {
  has_just_opened = @intakes.get(reader)?.last != look - 1
  edit intake = @intakes.get_or_insert_by(reader, () => Intake { name: @name, last: look })
  intake.last = look
  if has_just_opened {
    for writer, source in @sources {
      is_sure = @key.kind == :file and source.last >= @overwritten_at
      intake.writers[writer] = is_sure or (intake.writers.get(writer) else false)
    }

    if not @sources.any((writer, _) => accounts_for(writer, reader)) { intake.came_first = true }
  }

  for writer in usage.writers {
    intake.writers[writer.end] = true
    if accounts_for(writer.end, reader) { intake.met_writer = true }
  }
}

// A descriptor that's open for both doesn't account for what it reads.
fn accounts_for(writer: End, reader: End) -> Bool { writer != reader and not writer.may_be_idle }

// Readers share a channel only if they have the same writers, so that no route joins a pair that
// shared no data. What comes from outside has channels of its own.
pub fn History.channels(self) -> List<Channel> {
  // A step may open a pipe again by another number, as by /dev/fd/63, after its writer has gone.
  fed_steps = Set.of(@intakes.filter_map((reader, intake) => {
    if intake.met_writer { reader.step } else { none }
  }))

  var groups = Map<(Text, List<End>, Outside?), List<End>>()
  for reader, intake in @intakes {
    writers = intake.writers.map((writer, is_sure) => End { ..writer, may_be_lost: not is_sure })
    if not writers.is_empty() {
      groups.get_or_insert((intake.name, writers, none), []).push(reader)
    }

    if @key.kind == :file and intake.came_first {
      groups.get_or_insert((intake.name, [], :input_file), []).push(reader)
    }

    if @key.kind != :file and not fed_steps.has(reader.step) {
      groups.get_or_insert((intake.name, [], :unseen_writer), []).push(reader)
    }
  }

  var channels = List<Channel>()
  for ((name, writers, outside), readers) in groups.into_list() {
    channels.push(Channel { file: @key.id, name, kind: @key.kind, writers, readers, outside })
  }

  channels
}
