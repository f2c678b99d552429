// What a watch sees of each file at one look.
import ./jobs { Descriptor, End, FileId, Kind }

// A named pipe that reuses a file's inode isn't that file.
pub data FileKey { id: FileId, kind: Kind }

// How a step has a file open by one descriptor.
pub data Hold { end: End, appends: Bool, finds_empty: Bool, is_scratch: Bool }

// How the steps have one file open at one look.
pub data Usage {
  name: Text,
  // When it was last written, if its date tells that.
  modified: Moment? = none,
  holds: List<Hold> = [],
  // Those of the holds that write it, and the ends of those that read it.
  writers: List<Hold> = [],
  readers: List<End> = [],
}

// A look, by its files.
pub data Snapshot { time: Moment, files: Map<FileKey, Usage> = Map() }

pub fn Snapshot.add(edit self, descriptor: Descriptor, hold: Hold) {
  key = FileKey { id: descriptor.file, kind: descriptor.kind }
  edit usage = @files.get_or_insert_by(key, () => Usage { name: descriptor.name })

  // A file in /proc is dated by when it's looked up, and not by a writer.
  if not descriptor.name.starts_with("/proc/") {
    usage.modified = max(usage.modified else descriptor.modified, descriptor.modified)
  }

  usage.holds.push(hold)
  if descriptor.is_output() { usage.writers.push(hold) }
  if descriptor.is_input() { usage.readers.push(hold.end) }
}
