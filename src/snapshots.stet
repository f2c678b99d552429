// What a watch sees of each file at one look.
import ./jobs { End, FileId, Kind }

// A named pipe that reuses a file's inode isn't that file.
pub data FileKey { id: FileId, kind: Kind }

pub data Writing { end: End, appends: Bool, finds_empty: Bool }

// How the steps have one file open at one look.
pub data Usage {
  name: Text,
  // When it was last written, if its date tells that.
  modified: Moment? = none,
  writers: List<Writing> = [],
  readers: List<End> = [],
  // The steps that have it open as a scratch file.
  scratch_of: List<Size> = [],
  // It's open in no other way, and nothing appends to it, as with one that sort has made.
  is_only_scratch: Bool = true,
}

// A look, by its files.
pub data Snapshot { time: Moment, files: Map<FileKey, Usage> }
