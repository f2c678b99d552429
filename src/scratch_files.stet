// The rule for sort's scratch files. Sort keeps what won't fit in memory in files such as
// sortMt9UYu. It writes one too quickly to be seen, and then reads it back.
//
// Being a scratch file is a fact about one descriptor. `is_scratch` judges it at each look, and the
// cast puts the answer in that descriptor's Hold. A file's history draws two things from the holds:
// - The steps in `users_of` only read back their own data, so they get none from outside the job.
// - If the file `is_only_scratch` when it's written, the history remembers that along with its
//   name. It then asks at each later look whether another file `has_taken_inode`.
import ./commands
import ./jobs { Descriptor, Process }
import ./snapshots { Hold, Usage }

// `before` is how the step held the same file, by the same number, when it was last seen.
pub fn is_scratch(process: Process, descriptor: Descriptor, before: Hold?) -> Bool {
  // A sort that's interrupted deletes its files while they're open, and then they have no path.
  if not descriptor.name.starts_with("/") { return before?.is_scratch == true }
  if process.command != "sort" or process.may_be_title { return false }
  name = commands.file_name(descriptor.name)
  suffix = name.strip_prefix("sort") else return false
  descriptor.kind == :file
    and descriptor.number > 2
    and suffix.size == 6
    and suffix.bytes.all(byte => byte.is_letter() or byte.is_digit())
    and not process.arguments.any(word => word.ends_with(name))
}

// The steps that have the file open as a scratch file.
pub fn users_of(usage: Usage) -> List<Size> {
  usage.holds.filter(hold => hold.is_scratch).map(hold => hold.end.step)
}

// It's open in no other way, and nothing appends to it, as with one that sort has made.
pub fn is_only_scratch(usage: Usage) -> Bool {
  usage.holds.all(hold => hold.is_scratch and not hold.appends)
}

// Sort deletes its scratch files, and never renames one. So if one seems to be written under
// another name, a new file has its inode. Another scratch file may only be seen once it has been
// written.
pub fn has_taken_inode(usage: Usage, scratch_name: Str) -> Bool {
  usage.name != scratch_name and (is_only_scratch(usage) or not usage.writers.is_empty())
}
