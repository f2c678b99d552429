# Notes

## Rules that must always hold
1. A step's locale comes from LC_ALL, or else the category's own variable, or else LANG, or else is
   C. An empty variable is ignored. A step whose row says `utc` is never judged by its own TZ.
2. No mismatch is missed: if data is seen to carry a producer's convention to a step that depends on
   it, and their settings differ, the report says so, even if the two ran at different times. A
   brief report may only count it, under a mismatch in the same convention, between the same two
   commands with the same settings.
3. No false alarm: each mismatch has a real route from its producer to its consumer, through steps
   that preserve the convention. A route that's only possible, as through a step that only may
   preserve it, never gives a certain mismatch.
4. Data never goes back in time: no trace leads from a writer to a reader that had closed the file
   or pipe before that writer opened it. This is about each file or pipe on a trace, and not about
   what happens inside a step.
5. A job with an unknown command, or a process that can't be read, is never called clean. A watch
   leaves out a step that one look saw and another step replaced, but not if it couldn't be read.
   A shell that's starting is let off, but not if its environment stays overwritten for half a
   second while it's being checked, or if we have no permission to read it.
6. A job is never called clean if a difference, or data whose writer can't be seen, may pass through
   a shell's standard input to a step that depends on it. A pipe that a step of the job has open for
   writing doesn't count as one whose writer can't be seen.
7. A watch that's stopped before the job ends, or that didn't look at the job for more than 2
   seconds, is never clean.
8. A step that may match a row is never quietly given the roles of a later row.
9. Nothing after the first blank in a process's name is shown, or picks a row.
10. Checking a job, watching it or stopping the watch doesn't disturb it. Nothing is written,
    signaled or read from its pipes.
11. The exit code and the Result line are the same with `--brief` as without it.
12. More rounds of the same loop don't add lines to a brief report, but for the files that weren't
    checked. A finding that first comes in a later round is still printed, and gains its count with
    its first repeat. A trace that runs through all of the rounds is printed whole.
13. A watch doesn't call a sound job uncertain because of sort's scratch files, or a file in /proc.
    Rule 2 outranks this one. A look can't tell a reused inode from a rename, so a scratch file that
    gets the inode of an ordinary, deleted file is taken for that file.

## Other rules

### Settings
- C, POSIX and C.UTF-8 have the same sort order. Other locales have the same one if their language,
  territory, modifier and codeset are the same, so en_GB differs from en_US. If only their codesets
  differ, or may, they can't be compared, since a step in between may convert the text. `@euro` only
  picks a default codeset.
- Encodings are compared by codeset, ignoring case and punctuation. C is ASCII, which differs from
  UTF-8. A locale that names no codeset, or is given as a path, is only known to agree with itself.
- /etc/localtime is the process's own, and the zone is UTC if there's none. A name in TZ is looked
  up under TZDIR or /usr/share/zoneinfo, and otherwise read as a POSIX rule.
- Two zones agree if their offsets are the same from 1970 to 2100, so Europe/Berlin differs from
  Europe/Paris. A TZ that means nothing is only known to agree with itself.
- A zone is unknown if its file can't be read or counts leap seconds, or if it's a link and the
  process has another root than ours. Settings that can't be compared only matter where a mismatch
  would.

### Processes and connections
- Zombies and this program aren't steps, and don't keep a watch going.
- A process whose parent can't be found out may belong to the job, so it's a step that can't be
  read. It doesn't keep a watch going unless it's known to be in the job.
- A carriage return in a name counts as a line break. A process whose files in /proc can't be read
  goes by the kernel's short name for it, which is cut in the same way if it has a blank.
- Pipes and regular files are connections, and are identified by device and inode. Terminals and
  other devices are ignored. A socket's writer is never seen.
- A descriptor that's open both ways is read and written, except that 0 is only read, and 1 and 2
  are only written.
- A descriptor above 2 that a step's parent in the job also has, under the same number, may be
  unused, unless an argument names it as in /dev/fd/63. It can only give a possible mismatch. A
  watch settles this when it first sees the descriptor, even if the parent then exits.
- A writer that may be unused, or a reader's own two-way descriptor, doesn't account for what's
  read. In a watch, it does count as a second writer, and for a modification time.

### The table
- An unknown command may produce, preserve and depend on everything. It can only give a possible
  mismatch.
- A row is an error if an earlier one hides it, by matching its words or by being one that they may
  match. So `sort -mu` or `sort -um` has to be above `sort -m`.
- The spaces that a table mustn't have are Unicode's White_Space characters outside ASCII. A
  zero-width space (U+200B) isn't one of them, and is taken as part of a word.
- `utc` isn't a role, so it may be one of a row's arguments, as in `report --zone utc`.
- A step may match a row if each of the row's arguments matches or may match. The report names only
  the first such row. The step is shown with its own zone, even if that row says `utc`.

### A watch
- Steps that one look is the first to see are listed by pid.
- A process that's in the middle of an exec isn't seen at that look, and doesn't count as
  unreadable. Its step counts as replaced.
- A process whose main thread has ended while others carry on isn't exiting, and can't be read.
- A process that becomes unreadable, or readable again, begins a new step.
- The time between two looks runs from the beginning of one to the end of the next, since a watch
  may be held up in the middle of either.
- If all of the job's processes are exiting at the first look, it has no running processes.
- "Before" means at an earlier look. So a second writer that's first seen along with a reader takes
  nothing from that reader, and one that's seen along with the first writer takes nothing from it.
- A file is still "not checked" if its first writer comes while the reader has it open.
- Only a regular file is a scratch file. It stays one if it's deleted while it's open. It's no
  scratch file to another step that reads it.
- A file that was last written as a scratch file, and is then written under another name, is taken
  for a new file with the same inode. So it doesn't have the scratch file's writers.
- A modification time in the future counts once the watch gets there. One that's set back to before
  the file's latest spell of writing counts as a writer that can't be seen.

### The report
- A certain mismatch exits with 1, even if something else is uncertain. The report shows both.
- The report shows no arguments but those in the table, and no variables but the ones that chose a
  setting. It replaces control characters.
- Where a reader in a watch has 64 writers or more, its connections may be split over several lines.
- A watch shows a file by the name that it had when it was last opened for writing before its reader
  came, so `sort a > f; mv f g; join g b` is traced through `f`.

### Repeats in a brief report
- A command is what the report calls it, so `sort -m` isn't `sort`. One that's unknown isn't the
  same as one of that name that has a row.
- Settings are the same if they're shown alike and mean the same. So `LANG=C` isn't `LC_ALL=C`, and
  a loop that gives each round a locale of its own gets a finding for each.
- Writers that can't be seen are only alike if they have the same convention, and the command that
  depends on them has the same setting.
- The reason that a step can't be read may name its own folder in /proc. That pid is ignored too. A
  number in a command's or a file's name isn't.
