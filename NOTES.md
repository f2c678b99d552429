# Notes

## Open questions
None.

## Rules that must always hold
1. A step's locale comes from LC_ALL, or else the category's own variable, or else LANG, or else is
   C. An empty variable is ignored.
2. No mismatch is missed: if data carries a producer's convention to a step that depends on it, and
   their settings differ, the report says so.
3. No false alarm: a mismatch is flagged only if data carries the convention that way.
4. Each trace is a real route, from the producer to the consumer, through steps that preserve the
   convention, or for a possible mismatch, that may.
5. A job with an unknown command, or a process that can't be read, is never called clean.
6. Checking a job doesn't disturb it. Nothing is written, signaled or read from its pipes.
7. A job is never called clean if a difference may pass through a shell's standard input, from
   another step to one that depends on it.
8. A route that's only possible never gives a certain mismatch.
9. A step that may match a row is never quietly given the roles of a later row.
10. A job is never called clean if data whose writer can't be seen may pass through a shell's
    standard input to a step that depends on it.
11. A step whose row says `utc` is never judged by its own TZ.
12. Nothing after the first blank in a process's name is shown, or picks a row.

## Other rules
- A file that a step depends on, and that no running step writes, is listed as "not checked" and
  leaves the result alone. A pipe or a socket whose writer can't be seen makes it uncertain.
- A writer that has finished or is outside the job is missed while a step of the job has the same
  pipe open for writing. So `(sort f; sleep 9) | join` is clean once sort has finished. Such a pipe
  doesn't count as one whose writer can't be seen, in rule 10 or elsewhere.
- Standard error and an inherited standard input can give a certain mismatch. So
  `sort | while read l; do join a b; done` is one if their locales differ.
- A job is only its pids and their descendants, and not the rest of their session.
- Settings that nearly always agree still differ, such as en_GB and en_US, or Europe/Berlin and
  Europe/Paris.
- A locale counts as what its name says, even if it isn't installed.
- An unknown command makes the result uncertain even if it shares no data, so the job's shell needs
  a row in the table too.
- C, POSIX and C.UTF-8 have the same sort order. Other locales have the same one if their language,
  territory, modifier and codeset are the same. If only their codesets differ, or may, they can't be
  compared, since a step in between may convert the text. `@euro` only picks a default codeset.
- Encodings are compared by codeset, ignoring case and punctuation. C is ASCII, which differs from
  UTF-8. A locale that names no codeset, or is given as a path, is only known to agree with itself.
- Without TZ, the zone is the process's /etc/localtime, or UTC if there's none. An empty TZ is UTC.
  A name is looked up under TZDIR or /usr/share/zoneinfo, and otherwise read as a POSIX rule.
- Two zones agree if their offsets are the same from 1970 to 2100. A TZ that means nothing is only
  known to agree with itself.
- A zone is unknown if its file can't be read or counts leap seconds, or if it's a link and the
  process has another root than ours. Settings that can't be compared only matter where a mismatch
  would.
- Pipes and regular files are connections, and are identified by device and inode. Terminals and
  other devices are ignored. A socket's writer is never seen.
- A descriptor that's open both ways is read and written, except that 0 is only read, and 1 and 2
  are only written.
- A descriptor above 2 that a step's parent in the job also has, under the same number, may be
  unused, unless an argument names it as in /dev/fd/63. It can only give a possible mismatch.
- An unknown command may produce, preserve and depend on everything. It can only give a possible
  mismatch.
- Each producer and consumer get one trace for each convention, along a shortest route.
- A certain mismatch exits with 1, even if something else is uncertain. The report shows both.
- A process that has overwritten its environment counts as one that can't be read. So does one whose
  parent can't be found out, since it may belong to the job. Zombies and this program are left out.
- A row is an error if an earlier one hides it, by matching its words or by being one that they may
  match. So `sort -mu` or `sort -um` has to be above `sort -m`.
- The spaces that a table mustn't have are Unicode's White_Space characters outside ASCII. A
  zero-width space (U+200B) isn't one of them, and is taken as part of a word.
- `utc` isn't a role, so it may be one of a row's arguments, as in `report --zone utc`. A step that
  only may match a row that says `utc` is an unknown command, and is shown with its own zone.
- A step may match a row if each of the row's arguments matches or may match. The report names only
  the first such row.
- The report shows no arguments but those in the table, and no variables but the ones that chose a
  setting. It replaces control characters.
- A carriage return in a name counts as a line break. A process whose files in /proc can't be read
  goes by the kernel's short name for it, which is cut in the same way if it has a blank.
