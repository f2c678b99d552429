# Neighbors That Disagree

A job can lose rows without any error if one step sorts names the Swedish way, and the next expects
them in the order of their bytes. This program finds such clashes in a running job on Linux, for
three conventions: sort order, text encoding and time zone. It finds the pipes and files that the
job's processes share, and traces every difference that data carries from a step that produces a
convention to a step that depends on it. It only looks, and doesn't disturb the job.

## Watching a job

`stet build` writes the program to tmp/main. Start it straight after the job, and give it the job's
pid and a table that says what each command does. The job is that process and its descendants, and
you may give several pids. Run it as the job's user or as root, and in the job's container if it has
one.

This job sorts a ledger into a file, and then joins that file under another locale. Each `sleep`
keeps a step running for long enough to be seen, as real data would. You can paste it into a shell
in this folder:

    printf 'berg 10\nZorn 20\n' > /tmp/ledger
    bash -c '
      sleep 1 | LC_ALL=sv_SE.UTF-8 sort - /tmp/ledger > /tmp/names
      sleep 1 | LC_ALL=C join - /tmp/names
    ' &
    tmp/main --watch --brief --table commands.table $!

The program looks at the job about 20 times a second until none of its processes is left. Then it
prints this report, with other pids in the brackets:

    MISMATCH in sort order: sort[4322] to join[4324]
      sort[4322] produces it with LC_ALL=sv_SE.UTF-8
        fd 1 -> /tmp/names -> fd 3
      join[4324] depends on it with LC_ALL=C

    Result: 1 mismatch

To mend a mismatch, give the steps at its two ends the same setting. Here, change
`LC_ALL=sv_SE.UTF-8` to `LC_ALL=C` and run it again. The report is then:

    Result: no mismatch among the steps that were seen

A clean result only covers what was seen, so read the [limits](#limits) before you rely on one.

SIGINT or SIGTERM stops a watch early, and leaves the job running. If more than 2 seconds pass
between two looks, as when the watch is suspended or the machine sleeps, it carries on. In both
cases the report says so once, and the result is never clean. Don't pipe the report into one of the
job's own processes, since each would wait for the other.

### How a step's settings are chosen

A step's settings come from the environment that it was started with.

- Its sort order comes from LC_ALL, or else LC_COLLATE, or else LANG, and otherwise is C.
- Its text encoding comes from LC_ALL, or else LC_CTYPE, or else LANG, and otherwise is C's.
- Its time zone comes from TZ, or else /etc/localtime, unless the table says that it uses UTC.

An empty locale variable is ignored, but an empty TZ means UTC. The report shows which variable
chose each setting. [NOTES.md](NOTES.md) says just when two settings agree.

### Reading the report

| Exit code | Result |
|-|-|
| 0 | There's no mismatch among the steps that were seen. |
| 1 | There's at least one mismatch. |
| 2 | There was an error, such as a bad table or a pid that isn't there. |
| 3 | The result is uncertain. |

Besides a MISMATCH, the report may have these:

- **POSSIBLE MISMATCH** is one that can't be ruled out, and its trace says what's in doubt. Give its
  two ends the same setting, or add a row to the table for the step that's in doubt.
- **UNCERTAIN** makes the result uncertain too. It says that a command is unknown, that a process
  can't be read, that a step depends on a writer that can't be seen, or that the watch was stopped
  or held up. For an unknown command, add a row. For an unseen writer, give its pid as well.
- **Not checked** lists the files that a step depends on and that no step was seen to write first.
  It leaves the result alone, so check for yourself how those files were made.

Without `--brief`, the report begins with every step and its settings, and the connections between
the steps. It also prints each [repeat of a finding](#repeats-in-a-brief-report).

### Taking one look

Without `--watch`, the program takes one look and reports at once. That suits a pipeline whose steps
are all running now:

    sh -c 'sleep 5 | LC_ALL=sv_SE.UTF-8 sort | cat | LC_ALL=C join - /dev/null' &
    sleep 1
    tmp/main --table commands.table $!

At one look, a file that a step depends on and that no running step writes is "not checked". A pipe
or a socket whose writer can't be seen makes the result uncertain.

## The table

The table says what each command does with each convention, and [commands.table](commands.table) is
one to start from. A command that has no row makes the result uncertain even if it shares no data,
so the job's shell needs a row too.

After the header, each row has a command's name, any arguments that it must have, and a cell for
each convention. A word that begins with `#` starts a comment.

    command          order             encoding   timezone
    sort -m          depends,produces  preserves  preserves
    sort             produces          preserves  preserves
    python3 load.py  -                 depends    depends
    date -u          -                 produces   produces,utc
    sh               relays            relays     relays

- `produces`: its output follows its own setting.
- `preserves`: its output keeps what its input had.
- `depends`: it assumes that its input follows its own setting.
- `relays`: its output may keep what its standard input had, even if no step writes that. Its other
  inputs carry nothing, and its own setting plays no part. This word stands alone in its cell.
- `-`: it neither cares about the convention nor passes it on.
- `utc`: its time zone is UTC, whatever its environment says, and the report shows it as
  `UTC (by the table)`. This word is only for a timezone cell that has `produces` or `depends`.

A row has just three cells, with no spaces in them. So one is refused if it has a role among its
arguments, or if its last argument is `-`. Outside a comment, a space that isn't ASCII, such as a
no-break space, is refused too. Other characters outside ASCII are allowed, and quotes mean nothing.

The first row that matches applies. An argument matches a whole word, or the last part of a path,
so `load.py` matches `/opt/job/load.py`. A script goes by its interpreter's name.

A word with `|`, `;`, `&` or a line break may be a command and not a path, as in
`sh -c 'sort | ./nightly.sh'`. That shell only may match the row `sh nightly.sh`, so it counts as an
unknown command. To settle it, put a row such as `sh -c relays relays relays` above that one.

A process goes by the name that it gives itself, after the last slash. A name with a space, tab or
line break may be a title, as in `worker --key=abc`. It's cut at the first of those before its
folder is dropped, and only what's left is shown. The step is an unknown command, whatever rows the
table has.

### Options

- A long option also matches with `=` and a value, so `--check` matches `--check=quiet`.
- A one-letter option also matches a word that begins with it, so `-m` matches `-mu`.
- If the letter comes later in a word with one dash, after letters alone, it may be an option
  (`-um`) or part of a value (`-tm`). If that row would be the first to apply, the step counts as an
  unknown command, and the report says which row it may match. To settle it, put a row that names
  the whole word, such as `sort -um`, above that one. The supplied table's `date -u` puts
  `date -Iminutes` and `date -Ihours` in doubt in this way.
- After anything but a letter, as in `-S512m`, the letter is no option.

### Shells

Nobody can see from outside whether a shell passes data on or only starts other steps, so the
supplied table says that sh, bash, dash and ksh relay. A mismatch that needs a route through one is
a POSSIBLE MISMATCH, whose trace says that the shell "may preserve it". Where the producer and the
consumer agree, the job stays clean.

A shell's standard input may also be a pipe or a socket whose writer can't be seen, as in
`sort f | while read …; done | join - ref` once sort has finished. If its data may reach a step
that's known to depend on it, the job is uncertain. A file there is listed as "not checked".

A process that has overwritten its starting environment can't be read. But bash does that for a
moment as it starts. So a process whose name is `sh`, or ends with `bash`, is let off if it's seen
to mend it or to end within half a second. One look waits for that. A watch passes over the process
meanwhile, and counts from the look before the first that found it so.

## How a watch follows the data

- **The job** keeps each process that's been seen in it, with its descendants, even after that
  process's parent exits.
- **Steps** are listed in the order first seen. A process begins a new one when its command line or
  environment changes, so two may have one pid. A step that only one look saw is left out if another
  replaces it, as with `env`. A step's roles apply to everything that it was ever seen holding open.
- **A file,** even if renamed, carries data from a writer to each reader that has it open at the
  same look or a later one. Say that a writer has closed it, and a second one opens it before the
  reader does. If a look before the reader comes finds it empty, with the second writer holding it,
  the first one's data is gone. Otherwise its route stands if the second appends, and is only
  possible if it doesn't.
- **A file has a writer that can't be seen** if it was modified during the watch, and no step had it
  open for writing at the two looks before that or the two after. That writer doesn't append. If its
  data may reach a step that's known to depend on it, the job is uncertain. A file that's read
  before it has any writer is listed as "not checked". A file in /proc counts as one that was last
  modified before the watch.
- **A scratch file** is one that a step named sort has open above descriptor 2, whose name is `sort`
  and six ASCII letters or digits, and whose name none of that step's arguments ends with. That
  step's reading it gives no writer that can't be seen, and isn't listed as "not checked". A writer
  that's seen still connects to it.
- **A pipe** connects a writer and a reader that any one look sees together. A writer that had
  closed it earlier gives only a possible route. A reader that's never seen together with a writer
  has one that can't be seen.

## Repeats in a brief report

A job that loops may give the same finding hundreds of times. `--brief` says it once, with or
without `--watch`. The first finding of each kind is printed in its usual place, with the number
that were left out:

    MISMATCH in sort order: sort[4322] to join[4324]
      sort[4322] produces it with LC_ALL=sv_SE.UTF-8
        fd 1 -> /job/branch1 -> fd 3
      join[4324] depends on it with LC_ALL=C
      and 149 more like it

    UNCERTAIN steps
      tac[4326] isn't in the table (and 149 more like it)

    Result: 150 mismatches

- A mismatch repeats another if it's in the same convention, between the same two commands, with the
  same two settings. Its pids, files and pipes may differ, and so may the steps in between. So once
  you've mended the one that's shown, run it again, or leave out `--brief` to see every route.
- Possible mismatches are counted in the same way, apart from the certain ones. So are writers that
  can't be seen, by the command that depends on them.
- Under "UNCERTAIN steps" and "Not checked", a line repeats another if only their pids differ. So
  each file that wasn't checked is still listed.

The exit code and the Result line are the same as without `--brief`, so that line counts the
repeats. A trace is never shortened, so one that runs through every round of a loop is long.

## Limits

Each of these holds both for a watch and for one look, unless it says otherwise.

### What can make a broken job look clean

A watch may miss a step or a writer:
- What happens wholly between two looks is missed: a short step, a file that's only open for a
  moment, or a child whose parent exits before a look has seen it. If the watch is held up, that may
  be as much as 2 seconds of the job, with nothing said.
- A file that the job wrote before the watch began is only "not checked", so start it promptly.
- A seen writer can hide an unseen one, by having the file or pipe open near the same time, or by
  changing the file again before a look has seen its modification time. A shell counts, so a quick
  sort in `{ sleep 1; sort a; } > f` is missed.
- Modification times are trusted. An unseen writer that sets an old one, as `cp -p` may, is missed.
  A clock that jumps, or a disk whose times are coarse or come from another machine, can hide a
  writer too.
- A real input may pass for a scratch file, if its name is like `sortedfile` and sort gets it by a
  link, a descriptor or `--files0-from`. A writer that can't be seen is then missed.

One look misses more:
- It misses steps that have finished or haven't started, and files that aren't open just then. So it
  never sees two steps that run in turn.
- It misses steps whose parent has exited, as in `(sort | join &)`, unless you give their pids too.
- It misses a writer that's outside the job or has finished, if a step in the job also has the pipe
  or file open for writing, even a shell or a `sleep`. So `(sort f; sleep 9) | join` is clean once
  sort has finished.

Data may take a way that isn't followed:
- Data that's handed on as an argument isn't followed. So this job is clean:
  `TZ=Asia/Tokyo date -f - | while read l; do TZ=UTC date -d "$l"; done`.
- A shell is missed if it reads another descriptor than its standard input, as with `read -u 3`,
  `read l <&3` or `$(...)`, or if its standard input is redirected elsewhere just then.
- What a shell sorts, compares or formats by itself is missed, as with `*` or `[[ a < b ]]`.

A step may not have the settings that it seems to:
- Settings that a program changes after it starts are missed, unless its row says `utc`.
- Only the names of the locales for sorting and encoding are read. If any category's locale isn't
  installed, even LC_TIME's, a command may run wholly in C.
- LC_NUMERIC plays no part in a sort order, though it does for `sort -n`. Nor does LC_TIME's codeset
  in an encoding, though it does for `date`.
- A zone file is read as it is at the look, and may have been replaced since the step read it.
- A TZ with summer time and no dates, such as `CET-1CEST`, is given `M3.2.0,M11.1.0`. The C library
  may change the clocks at other times.
- Nobody knows how long a shell's environment had been overwritten before this program started. So
  one that mends it or ends just then is let off.

A step may get the wrong row, since the program doesn't know each command's options:
- A shortened long option, such as `--mer` for `--merge`, isn't recognized, and the step gets a
  later row. Each spelling needs a row of its own, as `-m` and `--merge` have.
- Letters are A to Z and a to z. A row's `-1` or `-um` only matches that whole word, and an option
  that's bundled after a digit, as in `-1m`, is missed.
- A word that only looks like an option is taken for one, such as a file after `--`, the value in
  `grep -e -mine`, or `-maxdepth` for a row with `-m`. That can give a false alarm too.
- A row with `sort –m` (an en dash) or `sort "-m"` loads and never applies.
- The supplied table has no row for `sort -s`, which keeps its input's order among ties.

### False alarms

These can give a mismatch in a sound job:
- An open descriptor is taken to carry data, and a step's roles apply to all of its inputs and
  outputs. So a MISMATCH may be traced through standard error, or a standard input that's never
  read, as in `sort | while read l; do join a b; done`.
- A locale's alias, such as `swedish`, is a mismatch with its full name.
- In a watch, a new file that reuses a deleted one's inode is taken for it, unless the deleted one
  was a scratch file. That can give a false mismatch, even a certain one.
- In a watch, data never goes back in time through a file or a pipe on a trace, but may seem to
  inside a step. A trace may enter a step by a file that it opened late, and leave by one that it
  had written before then. If that step both reads and writes one file, the trace may pass through
  it twice.
- A look reads one process after another, so a file that one closes just as another opens it may
  seem to be shared.

These can make a sound job uncertain:
- A shell that only starts a step, as in `sh -c 'sort; true'`, is doubted as if it passed data on.
  If you know what a script does, give it a row above the shell's, such as `sh nightly.sh - - -`.
- A subshell that inherits a pipe from outside the job is doubted too, as in
  `(sleep 5; true) | join - ref`. To settle it, give the subshell `</dev/null`.
- A step's own socket pair has a writer that can't be seen.
- A process that keeps changing its own command line can't be read, as with a large `mkdir -p`.
- `env` before a short command is an unknown step, if no look sees that command.
- A program that's run by a path with a space is unknown, since its name may be a title.
- A bash that's starting can't be read if it, or the watch, is held up for nearly half a second just
  then.
- In a watch, a clock that's set forward by 2 seconds counts as a gap between two looks, and so may
  looks that each take a second.
- In a watch, a clock that jumps, or a disk whose times are coarse or come from another machine, can
  make up a writer that can't be seen.
- In a watch, a scratch file that's deleted before a look has seen its name counts as an ordinary
  file.

### Reports that may mislead

- If only TZDIR differs, a mismatch shows the same TZ at both ends.
- In a watch, a step that only inherits a file counts as a second writer, since a look can't tell.
  So `{ sort a; sleep 1; } > f; join f b` gives only a possible mismatch.
- In a watch, a file that a step writes, closes and then reads by the same descriptor's number may
  be listed as "not checked", though its writer was seen.

### Time and memory

- A watch's cost grows with the machine's other processes, since each look reads the status of them
  all. Looks are also slower than 20 a second in a job with hundreds of processes at once.
- A watch's memory doesn't grow with the number of looks, but it keeps a few kilobytes for each
  step, and a record of each file and pipe. When the job ends, it needs about 100 bytes for each
  finding and each line under "Not checked", counting the repeats that `--brief` leaves out. A loop
  that passes a file on may have one for each pair of its rounds. So 1,000 rounds take about 50 MB,
  and twice as many take four times that.
- The report is put together in memory, and takes a few times its own size. Without `--brief`, such
  a loop's report grows with the cube of its rounds, and would be gigabytes for 1,000.

## What's proved, and what's tested

In short, it's proved that the program finds every mismatch among the steps and connections that it
has recorded, and calls nothing else one. Reading /proc and the table, and the report's words, are
only tested.

For one look, the proofs cover the way from what was read to the exit code. For a watch, turning its
looks into steps and connections is only tested, but for the one rule below about a file's record.
All of the proofs hold within the limits above.

### Proved

- The locale for sorting, and the one for encoding, come from LC_ALL, then LC_COLLATE or LC_CTYPE,
  then LANG, and otherwise are C. Empty variables are ignored.
- A command gets a row's roles just if it matches that row and can't match any above it, by the
  rules for words and options above. If the first row that it may match is in doubt, it's unknown.
- At one look, each process is one step, with the row for its own command line, or with none if its
  name is marked as a possible title. Steps are connected just where they have the same file open,
  and no descriptor is lost or made up. Its direction, and whether it may be unused, follow the
  rules in NOTES.md.
- A watch keeps a record of each file and pipe, which links its readers to its writers. A reader is
  linked for certain to each writer that it's seen with. When it's first seen, it's also linked to
  each earlier writer whose data isn't marked as gone. It's never linked to one that's first seen
  after it last had the file open. No link is lost later, and the record's connections are just
  those links.
- A step whose row says `utc` is compared as UTC, whatever its own zone is.
- Every mismatch is found, and nothing else is called one. Each has a real route from its producer
  to its consumer, through steps that preserve the convention. None has a step that relays, an
  unknown command, a descriptor that may be unused or data that's marked as maybe gone on its route.
- Every other mismatch that can't be ruled out is found as a possible one, with a route that data
  may take, and nothing else is. That includes a difference that may pass through a shell, or any
  step that relays.
- Whatever is marked as having an unseen writer, or as not checked, is found if its data may reach a
  step that's known to depend on it, and not otherwise. That includes a shell's standard input, but
  none of its other inputs. At one look, the marks are on every socket, and every pipe or file that
  no step is known to have open for writing.
- The verdict is clean just if there's no mismatch, certain or possible, no such unseen writer, no
  unknown command, no process that's marked as unreadable, and no watch that was stopped or is
  marked as having a gap.
- A look marks a gap just if it ends more than 2 seconds after the one before it began, by the date
  or by the monotonic clock, and the mark is kept. That every look is timed and counted, including
  the one that finds the job ended, is only tested.
- A brief report has two rules. Traces are only alike if they have the same convention, and at each
  end the same command and a setting that means the same. Of things that are alike, just the first
  is picked, in order and with the right number left out. Each rule is proved by itself. That the
  report follows them, and so hides no other finding, is only tested.
- A brief report ends with the same Result line as a full one.

These are proved of the whole program:
- At one look, a process that's found to be in the job is a step, unless it's this program or its
  status says that it's gone or has finished. If every try at reading it fails, it's marked as
  unreadable.
- A watch only counts as complete if it found none of the job's processes left, and no signal came
  while it waited for that last look.
- Unless it stops at the command line or exits with 2, it prints just the report on the job that it
  read or watched, and exits with the code for that job's verdict, with or without `--brief`. The
  report is brief just if that was given. Its words are only tested, even in the Result line.
- It changes no file, sends no signal, runs no program, and doesn't use the network or its standard
  input. The only files that it reads are the table that you name; a process's or a thread's `stat`,
  `cmdline`, `environ` and `fdinfo` in /proc; and regular files that aren't empty, for time zones.
  If a zone file is swapped for a pipe just then, the pipe may be opened, but isn't read.

The proofs are about runs that end. They don't rule out a crash, or limit time or memory. Indexes
and sums that the compiler can't prove safe are checked at run time.

### Only tested

Tests check these, and nothing proves them:
- The program finds the job's processes, and makes sense of their files in /proc, including their
  variables and the kind and direction of each descriptor.
- A watch knows which processes are in the job or are only exiting, where a step begins and which
  are left out. Each step has its own row and settings, or is marked as unreadable.
- In a watch, each descriptor reaches its file's record, in the right direction and in the order of
  the looks, and every record is used.
- A watch works out which descriptors may be unused, which earlier writers are certain, possible or
  gone, what a reader gains by opening a file again, which writers can't be seen, and which files
  are "not checked" or are scratch files.
- A signal stops a watch, and its memory grows as the limits say.
- An overwritten environment is noticed, and a shell that's starting is let off for one.
- A name with a blank is marked as a possible title, and nothing after the blank is shown.
- The table is read correctly, and the supplied table's rows are right.
- Locale names and time zones mean what NOTES.md says.
- Each producer and consumer get just one trace for each convention, along a shortest route.
- The report prints every finding, with the right steps, settings and descriptors.
- A brief report knows which lines of its lists are alike, counts certain and possible mismatches
  apart, and doesn't grow with more rounds of a loop.

The tests use a made-up /proc, real processes that are watched for opened files and signals, and
plain models of the rules for one look, for a watch and for a brief report. They generate jobs,
process trees, environments, titles, rows, spellings of options and a file's readers and writers
over time, and read the reports on generated jobs back line by line. The rows for wc, and for date
with a file, are held against the real commands. A process that belongs to another user or is in a
container is only simulated.

`stet prove` checks the proofs, and `stet test --scripts` runs the tests in src/ and test/. The
scripts in slow/ take minutes, so it leaves those out. To run a script by itself, start it in an
empty folder, with the built program's path in PROGRAM. Those in test/ take `-k WORD`, to run just
the tests with that word in their names.
