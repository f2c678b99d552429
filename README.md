# Neighbors That Disagree

Checks a running job on Linux for sort orders, text encodings and time zones that clash. It finds
the pipes and files that the job's processes share, works out each one's settings from its starting
environment, and traces every difference that data carries to a step that depends on it.

## Running it

`stet build` writes the program to tmp/main. Give it a table, and the pids of the job. Their
descendants are included. Run it as the job's user or as root, and in the job's container if it has
one.

    sh -c 'sleep 5 | LC_ALL=sv_SE.UTF-8 sort | cat | LC_ALL=C join - /dev/null' &
    sleep 1
    tmp/main --table commands.table $!

The report lists the steps with their settings, then the connections, and then what was found:

    MISMATCH in sort order: sort[4322] to join[4324]
      sort[4322] produces it with LC_ALL=sv_SE.UTF-8
        fd 1 -> pipe:[20851] -> fd 0
      cat[4323] preserves it
        fd 1 -> pipe:[20852] -> fd 0
      join[4324] depends on it with LC_ALL=C

    Result: 1 mismatch

| Exit code | Result |
|-|-|
| 0 | No mismatch among the running steps, or for a watch, the steps that were seen |
| 1 | At least one mismatch |
| 2 | An error, such as a bad table or a pid that isn't there |
| 3 | Uncertain: a command is unknown, a process can't be read, a mismatch can't be ruled out, or a watch was stopped or held up |

## Watching a job from start to end

One look never sees two steps that run in turn, as in `sort ledger > f; join f bank`. For such a
job, start a watch straight after it:

    ./nightly.sh &
    tmp/main --watch --table commands.table $!

It looks about 20 times a second until none of the job's processes is left, and then prints one
report. SIGINT or SIGTERM stops it early and leaves the job running. The report then says that it
was stopped before the job ended, and the result is never clean. Don't pipe the report into one of
the job's own processes, since each would wait for the other.

If more than 2 seconds pass between two looks, as when the watch is suspended or the machine sleeps,
it carries on, but the result is never clean. The report then says once:

    UNCERTAIN watch: it didn't look at the job for more than 2 seconds

- **The job.** A process that's been seen in the job stays in it, with its descendants, even after
  its parent exits.
- **Steps** are listed in the order first seen. A process begins a new one when its command line or
  environment changes, so two may have one pid. A step that only one look saw is left out if another
  replaces it, as with `env`. A step's roles apply to everything that it was ever seen holding open.
- **A file,** even if renamed, carries data from a writer to each reader that has it open at the
  same look or a later one. Say that a writer has closed it, and a second one opens it before the
  reader does. If a look before the reader comes finds it empty, with the second writer holding it,
  the first one's data is gone. Otherwise its route stands if the second appends, and is only
  possible if it doesn't.
- **A file has a writer that can't be seen** if it was modified during the watch, and no step had it
  open for writing at the two looks before that or the two after. That writer doesn't append. If its
  data may reach a step that's known to depend on it, the job is uncertain. A file that's read
  before it has any writer is listed as "not checked". A file in /proc counts as one that was last
  modified before the watch.
- **A scratch file** is one that a step named sort has open above descriptor 2, whose name is `sort`
  and six ASCII letters or digits, and whose name none of that step's arguments ends with. That
  step's reading it gives no writer that can't be seen, and isn't listed as "not checked". A writer
  that's seen still connects to it.
- **A pipe** connects a writer and a reader that any one look sees together. A writer that had
  closed it earlier gives only a possible route. A reader that's never seen together with a writer
  has one that can't be seen.

A watch has these limits:
- What happens wholly between two looks is missed: a short step, a file that's only open for a
  moment, or a child whose parent exits before a look has seen it. If the watch is held up, that may
  be as much as 2 seconds of the job, with nothing said.
- A clock that's set forward by 2 seconds counts as a gap, and so may looks that each take a second.
- A seen writer can hide an unseen one, by having the file or pipe open near the same time, or by
  changing the file again before a look has seen its modification time. A shell counts, so a quick
  sort in `{ sleep 1; sort a; } > f` is missed.
- A file that the job wrote before the watch began is only "not checked", so start it promptly.
- A file that a step writes, closes and then reads by the same descriptor's number may be listed as
  "not checked", though its writer was seen.
- A step that only inherits a file counts as a second writer, since a look can't tell. So
  `{ sort a; sleep 1; } > f; join f b` gives only a possible mismatch.
- Data never goes back in time through a file or a pipe on a trace, but may seem to inside a step.
  A trace may enter a step by a file that it opened late, and leave by one that it had written
  before then. If that step both reads and writes one file, the trace may pass through it twice.
- A real input may pass for a scratch file, if its name is like `sortedfile` and sort gets it by a
  link, a descriptor or `--files0-from`. A writer that can't be seen is then missed. A scratch file
  that's deleted before a look has seen its name counts as an ordinary file.
- A new file that reuses a deleted one's inode is taken for it, unless that was a scratch file. That
  can give a false mismatch, even a certain one.
- Modification times are trusted. An unseen writer that sets an old one, as `cp -p` may, is missed.
  A clock that jumps, or a disk whose times are coarse or come from another machine, can hide a
  writer or make one up.
- A look reads one process after another, so a file that one closes just as another opens it may
  seem to be shared. Looks are slower than 20 a second in a job with hundreds of processes at once.
- Its memory doesn't grow with the number of looks, but it keeps a few kilobytes for each step, and
  a record of each file and pipe. When the job ends, it needs about 100 bytes for each finding and
  each line under "Not checked", counting the repeats that `--brief` leaves out. A loop that passes
  a file on may have one for each pair of its rounds. So 1,000 rounds take about 50 MB, and twice as
  many take four times that.
- The report is put together in memory, and takes a few times its own size. Without `--brief`, such
  a loop's report grows with the cube of its rounds, and would be gigabytes for 1,000.

## A brief report

A job that loops may give the same finding hundreds of times. `--brief` says it once, and leaves out
the steps and the connections. It works with or without `--watch`:

    tmp/main --watch --brief --table commands.table $!

The first finding of each kind is printed in its usual place, with the number that were left out:

    MISMATCH in sort order: sort[4322] to join[4324]
      sort[4322] produces it with LC_ALL=sv_SE.UTF-8
        fd 1 -> /job/branch1 -> fd 3
      join[4324] depends on it with LC_ALL=C
      and 149 more like it

    UNCERTAIN steps
      tac[4326] isn't in the table (and 149 more like it)

    Result: 150 mismatches

- A mismatch repeats another if it's in the same convention, between the same two commands, with the
  same two settings. Its pids, files and pipes may differ, and so may the steps in between. So once
  you've mended the one that's shown, run it again, or leave out `--brief` to see every route.
- Possible mismatches are counted in the same way, apart from the certain ones. So are writers that
  can't be seen, by the command that depends on them.
- Under "UNCERTAIN steps" and "Not checked", a line repeats another if only their pids differ. So
  each file that wasn't checked is still listed.

The exit code and the Result line are the same as without `--brief`, so that line counts the
repeats. A trace is never shortened, so one that runs through every round of a loop is long.

## The table

[commands.table](commands.table) is one to start from. After the header, each row has a command's
name, any arguments that it must have, and a cell for each convention. A word that begins with `#`
starts a comment.

    command          order             encoding   timezone
    sort -m          depends,produces  preserves  preserves
    sort             produces          preserves  preserves
    python3 load.py  -                 depends    depends
    date -u          -                 produces   produces,utc
    sh               relays            relays     relays

- `produces`: its output follows its own setting.
- `preserves`: its output keeps what its input had.
- `depends`: it assumes that its input follows its own setting.
- `relays`: its output may keep what its standard input had, even if no step writes that. Its other
  inputs carry nothing, and its own setting plays no part. This word stands alone in its cell.
- `-`: it neither cares about the convention nor passes it on.
- `utc`: its time zone is UTC, whatever its environment says, and the report shows it as
  `UTC (by the table)`. This word is only for a timezone cell that has `produces` or `depends`.

A row has just three cells, with no spaces in them. So one is refused if it has a role among its
arguments, or if its last argument is `-`. Outside a comment, a space that isn't ASCII, such as a
no-break space, is refused too. Other characters outside ASCII are allowed, and quotes mean nothing.
So a row with `sort –m` (an en dash) or `sort "-m"` loads and never applies.

The first row that matches applies. An argument matches a whole word, or the last part of a path,
so `load.py` matches `/opt/job/load.py`. A script goes by its interpreter's name.

A word with `|`, `;`, `&` or a line break may be a command and not a path, as in
`sh -c 'sort | ./nightly.sh'`. That shell only may match the row `sh nightly.sh`, so it counts as an
unknown command. To settle it, put a row such as `sh -c relays relays relays` above that one.

### Options

- A long option also matches with `=` and a value, so `--check` matches `--check=quiet`.
- A one-letter option also matches a word that begins with it, so `-m` matches `-mu`.
- If the letter comes later in a word with one dash, after letters alone, it may be an option
  (`-um`) or part of a value (`-tm`). If that row would be the first to apply, the step counts as an
  unknown command, and the report says which row it may match. To settle it, put a row that names
  the whole word, such as `sort -um`, above that one. The supplied table's `date -u` puts
  `date -Iminutes` and `date -Ihours` in doubt in this way.
- After anything but a letter, as in `-S512m`, the letter is no option.

The program doesn't know each command's options, so these rules have limits:
- A shortened long option, such as `--mer` for `--merge`, isn't recognized, and the step gets a
  later row. Each spelling needs a row of its own, as `-m` and `--merge` have.
- Letters are A to Z and a to z. A row's `-1` or `-um` only matches that whole word, and an option
  that's bundled after a digit, as in `-1m`, is missed.
- A word that only looks like an option is taken for one, such as a file after `--`, the value in
  `grep -e -mine`, or `-maxdepth` for a row with `-m`.

### Shells

Nobody can see from outside whether a shell passes data on or only starts other steps, so the
supplied table says that sh, bash, dash and ksh relay. A mismatch that needs a route through one is
a POSSIBLE MISMATCH, whose trace says that the shell "may preserve it". Where the producer and the
consumer agree, the job stays clean.

A shell's standard input may also be a pipe or a socket whose writer can't be seen, as in
`sort f | while read …; done | join - ref` once sort has finished. If its data may reach a step
that's known to depend on it, the job is uncertain. A file there is listed as "not checked".

These rules have limits:
- A shell that only starts a step, as in `sh -c 'sort; true'`, is doubted too. If you know what a
  script does, give it a row above the shell's, such as `sh nightly.sh - - -`.
- So is a subshell that inherits a pipe from outside the job, as in `(sleep 5; true) | join - ref`.
  To settle it, give the subshell `</dev/null`.
- They miss a shell that reads another descriptor, as with `read -u 3`, `read l <&3` or `$(...)`, or
  whose standard input is redirected elsewhere just then.
- They miss what a shell sorts, compares or formats by itself, as with `*` or `[[ a < b ]]`.

## What it can't see

Without `--watch` it takes one look at the job, and may call it clean though it has missed:
- Steps that have finished or haven't started, and files that aren't open just then.
- Steps whose parent has exited, as in `(sort | join &)`, unless you give their pids too.
- A writer that's outside the job or has finished, if a step in the job also has the pipe or file
  open for writing, even a shell or a `sleep`.
- Settings that a program changes after it starts, unless its row says `utc`.

A file that a step depends on and no running step writes is listed as "not checked". What follows
holds for a watch too, and it also misses settings that a program changes.

These can make a broken job look clean too:
- Only the names of the locales for sorting and encoding are read. If any category's locale isn't
  installed, even LC_TIME's, a command may run wholly in C.
- LC_NUMERIC plays no part in a sort order, though it does for `sort -n`. Nor does LC_TIME's codeset
  in an encoding, though it does for `date`.
- The supplied table has no row for `sort -s`, which keeps its input's order among ties.
- A zone file is read as it is at the look, and may have been replaced since the step read it.
- A TZ with summer time and no dates, such as `CET-1CEST`, is given `M3.2.0,M11.1.0`. The C library
  may change the clocks at other times.

A process that keeps changing its own command line can't be read. So a large `mkdir -p` may make a
sound job uncertain. So may `env` before a short command, if no look sees that command.

An open descriptor is taken to carry data, and a step's roles apply to all of its inputs and
outputs. So a MISMATCH may be traced through standard error, or a standard input that's never read.

A process that has overwritten its starting environment can't be read. But bash does that for a
moment as it starts. So a process whose name is `sh`, or ends with `bash`, is let off if it's seen
to mend it or to end within half a second. One look waits for that. A watch passes over the process
meanwhile, and counts from the look before the first that found it so. Neither knows how long it had
been so before this program started. If bash or the watch is held up for nearly half a second just
then, the job is still uncertain.

A process goes by the name that it gives itself, after the last slash. A name with a space, tab or
line break may be a title, as in `worker --key=abc`. It's cut at the first of those before its
folder is dropped, and only what's left is shown. The step is an unknown command, whatever rows the
table has. So a program that's run by a path with a space counts as unknown too.

## What's proved, and what's tested

The proofs start from what was read from /proc and the table, and hold within the limits above. For
one look, they cover the way from there to the exit code. For a watch they have a gap: turning its
looks into steps and connections is only tested, but for the one rule below about a file's record.
So in a watch, "every mismatch" means every one among the steps and connections that it recorded.

Proved:
- The locale for sorting, and the one for encoding, come from LC_ALL, then LC_COLLATE or LC_CTYPE,
  then LANG, and otherwise are C. Empty variables are ignored.
- A command gets a row's roles just if it matches that row and can't match any above it, by the
  rules for words and options above. If the first row that it may match is in doubt, it's unknown.
- At one look, each process is one step, with the row for its own command line, or with none if its
  name is marked as a possible title. Steps are connected just where they have the same file open,
  and no descriptor is lost or made up. Its direction, and whether it may be unused, follow the
  rules in NOTES.md.
- A watch keeps a record of each file and pipe, which links its readers to its writers. A reader is
  linked for certain to each writer that it's seen with. When it's first seen, it's also linked to
  each earlier writer whose data isn't marked as gone. It's never linked to one that's first seen
  after it last had the file open. No link is lost later, and the record's connections are just
  those links.
- A step whose row says `utc` is compared as UTC, whatever its own zone is.
- Every mismatch is found, and nothing else is called one. Each has a real route from its producer
  to its consumer, through steps that preserve the convention. None has a step that relays, an
  unknown command, a descriptor that may be unused or data that's marked as maybe gone on its route.
- Every other mismatch that can't be ruled out is found as a possible one, with a route that data
  may take, and nothing else is. That includes a difference that may pass through a shell, or any
  step that relays.
- Whatever is marked as having an unseen writer, or as not checked, is found if its data may reach a
  step that's known to depend on it, and not otherwise. That includes a shell's standard input, but
  none of its other inputs. At one look, the marks are on every socket, and every pipe or file that
  no step is known to have open for writing.
- The verdict is clean just if there's no mismatch, certain or possible, no such unseen writer, no
  unknown command, no process that's marked as unreadable, and no watch that was stopped or is
  marked as having a gap.
- A look marks a gap just if it ends more than 2 seconds after the one before it began, by the date
  or by the monotonic clock, and the mark is kept. That every look is timed and counted, including
  the one that finds the job ended, is only tested.
- A brief report has two rules. Traces are only alike if they have the same convention, and at each
  end the same command and a setting that means the same. Of things that are alike, just the first
  is picked, in order and with the right number left out. Each rule is proved by itself. That the
  report follows them, and so hides no other finding, is only tested.
- A brief report ends with the same Result line as a full one.

Proved of the whole program:
- At one look, a process that's found to be in the job is a step, unless it's this program or its
  status says that it's gone or has finished. If every try at reading it fails, it's marked as
  unreadable.
- A watch only counts as complete if it found none of the job's processes left, and no signal came
  while it waited for that last look.
- Unless it stops at the command line or exits with 2, it prints just the report on the job that it
  read or watched, and exits with the code for that job's verdict, with or without `--brief`. The
  report is brief just if that was given. Its words are only tested, even in the Result line.
- It changes no file, sends no signal, runs no program, and doesn't use the network or its standard
  input. The only files that it reads are the table that you name; a process's or a thread's `stat`,
  `cmdline`, `environ` and `fdinfo` in /proc; and regular files that aren't empty, for time zones.
  If a zone file is swapped for a pipe just then, the pipe may be opened, but isn't read.

The proofs are about runs that end. They don't rule out a crash, or limit time or memory. Indexes
and sums that the compiler can't prove safe are checked at run time.

Only tested:
- Finding the job's processes, and making sense of their files in /proc, including their variables
  and the kind and direction of each descriptor.
- A watch's steps: which processes are in the job or are only exiting, where a step begins and which
  are left out, and that each has its own row and settings, or is marked as unreadable.
- A watch's connections: that each descriptor reaches its file's record, in the right direction and
  in the order of the looks, and that every record is used. Also which descriptors may be unused,
  which earlier writers are certain, possible or gone, what a reader gains by opening a file again,
  which writers can't be seen, and which files are "not checked" or are scratch files.
- That a signal stops a watch, and how its memory grows.
- That an overwritten environment is noticed, and when a shell is let off for one.
- That a name with a blank is marked as a possible title, and nothing after the blank is shown.
- Reading the table, and the supplied table's rows.
- What locale names and time zones mean.
- That each producer and consumer get just one trace, along a shortest route.
- That the report prints every finding, with the right steps, settings and descriptors.
- Which lines of a brief report's lists are alike, that it counts certain and possible mismatches
  apart, and that more rounds of a loop don't add to it.

The tests use a made-up /proc, real processes that are watched for opened files and signals, and
plain models of the rules for one look, for a watch and for a brief report. They generate jobs,
process trees, environments, titles, rows, spellings of options and a file's readers and writers
over time, and read the reports on generated jobs back line by line. The rows for wc, and for date
with a file, are held against the real commands. A process that belongs to another user or is in a
container is only simulated.

The scripts in slow/ take minutes, so the gate doesn't run them. Run each in an empty folder, with
the built program's path in PROGRAM.
