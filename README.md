# Neighbors That Disagree

Checks a running job on Linux for sort orders, text encodings and time zones that clash. It finds
the pipes and files that the job's processes share, works out each one's settings from its starting
environment, and traces every difference that data carries to a step that depends on it.

## Running it

`stet build` writes the program to tmp/main. Give it a table, and the pids of the job. Their
descendants are included. Run it as the job's user or as root, and in the job's container if it has
one.

    sh -c 'sleep 5 | LC_ALL=sv_SE.UTF-8 sort | cat | LC_ALL=C join - /dev/null' &
    sleep 1
    tmp/main --table commands.table $!

The report lists the steps with their settings, then the connections, and then what was found:

    MISMATCH in sort order: sort[4322] to join[4324]
      sort[4322] produces it with LC_ALL=sv_SE.UTF-8
        fd 1 -> pipe:[20851] -> fd 0
      cat[4323] preserves it
        fd 1 -> pipe:[20852] -> fd 0
      join[4324] depends on it with LC_ALL=C

    Result: 1 mismatch

| Exit code | Result |
|-|-|
| 0 | No mismatch among the running steps |
| 1 | At least one mismatch |
| 2 | An error, such as a bad table or a pid that isn't there |
| 3 | Uncertain: a command is unknown, a process can't be read, or a mismatch can't be ruled out |

## The table

[commands.table](commands.table) is one to start from. After the header, each row has a command's
name, any arguments that it must have, and a cell for each convention. `#` starts a comment.

    command          order             encoding   timezone
    sort -m          depends,produces  preserves  preserves
    sort             produces          preserves  preserves
    python3 load.py  -                 depends    depends
    date -u          -                 produces   produces,utc
    sh               relays            relays     relays

- `produces`: its output follows its own setting.
- `preserves`: its output keeps what its input had.
- `depends`: it assumes that its input follows its own setting.
- `relays`: its output may keep what its standard input had, even if no step writes that. Its other
  inputs carry nothing, and its own setting plays no part. This word stands alone in its cell.
- `-`: it neither cares about the convention nor passes it on.
- `utc`: its time zone is UTC, whatever its environment says, and the report shows it as
  `UTC (by the table)`. This word is only for a timezone cell that has `produces` or `depends`.

A row has just three cells, with no spaces in them. So one is refused if it has a role among its
arguments, or if its last argument is `-`. Outside a comment, a space that isn't ASCII, such as a
no-break space, is refused too. Other characters outside ASCII are allowed.

The first row that matches applies. An argument matches a whole word, or the last part of a path,
so `load.py` matches `/opt/job/load.py`. A script goes by its interpreter's name.

A word with `|`, `;`, `&` or a line break may be a command and not a path, as in
`sh -c 'sort | ./nightly.sh'`. That shell only may match the row `sh nightly.sh`, so it counts as an
unknown command. To settle it, put a row such as `sh -c relays relays relays` above that one.

### Options

- A long option also matches with `=` and a value, so `--check` matches `--check=quiet`.
- A one-letter option also matches a word that begins with it, so `-m` matches `-mu`.
- If the letter comes later in a word with one dash, after letters alone, it may be an option
  (`-um`) or part of a value (`-tm`). If that row would be the first to apply, the step counts as an
  unknown command, and the report says which row it may match. To settle it, put a row that names
  the whole word, such as `sort -um`, above that one. The supplied table's `date -u` puts
  `date -Iminutes` and `date -Ihours` in doubt in this way.
- After anything but a letter, as in `-S512m`, the letter is no option.

The program doesn't know each command's options, so these rules have limits:
- A shortened long option, such as `--mer` for `--merge`, isn't recognized, and the step gets a
  later row. Each spelling needs a row of its own, as `-m` and `--merge` have.
- Letters are A to Z and a to z. A row's `-1` or `-um` only matches that whole word, and an option
  that's bundled after a digit, as in `-1m`, is missed.
- A word that only looks like an option is taken for one, such as a file after `--`, the value in
  `grep -e -mine`, or `-maxdepth` for a row with `-m`.

### Shells

Nobody can see from outside whether a shell passes data on or only starts other steps, so the
supplied table says that sh, bash, dash and ksh relay. A mismatch that needs a route through one is
a POSSIBLE MISMATCH, whose trace says that the shell "may preserve it". Where the producer and the
consumer agree, the job stays clean.

A shell's standard input may also be a pipe or a socket whose writer can't be seen, as in
`sort f | while read …; done | join - ref` once sort has finished. If its data may reach a step
that's known to depend on it, the job is uncertain. A file there is listed as "not checked".

These rules have limits:
- A shell that only starts a step, as in `sh -c 'sort; true'`, is doubted too. If you know what a
  script does, give it a row above the shell's, such as `sh nightly.sh - - -`.
- So is a subshell that inherits a pipe from outside the job, as in `(sleep 5; true) | join - ref`.
  To settle it, give the subshell `</dev/null`.
- They miss a shell that reads another descriptor, as with `read -u 3`, `read l <&3` or `$(...)`, or
  whose standard input is redirected elsewhere just then.
- They miss what a shell sorts, compares or formats by itself, as with `*` or `[[ a < b ]]`.

## What it can't see

It takes one look at the job, and may call it clean though it has missed:
- Steps that have finished or haven't started, and files that aren't open just then.
- Steps whose parent has exited, as in `(sort | join &)`, unless you give their pids too.
- A writer that's outside the job or has finished, if a step in the job also has the pipe or file
  open for writing, even a shell or a `sleep`.
- Settings that a program changes after it starts, unless its row says `utc`.

A file that a step depends on and no running step writes is listed as "not checked".

An open descriptor is taken to carry data, and a step's roles apply to all of its inputs and
outputs. So a MISMATCH may be traced through standard error, or a standard input that's never read.

A process goes by the name that it gives itself, after the last slash. A name with a space, tab or
line break may be a title, as in `worker --key=abc`. It's cut at the first of those before its
folder is dropped, and only what's left is shown. The step is an unknown command, whatever rows the
table has. So a program that's run by a path with a space counts as unknown too.

## What's proved, and what's tested

Proved, given what was read from /proc and the table, and within the limits above:
- The locale for sorting, and the one for encoding, come from LC_ALL, then LC_COLLATE or LC_CTYPE,
  then LANG, and otherwise are C. Empty variables are ignored.
- A command gets a row's roles just if it matches that row and can't match any above it, by the
  rules for words and options above. If the first row that it may match is in doubt, it's unknown.
- Each process is one step, with the row for its own command line, or with none if its name is
  marked as a possible title. Steps are connected just where they have the same file open, and no
  descriptor is lost or made up. Its direction, and whether it may be unused, follow the rules in
  NOTES.md.
- A step whose row says `utc` is compared as UTC, whatever its own zone is.
- Every mismatch is found, and nothing else is called one. Each has a real route from its producer
  to its consumer, through steps that preserve the convention. None has a step that relays, an
  unknown command or a descriptor that may be unused on its route.
- Every other mismatch that can't be ruled out is found as a possible one, with a route that data
  may take, and nothing else is. That includes a difference that may pass through a shell, or any
  step that relays.
- Every socket, and every pipe or file that no step is known to have open for writing, is found if
  its data may reach a step that's known to depend on it, and not otherwise. That includes a
  shell's standard input, but none of its other inputs.
- The verdict is clean just if there's no mismatch, certain or possible, no such pipe or socket, no
  unknown command and no process that's marked as unreadable.

Proved of the whole program:
- A process that's found to be in the job is a step, unless it's this program or its status says
  that it's gone or has finished. If every try at reading it fails, it's marked as unreadable.
- Unless it stops at the command line or exits with 2, it prints just the report on the job that it
  read, and exits with the code for that job's verdict. The report's words are only tested.
- It changes no file, sends no signal, runs no program, and doesn't use the network or its standard
  input. The only files that it reads are the table that you name; a process's `stat`, `cmdline`,
  `environ` and `fdinfo` in /proc; and regular files that aren't empty, for time zones. If a zone
  file is swapped for a pipe just then, the pipe may be opened, but isn't read.

The proofs are about runs that end, and don't rule out a crash. Indexes and sums that the compiler
can't prove safe are checked at run time.

Only tested:
- Finding the job's processes, and making sense of their files in /proc, including their variables
  and the kind and direction of each descriptor.
- That a name with a blank is marked as a possible title, and nothing after the blank is shown.
- Reading the table, and the supplied table's rows.
- What locale names and time zones mean.
- That each producer and consumer get just one trace, along a shortest route.
- That the report prints every finding, with the right steps, settings and descriptors.

The tests use a made-up /proc, real processes that are watched for opened files and signals, and a
plain model of the rules. They generate jobs, process trees, environments, titles, rows and
spellings of options, and read the reports on generated jobs back line by line. The rows for wc, and
for date with a file, are held against the real commands. A process that belongs to another user or
is in a container is only simulated.
