# Reviews

## 2027-01-08
I read the code and its claims, and ran the built program on about 60 real jobs, with locales made
by localedef. They had shells, named pipes, odd zones, names that aren't UTF-8, mistyped tables and
a 1.5 MB environment. A pipeline of 2,000 steps and a fan of 1,000 unknown commands each took 0.2 s.
I also checked busy jobs tens of thousands of times, and ran `stet test --for 2m`. Nothing panicked.
I didn't try another user's process or a container.

Six bugs were found, and all are fixed. Worst first:

| Input | It gave | It now gives |
|-|-|-|
| sort in sv_SE.ISO-8859-1, into join in sv_SE.UTF-8, which joined 1 of 11 names | Clean | A possible mismatch |
| A loop in `sh -c '… ./nightly.sh'`, with a row for that script | The script's roles, and clean | Uncertain |
| `depends, produces`, with a space, in the row for `sort -m` | The next row's roles, and clean | An error |
| UTF-8 into `wc -l -w` or `wc -l -L` under C, which counted wrongly | Clean | A mismatch |
| A step in the middle of an exec | The C locale, and a false mismatch | Its own settings, or uncertain |
| A zone file that's swapped for a pipe | A hang, and the pipe's data was taken | An unknown zone |

These are left:
- The open questions in NOTES.md, each of which I tried.
- The limits that the owner has accepted, which give clean results as the README says: `sort --mer`,
  `read -u 3` and `$(...)`.
- A row still loads and never applies if it has four cells and the first is `-`, or a no-break
  space after an argument.
- A pipe that's swapped in for a zone file may be opened, which could wake a waiting writer.
- Unknown commands that share a pipe get a trace for each pair that differs. 200 of them gave a
  report of 11 MB.

## 2027-01-09
I read the code and its claims, and ran the built program on about 75 real jobs, most of them with
`--watch --brief`. They had loops, files that were renamed, linked, replaced or deleted in use,
named pipes, orphans, odd names and file times, a table cut short, a stopped watch and a watch of a
watch. I held 38 values of TZ against the C library. A job of 108,000 steps took 131 MB, and its
report came 5 s after it ended. Nothing panicked, and `--brief` grouped and counted as the ticket
says. I didn't try another user's process or a container.

Jobs are written as in the ticket: bash runs them with only PATH set, after `sleep 0.5;`, and
`--watch --brief` starts straight after. EN is `LC_ALL=en_US.UTF-8`, and C is `LC_ALL=C`. EN-SORT is
`sleep 0.5 | EN sort - a`, and C-JOIN is `sleep 0.5 | C join -`. Input files have three lines.

### Bugs, worst first
1. **A loop that keeps a running total takes gigabytes, even for a report of ten lines.**
   - Input, with `a` and `total` written beforehand:

         for ((i=1;i<=1000;i++)); do
           sleep 0.15 | EN sort - a | C join - total > new; mv new total
         done

   - Right: the same report in tens of megabytes. README.md says that a watch keeps "a few kilobytes
     for each step", and this has about 3,000. A loop that gives the same 500,500 mismatches by
     appending to one file takes 88 MB.
   - It did: it held 6 MB until the job ended, and then took 6 GB. With `f$((i-1))` and `f$i` for
     the two files, 250 rounds took 99 MB, 500 took 753 MB and 1,000 took 6 GB. At that rate, 2,000
     would take 48 GB, on the machine that runs the bank's jobs.
   - It needs no mismatch. With files b1 to b1000, and the same settings in every step, I made the
     loop's body `sleep 0.15 | sort -m - b$i total | grep -v x | head > new; mv new total`. The
     program passed 13 GB with nothing printed, and I killed it to spare the machine.
2. **A file that a step was seen writing is listed as one that no step writes.** This is minor, and
   doesn't change the exit code.
   - Input: the row `python3 w.py depends,produces - -`, and the job `python3 w.py`, where w.py is:

         import time
         f = open("t", "w"); f.write("x"); f.flush(); time.sleep(.5); f.close(); time.sleep(.3)
         f = open("t"); time.sleep(.5)

   - Right: no line for `t`. README.md and NOTES.md only list a file that's read before it has any
     writer. Their exception is for a two-way descriptor, and neither of these is one.
   - It did: it listed `t` under "Not checked, since no running step writes them". If the script
     opens /dev/null just before it reads `t`, that line goes away.

### For the owner to decide
Each of these follows README.md or NOTES.md, and could still hurt someone.

These jobs give a C join data that was sorted in en_US, and exit with 0:

| Job | The limit that allows it |
|-|-|
| `EN-SORT > f; sleep 0.5 \| cat f - \| C join - a` | cat has `f` open only for a moment. All three steps are seen, and nothing mentions `f`. |
| `EN-SORT > f; C join f a` | The join is too short to be seen. |
| `sleep 0.5 \| cat - a > f; EN sort -o f f; C-JOIN f` | A seen writer hides a quick sort that comes straight after it. |
| `{ sleep 0.5; EN sort a; } > f; C-JOIN f`, or `(sleep 0.3; EN sort a; sleep 0.3) \| C join - a` | The shell, as a writer, hides a quick sort. |
| `EN sort a > f; C-JOIN f`, as the job's first words, with the watch 20 ms late | `f` is older than the watch, so it's only "not checked". Started at once, the watch was uncertain. |
| `x=$(EN-SORT); { echo "$x"; sleep 0.5; } \| C join - a` | `$(...)`, which is already accepted. So are `read -u 3` and `sort --mer`, which are still clean. |

These give a false alarm, or hide something:
- **A reused inode can give a certain mismatch.** This job exits with 1, and says that sort wrote
  `g`, which it never opened:
  `EN-SORT > f; sleep 0.5 | EN join - f; rm f; sleep 0.5 | cat a - >> g; C-JOIN g`.
  Deleting one scratch file and making another is common, and this came at the first try.
- **A large sort makes a sound job uncertain.** `C sort -S 10M big | C grep x`, on 3 million lines,
  exits with 3. Sort's own temporary files count as about 20 writers that can't be seen.
- **`--brief` counts a second mistake under the first,** as the open question in NOTES.md says. In
  `EN-SORT > f; EN-SORT | cat > g; C-JOIN f; C-JOIN g`, there's no loop, and `g` is never named.
- **A TZ with summer time and no dates** is given the dates `M3.2.0,M11.1.0`. POSIX leaves that
  open, and this C library changed the clocks at other hours. So `CET-1CEST` is said to agree with
  `CET-1CEST,M3.2.0,M11.1.0`, though they differ for 20 hours of 2027.

## 2027-01-09, a second review
I read the code, and ran the built program on about 65 real jobs, many of them ten times, looking
where the review above didn't. They had more busy steps than the machine's 4 cores, commands caught
as they start, shared locks and logs, two-way and unusual descriptors, a zone file replaced in use,
the other locale variables, and a suspended watch. I also tried tables in other encodings, odd pids,
a full output, a path of 5,000 bytes and a step with 10,000 open files. A job with 40,000 unknown
commands took 73 MB, and its report came 1.5 s after it ended. Nothing panicked. I didn't try
another user's process or a container. The code is unchanged, so the two bugs above are still open.

Jobs are written and watched as above, with the supplied table.

### Bugs, worst first
1. **A sound job that starts bash on a busy machine is uncertain at random, for a false reason.**
   - Input, with 40 more variables in its environment, `VAR0=value0` to `VAR39=value39`:

         for k in {1..8}; do for i in {1..2000}; do bash -c :; done & done; wait

   - Right: exit 0 every time. Its only commands are bash and sleep, which are in the table, and a
     running bash still has its starting environment. With `dash -c :` it was clean in 5 runs of 5.
   - It did: exit 3 in 8 runs of 10, with
     `bash[8359] can't be read: it has overwritten its starting environment`. Eight loops that each
     ran a two-line `#!/bin/bash` script 1,000 times gave the same in 2 runs of 10. One loop alone
     never did.
2. **A large `mkdir -p` makes a sound job uncertain, even on an idle machine.**
   - Input: `mkdir -p out/{1..10000}/x; true`, which takes under a second.
   - Right: exit 0. The supplied table says that mkdir cares about nothing, and this one neither
     starts another program nor hides its environment. `mkdir o{1..20000}; true` was always clean.
   - It did: exit 3 in 10 runs of 10, with
     `mkdir[…] can't be read: it has no command line, or kept changing`. With 3000 in place of
     10000, that came in 2 runs of 5. So it did with 30000, at one look without `--watch`.
3. **A comment straight after a cell gets the table refused.** This is minor.
   - Input: the row `tac - preserves preserves# reverses`.
   - Right: it loads. README.md says that "`#` starts a comment", and asks for no space before it.
   - It did: exit 2, with `expected three cells, but "-" is left over`.

### For the owner to decide
These exit with 0 at one look, with a `sleep` in front to keep them running. I ran the same commands
on real data, with locales made by localedef, and each went wrong:

| Job | What went wrong | Why it's clean |
|-|-|-|
| `LC_TIME=xx sort \| join - a`, with `LANG=en_US.UTF-8` | It joined 2 of 3 rows. | One locale that isn't installed, in any category, puts all of sort in C. Only names are read. |
| `LC_NUMERIC=de_DE.UTF-8 sort -n \| sort -n -c` | `1.000` was out of order. | LC_NUMERIC plays no part in a sort order. |
| `LC_TIME=de_DE.ISO-8859-1 date -f - +%B \| grep …`, with `LANG=de_DE.UTF-8` | grep missed `März`. | LC_TIME plays no part in an encoding. |
| `EN sort \| C sort -s -k2,2 \| C comm - a` | It matched 2 of 3 rows. | A stable sort keeps the earlier order among ties, and the table has no row for it. |

These also exit with 0, despite a mismatch:
- **A suspended watch counts as a whole one.** I sent it SIGSTOP after 0.3 s, and SIGCONT 5 s later.
  It missed all of `sleep 2 | EN sort - a > f; sleep 2 | C join - f`, and said nothing of the gap.
- **One look reads a zone file as it is now.** Two `date -f -` in a pipeline had one file as their
  TZ, and it changed from Tokyo to UTC between their starts. A watch did find the mismatch.
- **A row with `sort –m` (an en dash) or `sort "-m"` loads and never applies.** With either in place
  of `sort -m`, the job `sleep 15 | EN sort | C sort -m - a` is clean.

These give a false alarm, or are hard to live with:
- **grep on a busy machine makes a sound job uncertain.** It reads its own `maps` in /proc as it
  starts, which then has a writer that can't be seen. README.md allows that for a file in /proc, but
  this job names none, and exited with 3 in 9 runs of 10:
  `for k in {1..8}; do for i in {1..1000}; do grep x a; done & done; wait`.
  Most of those reports also named a shared library. In other jobs, "Not checked" said that join
  depends on the sort order of libc.so.6.
- **So does `env` before a short command.** With `env LC_ALL=C cat a` in those eight loops, and 500
  rounds, all 10 runs said that env isn't in the table. No look saw the command that replaced it.
- **A step's own socket pair has a writer that can't be seen.** A script with a `depends` row is
  uncertain if it only runs Python's `asyncio.run(asyncio.sleep(1))`.
- **A locale's alias gives a certain mismatch** with its full name, as `LANG=swedish` does with
  `LANG=sv_SE.ISO-8859-1`.
- **A mismatch may show the same setting at both ends.** If only TZDIR differs, both lines say
  `TZ=Asia/Tokyo`, and nothing says why they clash.
- **A watch's cost grows with the machine's other processes.** Watching `sleep 3` took 3% of a core,
  and 54% beside 3,000 idle processes that weren't in the job.

### Since these two reviews
The running total, the starting bash, the suspended watch, the large sort and grep's `maps` are
fixed. README.md gives the other bugs among its limits.
