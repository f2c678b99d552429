# Reviews

## 2027-01-08
I read the code and its claims, and ran the built program on about 60 real jobs, with locales made
by localedef. They had shells, named pipes, odd zones, names that aren't UTF-8, mistyped tables and
a 1.5 MB environment. A pipeline of 2,000 steps and a fan of 1,000 unknown commands each took 0.2 s.
I also checked busy jobs tens of thousands of times, and ran `stet test --for 2m`. Nothing panicked.
I didn't try another user's process or a container.

Six bugs were found, and all are fixed. Worst first:

| Input | It gave | It now gives |
|-|-|-|
| sort in sv_SE.ISO-8859-1, into join in sv_SE.UTF-8, which joined 1 of 11 names | Clean | A possible mismatch |
| A loop in `sh -c '… ./nightly.sh'`, with a row for that script | The script's roles, and clean | Uncertain |
| `depends, produces`, with a space, in the row for `sort -m` | The next row's roles, and clean | An error |
| UTF-8 into `wc -l -w` or `wc -l -L` under C, which counted wrongly | Clean | A mismatch |
| A step in the middle of an exec | The C locale, and a false mismatch | Its own settings, or uncertain |
| A zone file that's swapped for a pipe | A hang, and the pipe's data was taken | An unknown zone |

These are left:
- The open questions in NOTES.md, each of which I tried.
- The limits that the owner has accepted, which give clean results as the README says: `sort --mer`,
  `read -u 3` and `$(...)`.
- A row still loads and never applies if it has four cells and the first is `-`, or a no-break
  space after an argument.
- A pipe that's swapped in for a zone file may be opened, which could wake a waiting writer.
- Unknown commands that share a pipe get a trace for each pair that differs. 200 of them gave a
  report of 11 MB.

## 2027-01-09
I read the code and its claims, and ran the built program on about 75 real jobs, most of them with
`--watch --brief`. They had loops, files that were renamed, linked, replaced or deleted in use,
named pipes, orphans, odd names and file times, a table cut short, a stopped watch and a watch of a
watch. I held 38 values of TZ against the C library. A job of 108,000 steps took 131 MB, and its
report came 5 s after it ended. Nothing panicked, and `--brief` grouped and counted as the ticket
says. I didn't try another user's process or a container.

Jobs are written as in the ticket: bash runs them with only PATH set, after `sleep 0.5;`, and
`--watch --brief` starts straight after. EN is `LC_ALL=en_US.UTF-8`, and C is `LC_ALL=C`. EN-SORT is
`sleep 0.5 | EN sort - a`, and C-JOIN is `sleep 0.5 | C join -`. Input files have three lines.

### Bugs, worst first
1. **A loop that keeps a running total takes gigabytes, even for a report of ten lines.**
   - Input, with `a` and `total` written beforehand:

         for ((i=1;i<=1000;i++)); do
           sleep 0.15 | EN sort - a | C join - total > new; mv new total
         done

   - Right: the same report in tens of megabytes. README.md says that a watch keeps "a few kilobytes
     for each step", and this has about 3,000. A loop that gives the same 500,500 mismatches by
     appending to one file takes 88 MB.
   - It did: it held 6 MB until the job ended, and then took 6 GB. With `f$((i-1))` and `f$i` for
     the two files, 250 rounds took 99 MB, 500 took 753 MB and 1,000 took 6 GB. At that rate, 2,000
     would take 48 GB, on the machine that runs the bank's jobs.
   - It needs no mismatch. With files b1 to b1000, and the same settings in every step, I made the
     loop's body `sleep 0.15 | sort -m - b$i total | grep -v x | head > new; mv new total`. The
     program passed 13 GB with nothing printed, and I killed it to spare the machine.
2. **A file that a step was seen writing is listed as one that no step writes.** This is minor, and
   doesn't change the exit code.
   - Input: the row `python3 w.py depends,produces - -`, and the job `python3 w.py`, where w.py is:

         import time
         f = open("t", "w"); f.write("x"); f.flush(); time.sleep(.5); f.close(); time.sleep(.3)
         f = open("t"); time.sleep(.5)

   - Right: no line for `t`. README.md and NOTES.md only list a file that's read before it has any
     writer. Their exception is for a two-way descriptor, and neither of these is one.
   - It did: it listed `t` under "Not checked, since no running step writes them". If the script
     opens /dev/null just before it reads `t`, that line goes away.

### For the owner to decide
Each of these follows README.md or NOTES.md, and could still hurt someone.

These jobs give a C join data that was sorted in en_US, and exit with 0:

| Job | The limit that allows it |
|-|-|
| `EN-SORT > f; sleep 0.5 \| cat f - \| C join - a` | cat has `f` open only for a moment. All three steps are seen, and nothing mentions `f`. |
| `EN-SORT > f; C join f a` | The join is too short to be seen. |
| `sleep 0.5 \| cat - a > f; EN sort -o f f; C-JOIN f` | A seen writer hides a quick sort that comes straight after it. |
| `{ sleep 0.5; EN sort a; } > f; C-JOIN f`, or `(sleep 0.3; EN sort a; sleep 0.3) \| C join - a` | The shell, as a writer, hides a quick sort. |
| `EN sort a > f; C-JOIN f`, as the job's first words, with the watch 20 ms late | `f` is older than the watch, so it's only "not checked". Started at once, the watch was uncertain. |
| `x=$(EN-SORT); { echo "$x"; sleep 0.5; } \| C join - a` | `$(...)`, which is already accepted. So are `read -u 3` and `sort --mer`, which are still clean. |

These give a false alarm, or hide something:
- **A reused inode can give a certain mismatch.** This job exits with 1, and says that sort wrote
  `g`, which it never opened:
  `EN-SORT > f; sleep 0.5 | EN join - f; rm f; sleep 0.5 | cat a - >> g; C-JOIN g`.
  Deleting one scratch file and making another is common, and this came at the first try.
- **A large sort makes a sound job uncertain.** `C sort -S 10M big | C grep x`, on 3 million lines,
  exits with 3. Sort's own temporary files count as about 20 writers that can't be seen.
- **`--brief` counts a second mistake under the first,** as the open question in NOTES.md says. In
  `EN-SORT > f; EN-SORT | cat > g; C-JOIN f; C-JOIN g`, there's no loop, and `g` is never named.
- **A TZ with summer time and no dates** is given the dates `M3.2.0,M11.1.0`. POSIX leaves that
  open, and this C library changed the clocks at other hours. So `CET-1CEST` is said to agree with
  `CET-1CEST,M3.2.0,M11.1.0`, though they differ for 20 hours of 2027.
