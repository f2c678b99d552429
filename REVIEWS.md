# Reviews

## 2027-01-08
I read the code and its claims, and ran the built program on about 60 real jobs, with locales made
by localedef. They had shells, named pipes, odd zones, names that aren't UTF-8, mistyped tables and
a 1.5 MB environment. A pipeline of 2,000 steps and a fan of 1,000 unknown commands each took 0.2 s.
I also checked busy jobs tens of thousands of times, and ran `stet test --for 2m`. Nothing panicked.
I didn't try another user's process or a container.

Six bugs were found, and all are fixed. Worst first:

| Input | It gave | It now gives |
|-|-|-|
| sort in sv_SE.ISO-8859-1, into join in sv_SE.UTF-8, which joined 1 of 11 names | Clean | A possible mismatch |
| A loop in `sh -c '… ./nightly.sh'`, with a row for that script | The script's roles, and clean | Uncertain |
| `depends, produces`, with a space, in the row for `sort -m` | The next row's roles, and clean | An error |
| UTF-8 into `wc -l -w` or `wc -l -L` under C, which counted wrongly | Clean | A mismatch |
| A step in the middle of an exec | The C locale, and a false mismatch | Its own settings, or uncertain |
| A zone file that's swapped for a pipe | A hang, and the pipe's data was taken | An unknown zone |

These are left:
- The open questions in NOTES.md, each of which I tried.
- The limits that the owner has accepted, which give clean results as the README says: `sort --mer`,
  `read -u 3` and `$(...)`.
- A row still loads and never applies if it has four cells and the first is `-`, or a no-break
  space after an argument.
- A pipe that's swapped in for a zone file may be opened, which could wake a waiting writer.
- Unknown commands that share a pipe get a trace for each pair that differs. 200 of them gave a
  report of 11 MB.
