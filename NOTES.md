# Notes

## Open questions
- **Should an input file make the result uncertain?** A step may depend on the order of a file that
  no running step writes. Nearly every job has such files, so for now they're listed as "not
  checked", and leave the result alone. A pipe or a socket whose writer can't be seen does make it
  uncertain.
- **Should a locale that isn't installed count as C?** Most programs fall back to C then. The spec
  says to go by the starting environment, so the locale counts as what its name says.
- **Is an unknown command that shares no data harmless?** The spec says "never", so even that makes
  the result uncertain. The job's shell needs a row in the table too.

## Rules that must always hold
1. A step's locale comes from LC_ALL, or else the category's own variable, or else LANG, or else is
   C. An empty variable is ignored.
2. No mismatch is missed: if data carries a producer's convention to a step that depends on it, and
   their settings differ, the report says so.
3. No false alarm: a mismatch is flagged only if data carries the convention that way.
4. Each trace is a real route, from the producer to the consumer, through steps that preserve the
   convention.
5. A job with an unknown command, or a process that can't be read, is never called clean.
6. Checking a job doesn't disturb it. Nothing is written, signaled or read from its pipes.
