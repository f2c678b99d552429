#!/bin/sh
# Checks a real pipeline with the built program, $PROGRAM. It runs in an empty folder.
set -eu

cat > table <<'END'
command  order      encoding  timezone
sh       -          -         -
sort     produces   -         -
join     depends    -         -
END

# The pipeline runs until this script closes its input.
mkfifo input
sh -c 'LC_ALL=sv_SE.UTF-8 sort | LC_ALL=C join - /dev/null' < input > /dev/null &
job=$!
exec 3> input

# Until both steps have started, there's no mismatch to find.
for _ in $(seq 100); do
  code=0
  "$PROGRAM" --table table "$job" > out || code=$?
  if [ "$code" = 1 ]; then break; fi
  sleep 0.2
done

exec 3>&-
wait "$job"
cat out
test "$code" = 1
grep -q '^MISMATCH in sort order: sort\[[0-9]*\] to join\[[0-9]*\]$' out
