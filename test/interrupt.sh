#!/bin/sh
# A run that's stopped reports the sizes that it finished, and no others.
set -e

printf 'run sh app.sh\ncolumns 10 15 20\nrows 2\ntimeout 1m\n' > plan
cat > app.sh <<'APP'
echo $$ >> pids
# Only a fresh start at the second size has this width. It stays blank, to wait for the signal.
if [ "$(stty size)" = '2 15' ]; then touch second; exec sleep 60; fi
echo hello; exec sleep 60
APP

"$PROGRAM" plan > out &
tester=$!
for _ in $(seq 1200); do
  if [ -f second ]; then break; fi
  sleep 0.05
done
kill -TERM "$tester"
status=0
wait "$tester" || status=$?

test "$status" = 143
grep -Eq '^ +2 +pass +- +-$' out
grep -q '1 passed, 2 not tried' out
for pid in $(cat pids); do
  if kill -0 "$pid" 2> /dev/null; then echo "$pid is still running"; exit 1; fi
done

# It's stopped in time to report, even while each few bytes of output cost a pass over a large screen.
printf 'run sh app.sh\nsizes 1000x500 999x500\ntimeout 1m\n' > plan
cat > app.sh <<'APP'
touch flooding; yes "$(printf 'x\033c')" | tr -d '\n'
APP

"$PROGRAM" plan --jobs 2 > out &
tester=$!
for _ in $(seq 1200); do
  if [ -f flooding ]; then break; fi
  sleep 0.05
done
sleep 2
kill -TERM "$tester"
status=0
wait "$tester" || status=$?

test "$status" = 143
grep -q '0 passed, 2 not tried' out
