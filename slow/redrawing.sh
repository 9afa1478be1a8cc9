#!/bin/sh
# A program that clears and redraws a large window 60 times a second passes with many jobs, though
# the tester falls behind. This needs an idle machine, so it can't run beside the scripts in test/.
# Run it in an empty folder, with the built program's path in PROGRAM.
set -e

cat > app.py <<'APP'
import os, time
os.write(1, b'\x1b[?1049h')
while True:
    columns, rows = os.get_terminal_size()
    frame = b'\x1b[2J' + b''.join(b'\x1b[%dH' % (row + 1) + b'x' * columns for row in range(rows))
    while frame:
        frame = frame[os.write(1, frame):]
    time.sleep(1 / 60)
APP

printf 'run python3 app.py\ncolumns 160..240/16\nrows 50..65/5\ntimeout 3s\n' > plan
for jobs in 12 24; do
  "$PROGRAM" plan --jobs $jobs > out || { echo "with $jobs jobs:"; tail -n 7 out; exit 1; }
done
