#!/bin/sh
# A program that redraws at once is judged on its whole frame, however long that takes to read.
set -e

cat > app.py <<'APP'
import os, signal
wake, woken = os.pipe()
os.set_blocking(woken, False)
signal.set_wakeup_fd(woken)
signal.signal(signal.SIGWINCH, lambda *_: None)
while True:
    columns, rows = os.get_terminal_size()
    cells = '\x1b[38;2;9;99;9m\u2580' * columns * (rows - 1)
    print(f'\x1b[?1049h\x1b[H{cells}\x1b[J{columns}x{rows}', end='', flush=True)
    os.read(wake, 99)
APP

# Takes the plan's lines, and then the options. The timeout allows for a busy machine.
passes() {
  printf 'run python3 app.py\ntimeout 1m\n%s\n' "$1" > plan
  shift
  "$PROGRAM" plan "$@" > out || { cat plan; cut -c 1-120 out | grep -v '^      \|^    row'; exit 1; }
}

passes 'sizes 400x199 400x200
quiet 50ms
visible 400x200' --only 400x200
passes 'sizes 400x200 500x250'
passes 'columns 160..340/60
rows 50 70 90' --jobs 12
