#!/bin/sh
# Real programs go on to further screens after the resizing.
set -e
. "$(dirname "$0")/helpers.sh"

try_example '' 30s
expect_report 0 '4 sizes: 4 passed.'

# Only the help box is at fault, so its name comes straight after each size.
try_example misplaced 30s
expect_report 1 '4 sizes: 0 passed, 4 failed.'
test "$(grep -A 1 '^[0-9x]* FAIL$' out | grep -c '^  then Help box$')" = 4
grep -qF "      centered Help: it's off center" out

# A sound pager passes if its page is turned after the resizing, when every route has one height.
cat > app.py <<'APP'
import os, select, signal, tty
tty.setraw(0)
resized, wakeup = os.pipe()
os.set_blocking(wakeup, False)
signal.set_wakeup_fd(wakeup)
signal.signal(signal.SIGWINCH, lambda *_: None)
os.write(1, b'\x1b[?1049h')
top = 1
while True:
    lines = [b'line %d.' % (top + at) for at in range(os.get_terminal_size().lines)]
    os.write(1, b'\x1b[2J\x1b[H' + b'\r\n'.join(lines))
    if resized in select.select([0, resized], [], [])[0]:
        os.read(resized, 99)
    elif os.read(0, 1) == b' ':
        top += os.get_terminal_size().lines
APP

cat > plan <<'PLAN'
run python3 app.py
visible "line 1."
then "Page 2"
press space
absent "line 1."
from 1x5 visible "line 10."
sizes 12x3 12x5
via 20x9
timeout 30s
PLAN

try --jobs 2
expect_report 0 '2 sizes: 2 passed'
