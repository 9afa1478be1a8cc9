#!/bin/sh
# Real programs with known flaws get exactly these reports.
set -e
. "$(dirname "$0")/helpers.sh"

# Takes the options. The report comes on standard input.
reports() {
  try "$@" < /dev/null
  diff - out && test "$status" = 1 || give_up
}

# It draws in bold once it has been wide, which only the planned route shows.
cat > app.py <<'APP'
import os, signal
signal.pthread_sigmask(signal.SIG_BLOCK, [signal.SIGWINCH])
os.write(1, b'\x1b[?1049h')
widest = 0
while True:
    columns = os.get_terminal_size().columns
    widest = max(widest, columns)
    style = '\x1b[1m' if widest > 25 else ''
    os.write(1, f'\x1b[2J\x1b[H\u65e5\u672c {style}OK\x1b[m'.encode())
    signal.sigwait([signal.SIGWINCH])
APP
cat > plan <<'PLAN'
run python3 app.py
sizes 12x3 20x3
via 30x5
PLAN
reports --only 12x3 <<'REPORT'
12x3 FAIL
  planned route: 30x5 > 12x3
    differs from a fresh start in 2 cells
    row 1, columns 6-7
      fresh |日本 OK     |
       here |日本 OK     |
                  ^^
      column 6 is plain when fresh, and bold here

rows \ columns    12  20
             3  FAIL   -

2 sizes: 0 passed, 1 failed, 1 not tried. A size that's marked - or isn't shown wasn't tried.
REPORT

# It breaks each kind of claim, on every route.
cat > app.py <<'APP'
import os, signal
signal.pthread_sigmask(signal.SIG_BLOCK, [signal.SIGWINCH])
os.write(1, b'\x1b[?1049h')
while True:
    columns = os.get_terminal_size().columns
    lines = [line[:columns] for line in ['Title', 'Name OK', ' Town OK Quit']]
    os.write(1, ('\x1b[2J\x1b[H' + '\n'.join(lines)).encode())
    signal.sigwait([signal.SIGWINCH])
APP
cat > plan <<'PLAN'
run python3 app.py
sizes 12x3 20x3
visible Quit
centered Title
once OK
aligned left Name Town
aligned row Town OK
PLAN
reports --only 12x3 <<'REPORT'
12x3 FAIL
  fresh start
  shrinking: 20x3 > 12x3
  rapid resizing: 20x3 > 16x3 > 20x3 > 16x3 > 20x3 > 12x3
  second start
    visible Quit: only "Qui" of "Quit" is shown
    row 3, columns 10-12
            | Town OK Qui|
                      ^^^
  fresh start
  shrinking: 20x3 > 12x3
  rapid resizing: 20x3 > 16x3 > 20x3 > 16x3 > 20x3 > 12x3
  second start
    centered Title: it's off center
    row 1, columns 1-5
            |Title       |
             ^^^^^
  fresh start
  shrinking: 20x3 > 12x3
  rapid resizing: 20x3 > 16x3 > 20x3 > 16x3 > 20x3 > 12x3
  second start
    once OK: it's on the screen 2 times
    row 2, columns 6-7
            |Name OK     |
                  ^^
    row 3, columns 7-8
            | Town OK Qui|
                   ^^
  fresh start
  shrinking: 20x3 > 12x3
  rapid resizing: 20x3 > 16x3 > 20x3 > 16x3 > 20x3 > 12x3
  second start
    aligned left Name Town: they don't line up
    row 2, columns 1-4
            |Name OK     |
             ^^^^
    row 3, columns 2-5
            | Town OK Qui|
              ^^^^

rows \ columns    12  20
             3  FAIL   -

2 sizes: 0 passed, 1 failed, 1 not tried. A size that's marked - or isn't shown wasn't tried.
REPORT

# It exits when it's narrow, and only the map of fresh starts shows which size is at fault.
cat > app.py <<'APP'
import os, signal
signal.pthread_sigmask(signal.SIG_BLOCK, [signal.SIGWINCH])
os.write(1, b'\x1b[?1049h')
while True:
    columns = os.get_terminal_size().columns
    os.write(1, b'\x1b[2J\x1b[H' + (b'Files' if columns >= 15 else b'Too small'))
    if columns < 15: os._exit(3)
    signal.sigwait([signal.SIGWINCH])
APP
cat > plan <<'PLAN'
run python3 app.py
sizes 10x2 20x2
PLAN
reports --jobs 2 <<'REPORT'
10x2 ENDED
  fresh start
  second start
    the program exited with code 3 after starting at 10x2
          1 |Too small |
  shrinking: 20x2 > 10x2
  rapid resizing: 20x2 > 15x2 > 20x2 > 15x2 > 20x2 > 10x2
    the program exited with code 3 after resizing to 10x2
          1 |Too small |

20x2 ENDED
  growing: 10x2 > 20x2
  rapid resizing: 10x2 > 15x2 > 10x2 > 15x2 > 10x2 > 20x2
    the program exited with code 3 after starting at 10x2
          1 |Too small |

Fresh starts alone:
rows \ columns     10    20
             2  ENDED  pass

With resizing:
rows \ columns     10     20
             2  ENDED  ENDED

2 sizes: 0 passed, 2 ended the program. A size that's marked - or isn't shown wasn't tried.
REPORT
