#!/bin/sh
# A program that works and then sleeps until its next frame is judged on that frame. One that never
# sleeps is judged at the timeout.
set -e

# Takes the plan's other lines, and the size that has to pass. The program comes on standard input.
check() {
  cat > app.py
  printf 'run python3 app.py\nsizes 12x3 20x3\n%s\n' "$1" > plan
  "$PROGRAM" plan --only "$2" > out || { cat app.py out; exit 1; }
}

for pause in 0.05 0.016; do
  check '' 20x3 <<APP
import os, signal, time
signal.pthread_sigmask(signal.SIG_BLOCK, [signal.SIGWINCH])
os.write(1, b'\x1b[?1049h')
while True:
    os.write(1, b'\x1b[2J\x1b[HWidth %d' % os.get_terminal_size().columns)
    signal.sigwait([signal.SIGWINCH])
    end = time.monotonic() + 0.4
    while time.monotonic() < end: pass
    time.sleep($pause)
APP
done

check 'visible Ready' 12x3 <<'APP'
import os, time
os.write(1, b'\x1b[?1049hLoading')
end = time.monotonic() + 0.5
while time.monotonic() < end: pass
time.sleep(0.05)
os.write(1, b'\x1b[2J\x1b[HReady')
time.sleep(60)
APP

check 'visible Ready
timeout 2s' 12x3 <<'APP'
import os
os.write(1, b'\x1b[?1049hReady')
while True: pass
APP
