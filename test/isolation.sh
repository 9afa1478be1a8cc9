#!/bin/sh
# Nothing that a plan runs reaches the terminal that the tester is in.
set -e

# Runs the tester on a terminal, and prints every byte that it got, and whether its modes changed.
cat > window.py <<'WINDOW'
import contextlib, os, pty, sys, termios
ready, go = os.pipe()
tester, terminal = pty.fork()
if tester == 0:
    os.read(ready, 1)
    os.execv(os.environ['PROGRAM'], ['everysize', 'plan', '--show', '4x1'])
modes = termios.tcgetattr(terminal)
os.write(go, b'.')
with contextlib.suppress(OSError):
    while output := os.read(terminal, 4096): sys.stdout.buffer.write(output.replace(b'\r\n', b'\n'))
if termios.tcgetattr(terminal) != modes: print('The modes changed.')
WINDOW

# Takes a script to run as a before command. Whether its tricks work is no concern of the tester's.
check() {
  printf '%s\nexit 0\n' "$1" > reset.sh
  printf 'run sh -c "printf hi; exec sleep 60"\nsizes 4x1 5x1\nbefore sh reset.sh\n' > plan
  python3 window.py > out
  if [ "$(cat out)" != '          1 |hi  |' ]; then
    echo "with '$1', the terminal got:"; cat -v out; status=1
  fi
}

status=0
for place in /dev/tty /dev/stdout /dev/stderr /dev/stdin '&1' '&2' '&3'; do
  write="printf '\\033[2JOOPS' >$place"
  check "($write)"
  check "($write) & wait"
  check "(trap '' TTOU; $write)"
done

check 'stty -echo < /dev/tty'
check "trap '' TTOU; stty -echo < /dev/tty"
check '(read -r _ < /dev/tty)'
exit $status
