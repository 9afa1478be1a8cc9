#!/bin/sh
# However a program is started and closes, and however its run ends, it gets what a closing window
# gives it: one SIGHUP, the end of its input, writes that don't wait, and time to save. What's
# killed after that is tested in leftovers.sh.
set -e
. "$(dirname "$0")/helpers.sh"

cat > app.py <<'APP'
import contextlib, os, signal, sys, time
hangups = []
signal.signal(signal.SIGHUP, lambda *_: hangups.append(1))
print('Tasks', flush=True)
open('started', 'w').close()
with contextlib.suppress(OSError):
    if sys.argv[1] == 'reads': sys.stdin.read()
    while sys.argv[1] != 'reads' and not hangups: time.sleep(0.01)
    if sys.argv[1] == 'draws': print('x' * 1_000_000, flush=True)
time.sleep(0.3)
with open('saved', 'w') as file: file.write(str(len(hangups)))
os._exit(0)
APP

finish() {
  printf 'run sh start.sh\nsizes 20x5 30x6\nquiet 50ms\ntimeout 1m\nwait Tasks\n' > plan
  try --show 20x5
  test "$status" = 0
}

interrupt() {
  printf 'run sh start.sh\nsizes 20x5 30x6\ntimeout 1m\nwait never\n' > plan
  try_until started 0
  test "$status" = 143
}

# Takes a script that starts $app, the SIGHUPs that the program should get, and its ways to close.
check() {
  for manner in ${3-signaled draws reads}; do
    for ending in finish interrupt; do
      rm -f started saved
      printf 'export app="python3 app.py %s"\n%s\n' $manner "$1" > start.sh
      if ! $ending || [ -s err ] || [ "$(cat saved 2> /dev/null)" != "$2" ]; then
        echo "'$1', $manner, $ending: saved '$(cat saved 2> /dev/null)' $(cat err)"; exit 1
      fi
    done
  done
}

check 'exec $app' 1
check '$app; echo Bye' 1
check 'sh -c "$app; :"; :' 1
check '$app | cat' 1
check 'set -m; $app; :' 1
check 'trap "kill -HUP \$!; wait" HUP; $app < /dev/tty & wait' 1
check 'trap : HUP; $app; :' 1 signaled
check 'setsid -w $app; :' 0 reads

# A shell script gets to clean up.
try_script 'sizes 20x3 30x4
wait ready' --show 30x4 <<'APP'
trap 'touch cleaned; exit' HUP; echo ready; sleep 60 & wait
APP
expect_success
test -f cleaned

# The programs from here on would fail at their next start if they hadn't got to save. This takes
# the plan and the size that has to pass.
passes() {
  printf '%s\n' "$1" > plan
  try --only "$2"
  expect_success
}

behind_script='run sh start.sh
sizes 20x5 30x6
quiet 100ms'
printf 'python3 app.py\necho Bye\n' > start.sh

# A second SIGHUP would stop this one between emptying its file and writing it.
cat > app.py <<'APP'
import signal, sys
signal.signal(signal.SIGHUP, lambda *_: sys.exit())
tasks = open('tasks').read()
try:
    print('Tasks:', tasks, flush=True)
    while True: signal.pause()
finally:
    with open('tasks', 'w') as file: file.write(tasks)
APP
printf milk > tasks
passes "$behind_script
visible 'Tasks: milk'" 20x5
test "$(cat tasks)" = milk

# This one is still closing long after its script has gone.
cat > app.py <<'APP'
import os, signal, time
if os.path.exists('lock'): exit('already running')
open('lock', 'w').close()
def close(*_):
    signal.signal(signal.SIGHUP, signal.SIG_DFL)
    time.sleep(0.3)
    os.remove('lock')
    os._exit(0)
signal.signal(signal.SIGHUP, close)
print('Tasks', flush=True)
while True: signal.pause()
APP
passes "$behind_script
before test ! -e lock
visible Tasks" 20x5
test ! -e lock

# This one draws more than a terminal holds before it removes its lock.
cat > app.py <<'APP'
import os, signal
if os.path.exists('lock'): exit('already running')
open('lock', 'w').close()
def draw(*_):
    columns, rows = os.get_terminal_size()
    cells = '\x1b[48;2;20;30;90m ' * columns * rows
    print(f'\x1b[?1049h\x1b[H{cells}\x1b[HTasks', end='', flush=True)
def close(*_):
    try: draw()
    finally: os.remove('lock'); os._exit(0)
signal.signal(signal.SIGHUP, close)
signal.pthread_sigmask(signal.SIG_BLOCK, [signal.SIGWINCH])
while True:
    draw()
    signal.sigwaitinfo([signal.SIGWINCH])
APP
passes 'run python3 app.py
sizes 80x24 100x30
visible Tasks' 100x30
test ! -e lock

# This one only leaves when its input ends.
cat > app.sh <<'APP'
mkdir lock || exit 1
trap '' HUP
printf Tasks
cat > /dev/null
rmdir lock
APP
passes 'run sh app.sh
sizes 20x5 30x6
quiet 100ms
visible Tasks' 20x5
test ! -e lock
