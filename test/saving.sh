#!/bin/sh
# Programs that save as their window closes get to do so, and pass.
set -e

# Takes the plan and the size that has to pass.
passes() {
  printf '%s\n' "$1" > plan
  "$PROGRAM" plan --only "$2" > out 2> err && test ! -s err || { cat plan out err; exit 1; }
}

behind_script='run sh start.sh
sizes 20x5 30x6
quiet 100ms'
printf 'python3 app.py\necho Bye\n' > start.sh

# A second SIGHUP would stop this one between emptying its file and writing it.
cat > app.py <<'APP'
import signal, sys
signal.signal(signal.SIGHUP, lambda *_: sys.exit())
tasks = open('tasks').read()
try:
    print('Tasks:', tasks, flush=True)
    while True: signal.pause()
finally:
    with open('tasks', 'w') as file: file.write(tasks)
APP
printf milk > tasks
passes "$behind_script
visible 'Tasks: milk'" 20x5
test "$(cat tasks)" = milk

# This one is still closing long after its script has gone.
cat > app.py <<'APP'
import os, signal, time
if os.path.exists('lock'): exit('already running')
open('lock', 'w').close()
def close(*_):
    signal.signal(signal.SIGHUP, signal.SIG_DFL)
    time.sleep(0.3)
    os.remove('lock')
    os._exit(0)
signal.signal(signal.SIGHUP, close)
print('Tasks', flush=True)
while True: signal.pause()
APP
passes "$behind_script
before test ! -e lock
visible Tasks" 20x5
test ! -e lock

# This one draws more than a terminal holds before it removes its lock.
cat > app.py <<'APP'
import os, signal
if os.path.exists('lock'): exit('already running')
open('lock', 'w').close()
def draw(*_):
    columns, rows = os.get_terminal_size()
    cells = '\x1b[48;2;20;30;90m ' * columns * rows
    print(f'\x1b[?1049h\x1b[H{cells}\x1b[HTasks', end='', flush=True)
def close(*_):
    try: draw()
    finally: os.remove('lock'); os._exit(0)
signal.signal(signal.SIGHUP, close)
signal.pthread_sigmask(signal.SIG_BLOCK, [signal.SIGWINCH])
while True:
    draw()
    signal.sigwaitinfo([signal.SIGWINCH])
APP
passes 'run python3 app.py
sizes 80x24 100x30
visible Tasks' 100x30
test ! -e lock

# This one only leaves when its input ends.
cat > app.sh <<'APP'
mkdir lock || exit 1
trap '' HUP
printf Tasks
cat > /dev/null
rmdir lock
APP
passes 'run sh app.sh
sizes 20x5 30x6
quiet 100ms
visible Tasks' 20x5
test ! -e lock

# What a program leaves behind is killed without a word.
echo 'nohup sleep 20 > /dev/null 2>&1 & printf hi; exec sleep 9' > app.sh
passes 'run sh app.sh
sizes 20x5 30x6' 20x5

# The next start waits for the program, but not out the second for a daemon that sleeps on. The
# shortest gap is the one that a busy machine has added least to.
cat > app.sh <<'APP'
if [ -e closed ]; then echo $(($(date +%s%3N) - $(cat closed))) >> gaps; fi
setsid sleep 60 & echo $! >> pids
trap 'date +%s%3N > closed; exit' HUP
printf hi; sleep 60 & wait
APP
passes 'run sh app.sh
sizes 20x5 30x6' 20x5
test "$(sort -n gaps | head -n 1)" -lt 700
for pid in $(cat pids); do
  if kill -0 "$pid" 2> /dev/null; then echo "$pid is still running"; exit 1; fi
done
