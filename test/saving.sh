#!/bin/sh
# Programs that save as their window closes get to do so, and pass.
set -e

# Takes the plan and the size that has to pass.
passes() {
  printf '%s\n' "$1" > plan
  "$PROGRAM" plan --only "$2" > out 2> err && test ! -s err || { cat plan out err; exit 1; }
}

behind_script='run sh start.sh
sizes 20x5 30x6
quiet 100ms'
printf 'python3 app.py\necho Bye\n' > start.sh

# A second SIGHUP would stop this one between emptying its file and writing it.
cat > app.py <<'APP'
import signal, sys
signal.signal(signal.SIGHUP, lambda *_: sys.exit())
tasks = open('tasks').read()
try:
    print('Tasks:', tasks, flush=True)
    while True: signal.pause()
finally:
    with open('tasks', 'w') as file: file.write(tasks)
APP
printf milk > tasks
passes "$behind_script
visible 'Tasks: milk'" 20x5
test "$(cat tasks)" = milk

# This one is still closing long after its script has gone.
cat > app.py <<'APP'
import os, signal, time
if os.path.exists('lock'): exit('already running')
open('lock', 'w').close()
def close(*_):
    signal.signal(signal.SIGHUP, signal.SIG_DFL)
    time.sleep(0.3)
    os.remove('lock')
    os._exit(0)
signal.signal(signal.SIGHUP, close)
print('Tasks', flush=True)
while True: signal.pause()
APP
passes "$behind_script
before test ! -e lock
visible Tasks" 20x5
test ! -e lock
