#!/bin/sh
# However a program is started and closes, and however its run ends, it gets what a closing window
# gives it: one SIGHUP, the end of its input, writes that don't wait, and time to save.
set -e

cat > app.py <<'APP'
import contextlib, os, signal, sys, time
hangups = []
signal.signal(signal.SIGHUP, lambda *_: hangups.append(1))
print('Tasks', flush=True)
open('started', 'w').close()
with contextlib.suppress(OSError):
    if sys.argv[1] == 'reads': sys.stdin.read()
    while sys.argv[1] != 'reads' and not hangups: time.sleep(0.01)
    if sys.argv[1] == 'draws': print('x' * 1_000_000, flush=True)
time.sleep(0.3)
with open('saved', 'w') as file: file.write(str(len(hangups)))
os._exit(0)
APP

finish() {
  printf 'run sh start.sh\nsizes 20x5 30x6\nquiet 50ms\ntimeout 1m\nwait Tasks\n' > plan
  "$PROGRAM" plan --show 20x5 > out 2> err
}

interrupt() {
  printf 'run sh start.sh\nsizes 20x5 30x6\ntimeout 1m\nwait never\n' > plan
  "$PROGRAM" plan > out 2> err &
  for _ in $(seq 1200); do
    if [ -e started ]; then break; fi
    sleep 0.05
  done
  kill -TERM $!
  wait $! 2> /dev/null || test $? = 143
}

# Takes a script that starts $app, the SIGHUPs that the program should get, and its ways to close.
check() {
  for manner in ${3-signaled draws reads}; do
    for ending in finish interrupt; do
      rm -f started saved
      printf 'export app="python3 app.py %s"\n%s\n' $manner "$1" > start.sh
      if ! $ending || [ -s err ] || [ "$(cat saved 2> /dev/null)" != "$2" ]; then
        echo "'$1', $manner, $ending: saved '$(cat saved 2> /dev/null)' $(cat err)"; status=1
      fi
    done
  done
}

status=0
check 'exec $app' 1
check '$app; echo Bye' 1
check 'sh -c "$app; :"; :' 1
check '$app | cat' 1
check 'set -m; $app; :' 1
check 'trap "kill -HUP \$!; wait" HUP; $app < /dev/tty & wait' 1
check 'trap : HUP; $app; :' 1 signaled
check 'setsid -w $app; :' 0 reads
exit $status
