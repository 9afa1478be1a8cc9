#!/bin/sh
# A program is waited for while it works, however its work is passed around and whichever of its
# descendants does it. Once they all sleep, it isn't waited for any longer.
set -e
. "$(dirname "$0")/helpers.sh"

cat > work.py <<'APP'
import os, subprocess, sys, threading, time

def alone():
    return lambda: None

def commands():
    return lambda: subprocess.run(["true"])

# Two take turns, so each is asleep whenever the other is at work.
def relay(start):
    there, back = os.pipe(), os.pipe()
    def partner():
        while True:
            os.write(back[1], os.read(there[0], 1))
    start(partner)
    return lambda: (os.write(there[1], b"x"), os.read(back[0], 1))

def processes():
    return relay(lambda partner: os.fork() or partner())

def threads():
    return relay(lambda partner: threading.Thread(target=partner).start())

step = globals()[sys.argv[1]]()
print("working", flush=True)
end = time.monotonic() + 0.6
while time.monotonic() < end:
    step()
print("finished", flush=True)
time.sleep(600)
APP

printf 'run sh app.sh\nsizes 20x3 30x4\nquiet 50ms\ntimeout 10m\n' > plan
for manner in alone commands processes threads; do
  work="python3 work.py $manner"
  for app in "exec $work" "$work; :" "($work &); sleep 600" "(setsid $work &); sleep 600"; do
    echo "$app" > app.sh
    timeout 60 "$PROGRAM" plan --show 30x4 > out && grep -q finished out ||
      { echo "'$app' wasn't judged when it had finished"; exit 1; }
  done
done

# A shell script is waited for too: while a child computes for much longer than the quiet time,
# while it runs many short commands, and while a worker whose parent has gone computes.
compute="awk 'BEGIN { for (i = 0; i < 30000000; i++) n += i }'"
for work in "$compute; echo finished" 'for i in $(seq 3000); do /bin/true; done; echo finished' \
    "( ($compute; echo finished) & )"; do
  try_script 'sizes 20x3 30x4
timeout 1m' --show 30x4 <<APP
echo working; $work; sleep 60
APP
  expect_report 0 finished
done
