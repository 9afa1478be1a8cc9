#!/bin/sh
# What a program finds on its terminal, and what is left of it afterward.
set -e

# Shows the screen of a shell script at 30x4.
show() {
  cat > app.sh
  printf 'run sh app.sh\nsizes 20x3 30x4\n%s\n' "$1" > plan
  "$PROGRAM" plan --show 30x4 > out
}

# The terminal has the size, whatever our own variables say, and is the controlling one.
export COLUMNS=200 LINES=50 TERM=dumb
show 'wait done' <<'APP'
echo "$(stty size < /dev/tty) $TERM ${COLUMNS-none}"; echo done; sleep 60
APP
grep -q '4 30 xterm-256color none' out

# Keys arrive, and a query gets its reply.
show 'wait ready
type hi
press enter
wait got' <<'APP'
stty raw -echo; printf 'ready\033[6n'; echo " got $(head -c 9 | tr '\033\r' 'ER')"; sleep 60
APP
grep -q 'ready got E\[1;6RhiR' out

# A program gets to clean up.
show 'wait ready' <<'APP'
trap 'touch cleaned; exit' HUP; echo ready; sleep 60 & wait
APP
test -f cleaned

# Nothing outlives the run, even if it ignores the hangup or leaves the session.
show 'wait ready' <<'APP'
trap '' HUP TERM; setsid sleep 60 & echo $! $$ > pids; echo ready; sleep 60
APP
for pid in $(cat pids); do
  if kill -0 "$pid" 2> /dev/null; then echo "$pid is still running"; exit 1; fi
done

# Commands for the terminal, such as one that sets the clipboard, don't reach ours.
show 'wait ready' <<'APP'
printf '\033]52;c;aGk=\007\033[31mready'; sleep 60
APP
test "$(tr -dc '\033\007' < out | wc -c)" = 0

# A program that computes for much longer than the quiet time is waited for, even in a child.
show 'timeout 1m' <<'APP'
echo working; awk 'BEGIN { for (i = 0; i < 30000000; i++) n += i }'; echo finished; sleep 60
APP
grep -q finished out

# So is one whose work is many short commands, as a shell script's is.
show 'timeout 1m' <<'APP'
echo working; for i in $(seq 3000); do /bin/true; done; echo finished; sleep 60
APP
grep -q finished out

# So is a worker whose parent has gone.
show 'timeout 1m' <<'APP'
echo working; ( (awk 'BEGIN { for (i = 0; i < 30000000; i++) n += i }'; echo finished) & ); sleep 60
APP
grep -q finished out
