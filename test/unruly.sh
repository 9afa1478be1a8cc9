#!/bin/sh
# No program can hang the tester.
set -e

# Takes the plan's lines, the exit code and a text to find. The program comes on standard input.
check() {
  cat > app.sh
  printf 'run sh app.sh\n%s\n' "$1" > plan
  status=0
  timeout 120 "$PROGRAM" plan --jobs 20 > out || status=$?
  if [ "$status" != "$2" ] || ! grep -qF "$3" out; then
    echo "it exited with $status, and didn't print '$3':"; tail -n 30 out; exit 1
  fi
}

brief='sizes 20x5 30x6
timeout 2s'

check "$brief" 1 '2 never settled' <<'APP'
exec cat /dev/urandom
APP

check "$brief" 1 'stayed blank' <<'APP'
exec sleep 60
APP

# It floods the terminal with queries, and never reads the replies.
check "$brief" 0 '2 passed' <<'APP'
stty raw -echo; printf hi; yes "$(printf '\033[6n')" | tr -d '\n'
APP

# It never reads the keys, of which there are more than a terminal holds.
check "sizes 20x5 30x6
type $(head -c 200000 /dev/zero | tr '\0' x)" 0 '2 passed' <<'APP'
stty raw -echo; printf hi; exec sleep 60
APP

check 'sizes 20x5 30x6' 0 '2 passed' <<'APP'
printf hi; exec sleep 60 <&- >&- 2>&-
APP

check 'sizes 20x5 30x6' 1 'killed by signal 9' <<'APP'
printf hi; sleep 60 & kill -KILL $$
APP

# Its end is seen at once, even if a helper keeps its terminal open or floods it.
for helper in 'sleep 60' 'yes ""'; do
  printf 'trap "" HUP; printf hi; %s & exit 3\n' "$helper" > app.sh
  printf 'run sh app.sh\nsizes 20x5 30x6\ntimeout 900ms\n' > plan
  if "$PROGRAM" plan --show 20x5 > out 2> err || ! grep -q 'exited with code 3' out || [ -s err ]; then
    echo "with the helper $helper, it printed:"; cat out err; exit 1
  fi
done
