#!/bin/sh
# No program can hang the tester.
set -e
. "$(dirname "$0")/helpers.sh"

brief='sizes 20x5 30x6
timeout 2s'

try_script "$brief" --jobs 20 <<'APP'
exec cat /dev/urandom
APP
expect_report 1 '2 never settled'

try_script "$brief" --jobs 20 <<'APP'
exec sleep 60
APP
expect_report 1 'stayed blank'

# It floods the terminal with queries, and never reads the replies.
try_script "$brief" --jobs 20 <<'APP'
stty raw -echo; printf hi; yes "$(printf '\033[6n')" | tr -d '\n'
APP
expect_report 0 '2 passed'

# It never reads the keys, of which there are more than a terminal holds.
try_script "sizes 20x5 30x6
type $(head -c 200000 /dev/zero | tr '\0' x)" --jobs 20 <<'APP'
stty raw -echo; printf hi; exec sleep 60
APP
expect_report 0 '2 passed'

try_script 'sizes 20x5 30x6' --jobs 20 <<'APP'
printf hi; exec sleep 60 <&- >&- 2>&-
APP
expect_report 0 '2 passed'

try_script 'sizes 20x5 30x6' --jobs 20 <<'APP'
printf hi; sleep 60 & kill -KILL $$
APP
expect_report 1 'killed by signal 9'

# Its end is seen at once, even if a helper keeps its terminal open or floods it.
for helper in 'sleep 60' 'yes ""'; do
  printf 'trap "" HUP; printf hi; %s & exit 3\n' "$helper" > app.sh
  printf 'run sh app.sh\nsizes 20x5 30x6\ntimeout 900ms\n' > plan
  if "$PROGRAM" plan --show 20x5 > out 2> err || ! grep -q 'exited with code 3' out || [ -s err ]; then
    echo "with the helper $helper, it printed:"; cat out err; exit 1
  fi
done
