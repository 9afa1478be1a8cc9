#!/bin/sh
# A run that's stopped reports the sizes that it finished, and no others.
set -e
. "$(dirname "$0")/helpers.sh"

printf 'run sh app.sh\ncolumns 10 15 20\nrows 2\ntimeout 1m\n' > plan
cat > app.sh <<'APP'
echo $$ >> pids
# Only a fresh start at the second size has this width. It stays blank, to wait for the signal.
if [ "$(stty size)" = '2 15' ]; then touch second; exec sleep 60; fi
echo hello; exec sleep 60
APP

try_until second 0
expect_report 143 '1 passed, 2 not tried'
grep -Eq '^ +2 +pass +- +-$' out
expect_gone

# It's stopped in time to report, even while each few bytes of output cost a pass over a large screen.
printf 'run sh app.sh\nsizes 1000x500 999x500\ntimeout 1m\n' > plan
cat > app.sh <<'APP'
touch flooding; yes "$(printf 'x\033c')" | tr -d '\n'
APP

try_until flooding 2 --jobs 2
expect_report 143 '0 passed, 2 not tried'
