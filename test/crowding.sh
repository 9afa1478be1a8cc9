#!/bin/sh
# A size that only moves while other copies of the program run gets the verdict that it has alone.
set -e
. "$(dirname "$0")/helpers.sh"

cat > app.sh <<'APP'
# Only moves if another copy is running.
printf '\033[?1049hJobs'
exec 9>lock
flock -n 9 && exec sleep 60
i=0
while :; do i=$((i+1)); printf '\033[2;1H%s' $i; sleep 0.02; done
APP

printf 'run sh app.sh\nsizes 12x3 20x3\nquiet 100ms\ntimeout 2s\n' > plan
try --jobs 2
expect_success
grep -q '^2 sizes: 2 passed' out
