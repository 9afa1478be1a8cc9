#!/bin/sh
# On a real terminal, a blinking screen is unsettled at every size, and no resize is blamed for it.
set -e
. "$(dirname "$0")/helpers.sh"

cat > app.sh <<'APP'
printf '\033[?1049hSearch:'
while :; do
  printf '\033[1;9H_'; sleep 0.53
  printf '\033[1;9H '; sleep 0.53
done
APP

# Takes a line for the plan, the exit code and the summary.
check() {
  printf 'run sh app.sh\ncolumns 40 60 80\nrows 10 24\ntimeout 30s\n%s\n' "$1" > plan
  try --jobs 6
  expect_report "$2" "$3"
  ! grep -q differs out || give_up
}

check '' 1 '6 sizes: 0 passed, 6 never settled.'
check 'changeable rows 1 columns 9' 0 '6 sizes: 6 passed.'

# It never sleeps, so it's judged at the timeout, when it's often partway through an update.
cat > app.sh <<'APP'
printf '\033[?1049hSearch:'
spin() { n=0; while [ $n -lt "$1" ]; do n=$((n + 1)); done; }
while :; do
  for mark in _ ' '; do
    printf '\033[?2026h\033[1;9H%s' "$mark"; spin 20000
    printf '\033[?2026l'; spin 20000
  done
done
APP
printf 'run sh app.sh\nsizes 40x10 60x10\ntimeout 2s\nchangeable rows 1 columns 9\n' > plan
try --only 40x10
expect_success

# It begins each update in the same write that ends the last.
cat > app.sh <<'APP'
printf '\033[?1049hSearch:'
while :; do
  for mark in _ ' '; do printf '\033[?2026l\033[?2026h\033[1;9H%s' "$mark"; sleep 0.02; done
done
APP
try --only 40x10
expect_success
