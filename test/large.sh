#!/bin/sh
# Large plans and windows get through the tester.
set -e
. "$(dirname "$0")/helpers.sh"

try_script 'columns 20..69
rows 5 6
timeout 1m' --jobs 20 <<'APP'
printf hi; exec sleep 60
APP
expect_report 0 '100 passed'

# The mark that it leaves in the corner is cut off by shrinking.
try_script 'sizes 1000x500 999x500
timeout 1m' --jobs 20 <<'APP'
printf '\033[?1049hhi\033[9999;9999Hx'; exec sleep 60
APP
expect_report 1 'row 500, column 999'

# It only leaves that mark on the last of several screens, where the window's corner was at first.
try_script "sizes 1000x500 999x500
timeout 1m
$(for name in 1 2 3; do printf 'then %s\npress enter\n' $name; done)" --jobs 20 <<'APP'
printf '\033[?1049h\033[9999;9999H\0337\033[Hhi'
read -r _; read -r _; read -r _; printf '\0338x'; exec sleep 60
APP
expect_report 1 '      row 500, columns 999-1000'

# It fills the window with emoji of two code points each.
try_script 'sizes 400x100 398x100' --jobs 20 <<'APP'
printf '\033[?1049h'
for _ in $(seq 100); do printf '\r\n'; printf '❤️%.0s' $(seq 199); done; exec sleep 60
APP
expect_report 0 '2 passed'
