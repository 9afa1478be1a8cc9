#!/bin/sh
# Large plans and windows get through the tester.
set -e

# Takes the plan's lines, the exit code and a text to find. The program comes on standard input.
check() {
  cat > app.sh
  printf 'run sh app.sh\n%s\n' "$1" > plan
  status=0
  timeout 120 "$PROGRAM" plan --jobs 20 > out || status=$?
  if [ "$status" != "$2" ] || ! grep -qF "$3" out; then
    echo "it exited with $status, and didn't print '$3':"; tail -n 30 out; exit 1
  fi
}

check 'columns 20..69
rows 5 6
timeout 1m' 0 '100 passed' <<'APP'
printf hi; exec sleep 60
APP

# The mark that it leaves in the corner is cut off by shrinking.
check 'sizes 1000x500 999x500
timeout 1m' 1 'row 500, column 999' <<'APP'
printf '\033[?1049hhi\033[9999;9999Hx'; exec sleep 60
APP

# It only leaves that mark on the last of several screens, where the window's corner was at first.
check "sizes 1000x500 999x500
timeout 1m
$(for name in 1 2 3; do printf 'then %s\npress enter\n' $name; done)" 1 '      row 500, columns 999-1000' <<'APP'
printf '\033[?1049h\033[9999;9999H\0337\033[Hhi'
read -r _; read -r _; read -r _; printf '\0338x'; exec sleep 60
APP

# It fills the window with emoji of two code points each.
check 'sizes 400x100 398x100' 0 '2 passed' <<'APP'
printf '\033[?1049h'
for _ in $(seq 100); do printf '\r\n'; printf '❤️%.0s' $(seq 199); done; exec sleep 60
APP
