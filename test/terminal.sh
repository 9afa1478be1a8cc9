#!/bin/sh
# What a program finds on its terminal, and that none of its commands reach the tester's.
set -e
. "$(dirname "$0")/helpers.sh"

# Takes the plan's other lines, and shows the screen of a shell script at 30x4.
show() {
  try_script "sizes 20x3 30x4
$1" --show 30x4
  expect_success
}

# The terminal has the size, whatever our own variables say, and is the controlling one.
export COLUMNS=200 LINES=50 TERM=dumb
show 'wait done' <<'APP'
echo "$(stty size < /dev/tty) $TERM ${COLUMNS-none}"; echo done; sleep 60
APP
grep -q '4 30 xterm-256color none' out

# Keys arrive, and a query gets its reply.
show 'wait ready
type hi
press enter
wait got' <<'APP'
stty raw -echo; printf 'ready\033[6n'; echo " got $(head -c 9 | tr '\033\r' 'ER')"; sleep 60
APP
grep -q 'ready got E\[1;6RhiR' out

# Commands for the terminal, such as one that sets the clipboard, don't reach ours.
show 'wait ready' <<'APP'
printf '\033]52;c;aGk=\007\033[31mready'; sleep 60
APP
test "$(tr -dc '\033\007' < out | wc -c)" = 0
