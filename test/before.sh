#!/bin/sh
# Real before commands: what they do to a program's files, how they fail and what's left of them.
set -e
. "$(dirname "$0")/helpers.sh"
top=$PWD

# Each check begins with this, in a new folder. Unless it writes its own app.sh, its program adds a
# line to the file `starts` and shows "hi".
begin() {
  cd "$(mktemp -d "$top/XXXXXX")"
  : > starts
  echo 'echo >> starts; printf hi; exec sleep 60' > app.sh
}

# Takes the plan's lines from the third on.
write_plan() { printf 'run sh app.sh\nsizes 12x3 20x3\n%s\n' "$1" > plan; }

# Takes those lines, and then the options.
passes() {
  write_plan "$1"
  shift
  try "$@"
  expect_success
}

# Takes the message from its line number on, and how often the program started, if it did.
expect_failure() {
  test "$status" = 2 && test ! -s out && test "$(cat err)" = "everysize: plan:$1" || give_up
  test "$(wc -l < starts)" = "${2-0}" || give_up
}

# Takes the plan's lines, and then what expect_failure does.
fails() {
  write_plan "$1"
  shift
  try --only 20x3
  expect_failure "$@"
}

# A program that saves a task finds none from an earlier run, and commands run in the plan's order.
begin
cat > app.sh <<'APP'
stty raw -echo
show() { printf '\033[?1049h\033[HTasks\r\n%s' "$(paste -sd ' ' tasks)"; }
show; head -c 1 > /dev/null; echo Milk >> tasks; show; exec sleep 60
APP
printf 'Tea\nJam\n' > 'two tasks'
passes 'before cp "two tasks" tasks
absent Milk
then Added
press a
once "Tea Jam Milk"' --only 20x3
passes 'before sh -c "echo Tea > tasks; echo Resetting"
then Added
press a
before sh -c "echo Jam >> tasks; echo Done >&2"' --show 12x3
diff - out <<'SHOWN'
          1 |Tasks       |
          2 |Tea Jam     |
then Added
          1 |Tasks       |
          2 |Tea Jam Milk|
SHOWN

# Each start has exactly one reset.
begin
cat > app.sh <<'APP'
printf 'Tokens: %s.' "$(wc -l < tokens)"; rm tokens; exec sleep 60
APP
passes 'before sh -c "echo token >> tokens"
via 30x5
visible "Tokens: 1."' --only 20x3

# A program that saves when its window closes has done so before the next reset.
begin
cat > app.sh <<'APP'
trap 'trap "" HUP; sleep 0.15; touch session; exit' HUP
if [ -e session ]; then printf 'Welcome back'; else printf Hello; fi
sleep 60 & wait
APP
passes 'before rm -f session
visible Hello' --only 20x3
test -e session

# However a command fails, neither a later one nor the program is started.
begin
fails 'before sh -c "echo opening the data; echo no such table >&2; echo; exit 3"
before touch later' '3: the command exited with code 3: no such table'
test ! -e later
fails 'before sh -c "echo first >&2; printf dying; kill -KILL $$"' \
  '3: the command was killed by signal 9: dying'
fails 'before ./no-such-reset' "3: can't run ./no-such-reset: no such file or folder"
fails 'before sh -c "echo waiting for a lock; exec sleep 100"
before-timeout 1s' '3: the command was still running at the before-timeout: waiting for a lock'

# One that only fails the second time lets the program start once.
begin
fails 'before true
before sh -c "test ! -e used && touch used"' '4: the command exited with code 1' 1

# One that's late fails, whatever it does then, and nothing is left of it.
for answer in 'trap "echo bye; exit 0" TERM' 'trap "" TERM; echo bye' 'echo bye; kill -STOP $$'; do
  begin
  echo "setsid sleep 600 & echo \$! \$\$ > pids; $answer; wait" > reset.sh
  fails 'before sh reset.sh
before-timeout 2s' '3: the command was still running at the before-timeout: bye'
  expect_gone
done

# The last line is whole, after a flood or before one of blank lines, and however long it is.
begin
fails 'before sh -c "yes | head -c 100000000; echo full; yes \"\" | head -c 10000000; exit 1"' \
  '3: the command exited with code 1: full'
fails 'before sh -c "printf %01000000d 7; exit 1"' \
  "3: the command exited with code 1: $(printf %01000000d 7)"

# A command has no input, and may outlast the timeout. What it leaves behind isn't waited for.
begin
echo typed | passes 'timeout 1s
before sh -c "! read -r _"
before sleep 1.5
before sh -c "sleep 600 & echo $! > pids; setsid sleep 600 & echo $! >> pids"' --show 12x3
expect_gone

# A command has no terminal, and the program doesn't find what it left running.
begin
cat > reset.sh <<'RESET'
sleep 60 &
echo $! > pid
if (: > /dev/tty); then echo a terminal; else echo no terminal; fi > found
RESET
cat > app.sh <<'APP'
if [ -e /proc/$(cat pid) ]; then printf 'left, '; else printf 'gone, '; fi
printf %s "$(cat found)"
exec sleep 60
APP
passes 'before sh reset.sh' --show 20x2
test "$(cat out)" = '          1 |gone, no terminal   |'

# A command that asks at the tester's terminal fails, in one line, and isn't waited for. The tester
# gets that terminal by running under another.
begin
write_plan 'before sh -c "read -r _ < /dev/tty || ! echo no answer"'
mv plan asking
printf 'run "%s" asking\nsizes 12x3 20x3\ntimeout 1m\nwait never\n' "$PROGRAM" > plan
try --show 300x5
expect_report 1 'the program exited with code 2'
grep -q ' 1 |everysize: asking:3: the command exited with code 1: no answer *|' out || give_up
test "$(grep -c '|' out)" = 1 || give_up

# What it leaves is gone before the program starts, however deep, but a server of the caller's isn't.
begin
cat > reset.sh <<'RESET'
setsid sh -c '(sleep 600 & echo $! >> pids; touch deep; wait) & echo $! $$ >> pids; wait' &
until [ -e deep ] && [ "$(wc -w < pids)" = 3 ]; do sleep 0.05; done
RESET
echo 'for pid in $(cat pids); do test -e /proc/$pid && printf left; done; printf hi; sleep 60' > app.sh
write_plan 'before sh reset.sh'
sh -c 'sleep 600 > /dev/null 2>&1 & echo $! > server; exec "$PROGRAM" plan --show 12x3' > out
kill "$(cat server)"
grep -q '|hi  *|' out
expect_gone

# Output that's held open by a process that the command didn't start isn't waited for either, even
# if that keeps writing.
for holding in 'exec sleep 600' 'trap "" PIPE; while sleep 0.05; do echo >&3 || :; done'; do
  begin
  (
    until [ -s owner ]; do sleep 0.05; done
    exec 3> "/proc/$(cat owner)/fd/1"
    touch held
    eval "$holding"
  ) > /dev/null 2>&1 &
  holder=$!
  trap 'kill "$holder"' EXIT
  fails 'before sh -c "echo $$ > owner; until [ -e held ]; do sleep 0.3; done; echo bad; exit 4"' \
    '3: the command exited with code 4: bad'
  kill "$holder"
  trap - EXIT
done

# The other jobs' commands are stopped in silence, whether they have just exited or ignore SIGTERM.
exits='sleep 600 & echo $! >> pids; echo bad; exit 4'
stays='trap "" TERM; setsid sleep 600 & echo $! $$ >> pids
if mkdir first; then sleep 0.2; echo bad; exit 4; fi
wait'
for reset in "$exits" "$stays"; do
  begin
  echo "$reset" > reset.sh
  write_plan 'sizes 13x3 14x3 15x3 16x3 17x3 18x3
before sh reset.sh'
  try --jobs 8
  expect_failure '4: the command exited with code 4: bad'
  expect_gone
done

# A command that exits with 0 when the tester is stopped doesn't start the program.
begin
echo 'trap "exit 0" TERM; sleep 60 & echo $! $$ > pids; touch waiting; wait' > reset.sh
write_plan 'before sh reset.sh'
try_until waiting 0
expect_report 143 '0 passed, 2 not tried'
test ! -s err && test ! -s starts || give_up
expect_gone
