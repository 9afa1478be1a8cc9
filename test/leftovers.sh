#!/bin/sh
# What a program leaves running is killed once its terminal has closed. Its time to save before
# that is tested in closing.sh.
set -e
. "$(dirname "$0")/helpers.sh"

# Nothing outlives the run, even if it ignores the hangup or leaves the session.
try_script 'sizes 20x3 30x4
wait ready' --show 30x4 <<'APP'
trap '' HUP TERM; setsid sleep 60 & echo $! $$ > pids; echo ready; sleep 60
APP
expect_success
expect_gone

# It's killed without a word.
try_script 'sizes 20x5 30x6' --only 20x5 <<'APP'
nohup sleep 20 > /dev/null 2>&1 & printf hi; exec sleep 9
APP
expect_success

# The next start waits for the program, but not out the second for a daemon that sleeps on. The
# shortest gap is the one that a busy machine has added least to.
try_script 'sizes 20x5 30x6' --only 20x5 <<'APP'
if [ -e closed ]; then echo $(($(date +%s%3N) - $(cat closed))) >> gaps; fi
setsid sleep 60 & echo $! >> pids
trap 'date +%s%3N > closed; exit' HUP
printf hi; sleep 60 & wait
APP
expect_success
test "$(sort -n gaps | head -n 1)" -lt 700
expect_gone
