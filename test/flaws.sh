#!/bin/sh
# Each flaw of the example program gets the verdict and the explanation that it should. These are
# the flaws of its first screen, and screens.sh goes on to the second.
set -e
. "$(dirname "$0")/helpers.sh"

# Takes a flaw, the exit code, the verdicts at 30x8, 50x8, 30x24 and 50x24, a text to find,
# and any timeout.
check() {
  try_example "$1" "${5-30s}" '/^then /,$d'
  expect_report "$2" "$4"
  test "$(tail -n 4 out | head -n 2 | awk '{ print $2, $3 }' | xargs)" = "$3" || give_up
}

check '' 0 'pass pass pass pass' '4 passed'
check clipped 1 'FAIL pass FAIL pass' '"q Quit" is nowhere on the screen'
check leftovers 1 'FAIL FAIL FAIL FAIL' 'row 8, columns 22, 24-29'
check sticky 1 'FAIL FAIL FAIL FAIL' 'growing: 30x8 > 50x8 > 50x24'
check throttled 1 'FAIL FAIL FAIL FAIL' 'rapid resizing: 50x24 >'
check crash 1 'ENDED ENDED ENDED ENDED' 'exited with code 1 after resizing to 30x8'
check spinner 1 'UNSETTLED UNSETTLED UNSETTLED UNSETTLED' 'row 2, column 1' 3s
