#!/bin/sh
# Each flaw of the example program gets the verdict and the explanation that it should. These are
# the flaws of its first screen, and screens.sh goes on to the second.
set -e
examples=$(dirname "$0")/../examples
cp "$examples/todo.py" .

# Takes a flaw, the exit code, the verdicts at 30x8, 50x8, 30x24 and 50x24, and a line to find.
check() {
  sed "s|^run .*|run python3 todo.py $1|; s|^columns .*|columns 30 50|; /^then /,\$d" \
    "$examples/todo.plan" > plan
  echo "${5-timeout 30s}" >> plan
  status=0
  "$PROGRAM" plan --jobs 4 > out || status=$?
  verdicts=$(tail -n 4 out | head -n 2 | awk '{ print $2, $3 }' | xargs)
  if [ "$status" != "$2" ] || [ "$verdicts" != "$3" ] || ! grep -qF "$4" out; then
    echo "with the flaw '$1', it exited with $status and printed:"; cat out; exit 1
  fi
}

check '' 0 'pass pass pass pass' '4 passed'
check clipped 1 'FAIL pass FAIL pass' '"q Quit" is nowhere on the screen'
check leftovers 1 'FAIL FAIL FAIL FAIL' 'row 8, columns 22, 24-29'
check sticky 1 'FAIL FAIL FAIL FAIL' 'growing: 30x8 > 50x8 > 50x24'
check throttled 1 'FAIL FAIL FAIL FAIL' 'rapid resizing: 50x24 >'
check crash 1 'ENDED ENDED ENDED ENDED' 'exited with code 1 after resizing to 30x8'
check spinner 1 'UNSETTLED UNSETTLED UNSETTLED UNSETTLED' 'row 2, column 1' 'timeout 3s'
