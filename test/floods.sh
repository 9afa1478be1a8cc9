#!/bin/sh
# A wait ends near its timeout, whichever costly command a program floods a large window with.
set -e

echo 'yes "$(printf "x\\033$1")" | tr -d "\n"' > app.sh
status=0
for command in c '#8' '[2J' '[1J' '[999L' '[999M' '[999S' '[999T' '[65535b' '[?1049h'; do
  printf "run sh app.sh '%s'\nsizes 20x3 30x4\ntimeout 500ms\n" "$command" > plan
  code=0
  timeout -s KILL 10 "$PROGRAM" plan --show 1500x700 > out || code=$?
  if [ "$code" -gt 1 ]; then echo "a flood of ESC $command ended with $code"; status=1; fi
done
exit $status
