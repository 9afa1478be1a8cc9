#!/bin/sh
# Whatever kind of text fills a window, of whatever shape, it's read in seconds and shown whole.
set -e

cat > app.py <<'APP'
import os, sys, time

# Each of these takes two columns.
text = {
    "letters": "ab",
    "lines": "\u2500\u253c",
    "wide": "\u65e5",
    "marks": "e\u0301o\u0308",
    "selected": "\u2764\ufe0f",
    "joined": "\U0001f469\u200d\U0001f4bb",
    "toned": "\U0001f44d\U0001f3fd",
    "flags": "\U0001f1e9\U0001f1ea",
}[sys.argv[1]]

columns, rows = os.get_terminal_size()
line = text * (columns // 2)
with open("expected", "w", encoding="utf-8") as file:
    file.writelines(f"{row + 1:11} |{line}|\n" for row in range(rows))
sys.stdout.buffer.write(("\x1b[?2026h" + "\n".join([line] * rows) + "\x1b[?2026l").encode())
sys.stdout.flush()
time.sleep(600)
APP

for kind in letters lines wide marks selected joined toned flags; do
  printf 'run python3 app.py %s\nsizes 20x3 30x4\ntimeout 1m\n' "$kind" > plan
  for size in 600x200 60000x2 2x60000; do
    if ! timeout -s KILL 30 "$PROGRAM" plan --show "$size" > out || ! cmp -s out expected; then
      echo "$kind at $size weren't shown within 30 seconds"; exit 1
    fi
  done
done
