"""A small full-screen program to try everysize on. Each argument turns on a flaw.

leftovers   doesn't erase the screen before it draws
clipped     keeps the full footer in a narrow window
sticky      keeps the sidebar at the width that it had at the start
misplaced   opens the help box where the first width would put it
throttled   drops a resize that comes right after another
spinner     animates a spinner in a short window
crash       dies in a narrow window
"""
import os
import select
import signal
import sys
import time
import tty

flaws = set(sys.argv[1:])
tasks = ["Buy milk", "Call Ada", "Fix the gate"]
help_box = ["Help", "", "? Close this box"]


def draw(size, first_size, is_open, shows_help):
    columns, rows = size
    if "crash" in flaws and columns < 40:
        sys.exit("no room for the sidebar")

    output = [] if "leftovers" in flaws else ["\x1b[2J"]

    def put(row, column, text, style=0):
        output.append(f"\x1b[{row};{column}H\x1b[{style}m{text[:columns - column + 1]}\x1b[m")

    put(1, 1, "To do".center(columns), style=7)
    put(1, columns - 7, time.strftime("%H:%M:%S"), style=7)
    sidebar = (first_size if "sticky" in flaws else size).columns // 4
    put(3, 1, "Home")
    for row, task in enumerate(tasks if is_open else [], 3):
        put(row, sidebar + 1, f"[ ] {task}")
    if "spinner" in flaws and rows < 10:
        put(2, 1, "|/-\\"[int(time.time() * 20) % 4])

    left = ((first_size if "misplaced" in flaws else size).columns - 20) // 2 + 1
    for row, line in enumerate(help_box if shows_help else [], rows // 2):
        put(row, left, line.center(20), style=7)

    footer = "enter Open   a Add   d Delete   q Quit"
    if len(footer) > columns and "clipped" not in flaws:
        footer = "enter Open   q Quit"
    put(rows, 1, footer)
    sys.stdout.write("".join(output))
    sys.stdout.flush()


def main():
    resizes, wakeup = os.pipe()
    os.set_blocking(wakeup, False)
    signal.set_wakeup_fd(wakeup)
    signal.signal(signal.SIGWINCH, lambda *_: None)

    first_size = size = os.get_terminal_size()
    is_open, shows_help, resized_at = False, False, 0
    while True:
        draw(size, first_size, is_open, shows_help)
        ready, _, _ = select.select([0, resizes], [], [], 0.05 if "spinner" in flaws else 1)
        if resizes in ready:
            os.read(resizes, 100)
            if "throttled" not in flaws or time.monotonic() - resized_at > 0.15:
                size = os.get_terminal_size()
            resized_at = time.monotonic()
        if 0 in ready:
            key = os.read(0, 1)
            if key in (b"q", b""):
                return
            is_open = is_open or key == b"\r"
            shows_help ^= key == b"?"


modes = tty.tcgetattr(0)
tty.setraw(0)
print("\x1b[?1049h\x1b[?25l", end="")
try:
    main()
finally:
    print("\x1b[?1049l\x1b[?25h", end="", flush=True)
    tty.tcsetattr(0, tty.TCSADRAIN, modes)
