# Reviews

## 2027-01-07, at commit 8950710
Tried, with the built program on 4 cores: the example and each of its flaws; vim, less, top, watch and a curses program; about 60 terminal commands and odd texts beside tmux; 9,600 rows of random Unicode; styles, keys and queries; `before` commands that fail, hang, are killed or print odd text; programs that stop, crash, fork or save as they close; up to 32 jobs; windows up to 1000x500; and signals to the tester. There was no panic, and no program was left running. `before` did what its ticket says, apart from bug 3.

### Bugs, worst first
Bugs 1 and 2 use paint.py, which colors every cell and puts the window's size on the last row. It drops a resize that comes within its argument's seconds of the last, so with 0 it's sound.

    import os, signal, sys, time
    wake, woken = os.pipe(); os.set_blocking(woken, False); signal.set_wakeup_fd(woken)
    signal.signal(signal.SIGWINCH, lambda *_: None)
    (columns, rows), last = os.get_terminal_size(), 0
    while True:
        cells = '\x1b[38;2;9;99;9m▀' * columns * (rows - 1)
        print(f'\x1b[?1049h\x1b[H{cells}\x1b[J{columns}x{rows}', end='', flush=True)
        os.read(wake, 99)
        if time.monotonic() - last > float(sys.argv[1]): columns, rows = os.get_terminal_size()
        last = time.monotonic()

**1. A screen is judged partway through a redraw, so a sound program fails.**
- Input: `run python3 paint.py 0` and `sizes 400x200 500x250`, with one job. Or `columns 160..340/60` and `rows 50 70 90`, with `--jobs 12`.
- Right: every size passes. The program redraws at once, never pauses, and is done well within the timeout. NOTES.md has rule 3, and "While its output is still being drawn, a still screen isn't judged until the timeout."
- Seen: the first plan gives FAIL at both sizes, as in "growing: 400x200 > 500x200 > 500x250, differs from a fresh start in 25,007 cells". The second passes with one job, but with 12 jobs between 3 and 9 of its 12 sizes FAIL, other ones each time. After "shrinking: 340x90 > 340x50", the last row still says `340x90`. A FAIL isn't tried again alone, and nothing warns of this.

**2. `--jobs` passes a program that drops rapid resizes.**
- Input: `run python3 paint.py 0.05`, `columns 160..340/60` and `rows 50 70 90`, with `--jobs 12`.
- Right: all 12 sizes FAIL, as they do with one job. NOTES.md says that rapid resizing swings "about every 10 ms", and README.md only warns that `--jobs` can make a size UNSETTLED.
- Seen: about half of the sizes pass, with no warning. A like program that logged its resizes got them 12 ms apart with one job, and with 12 a median of 62 ms apart. At sizes up to 200x60, 12 jobs still found the flaw everywhere.

**3. A program that saves when its window closes can be killed first, and is then blamed for it.**
- Input: `run python3 save.py` and `sizes 80x24 100x30`. The program draws once more on SIGHUP, and then removes its lock file:

      import os, signal
      if os.path.exists('lock'): exit('already running')
      open('lock', 'w').close()
      def draw(*_):
          columns, rows = os.get_terminal_size()
          print('\x1b[H' + '\x1b[48;2;20;30;90m ' * columns * rows + '\x1b[HTasks', end='', flush=True)
      def close(*_):
          try: draw()
          finally: os.remove('lock'); os._exit(0)
      signal.signal(signal.SIGWINCH, draw); signal.signal(signal.SIGHUP, close)
      draw()
      while True: signal.pause()

- Right: both sizes pass and the lock is gone, as with `sizes 20x5 30x6`. The program answers SIGHUP at once, and when its window is closed in tmux at 100x30, it removes the lock. The `before` ticket says "My program saves when its window closes".
- Seen: the first copy is killed before it removes the lock. Both sizes are ENDED, with "already running", and the lock is still there afterwards. Data that's saved at that point would be lost too.
- The same happens to a program that ignores SIGHUP and leaves when its input ends, which also cleans up in tmux: `mkdir lock || exit 1; trap '' HUP; printf Tasks; cat > /dev/null; rmdir lock`.

**4. `press` sends another key than the one that's named, without a word.**
- Input: `press alt+X shift+/ shift+1`, with a program that prints the bytes that it reads.
- Right: `alt+X` sends ESC `X`, as `press X` sends `X` and `alt+shift+x` sends ESC `X`. The others send `?` and `!`, or are refused as mistakes in the plan.
- Seen: ESC `x`, `/` and `1`. So a plan can test another screen than it meant to, and pass.

**5. Ctrl-Z and `fg` can make a sound size UNSETTLED.**
- Input: `run sh -c "sleep 0.8; printf hi; exec sleep 60"` and `sizes 20x4 30x6`. Send the tester SIGTSTP after 0.4 seconds, and SIGCONT 6 seconds later.
- Right: pass, since the screen was drawn once and had then been still for over 5 seconds.
- Seen: "the screen never settled after starting at 20x4". It also happened in one of 6 such runs of the example with `--only 50x8`.

### Known gaps, for the owner to decide
README.md or NOTES.md allows each of these. Each was tried, and could hurt a user.
- Only the first fresh start is watched. A program that sleeps for 0.4 seconds after a resize and then crashes, draws junk or starts to blink passes at every size. Should resized screens be watched too?
- `visible Save` passes on black text on black.
- `before sleep 100` with `timeout 1s` holds the tester until it's stopped, and nothing says what it's waiting for. In CI, a reset that hangs would hang the job.
- A server that a `before` command starts is killed without a word, and the program then runs without it. So a failed setup would look like the program's fault.
- With `--jobs 6`, `before` and a shared file, 2 of 6 sizes were VARIES, and the report's advice for that is to mark the cells changeable. Should `before` with `--jobs` get a warning?
- A screen with only changeable cells is blank. So a program that draws only on row 1 is UNSETTLED at every size under `changeable rows 1`.
