# Reviews

Bugs 1, 3, 4 and 6 have since been fixed, and so have the gaps about a `before` command that hangs and the notice that begins "Exec:". Bugs 2 and 5 are open.

## 2027-01-07, at commit 8950710
Tried, with the built program on 4 cores: the example and each of its flaws; vim, less, top, watch and a curses program; about 60 terminal commands and odd texts beside tmux; 9,600 rows of random Unicode; styles, keys and queries; `before` commands that fail, hang, are killed or print odd text; programs that stop, crash, fork or save as they close; up to 32 jobs; windows up to 1000x500; and signals to the tester. There was no panic, and no program was left running. `before` did what its ticket says, apart from bug 3.

### Bugs, worst first
Bugs 1 and 2 use paint.py, which colors every cell and puts the window's size on the last row. It drops a resize that comes within its argument's seconds of the last, so with 0 it's sound.

    import os, signal, sys, time
    wake, woken = os.pipe(); os.set_blocking(woken, False); signal.set_wakeup_fd(woken)
    signal.signal(signal.SIGWINCH, lambda *_: None)
    (columns, rows), last = os.get_terminal_size(), 0
    while True:
        cells = '\x1b[38;2;9;99;9m▀' * columns * (rows - 1)
        print(f'\x1b[?1049h\x1b[H{cells}\x1b[J{columns}x{rows}', end='', flush=True)
        os.read(wake, 99)
        if time.monotonic() - last > float(sys.argv[1]): columns, rows = os.get_terminal_size()
        last = time.monotonic()

**1. A screen is judged partway through a redraw, so a sound program fails.**
- Input: `run python3 paint.py 0` and `sizes 400x200 500x250`, with one job. Or `columns 160..340/60` and `rows 50 70 90`, with `--jobs 12`.
- Right: every size passes. The program redraws at once, never pauses, and is done well within the timeout. NOTES.md has rule 3, and "While its output is still being drawn, a still screen isn't judged until the timeout."
- Seen: the first plan gives FAIL at both sizes, as in "growing: 400x200 > 500x200 > 500x250, differs from a fresh start in 25,007 cells". The second passes with one job, but with 12 jobs between 3 and 9 of its 12 sizes FAIL, other ones each time. After "shrinking: 340x90 > 340x50", the last row still says `340x90`. A FAIL isn't tried again alone, and nothing warns of this.

**2. `--jobs` passes a program that drops rapid resizes.**
- Input: `run python3 paint.py 0.05`, `columns 160..340/60` and `rows 50 70 90`, with `--jobs 12`.
- Right: all 12 sizes FAIL, as they do with one job. NOTES.md says that rapid resizing swings "about every 10 ms", and README.md only warns that `--jobs` can make a size UNSETTLED.
- Seen: about half of the sizes pass, with no warning. A like program that logged its resizes got them 12 ms apart with one job, and with 12 a median of 62 ms apart. At sizes up to 200x60, 12 jobs still found the flaw everywhere.

**3. A program that saves when its window closes can be killed first, and is then blamed for it.**
- Input: `run python3 save.py` and `sizes 80x24 100x30`. The program draws once more on SIGHUP, and then removes its lock file:

      import os, signal
      if os.path.exists('lock'): exit('already running')
      open('lock', 'w').close()
      def draw(*_):
          columns, rows = os.get_terminal_size()
          print('\x1b[H' + '\x1b[48;2;20;30;90m ' * columns * rows + '\x1b[HTasks', end='', flush=True)
      def close(*_):
          try: draw()
          finally: os.remove('lock'); os._exit(0)
      signal.signal(signal.SIGWINCH, draw); signal.signal(signal.SIGHUP, close)
      draw()
      while True: signal.pause()

- Right: both sizes pass and the lock is gone, as with `sizes 20x5 30x6`. The program answers SIGHUP at once, and when its window is closed in tmux at 100x30, it removes the lock. The `before` ticket says "My program saves when its window closes".
- Seen: the first copy is killed before it removes the lock. Both sizes are ENDED, with "already running", and the lock is still there afterwards. Data that's saved at that point would be lost too.
- The same happens to a program that ignores SIGHUP and leaves when its input ends, which also cleans up in tmux: `mkdir lock || exit 1; trap '' HUP; printf Tasks; cat > /dev/null; rmdir lock`.

**4. `press` sends another key than the one that's named, without a word.**
- Input: `press alt+X shift+/ shift+1`, with a program that prints the bytes that it reads.
- Right: `alt+X` sends ESC `X`, as `press X` sends `X` and `alt+shift+x` sends ESC `X`. The others send `?` and `!`, or are refused as mistakes in the plan.
- Seen: ESC `x`, `/` and `1`. So a plan can test another screen than it meant to, and pass.

**5. Ctrl-Z and `fg` can make a sound size UNSETTLED.**
- Input: `run sh -c "sleep 0.8; printf hi; exec sleep 60"` and `sizes 20x4 30x6`. Send the tester SIGTSTP after 0.4 seconds, and SIGCONT 6 seconds later.
- Right: pass, since the screen was drawn once and had then been still for over 5 seconds.
- Seen: "the screen never settled after starting at 20x4". It also happened in one of 6 such runs of the example with `--only 50x8`.

### Known gaps, for the owner to decide
README.md or NOTES.md allows each of these. Each was tried, and could hurt a user.
- Only the first fresh start is watched. A program that sleeps for 0.4 seconds after a resize and then crashes, draws junk or starts to blink passes at every size. Should resized screens be watched too?
- `visible Save` passes on black text on black.
- `before sleep 100` with `timeout 1s` holds the tester until it's stopped, and nothing says what it's waiting for. In CI, a reset that hangs would hang the job.
- A server that a `before` command starts is killed without a word, and the program then runs without it. So a failed setup would look like the program's fault.
- With `--jobs 6`, `before` and a shared file, 2 of 6 sizes were VARIES, and the report's advice for that is to mark the cells changeable. Should `before` with `--jobs` get a warning?
- A screen with only changeable cells is blank. So a program that draws only on row 1 is UNSETTLED at every size under `changeable rows 1`.

## 2027-01-07, a second review, at commit 77d8c9a
The program is the same as in the review above, whose bugs and gaps weren't tried again.

Tried, with the built program: programs behind scripts, a shell, `script` and tmux; ones that leave helpers or open /dev/tty late; 160 programs that draw random Unicode and terminal commands while they're resized, down to 1x1; tab stops, scroll regions, wrapping and leaving the alternate screen after a resize; curses with wide text and colors; full redraws at 10 to 120 frames a second; the variables, limits and signals that a program inherits; a plan from a pipe or a link, or with a byte order mark and CR LF; `nohup` and a full disk; about 200 runs with 64 descriptors; and Ctrl-C in a plan of 94,276 sizes. There was no panic or leak, and one new bug.

### Bugs
**6. A program that's started by a script gets SIGHUP twice, and loses its data.**
- Input: `run ./start.sh` and `sizes 20x5 30x6`, with `milk` in the file `tasks`. start.sh is `#!/bin/sh` and then `python3 todo.py`, and todo.py saves when its window closes:

      import signal, sys
      signal.signal(signal.SIGHUP, lambda *_: sys.exit())
      tasks = open('tasks').read()
      try:
          print('Tasks:', tasks, flush=True)
          while True: signal.pause()
      finally:
          with open('tasks', 'w') as file: file.write(tasks)

- Right: both sizes pass, and `tasks` still has `milk`. The program saves at once and draws nothing as it closes, so this isn't bug 3. Closing its window in tmux kept the file in 20 tries of 20, with the same script. NOTES.md says "At the end of a run the program gets SIGHUP", and the `before` ticket says "My program saves when its window closes".
- Seen: `tasks` is empty afterwards. 20x5 is VARIES, with advice to mark the lost task's cells changeable, and 30x6 passes on the empty list. `--show 20x5` emptied the file in 20 tries of 20, with exit code 0 and no warning. With `run python3 todo.py`, or `exec` in the script, it was kept every time.
- A program that counted its signals behind `sh -c` got two SIGHUPs in each of 6 runs. A Node program that saves in `process.once('SIGHUP', …)` missed its save in 20 of 40 runs behind a script, and in none of 20 in tmux.

### Known gaps, for the owner to decide
README.md or NOTES.md allows each of these, or leaves it open. Each was tried, and could hurt a user.
- A new try alone erases a crash. With `--jobs 3`, a size's first start never settled and its next one crashed. The new try passed, and the report had only passes, with exit code 0. Should a crash in the first try be kept, or at least mentioned?
- A program that spins forever after its first resize passes, if what it had drawn still looks right and no `then` follows. Nothing says that it was still at work at the timeout.
- A sound program that waits 250 ms for resizing to end before it redraws gets FAIL at every size. The report doesn't suggest a longer `quiet`.
- Matching by code points makes `absent` pass on a label that's in plain view: `absent ⚠` on `⚠️`, `absent Error` if a zero-width space follows the word, and `absent café` if the accent is a separate mark. README.md only gives the case where `visible` fails, which a user would notice.
- `aligned left Save "Save as"` passes wherever the Save button is, since `Save` is also found inside `Save as`.
- A program whose cursor jumps out of its input field after a resize passes, since the cursor isn't compared.
- Wrapping the main screen again drops the plain spaces at a line's end, which tmux keeps. So a program that prints a line padded to 30 columns and then `next`, and never redraws, gets FAIL at 10x12 with `sizes 10x12 30x12`.
- If the command is missing for a moment, as during a rebuild, the tester stops with exit code 2. The findings at the sizes that were finished are lost.
- A plan that passes can print "Exec: a child started with group: :tree exited, and the processes that it left running were killed…" on standard error, which means little to a user. `run sh -c "nohup sleep 20 >/dev/null 2>&1 & printf hi; exec sleep 9"` does.
