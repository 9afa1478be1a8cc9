# Notes

## Open questions about the spec
None.

## Rules that must always hold
1. A size that wasn't tried to the end is never shown as passing.
2. A size passes only if every route reached every screen of my plan, and each showed what the fresh start did and kept its own claims. Their labels match by code points, whatever their colors.
3. A screen is judged only after it has settled, and one that never settles gets its own verdict.
4. Every difference names its exact rows and columns: no differing cell is left out, and no other is named.
5. What happens in a region that I marked as changeable is never a difference, and never keeps a screen from settling. But a screen that shows nothing but changeable cells is blank, and a blank one hasn't settled at the start or after a screen's last key.
6. Every planned sequence ends at the size that it's reported for.
7. Nothing that my plan runs can hang the tester, write to my terminal through it, or stay running after it.
8. If any screen of a size's first fresh start keeps changing by itself outside my changeable regions, with pauses of a second or less, the size is UNSETTLED, or ENDED if the program ends, and never pass or FAIL. No other run is watched for that.
9. Watching for that changes nothing in the report on a screen that stays still, or changes only in those regions, and takes at most about 1.2 seconds for each screen in each try of a size.
10. If my program is at work at the tester's first look once the quiet time is up, its screen is judged no sooner than a whole quiet time after that work, or at the timeout. That look normally comes within 5 ms, or 35 ms during output, but later if the machine or `--jobs` holds the tester up. Work that has ended by then isn't waited for.
11. All that the report says of a size comes from one whole try of it.
12. Every claim in a plan that's accepted applies at one of its sizes at least.
13. Keys under a `then` only go to a window of the size that's reported, after its last resize has settled.
14. My program never starts unless every `before` command has just succeeded for that start.
15. A `before` command that fails is never reported as a fault of my program's screens.
16. A program that saves promptly when a real window closes gets to save here too.
17. A program that redraws without pausing is never judged partway through.

## Other rules
These are the ones that neither SPEC.md nor README.md gives.

**Plans**
- A width or a height is 1 to 65535, as in Linux. A window whose cells don't fit in memory ends the tester, with no report.
- With `ctrl+`, a letter's case makes no difference. `shift+space` is a named key, and sends a space. A report calls `alt+X` `alt+shift+x`.
- A screen with no `press`, `type` or `wait` is found to be a mistake where it ends, so a mistake in one of its own lines is reported first. Screens' names are compared by code points.
- Of the claims that apply at no size, only the first is reported, and only if the plan has no other mistake. `--show` reports it too.

**Routes and keys**
- Growing changes the width and then the height, and shrinking the height and then the width. Each waits for the screen to settle at every step. Rapid resizing swings about every 10 ms, and only waits at the end.
- Each key waits for a settled screen, unless it follows a `wait` line. A further screen's first key is sent as soon as the screen before it has settled, by that screen's changeable regions, and any watch of it is over.
- After a resize, a blank screen has settled. It's compared, and it gets the next screen's keys.

**Settling**
- Output with gaps under 5 ms, for up to 30 ms, is one frame, and so is a synchronized update. What's shown within a frame isn't a change.
- The program is at work while it or a descendant, even an orphan, is using the processor or a disk. Work that ends before the quiet time is up adds nothing to a wait.
- While output keeps coming, a still screen isn't judged until the program is found asleep with nothing left to read. That doesn't start the quiet time again. But output that's under way as a wait begins may be an earlier frame, so the quiet time starts once the tester has caught up with it.
- A wait that goes past `timeout` because the program is still writing ends early if the program rests, or writes nothing for the quiet time. A program that begins each synchronized update within 5 ms of ending the last counts as still writing, and is judged on its last finished frame. That takes the usual `ESC[?2026h`, with no other mode in the same command.
- The watch's 1.2 seconds count from the last change, key or `wait` label. A screen whose `wait` label never came is watched too, and then even the label's late arrival makes it UNSETTLED. A synchronized update that has changed cells and is open when the watch is up gets `timeout` to end, or the size is UNSETTLED. A change counts as ENDED if the program ends within 100 ms of it, since a crash usually prints something first.

**Judging**
- Cells are compared by character, colors, bold, dim, italic, underline, reverse and strike. A space's text color doesn't count unless it can be seen. The blink attribute isn't compared, and concealed text is blank.
- If the first fresh start didn't give one of the screens, no route is compared on that screen.
- A screen's claims are checked on every route that reaches it, on the whole screen, including its changeable regions. If a label is shown several times, any one may meet `centered` or `aligned`. A centered label's margins may differ by one.
- Trouble on the way to a size counts against that size. If that hides which sizes are at fault, the report also maps the fresh starts alone.
- Several sizes count as having run at once if `--jobs` is over 1 and more than one size was asked for. At a terminal, each verdict is shown as it comes, also a new try's. The line on sizes that weren't tried again alone comes after the report.

**The terminal**
- It's an xterm-256color with a dark background and no scrollback. A resize crops the alternate screen, and wraps the main one again. COLUMNS and LINES are unset.
- A script that traps SIGHUP and goes on waiting keeps it from its program, as in a real window. Such a script is killed after the second that it has to save, and the program then gets its SIGHUP and half a second more.
- Once the program has gone, a daemon of its own that has slept through the first 200 ms of the closing isn't waited for. A helper that's still in the terminal's session, as under `nohup`, gets the whole second, since it may be the program behind a script.

**`before` commands**
- One gets the tester's variables. Its two outputs count as one, in the order that they were written. A line ends at LF or CR LF, and is blank if it has only whitespace. The last one is given with its control characters escaped, and after a signal too.
- If a script starts a server and then `exec`s the tester, that server is left alone. But a process that it orphans while a `before` command runs is taken for that command's, and killed.
- One that fails stops the other jobs too, and only the first failure is reported. At Ctrl-C, one that's running gets SIGTERM and is killed within about a second, which isn't its failure.
