# Notes

## Open questions about the spec
None.

## Rules that must always hold
1. A size that wasn't tried to the end is never shown as passing.
2. A size passes only if every route reached every screen of my plan, and each showed what the fresh start did and kept its own claims. Their labels match by code points, whatever their colors.
3. A screen is judged only after it has settled, and one that never settles gets its own verdict.
4. Every difference names its exact rows and columns: no differing cell is left out, and no other is named.
5. What happens in a region that I marked as changeable is never a difference, and never keeps a screen from settling. But a screen that shows nothing but changeable cells is blank, and a blank one hasn't settled at the start or after a screen's last key.
6. Every planned sequence ends at the size that it's reported for.
7. Nothing that my plan runs can hang the tester, write to my terminal through it, or stay running after it.
8. If any screen of a size's first fresh start keeps changing by itself outside my changeable regions, with pauses of a second or less, the size is UNSETTLED, or ENDED if the program ends, and never pass or FAIL. No other run is watched for that.
9. Watching for that changes nothing in the report on a screen that stays still, or changes only in those regions, and takes at most about 1.2 seconds for each screen in each try of a size.
10. If my program is at work at the tester's first look once the quiet time is up, its screen is judged no sooner than a whole quiet time after that work, or at the timeout. That look normally comes within 5 ms, or 35 ms during output, but later if the machine or `--jobs` holds the tester up. Work that has ended by then isn't waited for.
11. All that the report says of a size comes from one whole try of it.
12. Every claim in a plan that's accepted applies at one of its sizes at least.
13. Keys under a `then` only go to a window of the size that's reported, after its last resize has settled.
14. My program never starts unless every `before` command has just succeeded for that start.
15. A `before` command that fails is never reported as a fault of my program's screens.
16. A program that saves promptly when a real window closes gets to save here too.
17. A program that redraws without pausing is never judged partway through.

## Other rules
- No run leaves the range of sizes that the plan gives, since a program may rightly refuse a smaller window. So nothing grows to the smallest size, and nothing shrinks to the largest.
- If one size has several kinds of trouble, on any of its screens, the report lists them all, and the map shows the first of: never settled, the program ended, failed, fresh starts vary. Fresh starts that differ leave resizing uncompared on that screen alone.
- Several sizes count as having run at once if `--jobs` is over 1 and more than one size was asked for.
- The line on sizes that weren't tried again alone comes after the report. At a terminal, a new try's verdict is shown as it comes, like the first's.
- A claim that applies at no size is a mistake with `--show` too. Only the first is reported, and only if the plan has no other mistake.
- With `ctrl+`, a letter's case makes no difference. `shift+space` is a named key, and sends a space. A report calls `alt+X` `alt+shift+x`.
- The cursor isn't part of the screen, so it isn't compared.
- The smallest size has the plan's least width and least height, and the largest has the greatest of each, whether or not the plan tries them. Only a `via` line goes beyond them.
- Growing changes the width and then the height, and shrinking the height and then the width. Each waits for the screen to settle at every step. Rapid resizing swings between the extremes about every 10 ms, and only waits at the end.
- The first screen's keys are sent before any resizing, at the route's first size. Each key waits for a settled screen, unless it follows a `wait` line.
- A further screen's first key is sent as soon as the screen before it has settled, by that screen's changeable regions, and any watch of it is over. That goes for one that a resize has left blank too.
- A difference or a broken claim doesn't end a run. A screen that never settles, a `wait` label that never comes or the program's ending does, and is reported under the screen that was being reached or watched. The run's earlier findings are kept, and nothing is said of its later screens.
- A screen with no `press`, `type` or `wait` is found to be a mistake where it ends, so a mistake in one of its own lines is reported first. Screens' names are compared by code points.
- The 1.2 seconds of a fresh start's watch count from the last change, key or `wait` label. The screen that's judged is the one from before the watch.
- If a `wait` label never comes, the first fresh start is still watched. A change then makes the size UNSETTLED, even if it's the label arriving late.
- If the screen changes during the watch and the program ends within 100 ms, the size is ENDED, since a crash usually prints something first. If it ends any later, the size is UNSETTLED.
- A synchronized update that's open on a still screen at the timeout gets `timeout` from its own start to end, since it may only be redrawing a changeable region. So a wait can take up to twice `timeout`.
- If a synchronized update has changed cells and is still open when the watch is up, it gets `timeout` to end. If it doesn't, the size is UNSETTLED.
- If the first fresh start didn't give one of the screens, no route is compared on that screen, but its claims are still checked on the others.
- Trouble on the way to a size counts against that size. If that hides which sizes are at fault, the report also maps the fresh starts alone.
- Cells are compared by character, colors, bold, dim, italic, underline, reverse and strike. A space's text color doesn't count unless it can be seen. The blink attribute isn't compared, and concealed text is blank.
- A screen's claims are checked on every route that reaches it, on the whole screen, including its changeable regions. If a label is shown several times, any one may meet `centered` or `aligned`. A centered label's margins may differ by one.
- After a resize, a blank screen has settled, and is compared.
- Output with gaps under 5 ms, for up to 30 ms, is one frame, and so is a synchronized update. What's shown within a frame isn't a change.
- The program is at work while it or a descendant, even an orphan, is using the processor or a disk. Work that ends before the quiet time is up adds nothing to a wait.
- While output keeps coming, a still screen isn't judged until the program is found asleep with nothing left to read. That doesn't start the quiet time again. But output that's under way as a wait begins may be an earlier frame, so the quiet time starts once the tester has caught up with it.
- If a program that hasn't rested is still writing at the timeout, its still screen is judged when it rests or has written nothing for the quiet time, or once the screen has been still for a whole `timeout`, and by twice `timeout` at the latest. A change meanwhile makes it UNSETTLED.
- A program that begins each synchronized update within 5 ms of ending the last is judged in that way too, on its last finished frame. That takes the usual `ESC[?2026h`, with no other mode in the same command.
- The terminal is an xterm-256color with a dark background and no scrollback. A resize crops the alternate screen, and wraps the main one again. COLUMNS and LINES are unset.
- Every run ends by closing the terminal, also at Ctrl-C or when the program exits by itself. So the program gets one SIGHUP, behind a script too, its input ends and its writes fail. It and all that it started have a second to go, and are then killed without a word.
- A script that traps SIGHUP and goes on waiting keeps it from its program, as in a real window. Such a script is killed after the second, and the program then gets its SIGHUP and half a second more.
- Once the program has gone, a daemon of its own that has slept through the first 200 ms of the closing isn't waited for. A helper that's still in the terminal's session, as under `nohup`, gets the whole second, since it may be the program behind a script.
- A `before` command gets the tester's variables and an empty input. Whatever it leaves running is killed when it exits, which isn't a failure. It has no terminal, so it can't open /dev/tty, as for a password. Whether it fails for that is up to it.
- If a script starts a server and then `exec`s the tester, that server is left alone. But a process that it orphans while a `before` command runs is taken for that command's, and killed.
- A failed `before` command's two outputs count as one, in the order that they were written. A line ends at LF or CR LF, and is blank if it has only whitespace. The last one is given whole, with its control characters escaped, and after a signal too.
- A `before` command that fails stops the other jobs too, and only the first failure is reported. Sizes that were finished get no report, though a terminal has already shown their verdicts.
- Ctrl-C during a `before` command is an interruption like any other, and not its failure. The command gets SIGTERM, and is killed within about a second.
- A width or a height is 1 to 65535, as in Linux. A window whose cells don't fit in memory ends the tester, with no report.
