import sim
import ./fake_app { Flaw }
import ./helpers { draw }
import ./playback { Cue, Playback, Spell, Stall, begin_update, end_update, prints }
import ./regions { Band }
import ./routines { Routine, Steps, deserved_end, perform }
import ./runs { Played, app, play, run_fake }

// A wait with a quiet time of 200 ms and a timeout of 5 s, which begins on this screen.
fn wait_on(text: Str) -> Settling { Settling(draw("8x2", text), 200ms, 5s) }

// The same wait, if an update had been open ever since `since`.
fn Settling.updating(take self, since: Duration) -> Settling {
  var settling = self
  settling.see_update(is_updating: false, since)
  settling.see_update(is_updating: true, since + 5ms)
  settling
}

// The same wait, if more output were coming.
fn Settling.behind(take self) -> Settling {
  var settling = self
  settling.see_flow(may_have_more: true, 0s)
  settling
}

// This counts in steps of 50 ms.
type Delay = Int where 0 <= it <= 30

// What a wait comes after. The routine begins then.
table Prompt | line: Str | sizes: Str {
  start      | ""        | "8x1"
  key        | "press a" | "8x1"
  resize     | ""        | "9x1 8x1"
}

// Returns the summary of a run whose program answers the prompt, given when that comes.
fn Prompt.answered(self, lines: Str, pace: Pace, answer: fn(Duration) -> List<Cue>) -> Text {
  sim.set_max_delay(0ms)
  all_lines = "{lines}\n{@line}"
  idle = play(app(reading_time: 1ms * pace), all_lines, :preview, @sizes)
  start = idle.inputs.first()?.1 else (idle.resizes.first()?.1 else 0s)
  play(app(answer(start), reading_time: 1ms * pace), all_lines, :preview, @sizes).shown
}

// A redraw that's written all at once. Each stretch repeats what's on the screen for some pieces,
// and then counts up on it. A piece takes the tester `pace` to read.
data Redraw { stretches: Stretches, pace: Pace }
type Stretches = List<Pieces> where 1 <= it.size <= 4
type Pieces = Int where 0 <= it <= 30
type Pace = Int where 1 <= it <= 40

fn Redraw.cues(self, at: Duration) -> List<Cue> {
  var cues = List<Cue>()
  for index, length in @stretches {
    cues.grow_by(length, prints(at, "\rApp"))
    cues.push(prints(at, "\rApp{index + 1}"))
  }

  cues
}

fn Redraw.length(self) -> Duration { 1ms * @pace * @cues(0s).size }

// The quiet time and the timeout.

test "each change starts the quiet time again" {
  var settling = wait_on("")
  expect settling.progress(199ms) == :waiting and settling.progress(200ms) == :settled
  settling.see_frame(draw("8x2", "a"), [], 150ms)
  expect settling.progress(349ms) == :waiting and settling.progress(350ms) == :settled
}

test "the same picture, or a changeable cell, doesn't" {
  clock = [Region { rows: Band { first: -1 } }]
  var settling = wait_on("a\n12:00")
  settling.see_frame(draw("8x2", "a\n12:00"), clock, 100ms)
  settling.see_frame(draw("8x2", "a\n12:01"), clock, 190ms)
  expect settling.progress(200ms) == :settled and settling.screen == draw("8x2", "a\n12:01")
}

test "a screen that still moves at the timeout never settled" {
  var settling = wait_on("a |")
  settling.see_frame(draw("8x2", "a /"), [], 4900ms)
  expect settling.progress(4999ms) == :waiting and settling.progress(5s) == :restless
  expect settling.last_change.map(stretch => "{stretch.row}:{stretch.columns}") == ["1:3"]
}

test "a screen that keeps changing is never judged" {
  expect run_fake(each(:spinner, :flood), "8x2")
    == "restless([Stretch \{ row: 2, columns: 3 }]) after starting at 8x2"
}

test "changes in a changeable region don't keep a screen from settling" {
  expect run_fake(each(:spinner, :flood), "8x3", "changeable rows 2 columns 3").starts_with("App|")
}

test "no flaw keeps a wait going past its timeout" (flaw: Flaw) {
  start = Clock.monotonic()
  _ = run_fake(flaw, "20x2", "timeout 1s")
  expect Clock.monotonic() - start < 1100ms
}

test "time in which the tester was stalled isn't taken for stillness" (
  at: Delay,
  length: Delay,
  is_before_looking: Bool,
) {
  stall = Stall { at: 50ms * at, length: 50ms * length, is_before_looking }
  counting = List.filled_by(9, tick => prints(150ms * (tick + 1), "\rApp{tick + 1}"))
  expect play(app(counting, stall: stall), way: :preview).shown == "App9"
}

// Blank and half-drawn screens.

test "half a frame is never judged, and a working program is judged last" {
  var settling = wait_on("a")
  drawing = settling.updating(since: 0s)
  expect drawing.progress(1s) == :waiting and drawing.progress(5s) == :unfinished_frame
  expect settling.behind().progress(1s) == :waiting and settling.behind().progress(5s) == :settled
  settling.see_state(true, 200ms)
  expect settling.progress(1s) == :waiting and settling.progress(5s) == :settled
}

test "a frame that's open at the timeout gets its own time to end, unless the screen is moving" {
  var drawing = wait_on("a").updating(since: 4900ms)
  expect drawing.progress(9899ms) == :waiting and drawing.progress(9900ms) == :unfinished_frame
  drawing.see_frame(draw("8x2", "b"), [], 4850ms)
  expect drawing.progress(5s) == :restless
}

test "a blank screen or half a frame is never judged" {
  expect run_fake(:silent, "8x2") == "blank after starting at 8x2"
  expect run_fake(:sound, "8x2", "changeable rows 1..-1") == "blank after starting at 8x2"
  expect run_fake(:unfinished_frame, "8x2") == "unfinished_frame after starting at 8x2"
}

test "an update of a changeable cell that's open at the timeout is waited for" {
  lines = "wait Help\ntimeout 1s\nchangeable columns 4"
  opening = prints(980ms, "{begin_update}1")
  expect play(app([opening, prints(1010ms, end_update)]), lines).shown
    == "label_missing(\"Help\") after starting at 8x1"
  Played { shown, took, .. } = play(app([opening]), lines)
  expect shown == "unfinished_frame after starting at 8x1" and took < 2s
}

// Programs that are at work.

test "the quiet time starts again when work ends, even if the screen changed during it" {
  var settling = wait_on("a")
  expect not settling.needs_state(199ms) and settling.needs_state(200ms)
  settling.see_state(true, 200ms)
  settling.see_frame(draw("8x2", "b"), [], 350ms)
  expect settling.needs_state(400ms)
  settling.see_state(false, 400ms)
  expect not settling.needs_state(599ms) and settling.needs_state(600ms)
  expect settling.progress(599ms) == :waiting and settling.progress(600ms) == :settled
}

test "work that ends just before the timeout doesn't put the judgment off any longer" {
  var settling = wait_on("a")
  settling.see_state(true, 200ms)
  settling.see_state(false, 4900ms)
  expect settling.progress(4999ms) == :waiting and settling.progress(5s) == :settled
}

test "a slow program is waited for" {
  expect run_fake(:slow_start, "8x2", "press a") == "App a|    Quit"
  expect run_fake(:slow_redraw, "8x2 12x2") == "App|        Quit"
}

test "a program that works and then pauses briefly is judged on what it draws next" {
  drawing = prints(500ms + each(16ms, 50ms), "1")
  work = [Spell { from: 0s, until: 500ms }]
  expect play(app([drawing], work: work), way: each(:fresh, :preview)).shown == "App1"
}

test "each wait ends just when the rule says, however a program works, sleeps and draws" (
  routine: Routine,
  prompt: Prompt,
  quiet_steps: Steps,
  slack: Delay,
) {
  sim.set_max_delay(0ms)

  // These fall between the routine's steps, so looking every 5 ms can't change what comes first.
  quiet = 50ms * quiet_steps + 25ms
  timeout = quiet + 50ms * slack + 15ms
  lines = "quiet {quiet}\ntimeout {timeout}"
  start = if prompt == :start { 0s } else { play(app(), lines, :preview).took }
  (cues, work) = perform(routine, start)
  played = play(app(cues, work: work), "{lines}\n{prompt.line}", :preview, prompt.sizes)

  took = played.took - start
  (end, has_settled) = deserved_end(routine, quiet, timeout)
  expect end <= took <= end + 10ms
  drawn = cues.count(cue => cue.at < start + end)
  if has_settled {
    expect played.shown == if drawn == 0 { "App" } else { "App{drawn}" }
  } else {
    expect played.shown.starts_with("restless")
  }
}

test "time in which the tester was stalled isn't taken for rest after work" (
  at: Delay,
  length: Delay,
  is_before_looking: Bool,
) {
  stall = Stall { at: 250ms + 50ms * at, length: 50ms * length, is_before_looking }
  work = [Spell { from: 0s, until: 1s }]
  expect play(app([prints(1190ms, "1")], stall: stall, work: work), way: :preview).shown == "App1"
}

// Redraws, and other output that keeps coming.

test "output that doesn't pause has to leave the screen still for a whole timeout" {
  var settling = wait_on("a")
  settling.see_frame(draw("8x2", "b"), [], 3s)
  expect settling.behind().progress(7999ms) == :waiting
    and settling.behind().progress(8s) == :settled
  expect settling.progress(6s) == :settled
  settling.see_frame(draw("8x2", "c"), [], 6s)
  expect settling.behind().progress(6s) == :restless
}

test "output starts the quiet time again only until the tester has caught up with it" {
  var settling = wait_on("a")
  settling.see_output(100ms)
  settling.see_flow(may_have_more: false, 100ms)
  settling.see_output(250ms)
  settling.see_flow(may_have_more: false, 250ms)
  expect settling.progress(299ms) == :waiting and settling.progress(300ms) == :settled
}

test "a program that's still writing when the quiet time is up is asked about once it stops" {
  var settling = wait_on("a")
  settling.see_silence()
  settling.see_output(200ms)
  settling.see_flow(may_have_more: true, 200ms)
  expect not settling.needs_state(205ms) and settling.progress(205ms) == :waiting
  settling.see_silence()
  expect settling.needs_state(210ms) and settling.progress(210ms) == :waiting
  settling.see_silence()
  expect settling.progress(215ms) == :settled
}

test "a redraw that has no pause is judged whole, however slowly it's read" (
  redraw: Redraw,
  prompt: Prompt,
  quiet_steps: Steps,
) {
  lines = "quiet {50ms * quiet_steps}\ntimeout 10s"
  expect prompt.answered(lines, redraw.pace, start => redraw.cues(start + 1ms))
    == "App{redraw.stretches.size}"
}

// No stretch here is as long as the timeout, which would be like a still screen that's redrawn.
test "a redraw that outlasts the timeout is unsettled, and never judged partway" (
  redraw: Redraw,
  prompt: Prompt,
  quiet_steps: Steps,
) {
  timeout = 1ms * redraw.pace * 32 + 50ms * quiet_steps + 100ms
  lines = "quiet {50ms * quiet_steps}\ntimeout {timeout}"
  shown = prompt.answered(lines, redraw.pace, start => redraw.cues(start + 1ms))
  expect shown == "App{redraw.stretches.size}" or shown.starts_with("restless")
  if redraw.length() > timeout + 150ms { expect shown.starts_with("restless") }
}

test "a redraw whose pieces each take work is never judged partway either" (
  redraw: Redraw,
  quiet_steps: Steps,
) {
  sim.set_max_delay(0ms)
  timeout = 1ms * redraw.pace * 32 + 50ms * quiet_steps + 100ms
  var cues = redraw.cues(0s)
  for at, edit cue in cues { cue.at = 1ms * redraw.pace * (at + 1) }
  work = [Spell { from: 0s, until: redraw.length() }]
  shown =
    play(app(cues, work: work), "quiet {50ms * quiet_steps}\ntimeout {timeout}", :preview).shown
  expect shown == "App{redraw.stretches.size}" or shown.starts_with("restless")
  if redraw.length() > timeout + 150ms { expect shown.starts_with("restless") }
}

test "the time spent on a frame from before a resize isn't taken for stillness after it" (
  length: Pieces,
  pace: Pace,
) {
  shown = Prompt.resize.answered("", pace, start => {
    next_frame = start + 1ms * pace * length + 16ms
    List.filled(length, prints(start + 1ms, "\rApp")) + [prints(next_frame, "1")]
  })

  expect shown == "App1"
}

test "a still screen that's redrawn all the time is judged, by the timeout if it never pauses" {
  (gap, longest) = each((0ms, 5100ms), (2ms, 250ms), (16ms, 250ms))
  cues = List.filled_by(6000, at => prints(gap * at, "\rApp"))
  sim.set_max_delay(0ms)
  Played { shown, took, .. } = play(Playback(cues, reading_time: 1ms), way: :preview)
  expect shown == "App" and took < longest
}
