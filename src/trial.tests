import sim
import tasks
import ./fake_app { Flaw }
import ./helpers { row_text }
import ./playback { Cue, Playback, Spell, Stall, prints }
import ./program { Interrupted }
import ./routes { Way }
import ./runs { Played, app, play, run_fake, run_plan, summary }

test "keys are sent in order, and then the window is resized" {
  expect run_fake(:sound, "20x2 12x3", "press a up\ntype xy") == "App a^[Axy||        Quit"
}

test "what a program doesn't erase stays on the screen" {
  expect run_fake(:never_clears, "8x2 12x3") == "App|    Quit|        Quit"
}

test "rapid resizing doesn't wait for the screen until the end" {
  expect run_fake(:drops_rapid_resizes, "8x2 9x2 12x2") == "App|        Quit"
  expect run_fake(:drops_rapid_resizes, "8x2 9x2 12x2", way: :rapid) == "App|     Quit"
}

test "a slow program is waited for" {
  expect run_fake(:slow_start, "8x2", "press a") == "App a|    Quit"
  expect run_fake(:slow_redraw, "8x2 12x2") == "App|        Quit"
}

test "a screen that keeps changing is never judged" {
  expect run_fake(each(:spinner, :flood), "8x2")
    == "restless([Stretch \{ row: 2, columns: 3 }]) after starting at 8x2"
}

test "changes in a changeable region don't keep a screen from settling" {
  expect run_fake(each(:spinner, :flood), "8x3", "changeable rows 2 columns 3").starts_with("App|")
}

test "a blank screen or half a frame is never judged" {
  expect run_fake(:silent, "8x2") == "blank after starting at 8x2"
  expect run_fake(:sound, "8x2", "changeable rows 1..-1") == "blank after starting at 8x2"
  expect run_fake(:unfinished_frame, "8x2") == "unfinished_frame after starting at 8x2"
}

test "waiting for a label gets a key past a moving screen" {
  expect run_fake(:spinner, "8x2", "press a").ends_with("after starting at 8x2")
  expect run_fake(:spinner, "8x2", "wait Quit\npress a").ends_with("after pressing a at 8x2")
  expect run_fake(:sound, "8x2", "wait Help") == "label_missing(\"Help\") after starting at 8x2"
}

test "a crash names the resize that caused it" {
  expect run_fake(:crashes_when_narrow, "20x5 10x5 20x5")
    == "ended(killed(11)) after resizing to 10x5"
}

test "no flaw keeps a wait going past its timeout" (flaw: Flaw) {
  start = Clock.monotonic()
  _ = run_fake(flaw, "20x2", "timeout 1s")
  expect Clock.monotonic() - start < 1100ms
}

const begin_update = "\u{1b}[?2026h"
const end_update = "\u{1b}[?2026l"
const changed_late = "changed_late([Stretch \{ row: 1, columns: 4 }]) after starting at 8x1"

test "a fresh start is watched until it has been still for 1.2 seconds in all" {
  lines = "quiet {each("200ms", "900ms")}\ntimeout {each("1100ms", "5s")}"
  expect play(app([prints(100ms, "\rB"), prints(1280ms, "\rBpp1")]), lines).shown == changed_late
  Played { shown, took, .. } = play(app([prints(100ms, "\rB"), prints(1350ms, "\rBpp1")]), lines)
  expect shown == "Bpp" and 1300ms <= took < 1350ms
}

test "a screen that has been still for that long already isn't watched" {
  expect play(app(), "quiet 2s").took == play(app(), "quiet 2s", :fresh_again).took
}

test "a program that works and then pauses briefly is judged on what it draws next" {
  drawing = prints(500ms + each(16ms, 50ms), "1")
  work = [Spell { from: 0s, until: 500ms }]
  expect play(app([drawing], work: work), way: each(:fresh, :preview)).shown == "App1"
}

test "no other start is watched" {
  Played { shown, took, .. } = play(app([prints(500ms, "1")]), way: each(:fresh_again, :preview))
  expect shown == "App" and took < 250ms
}

test "the first change counts, even if it's undone or more follow" {
  expect play(app([prints(500ms, "1"), prints(550ms, each("\rApp ", "23"))])).shown == changed_late
}

test "drawing the same screen again isn't a change, even after a clear" {
  expect play(app([prints(500ms, "\u{1b}[2J"), prints(502ms, "\rApp")])).shown == "App"
  update = [prints(500ms, "{begin_update}\u{1b}[2J"), prints(600ms, "\rApp{end_update}")]
  expect play(app(update)).shown == "App"
}

test "changeable cells are judged as they were before the watch" {
  expect play(app([prints(500ms, "1")]), "changeable columns 4").shown == "App"
}

test "a label is only missing from a screen that stays still" {
  lines = "wait Help\ntimeout 300ms"
  expect play(app(), lines).shown == "label_missing(\"Help\") after starting at 8x1"
  expect play(app([prints(1s, "1")]), lines).shown == changed_late
}

test "last words are part of an ending, but an earlier change isn't" {
  ending = Cue { at: 900ms, heard: :ended(:exited(1)) }
  expect play(app([prints(each(850ms, 899ms), "1"), ending])).shown
    == "ended(exited(1)) after starting at 8x1"
  expect play(app([prints(500ms, "1"), ending])).shown == changed_late
}

test "an update that's half drawn when the watch is up is waited for" {
  clearing = prints(1100ms, "{begin_update}\u{1b}[2J")
  expect play(app([clearing, prints(1300ms, "\rApp{end_update}")])).shown == "App"
  expect play(app([clearing, prints(1300ms, "\rApp1{end_update}")])).shown == changed_late
  Played { shown, took, .. } = play(app([clearing]), "timeout 1s")
  expect shown == "unfinished_frame after starting at 8x1" and took < 2250ms
}

test "an open update that has drawn nothing new doesn't hold up the watch" {
  Played { shown, took, .. } = play(app([prints(500ms, "{begin_update}\rApp")]))
  expect shown == "App" and took < 1250ms
}

test "blinking can't hide in updates that follow each other with no gap" {
  blinks = List.filled_by(20, at => {
    prints(500ms * (at + 1), "{begin_update}\rApp{["_", " "][at % 2]}{end_update}{begin_update}")
  })

  expect play(app(blinks)).shown == changed_late
}

test "a changeable cell may be redrawn in updates that follow each other with no gap" {
  ticks = List.filled_by(200, at => {
    prints(16ms * (at + 1), "{end_update}{begin_update}\u{1b}[1;4H{at % 10}")
  })

  expect play(app(ticks), "timeout 1s\nchangeable columns 4").shown.starts_with("App")
}

test "the update that follows a finished one is waited for, even on a screen that has been still" {
  cues = [
    prints(50ms, begin_update),
    prints(500ms, "{end_update}{begin_update}1"),
    prints(900ms, end_update),
  ]

  expect play(app(cues), way: :preview).shown == "App1"
}

test "a query within an update is answered, and last words there are kept" {
  cues = [
    prints(0s, "App{begin_update}\u{1b}[6n"),
    prints(50ms, "{end_update}{begin_update}Oops"),
    Cue { at: 51ms, heard: :ended(:exited(1)) },
  ]

  played = play(Playback(cues), way: :preview)
  expect played.outcomes is [:stopped(stop)] and row_text(stop.screen, 1) == "AppOops "
  expect played.inputs.map(input => input.0) == ["\u{1b}[1;4R"]
}

test "an update of a changeable cell that's open at the timeout is waited for" {
  lines = "wait Help\ntimeout 1s\nchangeable columns 4"
  opening = prints(980ms, "{begin_update}1")
  expect play(app([opening, prints(1010ms, end_update)]), lines).shown
    == "label_missing(\"Help\") after starting at 8x1"
  Played { shown, took, .. } = play(app([opening]), lines)
  expect shown == "unfinished_frame after starting at 8x1" and took < 2s
}

test "a program's query is answered" {
  played = play(Playback([prints(0s, "App\u{1b}[6n")]), way: :preview)
  expect played.inputs.map(input => input.0) == ["\u{1b}[1;4R"]
}

test "each key waits until the screen has been drawn and has been still for the quiet time" {
  recording = Playback([prints(1s, "App"), prints(1300ms, "1"), prints(1450ms, "2")])
  inputs = play(recording, each("press a b", "type a\ntype b"), :preview).inputs
  expect inputs.map(input => input.0) == ["a", "b"]
  expect 1200ms <= inputs[0].1 < 1250ms
  expect 1650ms <= inputs[1].1 < 1700ms
}

test "further screens are reached in order, after the resizing" {
  expect run_fake(:sound, "20x2 12x2", "press a\nthen B\npress b\nthen C\ntype cd", each(Way.all))
    == "App a|        Quit then App ab|        Quit then App abcd|        Quit"
}

test "a screen that isn't reached ends the run, and the earlier ones are kept" {
  expect run_fake(:sound, "9x2 8x2", "then B\npress b\nwait Help\nthen C\npress c")
    == "App|    Quit then label_missing(\"Help\") after pressing b at 8x2"
  expect run_fake(:crashes_when_narrow, "20x2 8x2", "then B\npress b")
    == "ended(killed(11)) after resizing to 8x2"
  expect run_fake(:sound, "8x2", "then B\npress b\nchangeable rows 1..2\nthen C\npress c")
    == "App|    Quit then blank after pressing b at 8x2"
}

test "a screen's own region holds from its first key, and until the next screen's" {
  lines = "timeout 1s\nthen A\npress a\nchangeable columns 4\nthen B\npress b"

  // The keys come at about 200 and 400 ms, and the fourth cell moves from 250 ms on.
  ticks = List.filled_by(30, at => prints(250ms + 100ms * at, "\rApp{at % 2}"))
  expect play(app(ticks[..3] + [prints(500ms, "\rDone")]), lines, :preview).shown
    == "App then App1 then Done"
  expect play(app(ticks), lines, :preview).shown
    == "App then App1 then restless([Stretch \{ row: 1, columns: 4 }]) after pressing b at 8x1"
  expect play(app(ticks), lines, :fresh).shown == changed_late
}

test "a screen that a resize has left blank gets the next one's keys" {
  cues = [prints(250ms, "\u{1b}[2J"), prints(500ms, "\rB")]
  expect play(app(cues), "then B\npress b", :shrink, "9x1 8x1").shown == " then B"
}

test "a fresh start is watched at every screen before the next one's keys, and no other run is" {
  sim.set_max_delay(0ms)
  way = each(Way.all)
  played = play(app(), "then A\npress a\nthen B\npress b", way)
  times = played.inputs.map(input => input.1) + [played.took]
  expect times.size == 3
  for at, time in times {
    least = (if way == :fresh { 1200ms } else { 200ms }) * (at + 1)
    expect least <= time < least + 50ms
  }
}

test "a change or an ending during a watch is that screen's" {
  lines = "then A\npress a\nthen B\npress b"
  expect play(app([prints(2s, "1")]), lines).shown
    == "App then changed_late([Stretch \{ row: 1, columns: 4 }]) after pressing a at 8x1"
  expect play(app([Cue { at: 2s, heard: :ended(:exited(1)) }]), lines).shown
    == "App then ended(exited(1)) after pressing a at 8x1"
}

type Resizes = Int where 1 <= it <= 8

test "further keys only come once the last resize has settled, however the program answers it" (
  way: Way,
  resizes: Resizes,
  routine: Routine,
) {
  sim.set_max_delay(0ms)
  lines = "quiet 225ms\ntimeout 990ms"
  sizes = List.filled_by(resizes + 1, at => "{8 + at}x1").join(" ")
  idle = play(app(), lines, way, sizes)
  resized_at = idle.resizes[resizes - 1].1

  (cues, work) = perform(routine, resized_at)
  played = play(app(cues, work: work), "{lines}\nthen A\npress a", way, sizes)
  expect played.resizes == idle.resizes

  (end, has_settled) = deserved_end(routine, 225ms, 990ms)
  expect played.inputs.all(input => has_settled and input.1 >= resized_at + end)
  if has_settled and way != :fresh { expect played.inputs.size == 1 }
}

// This counts in steps of 50 ms.
type Delay = Int where 0 <= it <= 30

test "time in which the tester was stalled isn't taken for stillness" (
  at: Delay,
  length: Delay,
  is_before_looking: Bool,
) {
  stall = Stall { at: 50ms * at, length: 50ms * length, is_before_looking }
  counting = List.filled_by(9, tick => prints(150ms * (tick + 1), "\rApp{tick + 1}"))
  expect play(app(counting, stall: stall), way: :preview).shown == "App9"
}

test "a change isn't missed because the tester was stalled until the watch was up" {
  stall = Stall { at: 1s, length: 500ms, is_before_looking: each(true, false) }
  expect play(app([prints(1100ms, "1")], stall: stall)).shown == changed_late
}

// A program works or sleeps for some steps of 50 ms, and may then count up on its screen.
data Stint { steps: Steps, is_work: Bool, then_draws: Bool }
type Steps = Int where 1 <= it <= 8
type Routine = List<Stint> where it.size <= 8

// Returns what a program prints and when it works, if it begins its routine at `start`.
fn perform(routine: Routine, start: Duration) -> (List<Cue>, List<Spell>) {
  var cues = List<Cue>(), work = List<Spell>(), at = start
  for stint in routine {
    until = at + 50ms * stint.steps
    if stint.is_work { work.push(Spell { from: at, until }) }
    if stint.then_draws { cues.push(prints(until, "\rApp{cues.size + 1}")) }
    at = until
  }

  (cues, work)
}

// A slow model of README.md's rule. Returns when the wait ends, and whether the screen has settled.
fn deserved_end(routine: Routine, quiet: Duration, timeout: Duration) -> (Duration, Bool) {
  (cues, work) = perform(routine, 0s)
  var now = 0s, changed_at = 0s, quiet_from = 0s, is_overrun = false
  while now < timeout {
    is_working = work.any(spell => spell.has(now))
    if cues.any(cue => cue.at == now) {
      changed_at = now
      quiet_from = now
    }

    if is_overrun and not is_working {
      is_overrun = false
      quiet_from = now
    }

    if now - quiet_from >= quiet {
      if not is_working { return (now, true) }
      is_overrun = true
    }

    now += 5ms
  }

  (timeout, timeout - changed_at >= quiet)
}

// What a wait comes after. The routine begins then.
table Prompt | line: Str | sizes: Str {
  start      | ""        | "8x1"
  key        | "press a" | "8x1"
  resize     | ""        | "9x1 8x1"
}

test "each wait ends just when the rule says, however a program works, sleeps and draws" (
  routine: Routine,
  prompt: Prompt,
  quiet_steps: Steps,
  slack: Delay,
) {
  sim.set_max_delay(0ms)

  // These fall between the routine's steps, so looking every 5 ms can't change what comes first.
  quiet = 50ms * quiet_steps + 25ms
  timeout = quiet + 50ms * slack + 15ms
  lines = "quiet {quiet}\ntimeout {timeout}"
  start = if prompt == :start { 0s } else { play(app(), lines, :preview).took }
  (cues, work) = perform(routine, start)
  played = play(app(cues, work: work), "{lines}\n{prompt.line}", :preview, prompt.sizes)

  took = played.took - start
  (end, has_settled) = deserved_end(routine, quiet, timeout)
  expect end <= took <= end + 10ms
  drawn = cues.count(cue => cue.at < start + end)
  if has_settled {
    expect played.shown == if drawn == 0 { "App" } else { "App{drawn}" }
  } else {
    expect played.shown.starts_with("restless")
  }
}

test "time in which the tester was stalled isn't taken for rest after work" (
  at: Delay,
  length: Delay,
  is_before_looking: Bool,
) {
  stall = Stall { at: 250ms + 50ms * at, length: 50ms * length, is_before_looking }
  work = [Spell { from: 0s, until: 1s }]
  expect play(app([prints(1190ms, "1")], stall: stall, work: work), way: :preview).shown == "App1"
}

// A redraw that's written all at once. Each stretch repeats what's on the screen for some pieces,
// and then counts up on it. A piece takes the tester `pace` to read.
data Redraw { stretches: Stretches, pace: Pace }
type Stretches = List<Pieces> where 1 <= it.size <= 4
type Pieces = Int where 0 <= it <= 30
type Pace = Int where 1 <= it <= 40

fn Redraw.cues(self, at: Duration) -> List<Cue> {
  var cues = List<Cue>()
  for index, length in @stretches {
    cues.grow_by(length, prints(at, "\rApp"))
    cues.push(prints(at, "\rApp{index + 1}"))
  }

  cues
}

fn Redraw.length(self) -> Duration { 1ms * @pace * @cues(0s).size }

// Returns the summary of a run whose program answers the prompt, given when that comes.
fn Prompt.answered(self, lines: Str, pace: Pace, answer: fn(Duration) -> List<Cue>) -> Text {
  sim.set_max_delay(0ms)
  all_lines = "{lines}\n{@line}"
  idle = play(app(reading_time: 1ms * pace), all_lines, :preview, @sizes)
  start = idle.inputs.first()?.1 else (idle.resizes.first()?.1 else 0s)
  play(app(answer(start), reading_time: 1ms * pace), all_lines, :preview, @sizes).shown
}

test "a redraw that has no pause is judged whole, however slowly it's read" (
  redraw: Redraw,
  prompt: Prompt,
  quiet_steps: Steps,
) {
  lines = "quiet {50ms * quiet_steps}\ntimeout 10s"
  expect prompt.answered(lines, redraw.pace, start => redraw.cues(start + 1ms))
    == "App{redraw.stretches.size}"
}

// No stretch here is as long as the timeout, which would be like a still screen that's redrawn.
test "a redraw that outlasts the timeout is unsettled, and never judged partway" (
  redraw: Redraw,
  prompt: Prompt,
  quiet_steps: Steps,
) {
  timeout = 1ms * redraw.pace * 32 + 50ms * quiet_steps + 100ms
  lines = "quiet {50ms * quiet_steps}\ntimeout {timeout}"
  shown = prompt.answered(lines, redraw.pace, start => redraw.cues(start + 1ms))
  expect shown == "App{redraw.stretches.size}" or shown.starts_with("restless")
  if redraw.length() > timeout + 150ms { expect shown.starts_with("restless") }
}

test "a redraw whose pieces each take work is never judged partway either" (
  redraw: Redraw,
  quiet_steps: Steps,
) {
  sim.set_max_delay(0ms)
  timeout = 1ms * redraw.pace * 32 + 50ms * quiet_steps + 100ms
  var cues = redraw.cues(0s)
  for at, edit cue in cues { cue.at = 1ms * redraw.pace * (at + 1) }
  work = [Spell { from: 0s, until: redraw.length() }]
  shown =
    play(app(cues, work: work), "quiet {50ms * quiet_steps}\ntimeout {timeout}", :preview).shown
  expect shown == "App{redraw.stretches.size}" or shown.starts_with("restless")
  if redraw.length() > timeout + 150ms { expect shown.starts_with("restless") }
}

test "the time spent on a frame from before a resize isn't taken for stillness after it" (
  length: Pieces,
  pace: Pace,
) {
  shown = Prompt.resize.answered("", pace, start => {
    next_frame = start + 1ms * pace * length + 16ms
    List.filled(length, prints(start + 1ms, "\rApp")) + [prints(next_frame, "1")]
  })

  expect shown == "App1"
}

test "a still screen that's redrawn all the time is judged, by the timeout if it never pauses" {
  (gap, longest) = each((0ms, 5100ms), (2ms, 250ms), (16ms, 250ms))
  cues = List.filled_by(6000, at => prints(gap * at, "\rApp"))
  sim.set_max_delay(0ms)
  Played { shown, took, .. } = play(Playback(cues, reading_time: 1ms), way: :preview)
  expect shown == "App" and took < longest
}

// Its output is always ready, so listening to it never waits. It ends after a while, in case the
// tester doesn't stop.
type Firehose { reads: Int = 0 }

Firehose is Program {
  fn listen(edit self, _patience: Duration) -> Program.listen {
    @reads += 1
    if @reads == 10 { _ = tasks.sleep(1s) }
    :ok(if @reads < 1000 { :output(copy "y".bytes) } else { :ended(:exited(0)) })
  }

  fn send(self, _input: [u8]) {}

  fn resize(self, _window: Window) {}

  fn is_working(self) -> Program.is_working { :ok(true) }

  fn has_unheard(self) -> Bool { true }
}

test "output that never pauses doesn't keep a run from being interrupted" {
  shown = tasks.limit_waits(500ms, () => with Program = Firehose {} {
    summary(run_plan("", :fresh, "8x1")) catch Interrupted(_) { "interrupted" }
  })

  expect shown == "interrupted"
}
