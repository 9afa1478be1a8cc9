import ./helpers { row_text }
import ./playback { Cue, Playback, begin_update, end_update, prints }
import ./runs { Pause, Settings, app, play, run_plan, summary, try_recording }

// A program that's always drawing. Each update wipes the screen and draws it again over 10 to
// 40 ms, and the next begins 0 to 8 ms after it ends, in the same piece of output if that's 0.
data Cadence { length: Length, gap: Gap }
type Length = Int where 10 <= it <= 40
type Gap = Int where 0 <= it <= 8

// The second row's third cell changes in every `period`th update.
fn always_drawing(cadence: Cadence, period: Int) -> List<Cue> {
  opening = "\u{1b}[?2026h\u{1b}[2J\u{1b}[HAp"
  var cues: List<Cue> = [prints(0s, "\u{1b}[?1049h{opening}")], at = 0s, count = 0
  while at < 15s {
    count += 1
    at += 1ms * cadence.length
    ending = "p\u{1b}[2;3H{count / period % 10}\u{1b}[?2026l"
    cues.append(
      if cadence.gap == 0 {
        [prints(at, ending + opening)]
      } else {
        [prints(at, ending), prints(at + 1ms * cadence.gap, opening)]
      }
    )

    at += 1ms * cadence.gap
  }

  cues
}

// Its output is always ready, so listening to it never waits. It ends after a while, in case the
// tester doesn't stop.
type Firehose { reads: Int = 0 }

Firehose is Program {
  fn listen(edit self, _patience: Duration) -> Program.listen {
    @reads += 1
    if @reads == 10 { _ = tasks.sleep(1s) }
    :ok(if @reads < 1000 { :output(copy "y".bytes) } else { :ended(:exited(0)) })
  }

  fn send(self, _input: [u8]) {}

  fn resize(self, _window: Window) {}

  fn is_working(self) -> Program.is_working { :ok(true) }

  fn has_unheard(self) -> Bool { true }
}

// Queries.

test "a program's query is answered" {
  played = play(Playback([prints(0s, "App\u{1b}[6n")]), way: :preview)
  expect played.inputs.map(input => input.0) == ["\u{1b}[1;4R"]
}

test "a query within an update is answered, and last words there are kept" {
  cues = [
    prints(0s, "App{begin_update}\u{1b}[6n"),
    prints(50ms, "{end_update}{begin_update}Oops"),
    Cue { at: 51ms, heard: :ended(:exited(1)) },
  ]

  played = play(Playback(cues), way: :preview)
  expect played.outcomes is [:stopped(stop)] and row_text(stop.screen, 1) == "AppOops "
  expect played.inputs.map(input => input.0) == ["\u{1b}[1;4R"]
}

// Output with no gaps.

test "a changeable cell may be redrawn in updates that follow each other with no gap" {
  ticks = List.filled_by(200, at => {
    prints(16ms * (at + 1), "{end_update}{begin_update}\u{1b}[1;4H{at % 10}")
  })

  expect play(app(ticks), "timeout 1s\nchangeable columns 4").shown.starts_with("App")
}

test "the update that follows a finished one is waited for, even on a screen that has been still" {
  cues = [
    prints(50ms, begin_update),
    prints(500ms, "{end_update}{begin_update}1"),
    prints(900ms, end_update),
  ]

  expect play(app(cues), way: :preview).shown == "App1"
}

test "a program that's always drawing is judged on its finished frames, however close they are" (
  cadence: Cadence,
  period: Pause,
  settings: Settings,
) {
  cues = always_drawing(cadence, period)
  lines = "changeable rows 2 columns 3\nonce App"
  expect try_recording(cues, settings, lines) == try_recording([prints(0s, "App")], settings, lines)
  expect try_recording(cues, settings).verdict == :unsettled
}

test "output that never pauses doesn't keep a run from being interrupted" {
  shown = tasks.limit_waits(500ms, () => with Program = Firehose {} {
    summary(run_plan("", :fresh, "8x1")) catch Interrupted(_) { "interrupted" }
  })

  expect shown == "interrupted"
}
