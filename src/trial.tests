import sim
import ./playback { Playback, prints }
import ./routes { Way }
import ./routines { Routine, deserved_end, perform }
import ./runs { app, changed_late, play, run_fake }

type Resizes = Int where 1 <= it <= 8

// Keys and labels.

test "keys are sent in order, and then the window is resized" {
  expect run_fake(:sound, "20x2 12x3", "press a up\ntype xy") == "App a^[Axy||        Quit"
}

test "each key waits until the screen has been drawn and has been still for the quiet time" {
  recording = Playback([prints(1s, "App"), prints(1300ms, "1"), prints(1450ms, "2")])
  inputs = play(recording, each("press a b", "type a\ntype b"), :preview).inputs
  expect inputs.map(input => input.0) == ["a", "b"]
  expect 1200ms <= inputs[0].1 < 1250ms
  expect 1650ms <= inputs[1].1 < 1700ms
}

test "waiting for a label gets a key past a moving screen" {
  expect run_fake(:spinner, "8x2", "press a").ends_with("after starting at 8x2")
  expect run_fake(:spinner, "8x2", "wait Quit\npress a").ends_with("after pressing a at 8x2")
  expect run_fake(:sound, "8x2", "wait Help") == "label_missing(\"Help\") after starting at 8x2"
}

// Resizing.

test "what a program doesn't erase stays on the screen" {
  expect run_fake(:never_clears, "8x2 12x3") == "App|    Quit|        Quit"
}

test "rapid resizing doesn't wait for the screen until the end" {
  expect run_fake(:drops_rapid_resizes, "8x2 9x2 12x2") == "App|        Quit"
  expect run_fake(:drops_rapid_resizes, "8x2 9x2 12x2", way: :rapid) == "App|     Quit"
}

test "a crash names the resize that caused it" {
  expect run_fake(:crashes_when_narrow, "20x5 10x5 20x5")
    == "ended(killed(11)) after resizing to 10x5"
}

// Further screens.

test "further screens are reached in order, after the resizing" {
  expect run_fake(:sound, "20x2 12x2", "press a\nthen B\npress b\nthen C\ntype cd", each(Way.all))
    == "App a|        Quit then App ab|        Quit then App abcd|        Quit"
}

test "a screen that isn't reached ends the run, and the earlier ones are kept" {
  expect run_fake(:sound, "9x2 8x2", "then B\npress b\nwait Help\nthen C\npress c")
    == "App|    Quit then label_missing(\"Help\") after pressing b at 8x2"
  expect run_fake(:crashes_when_narrow, "20x2 8x2", "then B\npress b")
    == "ended(killed(11)) after resizing to 8x2"
  expect run_fake(:sound, "8x2", "then B\npress b\nchangeable rows 1..2\nthen C\npress c")
    == "App|    Quit then blank after pressing b at 8x2"
}

test "a screen's own region holds from its first key, and until the next screen's" {
  lines = "timeout 1s\nthen A\npress a\nchangeable columns 4\nthen B\npress b"

  // The keys come at about 200 and 400 ms, and the fourth cell moves from 250 ms on.
  ticks = List.filled_by(30, at => prints(250ms + 100ms * at, "\rApp{at % 2}"))
  expect play(app(ticks[..3] + [prints(500ms, "\rDone")]), lines, :preview).shown
    == "App then App1 then Done"
  expect play(app(ticks), lines, :preview).shown
    == "App then App1 then restless([Stretch \{ row: 1, columns: 4 }]) after pressing b at 8x1"
  expect play(app(ticks), lines, :fresh).shown == changed_late
}

test "a screen that a resize has left blank gets the next one's keys" {
  cues = [prints(250ms, "\u{1b}[2J"), prints(500ms, "\rB")]
  expect play(app(cues), "then B\npress b", :shrink, "9x1 8x1").shown == " then B"
}

test "further keys only come once the last resize has settled, however the program answers it" (
  way: Way,
  resizes: Resizes,
  routine: Routine,
) {
  sim.set_max_delay(0ms)
  lines = "quiet 225ms\ntimeout 990ms"
  sizes = List.filled_by(resizes + 1, at => "{8 + at}x1").join(" ")
  idle = play(app(), lines, way, sizes)
  resized_at = idle.resizes[resizes - 1].1

  (cues, work) = perform(routine, resized_at)
  played = play(app(cues, work: work), "{lines}\nthen A\npress a", way, sizes)
  expect played.resizes == idle.resizes

  (end, has_settled) = deserved_end(routine, 225ms, 990ms)
  expect played.inputs.all(input => has_settled and input.1 >= resized_at + end)
  if has_settled and way != :fresh { expect played.inputs.size == 1 }
}
