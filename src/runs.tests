// Runs a plan on a fake program, in simulated time.
import ./fake_app { FakeApp, Flaw }
import ./helpers { size, text_of }
import ./plan
import ./playback { Cue, Playback, Spell, Stall, prints }
import ./program { Program }
import ./report { Tried }
import ./routes { Route, Way }
import ./survey
import ./trial { Outcome }
import ./window { Window }

// Takes the program that's in force through `sizes`. The plan's own sizes play no part in a run.
pub fn run_plan(lines: Str, way: Way, sizes: Str) -> List<Outcome> {
  script = plan.parse("run app\nsizes 1x1 2x2\n{lines}").script
  trial.run(script, Route { way, windows: sizes.words().map(size) })
}

// Returns each screen's rows, or why there's none to judge.
pub fn summary(outcomes: [Outcome]) -> Text {
  outcomes
    .map(result => match result {
      :settled(screen) => screen.lines.map(line => copy text_of(line).trim_end()).join("|")
      :stopped(stop) => "{stop.cause} after {stop.after}"
    })
    .join(" then ")
}

// This is the summary if the watch finds a change just after "App".
pub const changed_late = "changed_late([Stretch \{ row: 1, columns: 4 }]) after starting at 8x1"

// Returns the summary of a run of the program that answers its keys and its window.
pub fn run_fake(flaw: Flaw, sizes: Str, lines: Str = "", way: Way = :detour) -> Text {
  with Program = FakeApp(flaw, size(sizes.cut(' ').0)) { summary(run_plan(lines, way, sizes)) }
}

// A recording that prints "App" at once, and then `cues`.
pub fn app(
  cues: [Cue] = [],
  stall: Stall? = none,
  work: [Spell] = [],
  reading_time: Duration = 0s,
) -> Playback {
  Playback([prints(0s, "App")] + cues, stall: stall, work: work, reading_time: reading_time)
}

// `shown` is the summary of the outcomes. `inputs` and `resizes` are the Playback's.
pub data Played {
  outcomes: List<Outcome>,
  shown: Text,
  took: Duration,
  inputs: List<(Text, Duration)>,
  resizes: List<(Window, Duration)>,
}

pub fn play(
  take recording: Playback,
  lines: Str = "",
  way: Way = :fresh,
  sizes: Str = "8x1",
) -> Played {
  var playback = recording
  start = Clock.monotonic()
  outcomes = with Program = edit playback { run_plan(lines, way, sizes) }
  Played {
    outcomes,
    shown: summary(outcomes),
    took: Clock.monotonic() - start,
    inputs: playback.inputs,
    resizes: playback.resizes,
  }
}

// These count in steps of 50 ms.
pub type Pause = Int where 1 <= it <= 20
pub type Quiet = Int where 1 <= it <= 30
pub type Timeout = Int where 1 <= it <= 40

// What a plan may ask for, rightly or not.
pub table Request | line: Str {
  nothing         | ""
  key             | "press a"
  label           | "wait App"
  label_and_key   | "wait App\npress a"
  absent_label    | "wait Help"
  broken_claim    | "visible Help"
}

pub data Settings { request: Request, quiet: Quiet, slack: Timeout, is_busy: Bool }

pub fn Settings.lines(self) -> Text {
  "{@request.line}\nquiet {50 * @quiet}ms\ntimeout {50 * (@quiet + @slack)}ms"
}

// Tries a recording on every route to 8x2, by way of 6x2.
pub fn try_recording(cues: [Cue], settings: Settings, lines: Str = "") -> Tried {
  parsed = plan.parse("run app\nsizes 6x2 8x2\n{settings.lines()}\n{lines}")
  report = survey.run(parsed, [size("8x2")], jobs: 1, shows_progress: false, route => {
    with Program = Playback(cues, settings.is_busy) { trial.run(parsed.script, route) }
  })

  report.tried[size("8x2")]
}
