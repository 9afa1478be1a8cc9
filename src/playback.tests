// A program that plays a recording in simulated time, whatever its keys and its window.
import tasks
import ./program { Heard, Program }
import ./window { Window }

// A synchronized update is drawn between these.
pub const begin_update = "\u{1b}[?2026h"
pub const end_update = "\u{1b}[?2026l"

// `at` counts from the program's start.
pub data Cue { at: Duration, heard: Heard }

pub fn prints(at: Duration, text: Str) -> Cue { Cue { at, heard: :output(copy text.bytes) } }

// The tester is kept from running for a while, just before or just after it looks for output.
pub data Stall { at: Duration, length: Duration, is_before_looking: Bool }

// The program is at work from one time until just before another.
pub data Spell { from: Duration, until: Duration }

pub fn Spell.has(self, at: Duration) -> Bool { @from <= at < @until }

// `inputs` and `resizes` have what was done to the program, and when. Each cue takes the tester
// `reading_time`, and a program whose cues are waiting to be read sleeps, as a real one does.
pub type Playback {
  cues: List<Cue>,
  start: MonotonicTime,
  is_busy: Bool,
  stall: Stall?,
  work: List<Spell>,
  reading_time: Duration,
  pub readonly inputs: List<(Text, Duration)> = [],
  pub readonly resizes: List<(Window, Duration)> = [],
}

// One that's busy never sleeps, as far as Linux can tell.
pub fn Playback.new(
  cues: [Cue],
  is_busy: Bool = false,
  stall: Stall? = none,
  work: [Spell] = [],
  reading_time: Duration = 0s,
) -> Playback {
  Playback {
    cues: cues.sorted_by(cue => cue.at),
    start: Clock.monotonic(),
    is_busy,
    stall,
    work,
    reading_time,
  }
}

fn Playback.stall_if_due(edit self, is_before_looking: Bool) {
  stall = @stall else return
  if stall.is_before_looking == is_before_looking and Clock.monotonic() - @start >= stall.at {
    _ = tasks.sleep(stall.length)
    @stall = none
  }
}

pub Playback is Program {
  fn listen(edit self, patience: Duration) -> Program.listen {
    @stall_if_due(is_before_looking: true)
    wait = if @cues.first() is some(cue) { @start + cue.at - Clock.monotonic() } else { forever }
    if tasks.sleep(wait.clamp(0s, patience)) is not :woke { return :ok(:interrupted) }
    @stall_if_due(is_before_looking: false)
    if wait > patience { return :ok(:silence) }
    if @reading_time > 0s { _ = tasks.sleep(@reading_time) }
    :ok(@cues.remove(0).heard)
  }

  fn send(edit self, input: [u8]) {
    @inputs.push((input.utf8_lossy(), Clock.monotonic() - @start))
  }

  fn resize(edit self, window: Window) { @resizes.push((window, Clock.monotonic() - @start)) }

  fn is_working(self) -> Program.is_working {
    :ok(@is_busy or @work.any(spell => spell.has(Clock.monotonic() - @start)))
  }

  fn has_unheard(self) -> Bool {
    @cues.first() is some(Cue { at, heard: :output(_) }) and @start + at <= Clock.monotonic()
  }
}
