// A program that plays a recording in simulated time, whatever its keys and its window.
import tasks
import ./program { Heard, Program }
import ./window { Window }

// `at` counts from the program's start.
pub data Cue { at: Duration, heard: Heard }

pub fn prints(at: Duration, text: Str) -> Cue { Cue { at, heard: :output(copy text.bytes) } }

pub type Playback { cues: List<Cue>, start: MonotonicTime, is_busy: Bool }

// One that's busy never sleeps, as far as Linux can tell.
pub fn Playback.new(cues: [Cue], is_busy: Bool = false) -> Playback {
  Playback { cues: cues.sorted_by(cue => cue.at), start: Clock.monotonic(), is_busy }
}

pub Playback is Program {
  fn listen(edit self, patience: Duration) -> Program.listen {
    wait = if @cues.first() is some(cue) { @start + cue.at - Clock.monotonic() } else { forever }
    if tasks.sleep(wait.clamp(0s, patience)) is not :woke { return :ok(:interrupted) }
    :ok(if wait <= patience { @cues.remove(0).heard } else { Heard.silence })
  }

  fn send(self, _input: [u8]) {}

  fn resize(self, _window: Window) {}

  fn is_working(self) -> Program.is_working { :ok(@is_busy) }
}
