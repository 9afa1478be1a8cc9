// A small full-screen program, with a choice of flaws, that runs in simulated time.
import tasks
import ./program { Heard, Program }
import ./window { Window }

pub type Flaw =
  | sound
  | never_clears
  | ignores_height
  | drops_rapid_resizes
  | crashes_when_narrow
  | spinner
  | flood
  | slow_start
  | slow_redraw
  | silent
  | unfinished_frame

// `queue` has the output that's still to come, in order, with the time that each piece is due.
pub type FakeApp {
  flaw: Flaw,
  window: Window,
  pub readonly input: Text = "",
  queue: List<(MonotonicTime, Text)> = [],
  resized_at: MonotonicTime? = none,
  ticks: Int = 0,
}

pub fn FakeApp.new(flaw: Flaw, window: Window) -> FakeApp {
  var app = FakeApp { flaw, window }
  app.print(0s, "\u{1b}[?1049h")
  if flaw != :silent {
    app.draw(if flaw == :slow_start { 2s } else { 0s })
  }

  if flaw == :unfinished_frame { app.print(2ms, "\u{1b}[?2026h") }
  app
}

fn FakeApp.print(edit self, delay: Duration, text: Str) {
  @queue.push((Clock.monotonic() + delay, text))
}

// The first row has a title and what was typed, and the last row ends in "Quit".
fn FakeApp.draw(edit self, delay: Duration) {
  if @flaw != :never_clears { @print(delay, "\u{1b}[2J") }
  footer = "\u{1b}[{@window.rows};{max(@window.columns - 3, 1)}HQuit"
  @print(delay + 1ms, "\u{1b}[HApp {@input}{footer}")
}

pub FakeApp is Program {
  fn listen(edit self, patience: Duration) -> Program.listen {
    if @flaw == :crashes_when_narrow and @window.columns < 15 { return :ok(:ended(:killed(11))) }
    if @queue.is_empty() and @flaw is :spinner | :flood {
      @ticks += 1
      @print(if @flaw == :flood { 1ms } else { 80ms }, "\u{1b}[2;3H{@ticks % 2}")
    }

    wait = if @queue.first() is some((due, _)) { due - Clock.monotonic() } else { forever }
    if tasks.sleep(wait.clamp(0s, patience)) is not :woke { return :ok(:interrupted) }
    :ok(if wait <= patience { :output(@queue.remove(0).1.into_bytes()) } else { Heard.silence })
  }

  fn send(edit self, input: [u8]) {
    @input.add(input.utf8_lossy().replace("\u{1b}", "^"))
    @draw(0s)
  }

  fn resize(edit self, window: Window) {
    is_too_soon = @resized_at is some(last) and Clock.monotonic() - last < 100ms
    @resized_at = Clock.monotonic()
    if @flaw == :drops_rapid_resizes and is_too_soon { return }
    if @flaw == :ignores_height and window.columns == @window.columns { return }
    @window = window
    @draw(if @flaw == :slow_redraw { 1s } else { 0s })
  }

  fn is_working(self) -> Program.is_working { :ok(@flaw == :slow_redraw and not @queue.is_empty()) }

  fn has_unheard(self) -> Bool {
    @queue.first() is some((due, _)) and due <= Clock.monotonic()
  }
}
