// Shows a program's output on a pane, a frame at a time.
import tasks
import extra/tui
import ./program { Ending, Interrupted, Program }
import ./screen { Screen }
import ./window { Window }

// Output with shorter gaps than this is one frame, so a clear and a redraw aren't two changes.
const frame_gap = 5ms

// Output that goes on for longer is looked at after every read, or nothing would be seen to move.
const longest_frame = 30ms

// Two bytes can cost a pass over the screen, so output goes to the pane in pieces, and what's left
// after `longest_push` waits. Ordinary output never takes that long.
const piece_bytes = 256
const longest_push = 100ms

// A synchronized update is drawn between these.
const begin_sync = "\u{1b}[?2026h"
const end_sync = "\u{1b}[?2026l"

// Whatever reads output fails with this once the program's last words are on the pane.
pub data Ended { ending: Ending }

// `frame_start` is when the latest unbroken output began, and is none during a pause.
// `unshown` is the rest of a flood, or an update that has just begun. That's kept off the pane
// until the frame before it has been seen, or updates with no gap between them would never be seen
// whole.
pub type Display {
  pub readonly pane: tui.Pane,
  frame_start: MonotonicTime? = none,
  unshown: List<u8> = [],
}

pub fn Display.new(window: Window) -> Display {
  // With no scrollback, a window that grows has nothing to bring back from above.
  var pane = tui.Pane.new(window.columns, window.rows, max_scrollback_lines: 0)
  pane.set_colors(foreground: (229, 229, 229), background: (0, 0, 0))
  Display { pane }
}

pub fn Display.window(self) -> Window { Window { columns: @pane.columns, rows: @pane.rows } }

pub fn Display.screen(self) -> Screen { Screen.of(@pane) }

// Whether a synchronized update is open, so that the screen may be half drawn.
pub fn Display.is_updating(self) -> Bool { @pane.is_updating() }

// Output that has been read was meant for the old size, so it's shown first.
pub fn Display.resize(edit self, window: Window) {
  @show(@unshown.size)
  @pane.resize(window.columns, window.rows)
}

// The next output counts as a new frame, even if there's no pause before it.
pub fn Display.end_frame(edit self) {
  claim identical(@pane, old @pane)

  @frame_start = none
}

pub fn Display.read_for(edit self, length: Duration) {
  start = Clock.monotonic()
  while Clock.monotonic() - start < length { _ = @listen() }
}

// Reads output up to the next pause, and returns false if there wasn't any.
pub fn Display.read_frame(edit self) -> Bool {
  claim if succeeds { result or identical(@pane, old @pane) }

  had_unshown = not @unshown.is_empty()
  if had_unshown { @show(@unshown.size) }
  if not @unshown.is_empty() { return true }
  if not @listen() { return had_unshown }
  while @frame_start is some(start) and Clock.monotonic() - start < longest_frame { _ = @listen() }
  true
}

// Whether the output that has just been read may not be all. A program that seemed asleep before it
// may only have been waiting for room to write, so a look that can end the wait is made again. It
// has really paused if it's asleep, and after that there's nothing to read.
pub fn Display.may_have_more(self, is_deciding: Bool) -> Bool {
  not @unshown.is_empty()
    or (is_deciding and Program.is_working() is not :ok(false))
    or Program.has_unheard()
}

// Shows the program's next output on the pane, and returns false if there wasn't any.
fn Display.listen(edit self) -> Bool {
  :ok(heard) = Program.listen(frame_gap) else fail Interrupted {}
  match heard {
    :output(bytes) => {
      if @frame_start is none { @frame_start = Clock.monotonic() }
      @unshown.extend(bytes)
      @show(before_open_update(@unshown))
      true
    }
    :silence => {
      @frame_start = none
      false
    }
    :ended(ending) => {
      @show(@unshown.size)
      fail Ended { ending }
    }
    :interrupted => fail Interrupted {}
  }
}

// Moves the first `count` of the unshown bytes to the pane, or as many as there's time for.
fn Display.show(edit self, count: Int) {
  start = Clock.monotonic()
  var shown = 0
  while shown < count and Clock.monotonic() - start < longest_push {
    end = min(shown + piece_bytes, count)
    replies = @pane.push(@unshown[shown..end])
    if not replies.is_empty() { Program.send(replies) }
    shown = end
  }

  @unshown.remove_range(0, shown)
  if not tasks.yield_now() { fail Interrupted {} }
}

// Returns how many of the bytes come before an update that they begin and don't end.
fn before_open_update(bytes: [u8]) -> Int {
  for at in reverse 0..bytes.size {
    if bytes[at..].starts_with(end_sync) { break }
    if bytes[at..].starts_with(begin_sync) { return at }
  }

  bytes.size
}
