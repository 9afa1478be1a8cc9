// Decides when a screen has settled. Times count from the start, key or resize that came last.
import ./compare { Stretch, differences, look_alike, names_exactly }
import ./regions { Region }
import ./screen { Screen }

// `screen` is the last one that was seen, and `last_change` has the cells that changed last.
// `is_working` is set when the quiet time is up on a program that's at work, and stays set until a
// look finds it idle. `worked_until` is the latest that such work can have ended.
pub type Settling {
  pub readonly screen: Screen,
  pub readonly changed_at: Duration = 0s,
  pub readonly last_change: List<Stretch> = [],
  pub readonly is_working: Bool = false,
  pub readonly worked_until: Duration = 0s,
}

pub fn Settling.new(take screen: Screen) -> Settling { Settling { screen } }

// Output that draws the same cells again isn't a change, and nor is one in a changeable region.
pub fn Settling.see(edit self, take screen: Screen, changeable: [Region], now: Duration) {
  require screen.window == @screen.window
  claim @screen == old screen
  claim @is_working == old @is_working and @worked_until == old @worked_until
  claim if look_alike(old @screen, @screen, changeable) {
    @changed_at == old @changed_at and @last_change == old @last_change
  } else {
    @changed_at == now and names_exactly(@last_change, old @screen, @screen, changeable)
  }

  changed = differences(@screen, screen, changeable)
  if not changed.is_empty() {
    @changed_at = now
    @last_change = changed
  }

  @screen = screen
}

pub fn Settling.is_still(self, quiet: Duration, now: Duration) -> Bool {
  now - @changed_at >= quiet
}

// The quiet time starts again at each change. It also does at the end of work that has outlasted
// it, since a program may sleep until its next frame before it draws what it has worked out.
fn Settling.is_quiet_time_up(self, quiet: Duration, now: Duration) -> Bool {
  @is_still(quiet, now) and now - @worked_until >= quiet
}

// Only output that's still coming can then keep the program from having rested.
pub fn Settling.seems_rested(self, quiet: Duration, now: Duration) -> Bool {
  not @is_working and @is_quiet_time_up(quiet, now)
}

// Work that begins and ends within the quiet time is never asked about. If it started that time
// again, a program that animates a changeable region would always be held until the timeout.
pub fn Settling.needs_state(self, quiet: Duration, now: Duration) -> Bool {
  claim result == (@is_working or (now - @changed_at >= quiet and now - @worked_until >= quiet))

  @is_working or @is_quiet_time_up(quiet, now)
}

// Takes whether the program was using the processor or a disk, just before `now`.
pub fn Settling.see_state(edit self, is_working: Bool, now: Duration) {
  claim @is_working == is_working
  claim @worked_until
    == if old @is_working or is_working { max(old @worked_until, now) } else { old @worked_until }
  claim @screen == old @screen and @changed_at == old @changed_at

  if @is_working or is_working { @worked_until = max(@worked_until, now) }
  @is_working = is_working
}

// Output that's under way as a wait begins may be a frame from before it. The program can only turn
// to its key or its new size once that's been read, so it counts as work.
pub fn Settling.see_first_output(edit self, now: Duration) {
  claim identical(self, Settling { ..old self, worked_until: max(old @worked_until, now) })

  @worked_until = max(@worked_until, now)
}

// What's known about a program's output, apart from its screen.
pub data Activity {
  // It's partway through a frame, so the last screen that was seen is stale.
  drawing_since: Duration?,
  has_unshown: Bool,        // Some isn't on the screen yet, or is still coming, and may change it.
  heard_at: Duration = 0s,  // The latest came then.
}

pub type Progress = waiting | settled | never_settled

// A program that hasn't rested gets until the timeout to draw. A still screen is judged then, since
// some programs poll for keys without ever sleeping. One that animates a changeable region may be
// partway through a frame at just that moment, so a frame gets its own timeout to end. Output that
// doesn't pause may be a redraw whose changes are yet to come, so the screen has to stay still
// through a whole timeout of it.
pub fn Settling.progress(
  self,
  activity: Activity,
  quiet: Duration,
  timeout: Duration,
  now: Duration,
) -> Progress {
  spec is_quiet = now - @changed_at >= quiet
  spec is_drawing = activity.drawing_since is not none
  spec has_rested = not @is_working and now - @worked_until >= quiet and not activity.has_unshown
  spec has_lasted = now - @changed_at >= timeout or now >= timeout + timeout
  spec is_silent = not activity.has_unshown and now - activity.heard_at >= quiet
  spec is_overdue = now >= timeout and (has_lasted or is_silent)
  claim (result == :settled) == (is_quiet and not is_drawing and (has_rested or is_overdue))
  claim if result == :never_settled { now >= timeout and (not is_quiet or is_drawing) }
  claim if now >= timeout and not (is_quiet and (is_drawing or not is_overdue)) {
    result != :waiting
  }

  claim if is_quiet and activity.drawing_since is some(since) {
    (result == :waiting) == (now < timeout or (now < since + timeout and now < timeout + timeout))
  }

  claim if now >= timeout and now >= timeout + timeout { result != :waiting }

  is_late = now >= timeout
  may_draw = activity.has_unshown or not @seems_rested(quiet, now)
  is_writing = activity.has_unshown or now - activity.heard_at < quiet
  if not @is_still(quiet, now) {
    if is_late { :never_settled } else { :waiting }
  } else if activity.drawing_since is some(since) {
    if is_late and now >= min(since, timeout) + timeout { :never_settled } else { :waiting }
  } else if may_draw
      and (not is_late or (is_writing and now < min(@changed_at, timeout) + timeout)) {
    :waiting
  } else {
    :settled
  }
}
