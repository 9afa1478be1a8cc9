// Decides when a screen has settled. Times count from the start, key or resize that came last.
import ./compare { Stretch, differences, look_alike, names_exactly }
import ./regions { Region }
import ./screen { Screen }

// `screen` is the last one that was seen, and `last_change` has the cells that changed last.
pub type Watch {
  pub readonly screen: Screen,
  pub readonly changed_at: Duration = 0s,
  pub readonly last_change: List<Stretch> = [],
}

pub fn Watch.new(take screen: Screen) -> Watch { Watch { screen } }

// Output that draws the same cells again isn't a change, and nor is one in a changeable region.
pub fn Watch.see(edit self, take screen: Screen, changeable: [Region], now: Duration) {
  require screen.window == @screen.window
  claim @screen == old screen
  claim if look_alike(old @screen, @screen, changeable) {
    @changed_at == old @changed_at and @last_change == old @last_change
  } else {
    @changed_at == now and names_exactly(@last_change, old @screen, @screen, changeable)
  }

  changed = differences(@screen, screen, changeable)
  if not changed.is_empty() {
    @changed_at = now
    @last_change = changed
  }

  @screen = screen
}

pub fn Watch.is_still(self, quiet: Duration, now: Duration) -> Bool { now - @changed_at >= quiet }

// What's known about a program, apart from its screen.
pub data Activity {
  // It's partway through a frame, so the last screen that was seen is stale.
  drawing_since: Duration?,
  is_working: Bool,  // It's using the processor or the disk, so it may be about to draw.
}

pub type Progress = waiting | settled | never_settled

// A program that's working gets until the timeout to draw. A still screen is judged then, since
// some programs poll for keys without ever sleeping. One that animates a changeable region may be
// partway through a frame at just that moment, so a frame gets its own timeout to end.
pub fn Watch.progress(
  self,
  activity: Activity,
  quiet: Duration,
  timeout: Duration,
  now: Duration,
) -> Progress {
  spec is_quiet = now - @changed_at >= quiet
  spec is_drawing = activity.drawing_since is not none
  claim (result == :settled)
    == (is_quiet and not is_drawing and (not activity.is_working or now >= timeout))
  claim if result == :never_settled { now >= timeout and (not is_quiet or is_drawing) }
  claim if now >= timeout and not (is_quiet and is_drawing) { result != :waiting }
  claim if is_quiet and activity.drawing_since is some(since) {
    (result == :waiting) == (now < timeout or (now < since + timeout and now < timeout + timeout))
  }

  claim if now >= timeout and now >= timeout + timeout { result != :waiting }

  is_late = now >= timeout
  if not @is_still(quiet, now) {
    if is_late { :never_settled } else { :waiting }
  } else if activity.drawing_since is some(since) {
    if is_late and now >= min(since, timeout) + timeout { :never_settled } else { :waiting }
  } else if activity.is_working and not is_late {
    :waiting
  } else {
    :settled
  }
}
