// Decides when a screen has settled. Times count from the start, key or resize that came last.
import ./compare { Stretch, differences, differs_at }
import ./regions { Region }
import ./screen { Screen }

// `screen` is the last one that was seen, and `last_change` has the cells that changed last.
pub type Watch {
  pub readonly screen: Screen,
  pub readonly changed_at: Duration = 0s,
  pub readonly last_change: List<Stretch> = [],
}

pub fn Watch.new(take screen: Screen) -> Watch { Watch { screen } }

// Output that draws the same cells again isn't a change, and nor is one in a changeable region.
pub fn Watch.see(edit self, take screen: Screen, changeable: [Region], now: Duration) {
  require screen.window == @screen.window
  claim @screen == old screen
  claim every row: Int, column: Int {
    if differs_at(old @screen, @screen, changeable, row, column) { @changed_at == now }
  }

  claim @changed_at == old @changed_at
    or any row: Int, column: Int { differs_at(old @screen, @screen, changeable, row, column) }

  changed = differences(@screen, screen, changeable)
  if not changed.is_empty() {
    @changed_at = now
    @last_change = changed
  }

  @screen = screen
}

pub fn Watch.is_still(self, quiet: Duration, now: Duration) -> Bool { now - @changed_at >= quiet }

// What's known about a program, apart from its screen.
pub data Activity {
  is_drawing: Bool,  // It's partway through a frame, so the last screen that was seen is stale.
  is_working: Bool,  // It's using the processor or the disk, so it may be about to draw.
}

pub type Progress = waiting | settled | never_settled

// A program that's working gets until the timeout to draw. A still screen is judged then, since
// some programs poll for keys without ever sleeping.
pub fn Watch.progress(
  self,
  activity: Activity,
  quiet: Duration,
  timeout: Duration,
  now: Duration,
) -> Progress {
  claim if result == :settled { now - @changed_at >= quiet and not activity.is_drawing }
  claim if result == :settled and activity.is_working { now >= timeout }
  claim if result == :never_settled {
    now >= timeout and (now - @changed_at < quiet or activity.is_drawing)
  }

  claim if now >= timeout { result != :waiting }

  is_late = now >= timeout
  if activity.is_drawing or not @is_still(quiet, now) {
    if is_late { :never_settled } else { :waiting }
  } else if activity.is_working and not is_late {
    :waiting
  } else {
    :settled
  }
}
