// Decides when a screen has settled. Times count from the start, key or resize that came last.
import ./compare { Stretch, differences, look_alike, names_exactly }
import ./regions { Region }
import ./screen { Screen }

// All that one wait has seen. The `see_` methods take each look's findings, and `progress` decides.
pub type Settling {
  pub readonly quiet: Duration,
  pub readonly timeout: Duration,

  // This is the last finished frame, and `last_change` has the cells that changed last.
  pub readonly screen: Screen,
  pub readonly changed_at: Duration = 0s,
  pub readonly last_change: List<Stretch> = [],

  // This is set when the quiet time is up on a program that's at work, and stays set until a look
  // finds it idle. `worked_until` is the latest that such work can have ended.
  is_working: Bool = false,
  pub readonly worked_until: Duration = 0s,

  // The latest output came at `heard_at`. The tester has caught up once it has found a pause.
  flow: Flow = :paused,
  heard_at: Duration = 0s,
  has_caught_up: Bool = false,

  // The last look that found no synchronized update open was at `whole_at`.
  is_updating: Bool = false,
  whole_at: Duration = 0s,
}

// Whether the program's output has ended for now.
type Flow =
  | paused    // There's none left to read or to show.
  | coming    // More may be unshown, unread or about to be written, and may change the screen.
  | draining  // More is coming, and nothing else keeps the program from having rested.

pub fn Settling.new(take screen: Screen, quiet: Duration, timeout: Duration) -> Settling {
  Settling { quiet, timeout, screen }
}

// Work that begins and ends within the quiet time is never asked about. If it started that time
// again, a program that animates a changeable region would always be held until the timeout. Nor is
// it new work if the program has been writing ever since that time was up.
pub fn Settling.needs_state(self, now: Duration) -> Bool {
  spec is_time_up = now - @changed_at >= @quiet and now - @worked_until >= @quiet
  claim result == (@is_working or (is_time_up and @flow != :draining))

  @is_working or (@is_quiet_time_up(now) and @flow != :draining)
}

// Takes whether the program was using the processor or a disk, just before `now`.
pub fn Settling.see_state(edit self, is_working: Bool, now: Duration) {
  spec worked_until = if old @is_working or is_working {
    max(old @worked_until, now)
  } else {
    old @worked_until
  }

  claim identical(self, Settling { ..old self, is_working, worked_until })

  if @is_working or is_working { @worked_until = max(@worked_until, now) }
  @is_working = is_working
}

// Output that's under way as a wait begins may be a frame from before it. The program can only turn
// to its key or its new size once that's been read, so it counts as work.
pub fn Settling.see_output(edit self, now: Duration) {
  spec worked_until = if old @has_caught_up {
    old @worked_until
  } else {
    max(old @worked_until, now)
  }

  claim identical(self, Settling { ..old self, heard_at: now, worked_until })

  @heard_at = now
  if not @has_caught_up { @worked_until = max(@worked_until, now) }
}

// Output that draws the same cells again isn't a change, and nor is one in a changeable region.
pub fn Settling.see_frame(edit self, take screen: Screen, changeable: [Region], now: Duration) {
  require screen.window == @screen.window
  claim @screen == old screen
  claim @is_working == old @is_working and @worked_until == old @worked_until
  claim if look_alike(old @screen, @screen, changeable) {
    @changed_at == old @changed_at and @last_change == old @last_change
  } else {
    @changed_at == now and names_exactly(@last_change, old @screen, @screen, changeable)
  }

  changed = differences(@screen, screen, changeable)
  if not changed.is_empty() {
    @changed_at = now
    @last_change = changed
  }

  @screen = screen
}

// Takes whether more may follow the output that this look has read.
pub fn Settling.see_flow(edit self, may_have_more: Bool, now: Duration) {
  claim (@flow == :paused) == not may_have_more
  claim identical(self, Settling { ..old self, flow: @flow, has_caught_up: @has_caught_up })

  if not may_have_more {
    @pause()
  } else {
    @flow = if @seems_rested(now) { :draining } else { :coming }
  }
}

// A program isn't asked about as it drains, so it may have fallen silent because it's at work. That
// takes one more look to tell.
pub fn Settling.see_silence(edit self) {
  claim (@flow == :paused) == (old @flow != :draining)
  claim identical(self, Settling { ..old self, flow: @flow, has_caught_up: @has_caught_up })

  if @flow == :draining { @flow = :coming } else { @pause() }
}

fn Settling.pause(edit self) {
  @flow = :paused
  @has_caught_up = true
}

// Takes whether a synchronized update is open, which leaves `screen` out of date.
pub fn Settling.see_update(edit self, is_updating: Bool, now: Duration) {
  spec whole_at = if is_updating { old @whole_at } else { now }
  claim identical(self, Settling { ..old self, is_updating, whole_at })

  @is_updating = is_updating
  if not is_updating { @whole_at = now }
}

pub type Progress = waiting | settled | restless | unfinished_frame

pub fn Settling.progress(self, now: Duration) -> Progress {
  spec is_quiet = now - @changed_at >= @quiet
  spec has_rested = not @is_working and now - @worked_until >= @quiet and @flow == :paused
  spec has_lasted = now - @changed_at >= @timeout or now >= @timeout + @timeout
  spec is_silent = @flow == :paused and now - @heard_at >= @quiet
  spec is_overdue = now >= @timeout and (has_lasted or is_silent)
  claim (result == :settled) == (is_quiet and not @is_updating and (has_rested or is_overdue))
  claim (result == :restless) == (now >= @timeout and not is_quiet)
  claim if result == :unfinished_frame { now >= @timeout and is_quiet and @is_updating }
  claim if now >= @timeout and not (is_quiet and (@is_updating or not is_overdue)) {
    result != :waiting
  }

  claim if is_quiet and @is_updating {
    (result == :waiting)
      == (now < @timeout or (now < @whole_at + @timeout and now < @timeout + @timeout))
  }

  claim if now >= @timeout and now >= @timeout + @timeout { result != :waiting }

  if not @is_still(now) {
    if now >= @timeout { :restless } else { :waiting }
  } else if @is_updating {
    // A program that animates a changeable region may be partway through an update at the timeout.
    if @is_overtime_up(@whole_at, now) { :unfinished_frame } else { :waiting }
  } else {
    if @has_rested(now) or @is_overdue(now) { :settled } else { :waiting }
  }
}

// This is what shows that a redraw has ended.
fn Settling.has_rested(self, now: Duration) -> Bool { @seems_rested(now) and @flow == :paused }

// A still screen is judged at the timeout, since some programs poll for keys without ever sleeping.
// But output that doesn't pause may be a redraw whose changes are yet to come, so the screen has to
// stay still through a whole timeout of it.
fn Settling.is_overdue(self, now: Duration) -> Bool {
  is_writing = @flow != :paused or now - @heard_at < @quiet
  if is_writing { @is_overtime_up(@changed_at, now) } else { now >= @timeout }
}

// What's under way at the timeout gets a timeout of its own, which ends by twice the wait's.
fn Settling.is_overtime_up(self, since: Duration, now: Duration) -> Bool {
  now >= @timeout and now >= min(since, @timeout) + @timeout
}

// Only output that's still coming can then keep the program from having rested.
pub fn Settling.seems_rested(self, now: Duration) -> Bool {
  not @is_working and @is_quiet_time_up(now)
}

// The quiet time starts again at each change. It also does at the end of work that has outlasted
// it, since a program may sleep until its next frame before it draws what it has worked out.
fn Settling.is_quiet_time_up(self, now: Duration) -> Bool {
  @is_still(now) and now - @worked_until >= @quiet
}

fn Settling.is_still(self, now: Duration) -> Bool { now - @changed_at >= @quiet }
