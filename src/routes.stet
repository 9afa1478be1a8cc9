// Plans the sequences of sizes by which a window arrives at the size that's being tested.
import ./window { Window }

pub table Way | description: Str | is_fresh: Bool {
  fresh       | "fresh start"    | true
  grow        | "growing"        | false
  shrink      | "shrinking"      | false
  rapid       | "rapid resizing" | false
  detour      | "planned route"  | false
  fresh_again | "second start"   | true
  preview     | "preview"        | true  // This is for --show, which judges nothing.
}

// The program starts in the first window, and is resized to each of the others in turn.
pub data Route { way: Way, windows: List<Window> } where not windows.is_empty()

pub fn Route.target(self) -> Window { @windows[@windows.size - 1] }

// The range of sizes that resizing may pass through.
pub data Bounds { smallest: Window, largest: Window }
  where smallest.fits_in(largest), smallest != largest

pub fn Bounds.has(self, window: Window) -> Bool {
  @smallest.fits_in(window) and window.fits_in(@largest)
}

pub spec fn is_between(window: Window, low: Window, high: Window) -> Bool {
  low.columns <= window.columns <= high.columns and low.rows <= window.rows <= high.rows
}

// Each step is a real resize, and the last window doesn't come any earlier.
spec fn keeps_moving(windows: [Window]) -> Bool {
  every at in 1..windows.size {
    windows[at - 1] != windows[at] and windows[at - 1] != windows[windows.size - 1]
  }
}

spec fn widens(from: Window, to: Window) -> Bool {
  from.columns < to.columns and from.rows == to.rows
}

spec fn heightens(from: Window, to: Window) -> Bool {
  from.columns == to.columns and from.rows < to.rows
}

// The window gets wider, or higher, or wider and then higher.
spec fn grows(windows: [Window]) -> Bool {
  match windows {
    [from, to] => widens(from, to) or heightens(from, to)
    [from, corner, to] => widens(from, corner) and heightens(corner, to)
    else => false
  }
}

// The window gets lower, or narrower, or lower and then narrower.
spec fn shrinks(windows: [Window]) -> Bool {
  match windows {
    [from, to] => heightens(to, from) or widens(to, from)
    [from, corner, to] => heightens(corner, from) and widens(to, corner)
    else => false
  }
}

// Whether a route does what its name in the report says.
spec fn is_true_to_its_way(route: Route, bounds: Bounds) -> Bool {
  windows = route.windows
  match route.way {
    :fresh | :fresh_again => windows.size == 1
    :grow => windows[0] == bounds.smallest and grows(windows)
    :shrink => windows[0] == bounds.largest and shrinks(windows)
    :rapid => windows.size >= 2
      and keeps_moving(windows)
      and windows.has(bounds.smallest)
      and windows.has(bounds.largest)
    :detour => true
    :preview => false
  }
}

// `detours` are the plan's own sequences. The second fresh start comes last, so that it also
// catches a screen that has changed with the time, or with what the other runs saved.
pub fn routes_to(target: Window, bounds: Bounds, detours: [List<Window>]) -> List<Route> {
  require bounds.has(target)
  claim every route in result { route.target() == target }
  claim result.size >= 3 and result[0].way == :fresh and result[0].windows == [target]
  claim result.any(route => route.way == :rapid and route.windows[0] != target)
  claim result.any(route => route.way == :grow) == (target != bounds.smallest)
  claim result.any(route => route.way == :shrink) == (target != bounds.largest)
  claim every route in result { is_true_to_its_way(route, bounds) }
  claim result[result.size - 1].way == :fresh_again

  // Only the first start is watched for blinking, so a second would double that time.
  claim every at in 1..result.size { result[at].way != :fresh }

  // The detours come just before the second start, and no other route leaves the plan's range.
  spec own = result.size - 1 - detours.size
  claim own >= 2 and every at, detour in detours {
    result[own + at].way == :detour and result[own + at].windows == detour + [target]
  }

  claim every route in result[..own] {
    every window in route.windows { is_between(window, bounds.smallest, bounds.largest) }
  }

  var routes: List<Route> = [Route { way: :fresh, windows: [target] }]

  // One side changes at a time, which catches a program that only watches the other. Growing ends
  // with the height, and shrinking with the width.
  if target != bounds.smallest {
    corner = Window { columns: target.columns, rows: bounds.smallest.rows }
    routes.push(Route { way: :grow, windows: by_corner(bounds.smallest, corner, target) })
  }

  if target != bounds.largest {
    corner = Window { columns: bounds.largest.columns, rows: target.rows }
    routes.push(Route { way: :shrink, windows: by_corner(bounds.largest, corner, target) })
  }

  routes.push(Route { way: :rapid, windows: burst(target, bounds) })
  routes.append(detours.map(detour => Route { way: :detour, windows: detour + [target] }))
  routes.push(Route { way: :fresh_again, windows: [target] })
  routes
}

fn by_corner(start: Window, corner: Window, target: Window) -> List<Window> {
  if corner == start or corner == target { [start, target] } else { [start, corner, target] }
}

// Swings between the extremes. The target only comes at the end: a program that saw it earlier and
// missed the rest would have no reason to draw again, and the verdict would depend on timing.
fn burst(target: Window, bounds: Bounds) -> List<Window> {
  require bounds.has(target)
  claim result.size >= 2 and result[0] != target and result[result.size - 1] == target
  claim keeps_moving(result) and result.has(bounds.smallest) and result.has(bounds.largest)
  claim every window in result { is_between(window, bounds.smallest, bounds.largest) }

  Bounds { smallest, largest } = bounds
  middle = Window {
    columns: (smallest.columns + largest.columns) / 2,
    rows: (smallest.rows + largest.rows) / 2,
  }

  narrow = Window { columns: smallest.columns, rows: largest.rows }
  flat = Window { columns: largest.columns, rows: smallest.rows }

  var windows: List<Window> = [if target == largest { smallest } else { largest }]
  for window in [middle, smallest, largest, narrow, flat, middle, largest, smallest] {
    if window != target and window != windows[windows.size - 1] { windows.push(window) }
  }

  windows + [target]
}
