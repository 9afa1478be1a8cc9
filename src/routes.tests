import ./helpers { size }

fn planned(target: Str, detours: [List<Window>] = []) -> List<Text> {
  bounds = Bounds { smallest: size("40x10"), largest: size("120x30") }
  routes_to(size(target), bounds, detours)
    .map(route => "{route.way.name} {route.windows.map(window => window.text()).join(" ")}")
}

test "a size in the middle is reached in every way" {
  expect planned("80x24", [[size("200x50"), size("20x5")]]) == [
    "fresh 80x24",
    "grow 40x10 80x10 80x24",
    "shrink 120x30 120x24 80x24",
    "rapid 120x30 80x20 40x10 120x30 40x30 120x10 80x20 120x30 40x10 80x24",
    "detour 200x50 20x5 80x24",
    "fresh_again 80x24",
  ]
}

test "nothing grows to the smallest size" {
  expect planned("40x10") == [
    "fresh 40x10",
    "shrink 120x30 120x10 40x10",
    "rapid 120x30 80x20 120x30 40x30 120x10 80x20 120x30 40x10",
    "fresh_again 40x10",
  ]
}

test "every step is a real change, in the right direction and within the bounds" {
  bounds = Bounds { smallest: size("2x2"), largest: size(each("2x3", "3x2", "4x4")) }
  target = Window { columns: each(2..=bounds.largest.columns), rows: each(2..=bounds.largest.rows) }
  for route in routes_to(target, bounds, []) {
    expect route.windows.all(window => bounds.has(window))
    for at in 1..route.windows.size {
      (before, after) = (route.windows[at - 1], route.windows[at])
      expect before != after and before != target
      if route.way == :grow { expect before.fits_in(after) }
      if route.way == :shrink { expect after.fits_in(before) }
    }
  }
}
