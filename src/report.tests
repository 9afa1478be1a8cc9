import ./helpers { size }

fn report_of(planned: Str, verdicts: [(Str, Verdict)]) -> Report {
  Report {
    planned: planned.words().map(size),
    tried: Map.of(verdicts, ((window, verdict)) => {
      (size(window), Tried { verdict, fresh: verdict, explanation: "  because\n" })
    }),
  }
}

test "the map has each verdict, and a dash for each size that wasn't tried" {
  report = report_of("40x10 80x10 40x24 80x24 132x43", [
    ("40x10", :failed),
    ("80x10", :unsettled),
    ("80x24", :passed),
    ("132x43", :passed),
  ])

  expect report.text() == """
    40x10 FAIL
      because

    80x10 UNSETTLED
      because

    rows \\ columns    40         80   132
                10  FAIL  UNSETTLED     -
                24     -       pass     -
                43     -          -  pass

    5 sizes: 2 passed, 1 failed, 1 never settled, 1 not tried. A size that's marked - or isn't shown wasn't tried.

    """
}

test "the printed map says pass under just the widths that passed" (verdicts: [Verdict?; 20]) {
  var report = Report { planned: [], tried: Map() }
  for at, verdict in verdicts {
    window = size("{at + 1}x5")
    report.planned.push(window)
    if verdict is some(given) {
      report.tried[window] = Tried { verdict: given, fresh: given, explanation: "" }
    }
  }

  map = report.map(window => report.mark(window))
  widths =
    map.lines().filter(line => line.starts_with("rows")).flat_map(line => line.words().list()[3..])
  marks = map.lines()
    .filter(line => line.trim().starts_with("5 "))
    .flat_map(line => line.words().list()[1..])
  expect widths.size == 20 and marks.size == 20
  for at, width in widths {
    expect width == "{at + 1}" and (marks[at] == "pass") == (verdicts[at] == :passed)
  }
}
