import ./helpers { size }

fn report_of(planned: Str, verdicts: [(Str, Verdict)]) -> Report {
  Report {
    planned: planned.words().map(size),
    tried: Map.of(verdicts, ((window, verdict)) => {
      (size(window), Tried { verdict, fresh: verdict, explanation: "  because\n" })
    }),
  }
}

test "the map has each verdict, and a dash for each size that wasn't tried" {
  report = report_of("40x10 80x10 40x24 80x24 132x43", [
    ("40x10", :failed),
    ("80x10", :unsettled),
    ("80x24", :passed),
    ("132x43", :passed),
  ])

  expect report.text() == """
    40x10 FAIL
      because

    80x10 UNSETTLED
      because

    rows \\ columns    40         80   132
                10  FAIL  UNSETTLED     -
                24     -       pass     -
                43     -          -  pass

    5 sizes: 2 passed, 1 failed, 1 never settled, 1 not tried. A size that's marked - or isn't shown wasn't tried.

    """
}

test "the printed map says pass under just the widths that passed" (verdicts: [Verdict?; 20]) {
  var report = Report { planned: [], tried: Map() }
  for at, verdict in verdicts {
    window = size("{at + 1}x5")
    report.planned.push(window)
    if verdict is some(given) {
      report.tried[window] = Tried { verdict: given, fresh: given, explanation: "" }
    }
  }

  map = report.map(window => report.mark(window))
  widths =
    map.lines().filter(line => line.starts_with("rows")).flat_map(line => line.words().list()[3..])
  marks = map.lines()
    .filter(line => line.trim().starts_with("5 "))
    .flat_map(line => line.words().list()[1..])
  expect widths.size == 20 and marks.size == 20
  for at, width in widths {
    expect width == "{at + 1}" and (marks[at] == "pass") == (verdicts[at] == :passed)
  }
}

// Reads printed maps as a person would, and returns the word at each width and height.
fn read_map(text: Str) -> Map<Text, Text> {
  var marks = Map<Text, Text>(), widths = List<Text>()
  for line in text.lines() {
    words: List<Text> = line.words().map(word => "{word}")
    if line.starts_with("rows") {
      widths = copy words[3..]
    } else if line.starts_with(" ") {
      expect words.size == widths.size + 1
      for at, width in widths { marks["{width}x{words[0]}"] = words[at + 1] }
    }
  }

  marks
}

// The first verdict is on every route, and the second on the fresh starts.
type Entry = unplanned | untried | tried(Verdict, Verdict)

test "both printed maps have each size's own verdict, or else a dash" (entries: [[Entry; 10]; 3]) {
  // The first size's verdicts bring out the second map.
  var report = Report { planned: [size("99x9")], tried: Map() }
  report.tried[size("99x9")] = Tried { verdict: :ended, fresh: :failed, explanation: "" }
  var expected = Map.of_pairs<Text, (Text, Text)>([("99x9", ("FAIL", "ENDED"))])
  for row, line in entries {
    for column, entry in line {
      window = size("{column + 1}x{row + 1}")
      if entry is not :unplanned { report.planned.push(window) }
      if entry is :tried(verdict, fresh) {
        report.tried[window] = Tried { verdict, fresh, explanation: "" }
        expected[window.text()] = (fresh.word, verdict.word)
      }
    }
  }

  (upper, lower) = report.text().cut_text("With resizing:\n")
  fresh_map = read_map(upper)
  final_map = read_map(lower else "")
  expect report.planned.all(window => final_map.has(window.text()))
  expect fresh_map.keys() == final_map.keys()
  for window, mark in final_map {
    expect (fresh_map[window], mark) == (expected.get(window) else ("-", "-"))
  }

  passes = final_map.count((_, mark) => mark == "pass")
  expect report.summary().starts_with("{report.planned.size} sizes: {passes} passed")
}

test "every verdict but a pass is explained" {
  verdict = each(Verdict.all)
  expect report_of("40x10", [("40x10", verdict)])
      .text()
      .starts_with("40x10 {verdict.word}\n  because\n")
    == (verdict != :passed)
}
