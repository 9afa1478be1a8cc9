import ./helpers { size }

const head = "run app\nsizes 40x10 80x24\n"

fn sizes_of(lines: Str) -> Text {
  parse("run app\n{lines}").sizes.map(window => window.text()).join(" ")
}

fn complaint(text: Str) -> Text {
  _ = parse(text) catch e { return "{e.line else 0}: {e.message}" }
  "accepted"
}

test "every kind of line is read" {
  plan = parse("""
    # The settings dialog.
    run ./app --title "My notes"
    sizes 40x24 80x10
    via 200x50 20x5

    wait Ready
    press ctrl+x down  # Opens the menu.
    type ":set all"
    visible "Save as"
    from 60x1 aligned left Name Town
    centered Settings
    once OK
    absent Error
    changeable rows 1 columns -8..-1
    changeable rows -1
    quiet 50ms
    timeout 1m
    """)

  expect plan.command == ["./app", "--title", "My notes"]
  expect plan.bounds == Bounds { smallest: size("40x10"), largest: size("80x24") }
  scene = Scene {
    steps: [
      :wait_for("Ready"),
      :press(tui.Keystroke { key: :char('x'), mods: :ctrl }),
      :press(tui.Keystroke { key: :down }),
      :write(":set all"),
    ],
    claims: [
      Claim { line: 9, source: `visible "Save as"`, expectation: :visible("Save as") },
      Claim {
        line: 10,
        source: "from 60x1 aligned left Name Town",
        expectation: :aligned(:left, ["Name", "Town"]),
        from: size("60x1"),
      },
      Claim { line: 11, source: "centered Settings", expectation: :centered("Settings") },
      Claim { line: 12, source: "once OK", expectation: :once("OK") },
      Claim { line: 13, source: "absent Error", expectation: :absent("Error") },
    ],
    changeable: [
      Region { rows: Band { first: 1, last: 1 }, columns: Band { first: -8, last: -1 } },
      Region { rows: Band { first: -1, last: -1 } },
    ],
  }

  expect plan.script == Script {
    scenes: [scene],
    detours: [[size("200x50"), size("20x5")]],
    quiet: 50ms,
    timeout: 1m,
  }
}

test "keys, claims and regions belong to their screen, and other lines to the whole plan" {
  plan = parse("""
    once Files
    changeable rows 1
    then "Help box"
    changeable rows 2
    run app
    type ?
    visible Help
    quiet 50ms
    then Menu  # This has the first screen's region, but not the help box's.
    sizes 40x10 80x24
    via 20x5
    wait Menu
    timeout 1m
    """)

  (top, second) = (parse_region(["rows", "1"]), parse_region(["rows", "2"]))
  expect plan.command == ["app"] and plan.sizes == [size("40x10"), size("80x24")]
  expect plan.script == Script {
    scenes: [
      Scene {
        claims: [Claim { line: 1, source: "once Files", expectation: :once("Files") }],
        changeable: [top],
      },
      Scene {
        name: "Help box",
        steps: [:write("?")],
        claims: [Claim { line: 7, source: "visible Help", expectation: :visible("Help") }],
        changeable: [top, second],
      },
      Scene { name: "Menu", steps: [:wait_for("Menu")], changeable: [top] },
    ],
    detours: [[size("20x5")]],
    quiet: 50ms,
    timeout: 1m,
  }
}

test "before lines hold for the whole plan, in order, wherever they stand" {
  plan = parse("""
    before cp "two tasks" tasks  # Start from these.
    run app
    sizes 40x10 80x24
    then Added
    before sync
    press a
    before sync
    """)

  expect plan.resets == [
    Reset { line: 1, command: ["cp", "two tasks", "tasks"] },
    Reset { line: 5, command: ["sync"] },
    Reset { line: 7, command: ["sync"] },
  ]

  expect Plan { ..plan, resets: [] } == parse("{head}then Added\npress a")
}

test "the before-timeout holds for the whole plan, and may be shorter than quiet" {
  expect parse(head).reset_timeout == 30s
  plan = parse("{head}before-timeout 2m\nthen Added\npress a\nbefore-timeout 10ms")
  expect plan == Plan { ..parse("{head}then Added\npress a"), reset_timeout: 10ms }
}

test "a further screen needs one printable name of its own" {
  expect complaint("{head}{each("then", "then Help box", "then # Help")}\npress a")
    == "3: expected one name, in quotes if it has spaces"
  expect complaint("{head}then ''\npress a") == "3: a screen's name can't be empty"
  expect complaint("{head}then {each("'a\tb'", `$'a\nb'`, "\u{1b}[2J", "a\u{9b}")}\npress a")
    == "3: a screen's name can't have a tab or another control character"
  expect complaint("{head}then Menu\npress a\nthen menu\npress b\nthen 'Menu'\npress c")
    == "7: an earlier screen is named Menu too"
}

test "a further screen needs a key or a wait of its own" {
  rest =
    each("", "visible Menu", "changeable rows 1", "from 99x1 once OK", "then B\npress b", "then")
  expect complaint("{head}press a\nthen Menu\n{rest}")
    == "4: this screen needs a press, type or wait line to reach it"
  expect complaint("{head}then Menu\n{each("press a", "type a", "wait a")}") == "accepted"
  expect complaint("{head}then Menu\npres a") == "4: unknown keyword pres"
}

test "sizes are every width at every height, and any others, once each" {
  expect sizes_of("columns 80 40\nrows 24 10\nsizes 132x43 80x24")
    == "40x10 80x10 40x24 80x24 132x43"
  expect sizes_of("columns 79..81\nrows 5") == "79x5 80x5 81x5"
  expect sizes_of("columns 40..90/20\nrows 5") == "40x5 60x5 80x5 90x5"
}

test "a mistake names its line" {
  expect complaint("{head}visble OK") == "3: unknown keyword visble"
  expect complaint("{head}\nvisible Save as") == "4: expected one value, in quotes if it has spaces"
  expect complaint("{head}visible \"Save") == "3: a quote isn't closed"
  expect complaint("{head}press super+a") == "3: a terminal can't send super+a"
}

// Returns what a terminal sends for the key, or the plan's mistake.
fn sent_by(word: Str) -> Text {
  key = parse_key(word) catch e { return e.message }
  tui.Pane.new(1, 1, 0).encode_event(:key(key.key, key.mods), 0, 0).utf8_lossy()
}

test "a character is sent as it's written, and shift only goes with a letter from a to z" {
  alt = each("", "alt+", "Meta+")
  for char in List.filled_by(95, at => Char(u8(32 + at))) + "éÉß日\u{212a}".char_list() {
    prefix = if alt == "" { "" } else { "\u{1b}" }
    expect sent_by("{alt}{char}") == "{prefix}{char}"
    for word in ["{alt}shift+{char}", "SHIFT+{alt}{char}"] {
      if char is 'a'..='z' | 'A'..='Z' {
        expect sent_by(word) == prefix + "{char}".upper_ascii()
      } else {
        for written in [word, "ctrl+{word}", "cmd+{word}"] {
          expect sent_by(written).starts_with("{written} depends on the keyboard")
        }
      }
    }
  }
}

test "shift still goes with a named key, and a letter's case doesn't matter to ctrl" {
  expect sent_by("shift+space") == " " and sent_by("shift+tab") == "\u{1b}[Z"
  expect sent_by("alt+F1") == "\u{1b}[1;3P" and sent_by("alt+SPACE") == "\u{1b} "
  expect parse_key("ctrl+X") == parse_key("ctrl+x") and sent_by("ctrl+shift+x") == "\u{18}"
  expect parse_key("ctrl+alt+X") == parse_key("ctrl+alt+x")
}

test "a line that makes no sense is refused" {
  line = each(
    "run again",
    "before",
    "before # nothing",
    "before rm 'tasks",
    "from 60x1 before sync",
    "before-timeout",
    "before-timeout 0s",
    "before-timeout 30",
    "before-timeout 1m 30s",
    "press",
    "press entre",
    "columns 0",
    "columns 65536",
    "columns 9..5",
    "columns 5..wide",
    "rows 1..5/0",
    "rows 5/2",
    "sizes 80",
    "via big",
    "visible ''",
    "absent 'a\tb'",
    "aligned left One",
    "aligned up a b",
    "from 60x1",
    "from 60x1 press q",
    "changeable rows 0",
    "changeable rows 5..2",
    "changeable rows 1..end",
    "changeable clock",
    "quiet 0s",
    "timeout soon",
  )

  expect complaint(head + line).starts_with("3: ")
}

test "a plan that can't test anything is refused" {
  expect complaint("") == "0: it needs a run line, as in: run vim notes.txt"
  expect complaint("run app\nsizes 80x24 80x24").starts_with("0: it needs at least two sizes")
  expect complaint("{head}columns 40") == "0: columns and rows need each other"
  expect complaint("{head}quiet 5s") == "0: timeout has to be longer than quiet"
}

// Few values, so that a claim's size is often just at the edge of the plan's.
type Side = Int where 1 <= it <= 5

type Line =
  | sizes(Side, Side)
  | grid(Side, Side)
  | via(Side, Side)
  | from(Side, Side)
  | plain_claim
  | further_screen

test "a plan is refused just if a claim applies at none of its sizes, with that claim's line" (
  lines: List<Line>,
) {
  var text = "run app\nsizes 1x2 2x1\n", sizes: List<(Int, Int)> = [(1, 2), (2, 1)]
  var widths = List<Int>(), heights = List<Int>(), claims = List<(Int, Int, Int)>()
  for line in lines {
    match line {
      :sizes(width, height) => {
        text.add("sizes {width}x{height}\n")
        sizes.push((width, height))
      }
      :grid(width, height) => {
        text.add("columns {width}\nrows {height}\n")
        widths.push(width)
        heights.push(height)
      }
      :via(width, height) => text.add("via {width}x{height}\n")
      :from(width, height) => {
        text.add("from {width}x{height} visible OK\n")
        claims.push((text.count("\n"), width, height))
      }
      :plain_claim => text.add("once OK\n")
      :further_screen => text.add("then {text.size}\npress a\n")
    }
  }

  for width in widths { sizes.append(heights.map(height => (width, height))) }
  unchecked =
    claims.first_where(((_, width, height)) => sizes.all(each => each.0 < width or each.1 < height))
  if unchecked is some((number, _, _)) {
    expect complaint(text).starts_with("{number}: this claim is never checked")
  } else {
    expect complaint(text) == "accepted"
  }
}

test "the bounds hold every size" (sizes: List<Window>) {
  plan = parse(head + sizes.map(window => "sizes {window}\n").join(""))
  expect sizes.all(window => plan.sizes.has(window) and plan.bounds.has(window))
}

test "no text makes the reader panic" (text: Text) { _ = complaint(head + text) }
