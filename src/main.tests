// These run the real main on a simulated machine, with a scripted child.
import exec { Script }
import server/scenarios { CommandResult, run_command, start_command, write_file }

with scenarios

const files: [(Str, [u8])] = [
  ("plan", "run app --fast\nsizes 10x2 20x2\nvisible 'Hello, world'"),
  ("typo", "run app\nsises 10x2 20x2"),
]

fn with_plans(scene: fn()) { scenarios.run(main, autostart: false, files: files, scene) }

// Runs a plan of two sizes, with any more `lines`, on a program that ignores resizing.
fn expect_report(
  app: Script,
  lines: Str,
  options: Str,
  exit_code: Int,
  report: Str,
  stderr: Str = "",
) {
  with_plans(() => {
    Exec.register("app", app)
    write_file("plan", "run app\nsizes 12x3 20x3\n{lines}")
    expect run_command("plan {options}") == CommandResult { exit_code, stdout: report, stderr }
  })
}

// Programs to test.

fn greeter() -> Script { Script { steps: [:stdout("Hello, world"), :sleep(1h)] } }

// Prints `first`, then each of `later` after a pause, and then waits.
fn printer(first: Str, pause: Duration = 0s, later: [Text] = []) -> Script {
  var app = Script { steps: [:stdout("\u{1b}[?1049h{first}")] }
  for output in later { app.steps.append([:sleep(pause), :stdout(output)]) }
  app.steps.push(:sleep(1h))
  app
}

// Shows `first`, and then each of the `later` screens once its key has come.
fn pages(first: Str, later: [(Str, Str)]) -> Script {
  var app = Script { steps: [:stdout("\u{1b}[?1049h{first}")] }
  for (key, screen) in later {
    app.steps.append([:read_until(key), :stdout("\u{1b}[2J\u{1b}[H{screen}")])
  }

  app.steps.push(:sleep(1h))
  app
}

fn blinker() -> Script {
  printer("Search: _", 530ms, List.filled_by(20, at => "\u{1b}[1;9H{[" ", "_"][at % 2]}"))
}

fn file_count() -> Script { printer("Files: ..", 500ms, ["\u{1b}[1;8H42"]) }

// Parts of what the tester prints.

const untried = "A size that's marked - or isn't shown wasn't tried."

const both_pass = """
  rows \\ columns    12    20
               3  pass  pass

  2 sizes: 2 passed. {untried}

  """

const one_left = "everysize: 1 of the sizes that never settled wasn't tried again alone, so check it with --jobs 1\n"
const two_left = "everysize: 2 of the sizes that never settled weren't tried again alone, so check them with --jobs 1\n"

// Verdicts, the map and the exit code.

test "the exit code says whether every size that was asked for passed" {
  with_plans(() => {
    Exec.register("app", greeter())
    expect run_command("plan").exit_code == 1
    result = run_command("plan --only 20x2")
    expect result.exit_code == 0
    expect result.stdout.contains("2   -  pass\n")
      and result.stdout.contains("1 passed, 1 not tried")
  })
}

test "a still screen with a resizing flaw fails" {
  expect_report(printer("Inbox\u{1b}[1;999Hx"), "", "--only 12x3", 1, """
    12x3 FAIL
      shrinking: 20x3 > 12x3
      rapid resizing: 20x3 > 16x3 > 20x3 > 16x3 > 20x3 > 12x3
        differs from a fresh start in 1 cell
        row 1, column 12
          fresh |Inbox      x|
           here |Inbox       |
                            ^

    rows \\ columns    12  20
                 3  FAIL   -

    2 sizes: 0 passed, 1 failed, 1 not tried. {untried}

    """)
}

test "a range includes its end, and a wide map is printed in parts" {
  with_plans(() => {
    Exec.register("app", printer("Files"))
    write_file("plan", "run app\ncolumns 10..47/5\nrows 2")
    expect run_command("plan --only 47x2") == CommandResult {
      stdout: """
        rows \\ columns  10  15  20  25  30  35  40  45
                     2   -   -   -   -   -   -   -   -

        rows \\ columns    47
                     2  pass

        9 sizes: 1 passed, 8 not tried. {untried}

        """,
    }
  })
}

test "a claim may apply only at sizes that --only leaves out" {
  expect_report(printer("Title"), "from 20x3 visible Help", "--only 12x3", 0, """
    rows \\ columns    12  20
                 3  pass   -

    2 sizes: 1 passed, 1 not tried. {untried}

    """)
}

test "someone at a terminal sees each verdict as it comes" {
  with_plans(() => {
    Exec.register("app", greeter())
    expect run_command("plan").stderr == ""
    process = start_command("plan", has_terminal: true)
    expect process.wait_for_exit(1m) == 1
    expect process.terminal_output().lines()[..2] == ["10x2 FAIL", "20x2 pass"]
  })
}

test "an interrupted run ends by its signal, and shows nothing as passing" {
  with_plans(() => {
    Exec.register("app", printer(""))
    process = start_command(each("plan", "plan --show 7x3"))
    scenarios.wait(1s)
    process.signal(:int)
    expect process.wait_for_exit(1m) == 130
    expect not process.stdout().contains(" pass\n")
  })
}

// Mistakes.

test "a mistake is reported with exit code 2, and nothing is run" {
  with_plans(() => {
    Exec.register("app", greeter())
    expect run_command("typo")
      == CommandResult { exit_code: 2, stderr: "everysize: typo:2: unknown keyword sises\n" }
    expect run_command("plan --only 9x9")
      == CommandResult { exit_code: 2, stderr: "everysize: 9x9 isn't one of the plan's sizes\n" }
    expect run_command("lost")
      == CommandResult { exit_code: 2, stderr: "everysize: lost: no such file or folder\n" }
    expect run_command("plan -j 0").exit_code == 2
    expect Exec.calls.is_empty()
  })
}

test "a claim that applies at none of the plan's sizes is a mistake, whatever is asked for" {
  with_plans(() => {
    Exec.register("app", printer("Title"))
    command = each("plan", "plan --only 20x3", "plan --show 200x9")
    write_file("plan", "run app\nsizes 12x3 20x3\nfrom 200x1 visible \"Help\"")
    expect run_command(command) == CommandResult {
      exit_code: 2,
      stderr: "everysize: plan:3: this claim is never checked, since none of the plan's sizes is at least 200x1\n",
    }

    // Routes pass through 20x5 and 30x9, but neither is tried.
    write_file("plan", "run app\nfrom 20x5 visible Title\nsizes 20x3 12x5\nvia 30x9")
    expect run_command(command) == CommandResult {
      exit_code: 2,
      stderr: "everysize: plan:2: this claim is never checked, since none of the plan's sizes is at least 20x5\n",
    }

    expect Exec.calls.is_empty()
  })
}

test "a mistake in a further screen is reported at its then line" {
  app = printer("Files")
  expect_report(
    app,
    "then Menu\nvisible Menu\nthen Export\npress x",
    "",
    2,
    "",
    "everysize: plan:3: this screen needs a press, type or wait line to reach it\n",
  )
  expect_report(
    app,
    "then Menu\npress m\nthen Menu\npress m",
    "",
    2,
    "",
    "everysize: plan:5: an earlier screen is named Menu too\n",
  )
}

test "shift with a sign is a mistake, since keyboards differ" {
  expect_report(
    printer("Keys"),
    "press down shift+/",
    "",
    2,
    "",
    "everysize: plan:3: shift+/ depends on the keyboard, so write the character itself, as in: press ?\n",
  )
}

test "a command that can't start is reported with exit code 2" {
  with_plans(() => {
    Exec.register("app", Script { runnable: false })
    expect run_command(each("plan", "plan --show 7x3"))
      == CommandResult { exit_code: 2, stderr: "everysize: app isn't a program\n" }
  })
}

// Showing screens.

test "a screen can be shown at any size" {
  with_plans(() => {
    Exec.register("app", greeter())
    expect run_command("plan --show 7x3")
      == CommandResult { stdout: "          1 |Hello, |\n          2 |world  |\n" }
  })
}

test "a screen is shown as soon as it seems settled" {
  expect_report(file_count(), "", "--show 12x3", 0, "          1 |Files: ..   |\n")
}

test "a screen that can't be shown is explained, with exit code 1" {
  expect_report(printer(""), "timeout 1s", "--show 12x3", 1, """
        the screen stayed blank, outside any changeable regions, after starting at 12x3

    """)
}

test "a synchronized update that never ends is explained" {
  expect_report(printer("Files\u{1b}[?2026h"), "timeout 1s", "--show 12x3", 1, """
        a synchronized update never ended after starting at 12x3
              1 |Files       |

    """)
}

test "updates that follow each other with no gap are shown as a finished frame" {
  frames =
    List.filled_by(150, at => "\u{1b}[HCount {at % 3 + 1}\u{1b}[?2026l\u{1b}[?2026h\u{1b}[2J")
  app = printer("\u{1b}[?2026h", 20ms, frames)
  lines = "timeout 1s\nchangeable rows 1 columns 7"
  expect_report(app, lines, "--show 12x3", 0, "          1 |Count ░     |\n")
}

test "every screen is shown in order, with its own regions" {
  lines =
    "then 'Page 2'\npress space\nchangeable rows 1 columns 1\nthen 'Page 4'\npress space space"
  app = pages("line 1.", [(" ", "line 4."), (" ", "line 7."), (" ", "line 10.")])
  expect_report(app, lines, "--show 12x3", 0, """
              1 |line 1.     |
    then Page 2
              1 |░ine 4.     |
    then Page 4
              1 |line 10.    |

    """)
}

test "showing stops at a screen that isn't reached" {
  lines = "then Menu\npress m\nwait Export\nthen Never\npress x"
  expect_report(pages("Files", [("m", "Menu")]), lines, "--show 12x3", 1, """
              1 |Files       |
    then Menu
        "Export" never appeared after pressing m at 12x3
              1 |Menu        |

    """)
}

// Keys.

test "a capital letter stays one after alt" {
  with_plans(() => {
    Exec.register("app", pages("Keys", [("\u{1b}?", "Done")]))
    write_file("plan", "run app\nsizes 30x1 32x1\npress alt+X alt+x shift+x ? alt+?")
    expect run_command("plan --show 4x1") == CommandResult { stdout: "          1 |Done|\n" }
    expect Exec.stdin_of(0) == "\u{1b}X\u{1b}xX?\u{1b}?"
  })
}

test "keys and text arrive as a terminal sends them, up to a label that never comes" {
  lines = """
    timeout 2s
    wait Ready
    type "a b"
    press shift+space ctrl+X shift+tab
    then Help
    press q
    wait Help
    """

  codes = "Ready\r\n61 20 62 20 18 1b 5b 5a"
  app = pages("Ready", [("a b \u{18}\u{1b}[Z", codes), ("q", "{codes} 71")])
  expect_report(app, lines, "--show 30x2", 1, """
              1 |Ready                         |
              2 |61 20 62 20 18 1b 5b 5a       |
    then Help
        "Help" never appeared after pressing q at 30x2
              1 |Ready                         |
              2 |61 20 62 20 18 1b 5b 5a 71    |

    """)
}

// Screens that blink or tick.

test "a blinking screen is unsettled, unless its cell is changeable" {
  app = blinker()
  expect_report(app, "changeable rows 1 columns 9", "--jobs 2", 0, both_pass)
  expect_report(
    app,
    "",
    "--jobs 2",
    1,
    """
      12x3 UNSETTLED
        fresh start
          the screen changed after it had seemed settled, so mark these cells changeable or raise quiet
          row 1, column 9
                  |Search:     |
                           ^

      20x3 UNSETTLED
        fresh start
          the screen changed after it had seemed settled, so mark these cells changeable or raise quiet
          row 1, column 9
                  |Search:             |
                           ^

      rows \\ columns         12         20
                   3  UNSETTLED  UNSETTLED

      2 sizes: 0 passed, 2 never settled. {untried}

      """,
    one_left,
  )
}

test "a counter that ticks every second is unsettled" {
  app = printer("Up 0s", 1s, List.filled_by(9, at => "\u{1b}[1;4H{at + 1}"))
  expect_report(app, "", "--only 20x3", 1, """
    20x3 UNSETTLED
      fresh start
        the screen changed after it had seemed settled, so mark these cells changeable or raise quiet
        row 1, column 4
                |Up 1s               |
                    ^

    rows \\ columns  12         20
                 3   -  UNSETTLED

    2 sizes: 0 passed, 1 never settled, 1 not tried. {untried}

    """)
}

test "one late change is unsettled, unless quiet is long enough for it" {
  expect_report(file_count(), "quiet 650ms\nvisible 42", "--jobs 2", 0, both_pass)
  expect_report(file_count(), "", "--only 12x3", 1, """
    12x3 UNSETTLED
      fresh start
        the screen changed after it had seemed settled, so mark these cells changeable or raise quiet
        row 1, columns 8-9
                |Files: 42   |
                        ^^

    rows \\ columns         12  20
                 3  UNSETTLED   -

    2 sizes: 0 passed, 1 never settled, 1 not tried. {untried}

    """)
}

test "a still screen passes, even with a timeout that's shorter than the watch" {
  expect_report(printer("Inbox"), "timeout 1s", "--jobs 2", 0, both_pass)
}

test "a program that ends just after it had seemed settled has ended" {
  app = Script { code: 3, steps: [:stdout("\u{1b}[?1049hInbox"), :sleep(900ms)] }
  expect_report(app, "quiet 100ms", "--only 12x3", 1, """
    12x3 ENDED
      fresh start
        the program exited with code 3 after starting at 12x3
              1 |Inbox       |

    rows \\ columns     12  20
                 3  ENDED   -

    2 sizes: 0 passed, 1 ended the program, 1 not tried. {untried}

    """)
}

test "a further screen that blinks is unsettled" {
  var app = printer("Search: _", 700ms, List.filled_by(9, at => "\u{1b}[1;9H{[" ", "_"][at % 2]}"))
  app.steps = [:stdout("\u{1b}[?1049hFiles\r"), :read_until("/")] + app.steps
  expect_report(app, "then Search\npress /", "--only 12x3", 1, """
    12x3 UNSETTLED
      then Search
        fresh start
          the screen changed after it had seemed settled, so mark these cells changeable or raise quiet
          row 1, column 9
                  |Search:     |
                           ^

    rows \\ columns         12  20
                 3  UNSETTLED   -

    2 sizes: 0 passed, 1 never settled, 1 not tried. {untried}

    """)
}

// Further screens.

test "a screen that only goes wrong after a resize is reported under its name" {
  app = pages("Files\u{1b}[2;999H\u{1b}7", [("?", "Files\u{1b}8?")])
  expect_report(app, "absent ?\nthen 'Help box'\npress ?\nvisible ?", "--only 20x3", 1, """
    20x3 FAIL
      then Help box
        growing: 12x3 > 20x3
        rapid resizing: 12x3 > 16x3 > 12x3 > 16x3 > 12x3 > 20x3
          differs from a fresh start in 2 cells
          row 2, columns 12, 20
            fresh |                   ?|
             here |           ?        |
                              ^       ^

    rows \\ columns  12    20
                 3   -  FAIL

    2 sizes: 0 passed, 1 failed, 1 not tried. {untried}

    """)
}

test "a broken claim doesn't end a run, but the program's ending does" {
  app = Script {
    code: 3,
    steps: [:stdout("\u{1b}[?1049hFiles"), :read_until("m"), :stdout("\rMenu "), :read_until("x")],
  }

  lines = """
    quiet 100ms
    visible Files
    then Menu
    press m
    absent Menu
    then Export
    press x
    then Never
    press m
    visible Nothing
    """

  expect_report(app, lines, "--only 20x3", 1, """
    20x3 ENDED
      then Menu
        fresh start
        growing: 12x3 > 20x3
        rapid resizing: 12x3 > 16x3 > 12x3 > 16x3 > 12x3 > 20x3
        second start
          absent Menu: it's on the screen
          row 1, columns 1-4
                  |Menu                |
                   ^^^^
      then Export
        fresh start
        growing: 12x3 > 20x3
        rapid resizing: 12x3 > 16x3 > 12x3 > 16x3 > 12x3 > 20x3
        second start
          the program exited with code 3 after pressing x at 20x3
                1 |Menu                |

    rows \\ columns  12     20
                 3   -  ENDED

    2 sizes: 0 passed, 1 ended the program, 1 not tried. {untried}

    """)
}

test "fresh starts may differ in one screen's region, but not there on the next" {
  aged =
    ["New", "Old"].map(age => pages("Files", [("a", "About\r\n{age}"), ("b", "Books\r\n{age}")]))
  with_plans(() => {
    Exec.register("app", aged[0])
    write_file(
      "plan",
      "run app\nsizes 12x3 20x3\nthen About\npress a\nchangeable rows 2\nthen Books\npress b",
    )
    process = start_command("plan --only 20x3")
    scenarios.wait(1s)
    Exec.register("app", aged[1])
    expect process.wait_for_exit(1m) == 1
    expect process.stdout() == """
      20x3 VARIES
        then Books
          second start
            differs from a fresh start in 3 cells
            row 2, columns 1-3
              fresh |New                 |
               here |Old                 |
                     ^^^
          Two fresh starts differ, so resizing wasn't compared. Mark those cells changeable.

      rows \\ columns  12      20
                   3   -  VARIES

      2 sizes: 0 passed, 1 varied between fresh starts, 1 not tried. {untried}

      """
  })
}

// Trying sizes again alone.

// Each of a size's four runs stays blank for its timeout of a second, so the first tries take 4 s.
fn start_blank_sizes(has_terminal: Bool = false) -> scenarios.HostProcess {
  Exec.register("app", printer(""))
  write_file("plan", "run app\nsizes 12x3 20x3\ntimeout 1s")
  start_command("plan --jobs 2", has_terminal: has_terminal)
}

test "sizes that weren't tried again alone are counted, if several ran at once" {
  with_plans(() => {
    Exec.register("app", blinker())
    write_file("plan", "run app\nsizes 12x3 16x3 20x3")
    in_turn = run_command("plan")
    expect in_turn.stderr == "" and in_turn.stdout.contains("3 sizes: 0 passed, 3 never settled.")
    expect run_command("plan --jobs 3") == CommandResult { ..in_turn, stderr: two_left }
    expect run_command("plan --jobs 3 --only 16x3").stderr == ""
  })
}

test "a new try decides the exit code, and someone at a terminal sees its verdict too" {
  with_plans(() => {
    process = start_blank_sizes(has_terminal: true)
    scenarios.wait(3900ms)
    Exec.register("app", printer("Inbox"))
    expect process.wait_for_exit(1m) == 0
    shown = process.terminal_output().lines()
    expect shown[..2].sorted() == ["12x3 UNSETTLED", "20x3 UNSETTLED"]
    expect shown[2..] == "20x3 pass\n12x3 pass\n{both_pass}".lines()
  })
}

test "a size that's tried again alone goes through every screen again" {
  with_plans(() => {
    Exec.register("app", pages("Files", [("m", "")]))
    write_file("plan", "run app\nsizes 12x3 20x3\ntimeout 1s\nthen Menu\npress m\nabsent Menu")
    process = start_command("plan --jobs 2")
    while Exec.calls.size < 8 { scenarios.wait(100ms) }
    Exec.register("app", pages("Files", [("m", "Menu")]))
    expect process.wait_for_exit(1m) == 1 and Exec.calls.size == 16
    expect process.stdout().count(" FAIL\n  then Menu\n") == 2
    expect not process.stdout().contains("blank") and process.stderr() == ""
  })
}

test "Ctrl-C before the new tries starts none, and the sizes that needed one are counted" {
  with_plans(() => {
    Exec.register("app", printer(""))
    write_file("plan", "run app\nsizes 12x3 16x3 20x3\ntimeout 1s")
    process = start_command("plan --jobs 2")
    scenarios.wait(6500ms)
    starts = Exec.calls.size
    process.signal(:int)
    expect process.wait_for_exit(1m) == 130 and Exec.calls.size == starts
    expect process.stdout().contains("3 sizes: 0 passed, 2 never settled, 1 not tried.")
    expect process.stderr() == two_left
  })
}

test "a size whose new try is interrupted keeps its first, and is counted" {
  with_plans(() => {
    process = start_blank_sizes()
    scenarios.wait(6s)
    process.signal(:int)
    expect process.wait_for_exit(1m) == 130
    expect process.stdout().contains("2 sizes: 0 passed, 2 never settled.")
    expect process.stderr() == two_left
  })
}

// `before` commands.

const two_resets = "before wipe 'my tasks'\nrun app\nsizes 12x3 20x3\ntimeout 1s\nbefore seed\n"

const overdue = "the command was still running at the before-timeout"

// The name of each command that was started, in order.
fn started() -> Text { Exec.calls.map(words => "{words[0]} ").join("") }

fn succeed_first(name: Str, times: Int) {
  for _ in 0..times { Exec.register_once(name, Script {}) }
}

// A command that takes some seconds, and exits with 0 unless it's killed first.
data Chore { seconds: Seconds, ignores_signals: Bool }
type Seconds = Int where 0 <= it <= 60

test "the before commands run in order before every start, and change nothing that's printed" {
  (options, starts) = each(("", 10), ("--only 20x3", 5), ("--show 7x3", 1))
  with_plans(() => {
    Exec.register("app", pages("Tasks", [("a", "Milk")]))
    Exec.register("wipe", Script { steps: [:stdout("Resetting\n")] })
    Exec.register("seed", Script { steps: [:sleep(1h), :stderr("Done\n")] })
    lines = "via 30x5\nthen Added\npress a\nbefore-timeout 2h"
    write_file("plan", two_resets + lines)
    result = run_command("plan {options}")
    expect result.exit_code == 0 and started() == "wipe seed app ".repeat(starts)
    expect Exec.calls[0] == ["wipe", "my tasks"]

    write_file("plan", "run app\nsizes 12x3 20x3\n{lines}")
    expect run_command("plan {options}") == result
  })
}

test "a before command that fails is reported at its line, with its last words" {
  (steps, ending): (List<exec.ScriptStep>, Str) = each(
    ([:stderr("opening the data\nno such table\n\n")], ": no such table"),
    ([:stderr("first\n"), :stdout("second")], ": second"),
    ([:stdout("first\n"), :stderr("second\r\n")], ": second"),
    ([:stdout("\u{1b}[31ma\rb\n")], `: \x1b[31ma\x0db`),
    ([:stdout(" \n\n")], ""),
    ([], ""),
  )

  with_plans(() => {
    Exec.register("wipe", Script { code: 3, steps })
    write_file("plan", two_resets)
    expect run_command(each("plan", "plan --show 7x3")) == CommandResult {
      exit_code: 2,
      stderr: "everysize: plan:1: the command exited with code 3{ending}\n",
    }

    expect started() == "wipe "
  })
}

test "a before command that can't start fails in the same way" {
  with_plans(() => {
    Exec.only_scripts = true
    Exec.register("wipe", Script {})
    write_file("plan", two_resets)
    expect run_command("plan --show 12x3") == CommandResult {
      exit_code: 2,
      stderr: "everysize: plan:5: can't run seed: no such file or folder\n",
    }

    Exec.register("seed", Script { runnable: false })
    expect run_command("plan")
      == CommandResult { exit_code: 2, stderr: "everysize: plan:5: seed isn't a program\n" }
    expect not started().contains("app")
  })
}

// A blank program is started four times at each size, and with two jobs, four more times alone.
test "each start has its own reset, and whichever one fails, there's no report" {
  (jobs, starts) = each((1, 8), (2, 12))
  good = each(0..=starts)
  with_plans(() => {
    Exec.register("app", printer(""))
    Exec.register("wipe", Script {})
    Exec.register("seed", Script { code: 1 })
    succeed_first("seed", good)
    write_file("plan", two_resets)
    result = run_command("plan --jobs {jobs}")
    if good == starts {
      expect result.exit_code == 1 and started().count("app") == starts
      expect started().ends_with("wipe seed app ".repeat(4))
    } else {
      stderr = "everysize: plan:5: the command exited with code 1\n"
      expect result == CommandResult { exit_code: 2, stderr } and started().count("app") <= good
      if jobs == 1 {
        expect started() == "wipe seed app ".repeat(good) + "wipe seed "
      }
    }
  })
}

test "a before command that fails stops the other jobs, in their resets or their runs" {
  with_plans(() => {
    Exec.register("app", printer(""))
    Exec.register_once("wipe", Script { steps: [:sleep(1h)] })
    Exec.register_once("wipe", Script {})
    Exec.register_once("wipe", Script { code: 3, steps: [:sleep(1s)] })
    write_file("plan", "run app\nsizes 12x3 16x3 20x3 24x3\nbefore wipe")
    process = start_command("plan --jobs 3")
    expect process.wait_for_exit(2s) == 2 and process.stdout() == ""
    expect process.stderr() == "everysize: plan:3: the command exited with code 3\n"
    expect started().count("wipe") == 3 and started().count("app") == 1
  })
}

test "Ctrl-C during a before command starts nothing more, and the finished sizes are reported" {
  with_plans(() => {
    Exec.register("app", printer("Tasks"))
    Exec.register("wipe", Script { steps: [:sleep(1h)], ignores_signals: each(false, true) })
    Exec.register("seed", Script {})
    succeed_first("wipe", 4)
    write_file("plan", two_resets)
    process = start_command("plan")
    scenarios.wait(20s)
    process.signal(:int)
    expect process.wait_for_exit(2s) == 130 and process.stderr() == ""
    expect process.stdout().contains("2 sizes: 1 passed, 1 not tried.")
    expect started() == "wipe seed app ".repeat(4) + "wipe "
  })
}

test "a before command that's still running after 30 seconds fails, with its last words" {
  with_plans(() => {
    Exec.register("wipe", Script { steps: [:stdout("waiting for a lock\n"), :sleep(1h)] })
    write_file("plan", two_resets)
    process = start_command("plan")
    expect process.wait_for_exit(31s) == 2 and process.stdout() == ""
    expect process.stderr() == "everysize: plan:1: {overdue}: waiting for a lock\n"
  })
}

test "each before command has the before-timeout from its own start, and a second to end" (
  chores: [Chore; 3],
  limit: Seconds?,
) {
  with_plans(() => {
    Exec.register("app", printer("Tasks"))
    var text = "run app\nsizes 12x3 20x3\n"
    for at, Chore { seconds, ignores_signals } in chores {
      Exec.register("chore{at}", Script { steps: [:sleep(1s * seconds + 250ms)], ignores_signals })
      text.add("before chore{at}\n")
    }

    if limit is some(seconds) { text.add("before-timeout {1s * seconds + 100ms}") }
    write_file("plan", text)
    start = Clock.monotonic()
    result = run_command("plan --show 12x3")
    late = chores.find_where(chore => chore.seconds >= (limit else 30))
    if late is some(at) {
      stderr = "everysize: plan:{at + 3}: {overdue}\n"
      expect result == CommandResult { exit_code: 2, stderr } and Exec.calls.size == at + 1
      seconds = chores[..at].sum(chore => chore.seconds) + (limit else 30)
      expect Clock.monotonic() - start < 1s * seconds + 2s
    } else {
      expect result.exit_code == 0 and started() == "chore0 chore1 chore2 app "
    }
  })
}
