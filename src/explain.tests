import ./helpers { draw, size }
import ./judge { Run }
import ./plan
import ./routes { Way }
import ./regions { Band }
import ./trial { Outcome }
import ./window { Window }

fn run(way: Way, outcome: Outcome) -> Run {
  windows: List<Window> = if way.is_fresh { [size("10x3")] } else { [size("5x2"), size("10x3")] }
  Run { route: Route { way, windows }, outcome }
}

fn shows(way: Way, output: Str) -> Run { run(way, :settled(draw("10x3", output))) }

fn explained(runs: [Run], lines: Str = "") -> Text {
  script = plan.parse("run app\nsizes 1x1 10x3\n{lines}").script
  findings(judge.findings(runs, script), script.changeable).trim_end()
}

test "differing cells are named and pointed to, once for the routes that share them" {
  runs = [
    shows(:fresh, "日本  1:00"),
    shows(:grow, "日文 x1:01\n\nq"),
    shows(:rapid, "日文 x1:02\n\nq"),
  ]

  expect explained(runs, "changeable rows 1 columns -4..-1\nchangeable rows 2") == """
      growing: 5x2 > 10x3
      rapid resizing: 5x2 > 10x3
        differs from a fresh start in 4 cells
        row 1, columns 3-4, 6
          fresh |日本  ░░░░|
           here |日文 x░░░░|
                   ^^ ^
        row 3, column 1
          fresh |          |
           here |q         |
                 ^
    """
}

test "a difference in style is put into words" {
  runs = [shows(:fresh, "a\u{1b}[7mb"), shows(:shrink, "a\u{1b}[1;31;48;2;0;128;255mb")]
  expect explained(runs)
    .ends_with("column 2 is reversed when fresh, and bold color 1 on #0080ff here")
}

test "a broken claim shows its places, or else the screen" {
  expect explained([shows(:fresh, "\n       Qui")], "visible Quit\nonce Help") == """
      fresh start
        visible Quit: only "Qui" of "Quit" is shown
        row 2, columns 8-10
                |       Qui|
                        ^^^
      fresh start
        once Help: "Help" is nowhere on the screen
              2 |       Qui|
    """
}

test "when fresh starts differ, only that difference is shown" {
  expect explained([shows(:fresh, "1"), shows(:grow, "2 x"), shows(:fresh_again, "3")]) == """
      second start
        differs from a fresh start in 1 cell
        row 1, column 1
          fresh |1         |
           here |3         |
                 ^
      Two fresh starts differ, so resizing wasn't compared. Mark those cells changeable.
    """
}

test "a crash shows the program's last words" {
  crash = Stop {
    cause: :ended(:killed(11)),
    after: "resizing to 10x3",
    screen: draw("10x3", "oops"),
  }

  expect explained([run(:fresh, :stopped(crash))], "changeable rows 1") == """
      fresh start
        the program was killed by signal 11 after resizing to 10x3
              1 |oops      |
    """
}

test "a region's edge through a wide character doesn't shift the row" {
  screen = draw("10x3", "日本x")
  expect picture(screen, 1, [], [Region { columns: Band { first: 2, last: 3 } }]) == "日░░x     "
}
