import ./helpers { draw, size }
import ./judge { Run }
import ./plan
import ./routes { Way }
import ./regions { Band }
import ./trial { Outcome }
import ./window { Window }

fn run(way: Way, outcome: Outcome) -> Run {
  windows: List<Window> = if way.is_fresh { [size("10x3")] } else { [size("5x2"), size("10x3")] }
  Run { route: Route { way, windows }, outcomes: [outcome] }
}

fn shows(way: Way, output: Str) -> Run { run(way, :settled(draw("10x3", output))) }

fn explained(runs: [Run], lines: Str = "") -> Text {
  scene = plan.parse("run app\nsizes 1x1 10x3\n{lines}").script.scenes[0]
  findings(judge.findings(runs, 0, scene), scene.changeable).trim_end()
}

test "differing cells are named and pointed to, once for the routes that share them" {
  runs = [
    shows(:fresh, "日本  1:00"),
    shows(:grow, "日文 x1:01\n\nq"),
    shows(:rapid, "日文 x1:02\n\nq"),
  ]

  expect explained(runs, "changeable rows 1 columns -4..-1\nchangeable rows 2") == """
      growing: 5x2 > 10x3
      rapid resizing: 5x2 > 10x3
        differs from a fresh start in 4 cells
        row 1, columns 3-4, 6
          fresh |日本  ░░░░|
           here |日文 x░░░░|
                   ^^ ^
        row 3, column 1
          fresh |          |
           here |q         |
                 ^
    """
}

test "a difference in style is put into words" {
  runs = [shows(:fresh, "a\u{1b}[7mb"), shows(:shrink, "a\u{1b}[1;31;48;2;0;128;255mb")]
  expect explained(runs)
    .ends_with("column 2 is reversed when fresh, and bold color 1 on #0080ff here")
}

test "a broken claim shows its places, or else the screen" {
  expect explained([shows(:fresh, "\n       Qui")], "visible Quit\nonce Help") == """
      fresh start
        visible Quit: only "Qui" of "Quit" is shown
        row 2, columns 8-10
                |       Qui|
                        ^^^
      fresh start
        once Help: "Help" is nowhere on the screen
              2 |       Qui|
    """
}

test "when fresh starts differ, only that difference is shown" {
  expect explained([shows(:fresh, "1"), shows(:grow, "2 x"), shows(:fresh_again, "3")]) == """
      second start
        differs from a fresh start in 1 cell
        row 1, column 1
          fresh |1         |
           here |3         |
                 ^
      Two fresh starts differ, so resizing wasn't compared. Mark those cells changeable.
    """
}

test "a crash shows the program's last words" {
  crash = Stop {
    cause: :ended(:killed(11)),
    after: "resizing to 10x3",
    screen: draw("10x3", "oops"),
  }

  expect explained([run(:fresh, :stopped(crash))], "changeable rows 1") == """
      fresh start
        the program was killed by signal 11 after resizing to 10x3
              1 |oops      |
    """
}

test "a region's edge through a wide character doesn't shift the row" {
  screen = draw("10x3", "日本x")
  expect picture(screen, 1, [], [Region { columns: Band { first: 2, last: 3 } }]) == "日░░x     "
}

// Returns the row and the column of each cell that an explanation names, in its order.
fn named_cells(text: Str) -> List<(Int, Int)> {
  var cells = List<(Int, Int)>()
  for line in text.lines().filter(line => line.starts_with("    row ")) {
    numbers = line.replace(",", "").words().map(word => "{word}")
    row = numbers[1].to_int() else panic("no row in: {line}")
    for span in numbers[3..] {
      (low, high) = span.cut('-')
      first = low.to_int() else panic("no column in: {line}")
      last = (high else low).to_int() else panic("no column in: {line}")
      for column in first..=last { cells.push((row, column)) }
    }
  }

  cells
}

// Each of these looks different from the others.
table Look | output: Str {
  blank    | " "
  letter   | "a"
  other    | "b"
  accented | "a\u{301}"
  bold     | "\u{1b}[1ma\u{1b}[m"
  red      | "\u{1b}[31ma\u{1b}[m"
  shaded   | "\u{1b}[44m \u{1b}[m"
}

type Grid = [[Look; 10]; 3]
type Margin = Int where 1 <= it <= 11

fn output_of(grid: Grid) -> Text {
  grid.map(line => line.map(look => look.output).join("")).join("\n")
}

test "the printed rows, columns and pointers are those of the cells that were drawn differently" (
  fresh: Grid,
  resized: Grid,
  margin: Margin,
) {
  var expected = List<(Int, Int)>()
  for row in 1..=3 {
    for column in 1..=10 {
      is_marked = row >= 2 and column > 10 - margin
      if fresh[row - 1][column - 1] != resized[row - 1][column - 1] and not is_marked {
        expected.push((row, column))
      }
    }
  }

  runs = [shows(:fresh, output_of(fresh)), shows(:grow, output_of(resized))]
  text = explained(runs, "changeable rows 2..3 columns -{margin}..-1")
  expect named_cells(text) == expected
  expect expected.is_empty() or text.contains(" in {expected.size} cell")

  var pointed = List<Int>()
  for line in text.lines() {
    for at, byte in line.bytes {
      if byte == '^' { pointed.push(at - 12) }  // A row is drawn after 13 columns of label.
    }
  }

  expect pointed == expected.map(cell => cell.1)
}

test "a blank screen and an open update are put into words" {
  screen = draw("10x3", "half")
  expect stop(Stop { cause: :unfinished_frame, after: "starting", screen }, [])
    == "    a synchronized update never ended after starting\n          1 |half      |\n"
  expect stop(Stop { cause: :blank, after: "starting", screen: draw("10x3", "") }, [])
    == "    the screen stayed blank, outside any changeable regions, after starting\n"
}
