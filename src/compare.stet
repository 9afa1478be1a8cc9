// Finds the cells in which two screens of one size differ.
import ./regions { Region, is_changeable, is_marked }
import ./screen { Screen }
import ./window { Span }

// Neighboring cells of one row.
pub data Stretch { row: Int, columns: Span }

pub spec fn differs_at(a: Screen, b: Screen, changeable: [Region], row: Int, column: Int) -> Bool {
  a.window == b.window
    and 1 <= row <= a.window.rows
    and 1 <= column <= a.window.columns
    and a.lines[row - 1][column - 1] != b.lines[row - 1][column - 1]
    and not is_marked(changeable, a.window, row, column)
}

// Whether the stretch has cells, and each is on the screen, differs, and isn't changeable.
spec fn all_differ(a: Screen, b: Screen, changeable: [Region], stretch: Stretch) -> Bool {
  stretch.columns.first <= stretch.columns.last
    and every column in stretch.columns.first..=stretch.columns.last {
      differs_at(a, b, changeable, stretch.row, column)
    }
}

spec fn names(stretches: [Stretch], row: Int, column: Int) -> Bool {
  any stretch in stretches { stretch.row == row and stretch.columns.has(column) }
}

// No differing cell is left out, and no other is named.
pub spec fn names_exactly(
  stretches: [Stretch],
  a: Screen,
  b: Screen,
  changeable: [Region],
) -> Bool {
  (every stretch in stretches { all_differ(a, b, changeable, stretch) })
    and every row: Int, column: Int {
      if differs_at(a, b, changeable, row, column) { names(stretches, row, column) }
    }
}

pub spec fn look_alike(a: Screen, b: Screen, changeable: [Region]) -> Bool {
  a.window == b.window
    and every row: Int, column: Int { not differs_at(a, b, changeable, row, column) }
}

// The report counts the cells and groups them by row, so none may come twice or out of turn.
spec fn is_in_reading_order(stretches: [Stretch]) -> Bool {
  every at in 1..stretches.size {
    (earlier, later) = (stretches[at - 1], stretches[at])
    earlier.row < later.row
      or (earlier.row == later.row and earlier.columns.last + 1 < later.columns.first)
  }
}

pub fn differences(a: Screen, b: Screen, changeable: [Region]) -> List<Stretch> {
  require a.window == b.window
  claim names_exactly(result, a, b, changeable)
  claim result.is_empty() == look_alike(a, b, changeable)
  claim is_in_reading_order(result)

  var found = List<Stretch>()
  for row in 1..a.window.rows + 1 { found.append(differences_in_row(a, b, changeable, row)) }

  found
}

fn differences_in_row(a: Screen, b: Screen, changeable: [Region], row: Int) -> List<Stretch> {
  require a.window == b.window and 1 <= row <= a.window.rows
  claim every stretch in result { stretch.row == row and all_differ(a, b, changeable, stretch) }
  claim is_in_reading_order(result)
  claim every column: Int {
    if differs_at(a, b, changeable, row, column) { names(result, row, column) }
  }

  var found = List<Stretch>(), column = 1
  while column <= a.window.columns {
    first = column
    while column <= a.window.columns
        and a.cell(row, column) != b.cell(row, column)
        and not is_changeable(changeable, a.window, row, column) {
      column += 1
    }

    if column > first {
      found.push(Stretch { row, columns: Span { first, last: column - 1 } })
    }

    column += 1
  }

  found
}
