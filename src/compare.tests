import ./helpers { draw }
import ./regions { Band }

fn named(a: Str, b: Str, changeable: [Region] = []) -> List<Text> {
  differences(draw("8x3", a), draw("8x3", b), changeable)
    .map(stretch => "{stretch.row}:{stretch.columns}")
}

test "neighbors are named together, and rows apart" {
  expect named("same", "same") == []
  expect named("abcdefgh\nabc", "aXXdXfgX\nXbc\n       X") == ["1:2-3", "1:5", "1:8", "2:1", "3:8"]
}

test "a color is a difference" { expect named("abc", "a\u{1b}[7mb\u{1b}[mc") == ["1:2"] }

test "both cells of a wide character are named" {
  expect named("a日b", "a本b") == ["1:2-3"]
  expect named("a日b", "a  b") == ["1:2-3"]
}

test "changeable cells are left out, and their neighbors aren't" {
  clock = Region { rows: Band { last: 1 }, columns: Band { first: -4, last: -2 } }
  expect named("aaaaaaaa\naaaaaaaa", "bbbbbbbb\naaaaabaa", [clock]) == ["1:1-4", "1:8", "2:6"]
}
