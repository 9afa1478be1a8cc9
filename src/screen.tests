import ./helpers { draw, row_text, text_of }

test "text lands in the cells that it was sent to" {
  screen = draw("6x3", "ab\u{1b}[3;5Hcd")
  expect [1, 2, 3].map(row => row_text(screen, row)) == ["ab    ", "      ", "    cd"]
}

test "a wide character takes two cells, and a mark takes none" {
  expect draw("6x1", "日e\u{301}x").lines[0].map(cell => cell.text)
    == ["日", "日", "e\u{301}", "x", " ", " "]
}

test "cells that look the same are equal" {
  expect draw("4x1", "\u{1b}[1;31m  ") == draw("4x1", "")
  expect draw("4x1", "\u{1b}[31;44ma") == draw("4x1", "\u{1b}[38;5;1;48;5;4ma")
}

test "a space that can be seen isn't blank" {
  expect draw("4x1", "\u{1b}[{each(4, 7, 9, 44)}m ") != draw("4x1", "")
}

table Piece | text: Str {
  letter    | "a"
  space     | " "
  no_break  | "\u{a0}"
  wide      | "日"
  mark      | "\u{301}"
  heart     | "❤"
  selector  | "\u{fe0f}"
  emoji     | "👩"
  joiner    | "\u{200d}"
  skin      | "🏽"
  flag_half | "🇩"
  consonant | "क"
  virama    | "\u{94d}"
  prefix    | "\u{600}"
  voicing   | "\u{ff9e}"
  jamo      | "\u{1100}"
  invisible | "\u{200b}"
  red       | "\u{1b}[31m"
  true_ink  | "\u{1b}[38;2;0;0;0m"
  bar       | "|"
  plain     | "\u{1b}[m"
  back      | "\u{8}"
  forward   | "\u{1b}[C"
  delete    | "\u{1b}[P"
  home      | "\r"
}

test "a character keeps its column whatever comes before it" (pieces: List<Piece>) {
  screen = draw("8x2", pieces.map(piece => piece.text).join("") + "\u{1b}[1;8H|")
  expect screen.cell(1, 8).text == "|"
}

// A crop drops a wide character that it would cut, so it shows where each cell's text ends.
test "the cells up to any column hold what a crop there leaves" (pieces: List<Piece>) {
  var pane = tui.Pane.new(7, 3, 0)
  _ = pane.push(pieces.map(piece => piece.text).join(""))
  screen = Screen.of(pane)
  for columns in 1..=7 {
    var cropped = tui.Frame.new((columns, 3))
    cropped.put_frame(0, 0, pane.frame(0))
    for row, runs in cropped.runs() {
      line = screen.lines[row]
      whole = if line.get(columns)?.is_right_half == true { columns - 1 } else { columns }
      expect text_of(line[..whole]).trim_end() == runs.map(run => run.text).join("").trim_end()
    }
  }
}

test "a sign that Unicode joins to the next character still has its own cell" {
  expect draw("2x1", "a\u{600}|").cell(1, 2).text == "|"
}

test "the parts of an emoji are joined only if they were sent together" {
  expect draw("6x1", "👍🏽|").cell(1, 3).text == "|"
  expect draw("6x1", "👍\u{1b}[1;3H🏽|").cell(1, 5).text == "|"
  expect draw("6x1", "❤\u{1b}[P🏽|").cell(1, 4).text == "|"
  expect draw("6x1", " 🏽\u{200d}|").cell(1, 4).text == "|"
  expect row_text(draw("6x1", "\u{a0}\u{302e}|"), 1).starts_with("\u{a0}\u{302e}|")
  expect draw("6x1", "aa❤|\r❤\u{fe0f}\u{200d}").cell(1, 4).text == "|"
}

test "a flag is one wide character, even before half of another" {
  expect draw("4x1", "🇩🇩🇩\u{200d}").lines[0].map(cell => cell.text)
    == ["🇩🇩", "🇩🇩", "🇩\u{200d}", " "]
}

test "any output gives a screen of the window's size" (pieces: List<Piece>, noise: Text) {
  text = pieces.map(piece => piece.text).join("")
  expect draw("5x3", text + noise + text).lines.all(line => line.size == 5)
}

test "a resize that cuts through a character leaves whole cells" (
  pieces: List<Piece>,
  is_alternate: Bool,
) {
  var pane = tui.Pane.new(6, 2, 0)
  if is_alternate { _ = pane.push("\u{1b}[?1049h") }
  _ = pane.push(pieces.map(piece => piece.text).join(""))
  for columns in [5, 2, 1, 3] {
    pane.resize(columns, 2)
    expect Screen.of(pane).lines.all(line => line.size == columns and not line[0].is_right_half)
  }
}

test "each named color is its own number, and no other" {
  (named, number) = (each(0..8), each(0..8))
  layer = each(3, 4)
  expect (draw("2x1", "\u{1b}[{layer}{named}ma") == draw("2x1", "\u{1b}[{layer}8;5;{number}ma"))
    == (named == number)
}

test "every attribute of a character is compared" {
  expect draw("2x1", "\u{1b}[{each(1, 2, 3, 4, 7, 9, 31, 41)}ma") != draw("2x1", "a")
}

test "a space's background is the same color by name as by number" {
  expect draw("2x1", "\u{1b}[44m ") == draw("2x1", "\u{1b}[48;5;4m ")
}
