// What a terminal shows, cell by cell.
import unicode
import extra/tui
import ./window { Window }

const joiner: Char = '\u{200d}'

// `text` is one character with its marks. Both cells of a wide character have it, so that both
// differ when it's replaced.
pub data Cell { text: Text = " ", style: tui.Style = tui.Style {}, is_right_half: Bool = false }
  where not text.is_empty()

pub type Screen { pub readonly window: Window, pub readonly lines: List<List<Cell>> }
  where lines.size == window.rows, lines.all(line => line.size == window.columns)

pub fn Screen.of(pane: tui.Pane) -> Screen {
  frame = pane.frame(0)
  var lines = List<List<Cell>>()
  for index, runs in frame.runs() { lines.push(cells_of(frame, index + 1, runs)) }
  Screen { window: Window { columns: pane.columns, rows: pane.rows }, lines }
}

pub fn Screen.cell(self, row: Int, column: Int) -> read Cell {
  require 1 <= row <= @window.rows and 1 <= column <= @window.columns

  @lines[row - 1][column - 1]
}

// Returns a row's characters, with the spaces at its end.
pub fn Screen.row_text(self, row: Int) -> Text { text_of(@lines[row - 1]) }

pub fn text_of(cells: [Cell]) -> Text {
  var text = ""
  for cell in cells {
    if not cell.is_right_half { text.add(cell.text) }
  }

  text
}

// A frame gives out its rows as runs of text, so this finds where each cell's text begins.
fn cells_of(frame: tui.Frame, row: Int, runs: [tui.Run]) -> List<Cell> {
  var cells = List<Cell>(), bytes_done = 0
  for run in runs {
    var rest = run.text[..]
    while not rest.is_empty() {
      (size, width) =
        plain_character(rest) else measure_character(frame, row, cells.size + 1, bytes_done)
      style = appearance(rest[..size], run.style)
      cells.push(Cell { text: rest[..size], style })
      cells.grow_by(width - 1, Cell { text: rest[..size], style, is_right_half: true })
      rest = rest[size..]
      bytes_done += size
    }
  }

  cells.grow_to(frame.columns, Cell {})
  cells
}

fn width_of(char: Char) -> Size { tui.display_width("{char}") }

// Returns the bytes and the columns that the first character takes, with its marks. Returns none
// for the parts of an emoji, which a terminal joins only if they were sent together.
fn plain_character(text: Str) -> (Int, Int)? {
  if text.first_bytes(5).is_ascii() { return (1, 1) }
  grapheme = unicode.first_graphemes(text, 1)
  chars = grapheme.char_list()
  may_be_joined = chars.has(joiner) or tui.display_width(grapheme) != chars.sum(width_of)
  if may_be_joined and chars[0] != ' ' { return none }

  first_size = chars[0].utf8_size()
  (marks, _) = unicode.split_prefix_where(text[first_size..], char => width_of(char) == 0)
  (first_size + marks.size, width_of(chars[0]))
}

// The same, found slowly by cropping the frame, which drops a wide character that it would cut.
fn measure_character(frame: tui.Frame, row: Int, column: Int, bytes_before: Int) -> (Int, Int) {
  for width in 1..=2 {
    var cropped = tui.Frame.new((column + width - 1, row))
    cropped.put_frame(0, 0, frame)
    text = cropped.runs()[row - 1].map(run => run.text).join("")
    if text.size > bytes_before and text[bytes_before..] != " " {
      return (text.size - bytes_before, width)
    }
  }

  panic("a character takes one column or two")
}

// Gives cells that look the same the same style. Programs often erase with one sequence at the
// start and another after a resize, which leaves spaces whose text colors differ.
fn appearance(character: Str, style: tui.Style) -> tui.Style {
  background = numbered(style.background)
  if character == " " and not (style.reverse or style.underline or style.strike) {
    return tui.Style { background }
  }

  tui.Style { ..style, color: numbered(style.color), background }
}

table numbered(color: tui.Color) -> tui.Color {
  :black   => :numbered(0)
  :red     => :numbered(1)
  :green   => :numbered(2)
  :yellow  => :numbered(3)
  :blue    => :numbered(4)
  :magenta => :numbered(5)
  :cyan    => :numbered(6)
  :white   => :numbered(7)
  else     => color
}
