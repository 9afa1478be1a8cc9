// What a terminal shows, cell by cell.
import unicode
import extra/tui
import ./window { Window }

const joiner: Char = '\u{200d}'

// `text` is one character with its marks. Both cells of a wide character have it, so that both
// differ when it's replaced.
pub data Cell { text: Text = " ", style: tui.Style = tui.Style {}, is_right_half: Bool = false }
  where not text.is_empty()

pub type Screen { pub readonly window: Window, pub readonly lines: List<List<Cell>> }
  where lines.size == window.rows, lines.all(line => line.size == window.columns)

pub fn Screen.of(pane: tui.Pane) -> Screen {
  frame = pane.frame(0)
  var lines = List<List<Cell>>(), ruler = Ruler { frame }
  for row, runs in frame.runs() { lines.push(cells_of(runs, row, edit ruler)) }
  Screen { window: Window { columns: pane.columns, rows: pane.rows }, lines }
}

pub fn Screen.cell(self, row: Int, column: Int) -> read Cell {
  require 1 <= row <= @window.rows and 1 <= column <= @window.columns

  @lines[row - 1][column - 1]
}

// A frame gives out its rows as runs of text, so this finds where each cell's text begins. `row`
// counts from 0, as it does in a frame.
fn cells_of(runs: [tui.Run], row: Int, edit ruler: Ruler) -> List<Cell> {
  var cells = List<Cell>()
  for run in runs {
    var rest = run.text[..]
    while not rest.is_empty() {
      (size, width) = plain_character(rest) else ruler.measure(row, cells.size)
      style = appearance(rest[..size], run.style)
      cells.push(Cell { text: rest[..size], style })
      cells.grow_by(width - 1, Cell { text: rest[..size], style, is_right_half: true })
      rest = rest[size..]
    }
  }

  cells.grow_to(ruler.frame.columns, Cell {})
  cells
}

fn width_of(char: Char) -> Size { tui.display_width("{char}") }

// Returns the bytes and the columns that the first character takes, with its marks. Returns none
// for the parts of an emoji or a flag, which a terminal joins only if they were sent together.
fn plain_character(text: Str) -> (Int, Int)? {
  if text.first_bytes(5).is_ascii() { return (1, 1) }
  grapheme = unicode.first_graphemes(text, 1)
  chars = grapheme.char_list()
  may_be_joined = chars.has(joiner)
    or chars[1..].any(char => width_of(char) > 0)
    or tui.display_width(grapheme) != width_of(chars[0])
  if may_be_joined { return none }

  first_size = chars[0].utf8_size()
  (marks, _) = unicode.split_prefix_where(text[first_size..], char => width_of(char) == 0)
  (first_size + marks.size, width_of(chars[0]))
}

// Measures characters by what a frame shows in each cell alone, and together with the next. Most
// frames never need that, so `singles` and `pairs` are empty until it's first used.
type Ruler { frame: read tui.Frame, singles: List<List<Text>> = [], pairs: List<List<Text>> = [] }

// Returns the bytes and the columns of the character that starts here.
fn Ruler.measure(edit self, row: Int, column: Int) -> (Int, Int) {
  if @singles.is_empty() {
    rows = @frame.runs()
    fence = tui.Style { color: unused_color(rows) }
    reaches = rows.map(runs => min(reach_of_doubt(runs), @frame.columns))
    @singles = excerpts(@frame, reaches, 1, fence)
    @pairs = excerpts(@frame, reaches, 2, fence)
  }

  // A wide character only shows when both of its cells do.
  pair = @pairs[row][column]
  halves = @singles[row][column..].first_items(2)
  if halves.all(half => half.trim() == "") and pair.trim() != "" { return (pair.size, 2) }
  (max(halves[0].size, 1), 1)  // A frame leaves out the spaces at the end of a row.
}

// Returns a number of columns that takes in all of a row's characters that aren't plain.
fn reach_of_doubt(runs: [tui.Run]) -> Int {
  var columns = 0, reach = 0
  for run in runs {
    var rest = run.text[..]
    while rest.bytes.decode_char(0) is some((_, first_size)) {
      plain = plain_character(rest)
      (size, width) = plain else (first_size, 2)
      columns += width
      if plain is none { reach = columns }
      rest = rest[size..]
    }
  }

  reach
}

// Returns the text of every `width` neighboring cells, by their row and first column, as far as
// each row's reach. It draws fences that far apart on copies of the frame, and a fence blanks a
// wide character that it cuts.
fn excerpts(frame: tui.Frame, reaches: [Int], width: Int, fence: tui.Style) -> List<List<Text>> {
  var texts: List<List<Text>> = reaches.map(reach => List.filled(reach, ""))
  for first_fence in 0..=width {
    var fenced = tui.Frame.new(((reaches.max() else 0) + width, frame.rows))
    fenced.put_frame(0, 0, frame)
    for row, reach in reaches {
      for column in first_fence..reach + width by width + 1 { fenced.put(column, row, "|", fence) }
    }

    for row, runs in fenced.runs() {
      var column = first_fence - width
      for run in runs {
        if run.style == fence {
          column += width + 1
        } else if 0 <= column < reaches[row] {
          texts[row][column].add(run.text)
        }
      }
    }
  }

  texts
}

fn unused_color(rows: [List<tui.Run>]) -> tui.Color {
  used = Set.of(rows.flat_map(runs => runs.map(run => run.style.color)))
  for code in 0..1 << 24 {
    color = tui.Color.rgb(u8.wrap(code >> 16), u8.wrap(code >> 8), u8.wrap(code))
    if not used.has(color) { return color }
  }

  panic("a screen doesn't show every color at once")
}

// Gives cells that look the same the same style. Programs often erase with one sequence at the
// start and another after a resize, which leaves spaces whose text colors differ.
fn appearance(character: Str, style: tui.Style) -> tui.Style {
  background = numbered(style.background)
  if character == " " and not (style.reverse or style.underline or style.strike) {
    return tui.Style { background }
  }

  tui.Style { ..style, color: numbered(style.color), background }
}

table numbered(color: tui.Color) -> tui.Color {
  :black   => :numbered(0)
  :red     => :numbered(1)
  :green   => :numbered(2)
  :yellow  => :numbered(3)
  :blue    => :numbered(4)
  :magenta => :numbered(5)
  :cyan    => :numbered(6)
  :white   => :numbered(7)
  else     => color
}
