import extra/tui
import ./screen { Cell, Screen }
import ./window { Window }

pub fn size(text: Str) -> Window { Window.read(text) else panic("not a size: {text}") }

// Returns what a terminal of this size shows after a program prints `output`.
pub fn draw(window: Str, output: Str) -> Screen {
  var pane = tui.Pane.new(size(window).columns, size(window).rows, 0)
  _ = pane.push(output.replace("\n", "\r\n"))
  Screen.of(pane)
}

// Returns a row's characters, with the spaces at its end.
pub fn row_text(screen: Screen, row: Int) -> Text { text_of(screen.lines[row - 1]) }

pub fn text_of(cells: [Cell]) -> Text {
  var text = ""
  for cell in cells {
    if not cell.is_right_half { text.add(cell.text) }
  }

  text
}
