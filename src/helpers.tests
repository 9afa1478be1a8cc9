import extra/tui
import ./screen { Screen }
import ./window { Window }

pub fn size(text: Str) -> Window { Window.read(text) else panic("not a size: {text}") }

// Returns what a terminal of this size shows after a program prints `output`.
pub fn draw(window: Str, output: Str) -> Screen {
  var pane = tui.Pane.new(size(window).columns, size(window).rows, 0)
  _ = pane.push(output.replace("\n", "\r\n"))
  Screen.of(pane)
}
