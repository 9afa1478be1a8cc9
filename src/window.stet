// Window sizes, and places in a window. Rows and columns count from 1, as they do in a report.

// Linux keeps a terminal's width and height in 16 bits each.
pub type Extent = Int where 1 <= it <= 0xffff

pub data Window { columns: Extent, rows: Extent }

pub Window is Shown, FromText {
  fn text(self) -> Text { "{@columns}x{@rows}" }

  // Reads a size such as 80x24.
  fn read(text: Str) -> Window? {
    (columns, rows) = text.cut('x')
    Window { columns: try parse_extent(columns), rows: try parse_extent(try rows) }
  }
}

pub fn parse_extent(text: Str) -> Extent? { Extent.of(try text.parse_digits(10)) }

pub fn Window.fits_in(self, other: Window) -> Bool {
  @columns <= other.columns and @rows <= other.rows
}

// Neighboring rows or columns, including both ends.
pub data Span { first: Int, last: Int }

pub fn Span.has(self, at: Int) -> Bool { @first <= at <= @last }

pub Span is Shown {
  fn text(self) -> Text {
    if @first == @last { "{@first}" } else { "{@first}-{@last}" }
  }
}

expect Window.read("80x24") == Window { columns: 80, rows: 24 }
expect Window.read(each("80", "80x", "x24", "0x24", "80x65536", "80x24x1", "-1x5")) is none
