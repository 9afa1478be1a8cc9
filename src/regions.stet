// The parts of a screen that a plan marks as changeable, such as a clock.
import ./window { Extent, Window }

// A row or a column. 1 is the first and -1 is the last, so a region can follow the far edge.
pub type Offset = Int where -0xffff <= it <= 0xffff and it != 0

// The rows or columns from `first` to `last`, including both. By default that's all of them.
pub data Band { first: Offset = 1, last: Offset = -1 }

pub data Region { rows: Band = Band {}, columns: Band = Band {} }

fn position(offset: Offset, extent: Size) -> Int {
  if offset > 0 { offset } else { extent + 1 + offset }
}

fn Band.has(self, at: Int, extent: Size) -> Bool {
  position(@first, extent) <= at <= position(@last, extent)
}

// A positive end counts from the near edge, and a negative one from the far edge.
spec fn spans(band: Band, at: Int, extent: Int) -> Bool {
  from_far_edge = at - extent - 1
  (if band.first > 0 { at >= band.first } else { from_far_edge >= band.first })
    and (if band.last > 0 { at <= band.last } else { from_far_edge <= band.last })
}

// Other modules' claims use this and not the code below, so they don't share its mistakes.
pub spec fn is_marked(regions: [Region], window: Window, row: Int, column: Int) -> Bool {
  any region in regions {
    spans(region.rows, row, window.rows) and spans(region.columns, column, window.columns)
  }
}

// Omitting rows or columns means all of them, at any size.
claim every extent: Extent, at: Int { spans(Band {}, at, extent) == (1 <= at <= extent) }

pub fn is_changeable(regions: [Region], window: Window, row: Int, column: Int) -> Bool {
  claim result == is_marked(regions, window, row, column)

  regions.any(region => {
    region.rows.has(row, window.rows) and region.columns.has(column, window.columns)
  })
}

test "a region follows the edges that it counts from" {
  corner = [Region { rows: Band { first: -1 }, columns: Band { first: -3, last: -2 } }]
  window = Window { columns: each(3, 10), rows: each(1, 4) }
  row = each(1..=window.rows)
  column = each(1..=window.columns)
  expect is_changeable(corner, window, row, column)
    == (row == window.rows and [window.columns - 2, window.columns - 1].has(column))
}

test "a region may reach past a small window" {
  window = Window { columns: 4, rows: 2 }
  expect is_changeable([Region { columns: Band { first: -9 } }], window, 2, 1)
  expect not is_changeable([Region { rows: Band { first: 3, last: 9 } }], window, 2, 1)
}
