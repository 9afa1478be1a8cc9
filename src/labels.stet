// What a plan claims about the labels on a screen.
import ./compare { Stretch }
import ./screen { Cell, Screen }
import ./window { Span }

pub type Label = Text where not it.is_empty()
pub type Alignment = left | right | row

pub type Expectation =
  | visible(Label)
  | absent(Label)
  | once(Label)
  | centered(Label)
  | aligned(Alignment, List<Label>)

// Why an expectation doesn't hold, and the cells that show it.
pub data Breach { reason: Text, places: List<Stretch> = [] }

// A shorter piece of a label would mostly turn up by chance, unless it's at the window's edge.
const shortest_remnant = 3

// What each line of a plan means, as README.md gives it.
pub spec fn Expectation.holds(self, screen: Screen) -> Bool {
  match self {
    :visible(label) => is_shown(screen, label)
    :absent(label) => not is_shown(screen, label)
    :once(label) => is_shown(screen, label) and not is_repeated(screen, label)
    :centered(label) => is_centered(screen, label)
    :aligned(alignment, labels) => line_up(screen, alignment, labels)
  }
}

pub spec fn is_shown(screen: Screen, label: Str) -> Bool {
  any place: Stretch { is_shown_at(screen, label, place) }
}

spec fn is_repeated(screen: Screen, label: Str) -> Bool {
  any one: Stretch, other: Stretch {
    one != other and is_shown_at(screen, label, one) and is_shown_at(screen, label, other)
  }
}

// The label's middle is within half a column of the window's.
spec fn is_centered(screen: Screen, label: Str) -> Bool {
  any place: Stretch {
    is_shown_at(screen, label, place)
      and screen.window.columns
        <= place.columns.first + place.columns.last
        <= screen.window.columns + 2
  }
}

spec fn line_up(screen: Screen, alignment: Alignment, labels: [Label]) -> Bool {
  any line: Int {
    every label in labels { is_shown_on(screen, label, alignment, line) }
  }
}

spec fn is_shown_on(screen: Screen, label: Str, alignment: Alignment, line: Int) -> Bool {
  any place: Stretch {
    is_shown_at(screen, label, place) and match alignment {
      :left => place.columns.first == line
      :right => place.columns.last == line
      :row => place.row == line
    }
  }
}

pub fn Expectation.breach(self, screen: Screen) -> Breach? {
  claim (result is none) == @holds(screen)

  match self {
    :visible(label) => missing(screen, label)
    :absent(label) => {
      places = find(screen, label)
      if places.is_empty() { none } else { Breach { reason: "it's on the screen", places } }
    }
    :once(label) => {
      places = find(screen, label)
      if places.size <= 1 { return missing(screen, label) }
      Breach { reason: "it's on the screen {places.size} times", places }
    }
    :centered(label) => missing(screen, label) else off_center(screen, label)
    :aligned(alignment, labels) => {
      labels.filter_map(label => missing(screen, label)).first()
        else misaligned(screen, alignment, labels)
    }
  }
}

// What the cells read as. A wide character is in two of them, and is read once.
spec fn spelling(cells: [Cell]) -> [u8] {
  last = cells.last() else return []
  spelling(cells[..cells.size - 1]) + if last.is_right_half { [] } else { last.text.bytes }
}

// Whether the first `width` cells read as the label, with no character cut in half at either end.
spec fn begins_with(cells: [Cell], width: Int, label: Str) -> Bool {
  1 <= width <= cells.size
    and spelling(cells[..width]) == label.bytes
    and not cells[0].is_right_half
    and (width == cells.size or not cells[width].is_right_half)
}

pub spec fn is_shown_at(screen: Screen, label: Str, place: Stretch) -> Bool {
  Span { first, last } = place.columns
  1 <= place.row <= screen.window.rows
    and 1 <= first <= screen.window.columns
    and begins_with(screen.lines[place.row - 1][first - 1..], last - first + 1, label)
}

// Returns each place where the whole label is shown within one row, in reading order.
pub fn find(screen: Screen, label: Str) -> List<Stretch> {
  require not label.is_empty()
  claim every place in result { is_shown_at(screen, label, place) }
  claim every place: Stretch {
    if is_shown_at(screen, label, place) { result.has(place) }
  }

  claim every at in 1..result.size { result[at - 1] != result[at] }

  var places = List<Stretch>()
  for row, line in screen.lines {
    for column in 0..line.size {
      invariant has_all_before(places, screen, label, row + 1, column + 1)

      width = matched_width(line[column..], label) else continue
      places.push(Stretch {
        row: row + 1,
        columns: Span { first: column + 1, last: column + width },
      })
    }
  }

  places
}

// Whether `places` has each copy of the label that starts before this cell, once, and no others.
spec fn has_all_before(
  places: [Stretch],
  screen: Screen,
  label: Str,
  row: Int,
  column: Int,
) -> Bool {
  (every place in places {
    is_shown_at(screen, label, place) and starts_before(place, row, column)
  })
    and (every place: Stretch {
      if is_shown_at(screen, label, place) and starts_before(place, row, column) {
        places.has(place)
      }
    })
    and every at in 1..places.size { places[at - 1] != places[at] }
}

spec fn starts_before(place: Stretch, row: Int, column: Int) -> Bool {
  place.row < row or (place.row == row and place.columns.first < column)
}

// Returns how many cells the label takes, if they start with it.
fn matched_width(cells: [Cell], label: Str) -> Int? {
  require not label.is_empty()
  claim if result is some(width) { begins_with(cells, width, label) }
  claim every width: Int {
    if begins_with(cells, width, label) { result == width }
  }

  var rest = label
  for at, cell in cells {
    invariant spelling(cells[..at]) + rest.bytes == label.bytes
    invariant at == 0 or not cells[0].is_right_half

    if cell.is_right_half {
      if at == 0 { return none }
      continue
    }

    // Any longer match has this cell's text next.
    prove every width in at + 1..=cells.size {
      if begins_with(cells, width, label) {
        rest.starts_with(cell.text) and rest.is_boundary(cell.text.size)
      }
    } by {
      spelling_grows(cells, at, width)
    }

    if rest.is_empty() { return at }
    rest = try rest.strip_prefix(cell.text)
  }

  if rest.is_empty() { cells.size } else { none }
}

proof fn spelling_grows(cells: [Cell], at: Int, width: Int) {
  require 0 <= at < width <= cells.size and not cells[at].is_right_half
  claim (spelling(cells[..at]) + cells[at].text.bytes).is_prefix_of(spelling(cells[..width]))

  if at + 1 < width { spelling_grows(cells, at, width - 1) }
}

// If the label isn't shown whole, this looks for the longest piece that clipping could have left.
fn missing(screen: Screen, label: Str) -> Breach? {
  claim (result is none) == is_shown(screen, label)

  if not find(screen, label).is_empty() { return none }

  chars = label.char_list()
  for length in reverse 1..chars.size {
    start = label[..chars.first_items(length).sum(char => char.utf8_size())].trim_end()
    end = label.last_bytes(chars.last_items(length).sum(char => char.utf8_size())).trim_start()
    for piece in [start, end] {
      if piece.is_empty() { continue }
      places = find(screen, piece).filter(place => {
        piece.char_count() >= shortest_remnant
          or (piece == start and place.columns.last == screen.window.columns)
      })

      if not places.is_empty() {
        return Breach { reason: "only \"{piece}\" of \"{label}\" is shown", places }
      }
    }
  }

  Breach { reason: "\"{label}\" is nowhere on the screen" }
}

// The margins may differ by one, since an odd number of spare columns can't be halved.
fn off_center(screen: Screen, label: Str) -> Breach? {
  claim (result is none) == is_centered(screen, label)

  places = find(screen, label)
  is_in_middle = places.any(place => {
    ((place.columns.first - 1) - (screen.window.columns - place.columns.last)).abs() <= 1
  })

  if is_in_middle { none } else { Breach { reason: "it's off center", places } }
}

// A label may be shown several times, and any one of those may be the one that lines up.
fn misaligned(screen: Screen, alignment: Alignment, labels: [Label]) -> Breach? {
  require not labels.is_empty()
  claim (result is none) == line_up(screen, alignment, labels)

  found = labels.map(label => find(screen, label))
  is_aligned = found[0].any(anchor => {
    found.all(places => places.any(place => alignment.edge(place) == alignment.edge(anchor)))
  })

  prove every anchor in found[0] {
    if found.all(places => places.any(place => alignment.edge(place) == alignment.edge(anchor))) {
      every label in labels {
        is_shown_on(screen, label, alignment, alignment.edge(anchor))
      }
    }
  }

  if is_aligned {
    none
  } else {
    Breach { reason: "they don't line up", places: found.join([]) }
  }
}

fn Alignment.edge(self, place: Stretch) -> Int {
  match self {
    :left => place.columns.first
    :right => place.columns.last
    :row => place.row
  }
}
