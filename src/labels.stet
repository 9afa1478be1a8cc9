// What a plan claims about the labels on a screen.
import ./compare { Stretch }
import ./screen { Cell, Screen }
import ./window { Span }

pub type Label = Text where not it.is_empty()
pub type Alignment = left | right | row

pub type Expectation =
  | visible(Label)
  | absent(Label)
  | once(Label)
  | centered(Label)
  | aligned(Alignment, List<Label>)

// Why an expectation doesn't hold, and the cells that show it.
pub data Breach { reason: Text, places: List<Stretch> = [] }

// A shorter piece of a label would mostly turn up by chance, unless it's at the window's edge.
const shortest_remnant = 3

pub fn Expectation.breach(self, screen: Screen) -> Breach? {
  match self {
    :visible(label) => missing(screen, label)
    :absent(label) => {
      places = find(screen, label)
      if places.is_empty() { none } else { Breach { reason: "it's on the screen", places } }
    }
    :once(label) => {
      places = find(screen, label)
      if places.size <= 1 { return missing(screen, label) }
      Breach { reason: "it's on the screen {places.size} times", places }
    }
    :centered(label) => missing(screen, label) else off_center(screen, label)
    :aligned(alignment, labels) => {
      labels.filter_map(label => missing(screen, label)).first()
        else misaligned(screen, alignment, labels)
    }
  }
}

// Returns each place where the whole label is shown within one row, in reading order.
pub fn find(screen: Screen, label: Str) -> List<Stretch> {
  var places = List<Stretch>()
  for row, line in screen.lines {
    for column in 0..line.size {
      width = matched_width(line[column..], label) else continue
      places.push(Stretch {
        row: row + 1,
        columns: Span { first: column + 1, last: column + width },
      })
    }
  }

  places
}

// Returns how many cells the label takes, if they start with it.
fn matched_width(cells: [Cell], label: Str) -> Int? {
  var rest = label
  for at, cell in cells {
    if cell.is_right_half {
      if at == 0 { return none }
      continue
    }

    if rest.is_empty() { return at }
    rest = try rest.strip_prefix(cell.text)
  }

  if rest.is_empty() { cells.size } else { none }
}

// If the label isn't shown whole, this looks for the longest piece that clipping could have left.
fn missing(screen: Screen, label: Str) -> Breach? {
  if not find(screen, label).is_empty() { return none }

  chars = label.char_list()
  for length in reverse 1..chars.size {
    start = label[..chars.first_items(length).sum(char => char.utf8_size())].trim_end()
    end = label.last_bytes(chars.last_items(length).sum(char => char.utf8_size())).trim_start()
    for piece in [start, end] {
      if piece.is_empty() { continue }
      places = find(screen, piece).filter(place => {
        piece.char_count() >= shortest_remnant
          or (piece == start and place.columns.last == screen.window.columns)
      })

      if not places.is_empty() {
        return Breach { reason: "only \"{piece}\" of \"{label}\" is shown", places }
      }
    }
  }

  Breach { reason: "\"{label}\" is nowhere on the screen" }
}

// The margins may differ by one, since an odd number of spare columns can't be halved.
fn off_center(screen: Screen, label: Str) -> Breach? {
  places = find(screen, label)
  is_centered = places.any(place => {
    ((place.columns.first - 1) - (screen.window.columns - place.columns.last)).abs() <= 1
  })

  if is_centered { none } else { Breach { reason: "it's off center", places } }
}

// A label may be shown several times, and any one of those may be the one that lines up.
fn misaligned(screen: Screen, alignment: Alignment, labels: [Label]) -> Breach? {
  found = labels.map(label => find(screen, label))
  is_aligned = found[0].any(anchor => {
    found.all(places => places.any(place => alignment.edge(place) == alignment.edge(anchor)))
  })

  if is_aligned {
    none
  } else {
    Breach { reason: "they don't line up", places: found.join([]) }
  }
}

fn Alignment.edge(self, place: Stretch) -> Int {
  match self {
    :left => place.columns.first
    :right => place.columns.last
    :row => place.row
  }
}
