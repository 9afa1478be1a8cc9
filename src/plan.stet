// Reads a plan: the command, the sizes, the keys and the claims. README.md describes its lines.
import shlex
import time
import extra/tui
import ./labels { Alignment, Breach, Expectation, Label }
import ./regions { Band, Offset, Region }
import ./routes { Bounds, is_between }
import ./screen { Screen }
import ./window { Extent, Window, parse_extent }

pub data Plan {
  command: List<Text>,
  resets: List<Reset>,
  reset_timeout: Duration,  // Each of them has this long to exit.
  sizes: List<Window>,      // These are sorted by height and then width, with no repeats.
  bounds: Bounds,
  script: Script,
}

// A `before` line, whose command is run before each start of the program.
pub data Reset { line: Int, command: List<Text> }

// What's done and checked at each size.
pub data Script {
  scenes: List<Scene> = [Scene {}],
  detours: List<List<Window>> = [],
  quiet: Duration = 200ms,
  timeout: Duration = 5s,
} where not scenes.is_empty()

// What a plan says of one screen: how it's reached, and how it's judged. Each but the first has a
// name, and its `changeable` includes the first one's regions.
pub data Scene {
  name: Text? = none,
  steps: List<Step> = [],
  claims: List<Claim> = [],
  changeable: List<Region> = [],
}

pub type Step = press(tui.Keystroke) | write(Text) | wait_for(Label)

// `source` is the text of the plan's line, for the report. The claim applies to windows that
// `from` fits in.
pub data Claim { line: Int, source: Text, expectation: Expectation, from: Window? = none }

spec fn Claim.lets_off(self, window: Window) -> Bool {
  @from is some(least) and (window.columns < least.columns or window.rows < least.rows)
}

pub spec fn Claim.holds(self, screen: Screen) -> Bool {
  @lets_off(screen.window) or @expectation.holds(screen)
}

pub fn Claim.breach(self, screen: Screen) -> Breach? {
  claim (result is none) == @holds(screen)

  if @from is some(least) and not least.fits_in(screen.window) { return none }
  @expectation.breach(screen)
}

// `line` is none if the plan as a whole is at fault.
pub data PlanError { line: Int? = none, message: Text }

// `then_line` is the number of the line that began the latest screen, unless that's the first.
type Draft {
  command: List<Text> = [],
  resets: List<Reset> = [],
  reset_timeout: Duration = 30s,
  columns: List<Extent> = [],
  rows: List<Extent> = [],
  sizes: List<Window> = [],
  script: Script = Script {},
  then_line: Int? = none,
}

// The bounds have the least and the greatest of the sizes' widths and heights.
spec fn is_range_of(bounds: Bounds, sizes: [Window]) -> Bool {
  Bounds { smallest, largest } = bounds
  (every window in sizes { is_between(window, smallest, largest) })
    and (any window in sizes { window.columns == smallest.columns })
    and (any window in sizes { window.rows == smallest.rows })
    and (any window in sizes { window.columns == largest.columns })
    and (any window in sizes { window.rows == largest.rows })
}

spec fn Scene.is_checked_at(self, sizes: [Window]) -> Bool {
  every rule in @claims {
    any window in sizes { not rule.lets_off(window) }
  }
}

pub fn parse(text: Str) -> Plan {
  claim if succeeds {
    result.sizes.size >= 2 and is_range_of(result.bounds, result.sizes)
  }

  // No claim of the plan's goes unchecked.
  claim if succeeds {
    every scene in result.script.scenes { scene.is_checked_at(result.sizes) }
  }

  var draft = Draft {}
  for index, line in text.lines() {
    draft.add_line(index + 1, line.trim()) catch e {
      fail PlanError { line: e.line else (index + 1), message: e.message }
    }
  }

  draft.finish()
}

fn mistake(message: Str) -> PlanError { PlanError { message } }

fn Draft.add_line(edit self, number: Int, line: Str) {
  words = shlex.split(line, skip_comments: true) else fail mistake("a quote isn't closed")
  keyword = words.first() else return
  values = words[1..]
  if keyword == "then" { return @begin_scene(number, values) }
  if values.is_empty() {
    fail mistake("expected a keyword and its values, as in: press enter")
  }

  edit scene = @script.scenes[@script.scenes.size - 1]
  match keyword {
    "run" => {
      if not @command.is_empty() { fail mistake("a plan has only one run line") }
      @command = copy values
    }
    "before" => @resets.push(Reset { line: number, command: values })
    "before-timeout" => @reset_timeout = parse_time(only(values))
    "columns" => for value in values { @columns.append(parse_extents(value)) }
    "rows" => for value in values { @rows.append(parse_extents(value)) }
    "sizes" => @sizes.append(values.map(parse_window))
    "via" => @script.detours.push(values.map(parse_window))
    "press" => scene.steps.append(values.map(value => Step.press(parse_key(value))))
    "type" => scene.steps.push(:write(only(values)))
    "wait" => scene.steps.push(:wait_for(parse_label(only(values))))
    "changeable" => scene.changeable.push(parse_region(values))
    "quiet" => @script.quiet = parse_time(only(values))
    "timeout" => @script.timeout = parse_time(only(values))
    "from" => {
      if values.size < 3 {
        fail mistake("expected a size and a claim, as in: from 60x1 once OK")
      }

      from = parse_window(values[0])
      expectation = parse_expectation(values[1], values[2..])
      scene.claims.push(Claim { line: number, source: line, expectation, from })
    }
    else => {
      expectation = parse_expectation(keyword, values)
      scene.claims.push(Claim { line: number, source: line, expectation })
    }
  }
}

fn Draft.begin_scene(edit self, number: Int, values: [Text]) {
  @end_scene()
  [name] = values else fail mistake("expected one name, in quotes if it has spaces")
  if name.is_empty() { fail mistake("a screen's name can't be empty") }
  if name.chars.any(char => char.is_unsafe_to_print()) {
    fail mistake("a screen's name can't have a tab or another control character")
  }

  if @script.scenes.any(scene => scene.name == name) {
    fail mistake("an earlier screen is named {name} too")
  }

  @script.scenes.push(Scene { name, changeable: @script.scenes[0].changeable })
  @then_line = number
}

fn Draft.end_scene(self) {
  if @then_line is some(line) and @script.scenes[@script.scenes.size - 1].steps.is_empty() {
    fail PlanError { line, message: "this screen needs a press, type or wait line to reach it" }
  }
}

fn Draft.finish(take self) -> Plan {
  @end_scene()
  if @command.is_empty() {
    fail mistake("it needs a run line, as in: run vim notes.txt")
  }

  if @columns.is_empty() != @rows.is_empty() { fail mistake("columns and rows need each other") }
  if @script.timeout <= @script.quiet { fail mistake("timeout has to be longer than quiet") }

  var sizes = @rows.flat_map(rows => @columns.map(columns => Window { columns, rows })) + @sizes
  sizes.sort_by(window => (window.rows, window.columns))
  sizes.dedup()
  if sizes.size < 2 {
    fail mistake("it needs at least two sizes, as in: sizes 40x12 80x24")
  }

  for scene in @script.scenes { scene.check_claims_apply(sizes) }

  Plan {
    command: @command,
    resets: @resets,
    reset_timeout: @reset_timeout,
    bounds: bounds_of(sizes),
    sizes,
    script: @script,
  }
}

fn Scene.check_claims_apply(self, sizes: [Window]) {
  claim if not sizes.is_empty() { succeeds == @is_checked_at(sizes) }

  for rule in @claims {
    if rule.from is some(least) and not sizes.any(window => least.fits_in(window)) {
      message = "this claim is never checked, since none of the plan's sizes is at least {least}"
      fail PlanError { line: rule.line, message }
    }
  }
}

fn bounds_of(sizes: [Window]) -> Bounds {
  claim is_range_of(result, sizes)

  var smallest = sizes[0], largest = sizes[0]
  for window in sizes {
    smallest.columns = min(smallest.columns, window.columns)
    smallest.rows = min(smallest.rows, window.rows)
    largest.columns = max(largest.columns, window.columns)
    largest.rows = max(largest.rows, window.rows)
  }

  Bounds { smallest, largest }
}

fn only(values: [Text]) -> Text {
  [value] = values else fail mistake("expected one value, in quotes if it has spaces")
  value
}

fn parse_window(word: Str) -> Window {
  Window.read(word) else fail mistake("{word} isn't a size such as 80x24, from 1x1 to 65535x65535")
}

// Reads 80, 78..82 or 40..120/20. A range always includes both of its ends.
fn parse_extents(word: Str) -> List<Extent> {
  invalid = mistake("{word} isn't a number from 1 to 65535, or a range such as 40..120/20")
  (range, stride) = word.cut('/')
  (low, high) = range.cut_text("..")
  first = parse_extent(low) else fail invalid
  last = parse_extent(high else low) else fail invalid
  step = parse_extent(stride else "1") else fail invalid
  if last < first or (high is none and stride is not none) { fail invalid }

  var extents = List<Extent>()
  for extent in first..last by step { extents.push(extent) }
  extents + [last]
}

fn parse_key(word: Str) -> tui.Keystroke {
  var key =
    tui.Keystroke.read(word) else fail mistake("{word} isn't a key such as q, enter or ctrl+x")

  // Reading folds shift into a letter from a to z, and drops such a letter's case after alt.
  if key.key is :char(char) {
    if key.mods.has_shift and word.ends_with("{char}") {
      fail mistake("{word} depends on the keyboard, so write the character itself, as in: press ?")
    }

    if key.mods == :alt and word.ends_with("{char.upper_ascii()}") {
      key.key = :char(char.upper_ascii())
    }
  }

  if tui.Pane.new(1, 1, 0).encode_event(:key(key.key, key.mods), 0, 0).is_empty() {
    fail mistake("a terminal can't send {word}")
  }

  key
}

fn parse_time(word: Str) -> Duration {
  if time.parse_duration(word) is some(length) and length > 0s { return length }
  fail mistake("{word} isn't a length of time such as 200ms or 5s")
}

fn parse_label(word: Str) -> Label {
  if word.chars.any(char => char.is_unsafe_to_print()) {
    fail mistake("a screen can't show a tab or another control character")
  }

  Label.of(word) else fail mistake("a label can't be empty")
}

fn parse_expectation(keyword: Str, values: [Text]) -> Expectation {
  match keyword {
    "visible" => :visible(parse_label(only(values)))
    "absent" => :absent(parse_label(only(values)))
    "once" => :once(parse_label(only(values)))
    "centered" => :centered(parse_label(only(values)))
    "aligned" => {
      invalid = mistake("expected left, right or row, and at least two labels")
      if values.size < 3 { fail invalid }
      :aligned(Alignment.from_name(values[0]) else fail invalid, values[1..].map(parse_label))
    }
    else => fail mistake("unknown keyword {keyword}")
  }
}

fn parse_region(values: [Text]) -> Region {
  match values {
    ["rows", rows] => Region { rows: parse_band(rows) }
    ["columns", columns] => Region { columns: parse_band(columns) }
    ["rows", rows, "columns", columns] => Region {
      rows: parse_band(rows),
      columns: parse_band(columns),
    }
    else => fail mistake("expected rows, columns or both, as in: changeable rows 1 columns -8..-1")
  }
}

fn parse_band(word: Str) -> Band {
  invalid = mistake("{word} isn't a place such as 1, 2..5 or -8..-1, where -1 is the last")
  (low, high) = word.cut_text("..")
  first = parse_offset(low) else fail invalid
  last = parse_offset(high else low) else fail invalid
  if first.sign() == last.sign() and last < first { fail invalid }
  Band { first, last }
}

fn parse_offset(text: Str) -> Offset? { Offset.of(try text.to_int()) }
