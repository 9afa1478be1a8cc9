// Maps the verdicts by width and height.
import unicode
import ./judge { Verdict }
import ./window { Window }

// The record of one whole try of a size. `fresh` is the verdict on the fresh starts alone.
pub data Tried { verdict: Verdict, fresh: Verdict, explanation: Text }

// `tried` only has the sizes at which every route was run. `unconfirmed` counts those that never
// settled beside other sizes, and weren't tried again alone.
pub data Report { planned: List<Window>, tried: Map<Window, Tried>, unconfirmed: Int = 0 }

// A map with more widths than this is printed in parts, so that its lines don't wrap.
const widths_per_part = 8

pub spec fn Report.has_passed(self, window: Window) -> Bool {
  @tried.has(window) and @tried[window].verdict == :passed
}

pub fn Report.exit_code(self, asked: [Window]) -> u8 {
  claim result == if every window in asked { @has_passed(window) } { 0 } else { 1 }

  if asked.all(window => @tried.get(window)?.verdict == :passed) { 0 } else { 1 }
}

// The map comes last, where it's still in view after a long list of differences.
pub fn Report.text(self) -> Text {
  var text = ""
  for window in @planned {
    if @tried.get(window) is some(tried) and tried.verdict != :passed {
      text.add("{window} {tried.verdict.word}\n{tried.explanation}\n")
    }
  }

  // Routes pass through other sizes, so trouble at one size can spread over the whole map. The
  // fresh starts show where it comes from.
  if @tried.any((_, tried) => tried.fresh != :passed)
      and @tried.any((_, tried) => tried.fresh != tried.verdict) {
    text.add("Fresh starts alone:\n{@map(window => @fresh_mark(window))}With resizing:\n")
  }

  "{text}{@map(window => @mark(window))}{@summary()}\n"
}

pub fn Report.warning(self) -> Text? {
  if @unconfirmed == 0 { return none }
  (were, them) = if @unconfirmed == 1 { ("wasn't", "it") } else { ("weren't", "them") }
  "{@unconfirmed} of the sizes that never settled {were} tried again alone, so check {them} with --jobs 1"
}

fn Report.mark(self, window: Window) -> Str {
  claim (result == "pass") == @has_passed(window)
  claim (result == "-") == not @tried.has(window)
  claim if @tried.has(window) { result == @tried[window].verdict.word }

  @tried.get(window)?.verdict.word else "-"
}

fn Report.fresh_mark(self, window: Window) -> Str {
  claim (result == "pass") == (@tried.has(window) and @tried[window].fresh == :passed)
  claim (result == "-") == not @tried.has(window)
  claim if @tried.has(window) { result == @tried[window].fresh.word }

  @tried.get(window)?.fresh.word else "-"
}

fn Report.map(self, mark: fn(Window) -> Str) -> Text {
  widths = Set.of(@planned.map(window => window.columns)).keys().sorted()
  heights = Set.of(@planned.map(window => window.rows)).keys().sorted()

  var text = ""
  for part in widths.chunks(widths_per_part) {
    var lines: List<List<Text>> = [["rows \\ columns"] + part.map(columns => "{columns}")]
    for rows in heights {
      lines.push(["{rows}"] + part.map(columns => "{mark(Window { columns, rows })}"))
    }

    text.add(unicode.format_table(lines, List.filled(part.size + 1, unicode.Align.right)))
    text.add("\n")
  }

  text
}

fn Report.summary(self) -> Text {
  var counts = List<Text>()
  for verdict in reverse Verdict.all {
    count = @tried.count((_, tried) => tried.verdict == verdict)
    if count > 0 or verdict == :passed { counts.push("{count} {verdict.meaning}") }
  }

  untried = @planned.count(window => not @tried.has(window))
  if untried > 0 { counts.push("{untried} not tried") }
  "{@planned.size} sizes: {counts.join(", ")}. A size that's marked - or isn't shown wasn't tried."
}
