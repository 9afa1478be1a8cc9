import sim
import ./fake_app { FakeApp, Flaw }
import ./helpers { draw, size }
import ./plan
import ./program { Program }
import ./routes { Way }
import ./trial { Cause, Stop }

// Whole surveys of a fake program.

fn survey_of(flaw: Flaw, jobs: Int = 1, lines: Str = "") -> Report {
  parsed = plan.parse("run app\ncolumns 10 20\nrows 3 5\n{lines}")
  run(parsed, parsed.sizes, jobs, shows_progress: false, route => {
    with Program = FakeApp(flaw, route.windows[0]) { trial.run(parsed.script, route) }
  })
}

fn survey_first_size(parsed: Plan) -> Report {
  run(parsed, parsed.sizes[..1], 1, shows_progress: false, route => {
    with Program = FakeApp(:sound, route.windows[0]) { trial.run(parsed.script, route) }
  })
}

// The verdicts at 10x3, 20x3, 10x5 and 20x5.
fn Report.verdicts(self) -> List<Verdict?> { @planned.map(window => @tried.get(window)?.verdict) }

test "a sound program passes, however slow it is" {
  flaw: Flaw = each(:sound, :slow_start, :slow_redraw)
  expect survey_of(flaw, lines: "press a\nonce Quit").verdicts() == List.filled(4, some(:passed))
}

test "each flaw is found, whether sizes are tried in turn or at once" {
  jobs = each(1, 4)
  expect survey_of(:never_clears, jobs).verdicts() == List.filled(4, some(:failed))
  expect survey_of(:spinner, jobs).verdicts() == List.filled(4, some(:unsettled))
  expect survey_of(:crashes_when_narrow, jobs).verdicts() == List.filled(4, some(:ended))
}

test "the explanation names the route that shows a flaw" {
  text = survey_of(:drops_rapid_resizes).text()
  expect text.contains("rapid resizing") and not text.contains("growing")
  expect survey_of(:ignores_height).text().contains("growing: 10x3 > 20x3 > 20x5")
}

test "a claim fails only at the sizes that break it" {
  expect survey_of(:sound, lines: "type 0123456789\nvisible 'App 0123456789'").verdicts()
    == [:failed, :passed, :failed, :passed]
}

test "a map of the fresh starts shows which sizes the trouble comes from" {
  expect survey_of(:crashes_when_narrow).text().contains("""
    Fresh starts alone:
    rows \\ columns     10    20
                 3  ENDED  pass
                 5  ENDED  pass

    With resizing:
    rows \\ columns     10     20
                 3  ENDED  ENDED
    """)

  expect not survey_of(each(:sound, :spinner, :never_clears)).text().contains("Fresh starts alone")
}

// Each size takes over 1800 ms, since it has at least four screens to wait for, and watches one.
test "a size that's interrupted partway isn't reported" (tenths: u8, is_parallel: Bool) {
  limit = 100ms * (Int(tenths) % 120)
  report =
    tasks.limit_waits(limit, () => survey_of(:drops_rapid_resizes, if is_parallel { 4 } else { 1 }))
  whole = survey_of(:drops_rapid_resizes)
  expect report.tried.all((window, tried) => whole.tried.get(window) == tried)
  if limit < 1800ms { expect report.tried.is_empty() }
  if limit > 11s { expect report.tried.size == 4 }
}

test "a size that's interrupted on or between its screens isn't reported" {
  sim.set_max_delay(0ms)
  parsed = plan.parse("run app\nsizes 10x3 20x3\nthen A\npress a\nthen B\npress b")
  start = Clock.monotonic()
  expect survey_first_size(parsed).tried.size == 1

  limit = (Clock.monotonic() - start) * each(0..60) / 60
  expect tasks.limit_waits(limit, () => survey_first_size(parsed)).tried.is_empty()
}

// The verdict on a size, from what each route finds on each screen.

// What a route finds on one screen. It's mostly the usual, so that a single slip often decides.
table Sight | text: Str | is_last: Bool | weight: Int {
  usual     | "ab"      | false         | 40
  different | "Xb"      | false         | 4
  in_region | "aX"      | false         | 4
  forbidden | "ab!"     | false         | 2
  no_label  | ""        | true          | 1
  ending    | ""        | true          | 1
  no_rest   | ""        | true          | 1
}

fn Sight.drawn(number: u8) -> Sight {
  pool = Sight.all.flat_map(sight => List.filled(sight.weight, sight))
  pool[number % pool.size]
}

fn Sight.outcome(self) -> Outcome {
  screen = draw("4x1", @text)
  cause: Cause = match self {
    :no_label => :label_missing("OK")
    :ending => :ended(:exited(1))
    :no_rest => :restless([])
    else => return :settled(screen)
  }

  :stopped(Stop { cause, after: "a key", screen })
}

// The third column is changeable on every screen, and the second on screen B alone. Only C forbids
// a "!". The routes to 4x1 are one of each of the first six ways.
const three_screens = """
  run app
  sizes 3x1 4x1 5x1
  via 9x9
  changeable columns 3
  then B
  press b
  changeable columns 2
  then C
  press c
  absent !
  """

// A slow model of README.md's verdicts. Returns the trouble on one screen, with the way of each
// route.
fn troubles(sights: [List<Sight>], at: Int) -> List<(Way, Verdict)> {
  looks = sights.map(own => match own.get(at) {
    some(:usual | :forbidden) => some("ab")
    some(:in_region) => some(if at == 1 { "ab" } else { "aX" })
    some(:different) => some("Xb")
    else => none
  })

  departs = looks.map(look => look is not none and looks[0] is not none and look != looks[0])
  var found = List<(Way, Verdict)>()
  for index, way in Way.all[..6] {
    match sights[index].get(at) {
      some(:no_rest) => found.push((way, :unsettled))
      some(:ending) => found.push((way, :ended))
      some(:no_label) => found.push((way, :failed))
      some(:forbidden) if at == 2 => found.push((way, :failed))
      else => {}
    }

    if departs[index] and way == :fresh_again { found.push((way, :varies)) }
    if departs[index] and not departs[5] { found.push((way, :failed)) }
  }

  found
}

fn first_that_applies(found: [(Way, Verdict)]) -> Verdict {
  order: [Verdict] = [:unsettled, :ended, :failed, :varies]
  order.first_where(verdict => found.any(each => each.1 == verdict)) else :passed
}

// Reads an explanation as a person would, and returns each screen's name with the routes under it.
fn routes_named(explanation: Str) -> List<(Text, Set<Way>)> {
  var sections = List<(Text, Set<Way>)>(), indent = "  "
  for line in explanation.lines() {
    if line.strip_prefix("  then ") is some(name) {
      sections.push((name, Set()))
      indent = "    "
    } else if Way.all.first_where(way => line.starts_with(indent + way.description)) is some(way) {
      if sections.is_empty() { sections.push(("", Set())) }
      sections[sections.size - 1].1.add(way)
    }
  }

  sections
}

test "whatever each route finds on each screen, the verdicts and the routes named are the model's" (
  numbers: [[u8; 3]; 6],
) {
  sights = numbers.map(own => {
    all = own.map(Sight.drawn)
    copy all[..=all.find_where(sight => sight.is_last) else 2]
  })

  tried = try_size(plan.parse(three_screens), size("4x1"), route => {
    sights[Int(route.way)].map(sight => sight.outcome())
  })

  found = List.filled_by(3, at => troubles(sights, at))
  all = found.flat_map(own => own)
  expect tried.verdict == first_that_applies(all)
  expect tried.fresh == first_that_applies(all.filter(each => each.0.is_fresh))

  sections =
    List.filled_by(3, at => ("{["", "B", "C"][at]}", Set.of(found[at].map(each => each.0))))
  expect routes_named(tried.explanation) == sections.filter(section => not section.1.is_empty())
}

// Trying sizes again alone.

// The sizes of a plan, the largest area first, and of equal areas the wider first.
const by_area = "6x3 6x2 4x3 3x3 4x2 3x2 2x3 2x2"

// What becomes of a size in its first try, and in any other.
data Fate { is_asked: Bool, is_crowded_out: Bool, first: Verdict, later: Verdict }

fn Fate.verdict(self, try_number: Int) -> Verdict {
  if try_number > 1 { @later } else if @is_crowded_out { :unsettled } else { @first }
}

// Every route shows the number of its try, so a report that mixes two tries is like neither.
fn staged(route: Route, verdict: Verdict, try_number: Int) -> Outcome {
  screen = draw(route.target().text(), "{try_number}")
  stop = Stop { cause: :blank, after: "try {try_number}", screen }
  match verdict {
    :unsettled => :stopped(stop)
    :ended => :stopped(Stop { ..stop, cause: :ended(:exited(1)) })
    :failed => :stopped(Stop { ..stop, cause: :label_missing("OK") })
    :varies if route.way == :fresh_again => :settled(draw(route.target().text(), "?"))
    :varies | :passed => :settled(screen)
  }
}

// These have a size for each try that has begun, been finished, or begun beside another.
type Logbook {
  begun: List<Window> = [],
  finished: List<Window> = [],
  has_crowded_retry: Bool = false,
}

shared port Tries = Logbook { begin, finish, contents }

// Returns the number of the try that this route is part of.
fn Logbook.begin(edit self, route: Route) -> Int {
  window = route.target()
  if route.way == :fresh {
    if @begun.has(window) and @begun.size > @finished.size { @has_crowded_retry = true }
    @begun.push(window)
  }

  @begun.count(each => each == window)
}

fn Logbook.finish(edit self, route: Route) {
  if route.way == :fresh_again { @finished.push(route.target()) }
}

fn Logbook.contents(self) -> Logbook { self }

type Jobs = Int where 1 <= it <= 9

// Each route takes 10 ms, and Ctrl-C comes at `limit`.
fn expect_retries(fates: [Fate], jobs: Jobs, limit: Duration) {
  parsed = plan.parse("run app\nsizes {by_area}")
  fate_of = Map.of_pairs(List.filled_by(8, at => (by_area.words().map(size)[at], fates[at])))
  sizes = parsed.sizes.filter(window => fate_of[window].is_asked)
  (report, log) = with Tries = Logbook {} {
    surveyed = tasks.limit_waits(
      limit,
      () => run(parsed, sizes, jobs, shows_progress: false, route => {
        if tasks.is_canceled() { fail Interrupted {} }
        try_number = Tries.begin(route)
        if tasks.sleep(10ms) is not :woke { fail Interrupted {} }
        Tries.finish(route)
        [staged(route, fate_of[route.target()].verdict(try_number), try_number)]
      }),
    )

    (surveyed, Tries.contents())
  }

  var retries = List<Window>()
  for window, fate in fate_of {
    if jobs == 1 or sizes.size == 1 or not fate.is_asked or fate.verdict(1) != :unsettled {
      continue
    }

    retries.push(window)
    if fate.later == :unsettled { break }
  }

  // Ctrl-C only cuts the tries short.
  expect log.begun == (sizes + retries).first_items(log.begun.size) and not log.has_crowded_retry
  if limit == forever { expect log.finished.size == sizes.size + retries.size }

  for window in parsed.sizes {
    tries = log.finished.count(each => each == window)
    latest =
      try_size(parsed, window, route => [staged(route, fate_of[window].verdict(tries), tries)])
    expect report.tried.get(window) == if tries > 0 { some(latest) } else { none }
  }

  left_over = sizes.count(window => {
    log.finished.count(each => each == window) == 1 and fate_of[window].verdict(1) == :unsettled
  })

  expect report.unconfirmed == if jobs == 1 or sizes.size == 1 { 0 } else { left_over }
}

test "just the right sizes are tried again, alone and in order, and each reports its latest try" (
  fates: [Fate; 8],
  jobs: Jobs,
) {
  expect_retries(fates, jobs, forever)
}

test "whenever Ctrl-C comes, each size reports its latest whole try" (
  fates: [Fate; 8],
  jobs: Jobs,
  hundredths: u8,
) {
  expect_retries(fates, jobs, 10ms * (Int(hundredths) % 50))
}

test "of sizes that are all crowded out, each is tried again, or as many as Ctrl-C leaves time for" {
  fate = Fate { is_asked: true, is_crowded_out: true, first: :passed, later: each(Verdict.all) }
  expect_retries(List.filled(8, fate), 8, each(forever, 45ms, 65ms, 205ms))
}
