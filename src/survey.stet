// Runs every route to every size.
import io
import tasks
import ./explain
import ./judge { Run, Verdict, deserved, deserved_on }
import ./plan { Plan, Scene, Script }
import ./program { Interrupted }
import ./report { Report, Tried }
import ./routes { Route, routes_to }
import ./trial { Outcome, is_whole }
import ./window { Window }

spec fn has_only_whole_tries(report: Report) -> Bool {
  every window, recorded in report.tried {
    any try_size(_, size, _) returned tried { size == window and tried == recorded }
  }
}

// Tries `sizes`, `jobs` of them at a time, and then alone those that the others may have unsettled.
// If it's canceled, the report has the tries that were done.
pub fn run<E>(
  plan: Plan,
  sizes: [Window],
  jobs: Int,
  shows_progress: Bool,
  run_route: concurrent fn(Route) -> List<Outcome> fails E | Interrupted,
) -> Report {
  claim if succeeds { result.planned == plan.sizes }

  // A size is only in the report if it was tried to the end, and then with its own verdict.
  claim if succeeds { has_only_whole_tries(result) }

  claim if succeeds {
    retry_alone.calls.size == if jobs > 1 and sizes.size > 1 { 1 } else { 0 }
  }

  results = tasks.map(sizes, max_tasks: jobs, window => {
    tried = try_size(plan, window, run_route) catch Interrupted(_) { return none }
    if shows_progress { announce(window, tried) }
    some((window, tried))
  })

  var report = Report {
    planned: plan.sizes,
    tried: Map.of_pairs(results.filter_map(result => result)),
  }

  prove has_only_whole_tries(report)
  if jobs > 1 and sizes.size > 1 { retry_alone(edit report, plan, shows_progress, run_route) }
  report
}

// All copies are read on one core, and a tester that falls behind sees half-drawn screens. A size
// that's unsettled alone too suggests that the program really moves, so it's the last to be tried.
fn retry_alone<E>(
  edit report: Report,
  plan: Plan,
  shows_progress: Bool,
  run_route: fn(Route) -> List<Outcome> fails E | Interrupted,
) {
  claim report.planned == old report.planned

  // No other verdict gets a second chance, and nothing follows a size that's unsettled alone.
  claim before try_size(_, window, _) {
    (old report).tried.get(window)?.verdict == :unsettled
      and every try_size(_, _, _) returned tried { tried.verdict != :unsettled }
  }

  // A size keeps its first try unless a new one is finished, which replaces it. None is lost.
  claim every window, _ in (old report).tried { report.tried.has(window) }
  claim every try_size(_, size, _) returned tried { report.tried.get(size) == tried }
  claim every window, recorded in report.tried {
    (old report).tried.get(window) == recorded
      or any try_size(_, size, _) returned tried { size == window and tried == recorded }
  }

  unsettled = report.tried.keys().filter(window => report.tried[window].verdict == :unsettled)
  report.unconfirmed = unsettled.size
  spec unsorted = unsettled
  queue = unsettled.sorted_by(window => (-window.columns * window.rows, -window.columns))
  proof permutation_distinct(queue, unsorted, window => window)
  prove queue.all_distinct(window => window)
  for at, window in queue {
    invariant every try_size(_, size, _) returned tried {
      queue[..at].has(size) and report.tried.get(size) == tried
    }

    tried = try_size(plan, window, run_route) catch Interrupted(_) { return }
    if shows_progress { announce(window, tried) }
    report.tried[window] = tried
    report.unconfirmed -= 1
    if tried.verdict == :unsettled { return }
  }
}

fn announce(window: Window, tried: Tried) { io.print_error("{window} {tried.verdict.word}") }

fn try_size<E>(plan: Plan, window: Window, run_route: fn(Route) -> List<Outcome> fails E) -> Tried {
  // A size is judged on a run of every planned route, and not at all if one was interrupted.
  claim before assess(runs, script) {
    script == plan.script
      and runs.map(run => run.route) == routes_to(window, plan.bounds, plan.script.detours)
  }

  claim before assess(runs, _) {
    every run in runs {
      any try_route(route, _) returned made { route == run.route and made == run }
    }
  }

  claim if succeeds { last assess returned tried and tried == result }

  routes = routes_to(window, plan.bounds, plan.script.detours)
  assess(routes.map(route => try_route(route, run_route)), plan.script)
}

fn try_route<E>(route: Route, run_route: fn(Route) -> List<Outcome> fails E) -> Run {
  Run { route, outcomes: run_route(route) }
}

// The findings are put into words at once, so that a long survey doesn't keep its screens.
fn assess(runs: [Run], script: Script) -> Tried {
  require not runs.is_empty() and runs.all(run => is_whole(run.outcomes, script))
  claim result.verdict == deserved(runs, script)
  claim (result.verdict == :passed) == every run in runs { run.passes(runs[0], script) }
  claim (result.fresh == :passed) == every run in runs {
    if run.route.way.is_fresh { run.passes(runs[0], script) }
  }

  // A run that fell short has a flaw on the screen where it stopped.
  prove every run in runs {
    last = run.outcomes.size - 1
    last == script.scenes.size - 1 or not run.has_no_flaw_on(last, runs[0], script.scenes[last])
  }

  parts = List.filled_by(script.scenes.size, at => assess_screen(runs, at, script.scenes[at]))
  Tried {
    verdict: judge.worst(parts.map(part => part.verdict)),
    fresh: judge.worst(parts.map(part => part.fresh)),
    explanation: parts.map(part => part.section).join(""),
  }
}

// What one screen adds to its size's record. `section` is its part of the explanation.
data AssessedScreen { verdict: Verdict, fresh: Verdict, section: Text }

fn assess_screen(runs: [Run], at: Size, scene: Scene) -> AssessedScreen {
  require not runs.is_empty()
  claim result.verdict == deserved_on(runs, at, scene)
  claim (result.verdict == :passed) == every run in runs { run.has_no_flaw_on(at, runs[0], scene) }
  claim (result.fresh == :passed) == every run in runs {
    if run.route.way.is_fresh { run.has_no_flaw_on(at, runs[0], scene) }
  }

  found = judge.findings(runs, at, scene)
  AssessedScreen {
    verdict: judge.verdict(found),
    fresh: judge.verdict(found.filter(finding => finding.route.way.is_fresh)),
    section: explain.section(found, scene),
  }
}
