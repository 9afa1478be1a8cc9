// Runs every route to every size.
import io
import tasks
import ./explain
import ./judge { Run, deserved, is_flawless }
import ./plan { Plan, Script }
import ./program { Interrupted }
import ./report { Report, Tried }
import ./routes { Route, routes_to }
import ./trial { Outcome }
import ./window { Window }

// Tries `sizes`, `jobs` of them at a time. If it's canceled, the report has those that were done.
pub fn run<E>(
  plan: Plan,
  sizes: [Window],
  jobs: Int,
  shows_progress: Bool,
  run_route: concurrent fn(Route) -> Outcome fails E | Interrupted,
) -> Report {
  claim if succeeds { result.planned == plan.sizes }

  // A size is only in the report if it was tried to the end, and then with its own verdict.
  claim if succeeds {
    every window, recorded in result.tried {
      any try_size(_, size, _) returned tried { size == window and tried == recorded }
    }
  }

  results = tasks.map(sizes, max_tasks: jobs, window => {
    tried = try_size(plan, window, run_route) catch Interrupted(_) { return none }
    if shows_progress { io.print_error("{window} {tried.verdict.word}") }
    some((window, tried))
  })

  Report { planned: plan.sizes, tried: Map.of_pairs(results.filter_map(result => result)) }
}

fn try_size<E>(plan: Plan, window: Window, run_route: fn(Route) -> Outcome fails E) -> Tried {
  // A size is judged on a run of every planned route, and not at all if one was interrupted.
  claim before assess(runs, script) {
    script == plan.script
      and runs.map(run => run.route) == routes_to(window, plan.bounds, plan.script.detours)
  }

  claim before assess(runs, _) {
    every run in runs {
      any try_route(route, _) returned made { route == run.route and made == run }
    }
  }

  claim if succeeds { last assess returned tried and tried == result }

  routes = routes_to(window, plan.bounds, plan.script.detours)
  assess(routes.map(route => try_route(route, run_route)), plan.script)
}

fn try_route<E>(route: Route, run_route: fn(Route) -> Outcome fails E) -> Run {
  Run { route, outcome: run_route(route) }
}

// The findings are put into words at once, so that a long survey doesn't keep its screens.
fn assess(runs: [Run], script: Script) -> Tried {
  require not runs.is_empty()
  spec reference = runs[0].outcome
  claim result.verdict == deserved(runs, reference, script)
  claim (result.verdict == :passed)
    == every run in runs { is_flawless(run.outcome, reference, script) }
  claim (result.fresh == :passed) == every run in runs {
    if run.route.way.is_fresh { is_flawless(run.outcome, reference, script) }
  }

  found = judge.findings(runs, script)
  Tried {
    verdict: judge.verdict(found),
    fresh: judge.verdict(found.filter(finding => finding.route.way.is_fresh)),
    explanation: explain.findings(found, script.changeable),
  }
}
