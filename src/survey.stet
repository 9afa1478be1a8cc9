// Runs every route to every size.
import io
import tasks
import ./explain
import ./judge { Run }
import ./plan { Plan }
import ./program { Interrupted }
import ./report { Report, Tried }
import ./routes { Route, routes_to }
import ./trial { Outcome }
import ./window { Window }

// Tries `sizes`, `jobs` of them at a time. If it's canceled, the report has those that were done.
pub fn run<E>(
  plan: Plan,
  sizes: [Window],
  jobs: Int,
  shows_progress: Bool,
  run_route: concurrent fn(Route) -> Outcome fails E | Interrupted,
) -> Report {
  results = tasks.map(sizes, max_tasks: jobs, window => {
    tried = try_size(plan, window, run_route) catch Interrupted(_) { return none }
    if shows_progress { io.print_error("{window} {tried.verdict.word}") }
    some((window, tried))
  })

  Report { planned: plan.sizes, tried: Map.of_pairs(results.filter_map(result => result)) }
}

// The findings are put into words at once, so that a long survey doesn't keep its screens.
fn try_size<E>(plan: Plan, window: Window, run_route: fn(Route) -> Outcome fails E) -> Tried {
  routes = routes_to(window, plan.bounds, plan.script.detours)
  runs = routes.map(route => Run { route, outcome: run_route(route) })
  found = judge.findings(runs, plan.script)
  Tried {
    verdict: judge.verdict(found),
    fresh: judge.verdict(found.filter(finding => finding.route.way.is_fresh)),
    explanation: explain.findings(found, plan.script.changeable),
  }
}
