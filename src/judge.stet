// Turns the runs at one size into findings, and the findings into a verdict.
import ./compare { Stretch, differences, look_alike, names_exactly }
import ./labels { Breach }
import ./plan { Claim, Scene }
import ./routes { Route }
import ./screen { Screen }
import ./trial { Outcome, Stop }

pub data Run { route: Route, outcome: Outcome }

pub data Finding { route: Route, problem: Problem }

pub type Problem = stopped(Stop) | differs(Difference) | breaks(Claim, Breach, Screen)

pub data Difference { fresh: Screen, other: Screen, cells: List<Stretch> }

// A size gets the first of these that any of its findings calls for.
pub table Verdict | word: Str   | meaning: Str {
  unsettled       | "UNSETTLED" | "never settled"
  ended           | "ENDED"     | "ended the program"
  failed          | "FAIL"      | "failed"
  varies          | "VARIES"    | "varied between fresh starts"
  passed          | "pass"      | "passed"
}

spec fn keeps_claims(screen: Screen, scene: Scene) -> Bool {
  every rule in scene.claims { rule.holds(screen) }
}

// With no fresh screen to compare with, only the claims can be checked.
pub spec fn is_flawless(outcome: Outcome, fresh: Outcome, scene: Scene) -> Bool {
  outcome is :settled(screen)
    and keeps_claims(screen, scene)
    and if fresh is :settled(reference) {
      look_alike(reference, screen, scene.changeable)
    } else {
      true
    }
}

// Whether this really went wrong in a run.
spec fn is_problem_of(problem: Problem, outcome: Outcome, fresh: Outcome, scene: Scene) -> Bool {
  match problem {
    :stopped(stop) => outcome is :stopped(actual) and actual == stop
    :differs(found) => fresh is :settled(reference)
      and outcome is :settled(screen)
      and is_difference(found, reference, screen, scene)
    :breaks(rule, _, shown) => outcome is :settled(screen)
      and shown == screen
      and scene.claims.has(rule)
      and not rule.holds(screen)
  }
}

spec fn is_difference(found: Difference, fresh: Screen, other: Screen, scene: Scene) -> Bool {
  found.fresh == fresh
    and found.other == other
    and not look_alike(fresh, other, scene.changeable)
    and names_exactly(found.cells, fresh, other, scene.changeable)
}

spec fn departs(outcome: Outcome, fresh: Outcome, scene: Scene) -> Bool {
  fresh is :settled(reference)
    and outcome is :settled(screen)
    and not look_alike(reference, screen, scene.changeable)
}

// `runs` begins with the fresh start.
pub fn findings(runs: [Run], scene: Scene) -> List<Finding> {
  require not runs.is_empty()
  claim result.is_empty() == every run in runs { is_flawless(run.outcome, runs[0].outcome, scene) }
  claim every run in runs {
    if run.outcome is :stopped(stop) {
      result.has(Finding { route: run.route, problem: :stopped(stop) })
    }
  }

  // No trouble hides another, and none is made up or blamed on the wrong route.
  claim every run in runs {
    if departs(run.outcome, runs[0].outcome, scene) {
      any finding in result {
        finding.route == run.route and finding.problem is :differs(_)
      }
    }
  }

  claim every run in runs, rule in scene.claims {
    if run.outcome is :settled(screen) and not rule.holds(screen) {
      any finding in result {
        finding.route == run.route and finding.problem is :breaks(broken, _, _) and broken == rule
      }
    }
  }

  claim every finding in result {
    any run in runs {
      run.route == finding.route
        and is_problem_of(finding.problem, run.outcome, runs[0].outcome, scene)
    }
  }

  var found = List<Finding>()
  for run in runs {
    own = problems(run.outcome, runs[0].outcome, scene)
    found.append(own.map(problem => Finding { route: run.route, problem }))
  }

  found
}

fn problems(outcome: Outcome, fresh: Outcome, scene: Scene) -> List<Problem> {
  claim result.is_empty() == is_flawless(outcome, fresh, scene)
  claim if outcome is :stopped(stop) { result == [:stopped(stop)] }
  claim if departs(outcome, fresh, scene) {
    any problem in result { problem is :differs(_) }
  }

  claim if outcome is :settled(screen) { names_broken_claims(result, screen, scene) }
  claim every problem in result { is_problem_of(problem, outcome, fresh, scene) }

  match outcome {
    :stopped(stop) => [:stopped(stop)]
    :settled(screen) => {
      broken = broken_claims(screen, scene)
      :settled(reference) = fresh else return broken
      if difference(reference, screen, scene) is some(found) {
        [:differs(found)] + broken
      } else {
        broken
      }
    }
  }
}

fn difference(fresh: Screen, other: Screen, scene: Scene) -> Difference? {
  claim (result is none) == look_alike(fresh, other, scene.changeable)
  claim if result is some(found) { is_difference(found, fresh, other, scene) }

  cells = differences(fresh, other, scene.changeable)
  if cells.is_empty() { return none }
  Difference { fresh, other, cells }
}

spec fn names_broken_claims(found: [Problem], screen: Screen, scene: Scene) -> Bool {
  every rule in scene.claims {
    rule.holds(screen)
      or any problem in found { problem is :breaks(broken, _, _) and broken == rule }
  }
}

fn broken_claims(screen: Screen, scene: Scene) -> List<Problem> {
  claim result.is_empty() == keeps_claims(screen, scene)
  claim names_broken_claims(result, screen, scene)
  claim every problem in result {
    problem is :breaks(rule, _, shown)
      and shown == screen
      and scene.claims.has(rule)
      and not rule.holds(screen)
  }

  scene.claims.filter_map(rule => Problem.breaks(rule, try rule.breach(screen), screen))
}

// Whether two fresh starts differ. Resizing can't then be blamed for any other difference.
pub fn is_unrepeatable(found: [Finding]) -> Bool {
  found.any(finding => finding.route.way.is_fresh and finding.problem is :differs(_))
}

fn Problem.verdict(self, is_unrepeatable: Bool) -> Verdict {
  match self {
    :stopped(stop) => match stop.cause {
      :restless(_) | :changed_late(_) | :blank | :unfinished_frame => :unsettled
      :ended(_) => :ended
      :label_missing(_) => :failed
    }
    :differs(_) => if is_unrepeatable { :varies } else { :failed }
    :breaks(..) => :failed
  }
}

spec fn never_settled(stop: Stop) -> Bool {
  stop.cause is :restless(_) | :changed_late(_) | :blank | :unfinished_frame
}

spec fn is_failure(problem: Problem) -> Bool {
  problem is :breaks(..) or (problem is :stopped(stop) and stop.cause is :label_missing(_))
}

pub fn verdict(found: [Finding]) -> Verdict {
  claim (result == :passed) == found.is_empty()
  claim result
    == if any each in found { each.problem is :stopped(stop) and never_settled(stop) } {
      :unsettled
    } else if any each in found { each.problem is :stopped(stop) and stop.cause is :ended(_) } {
      :ended
    } else if any each in found { is_failure(each.problem) } {
      :failed
    } else if any each in found { each.route.way.is_fresh and each.problem is :differs(_) } {
      :varies
    } else if any each in found { each.problem is :differs(_) } {
      :failed
    } else {
      :passed
    }

  varies = is_unrepeatable(found)
  found.map(finding => finding.problem.verdict(varies)).min_by(each => Int(each)) else :passed
}

// README.md's table of verdicts, in the order that NOTES.md gives them.
pub spec fn deserved(runs: [Run], fresh: Outcome, scene: Scene) -> Verdict {
  if any run in runs { run.outcome is :stopped(stop) and never_settled(stop) } { return :unsettled }
  if any run in runs { run.outcome is :stopped(stop) and stop.cause is :ended(_) } { return :ended }
  if any run in runs {
    run.outcome is :stopped(stop) and stop.cause is :label_missing(_)
  } {
    return :failed
  }

  if any run in runs {
    run.outcome is :settled(screen) and not keeps_claims(screen, scene)
  } {
    return :failed
  }

  if any run in runs {
    run.route.way.is_fresh and departs(run.outcome, fresh, scene)
  } {
    return :varies
  }

  if any run in runs { departs(run.outcome, fresh, scene) } { return :failed }
  :passed
}
