// Turns the runs at one size into findings on each screen, and the findings into a verdict.
import ./compare { Stretch, differences, look_alike, names_exactly }
import ./labels { Breach }
import ./plan { Claim, Scene, Script }
import ./routes { Route }
import ./screen { Screen }
import ./trial { Outcome, Stop }

// `outcomes` follows the plan's screens, and ends early if the run was stopped.
pub data Run { route: Route, outcomes: List<Outcome> }

pub data Finding { route: Route, problem: Problem }

pub type Problem = stopped(Stop) | differs(Difference) | breaks(Claim, Breach, Screen)

pub data Difference { fresh: Screen, other: Screen, cells: List<Stretch> }

// A size gets the first of these that any of its findings calls for, on any screen.
pub table Verdict | word: Str   | meaning: Str {
  unsettled       | "UNSETTLED" | "never settled"
  ended           | "ENDED"     | "ended the program"
  failed          | "FAIL"      | "failed"
  varies          | "VARIES"    | "varied between fresh starts"
  passed          | "pass"      | "passed"
}

spec fn keeps_claims(screen: Screen, scene: Scene) -> Bool {
  every rule in scene.claims { rule.holds(screen) }
}

// With no fresh screen to compare with, only the claims can be checked.
spec fn is_flawless(outcome: Outcome, fresh: read Outcome?, scene: Scene) -> Bool {
  outcome is :settled(screen)
    and keeps_claims(screen, scene)
    and if fresh is some(:settled(reference)) {
      look_alike(reference, screen, scene.changeable)
    } else {
      true
    }
}

// Whether a run reached every screen of the plan, and each was as it should be.
pub spec fn Run.passes(self, fresh: Run, script: Script) -> Bool {
  every at, scene in script.scenes { at < @outcomes.size and @has_no_flaw_on(at, fresh, scene) }
}

pub spec fn Run.has_no_flaw_on(self, at: Int, fresh: Run, scene: Scene) -> Bool {
  if 0 <= at < @outcomes.size {
    is_flawless(@outcomes[at], fresh.outcomes.get(at), scene)
  } else {
    true
  }
}

// Whether this really went wrong in a run.
spec fn is_problem_of(
  problem: Problem,
  outcome: Outcome,
  fresh: read Outcome?,
  scene: Scene,
) -> Bool {
  match problem {
    :stopped(stop) => outcome is :stopped(actual) and actual == stop
    :differs(found) => fresh is some(:settled(reference))
      and outcome is :settled(screen)
      and is_difference(found, reference, screen, scene)
    :breaks(rule, _, shown) => outcome is :settled(screen)
      and shown == screen
      and scene.claims.has(rule)
      and not rule.holds(screen)
  }
}

spec fn is_difference(found: Difference, fresh: Screen, other: Screen, scene: Scene) -> Bool {
  found.fresh == fresh
    and found.other == other
    and not look_alike(fresh, other, scene.changeable)
    and names_exactly(found.cells, fresh, other, scene.changeable)
}

spec fn departs(outcome: Outcome, fresh: read Outcome?, scene: Scene) -> Bool {
  fresh is some(:settled(reference))
    and outcome is :settled(screen)
    and not look_alike(reference, screen, scene.changeable)
}

// Judges one screen, which is at `at` among the plan's. `runs` begins with the fresh start.
// Nothing is said of a run that was stopped on an earlier screen.
pub fn findings(runs: [Run], at: Size, scene: Scene) -> List<Finding> {
  require not runs.is_empty()
  spec reference = runs[0].outcomes.get(at)
  claim result.is_empty() == every run in runs {
    if at < run.outcomes.size { is_flawless(run.outcomes[at], reference, scene) }
  }

  claim every run in runs {
    if at < run.outcomes.size and run.outcomes[at] is :stopped(stop) {
      result.has(Finding { route: run.route, problem: :stopped(stop) })
    }
  }

  // No trouble hides another, and none is made up or blamed on the wrong route.
  claim every run in runs {
    if at < run.outcomes.size and departs(run.outcomes[at], reference, scene) {
      any finding in result {
        finding.route == run.route and finding.problem is :differs(_)
      }
    }
  }

  claim every run in runs, rule in scene.claims {
    if at < run.outcomes.size and run.outcomes[at] is :settled(screen) and not rule.holds(screen) {
      any finding in result {
        finding.route == run.route and finding.problem is :breaks(broken, _, _) and broken == rule
      }
    }
  }

  claim every finding in result {
    any run in runs {
      run.route == finding.route
        and at < run.outcomes.size
        and is_problem_of(finding.problem, run.outcomes[at], reference, scene)
    }
  }

  var found = List<Finding>()
  for run in runs {
    if at >= run.outcomes.size { continue }
    own = problems(run.outcomes[at], runs[0].outcomes.get(at), scene)
    found.append(own.map(problem => Finding { route: run.route, problem }))
  }

  found
}

fn problems(outcome: Outcome, fresh: read Outcome?, scene: Scene) -> List<Problem> {
  claim result.is_empty() == is_flawless(outcome, fresh, scene)
  claim if outcome is :stopped(stop) { result == [:stopped(stop)] }
  claim if departs(outcome, fresh, scene) {
    any problem in result { problem is :differs(_) }
  }

  claim if outcome is :settled(screen) { names_broken_claims(result, screen, scene) }
  claim every problem in result { is_problem_of(problem, outcome, fresh, scene) }

  match outcome {
    :stopped(stop) => [:stopped(stop)]
    :settled(screen) => {
      broken = broken_claims(screen, scene)
      some(:settled(reference)) = fresh else return broken
      if difference(reference, screen, scene) is some(found) {
        [:differs(found)] + broken
      } else {
        broken
      }
    }
  }
}

fn difference(fresh: Screen, other: Screen, scene: Scene) -> Difference? {
  claim (result is none) == look_alike(fresh, other, scene.changeable)
  claim if result is some(found) { is_difference(found, fresh, other, scene) }

  cells = differences(fresh, other, scene.changeable)
  if cells.is_empty() { return none }
  Difference { fresh, other, cells }
}

spec fn names_broken_claims(found: [Problem], screen: Screen, scene: Scene) -> Bool {
  every rule in scene.claims {
    rule.holds(screen)
      or any problem in found { problem is :breaks(broken, _, _) and broken == rule }
  }
}

fn broken_claims(screen: Screen, scene: Scene) -> List<Problem> {
  claim result.is_empty() == keeps_claims(screen, scene)
  claim names_broken_claims(result, screen, scene)
  claim every problem in result {
    problem is :breaks(rule, _, shown)
      and shown == screen
      and scene.claims.has(rule)
      and not rule.holds(screen)
  }

  scene.claims.filter_map(rule => Problem.breaks(rule, try rule.breach(screen), screen))
}

// Whether two fresh starts differ. Resizing can't then be blamed for any other difference.
pub fn is_unrepeatable(found: [Finding]) -> Bool {
  found.any(finding => finding.route.way.is_fresh and finding.problem is :differs(_))
}

fn Problem.verdict(self, is_unrepeatable: Bool) -> Verdict {
  match self {
    :stopped(stop) => match stop.cause {
      :restless(_) | :changed_late(_) | :blank | :unfinished_frame => :unsettled
      :ended(_) => :ended
      :label_missing(_) => :failed
    }
    :differs(_) => if is_unrepeatable { :varies } else { :failed }
    :breaks(..) => :failed
  }
}

spec fn never_settled(stop: Stop) -> Bool {
  stop.cause is :restless(_) | :changed_late(_) | :blank | :unfinished_frame
}

spec fn is_failure(problem: Problem) -> Bool {
  problem is :breaks(..) or (problem is :stopped(stop) and stop.cause is :label_missing(_))
}

pub fn verdict(found: [Finding]) -> Verdict {
  claim (result == :passed) == found.is_empty()
  claim result
    == if any each in found { each.problem is :stopped(stop) and never_settled(stop) } {
      :unsettled
    } else if any each in found { each.problem is :stopped(stop) and stop.cause is :ended(_) } {
      :ended
    } else if any each in found { is_failure(each.problem) } {
      :failed
    } else if any each in found { each.route.way.is_fresh and each.problem is :differs(_) } {
      :varies
    } else if any each in found { each.problem is :differs(_) } {
      :failed
    } else {
      :passed
    }

  varies = is_unrepeatable(found)
  worst(found.map(finding => finding.problem.verdict(varies)))
}

pub fn worst(verdicts: [Verdict]) -> Verdict {
  claim result == :passed or verdicts.has(result)
  claim every other in verdicts { Int(result) <= Int(other) }

  verdicts.min_by(each => Int(each)) else :passed
}

// README.md's table of verdicts, in the order that NOTES.md gives them, for one screen.
pub spec fn deserved_on(runs: [Run], at: Size, scene: Scene) -> Verdict {
  if any run in runs {
    run.outcomes.get(at) is some(:stopped(stop)) and never_settled(stop)
  } {
    return :unsettled
  }

  if any run in runs {
    run.outcomes.get(at) is some(:stopped(stop)) and stop.cause is :ended(_)
  } {
    return :ended
  }

  if any run in runs {
    run.outcomes.get(at) is some(:stopped(stop)) and stop.cause is :label_missing(_)
  } {
    return :failed
  }

  if any run in runs {
    run.outcomes.get(at) is some(:settled(screen)) and not keeps_claims(screen, scene)
  } {
    return :failed
  }

  fresh = runs.first()?.outcomes.get(at)
  if any run in runs {
    run.route.way.is_fresh and at < run.outcomes.size and departs(run.outcomes[at], fresh, scene)
  } {
    return :varies
  }

  if any run in runs {
    at < run.outcomes.size and departs(run.outcomes[at], fresh, scene)
  } {
    return :failed
  }

  :passed
}

spec fn is_called_for(wanted: Verdict, runs: [Run], script: Script) -> Bool {
  any at, scene in script.scenes { deserved_on(runs, at, scene) == wanted }
}

// A size gets the first verdict that applies on any screen.
pub spec fn deserved(runs: [Run], script: Script) -> Verdict {
  if is_called_for(:unsettled, runs, script) { return :unsettled }
  if is_called_for(:ended, runs, script) { return :ended }
  if is_called_for(:failed, runs, script) { return :failed }
  if is_called_for(:varies, runs, script) { return :varies }
  :passed
}
