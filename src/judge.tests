import ./helpers { draw, size }
import ./plan
import ./routes { Way }
import ./trial { Cause }

fn shows(way: Way, output: Str) -> Run {
  Run { route: Route { way, windows: [size("8x2")] }, outcomes: [:settled(draw("8x2", output))] }
}

fn stops(way: Way, cause: Cause) -> Run {
  Run { ..shows(way, ""), outcomes: [:stopped(Stop { cause, after: "", screen: draw("8x2", "") })] }
}

fn judged(runs: [Run], lines: Str = "") -> Verdict {
  verdict(findings(runs, 0, plan.parse("run app\nsizes 1x1 8x2 9x3\n{lines}").script.scenes[0]))
}

test "a size passes if every route shows what a fresh start does" {
  expect judged([shows(:fresh, "a"), shows(:grow, "a"), shows(:fresh_again, "a")]) == :passed
  expect judged([shows(:fresh, "a"), shows(:grow, "b"), shows(:fresh_again, "a")]) == :failed
  expect judged([shows(:fresh, "a1"), shows(:grow, "a2")], "changeable columns 2") == :passed
}

test "resizing isn't blamed if two fresh starts differ, but a claim still counts" {
  runs = [shows(:fresh, "1"), shows(:grow, "2"), shows(:fresh_again, "3")]
  expect judged(runs) == :varies
  expect judged(runs, "visible OK") == :failed
}

test "a difference doesn't hide a missing label, nor a broken claim an ending" {
  varying = [shows(:fresh, "1"), shows(:fresh_again, "2")]
  expect judged(varying + [stops(:grow, :label_missing("OK"))]) == :failed
  expect judged(varying + [stops(:grow, :ended(:killed(9)))], "visible OK") == :ended
}

test "a claim applies from its size up" {
  runs = [shows(:fresh, "a")]
  expect judged(runs, "from {each("8x2", "1x1")} visible OK") == :failed
  expect judged(runs, "from {each("9x1", "1x3")} visible OK") == :passed
}

test "a claim is checked after resizing, even in a changeable region" {
  expect judged([shows(:fresh, "a\nOK"), shows(:shrink, "a")], "changeable rows 2\nvisible OK")
    == :failed
}

test "a run that gave no screen decides the verdict" {
  runs = [shows(:fresh, "a"), shows(:grow, "b")]
  expect judged(runs + [stops(:shrink, :ended(:exited(0)))]) == :ended
  expect judged(runs + [stops(:shrink, :ended(:exited(0))), stops(:rapid, :blank)]) == :unsettled
  expect judged([stops(:fresh, :restless([])), shows(:grow, "a")]) == :unsettled
  expect judged([stops(:fresh, :changed_late([])), shows(:grow, "a")]) == :unsettled
  expect judged([stops(:fresh, :label_missing("OK")), shows(:grow, "a")]) == :failed
}
