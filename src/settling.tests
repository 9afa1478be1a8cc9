import ./helpers { draw }
import ./regions { Band }

const resting = Activity { drawing_since: none, has_unshown: false }

fn Settling.at(self, now: Duration, activity: Activity = resting) -> Progress {
  @progress(activity, 200ms, 5s, now)
}

test "each change starts the quiet time again" {
  var settling = Settling(draw("8x2", ""))
  expect settling.at(199ms) == :waiting and settling.at(200ms) == :settled
  settling.see(draw("8x2", "a"), [], 150ms)
  expect settling.at(349ms) == :waiting and settling.at(350ms) == :settled
}

test "the same picture, or a changeable cell, doesn't" {
  clock = [Region { rows: Band { first: -1 } }]
  var settling = Settling(draw("8x2", "a\n12:00"))
  settling.see(draw("8x2", "a\n12:00"), clock, 100ms)
  settling.see(draw("8x2", "a\n12:01"), clock, 190ms)
  expect settling.at(200ms) == :settled and settling.screen == draw("8x2", "a\n12:01")
}

test "a screen that still moves at the timeout never settled" {
  var settling = Settling(draw("8x2", "a |"))
  settling.see(draw("8x2", "a /"), [], 4900ms)
  expect settling.at(4999ms) == :waiting and settling.at(5s) == :never_settled
  expect settling.last_change.map(stretch => "{stretch.row}:{stretch.columns}") == ["1:3"]
}

test "half a frame is never judged, and a working program is judged last" {
  var settling = Settling(draw("8x2", "a"))
  drawing = Activity { ..resting, drawing_since: 0s }
  behind = Activity { ..resting, has_unshown: true }
  expect settling.at(1s, drawing) == :waiting and settling.at(5s, drawing) == :never_settled
  expect settling.at(1s, behind) == :waiting and settling.at(5s, behind) == :settled
  settling.see_state(true, 200ms)
  expect settling.at(1s) == :waiting and settling.at(5s) == :settled
}

test "the quiet time starts again when work ends, even if the screen changed during it" {
  var settling = Settling(draw("8x2", "a"))
  expect not settling.needs_state(200ms, 199ms) and settling.needs_state(200ms, 200ms)
  settling.see_state(true, 200ms)
  settling.see(draw("8x2", "b"), [], 350ms)
  expect settling.needs_state(200ms, 400ms)
  settling.see_state(false, 400ms)
  expect not settling.needs_state(200ms, 599ms) and settling.needs_state(200ms, 600ms)
  expect settling.at(599ms) == :waiting and settling.at(600ms) == :settled
}

test "work that ends just before the timeout doesn't put the judgment off any longer" {
  var settling = Settling(draw("8x2", "a"))
  settling.see_state(true, 200ms)
  settling.see_state(false, 4900ms)
  expect settling.at(4999ms) == :waiting and settling.at(5s) == :settled
}

test "a frame that's open at the timeout gets its own time to end, unless the screen is moving" {
  var settling = Settling(draw("8x2", "a"))
  drawing = Activity { ..resting, drawing_since: 4900ms }
  expect settling.at(9899ms, drawing) == :waiting and settling.at(9900ms, drawing) == :never_settled
  settling.see(draw("8x2", "b"), [], 4850ms)
  expect settling.at(5s, drawing) == :never_settled
}

test "output that doesn't pause has to leave the screen still for a whole timeout" {
  var settling = Settling(draw("8x2", "a"))
  behind = Activity { ..resting, has_unshown: true }
  settling.see(draw("8x2", "b"), [], 3s)
  expect settling.at(7999ms, behind) == :waiting and settling.at(8s, behind) == :settled
  expect settling.at(6s) == :settled
  settling.see(draw("8x2", "c"), [], 6s)
  expect settling.at(6s, behind) == :never_settled
}
