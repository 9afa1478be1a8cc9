import ./helpers { draw }
import ./regions { Band }

const resting = Activity { drawing_since: none, has_unshown: false }

fn Watch.at(self, now: Duration, activity: Activity = resting) -> Progress {
  @progress(activity, 200ms, 5s, now)
}

test "each change starts the quiet time again" {
  var watch = Watch(draw("8x2", ""))
  expect watch.at(199ms) == :waiting and watch.at(200ms) == :settled
  watch.see(draw("8x2", "a"), [], 150ms)
  expect watch.at(349ms) == :waiting and watch.at(350ms) == :settled
}

test "the same picture, or a changeable cell, doesn't" {
  clock = [Region { rows: Band { first: -1 } }]
  var watch = Watch(draw("8x2", "a\n12:00"))
  watch.see(draw("8x2", "a\n12:00"), clock, 100ms)
  watch.see(draw("8x2", "a\n12:01"), clock, 190ms)
  expect watch.at(200ms) == :settled and watch.screen == draw("8x2", "a\n12:01")
}

test "a screen that still moves at the timeout never settled" {
  var watch = Watch(draw("8x2", "a |"))
  watch.see(draw("8x2", "a /"), [], 4900ms)
  expect watch.at(4999ms) == :waiting and watch.at(5s) == :never_settled
  expect watch.last_change.map(stretch => "{stretch.row}:{stretch.columns}") == ["1:3"]
}

test "half a frame is never judged, and a working program is judged last" {
  var watch = Watch(draw("8x2", "a"))
  drawing = Activity { ..resting, drawing_since: 0s }
  behind = Activity { ..resting, has_unshown: true }
  expect watch.at(1s, drawing) == :waiting and watch.at(5s, drawing) == :never_settled
  expect watch.at(1s, behind) == :waiting and watch.at(5s, behind) == :settled
  watch.see_state(true, 200ms)
  expect watch.at(1s) == :waiting and watch.at(5s) == :settled
}

test "the quiet time starts again when work ends, even if the screen changed during it" {
  var watch = Watch(draw("8x2", "a"))
  expect not watch.needs_state(200ms, 199ms) and watch.needs_state(200ms, 200ms)
  watch.see_state(true, 200ms)
  watch.see(draw("8x2", "b"), [], 350ms)
  expect watch.needs_state(200ms, 400ms)
  watch.see_state(false, 400ms)
  expect not watch.needs_state(200ms, 599ms) and watch.needs_state(200ms, 600ms)
  expect watch.at(599ms) == :waiting and watch.at(600ms) == :settled
}

test "work that ends just before the timeout doesn't put the judgment off any longer" {
  var watch = Watch(draw("8x2", "a"))
  watch.see_state(true, 200ms)
  watch.see_state(false, 4900ms)
  expect watch.at(4999ms) == :waiting and watch.at(5s) == :settled
}

test "a frame that's open at the timeout gets its own time to end, unless the screen is moving" {
  var watch = Watch(draw("8x2", "a"))
  drawing = Activity { ..resting, drawing_since: 4900ms }
  expect watch.at(9899ms, drawing) == :waiting and watch.at(9900ms, drawing) == :never_settled
  watch.see(draw("8x2", "b"), [], 4850ms)
  expect watch.at(5s, drawing) == :never_settled
}

test "output that doesn't pause has to leave the screen still for a whole timeout" {
  var watch = Watch(draw("8x2", "a"))
  behind = Activity { ..resting, has_unshown: true }
  watch.see(draw("8x2", "b"), [], 3s)
  expect watch.at(7999ms, behind) == :waiting and watch.at(8s, behind) == :settled
  expect watch.at(6s) == :settled
  watch.see(draw("8x2", "c"), [], 6s)
  expect watch.at(6s, behind) == :never_settled
}
