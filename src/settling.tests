import ./helpers { draw }
import ./regions { Band }

// A wait with a quiet time of 200 ms and a timeout of 5 s, which begins on this screen.
fn wait_on(text: Str) -> Settling { Settling(draw("8x2", text), 200ms, 5s) }

// The same wait, if an update had been open ever since `since`.
fn Settling.updating(take self, since: Duration) -> Settling {
  var settling = self
  settling.see_update(is_updating: false, since)
  settling.see_update(is_updating: true, since + 5ms)
  settling
}

// The same wait, if more output were coming.
fn Settling.behind(take self) -> Settling {
  var settling = self
  settling.see_flow(may_have_more: true, 0s)
  settling
}

test "each change starts the quiet time again" {
  var settling = wait_on("")
  expect settling.progress(199ms) == :waiting and settling.progress(200ms) == :settled
  settling.see_frame(draw("8x2", "a"), [], 150ms)
  expect settling.progress(349ms) == :waiting and settling.progress(350ms) == :settled
}

test "the same picture, or a changeable cell, doesn't" {
  clock = [Region { rows: Band { first: -1 } }]
  var settling = wait_on("a\n12:00")
  settling.see_frame(draw("8x2", "a\n12:00"), clock, 100ms)
  settling.see_frame(draw("8x2", "a\n12:01"), clock, 190ms)
  expect settling.progress(200ms) == :settled and settling.screen == draw("8x2", "a\n12:01")
}

test "a screen that still moves at the timeout never settled" {
  var settling = wait_on("a |")
  settling.see_frame(draw("8x2", "a /"), [], 4900ms)
  expect settling.progress(4999ms) == :waiting and settling.progress(5s) == :restless
  expect settling.last_change.map(stretch => "{stretch.row}:{stretch.columns}") == ["1:3"]
}

test "half a frame is never judged, and a working program is judged last" {
  var settling = wait_on("a")
  drawing = settling.updating(since: 0s)
  expect drawing.progress(1s) == :waiting and drawing.progress(5s) == :unfinished_frame
  expect settling.behind().progress(1s) == :waiting and settling.behind().progress(5s) == :settled
  settling.see_state(true, 200ms)
  expect settling.progress(1s) == :waiting and settling.progress(5s) == :settled
}

test "the quiet time starts again when work ends, even if the screen changed during it" {
  var settling = wait_on("a")
  expect not settling.needs_state(199ms) and settling.needs_state(200ms)
  settling.see_state(true, 200ms)
  settling.see_frame(draw("8x2", "b"), [], 350ms)
  expect settling.needs_state(400ms)
  settling.see_state(false, 400ms)
  expect not settling.needs_state(599ms) and settling.needs_state(600ms)
  expect settling.progress(599ms) == :waiting and settling.progress(600ms) == :settled
}

test "work that ends just before the timeout doesn't put the judgment off any longer" {
  var settling = wait_on("a")
  settling.see_state(true, 200ms)
  settling.see_state(false, 4900ms)
  expect settling.progress(4999ms) == :waiting and settling.progress(5s) == :settled
}

test "a frame that's open at the timeout gets its own time to end, unless the screen is moving" {
  var drawing = wait_on("a").updating(since: 4900ms)
  expect drawing.progress(9899ms) == :waiting and drawing.progress(9900ms) == :unfinished_frame
  drawing.see_frame(draw("8x2", "b"), [], 4850ms)
  expect drawing.progress(5s) == :restless
}

test "output that doesn't pause has to leave the screen still for a whole timeout" {
  var settling = wait_on("a")
  settling.see_frame(draw("8x2", "b"), [], 3s)
  expect settling.behind().progress(7999ms) == :waiting
    and settling.behind().progress(8s) == :settled
  expect settling.progress(6s) == :settled
  settling.see_frame(draw("8x2", "c"), [], 6s)
  expect settling.behind().progress(6s) == :restless
}

test "output starts the quiet time again only until the tester has caught up with it" {
  var settling = wait_on("a")
  settling.see_output(100ms)
  settling.see_flow(may_have_more: false, 100ms)
  settling.see_output(250ms)
  settling.see_flow(may_have_more: false, 250ms)
  expect settling.progress(299ms) == :waiting and settling.progress(300ms) == :settled
}

test "a program that's still writing when the quiet time is up is asked about once it stops" {
  var settling = wait_on("a")
  settling.see_silence()
  settling.see_output(200ms)
  settling.see_flow(may_have_more: true, 200ms)
  expect not settling.needs_state(205ms) and settling.progress(205ms) == :waiting
  settling.see_silence()
  expect settling.needs_state(210ms) and settling.progress(210ms) == :waiting
  settling.see_silence()
  expect settling.progress(215ms) == :settled
}
