import ./screen { text_of }
import ./fake_app { FakeApp, Flaw }
import ./helpers { size }
import ./plan
import ./routes { Way }

// Returns the screen's rows, or why there's none to judge.
fn outcome(flaw: Flaw, sizes: Str, lines: Str = "", way: Way = :detour) -> Text {
  route = Route { way, windows: sizes.words().map(size) }
  script = plan.parse("run app\nsizes 1x1 2x2\n{lines}").script
  with Program = FakeApp(flaw, route.windows[0]) {
    match run(script, route) {
      :settled(screen) => screen.lines.map(line => copy text_of(line).trim_end()).join("|")
      :stopped(stop) => "{stop.cause} after {stop.after}"
    }
  }
}

test "keys are sent in order, and then the window is resized" {
  expect outcome(:sound, "20x2 12x3", "press a up\ntype xy") == "App a^[Axy||        Quit"
}

test "what a program doesn't erase stays on the screen" {
  expect outcome(:never_clears, "8x2 12x3") == "App|    Quit|        Quit"
}

test "rapid resizing doesn't wait for the screen until the end" {
  expect outcome(:drops_rapid_resizes, "8x2 9x2 12x2") == "App|        Quit"
  expect outcome(:drops_rapid_resizes, "8x2 9x2 12x2", way: :rapid) == "App|     Quit"
}

test "a slow program is waited for" {
  expect outcome(:slow_start, "8x2", "press a") == "App a|    Quit"
  expect outcome(:slow_redraw, "8x2 12x2") == "App|        Quit"
}

test "a screen that keeps changing is never judged" {
  expect outcome(each(:spinner, :flood), "8x2")
    == "restless([Stretch \{ row: 2, columns: 3 }]) after starting at 8x2"
}

test "changes in a changeable region don't keep a screen from settling" {
  expect outcome(each(:spinner, :flood), "8x3", "changeable rows 2 columns 3").starts_with("App|")
}

test "a blank screen or half a frame is never judged" {
  expect outcome(:silent, "8x2") == "blank after starting at 8x2"
  expect outcome(:sound, "8x2", "changeable rows 1..-1") == "blank after starting at 8x2"
  expect outcome(:unfinished_frame, "8x2") == "unfinished_frame after starting at 8x2"
}

test "waiting for a label gets a key past a moving screen" {
  expect outcome(:spinner, "8x2", "press a").ends_with("after starting at 8x2")
  expect outcome(:spinner, "8x2", "wait Quit\npress a").ends_with("after pressing a at 8x2")
  expect outcome(:sound, "8x2", "wait Help") == "label_missing(\"Help\") after starting at 8x2"
}

test "a crash names the resize that caused it" {
  expect outcome(:crashes_when_narrow, "20x5 10x5 20x5")
    == "ended(killed(11)) after resizing to 10x5"
}

test "no flaw keeps a wait going past its timeout" (flaw: Flaw) {
  start = Clock.monotonic()
  _ = outcome(flaw, "20x2", "timeout 1s")
  expect Clock.monotonic() - start < 1100ms
}
