// Takes one running program through one route and the plan's keys, and waits for each screen.
import extra/tui
import ./compare { Stretch, differences, look_alike }
import ./display { Display, Ended }
import ./labels
import ./plan { Scene, Script }
import ./program { Ending, Program }
import ./regions { Region }
import ./routes { Route }
import ./screen { Screen }
import ./settling { Settling }
import ./watch { Watch }
import ./window { Window }

pub type Outcome = settled(Screen) | stopped(Stop)

// Why a route gave no screen to judge. `after` is what was done last, and `screen` what was shown.
pub data Stop { cause: Cause, after: Text, screen: Screen }

pub type Cause =
  | restless(List<Stretch>)
  | changed_late(List<Stretch>)
  | blank
  | unfinished_frame
  | label_missing(Text)
  | ended(Ending)

// This is about how often a window reports its size while its corner is dragged.
const rapid_gap = 10ms

// A program that ends this soon after a change was only leaving its screen or printing its last
// words, so it's the ending that's reported.
const exit_gap = 100ms

// What a wait is for. `content` is a settled screen that isn't blank, since a program that's slow
// to start shows a blank one too.
type Goal = stillness | content | label(Text)

// `still_for` is how long the latest screen that seemed settled was seen to stay the same.
type Trial { script: read Script, display: Display, last_action: Text, still_for: Duration = 0s }

// Whether there's an outcome for each of the plan's screens, as far as one that stopped the run.
pub fn is_whole(outcomes: [Outcome], script: Script) -> Bool {
  1 <= outcomes.size <= script.scenes.size
    and outcomes[..outcomes.size - 1].all(outcome => outcome is :settled(_))
    and (outcomes.size == script.scenes.size or outcomes[outcomes.size - 1] is :stopped(_))
}

// `follow` only returns once the screen has settled after its last resize, and no other was made.
spec fn has_arrived(route: Route) -> Bool {
  Trial.follow returned _
    and Program.resize.calls.map(call => call.args.window) == route.windows[1..]
}

// The program has to have just started, in the route's first window.
pub fn run(script: Script, route: Route) -> List<Outcome> {
  claim if succeeds { is_whole(result, script) }

  // The screens are visited once each, in order, and each outcome is its own screen's.
  claim before Trial.visit(_, taken, scene, is_first) {
    at = Trial.visit.calls.size
    taken == route and script.scenes.get(at) == scene and is_first == (at == 0)
  }

  claim if succeeds {
    Trial.visit.calls.size == result.size and every at, outcome in result {
      any Trial.visit(_, _, scene, _) returned made {
        scene == script.scenes[at] and made == outcome
      }
    }
  }

  // A further screen's keys only come once the route's resizes are all done and have settled.
  claim never uses Program.send except [Trial.reach_screen, Display.show]
  claim before Trial.reach_screen(_, scene) { scene == script.scenes[0] or has_arrived(route) }

  start = route.windows[0]
  var trial = Trial { script, display: Display(start), last_action: "starting at {start}" }
  var outcomes = List<Outcome>()
  for at, scene in script.scenes {
    invariant if at == 0 { Program.resize never called } else { has_arrived(route) }

    outcomes.push(trial.visit(route, scene, is_first: at == 0))
    if outcomes[at] is :stopped(_) { break }
  }

  outcomes
}

// A further screen's first key needs no wait, since the screen before it has just settled. That
// one may still be moving in its own changeable regions, which this one's wait wouldn't allow.
fn Trial.visit(edit self, route: Route, scene: Scene, is_first: Bool) -> Outcome {
  // Only the first screen is resized, and each is waited for and watched by its own regions.
  claim if not is_first { Program.resize never called }
  claim if succeeds and is_first and result is :settled(_) { has_arrived(route) }
  claim before Trial.reach_screen(_, reached) { reached == scene }
  claim before Trial.wait_for(_, _, regions) { regions == scene.changeable }
  claim before Trial.watch(_, regions) { regions == scene.changeable }

  // The first fresh start can't pass or fail without being watched, and no other run is watched.
  claim if succeeds and route.way == :fresh {
    if result is :settled(_) | :stopped(Stop { cause: :label_missing(_), .. }) {
      Trial.watch returned _
    }
  }

  claim Trial.watch.calls.size <= if route.way == :fresh { 1 } else { 0 }

  // Unless the watch finds something, the outcome is just what it would be without it.
  claim if succeeds and Trial.watch never failed {
    match result {
      :settled(screen) if is_first => last Trial.follow returned reached and reached == screen
      :settled(screen) => last Trial.reach_screen returned reached and reached == screen
      :stopped(_) => Trial.follow failed _ or Trial.reach_screen failed _
    }
  }

  {
    outcome = {
      Outcome.settled(if is_first { @follow(route, scene) } else { @reach_screen(scene) })
    } catch Stop(stop) {
      :stopped(stop)
    }

    if route.way == :fresh and outcome.seemed_settled() {
      @watch(scene.changeable) catch Stop(stop) { return :stopped(stop) }
    }

    // Claims read changeable cells too, so it's the screen from before the watch that's judged.
    outcome
  } catch Ended { ending } {
    :stopped(@stop(:ended(ending)))
  }
}

// A wait only blames a label for being missing if the screen seems settled without it.
fn Outcome.seemed_settled(self) -> Bool {
  self is :settled(_) | :stopped(Stop { cause: :label_missing(_), .. })
}

// Reaches the first screen, and then resizes it.
fn Trial.follow(edit self, route: Route, scene: Scene) -> Screen {
  claim if succeeds {
    Program.resize.calls.map(call => call.args.window) == route.windows[1..]
  }

  // The screen that's judged comes from a wait for it to settle, after the last resize.
  claim if succeeds {
    after Program.resize returned _ { Trial.wait_for returned _ }
  }

  claim if succeeds {
    last Trial.wait_for(_, goal, _) returned screen and goal is not :label(_) and screen == result
  }

  if scene.steps.first() is some(:press(_) | :write(_)) {
    _ = @wait_for(:content, scene.changeable)
  }

  var screen = @reach_screen(scene)
  for at, window in route.windows[1..] {
    @resize(window)
    if route.way == :rapid and at + 2 < route.windows.size {
      @display.read_for(rapid_gap)
    } else {
      screen = @wait_for(:stillness, scene.changeable)
    }
  }

  screen
}

// Each key goes to a settled screen, unless the plan has just waited for a label. That's how a
// plan gets past a screen that's animated. It's the caller that waits before a first key.
fn Trial.reach_screen(edit self, scene: Scene) -> Screen {
  claim Program.resize never called
  claim if succeeds {
    last Trial.wait_for(_, goal, _) returned screen and goal == :content and screen == result
  }

  for at, step in scene.steps {
    if at > 0 and step is not :wait_for(_) and scene.steps[at - 1] is not :wait_for(_) {
      _ = @wait_for(:stillness, scene.changeable)
    }

    match step {
      :wait_for(label) => _ = @wait_for(:label(label), scene.changeable)
      :press(key) => {
        Program.send(@display.pane.encode_event(:key(key.key, key.mods), 0, 0))
        @last_action = "pressing {key} at {@display.window()}"
      }
      :write(text) => {
        Program.send(text)
        @last_action = "typing \"{text}\" at {@display.window()}"
      }
    }
  }

  @wait_for(:content, scene.changeable)
}

fn Trial.resize(edit self, window: Window) {
  @display.resize(window)
  Program.resize(window)
  @last_action = "resizing to {window}"
}

// Fails with a Stop if the goal isn't met by the plan's timeout.
fn Trial.wait_for(edit self, goal: Goal, changeable: [Region]) -> Screen {
  // The rule for settling gets the plan's own times, and the screen's regions.
  claim before Settling.progress(seen, _) {
    seen.quiet == (old @script).quiet and seen.timeout == (old @script).timeout
  }

  claim before Settling.see_frame(_, _, regions, _) { regions == changeable }
  claim if succeeds and goal is :label(label) { labels.is_shown(result, label) }
  claim if succeeds and goal is not :label(_) {
    last Settling.progress(seen, _) returned :settled and result == seen.screen
  }

  claim before Settling.see_state(_, is_working, _) {
    last Program.is_working returned answer and is_working == (answer is not :ok(false))
  }

  // Short of the timeout, no screen is judged within a quiet time of any work that was seen.
  claim if succeeds and goal is not :label(_) {
    last Settling.progress(seen, now) returned :settled
      and (now >= seen.timeout
        or every Settling.see_state(_, is_working, at) returned _ {
          not is_working or now - at >= seen.quiet
        })
  }

  claim if succeeds and goal is not :label(_) {
    not @display.is_updating() and result == @display.screen()
  }

  var settling = Settling(@display.screen(), @script.quiet, @script.timeout)
  var lack = unmet(goal, settling.screen, changeable)
  start = Clock.monotonic()
  @display.end_frame()
  loop {
    // No finished frame goes by unseen.
    invariant @display.is_updating() or settling.screen == @display.screen()

    // No work is forgotten.
    invariant every Settling.see_state(_, is_working, at) returned _ {
      not is_working or at <= settling.worked_until
    }

    // The time and the program's state are read before its output. So whatever it had drawn by
    // then is seen, however long other trials keep this one waiting.
    now = Clock.monotonic() - start
    if settling.needs_state(now) {
      // The work may have gone on since `now`, so its end gets a later reading.
      is_working = Program.is_working() is not :ok(false)
      settling.see_state(is_working, Clock.monotonic() - start)
    }

    if @display.read_frame() {
      settling.see_output(Clock.monotonic() - start)
      may_have_more = @display.may_have_more(is_deciding: settling.seems_rested(now))
      if not @display.is_updating() {
        settling.see_frame(@display.screen(), changeable, Clock.monotonic() - start)
        lack = unmet(goal, settling.screen, changeable)
      }

      settling.see_flow(may_have_more, now)
    } else {
      settling.see_silence()
    }

    settling.see_update(@display.is_updating(), now)
    if goal is :label(_) and lack is none { return settling.screen }
    match settling.progress(now) {
      :waiting => {}
      :restless => fail @stop(:restless(settling.last_change))
      :unfinished_frame => fail @stop(:unfinished_frame)
      :settled => {
        @still_for = now - settling.changed_at
        cause = lack else return settling.screen
        if now >= settling.timeout { fail @stop(cause) }
      }
    }
  }
}

// Fails with a Stop if a screen that has just seemed settled changes before its stillness lasts.
fn Trial.watch(edit self, changeable: [Region]) {
  // It never reads on past a finished frame that differs, and never ends well on one.
  claim before Display.read_frame(shown) {
    shown.is_updating() or look_alike((old @display).screen(), shown.screen(), changeable)
  }

  claim if succeeds {
    look_alike((old @display).screen(), @display.screen(), changeable)
  }

  claim never fails Stop { cause: :label_missing(_), .. }

  // It goes on for as long as the watch says, and no longer.
  claim if succeeds { last Watch.standing returned :lasted }
  claim before Display.read_frame(_) { last Watch.standing returned :watching }
  claim if succeeds and old @still_for < 1200ms {
    any Clock.monotonic returned start {
      any Clock.monotonic returned end { old @still_for + (end - start) >= 1200ms }
    }
  }

  start = Clock.monotonic()
  var watch = Watch(@display.screen()), still_for = @still_for
  loop {
    invariant if watch.is_in_doubt {
      @display.is_updating()
    } else {
      look_alike(watch.settled, @display.screen(), changeable)
    }

    match watch.standing(still_for, @script.timeout) {
      :watching => {}
      :lasted => return
      :unfinished_frame => fail @stop(:unfinished_frame)
    }

    // As in a wait, the time is read before the output.
    still_for = @still_for + (Clock.monotonic() - start)
    if not @display.read_frame() { continue }

    cells = watch.see(@display.screen(), @display.is_updating(), changeable)
    if not cells.is_empty() {
      changed = @stop(:changed_late(cells))
      @display.read_for(exit_gap)
      fail changed
    }
  }
}

// Returns what the screen lacks, apart from being still.
fn unmet(goal: Goal, screen: Screen, changeable: [Region]) -> Cause? {
  claim if goal is :label(label) { (result is none) == labels.is_shown(screen, label) }

  match goal {
    :stillness => none
    :label(label) => if labels.find(screen, label).is_empty() {
      :label_missing(label)
    } else {
      none
    }
    :content => {
      blank = Screen.of(tui.Pane.new(screen.window.columns, screen.window.rows, 0))
      drawn = differences(screen, blank, changeable)
      if drawn.is_empty() { :blank } else { none }
    }
  }
}

fn Trial.stop(self, take cause: Cause) -> Stop {
  Stop { cause, after: @last_action, screen: @display.screen() }
}
