import sim
import ./playback { Cue, Playback, Stall, begin_update, end_update, prints }
import ./routes { Way }
import ./runs { Pause, Played, Settings, app, changed_late, play, try_recording }

type Motion = blinking | ticking | coloring | synchronized | slowly_synchronized

// Shows "App", and then changes a cell of the second row after each pause, for as long as any
// plan here can wait.
fn moving(motion: Motion, pauses: (Pause, Pause, Pause)) -> List<Cue> {
  var cues: List<Cue> = [prints(0s, "\u{1b}[?1049hApp")], at = 0s, tick = 0
  while at < 15s {
    tick += 1
    at += 50ms * [pauses.0, pauses.1, pauses.2][tick % 3]
    cues.push(
      prints(
        at,
        "\u{1b}[2;3H" + match motion {
          :blinking => "{[" ", "_"][tick % 2]}"
          :ticking => "{tick % 10}"
          :coloring => "\u{1b}[4{tick % 2}m \u{1b}[m"
          :synchronized => "\u{1b}[?2026h{tick % 10}\u{1b}[?2026l"
          :slowly_synchronized => "\u{1b}[?2026h{tick % 10}"
        },
      )
    )

    if motion == :slowly_synchronized { cues.push(prints(at + 30ms, "\u{1b}[?2026l")) }
  }

  cues
}

// Which screens are watched, and for how long.

test "a fresh start is watched until it has been still for 1.2 seconds in all" {
  lines = "quiet {each("200ms", "900ms")}\ntimeout {each("1100ms", "5s")}"
  expect play(app([prints(100ms, "\rB"), prints(1280ms, "\rBpp1")]), lines).shown == changed_late
  Played { shown, took, .. } = play(app([prints(100ms, "\rB"), prints(1350ms, "\rBpp1")]), lines)
  expect shown == "Bpp" and 1300ms <= took < 1350ms
}

test "a screen that has been still for that long already isn't watched" {
  expect play(app(), "quiet 2s").took == play(app(), "quiet 2s", :fresh_again).took
}

test "no other start is watched" {
  Played { shown, took, .. } = play(app([prints(500ms, "1")]), way: each(:fresh_again, :preview))
  expect shown == "App" and took < 250ms
}

test "a fresh start is watched at every screen before the next one's keys, and no other run is" {
  sim.set_max_delay(0ms)
  way = each(Way.all)
  played = play(app(), "then A\npress a\nthen B\npress b", way)
  times = played.inputs.map(input => input.1) + [played.took]
  expect times.size == 3
  for at, time in times {
    least = (if way == :fresh { 1200ms } else { 200ms }) * (at + 1)
    expect least <= time < least + 50ms
  }
}

test "a change isn't missed because the tester was stalled until the watch was up" {
  stall = Stall { at: 1s, length: 500ms, is_before_looking: each(true, false) }
  expect play(app([prints(1100ms, "1")], stall: stall)).shown == changed_late
}

// What counts as a change.

test "the first change counts, even if it's undone or more follow" {
  expect play(app([prints(500ms, "1"), prints(550ms, each("\rApp ", "23"))])).shown == changed_late
}

test "drawing the same screen again isn't a change, even after a clear" {
  expect play(app([prints(500ms, "\u{1b}[2J"), prints(502ms, "\rApp")])).shown == "App"
  update = [prints(500ms, "{begin_update}\u{1b}[2J"), prints(600ms, "\rApp{end_update}")]
  expect play(app(update)).shown == "App"
}

test "changeable cells are judged as they were before the watch" {
  expect play(app([prints(500ms, "1")]), "changeable columns 4").shown == "App"
}

test "a label is only missing from a screen that stays still" {
  lines = "wait Help\ntimeout 300ms"
  expect play(app(), lines).shown == "label_missing(\"Help\") after starting at 8x1"
  expect play(app([prints(1s, "1")]), lines).shown == changed_late
}

test "last words are part of an ending, but an earlier change isn't" {
  ending = Cue { at: 900ms, heard: :ended(:exited(1)) }
  expect play(app([prints(each(850ms, 899ms), "1"), ending])).shown
    == "ended(exited(1)) after starting at 8x1"
  expect play(app([prints(500ms, "1"), ending])).shown == changed_late
}

test "a change or an ending during a watch is that screen's" {
  lines = "then A\npress a\nthen B\npress b"
  expect play(app([prints(2s, "1")]), lines).shown
    == "App then changed_late([Stretch \{ row: 1, columns: 4 }]) after pressing a at 8x1"
  expect play(app([Cue { at: 2s, heard: :ended(:exited(1)) }]), lines).shown
    == "App then ended(exited(1)) after pressing a at 8x1"
}

// Synchronized updates.

test "an update that's half drawn when the watch is up is waited for" {
  clearing = prints(1100ms, "{begin_update}\u{1b}[2J")
  expect play(app([clearing, prints(1300ms, "\rApp{end_update}")])).shown == "App"
  expect play(app([clearing, prints(1300ms, "\rApp1{end_update}")])).shown == changed_late
  Played { shown, took, .. } = play(app([clearing]), "timeout 1s")
  expect shown == "unfinished_frame after starting at 8x1" and took < 2250ms
}

test "an open update that has drawn nothing new doesn't hold up the watch" {
  Played { shown, took, .. } = play(app([prints(500ms, "{begin_update}\rApp")]))
  expect shown == "App" and took < 1250ms
}

test "blinking can't hide in updates that follow each other with no gap" {
  blinks = List.filled_by(20, at => {
    prints(500ms * (at + 1), "{begin_update}\rApp{["_", " "][at % 2]}{end_update}{begin_update}")
  })

  expect play(app(blinks)).shown == changed_late
}

// A size's verdict, whatever the plan.

test "a screen that never pauses for over a second is unsettled, whatever the plan" (
  motion: Motion,
  pauses: (Pause, Pause, Pause),
  settings: Settings,
) {
  expect try_recording(moving(motion, pauses), settings).verdict == :unsettled
}

test "a screen that only moves in a changeable region is judged like a still one" (
  motion: Motion,
  pauses: (Pause, Pause, Pause),
  settings: Settings,
) {
  lines = "changeable rows 2 columns 3"
  cues = moving(motion, pauses)
  tried = try_recording(cues, settings, lines)
  expect tried == try_recording(cues[..1], settings, lines)
  expect tried.verdict
    == if settings.request is :absent_label | :broken_claim { :failed } else { :passed }
}

test "the watch adds at most 1.2 seconds, and changes no outcome, if only a changeable cell moves" (
  motion: Motion,
  pauses: (Pause, Pause, Pause),
  settings: Settings,
) {
  lines = "{settings.lines()}\nchangeable rows 2 columns 3"
  watched = play(Playback(moving(motion, pauses), settings.is_busy), lines, :fresh, "8x2")
  unwatched = play(Playback(moving(motion, pauses), settings.is_busy), lines, :fresh_again, "8x2")
  expect watched.outcomes == unwatched.outcomes
  expect watched.took - unwatched.took <= 1200ms
}
