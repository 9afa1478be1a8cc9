// Programs that work, sleep and draw, and a slow model of when each should be judged.
import ./playback { Cue, Spell, prints }

// A program works or sleeps for some steps of 50 ms, and may then count up on its screen.
pub data Stint { steps: Steps, is_work: Bool, then_draws: Bool }
pub type Steps = Int where 1 <= it <= 8
pub type Routine = List<Stint> where it.size <= 8

// Returns what a program prints and when it works, if it begins its routine at `start`.
pub fn perform(routine: Routine, start: Duration) -> (List<Cue>, List<Spell>) {
  var cues = List<Cue>(), work = List<Spell>(), at = start
  for stint in routine {
    until = at + 50ms * stint.steps
    if stint.is_work { work.push(Spell { from: at, until }) }
    if stint.then_draws { cues.push(prints(until, "\rApp{cues.size + 1}")) }
    at = until
  }

  (cues, work)
}

// A slow model of README.md's rule. Returns when the wait ends, and whether the screen has settled.
pub fn deserved_end(routine: Routine, quiet: Duration, timeout: Duration) -> (Duration, Bool) {
  (cues, work) = perform(routine, 0s)
  var now = 0s, changed_at = 0s, quiet_from = 0s, is_overrun = false
  while now < timeout {
    is_working = work.any(spell => spell.has(now))
    if cues.any(cue => cue.at == now) {
      changed_at = now
      quiet_from = now
    }

    if is_overrun and not is_working {
      is_overrun = false
      quiet_from = now
    }

    if now - quiet_from >= quiet {
      if not is_working { return (now, true) }
      is_overrun = true
    }

    now += 5ms
  }

  (timeout, timeout - changed_at >= quiet)
}
