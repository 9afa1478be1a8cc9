// Runs the plan's `before` commands, which have no terminal.
part of children

// How long a reset has to end once it's told to.
const reset_grace = 1s

// Its leftovers are killed a generation at a time, which a busy tester may be slow to finish.
const leftover_patience = 5s

// A reset's output closes when it ends, unless it has passed that to a process beyond our reach.
const output_patience = 200ms

// This is the most that Linux normally lets a pipe hold, so it takes in all that a reset has left
// in its output when it ends.
const largest_pipe = 1 << 20

// Unless the command exits with 0 in time, this fails as a mistake on its line of the plan does.
pub fn run_reset(reset: Reset, timeout: Duration) {
  claim before start_child(command, _) { command == reset.command }
  claim if succeeds {
    last start_child returned child
      and any Exec.wait(waited) returned :exited(0) { waited == child }
  }

  // One that was told to stop has failed, whatever its exit code.
  claim if succeeds { Exec.signal never called }
  claim if fails PlanError { line, .. } { line == reset.line }

  // Only this kind of tree has a session of its own, from which our terminal can't be opened. It
  // doesn't kill what a command leaves running, so that's adopted and killed here.
  options = exec.Start { output: :pipe, error: :same_as_output, group: :tree_until_exit }
  _ = Exec.adopt_orphans()  // If this fails, so does listing them.
  strangers = orphans()
  child = start_child(reset.command, options) catch CannotStart(reason) {
    fail PlanError { line: reset.line, message: reason.message }
  }

  output = Exec.stream(child, :output) else panic("the output is a pipe")
  (trouble, last_line) =
    tasks.all(() => wait_for_reset(child, timeout, strangers), () => read_to_end(child, output))
  if trouble is some(reason) {
    last_words = if last_line.finish() is some(line) { ": {line}" } else { "" }
    fail PlanError { line: reset.line, message: "the command {reason}{last_words}" }
  }
}

// Returns what went wrong, if anything did, once the command and all that it started have gone.
fn wait_for_reset(child: exec.Child, timeout: Duration, strangers: [Int]) -> Text? {
  claim if succeeds and result is none {
    Exec.signal never called and any Exec.wait(waited) returned :exited(0) { waited == child }
  }

  _ = tasks.limit_waits(timeout, () => Exec.wait_without_reaping(child))
  ending = if Exec.has_ended(child) { as_cleanup(() => reap(child)) } else { none }
  if ending is none { stop_reset(child) }
  tasks.uncanceled(leftover_patience, () => kill_orphans(strangers))
  if tasks.is_canceled() { fail Interrupted {} }
  match ending {
    some(:exited(0)) => none
    some(:exited(code)) => "exited with code {code}"
    some(:killed(signal)) => "was killed by signal {signal}"
    none => "was still running at the before-timeout"
  }
}

// This isn't `exec.stop`, which would warn of leftovers.
fn stop_reset(child: exec.Child) {
  _ = Exec.signal(child, :term, group: true)
  _ = tasks.uncanceled(reset_grace, () => Exec.wait_without_reaping(child))
  _ = Exec.signal(child, :kill, group: true)
  _ = tasks.uncanceled(kill_patience, () => reap(child))
}

// Our children that we didn't start, whether or not they have exited.
fn orphans() -> List<Int> {
  (:ok(running), :ok(exited)) = (Exec.adopted(), Exec.unreaped())
    else fail CannotStart { message: "can't list the processes that a command may leave running" }

  running + exited
}

// This spares the `strangers`, such as a server that a script started before it became the tester.
// A command that's still running has its own keeper, so its orphans don't come to us.
fn kill_orphans(strangers: [Int]) {
  loop {
    leftovers = orphans().filter(pid => not strangers.has(pid))
    if leftovers.is_empty() { return }
    for pid in leftovers { _ = Exec.signal_adopted(pid, :kill) }
    if tasks.sleep(1ms) is not :woke { return }

    :ok(exited) = Exec.unreaped() else continue
    for pid in exited {
      if leftovers.has(pid) and Exec.take_adopted(pid) is :ok(orphan) { _ = reap(orphan) }
    }
  }
}

fn read_to_end(child: exec.Child, output: net.ConnId) -> LastLine {
  var last_line = LastLine()
  while tasks.yield_now() {
    var bytes = List<u8>()

    // All that it printed is in the pipe by now, and another process may never stop adding to that.
    if Exec.has_ended(child) {
      read_waiting(output, edit bytes, largest_pipe)
      last_line.add(bytes)
      break
    }

    result = tasks.limit_waits(output_patience, () => Net.read(output, edit bytes, largest_read))
    if result is :closed | :malformed { break }
    last_line.add(bytes)
  }

  last_line
}
