// Runs what a plan names: its program in pty.stet, and its `before` commands in resets.stet. This
// file has what they share. No other module starts or signals a process.
part children/pty, children/resets

import exec
import net
import tasks
import unix
import ./last_line { LastLine }
import ./plan { PlanError, Reset }
import ./processes { Family }
import ./program { Ending, Heard, Interrupted, Program }
import ./window { Window }

pub data CannotStart { message: Text }

const largest_read = 64 << 10

// A process that has become another user's may not be killable, so it's only waited for this long.
const kill_patience = 1s

fn start_child(command: [Text], options: exec.Start) -> exec.Child {
  match exec.start(exec.any_program(command[0], command[1..]), options) {
    :started(started) => started
    :not_runnable => fail CannotStart { message: "{command[0]} isn't a program" }
    :failed(:canceled) => fail Interrupted {}
    :failed(cause) => fail CannotStart { message: "can't run {command[0]}: {cause}" }
  }
}

// Returns none if the wait is cut short, or if the child has been reaped already.
fn reap(child: exec.Child) -> Ending? {
  // The runtime warns of leftover processes unless it's asked about them ahead of the last wait.
  _ = try exec.wait_and_kill_leftovers(child)
  match exec.wait_for_end(child) {
    :exited(code) => :exited(code)
    :killed(signal) => :killed(signal)
    :gone | :timed_out => none
  }
}

// Adds what has arrived, until there are at least `enough` bytes.
fn read_waiting(stream: net.ConnId, edit bytes: List<u8>, enough: Int) {
  while bytes.size < enough
    and Net.read_some(stream, edit bytes, enough) is :ok(count)
    and count > 0 {}
}
