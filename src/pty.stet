// Runs the real program on a pseudo-terminal, and the plan's `before` commands without one. No
// other module starts or signals a process.
import exec
import net
import tasks
import ./last_line { LastLine }
import ./plan { PlanError, Reset }
import ./processes
import ./program { Heard, Interrupted, Program }
import ./window { Window }

pub data CannotStart { message: Text }

// Input waits in `unsent` until the program makes room, so one that never reads can't block us.
pub type Pty { child: exec.Child, terminal: net.ConnId, unsent: List<u8> = [] }

const largest_read = 64 << 10

// A program that floods the terminal with queries, and never reads the replies, loses the rest.
const most_unsent = 1 << 20

// How long a program has to remove its lock files once its terminal has gone.
const hangup_grace = 1s

// Unless the command exits with 0, this fails as a mistake on its line of the plan does.
pub fn run_reset(reset: Reset) {
  name = reset.command[0]
  command = exec.any_program(name, reset.command[1..])
  options = exec.Start { error: :same_as_output, group: :tree(0s) }
  var last_line = LastLine()

  // A run also fails if the command leaves a process behind, so it's the status that decides.
  ran = exec.run_streaming(command, options, output => last_line.add(output)) catch e { e.result }
  reason: Text = match ran.status {
    :exited(0) => return
    :canceled | :failed(:canceled) => fail Interrupted {}
    :exited(code) => "the command exited with code {code}"
    :killed(signal) => "the command was killed by signal {signal}"
    :needs_terminal => "the command tried to use the terminal"
    :not_runnable => "{name} isn't a program"
    :failed(cause) => "can't run {name}: {cause}"
    :timed_out | :too_large => panic("a reset has no limit on its time or its output")
  }

  last_words = if last_line.finish() is some(line) { ": {line}" } else { "" }
  fail PlanError { line: reset.line, message: reason + last_words }
}

pub fn Pty.start(command: [Text], window: Window) -> Pty {
  options = exec.Start {
    input: :terminal,
    output: :terminal,
    error: :terminal,
    input_permit: exec.any_input(),
    columns: window.columns,
    rows: window.rows,
    group: :tree(0s),
    settings: [
      exec.EnvVar { name: "TERM", value: "xterm-256color" },
      // Curses believes these over the terminal.
      exec.unset("COLUMNS"),
      exec.unset("LINES"),
    ],
  }

  child = match exec.start(exec.any_program(command[0], command[1..]), options) {
    :started(started) => started
    :not_runnable => fail CannotStart { message: "{command[0]} isn't a program" }
    :failed(:canceled) => fail Interrupted {}
    :failed(cause) => fail CannotStart { message: "can't run {command[0]}: {cause}" }
  }

  terminal = Exec.stream(child, :input) else panic("the input is a terminal")
  Pty { child, terminal }
}

// Ends the program as closing its window would, and then kills whatever is left of it.
pub fn Pty.close(take self) { _ = exec.stop(@child, :hup, hangup_grace) }

pub Pty is Program {
  fn listen(edit self, patience: Duration) -> Program.listen {
    @flush()
    var bytes = List<u8>()
    result = tasks.limit_waits(patience, () => Net.read(@terminal, edit bytes, largest_read))
    if tasks.is_canceled() { return :ok(:interrupted) }

    // This also runs after a timeout, which may only mean that other trials kept this one waiting.
    while bytes.size < largest_read
      and Net.read_some(@terminal, edit bytes, largest_read) is :ok(count)
      and count > 0 {}

    if not bytes.is_empty() { return :ok(:output(bytes)) }
    :ok(if result is :closed | :malformed { @wait_for_end(patience) } else { :silence })
  }

  fn send(edit self, input: [u8]) {
    if @unsent.size < most_unsent { @unsent.extend(input) }
    @flush()
  }

  fn resize(self, window: Window) {
    if Exec.resize(@terminal, window.rows, window.columns) is :failed(cause) {
      panic("a terminal that we hold can't be resized: {cause}")
    }
  }

  fn is_working(self) -> Program.is_working { :ok(processes.is_any_working(Exec.pid(@child))) }
}

fn Pty.flush(edit self) {
  if not @unsent.is_empty() and Net.write_some(@terminal, @unsent) is :sent(count) {
    @unsent.remove_range(0, count)
  }
}

// A program may close its terminal and carry on, which looks like silence.
fn Pty.wait_for_end(self, patience: Duration) -> Heard {
  match tasks.limit_waits(patience, () => exec.wait_for_end(@child)) {
    :exited(code) => :ended(:exited(code))
    :killed(signal) => :ended(:killed(signal))
    :timed_out => :silence
    :gone => panic("a trial stops listening once its program has ended")
  }
}
