// Runs the real program on a pseudo-terminal, and the plan's `before` commands without one. No
// other module starts or signals a process.
import exec
import net
import tasks
import unix
import ./last_line { LastLine }
import ./plan { PlanError, Reset }
import ./processes { Family }
import ./program { Ending, Heard, Interrupted, Program }
import ./window { Window }

pub data CannotStart { message: Text }

// Input waits in `unsent` until the program makes room, so one that never reads can't block us.
// `unheard` has been read ahead. Once `has_exited` is set, what the program printed last has been
// heard.
pub type Pty {
  child: exec.Child,
  terminal: net.ConnId,
  unsent: List<u8> = [],
  unheard: List<u8> = [],
  has_exited: Bool = false,
}

const largest_read = 64 << 10

// A program that floods the terminal with queries, and never reads the replies, loses the rest.
const most_unsent = 1 << 20

// How long a program has to save and remove its lock files once its terminal has gone.
const hangup_grace = 1s

// How long it has if its script has kept SIGHUP from it for all of that time.
const late_hangup_grace = 500ms

// A daemon that sleeps for this long after the terminal has gone is taken to have nothing to save.
const daemon_grace = 200ms

// A process that has become another user's may not be killable, so it's only waited for this long.
const kill_patience = 1s

// How long a reset has to end once it's told to.
const reset_grace = 1s

// Its leftovers are killed a generation at a time, which a busy tester may be slow to finish.
const leftover_patience = 5s

// A reset's output closes when it ends, unless it has passed that to a process beyond our reach.
const output_patience = 200ms
const largest_pipe = 1 << 20

fn start_child(command: [Text], options: exec.Start) -> exec.Child {
  match exec.start(exec.any_program(command[0], command[1..]), options) {
    :started(started) => started
    :not_runnable => fail CannotStart { message: "{command[0]} isn't a program" }
    :failed(:canceled) => fail Interrupted {}
    :failed(cause) => fail CannotStart { message: "can't run {command[0]}: {cause}" }
  }
}

// Unless the command exits with 0 in time, this fails as a mistake on its line of the plan does.
pub fn run_reset(reset: Reset, timeout: Duration) {
  claim before start_child(command, _) { command == reset.command }
  claim if succeeds {
    last start_child returned child
      and any Exec.wait(waited) returned :exited(0) { waited == child }
  }

  // One that was told to stop has failed, whatever its exit code.
  claim if succeeds { Exec.signal never called }
  claim if fails PlanError { line, .. } { line == reset.line }

  // Only this kind of tree has a session of its own, from which our terminal can't be opened. It
  // doesn't kill what a command leaves running, so that's adopted and killed here.
  options = exec.Start { output: :pipe, error: :same_as_output, group: :tree_until_exit }
  _ = Exec.adopt_orphans()  // If this fails, so does listing them.
  strangers = orphans()
  child = start_child(reset.command, options) catch CannotStart(reason) {
    fail PlanError { line: reset.line, message: reason.message }
  }

  output = Exec.stream(child, :output) else panic("the output is a pipe")
  (trouble, last_line) =
    tasks.all(() => wait_for_reset(child, timeout, strangers), () => read_to_end(child, output))
  if trouble is some(reason) {
    last_words = if last_line.finish() is some(line) { ": {line}" } else { "" }
    fail PlanError { line: reset.line, message: "the command {reason}{last_words}" }
  }
}

// Returns what went wrong, if anything did, once the command and all that it started have gone.
fn wait_for_reset(child: exec.Child, timeout: Duration, strangers: [Int]) -> Text? {
  claim if succeeds and result is none {
    Exec.signal never called and any Exec.wait(waited) returned :exited(0) { waited == child }
  }

  _ = tasks.limit_waits(timeout, () => Exec.wait_without_reaping(child))
  ending = if Exec.has_ended(child) { as_cleanup(() => reap(child)) } else { none }
  if ending is none { stop_reset(child) }
  tasks.uncanceled(leftover_patience, () => kill_orphans(strangers))
  if tasks.is_canceled() { fail Interrupted {} }
  match ending {
    some(:exited(0)) => none
    some(:exited(code)) => "exited with code {code}"
    some(:killed(signal)) => "was killed by signal {signal}"
    none => "was still running at the before-timeout"
  }
}

// This isn't `exec.stop`, which would warn of leftovers.
fn stop_reset(child: exec.Child) {
  _ = Exec.signal(child, :term, group: true)
  _ = tasks.uncanceled(reset_grace, () => Exec.wait_without_reaping(child))
  _ = Exec.signal(child, :kill, group: true)
  _ = tasks.uncanceled(kill_patience, () => reap(child))
}

// Our children that we didn't start, whether or not they have exited.
fn orphans() -> List<Int> {
  (:ok(running), :ok(exited)) = (Exec.adopted(), Exec.unreaped())
    else fail CannotStart { message: "can't list the processes that a command may leave running" }

  running + exited
}

// This spares the `strangers`, such as a server that a script started before it became the tester.
// A command that's still running has its own keeper, so its orphans don't come to us.
fn kill_orphans(strangers: [Int]) {
  loop {
    leftovers = orphans().filter(pid => not strangers.has(pid))
    if leftovers.is_empty() { return }
    for pid in leftovers { _ = Exec.signal_adopted(pid, :kill) }
    if tasks.sleep(1ms) is not :woke { return }

    :ok(exited) = Exec.unreaped() else continue
    for pid in exited {
      if leftovers.has(pid) and Exec.take_adopted(pid) is :ok(orphan) { _ = reap(orphan) }
    }
  }
}

fn read_to_end(child: exec.Child, output: net.ConnId) -> LastLine {
  var last_line = LastLine()
  while tasks.yield_now() {
    var bytes = List<u8>()

    // All that it printed is in the pipe by now, and another process may never stop adding to that.
    if Exec.has_ended(child) {
      read_waiting(output, edit bytes, largest_pipe)
      last_line.add(bytes)
      break
    }

    result = tasks.limit_waits(output_patience, () => Net.read(output, edit bytes, largest_read))
    if result is :closed | :malformed { break }
    last_line.add(bytes)
  }

  last_line
}

// Adds what has arrived, until there are at least `enough` bytes.
fn read_waiting(stream: net.ConnId, edit bytes: List<u8>, enough: Int) {
  while bytes.size < enough
    and Net.read_some(stream, edit bytes, enough) is :ok(count)
    and count > 0 {}
}

pub fn Pty.start(command: [Text], window: Window) -> Pty {
  options = exec.Start {
    input: :terminal,
    output: :terminal,
    error: :terminal,
    input_permit: exec.any_input(),
    columns: window.columns,
    rows: window.rows,
    // A script goes at once on SIGHUP, and its program has yet to save.
    group: :tree(hangup_grace),
    settings: [
      exec.EnvVar { name: "TERM", value: "xterm-256color" },
      // Curses believes these over the terminal.
      exec.unset("COLUMNS"),
      exec.unset("LINES"),
    ],
  }

  child = start_child(command, options)
  terminal = Exec.stream(child, :input) else panic("the input is a terminal")
  Pty { child, terminal }
}

// Ends the program as closing its window would, and then kills whatever is left of it.
pub fn Pty.close(take self) {
  // Any SIGHUP is Linux's own. The tester only kills, and only once the terminal has closed.
  claim before Exec.signal(_, signal, _) { signal == :kill and Net.close called }
  claim before ProcessControl.signal(_, signal) { signal == :kill and Net.close called }

  @hang_up()
  _ = tasks.uncanceled(kill_patience, () => reap(@child))
}

// Linux sends SIGHUP to the process that we started, and when that exits, to those that it had in
// the foreground. Their input ends, and their writes fail.
fn Pty.hang_up(self) {
  program = Exec.pid(@child)
  family = as_cleanup(() => Family.of(program))
  Net.close(@terminal)
  tasks.uncanceled(hangup_grace, () => @wait_until_gone(family))

  // A script that traps SIGHUP waits for its program, which only gets one once the script has gone.
  if as_cleanup(() => not processes.has_exited(program) and family?.has_listeners() == true) {
    _ = ProcessControl.signal(program, :kill)  // Exec.signal would kill the whole tree.
    tasks.uncanceled(late_hangup_grace, () => @wait_until_gone(family))
  }

  _ = Exec.signal(@child, :kill, group: true)
}

fn Pty.wait_until_gone(self, family: Family?) {
  while not @ends_within(daemon_grace) {
    if family?.has_gone() == true or tasks.is_canceled() { return }
  }
}

// Whether the program and all that it started have gone.
fn Pty.ends_within(self, patience: Duration) -> Bool {
  tasks.limit_waits(patience, () => Exec.wait_without_reaping(@child)) is :exited | :closed
}

// Returns none if the wait is cut short, or if the child has been reaped already.
fn reap(child: exec.Child) -> Ending? {
  // The runtime warns of leftover processes unless it's asked about them ahead of the last wait.
  _ = try exec.wait_and_kill_leftovers(child)
  match exec.wait_for_end(child) {
    :exited(code) => :exited(code)
    :killed(signal) => :killed(signal)
    :gone | :timed_out => none
  }
}

pub Pty is Program {
  fn listen(edit self, patience: Duration) -> Program.listen {
    if @has_exited { return :ok(@end()) }
    @flush()
    var bytes = replace(edit @unheard, [])
    wait = if bytes.is_empty() { patience } else { 0s }
    result = tasks.limit_waits(wait, () => Net.read(@terminal, edit bytes, largest_read))
    if tasks.is_canceled() { return :ok(:interrupted) }

    // What a program leaves running may keep its terminal open after it has gone.
    @has_exited = processes.has_exited(Exec.pid(@child))

    // This also runs after a timeout, which may only mean that other trials kept this one waiting.
    read_waiting(@terminal, edit bytes, largest_read)
    if not bytes.is_empty() { return :ok(:output(bytes)) }

    // A program may close its terminal and carry on, which looks like silence.
    has_ended = @has_exited or (result is :closed | :malformed and @ends_within(patience))
    :ok(if has_ended { @end() } else { :silence })
  }

  fn send(edit self, input: [u8]) {
    if @unsent.size < most_unsent { @unsent.extend(input) }
    @flush()
  }

  fn resize(self, window: Window) {
    if Exec.resize(@terminal, window.rows, window.columns) is :failed(cause) {
      panic("a terminal that we hold can't be resized: {cause}")
    }
  }

  fn is_working(self) -> Program.is_working { :ok(processes.is_any_working(Exec.pid(@child))) }

  fn has_unheard(edit self) -> Bool {
    if @unheard.is_empty() { _ = Net.read_some(@terminal, edit @unheard, largest_read) }
    not @unheard.is_empty()
  }
}

fn Pty.flush(edit self) {
  if not @unsent.is_empty() and Net.write_some(@terminal, @unsent) is :sent(count) {
    @unsent.remove_range(0, count)
  }
}

// A window closes when its program exits, so what that has left running gets to save too.
fn Pty.end(self) -> Heard {
  @hang_up()
  if reap(@child) is some(ending) { :ended(ending) } else { :interrupted }
}
