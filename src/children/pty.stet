// Runs the program that's being tested, on a pseudo-terminal.
part of children

// Input waits in `unsent` until the program makes room, so one that never reads can't block us.
// `unheard` has been read ahead. Once `has_exited` is set, what the program printed last has been
// heard.
pub type Pty {
  child: exec.Child,
  terminal: net.ConnId,
  unsent: List<u8> = [],
  unheard: List<u8> = [],
  has_exited: Bool = false,
  is_reaped: Bool = false,
}

// A program that floods the terminal with queries, and never reads the replies, loses the rest.
const most_unsent = 1 << 20

// How long a program has to save and remove its lock files once its terminal has gone.
const hangup_grace = 1s

// How long it has if its script has kept SIGHUP from it for all of that time.
const late_hangup_grace = 500ms

// A daemon that sleeps for this long after the terminal has gone is taken to have nothing to save.
const daemon_grace = 200ms

pub fn Pty.start(command: [Text], window: Window) -> Pty {
  options = exec.Start {
    input: :terminal,
    output: :terminal,
    error: :terminal,
    input_permit: exec.any_input(),
    columns: window.columns,
    rows: window.rows,
    // A script goes at once on SIGHUP, and its program has yet to save.
    group: :tree(hangup_grace),
    settings: [
      exec.EnvVar { name: "TERM", value: "xterm-256color" },
      // Curses believes these over the terminal.
      exec.unset("COLUMNS"),
      exec.unset("LINES"),
    ],
  }

  child = start_child(command, options)
  terminal = Exec.stream(child, :input) else panic("the input is a terminal")
  Pty { child, terminal }
}

// Ends the program as closing its window would, and then kills whatever is left of it.
pub fn Pty.close(take self) {
  // Any SIGHUP is Linux's own. The tester only kills, and only once the terminal has closed.
  claim before Exec.signal(_, signal, _) { signal == :kill and Net.close called }
  claim before ProcessControl.signal(_, signal) { signal == :kill and Net.close called }

  if @is_reaped { return }  // It exited by itself, and `collect_ending` has done the closing.
  @hang_up()
  _ = tasks.uncanceled(kill_patience, () => reap(@child))
}

// Linux sends SIGHUP to the process that we started, and when that exits, to those that it had in
// the foreground. Their input ends, and their writes fail.
fn Pty.hang_up(self) {
  program = Exec.pid(@child)
  family = as_cleanup(() => Family.of(program))
  Net.close(@terminal)
  tasks.uncanceled(hangup_grace, () => @wait_until_gone(family))

  // A script that traps SIGHUP waits for its program, which only gets one once the script has gone.
  if as_cleanup(() => not processes.has_exited(program) and family?.has_listeners() == true) {
    _ = ProcessControl.signal(program, :kill)  // Exec.signal would kill the whole tree.
    tasks.uncanceled(late_hangup_grace, () => @wait_until_gone(family))
  }

  _ = Exec.signal(@child, :kill, group: true)
}

fn Pty.wait_until_gone(self, family: Family?) {
  while not @ends_within(daemon_grace) {
    if family?.has_gone() == true or tasks.is_canceled() { return }
  }
}

// Whether the program and all that it started have gone.
fn Pty.ends_within(self, patience: Duration) -> Bool {
  tasks.limit_waits(patience, () => Exec.wait_without_reaping(@child)) is :exited | :closed
}

pub Pty is Program {
  fn listen(edit self, patience: Duration) -> Program.listen {
    if @has_exited { return :ok(@collect_ending()) }
    @flush()
    var bytes = replace(edit @unheard, [])
    wait = if bytes.is_empty() { patience } else { 0s }
    result = tasks.limit_waits(wait, () => Net.read(@terminal, edit bytes, largest_read))
    if tasks.is_canceled() { return :ok(:interrupted) }

    // What a program leaves running may keep its terminal open after it has gone.
    @has_exited = processes.has_exited(Exec.pid(@child))

    // This also runs after a timeout, which may only mean that other trials kept this one waiting.
    read_waiting(@terminal, edit bytes, largest_read)
    if not bytes.is_empty() { return :ok(:output(bytes)) }

    // A program may close its terminal and carry on, which looks like silence.
    has_ended = @has_exited or (result is :closed | :malformed and @ends_within(patience))
    :ok(if has_ended { @collect_ending() } else { :silence })
  }

  fn send(edit self, input: [u8]) {
    if @unsent.size < most_unsent { @unsent.extend(input) }
    @flush()
  }

  fn resize(self, window: Window) {
    if Exec.resize(@terminal, window.rows, window.columns) is :failed(cause) {
      panic("a terminal that we hold can't be resized: {cause}")
    }
  }

  fn is_working(self) -> Program.is_working { :ok(processes.is_any_working(Exec.pid(@child))) }

  fn has_unheard(edit self) -> Bool {
    if @unheard.is_empty() { _ = Net.read_some(@terminal, edit @unheard, largest_read) }
    not @unheard.is_empty()
  }
}

fn Pty.flush(edit self) {
  if not @unsent.is_empty() and Net.write_some(@terminal, @unsent) is :sent(count) {
    @unsent.remove_range(0, count)
  }
}

// Finds how a program that has exited by itself ended. That's only known once all that it started
// has gone, so its terminal is closed here, as a window would be, and those get to save too. If
// Ctrl-C cuts the reaping short, `close` finishes it.
fn Pty.collect_ending(edit self) -> Heard {
  @hang_up()
  ending = reap(@child) else return :interrupted
  @is_reaped = true
  :ended(ending)
}
