// Asks Linux whether a program is at work, waiting or gone. One that's at work may be about to
// draw, however long its screen has been still, as often happens on a loaded machine.
import io

// A thread as Linux showed it. `switches` goes up whenever it leaves the processor.
data Thread {
  process: Int,
  id: Text,
  state: u8?,
  session: Int?,
  ignores_hangup: Bool,
  switches: (Int?, Int?),
}

fn Thread.is_working(self) -> Bool { @state is some('R' | 'D') }

// Whether any thread of this program or its descendants is running, ready to run or using a disk.
pub fn is_any_working(program: Int) -> Bool {
  keeper = keeper_of(program) else return false

  // Threads are read one at a time, so work that passes between them can slip past one reading.
  // They were all asleep at once only if a second reading finds that none has run, come or gone.
  threads = threads_from(keeper)
  threads.any(thread => thread.is_working()) or threads_from(keeper) != threads
}

// A program and its descendants, as they were just before its terminal closed.
pub type Family { program: Int, keeper: Int, threads: List<Thread> }

pub fn Family.of(program: Int) -> Family? {
  keeper = try keeper_of(program)
  Family { program, keeper, threads: threads_from(keeper) }
}

// Whether all that's left is daemons that have slept through the closing. One that has woken or
// started since may be saving, and so may anything in the terminal's own session.
pub fn Family.has_gone(self) -> Bool {
  threads = threads_from(@keeper)
  are_all_done = threads.all(thread => {
    is_asleep = not thread.is_working() and @threads.has(thread)
    thread.process == @keeper or thread.state == 'Z' or (is_asleep and thread.session != @program)
  })

  are_all_done and threads_from(@keeper) == threads
}

// Whether SIGHUP would mean anything to one of the processes that the program has in its session.
pub fn Family.has_listeners(self) -> Bool {
  threads_from(@keeper).any(thread => {
    thread.process != @program and thread.session == @program and not thread.ignores_hangup
  })
}

// A program that's started as a tree has a parent of its own, which adopts its orphans.
fn keeper_of(program: Int) -> Int? {
  status = io.read("/proc/{program}/status") catch io.Error(_) { return none }
  number(status, "PPid:")
}

// Its keeper doesn't reap a program until its descendants have gone too. One whose first thread
// alone has ended looks like a zombie as well.
pub fn has_exited(program: Int) -> Bool {
  status = io.read("/proc/{program}/status") catch io.Error(_) { return false }
  field(status, "State:")?.first() == 'Z' and number(status, "Threads:") == 1
}

// Processes come and go meanwhile, and one that can't be read doesn't count.
fn threads_from(root: Int) -> List<Thread> {
  var threads = List<Thread>(), pending: List<Int> = [root]
  while pending.pop() is some(process) {
    for id in io.list_names("/proc/{process}/task") catch io.Error(_) { continue } {
      folder: Path = "/proc/{process}/task/{id}"
      status = io.read("{folder}/status") catch io.Error(_) { continue }
      threads.push(Thread {
        process,
        id,
        state: field(status, "State:")?.first(),
        session: number(status, "NSsid:"),
        ignores_hangup: ignores_hangup(status),
        switches: (
          number(status, "voluntary_ctxt_switches:"),
          number(status, "nonvoluntary_ctxt_switches:"),
        ),
      })

      children = io.read("{folder}/children") catch io.Error(_) { continue }
      pending.append(children.words().filter_map(word => word.to_int()))
    }
  }

  threads
}

// A status has a line for each field. Linux escapes any line break in a thread's name.
fn field(status: [u8], name: Str) -> [u8]? {
  line = try status.split('\n').first_where(line => line.starts_with(name))
  line[name.size..].trim()
}

// In a container, an id may be followed by those that it has further inside.
fn number(status: [u8], name: Str) -> Int? {
  value = try field(status, name)
  (try value.words().first()).to_int()
}

// The set of ignored signals is a number in hex, whose lowest bit is SIGHUP.
fn ignores_hangup(status: [u8]) -> Bool {
  field(status, "SigIgn:")?.last()?.to_digit(16) is some(digit) and digit % 2 == 1
}
