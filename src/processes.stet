// Asks Linux whether a program is at work or waiting. One that's at work may be about to draw,
// however long its screen has been still, as often happens on a loaded machine.
import io

// A thread as Linux showed it. `switches` goes up whenever it leaves the processor.
data Thread { id: Text, is_working: Bool, switches: (Int?, Int?) }

// Whether any thread of this program or its descendants is running, ready to run or using a disk.
// It has to have been started as a tree, so that its parent is a keeper of its own, which adopts
// its orphans.
pub fn is_any_working(program: Int) -> Bool {
  status = io.read("/proc/{program}/status") catch io.Error(_) { return false }
  keeper = number(status, "PPid:") else return false

  // Threads are read one at a time, so work that passes between them can slip past one reading.
  // They were all asleep at once only if a second reading finds that none has run, come or gone.
  threads = threads_from(keeper)
  threads.any(thread => thread.is_working) or threads_from(keeper) != threads
}

// Its keeper doesn't reap a program until its descendants have gone too. One whose first thread
// alone has ended looks like a zombie as well.
pub fn has_exited(program: Int) -> Bool {
  status = io.read("/proc/{program}/status") catch io.Error(_) { return false }
  field(status, "State:")?.first() == 'Z' and number(status, "Threads:") == 1
}

// Processes come and go meanwhile, and one that can't be read doesn't count.
fn threads_from(root: Int) -> List<Thread> {
  var threads = List<Thread>(), pending: List<Int> = [root]
  while pending.pop() is some(process) {
    for id in io.list_names("/proc/{process}/task") catch io.Error(_) { continue } {
      folder: Path = "/proc/{process}/task/{id}"
      status = io.read("{folder}/status") catch io.Error(_) { continue }
      threads.push(Thread {
        id,
        is_working: field(status, "State:")?.first() is some('R' | 'D'),
        switches: (
          number(status, "voluntary_ctxt_switches:"),
          number(status, "nonvoluntary_ctxt_switches:"),
        ),
      })

      children = io.read("{folder}/children") catch io.Error(_) { continue }
      pending.append(children.words().filter_map(word => word.to_int()))
    }
  }

  threads
}

// A status has a line for each field. Linux escapes any line break in a thread's name.
fn field(status: [u8], name: Str) -> [u8]? {
  line = try status.split('\n').first_where(line => line.starts_with(name))
  line[name.size..].trim()
}

fn number(status: [u8], name: Str) -> Int? { (try field(status, name)).to_int() }
