// Asks Linux whether a program is at work or waiting. One that's at work may be about to draw,
// however long its screen has been still, as often happens on a loaded machine.
import io

// Whether any thread of this process or its descendants is running, ready to run or using a disk.
// Processes come and go meanwhile, and one that can't be read doesn't count.
pub fn is_any_working(root: Int) -> Bool {
  var pending: List<Int> = [root]
  while pending.pop() is some(process) {
    for thread in io.list_names("/proc/{process}/task") catch io.Error(_) { continue } {
      folder: Path = "/proc/{process}/task/{thread}"
      status = io.read("{folder}/stat") catch io.Error(_) { continue }
      if state(status) is some('R' | 'D') { return true }
      children = io.read("{folder}/children") catch io.Error(_) { continue }
      pending.append(children.words().filter_map(word => word.to_int()))
    }
  }

  false
}

// The state follows the thread's name, which is in parentheses and may have any of its own.
fn state(status: [u8]) -> u8? { status.get(try status.find_last(')') + 2) }
