import system { FakeDisk }

with Fs, Disk, FileInfo, FileControl = FakeDisk.new()

fn add_thread(process: Int, thread: Int, name: Str, state: Str, children: Str = "") {
  Fs.files["/proc/{process}/task/{thread}/status"] = concat(["Name:\t{name}\nState:\t{state}\n"])
  Fs.files["/proc/{process}/task/{thread}/children"] = concat([children])
}

// The program is process 10, and its keeper is 9.
fn add_keeper(orphans: Str = "") {
  Fs.files["/proc/10/status"] = concat(["Pid:\t10\nPPid:\t9\n"])
  add_thread(9, 9, "keeper", "S", children: "10 {orphans}")
}

test "a sleeping program isn't working, whatever it's named" {
  add_keeper()
  add_thread(10, 10, "State: R", "S (sleeping)", children: "11 99 ")
  add_thread(11, 11, "gone", "Z (zombie)")
  add_thread(20, 20, "stranger", "R (running)")
  expect not is_any_working(10)
}

test "any thread of any descendant counts" {
  add_keeper()
  add_thread(10, 10, "sh", "S", children: "11 ")
  add_thread(11, 11, "app", "S")
  add_thread(11, 12, "app", "S", children: "13 ")
  add_thread(13, 13, "helper", each("R (running)", "D (disk sleep)"))
  expect is_any_working(10)
}

test "an orphan counts" {
  add_keeper(orphans: "11 ")
  add_thread(10, 10, "sh", "S")
  add_thread(11, 11, "worker", "R")
  expect is_any_working(10)
}

test "a program has exited once all of its threads have" {
  (state, threads) = (each("Z (zombie)", "S (sleeping)"), each(1, 2))
  Fs.files["/proc/10/status"] = concat(["State:\t{state}\nThreads:\t{threads}\n"])
  expect has_exited(10) == (state == "Z (zombie)" and threads == 1)
}

// Process 11 is an orphan of the program's, whose own session is 10.
fn add_orphan(state: Str, session: Str, switches: Int) {
  add_keeper(orphans: "11 ")
  add_thread(11, 11, "helper", "{state}\nNSsid:\t{session}\nvoluntary_ctxt_switches:\t{switches}")
}

test "a program has gone once all that's left has slept on, outside its session" {
  (state, session, switches) = (each("S", "R"), each("10", "10\t2", "11"), each(5, 6))
  add_orphan(state, session, 5)
  add_thread(10, 10, "sh", "S\nNSsid:\t10")
  family = Family.of(10) else panic("it has a keeper")
  expect not family.has_gone()

  add_thread(10, 10, "sh", "Z\nNSsid:\t10")
  add_orphan(state, session, switches)
  expect family.has_gone() == (state == "S" and session == "11" and switches == 5)
}

test "a daemon that was started during the closing is waited for" {
  add_keeper()
  family = Family.of(10) else panic("it has a keeper")
  add_orphan("S", "11", 5)
  expect not family.has_gone()
}

test "SIGHUP is only worth passing on to a process in the session that doesn't ignore it" {
  (session, ignored) = (each("10", "11"), each("0000000000001006", "800000000000100b"))
  add_orphan("S\nSigIgn:\t{ignored}", session, 5)
  add_thread(10, 10, "sh", "S\nNSsid:\t10")
  expect Family.of(10)?.has_listeners() == (session == "10" and ignored.ends_with("6"))
}
