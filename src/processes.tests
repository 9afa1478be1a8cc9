import system { FakeDisk }

with Fs, Disk, FileInfo, FileControl = FakeDisk.new()

fn add_thread(process: Int, thread: Int, status: Str, children: Str = "") {
  Fs.files["/proc/{process}/task/{thread}/stat"] = concat(["{thread} {status} 1 1"])
  Fs.files["/proc/{process}/task/{thread}/children"] = concat([children])
}

test "a sleeping program isn't working, whatever it's named" {
  add_thread(10, 10, "(a) R (b) S", children: "11 99 ")
  add_thread(11, 11, "(gone) Z")
  add_thread(20, 20, "(stranger) R")
  expect not is_any_working(10)
}

test "any thread of any descendant counts" {
  add_thread(10, 10, "(sh) S", children: "11 ")
  add_thread(11, 11, "(app) S")
  add_thread(11, 12, "(app) S", children: "13 ")
  add_thread(13, 13, "(helper) {each("R", "D")}")
  expect is_any_working(10)
}
