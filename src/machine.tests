import system { FakeDisk }

with Fs, Disk, FileInfo, FileControl = FakeDisk.new()

// The job of a command whose working folder has these numbers.
fn job_in(device: Int, inode: Int, command: Words) -> Job {
  here = file_details.metadata(".", true) else panic("there's a working folder")
  FileInfo.stat.answer_next(:ok(unix.Metadata { ..here, device, inode }))
  job_of(command)
}

test "two requests are one job only if they're from one folder" {
  folders = [(1, 23), (1, 24), (2, 23), (12, 3), (23, 1)]
  (first, second) = (each(folders), each(folders))
  expect (job_in(first.0, first.1, ["make"]) == job_in(second.0, second.1, ["make"]))
    == (first == second)
}

test "a change to the folder's contents doesn't make another job" {
  before = job_of(["make"])
  io.make_folders("pages")
  io.save("index.md", "hello")
  expect job_of(["make"]) == before
}

test "two requests are one job only if their words are the same" {
  var commands: List<Words> = [
    ["x"],
    ["y"],
    ["X"],
    ["x", ""],
    ["x", "", ""],
    ["x", "ab"],
    ["x", "a", "b"],
    ["x", "b", "a"],
    ["x", "a", "b", "b"],
    ["x", "a", "", "b"],
    ["x", "-".repeat(5000), "a"],
    ["x", "-".repeat(5000), "b"],
  ]

  // An argument can have any byte but zero, so none of the others may stand for a gap.
  for code in u8(1)..128 { commands.push(["x", "a{Char(code)}b"]) }
  expect Set.of(commands.map(command => job_in(1, 1, command))).size == commands.size
}

test "jobs use all 61 bits, so that two hardly ever collide" {
  var seen = u64(0)
  for at in 0..100 { seen |= u64(job_in(1, 1, ["make", "{at}"])) }
  expect seen == (1 << 61) - 1
}

test "a folder's number doesn't run into the command" {
  expect job_in(1, 1, ["2to3"]) != job_in(1, 12, ["to3"])
}
