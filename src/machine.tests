import file_details
import system
import ./identity { Numbers }

with Fs, Disk, FileInfo, FileControl = identity.disk_with_mounts()

// The job of a command whose working folder has these numbers.
fn job_in(folder: Numbers, command: Words) -> Job {
  identity.pretend_to_be_in(folder)
  job_of(command)
}

const blog = Numbers { device: 1, inode: 1 }

test "two requests are one job only if nothing tells their folders apart" (
  first: Numbers,
  other: Numbers,
) {
  second = each(
    other,
    Numbers { ..first, device: other.device },
    Numbers { ..first, inode: other.inode },
    Numbers { ..first, created: other.created },
    Numbers { ..first, device: first.inode, inode: first.device },
  )

  expect (job_in(first, ["make"]) == job_in(second, ["make"])) == (first == second)
}

test "two requests are one job only if they're from one folder" {
  folders = [(1, 23), (1, 24), (2, 23), (12, 3), (23, 1)].map(((device, inode)) => Numbers {
    device,
    inode,
  })

  (first, second) = (each(folders), each(folders))
  expect (job_in(first, ["make"]) == job_in(second, ["make"])) == (first == second)
}

test "a change to the folder's contents doesn't make another job" {
  before = job_of(["make"])
  io.make_folders("pages")
  io.save("index.md", "hello")
  expect job_of(["make"]) == before
}

test "a working folder that can't be read still has a job" {
  file_details.chmod(".", 0o100)
  expect identity.of(".") fails io.Error { reason: :denied, .. }
  expect job_of(["make"]) != job_of(["make", "docs"])
}

test "two requests are one job only if their words are the same" {
  var commands: List<Words> = [
    ["x"],
    ["y"],
    ["X"],
    ["x", ""],
    ["x", "", ""],
    ["x", "ab"],
    ["x", "a", "b"],
    ["x", "b", "a"],
    ["x", "a", "b", "b"],
    ["x", "a", "", "b"],
    ["x", "-".repeat(5000), "a"],
    ["x", "-".repeat(5000), "b"],
  ]

  // An argument can have any byte but zero, so none of the others may stand for a gap.
  for code in u8(1)..128 { commands.push(["x", "a{Char(code)}b"]) }
  expect Set.of(commands.map(command => job_in(blog, command))).size == commands.size
}

test "jobs use all 61 bits, so that two hardly ever collide" {
  var seen = u64(0)
  for at in 0..100 { seen |= u64(job_in(blog, ["make", "{at}"])) }
  expect seen == (1 << 61) - 1
}

test "a folder's number doesn't run into the command" {
  expect job_in(blog, ["2to3"]) != job_in(Numbers { ..blog, inode: 12 }, ["to3"])
}
