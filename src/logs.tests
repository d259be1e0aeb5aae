import system { Disks, FakeDisk }
import unix { FakeProcess }

with Fs, Disk, Disks, FileInfo, FileControl = FakeDisk.new()
with Process, ProcessControl = FakeProcess.new()

test "a helper that still has an old log can't write in the new one of that number" {
  locks = Locks.open(".")
  helper = io.open_to_write(create(locks, 1))
  log = create(locks, 1)
  helper.add("left over")
  expect io.read_text(log) == ""
}
