import system { FakeDisk }
import ./record { Instant, Run }

with Fs, Disk, FileInfo, FileControl = FakeDisk.new()

test "the build lock has one holder, until that holder is gone" {
  first = Locks.open("state")
  second = Locks.open("state")
  expect not second.is_build_taken()
  expect first.try_take_build()
  expect second.is_build_taken() and not second.try_take_build()
  _ = take first
  expect second.try_take_build()
}

test "each job has a next lock of its own" {
  first = Locks.open("state")
  second = Locks.open("state")
  last_job = record.job_count - 1
  expect not second.is_any_next_taken()
  expect first.try_take_next(0)
  expect second.is_any_next_taken() and not second.try_take_next(0)
  expect second.try_take_next(last_job) and first.is_any_next_taken()
  expect not second.is_build_taken()
  first.release_next(0)
  expect second.try_take_next(0)
}

test "a saved record is seen by others, and so is damage" {
  writer = Locks.open("state")
  reader = Locks.open("state")
  expect reader.load() == Record.new()

  var saved = Record.new()
  _ = saved.begin(Run { number: 1, job: 0, began: Instant { boot: 0, nanos: 0 }, state: :lost })
  writer.save(saved)
  expect reader.load() == saved

  io.open_to_write("state/build.lock").write_at(9, "???")
  expect reader.load() is none
}

test "a lock file that's removed or replaced is noticed" {
  locks = Locks.open("state")
  locks.check_in_place()
  name = each("build.lock", "next.lock")
  io.remove("state/{name}")
  expect locks.check_in_place() fails io.Error { reason: :missing, .. }
  _ = Locks.open("state")
  expect locks.check_in_place() fails io.Error { reason: :changed, .. }
}
