import system { Disks, FakeDisk }
import unix { FakeProcess }
import ./record { Instant }

with Fs, Disk, Disks, FileInfo, FileControl = FakeDisk.new()
with Process, ProcessControl = FakeProcess.new()

test "the build lock has one holder, until that holder is gone" {
  first = Locks.open(".")
  second = Locks.open(".")
  expect not second.is_build_taken()
  expect first.try_take_build()
  expect second.is_build_taken() and not second.try_take_build()
  _ = take first
  expect second.try_take_build()
}

test "each job has a next lock of its own" {
  first = Locks.open(".")
  second = Locks.open(".")
  last_job = record.job_count - 1
  expect not second.is_any_next_taken()
  expect first.try_take_next(0)
  expect second.is_any_next_taken() and not second.try_take_next(0)
  expect second.try_take_next(last_job) and first.is_any_next_taken()
  expect not second.is_build_taken()
  first.release_next(0)
  expect second.try_take_next(0)
}

test "a mark is seen by just the audiences that it's in, until its last holder is gone" {
  job = each(0, record.job_count - 1)
  (launcher, runner, builder) = (Locks.open("."), Locks.open("."), Locks.open("."))
  waiting = Request { job, arrived: Instant { boot: 0, nanos: 100 } }
  launcher.mark(waiting)
  runner.mark(waiting)
  for from in [Int.min_value(), 99, 100, 101] {
    for to in [99, 100, 101, Int.max_value()] {
      expect builder.is_anyone_waiting(Audience { job, boot: 0, from, to }) == (from <= 100 < to)
    }
  }

  audience = Audience { job, boot: 0, from: 0, to: 200 }
  expect not builder.is_anyone_waiting(Audience { ..audience, job: 1 << 40 })
  _ = take launcher
  expect builder.is_anyone_waiting(audience)
  _ = take runner
  expect not builder.is_anyone_waiting(audience)
}

test "a mark holds nobody up" (waiting: Request, job: Job) {
  (launcher, runner) = (Locks.open("."), Locks.open("."))
  launcher.mark(waiting)
  expect not runner.is_any_next_taken() and not runner.is_build_taken()
  expect runner.try_take_next(job) and runner.try_take_build()
  Locks.open(".").mark(waiting)
}

test "a lock file that's removed or replaced is noticed" {
  locks = Locks.open(".")
  locks.check_in_place()
  name = each("build.lock", "next.lock")
  io.remove("./{name}")
  expect locks.check_in_place() fails io.Error { reason: :missing, .. }
  _ = Locks.open(".")
  expect locks.check_in_place() fails io.Error { reason: :changed, .. }
}
