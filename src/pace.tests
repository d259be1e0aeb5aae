import system { Disks, FakeDisk }
import unix { FakeProcess }
import ./record { Instant }

with Fs, Disk, Disks, FileInfo, FileControl = FakeDisk.new()
with Process, ProcessControl = FakeProcess.new()

// Seats a crowd of this size, which stays for as long as the result does.
fn crowd_of(size: Int, job_step: Int) -> Locks {
  crowd = Locks.open(".")
  for at in 0..size {
    crowd.try_take_seat(seat_of(Request {
      job: at * job_step,
      arrived: Instant { boot: 0, nanos: at },
    }))
  }

  crowd
}

fn usual_allowance() -> Duration {
  locks = Locks.open(".")
  var total = 0s
  for _ in 0..100 { total += crowd_allowance(locks) }
  total / 100
}

test "a crowd's pause is in step with its size, however many commands it has" {
  size = each(100, 300, 2000, 10_000)
  crowd = crowd_of(size, job_step: each(0, 1))
  expect 300us * size <= usual_allowance() <= 3ms * size
  _ = take crowd
  expect usual_allowance() == 0s
}

test "twelve runners keep their usual pace, whichever seats they have" (seats: [Seat; 12]) {
  crowd = Locks.open(".")
  for seat in seats { crowd.try_take_seat(seat) }
  expect usual_allowance() == 0s
}

test "seats are counted past any gap, and hold nobody up" (seats: List<Seat>) {
  (crowd, runner) = (Locks.open("."), Locks.open("."))
  for seat in seats { crowd.try_take_seat(seat) }
  expect runner.count_seats() == Set.of(seats).size
  expect not runner.is_build_taken() and runner.try_take_build()
}
