// The pauses that launchers and runners make between their looks at the locks.
//
// There's no call to wait for a lock, and a crowd that looked as often as a lone waiter does would
// leave the builds no time. So the pause grows with the crowd, by about a millisecond for each
// request, and all of its looks together come at about the same rate whatever its size.
//
// The crowd is judged by how many seats are taken. Each waiting runner has one seat that it may
// take, and each seat falls to five sixths as many runners as the one before. So one more is taken
// whenever the crowd grows by a fifth. That needs few locks and no writes. A counter in a file
// would have the whole crowd queue to write it.
import exec
import tasks
import xxh
import ./locks { Locks, Seat, seat_count }
import ./machine
import ./record { Request }

// Only one runner for each job is next, so it can look more often than those that stand by.
pub table Position | interval: Duration {
  next             | 5ms
  standby          | 25ms
}

// A launcher looks often at first, so that a quick build is quickly answered.
const first_interval = 2ms
const longest_interval = 50ms

// This many requests, or fewer, never slow each other down.
const few = 12
const longest_for_few = 60ms

// For a waiting runner. It tries for its seat each time, since whoever had that may have gone.
pub fn take_seat_and_pause(
  locks: Locks,
  request: Request,
  position: Position,
  at_most: Duration = forever,
) {
  locks.try_take_seat(seat_of(request))
  machine.pause(min(position.interval + crowd_allowance(locks), at_most))
}

// Only the holder of the build lock waits for a lost build, so the crowd doesn't matter.
pub fn pause_for_lost_build() { machine.pause(Position.next.interval) }

pub type LauncherPace { interval: Duration = first_interval }

pub fn LauncherPace.new() -> LauncherPace { LauncherPace {} }

// For a launcher whose build has begun.
pub fn LauncherPace.pause(edit self) { machine.pause(@next_interval()) }

// For one whose request has no build yet. In a crowd it pauses for longer, but only until its
// runner exits. The record has to keep a result until its launcher has read it, and a long record
// would slow every build.
pub fn LauncherPace.pause_in_queue(edit self, locks: Locks, runner: exec.ChildId?) {
  child = runner else return @pause()
  allowance = crowd_allowance(locks)
  if allowance == 0s { return @pause() }
  _ = tasks.limit_waits(@next_interval() + allowance, () => Exec.wait_without_reaping(child))
}

fn LauncherPace.next_interval(edit self) -> Duration {
  replace(edit @interval, min(@interval + @interval / 4, longest_interval))
}

// How much longer than usual to pause.
fn crowd_allowance(locks: Locks) -> Duration {
  claim if succeeds and last Locks.count_seats returned taken and taken <= few { result == 0s }

  taken = locks.count_seats()
  if taken <= few { return 0s }
  var longest = longest_for_few
  for _ in few..taken { longest = longest * 6 / 5 }

  // Runners that kept in step would all try at once, and leave the lock idle in between.
  longest * Random.below(100) / 100
}

fn seat_of(request: Request) -> Seat {
  hash = xxh.xxh64("{request.job} {request.arrived.nanos}")
  var bound = u64.max_value()
  for seat in 0..seat_count - 1 {
    bound = bound / 6 * 5
    if hash > bound { return seat }
  }

  seat_count - 1
}
