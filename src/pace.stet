// How long a waiting process pauses between looks at the locks.
//
// There's no call to wait for a lock, and a crowd that looked as often as a lone waiter does would
// leave the builds no time. So the pause grows with the crowd, by about a millisecond for each
// request, and all of its looks together come at about the same rate whatever its size.
//
// The crowd is judged by how many seats are taken. Each waiting runner has one seat that it may
// take, and each seat falls to five sixths as many runners as the one before. So one more is taken
// whenever the crowd grows by a fifth. That needs few locks and no writes. A counter in a file
// would have the whole crowd queue to write it.
import xxh
import ./locks { Locks, Seat, seat_count }
import ./record { Request }

// This many requests, or fewer, never slow each other down.
const few = 12
const longest_for_few = 60ms

// For a runner, which counts itself in.
pub fn runner_pause(locks: Locks, request: Request, usual: Duration) -> Duration {
  locks.try_take_seat(seat_of(request))
  usual + extra_pause(locks)
}

pub fn extra_pause(locks: Locks) -> Duration {
  claim if succeeds and last Locks.count_seats returned taken and taken <= few { result == 0s }

  taken = locks.count_seats()
  if taken <= few { return 0s }
  var longest = longest_for_few
  for _ in few..taken { longest = longest * 6 / 5 }

  // Runners that kept in step would all try at once, and leave the lock idle in between.
  longest * Random.below(100) / 100
}

fn seat_of(request: Request) -> Seat {
  hash = xxh.xxh64("{request.job} {request.arrived.nanos}")
  var bound = u64.max_value()
  for seat in 0..seat_count - 1 {
    bound = bound / 6 * 5
    if hash > bound { return seat }
  }

  seat_count - 1
}
