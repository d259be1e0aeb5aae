const site: Job = 1
const docs: Job = 2
const process = BuildProcess { pid: 100, start_time: 5 }

fn request_at(nanos: Int, job: Job = site, boot: u64 = 7) -> Request {
  Request { job, arrived: Instant { boot, nanos } }
}

fn Record.begin_at(edit self, nanos: Int) {
  began = Instant { boot: 7, nanos }
  @begin(Run { number: @next_number(), job: site, began, state: :running(process) })
}

// Run n begins at 100 * n.
fn record_of(endings: [Ending?]) -> Record {
  var record = Record {}
  for at, ending in endings {
    record.begin_at(100 * (at + 1))
    record.finish(ending)
  }

  record
}

test "a request is answered by the first build that began after it" {
  record = record_of([:exited(0), :exited(3), :killed(9)])
  expect record.standing(request_at(99), false) == :answered(1, :exited(0))
  expect record.standing(request_at(101), false) == :answered(2, :exited(3))
  expect record.standing(request_at(299), false) == :answered(3, :killed(9))
  expect record.standing(request_at(301), false) == :uncovered
  expect Record {}.standing(request_at(0), true) == :uncovered
}

test "a delay is over just after its last instant" {
  left_at = [100, 2_000_100, 2_000_101].map(nanos => {
    request_at(100).delay_left(2, Instant { boot: 7, nanos })
  })

  expect left_at == [2001us, 1us, none]
}

test "a tie, another job or another boot doesn't count" {
  record = record_of([:exited(0)])
  expect record.standing(request_at(100), false) == :uncovered
  expect record.standing(request_at(1, job: docs), false) == :uncovered
  expect record.standing(request_at(1, boot: 8), false) == :uncovered
}

test "a running build counts only while someone is watching it" {
  var record = Record {}
  record.begin_at(100)
  expect record.standing(request_at(99), true) == :building(1)
  expect record.standing(request_at(99), false) == :uncovered
  expect record.standing(request_at(101), true) == :uncovered
}

test "a lost build passes its callers on to the next one" {
  expect record_of([none]).standing(request_at(1), true) == :uncovered
  expect record_of([none, :exited(4)]).standing(request_at(1), true) == :answered(2, :exited(4))
}

test "a result is owed to those who arrived since the last one of its job" {
  record = record_of([:exited(0), none, :killed(9)])
  expect record.audience(0) == Audience { job: site, boot: 7, from: Int.min_value(), to: 100 }
  expect record.audience(1) is none
  expect record.audience(2) == Audience { job: site, boot: 7, from: 100, to: 300 }
}

test "a forgotten run leaves the other answers and the numbering as they were" {
  var record = record_of([:exited(1), :exited(2), :exited(3)])
  record.forget(1)
  expect record.standing(request_at(99), false) == :answered(1, :exited(1))
  expect record.standing(request_at(299), false) == :answered(3, :exited(3))
  expect record.next_number() == 4
}

test "a record reads back, whatever a longer one left after it" (
  endings: List<Ending?>,
  rest: List<u8>,
) {
  record = record_of(endings)
  expect decode(record.encode() + rest) == record
}

test "a record that's cut short or changed is seen to be damaged" {
  var contents = record_of([:exited(0), :exited(1)]).encode()
  at = each(1..contents.size)
  expect decode(contents[..at]) is none
  contents[at] ^= 1
  expect decode(contents) is none
}

test "the recent runs fit in a page" {
  most = Int.max_value()
  var record = Record {}
  for _ in 0..recent_count {
    if record.unfinished() is not none { record.finish(:killed(127), false) }
    record.begin(Run {
      number: most,
      job: job_count - 1,
      began: Instant { boot: u64.max_value(), nanos: most },
      state: :running(BuildProcess { pid: most, start_time: most }),
      folder: u64.max_value(),
      began_at: Moment.from_seconds(576_460_752_303),
      label: "x".repeat(max_label_bytes),
      changed_count: Size.largest(),
    })
  }

  expect record.encode().size <= 4096
}

expect Ending.exited(3).exit_code() == 3
expect Ending.killed(9).exit_code() == 137
