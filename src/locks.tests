import system { Disks, FakeDisk }
import unix { FakeProcess }
import ./record { BuildProcess, Instant, Run }

with Fs, Disk, Disks, FileInfo, FileControl = FakeDisk.new()
with Process, ProcessControl = FakeProcess.new()

test "the build lock has one holder, until that holder is gone" {
  first = Locks.open(".")
  second = Locks.open(".")
  expect not second.is_build_taken()
  expect first.try_take_build()
  expect second.is_build_taken() and not second.try_take_build()
  _ = take first
  expect second.try_take_build()
}

test "each job has a next lock of its own" {
  first = Locks.open(".")
  second = Locks.open(".")
  last_job = record.job_count - 1
  expect not second.is_any_next_taken()
  expect first.try_take_next(0)
  expect second.is_any_next_taken() and not second.try_take_next(0)
  expect second.try_take_next(last_job) and first.is_any_next_taken()
  expect not second.is_build_taken()
  first.release_next(0)
  expect second.try_take_next(0)
}

test "a mark is seen by just the audiences that it's in, until its last holder is gone" {
  job = each(0, record.job_count - 1)
  (launcher, runner, builder) = (Locks.open("."), Locks.open("."), Locks.open("."))
  waiting = Request { job, arrived: Instant { boot: 0, nanos: 100 } }
  launcher.mark(waiting)
  runner.mark(waiting)
  for from in [Int.min_value(), 99, 100, 101] {
    for to in [99, 100, 101, Int.max_value()] {
      expect builder.is_anyone_waiting(Audience { job, boot: 0, from, to }) == (from <= 100 < to)
    }
  }

  audience = Audience { job, boot: 0, from: 0, to: 200 }
  expect not builder.is_anyone_waiting(Audience { ..audience, job: 1 << 40 })
  _ = take launcher
  expect builder.is_anyone_waiting(audience)
  _ = take runner
  expect not builder.is_anyone_waiting(audience)
}

test "a mark holds nobody up" (waiting: Request, job: Job) {
  (launcher, runner) = (Locks.open("."), Locks.open("."))
  launcher.mark(waiting)
  expect not runner.is_any_next_taken() and not runner.is_build_taken()
  expect runner.try_take_next(job) and runner.try_take_build()
  Locks.open(".").mark(waiting)
}

test "a saved record is seen by others, and so is damage" {
  writer = Locks.open(".")
  reader = Locks.open(".")
  expect reader.load() == Record.new()

  var saved = Record.new()
  saved.begin(Run { number: 1, job: 0, began: Instant { boot: 0, nanos: 0 }, state: :lost })
  writer.save(saved)
  expect reader.load() == saved

  io.open_to_write("./build.lock").write_at(9, "???")
  expect reader.load() is none
}

test "a record counts unless it says that it's another folder's" {
  locks = Locks.open(".")
  (folder, is_kept) = each<(FolderId?, Bool)>((locks.id, true), (none, true), (locks.id ^ 1, false))
  var saved = Record.new()
  saved.begin(Run { number: 1, job: 0, began: Instant { boot: 0, nanos: 0 }, state: :lost, folder })
  locks.save(saved)
  expect Locks.open(".").load() == if is_kept { saved } else { Record.new() }
}

test "a short record leaves nothing of a longer one" {
  locks = Locks.open(".")
  locks.save(record_in_mid_build())
  locks.save(Record.new())
  expect io.read("./build.lock") == Record.new().encode()
}

test "a lock file that's removed or replaced is noticed" {
  locks = Locks.open(".")
  locks.check_in_place()
  name = each("build.lock", "next.lock")
  io.remove("./{name}")
  expect locks.check_in_place() fails io.Error { reason: :missing, .. }
  _ = Locks.open(".")
  expect locks.check_in_place() fails io.Error { reason: :changed, .. }
}

const request = Request { job: 0, arrived: Instant { boot: 0, nanos: 0 } }

// A record whose only build covers `request`, and is still going.
fn record_in_mid_build() -> Record {
  var latest = Record.new()
  state = record.State.running(BuildProcess { pid: 1, start_time: 0 })
  latest.begin(Run { number: 1, job: 0, began: Instant { boot: 0, nanos: 1 }, state })
  latest
}

// Plays the holder of the build lock. Each time that a reader has asked about the lock or read the
// record, it writes the next of `versions`. After the last one it exits.
type Writer { locks: Locks?, versions: List<List<u8>> }

fn Writer.new(first: [u8], take versions: List<List<u8>>) -> Writer {
  locks = Locks.open(".")
  expect locks.try_take_build()
  locks.build.write_at(0, first)
  Writer { locks, versions }
}

fn Writer.step(edit self) {
  held = @locks else return
  held.build.write_at(0, @versions.remove(0)) catch _ { panic("the disk has room") }
  if @versions.is_empty() { @locks = none }
}

Writer is Disk {
  fn is_locked(edit self, file: system.OpenFile, at: Int, count: Int) -> Disk.is_locked {
    answer = Disk.is_locked(file, at, count)
    @step()
    answer
  }

  fn read_at_yielding(
    edit self,
    file: system.OpenFile,
    at: Int,
    edit into: [u8],
  ) -> Disk.read_at_yielding {
    answer = Disk.read_at_yielding(file, at, edit into)
    if at == 0 { @step() }
    answer
  }

  forward open,
    open_like,
    open_to_change,
    open_above,
    save_target,
    draft,
    draft_in_turn,
    draft_like,
    create_to_replace,
    publish,
    copy_range,
    read_at,
    write_at,
    sync,
    sync_yielding,
    resize,
    reserve,
    truncate_and_reopen,
    size,
    stat_file,
    lock,
    sync_parent,
    unlink,
    keep_open,
    free_space,
    close,
    real_path
}

test "a build that ends during a look isn't taken for one whose runner died" {
  var latest = record_in_mid_build()
  during = latest.encode()
  latest.finish(:exited(3))
  reader = Locks.open(".")
  view = with Disk = Writer.new(during, [latest.encode()]) { reader.look() }
  expect view.standing(request) == :answered(1, :exited(3))
}

test "reads that overlap writes aren't taken for damage, however many there are" {
  whole = record_in_mid_build().encode()
  torn = List.filled_by(each(1, 2, 5), at => {
    var contents = copy whole
    contents[8 + at] ^= 1
    contents
  })

  reader = Locks.open(".")
  loaded = with Disk = Writer.new(torn[0], copy torn[1..] + [whole]) { reader.load() }
  expect loaded == record_in_mid_build()
}
