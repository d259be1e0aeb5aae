import system { Disks, FakeDisk }
import unix { FakeProcess }
import ../record { BuildProcess, Instant, Run }

with Fs, Disk, Disks, FileInfo, FileControl = FakeDisk.new()
with Process, ProcessControl = FakeProcess.new()

const request = Request { job: 0, arrived: Instant { boot: 0, nanos: 0 } }

// A record whose only build covers `request`, and is still going.
fn record_in_mid_build() -> Record {
  var latest = Record.new()
  state = record.State.running(BuildProcess { pid: 1, start_time: 0 })
  latest.begin(Run { number: 1, job: 0, began: Instant { boot: 0, nanos: 1 }, state })
  latest
}

// Plays the holder of the build lock. Each time that a reader has asked about the lock or read the
// record, it writes the next of `versions`. After the last one it exits.
type Writer { locks: Locks?, versions: List<List<u8>> }

fn Writer.new(first: [u8], take versions: List<List<u8>>) -> Writer {
  locks = Locks.open(".")
  expect locks.try_take_build()
  locks.build.write_at(0, first)
  Writer { locks, versions }
}

fn Writer.step(edit self) {
  held = @locks else return
  held.build.write_at(0, @versions.remove(0)) catch _ { panic("the disk has room") }
  if @versions.is_empty() { @locks = none }
}

Writer is Disk {
  fn is_locked(edit self, file: system.OpenFile, at: Int, count: Int) -> Disk.is_locked {
    answer = Disk.is_locked(file, at, count)
    @step()
    answer
  }

  fn read_at_yielding(
    edit self,
    file: system.OpenFile,
    at: Int,
    edit into: [u8],
  ) -> Disk.read_at_yielding {
    answer = Disk.read_at_yielding(file, at, edit into)
    if at == 0 { @step() }
    answer
  }

  forward open,
    open_like,
    open_to_change,
    open_above,
    save_target,
    draft,
    draft_in_turn,
    draft_like,
    create_to_replace,
    publish,
    copy_range,
    read_at,
    write_at,
    sync,
    sync_yielding,
    resize,
    reserve,
    truncate_and_reopen,
    size,
    stat_file,
    lock,
    sync_parent,
    unlink,
    keep_open,
    free_space,
    close,
    real_path
}

test "a saved record is seen by others, and so is damage" {
  writer = Locks.open(".")
  reader = Locks.open(".")
  expect reader.load() == Record.new()

  var saved = Record.new()
  saved.begin(Run { number: 1, job: 0, began: Instant { boot: 0, nanos: 0 }, state: :lost })

  writer.save(saved)
  expect reader.load() == saved

  io.open_to_write("./build.lock").write_at(9, "???")
  expect reader.load() is none
}

test "a record counts unless it says that it's another folder's" {
  locks = Locks.open(".")
  (folder, is_kept) = each<(FolderId?, Bool)>((locks.id, true), (none, true), (locks.id ^ 1, false))
  var saved = Record.new()
  saved.begin(Run { number: 1, job: 0, began: Instant { boot: 0, nanos: 0 }, state: :lost, folder })

  locks.save(saved)
  expect Locks.open(".").load() == if is_kept { saved } else { Record.new() }
}

test "a short record leaves nothing of a longer one" {
  locks = Locks.open(".")
  locks.save(record_in_mid_build())
  locks.save(Record.new())
  expect io.read("./build.lock") == Record.new().encode()
}

test "a build that ends during a look isn't taken for one whose runner died" {
  var latest = record_in_mid_build()
  during = latest.encode()
  latest.finish(:exited(3))
  reader = Locks.open(".")
  view = with Disk = Writer.new(during, [latest.encode()]) { reader.look() }
  expect view.standing(request) == :answered(1, :exited(3))
}

test "reads that overlap writes aren't taken for damage, however many there are" {
  whole = record_in_mid_build().encode()
  torn = List.filled_by(each(1, 2, 5), at => {
    var contents = copy whole
    contents[8 + at] ^= 1
    contents
  })

  reader = Locks.open(".")
  loaded = with Disk = Writer.new(torn[0], copy torn[1..] + [whole]) { reader.load() }
  expect loaded == record_in_mid_build()
}
