// The two locked files, through which all the processes coordinate.
//
// - build.lock is held by the runner whose build is going. It contains the record, which only its
//   holder writes. It also has the seats, by which waiters judge how many they are (see pace).
// - next.lock is held by the runner that will build next. Each job locks a byte of its own, so
//   that each has a follow-up of its own. The bytes after those are for marks. A mark is a shared
//   lock that says that a request is waiting. Nobody ever waits for one.
//
// The kernel frees a lock when its holder dies. No child inherits these files, so neither a build
// nor its helpers can keep one locked.
import file_details
import io
import system
import unix
import xxh
import ./identity
import ./layout { LockFile }
import ./machine
import ./record { Audience, FolderId, Job, Record, Request, Standing }
import ./sharing

pub type Locks {
  pub readonly folder: Path,
  pub readonly id: FolderId,
  build: io.File,
  next: io.File,
}

pub type Seat = Int where 0 <= it < seat_count
pub const seat_count = 64
const first_seat = record.job_count

// What a process can tell without taking a lock.
pub data View { record: Record, is_watched: Bool }

pub fn View.standing(self, request: Request) -> Standing {
  // Nobody waits on a build while the build lock is free, since its result would never come.
  claim if result is :building(_) { @is_watched }

  @record.standing(request, @is_watched)
}

// Creates the files if they're missing, but not the folder, which may have to be private. Nothing
// is synced, here or later, since no caller outlives a power cut.
pub fn Locks.open(folder: Path) -> Locks {
  claim if succeeds { last Locks.are_borrowed(result) returned false }

  var tries = 0
  loop {
    locks = open_files(folder)
    if not locks.are_borrowed() {
      sharing.open_up(folder, locks.build)
      sharing.open_up(folder, locks.next)
      return locks
    }

    // Callers that kept in step would undo each other's work for ever.
    tries += 1
    machine.pause(1ms * Random.below(10 * tries))
    replace_borrowed_files(folder)
  }
}

fn open_files(folder: Path) -> Locks {
  Locks {
    folder,
    id: xxh.xxh64(identity.of(folder)),
    build: sharing.open_to_write(folder, layout.lock_file(folder, :build)),
    next: sharing.open_to_write(folder, layout.lock_file(folder, :next)),
  }
}

// Whether these are another folder's very files, as in a copy that was made of hard links.
fn Locks.are_borrowed(self) -> Bool {
  // The name is checked second, since replacing the file here leaves it with one link elsewhere.
  is_only_here = file_details.metadata_of(@build).links == 1 and @is_named(:build)
  not is_only_here and @read_record() is some(found) and found.is_foreign(@id)
}

// Several callers may try this at once, and none may replace the files that another has put there.
// So each makes drafts, removes the others' drafts, and only then looks. Of two that both find the
// files borrowed, at least one finds its drafts gone.
fn replace_borrowed_files(folder: Path) {
  // build.lock goes last, since it's the one that callers look at.
  both = [LockFile.next, :build]
  for which in both {
    _ = sharing.open_to_write(folder, layout.lock_draft(folder, which))
  }

  for name in io.list_names(folder) {
    if layout.is_anothers_lock_draft(name) { io.remove("{folder}/{name}", durable: false) }
  }

  if not open_files(folder).are_borrowed() { return }
  for which in both {
    (draft, path) = (layout.lock_draft(folder, which), layout.lock_file(folder, which))
    io.rename(draft, path, durable: false) catch io.Error { reason: :missing, .. } { return }
  }
}

// These two return false if another process has the lock.
pub fn Locks.try_take_build(self) -> Bool {
  claim if succeeds and result { Disk.lock(_, 0, 1, :exclusive) returned :done }

  try_lock(@build, 0)
}

pub fn Locks.try_take_next(self, job: Job) -> Bool {
  claim if succeeds and result { Disk.lock(_, job, 1, :exclusive) returned :done }

  try_lock(@next, job)
}

pub fn Locks.release_next(self, job: Job) {
  if Disk.lock(@next.handle, job, 1, :unlock) is :failed(reason) { fail @next.error(reason) }
}

// These two ask whether another process has the lock. They don't take it, even for a moment.
pub fn Locks.is_build_taken(self) -> Bool { is_locked(@build, 0, record.job_count) }
pub fn Locks.is_any_next_taken(self) -> Bool { is_locked(@next, 0, record.job_count) }

// Keeps the seat until this process lets go of the files, unless another has it already.
pub fn Locks.try_take_seat(self, seat: Seat) {
  // No seat gets in the way of the build lock, or is taken for it.
  claim before Disk.lock(_, at, _, _) { at >= record.job_count }

  _ = try_lock(@build, first_seat + seat)
}

// How many seats other processes have.
pub fn Locks.count_seats(self) -> Int {
  var count = 0
  for seat in 0..seat_count {
    if is_locked(@build, first_seat + seat, 1) {
      count += 1
    } else if not is_locked(@build, first_seat + seat, seat_count) {
      break
    }
  }

  count
}

// Marks the request as waiting, until this process lets go of the files.
pub fn Locks.mark(self, request: Request) {
  claim before Disk.lock(_, at, count, mode) {
    at == mark_byte(request.job, request.arrived.nanos) and count == 1 and mode is :shared
  }

  claim if succeeds { Disk.lock returned :done }

  at = mark_byte(request.job, request.arrived.nanos)
  if Disk.lock(@next.handle, at, 1, :shared) is :failed(reason) { fail @next.error(reason) }
}

// Whether another process has marked one of these requests. Only for an audience from this boot.
pub fn Locks.is_anyone_waiting(self, audience: Audience) -> Bool {
  // It says no only after finding the byte of each of them free.
  claim if succeeds and not result {
    audience.from >= audience.to
      or (last Disk.is_locked(_, at, count) returned :unlocked
        and every nanos in audience.from..audience.to {
          at <= mark_byte(audience.job, nanos) < at + count
        })
  }

  if audience.from >= audience.to { return false }
  first = mark_byte(audience.job, audience.from)
  is_locked(@next, first, mark_byte(audience.job, audience.to - 1) - first + 1)
}

// Needs no lock. Returns none if the record is damaged, as it may be after a power cut. One that
// was copied from another folder counts as empty.
pub fn Locks.load(self) -> Record? {
  // No build that began under another folder's locks is ever waited for, killed or answered from.
  claim if succeeds and result is some(found) {
    every run in found.runs { run.folder is none or run.folder == @id }
  }

  claim if succeeds and result is none { last Locks.read_record returned none }

  found = try @read_record()
  if found.is_foreign(@id) { Record.new() } else { found }
}

fn Locks.read_record(self) -> Record? {
  // One bad read is never taken for damage.
  claim if succeeds and result is none { read_whole.calls.size >= 2 }

  var contents = read_whole(@build)
  loop {
    if record.decode(contents) is some(whole) { return whole }

    // A read that overlapped a write can have some of each version.
    again = read_whole(@build)
    if again == contents { return none }
    contents = again
  }
}

// A damaged record counts as empty, which can cost a build but never gives a wrong answer.
pub fn Locks.look(self) -> View {
  // The lock comes first. A runner records its result before it lets go, so in this order a build
  // that has just ended isn't mistaken for one whose runner died.
  claim before Locks.load(_) { Locks.is_build_taken returned _ }
  claim before Locks.is_build_taken(_) { Locks.load never called }
  claim if succeeds {
    last Locks.is_build_taken returned result.is_watched
      and last Locks.load returned loaded
      and if loaded is some(found) { result.record == found } else { result.record.runs.is_empty() }
  }

  is_watched = @is_build_taken()
  View { record: @load() else Record.new(), is_watched }
}

// Only for the holder of the build lock.
pub fn Locks.save(self, latest: Record) {
  // A write that failed is never taken for a saved record.
  claim if succeeds {
    last Record.encode(latest) returned encoded and io.File.write_at(_, 0, encoded) returned _
  }

  contents = latest.encode()
  @build.write_at(0, contents)

  // A crowd can leave the file far longer than the record.
  if @build.size() > contents.size { @build.resize(contents.size) }
}

// Fails if either file has been removed or replaced, since newcomers would then lock another.
pub fn Locks.check_in_place(self) {
  for which in LockFile.all { @check_named(which) }
}

// Fails if this file no longer has its name in the folder.
pub fn Locks.check_named(self, which: LockFile) {
  file = match which {
    :build => @build
    :next => @next
  }

  path = layout.lock_file(@folder, which)
  named = file_details.metadata(path, true) else fail file.error(:missing)
  if not named.is_same_file(file_details.metadata_of(file)) { fail file.error(:changed) }
}

fn Locks.is_named(self, which: LockFile) -> Bool {
  @check_named(which) catch io.Error { reason: :missing | :changed, .. } { return false }
  true
}

// A job's marks lie in order of arrival, from a place that its hash picks, so one question covers
// an audience. Two jobs' marks can mingle, as do all those after 36 years without a reboot, but
// that only keeps a run for longer than it's needed.
fn mark_byte(job: Job, nanos: Int) -> Int {
  // No mark gets in the way of a next lock.
  claim result >= record.job_count

  record.job_count + job / 2 + nanos.clamp(0, record.job_count / 2)
}

fn read_whole(file: io.File) -> List<u8> {
  var contents = List.filled(file.size(), u8(0))
  size = file.read_at(0, edit contents)
  contents.truncate(size)
  contents
}

fn try_lock(file: io.File, at: Int) -> Bool {
  // An error is never taken for having the lock.
  claim if succeeds and result { Disk.lock(_, at, 1, :exclusive) returned :done }

  match Disk.lock(file.handle, at, 1, :exclusive) {
    :done => true
    :failed(:busy) => false
    :failed(reason) => fail file.error(reason)
  }
}

fn is_locked(file: io.File, at: Int, count: Int) -> Bool {
  // An error is never taken for a free lock.
  claim if succeeds and not result { Disk.is_locked(_, at, count) returned :unlocked }

  match Disk.is_locked(file.handle, at, count) {
    :locked => true
    :unlocked => false
    :failed(reason) => fail file.error(reason)
  }
}
