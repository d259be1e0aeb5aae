// The two locked files, through which all the processes coordinate, and the locks on their bytes.
//
// - build.lock has the build lock, which is held by the runner whose build is going. It also has
//   the seats, by which waiters judge how many they are (see pace).
// - next.lock has a next lock for each job, which is held by the runner that will build that job
//   next, so that each job has a follow-up of its own. It also has the marks. A mark is a shared
//   lock that says that a request is waiting. Nobody ever waits for a mark or a seat.
//
// The kernel frees a lock when its holder dies. No child inherits these files, so neither a build
// nor its helpers can keep one locked.
//
// Two other jobs need the open files, which no other module may have, and so are parts of this one:
// reading and writing the record, and replacing files that are hard links to another folder's.
part locks/record_file, locks/hard_links

import file_details
import io
import system
import unix
import xxh
import ./identity
import ./layout { LockFile }
import ./machine
import ./record { Audience, FolderId, Job, Record, Request, Standing }
import ./sharing

pub type Locks {
  pub readonly folder: Path,
  pub readonly id: FolderId,
  build: io.File,
  next: io.File,
}

pub type Seat = Int where 0 <= it < seat_count
pub const seat_count = 64

// Which bytes are locked. An older onebuild may be using the same files, so these can't move.
// In build.lock, the seats lie far past the build lock.
const build_byte = 0
const first_seat = 1 << 61

// In next.lock, a job's number is the byte of its next lock, and the marks come after all of those.
const first_mark = 1 << 61
const mark_span = 1 << 60  // how many nanoseconds of arrivals get bytes of their own

// Creates the files if they're missing, but not the folder, which may have to be private. Nothing
// is synced, here or later, since no caller outlives a power cut.
pub fn Locks.open(folder: Path) -> Locks {
  claim if succeeds { last Locks.are_borrowed(result) returned false }

  var tries = 0
  loop {
    locks = open_files(folder)
    if not locks.are_borrowed() {
      sharing.open_up(folder, locks.build)
      sharing.open_up(folder, locks.next)
      return locks
    }

    // Callers that kept in step would undo each other's work for ever.
    tries += 1
    machine.pause(1ms * Random.below(10 * tries))
    replace_borrowed_files(folder)
  }
}

fn open_files(folder: Path) -> Locks {
  Locks {
    folder,
    id: xxh.xxh64(identity.of(folder)),
    build: sharing.open_to_write(folder, layout.lock_file(folder, :build)),
    next: sharing.open_to_write(folder, layout.lock_file(folder, :next)),
  }
}

// These two return false if another process has the lock.
pub fn Locks.try_take_build(self) -> Bool {
  claim if succeeds and result { Disk.lock(_, build_byte, 1, :exclusive) returned :done }

  try_lock(@build, build_byte)
}

pub fn Locks.try_take_next(self, job: Job) -> Bool {
  claim if succeeds and result { Disk.lock(_, job, 1, :exclusive) returned :done }

  try_lock(@next, job)
}

pub fn Locks.release_next(self, job: Job) {
  if Disk.lock(@next.handle, job, 1, :unlock) is :failed(reason) { fail @next.error(reason) }
}

// These two ask whether another process has the lock. They don't take it, even for a moment.
pub fn Locks.is_build_taken(self) -> Bool { is_locked(@build, 0, first_seat) }
pub fn Locks.is_any_next_taken(self) -> Bool { is_locked(@next, 0, first_mark) }

// Keeps the seat until this process lets go of the files, unless another has it already.
pub fn Locks.try_take_seat(self, seat: Seat) {
  // No seat gets in the way of the build lock, or is taken for it.
  claim before Disk.lock(_, at, _, _) { build_byte < first_seat <= at }

  _ = try_lock(@build, first_seat + seat)
}

// How many seats other processes have.
pub fn Locks.count_seats(self) -> Int {
  var count = 0
  for seat in 0..seat_count {
    if is_locked(@build, first_seat + seat, 1) {
      count += 1
    } else if not is_locked(@build, first_seat + seat, seat_count) {
      break
    }
  }

  count
}

// Marks the request as waiting, until this process lets go of the files.
pub fn Locks.mark(self, request: Request) {
  claim before Disk.lock(_, at, count, mode) {
    at == mark_byte(request.job, request.arrived.nanos) and count == 1 and mode is :shared
  }

  claim if succeeds { Disk.lock returned :done }

  at = mark_byte(request.job, request.arrived.nanos)
  if Disk.lock(@next.handle, at, 1, :shared) is :failed(reason) { fail @next.error(reason) }
}

// Whether another process has marked one of these requests. Only for an audience from this boot.
pub fn Locks.is_anyone_waiting(self, audience: Audience) -> Bool {
  // It says no only after finding the byte of each of them free.
  claim if succeeds and not result {
    audience.from >= audience.to
      or (last Disk.is_locked(_, at, count) returned :unlocked
        and every nanos in audience.from..audience.to {
          at <= mark_byte(audience.job, nanos) < at + count
        })
  }

  if audience.from >= audience.to { return false }
  first = mark_byte(audience.job, audience.from)
  is_locked(@next, first, mark_byte(audience.job, audience.to - 1) - first + 1)
}

// Fails if either file has been removed or replaced, since newcomers would then lock another.
pub fn Locks.check_in_place(self) {
  for which in LockFile.all { @check_named(which) }
}

// Fails if this file no longer has its name in the folder.
pub fn Locks.check_named(self, which: LockFile) {
  file = match which {
    :build => @build
    :next => @next
  }

  path = layout.lock_file(@folder, which)
  named = file_details.metadata(path, true) else fail file.error(:missing)
  if not named.is_same_file(file_details.metadata_of(file)) { fail file.error(:changed) }
}

// Whether this byte of next.lock comes after every job's next lock.
pub spec fn is_past_next_locks(at: Int) -> Bool {
  every job: Job { job < at }
}

// A job's marks lie in order of arrival, from a place that its hash picks, so one question covers
// an audience. Two jobs' marks can mingle, as do all those after 36 years without a reboot, but
// that only keeps a run for longer than it's needed.
fn mark_byte(job: Job, nanos: Int) -> Int {
  // No mark gets in the way of a next lock.
  claim is_past_next_locks(result) and result >= first_mark

  first_mark + job / 2 + nanos.clamp(0, mark_span)
}

fn try_lock(file: io.File, at: Int) -> Bool {
  // An error is never taken for having the lock.
  claim if succeeds and result { Disk.lock(_, at, 1, :exclusive) returned :done }

  match Disk.lock(file.handle, at, 1, :exclusive) {
    :done => true
    :failed(:busy) => false
    :failed(reason) => fail file.error(reason)
  }
}

fn is_locked(file: io.File, at: Int, count: Int) -> Bool {
  // An error is never taken for a free lock.
  claim if succeeds and not result { Disk.is_locked(_, at, count) returned :unlocked }

  match Disk.is_locked(file.handle, at, count) {
    :locked => true
    :unlocked => false
    :failed(reason) => fail file.error(reason)
  }
}
