// Which names each job is owed, and the rules for when that changes. Nothing here does I/O.
//
// A job that isn't in the ledger is owed a full build. So whatever can't be accounted for is just
// left out, and that can cost time but never a change.
import bytes { Bytes }
import crc
import ./record { Instant, Job, Record, Run }

// A build that's owed more names than this is full.
pub const max_names = 1000

// A changed file, in the bytes that its caller wrote.
pub type Name = List<u8>

// What one request is owed. With no names, that's a full build.
pub data Notice { names: List<Name> }

// It accounts for each request that arrived before `as_of`, and each build that ended before then.
pub type Ledger { pub readonly as_of: Instant, pub readonly owed: Map<Job, Set<Name>> }

pub Notice is Bytes { is_saved = true }
pub Ledger is Bytes { is_saved = true }

pub fn Ledger.new(as_of: Instant) -> Ledger { Ledger { as_of, owed: Map() } }

// Accounts for the last run in the record, which has to be over.
pub fn Ledger.settle(edit self, run: Run) {
  // A runner can die after it saves the ledger, and before it records its run.
  if @as_of.boot == run.began.boot and @as_of.nanos > run.began.nanos { return }

  // A ledger is saved for each run. If this isn't that run's, it has missed some requests.
  if @as_of != run.began { self = Ledger.new(run.began) }
  if run.state is :ended(:exited(0)) { @owed[run.job] = Set() }
}

pub fn Ledger.add(edit self, job: Job, names: [Name]) {
  edit owed = @owed.get(job) else return
  owed.extend(names)
  if names.is_empty() or owed.size > max_names { @owe_full_build(job) }
}

pub fn Ledger.owe_full_build(edit self, job: Job) { _ = @owed.swap_remove(job) }

// Moves on to a build that begins now. Only the jobs that have a success in the record stay.
pub fn Ledger.advance(edit self, latest: Record, now: Instant) {
  @as_of = now
  @owed.retain((job, _) => latest.has_success(job, now.boot))
}

// What the job's next build is told. Returns none if it's full.
pub fn Ledger.list_for(self, job: Job) -> List<Name>? {
  owed = try @owed.get(job)
  if owed.is_empty() { none } else { owed.keys().sorted() }
}

// A checksum, and then the value.
pub fn encode<T: Bytes<bytes.Anywhere>>(value: T) -> List<u8> {
  body = bytes.encode(value)
  concat([crc.crc32(0, body).le_bytes(), body])
}

// Returns none if the contents are damaged.
pub fn decode<T: Bytes<bytes.Anywhere> + Owned>(contents: [u8]) -> T? {
  checksum = try contents.le32(0)
  body = contents[4..]
  if crc.crc32(0, body) == checksum { bytes.try_decode<T>(body) } else { none }
}
