// Which names each job is owed, and the rules for when that changes. Nothing here does I/O.
//
// A job that isn't in the ledger is owed a full build. So whatever can't be accounted for is just
// left out, and that can cost time but never a change.
import bytes { Bytes }
import crc
import ./record { Instant, Job, Record, Run }

// A build that's owed more names than this is full.
pub const max_names = 1000

// A changed file, in the bytes that its caller wrote.
pub type Name = List<u8>

// What one request is owed. With no names, that's a full build.
pub data Notice { names: List<Name> }

// It accounts for each request that arrived before `as_of`, and each build that ended before then.
pub type Ledger { pub readonly as_of: Instant, pub readonly owed: Map<Job, Set<Name>> }
  claim every _, names in @owed { names.size <= max_names }

pub spec fn is_listed(ledger: Ledger, job: Job, name: Name) -> Bool {
  ledger.owed.get(job) is some(names) and names.has(name)
}

// The job's next build is told of this name, or else is full.
spec fn is_remembered(ledger: Ledger, job: Job, name: Name) -> Bool {
  not ledger.owed.has(job) or is_listed(ledger, job, name)
}

pub Notice is Bytes { is_saved = true }
pub Ledger is Bytes { is_saved = true }

pub fn Ledger.new(as_of: Instant) -> Ledger { Ledger { as_of, owed: Map() } }

// Accounts for the last run in the record, which has to be over.
pub fn Ledger.settle(edit self, run: Run) {
  // Nothing is forgotten, but by a success of its own job that began no earlier than it was added.
  claim every job: Job {
    every name: Name {
      if is_remembered(old self, job, name) and not is_remembered(self, job, name) {
        job == run.job
          and run.state is :ended(:exited(0))
          and (run.began.boot != (old @as_of).boot or run.began.nanos >= (old @as_of).nanos)
      }
    }
  }

  // A success settles all that its job was owed, and a failure changes nothing.
  claim if run.began == old @as_of {
    if run.state is :ended(:exited(0)) {
      @owed.get(run.job) is some(names) and names.is_empty()
    } else {
      identical(self, old self)
    }
  }

  // A runner can die after it saves the ledger, and before it records its run.
  if @as_of.boot == run.began.boot and @as_of.nanos > run.began.nanos { return }

  // A ledger is saved for each run. If this isn't that run's, it has missed some requests.
  if @as_of != run.began { self = Ledger.new(run.began) }
  if run.state is :ended(:exited(0)) { @owed[run.job] = Set() }
}

pub fn Ledger.add(edit self, job: Job, names: [Name]) {
  // It's owed what it was and these names, and no others, unless it's owed a full build.
  claim if @owed.has(job) {
    (old @owed).has(job) and not names.is_empty() and every name: Name {
      is_listed(self, job, name) == (is_listed(old self, job, name) or names.has(name))
    }
  }

  // It takes a request with no names, or too many names, to make a build full.
  claim if (old @owed).get(job) is some(before)
      and not names.is_empty()
      and before.size + names.size <= max_names {
    @owed.has(job)
  }

  claim every other: Job {
    if other != job { @owed.get(other) == (old @owed).get(other) }
  }

  edit owed = @owed.get(job) else return
  owed.extend(names)
  if names.is_empty() or owed.size > max_names { _ = @owed.swap_remove(job) }
}

pub fn Ledger.owe_full_build(edit self, job: Job) { _ = @owed.swap_remove(job) }

// Moves on to a build that begins now. Only the jobs that have a success in the record stay.
pub fn Ledger.advance(edit self, latest: Record, now: Instant) {
  claim every job: Job {
    has_succeeded = any run in latest.runs {
      run.job == job and run.began.boot == now.boot and run.state == :ended(:exited(0))
    }

    @owed.get(job) == if has_succeeded { (old @owed).get(job) } else { none }
  }

  @as_of = now
  @owed.retain((job, _) => latest.has_success(job, now.boot))
}

// What the job's next build is told. Returns none if it's full.
pub fn Ledger.list_for(self, job: Job) -> List<Name>? {
  claim (result is not none) == (@owed.get(job) is some(names) and not names.is_empty())
  claim if result is some(list) {
    1 <= list.size <= max_names
      and (every name: Name { list.has(name) == is_listed(self, job, name) })
      and list.is_sorted()
      and every name in list { list.count(other => other == name) == 1 }
  }

  owed = try @owed.get(job)
  if owed.is_empty() { none } else { owed.keys().sorted() }
}

// A checksum, and then the value.
pub fn encode<T: Bytes<bytes.Anywhere>>(value: T) -> List<u8> {
  body = bytes.encode(value)
  concat([crc.crc32(0, body).le_bytes(), body])
}

// Returns none if the contents are damaged.
pub fn decode<T: Bytes<bytes.Anywhere> + Owned>(contents: [u8]) -> T? {
  checksum = try contents.le32(0)
  body = contents[4..]
  if crc.crc32(0, body) == checksum { bytes.try_decode<T>(body) } else { none }
}
