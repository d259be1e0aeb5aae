// What a folder of locks holds. Every name in it is made and recognized here. An older onebuild may
// be using the same folder, so the names can't change.
//
// | Name                              | What it is                                  | Kept by |
// |-----------------------------------|---------------------------------------------|---------|
// | build.lock                        | the build lock, the seats and the record    | locks   |
// | next.lock                         | each job's next lock, and the marks         | locks   |
// | build.lock-PID.draft, and next's  | a lock file that's to replace a hard link   | locks   |
// | build-N.log                       | all that build N has printed                | logs    |
// | request-JOB-BOOT-NANOS-PID.names  | one request's notice of its names           | changes |
// | owed.names                        | the ledger of the names that are owed       | changes |
// | request-PID.draft                 | a notice or a ledger that's being written   | changes |
// | build-N.changed                   | the list of names that build N is given     | changes |
import unix
import ./record { Instant, Job, Request }

pub table LockFile | file_name: Str {
  build            | "build.lock"
  next             | "next.lock"
}

pub fn lock_file(folder: Path, which: LockFile) -> Path { "{folder}/{which.file_name}" }

pub fn lock_draft(folder: Path, which: LockFile) -> Path {
  "{folder}/{which.file_name}{own_draft_suffix()}"
}

pub fn is_anothers_lock_draft(name: Str) -> Bool {
  is_lock_draft(name) and not name.ends_with(own_draft_suffix())
}

pub fn log(folder: Path, number: Int) -> Path { "{folder}/build-{number}.log" }

// The process ID tells apart two requests that arrive in the same instant.
pub fn notice(folder: Path, request: Request) -> Path {
  arrived = request.arrived
  "{folder}/request-{request.job}-{arrived.boot}-{arrived.nanos}-{Process.pid()}.names"
}

// Returns none if this isn't the name of a notice.
pub fn request_of(name: Str) -> Request? {
  fields = try (try name.strip_prefix("request-")).strip_suffix(".names")
  [job, boot, nanos, _] = fields.split('-').list() else return none
  arrived = Instant { boot: try boot.to_u64(), nanos: try nanos.to_int() }
  Request { job: try Job.of(try job.to_int()), arrived }
}

pub fn ledger(folder: Path) -> Path { "{folder}/owed.names" }

// Where this process writes a notice if it's a launcher, or the ledger if it's a runner. With one
// kind of name for both, whatever a killed process leaves is removed by the same sweep.
pub fn names_draft(folder: Path) -> Path { "{folder}/request{own_draft_suffix()}" }

// Whether it's a draft of any kind. Its writer copes with its being removed.
pub fn is_draft(name: Str) -> Bool {
  is_numbered(name, "request-", ".draft") or is_lock_draft(name)
}

pub fn list(folder: Path, number: Int) -> Path { "{folder}/build-{number}.changed" }
pub fn is_list(name: Str) -> Bool { is_numbered(name, "build-", ".changed") }

fn own_draft_suffix() -> Text { "-{Process.pid()}.draft" }

fn is_lock_draft(name: Str) -> Bool {
  name.ends_with(".draft")
    and LockFile.all.any(which => name.strip_prefix(which.file_name)?.starts_with("-") == true)
}

fn is_numbered(name: Str, prefix: Str, suffix: Str) -> Bool {
  name.strip_prefix(prefix)?.strip_suffix(suffix)?.to_u64() is not none
}
