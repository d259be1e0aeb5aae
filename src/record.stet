// The record of recent runs, and the rule for which run answers a request. Nothing here does I/O.
import bytes { Bytes }
import crc

// How many runs the record always keeps. They fit in one page, which a kill can't leave half
// written. An older run stays only while someone is waiting for its result.
pub const recent_count = 16

// A reading of the clock that all processes share. Unlike the time of day it never goes back, but
// it starts again at each boot.
pub data Instant { boot: u64, nanos: Int }

// The command's program and then its arguments.
pub type Words = List<Text> where it.size > 0

// A hash of a command and its working folder. Requests for the same job can share a build.
pub type Job = Int where 0 <= it < job_count
pub const job_count = 1 << 61

pub data Request { job: Job, arrived: Instant }

// For how many milliseconds after its arrival a request starts no build.
pub type Delay = Int where 0 <= it <= 60_000, "has to be from 0 to 60000 milliseconds"

// With its start time, a process ID names one process even after the ID has been reused.
pub data BuildProcess { pid: Pid, start_time: Int }
pub type Pid = Int where it > 0

pub type Ending = exited(u8) | killed(SignalNumber)
pub type SignalNumber = u8 where 1 <= it <= 127

pub type State =
  | running(BuildProcess)
  | ended(Ending)
  | lost  // The build is over, but nobody saw how it ended.

pub data Run {
  number: Int,
  job: Job,
  began: Instant,
  state: State,
  folder: FolderId? = none,  // whose locks it ran under, or none if an older onebuild ran it
  // These four are only for people to read.
  began_at: Moment = Moment.epoch(),
  label: Label = "",
  is_log_whole: Bool = true,
  changed_count: Size? = none,  // how many names its list had, or none for a full build
}

// A hash of the identity of a folder of locks.
pub type FolderId = u64

// The start of a command line.
pub type Label = Text where it.size <= max_label_bytes
pub const max_label_bytes = 80

// The runs, oldest first.
pub type Record { pub readonly runs: List<Run> = [] }
  claim every at in 0..@runs.size - 1 { @runs[at].state is not :running(_) }

Ending is Bytes
Record is Bytes { is_saved = true }

// Where a request stands. The numbers are those of runs.
pub type Standing = answered(Int, Ending) | building(Int) | uncovered

// The requests for one job that arrived at `from` or later, and before `to`.
pub data Audience { job: Job, boot: u64, from: Int, to: Int }

pub spec fn is_in(audience: Audience, request: Request) -> Bool {
  request.job == audience.job
    and request.arrived.boot == audience.boot
    and audience.from <= request.arrived.nanos < audience.to
}

pub fn Record.new() -> Record { Record {} }

// The exit code that a shell would report.
pub fn Ending.exit_code(self) -> u8 {
  claim (result == 0) == (self is :exited(0))
  claim if self is :exited(code) { result == code }
  claim if self is :killed(signal) { result == 128 + signal }

  match self {
    :exited(code) => code
    :killed(signal) => 128 + signal
  }
}

pub Ending is Shown {
  fn text(self) -> LogLine {
    match self {
      :exited(0) => "succeeded"
      :exited(code) => "failed with exit code {code}"
      :killed(signal) => "was killed by signal {signal}"
    }
  }
}

// A tie doesn't count, since the clock can't tell which came first.
fn Run.covers(self, request: Request) -> Bool {
  @job == request.job
    and @began.boot == request.arrived.boot
    and @began.nanos > request.arrived.nanos
}

// Returns none once the delay is over. Its last instant is still part of it, since a build that
// began then wouldn't cover a request that arrived then.
pub fn Request.delay_left(self, delay: Delay, now: Instant) -> Duration? {
  claim (result is none) == is_past(now, self, delay)

  // A build that begins once it's over leaves out no request that arrived during it.
  claim every run: Run {
    every other: Request {
      if result is none
          and run.began.nanos >= now.nanos
          and not is_past(other.arrived, self, delay)
          and (run.job, run.began.boot) == (other.job, other.arrived.boot) {
        is_fresh(run, other)
      }
    }
  }

  nanos_left = delay * 1_000_000 - (now.nanos - @arrived.nanos)
  if nanos_left < 0 { none } else { 1us * (nanos_left / 1000 + 1) }
}

// Whether this moment is more than `delay` milliseconds after the request arrived.
pub spec fn is_past(moment: Instant, request: Request, delay: Delay) -> Bool {
  moment.nanos > request.arrived.nanos + delay * 1_000_000
}

// The process of an unfinished run, alive or not. Returns none if it's from another boot, when its
// numbers meant another process.
pub fn Run.process_in(self, boot: u64) -> BuildProcess? {
  if @state is :running(process) and @began.boot == boot { process } else { none }
}

// The claims' own wording of `covers`. Keep the two apart, so that one slip can't change both.
pub spec fn is_fresh(run: Run, request: Request) -> Bool {
  is_stale = run.began.boot != request.arrived.boot or run.began.nanos <= request.arrived.nanos
  not is_stale and run.job == request.job
}

// A request is owed the result of the first fresh run that has one.
pub spec fn is_owed(runs: [Run], at: Int, request: Request) -> Bool {
  0 <= at < runs.size
    and is_fresh(runs[at], request)
    and runs[at].state is :ended(_)
    and every earlier in 0..at {
      not is_fresh(runs[earlier], request) or runs[earlier].state is not :ended(_)
    }
}

// `is_watched` says whether the build lock is held. If it isn't, nobody is left to record how the
// running build ends, so that build can't answer anyone.
pub fn Record.standing(self, request: Request, is_watched: Bool) -> Standing {
  // Nobody is handed a stale result, or another command's.
  claim if result is :answered(number, ending) {
    any run in @runs {
      is_fresh(run, request) and run.number == number and run.state == :ended(ending)
    }
  }

  // Nor the result of a later build than their own.
  claim every at in 0..@runs.size {
    if is_owed(@runs, at, request) {
      result is :answered(number, ending)
        and number == @runs[at].number
        and @runs[at].state == :ended(ending)
    }
  }

  // Nobody waits on a build that can't answer them.
  claim if result is :building(number) {
    is_watched and any run in @runs {
      is_fresh(run, request) and run.number == number and run.state is :running(_)
    }
  }

  // Nobody asks for another build when there's one to share.
  claim if result is :uncovered {
    every run in @runs {
      not is_fresh(run, request)
        or run.state is :lost
        or (run.state is :running(_) and not is_watched)
    }
  }

  for run in @runs {
    if not run.covers(request) { continue }
    match run.state {
      :ended(ending) => return :answered(run.number, ending)
      :running(_) => if is_watched { return :building(run.number) }
      :lost => {}
    }
  }

  :uncovered
}

// Who is owed the result of the run at this position. Returns none if it has no result.
pub fn Record.audience(self, at: Int) -> Audience? {
  require 0 <= at < @runs.size
  claim every request: Request {
    is_owed(@runs, at, request) == (result is some(audience) and is_in(audience, request))
  }

  run = @runs[at]
  if run.state is not :ended(_) { return none }
  var from = Int.min_value()
  for earlier in @runs[..at] {
    if earlier.job == run.job
        and earlier.began.boot == run.began.boot
        and earlier.state is :ended(_) {
      from = max(from, earlier.began.nanos)
    }
  }

  Audience { job: run.job, boot: run.began.boot, from, to: run.began.nanos }
}

// The run whose end hasn't been recorded. Its process may or may not be alive.
pub fn Record.unfinished(self) -> read Run? {
  claim every run in @runs {
    if run.state is :running(_) { result == run }
  }

  run = try @runs.last()
  if run.state is :running(_) { run } else { none }
}

// Whether it was copied here from another folder, whose builds these are.
pub fn Record.is_foreign(self, here: FolderId) -> Bool {
  @runs.any(run => run.folder is some(folder) and folder != here)
}

pub fn Record.has_success(self, job: Job, boot: u64) -> Bool {
  @runs.any(run => run.job == job and run.began.boot == boot and run.state is :ended(:exited(0)))
}

pub fn Record.run(self, number: Int) -> read Run {
  @runs.first_where(run => run.number == number) else panic("the number is from this record")
}

pub fn Record.next_number(self) -> Int {
  if @runs.last() is some(run) { run.number + 1 } else { 1 }
}

pub fn Record.begin(edit self, take run: Run) {
  require @unfinished() is none
  claim @runs == old @runs + [old run]

  @runs.push(run)
}

// Removes the run at this position. The last one has to stay, since the numbering goes on from it.
pub fn Record.forget(edit self, at: Int) {
  require 0 <= at < @runs.size - 1

  // Nobody loses their result, unless it was this run's.
  claim every request: Request {
    every kept in 0..(old @runs).size {
      if kept != at and is_owed(old @runs, kept, request) {
        is_owed(@runs, if kept < at { kept } else { kept - 1 }, request)
      }
    }
  }

  claim @runs == (old @runs)[..at] + (old @runs)[at + 1..]

  _ = @runs.remove(at)
}

// Ends the unfinished run. With no ending, its result is lost.
pub fn Record.finish(edit self, ending: Ending?, is_log_whole: Bool = true) {
  require @unfinished() is not none
  claim @unfinished() is none

  edit run = @runs[@runs.size - 1]
  run.state = if ending is some(known) { :ended(known) } else { :lost }
  run.is_log_whole = is_log_whole
}

// A checksum and a size, and then the runs. The size lets a short record overwrite a longer one in
// a single write.
pub fn Record.encode(self) -> List<u8> {
  body = bytes.encode(self)
  concat([crc.crc32(0, body).le_bytes(), u32(body.size).le_bytes(), body])
}

// Returns none if the contents are damaged.
pub fn decode(contents: [u8]) -> Record? {
  if contents.is_empty() { return Record {} }
  checksum = try contents.le32(0)
  size = try contents.le32(4)
  body = try contents.slice(8, 8 + Int(size))
  if crc.crc32(0, body) != checksum { return none }
  bytes.try_decode<Record>(body)
}
