// A launcher is the process that the caller starts. It hands its request to a runner, and watches
// the record until a build answers it. If the runner dies, it starts another.
import error
import exec
import net
import system
import tasks
import ./changes
import ./display { Display }
import ./ledger { Notice }
import ./lineage
import ./locks { Locks, View }
import ./machine
import ./pace { LauncherPace }
import ./place { Place }
import ./processes
import ./record { Delay, Ending, Record, Request, Words }

// Returns how the build that covered this request ended.
pub fn request_build(dir: Path?, command: Words, notice: Notice, delay: Delay) -> Ending {
  // The result is that of a recorded build of this command, which began after this call did.
  claim if succeeds {
    last machine.now returned arrived
      and last machine.job_of(command) returned hash
      and last Locks.look returned view
      and any run in view.record.runs {
        record.is_fresh(run, Request { job: hash, arrived }) and run.state == :ended(result)
      }
  }

  // Of those in the record, it's the first to have a result.
  claim if succeeds {
    last View.standing(view, request) returned _ and every at in 0..view.record.runs.size {
      if record.is_owed(view.record.runs, at, request) {
        view.record.runs[at].state == :ended(result)
      }
    }
  }

  // A request from inside the running build is never queued, since each would wait for the other.
  // Nor is anything owed to it.
  claim before start_runner(_, _, _, _) { check_ancestry returned _ }
  claim before changes.file_request(_, _, _) { check_ancestry returned _ }
  claim before check_ancestry(latest, boot) {
    last machine.now returned present
      and boot == present.boot
      and last Locks.load returned loaded
      and if loaded is some(found) { latest == found } else { latest.runs.is_empty() }
  }

  // The request that it waits for is the one whose notice it filed.
  claim before Locks.mark(_, marked) { last changes.file_request(_, _, notice) returned marked }
  claim before Display.wait_out(_, _) { changes.file_request returned _ }
  claim before Display.wait_behind(_, _) { changes.file_request returned _ }
  claim before Display.follow(_, _, _) { changes.file_request returned _ }

  // Each runner that it starts gets the same arrival and the caller's delay.
  claim before start_runner(_, request, given, _) {
    last changes.file_request returned request and given == delay
  }

  // Its request is marked before it can have a build, so that build's run is kept for it.
  claim before start_runner(_, request, _, _) { Locks.mark(_, request) returned _ }
  claim before View.standing(_, request) { Locks.mark(_, request) returned _ }
  claim before Locks.look(_) { Locks.mark returned _ }

  // Once it has said anything, it can be killed at no loss: its request has a runner or a build.
  claim before Display.wait_out(_, _) { start_runner returned _ }
  claim before Display.wait_behind(_, _) { start_runner returned _ }
  claim before Display.follow(_, _, _) {
    last View.standing returned standing and standing is not :uncovered
  }

  // Wherever it's killed or suspended, it leaves no lock that anyone waits for, and no record half
  // written.
  claim before Disk.lock(_, at, _, mode) { locks.is_past_next_locks(at) and mode is :shared }
  claim never uses Disk.lock except [Locks.mark]
  claim never uses FileControl.flock
  claim never uses Disk.write_at except [changes.write_draft]

  job = machine.job_of(command)
  place = Place.choose(dir)
  place.make()
  locks = Locks.open(place.folder)
  check_ancestry(locks.load() else Record.new(), machine.now().boot)
  request = changes.file_request(place.folder, job, notice)
  locks.mark(request)
  var display = Display.new(), runner: exec.ChildId? = none, pacing = LauncherPace.new()
  loop {
    view = locks.look()
    match view.standing(request) {
      :answered(number, ending) => {
        display.finish(locks, view.record.run(number), ending)
        return ending
      }
      :building(number) => {
        display.follow(locks, view.record.run(number))
        pacing.pause()
      }
      :uncovered => {
        if runner is some(child) {
          if Exec.has_ended(child) {
            reap(child)
            runner = none
          }
        } else {
          locks.check_in_place()
          runner = start_runner(place.folder, request, delay, command)
        }

        // These come last, so a launcher that has said anything can be killed at no loss.
        display.wait_out(delay)
        if view.is_watched and view.record.unfinished() is some(run) {
          display.wait_behind(run.number)
        }

        pacing.pause_in_queue(locks, runner)
      }
    }
  }
}

// Fails if the running build is among this process's ancestors.
fn check_ancestry(latest: Record, boot: u64) {
  // It lets a caller through only if the caller isn't below that build, or the build has ended.
  claim if succeeds
      and latest.unfinished() is some(run)
      and run.state is :running(process)
      and run.began.boot == boot {
    lineage.is_below(process) returned false or processes.is_running(process) returned false
  }

  run = latest.unfinished() else return
  process = run.process_in(boot) else return
  if not lineage.is_below(process) { return }
  if processes.is_running(process) { fail error.other("called from inside build {run.number}") }

  // If that build is lost, its helpers are killed before the next. This request mustn't be.
  lineage.leave()
}

// A runner gets none of the caller's streams, which it would keep open if the launcher died.
fn start_runner(folder: Path, request: Request, delay: Delay, command: Words) -> exec.ChildId {
  arguments: List<Text> = [
    "--dir={exec.path_argument(folder)}",
    "runner",
    "--job={request.job}",
    "--boot={request.arrived.boot}",
    "--nanos={request.arrived.nanos}",
    "--delay={delay}",
    "--",
  ]

  processes.start_self(arguments + command, :discard, :discard, :pipe)
}

// A runner that was killed can be replaced. One that failed, as on a full disk, would only fail
// again, so that fails here with its message.
fn reap(runner: exec.ChildId) {
  errors = Exec.stream(runner, :error) else panic("the error stream is a pipe")
  var message = List<u8>()
  while Net.read(errors, edit message, 4096) is :ok(_) {}
  Net.close(errors)
  if exec.wait_for_end(runner) is :exited(code) and code != 0 {
    fail error.other(system.unquoted_line(message.utf8_lossy().trim().trim_prefix("onebuild: ")))
  }
}
