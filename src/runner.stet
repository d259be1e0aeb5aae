// A runner is a background process that sees to it that one request gets a build, and then exits.
// Only runners hold locks that others wait for, so a launcher that's killed or suspended can't hold
// anyone up.
import system
import ./build { Build }
import ./changes { Account }
import ./lineage
import ./locks { Locks, View }
import ./logs
import ./machine
import ./pace
import ./record {
  Delay, Job, Label, Record, Request, Run, Words, is_fresh, is_in, is_owed, is_past,
  max_label_bytes, recent_count,
}

// Returns once another runner has begun a build that covers the request, or this one has run it.
pub fn serve(folder: Path, request: Request, delay: Delay, command: Words) {
  // It builds only as the holder of the next lock, and only for a request that needs it.
  claim before run_next(_, served, words) {
    served == request
      and words == command
      and last Locks.try_take_next(_, request.job) returned true
      and last View.standing(_, request) returned :uncovered
  }

  // Until its delay is over, it starts no build and takes no lock that another runner waits for.
  claim before run_next(_, _, _) {
    delay == 0 or (last machine.now returned present and is_past(present, request, delay))
  }

  claim before Locks.try_take_next(_, _) {
    delay == 0 or (last machine.now returned present and is_past(present, request, delay))
  }

  claim never uses Disk.lock except [Locks.mark, Locks.try_take_seat, Locks.try_take_next, run_next]

  // The run that answers it is kept, however long it takes to look and even if its launcher dies.
  claim before Locks.look(_) { Locks.mark(_, request) returned _ }

  // It never walks away from a request that has no build.
  claim if succeeds {
    run_next returned _
      or (last View.standing(_, request) returned standing and standing is not :uncovered)
  }

  locks = Locks.open(folder)
  locks.mark(request)

  // It sits out the delay without the next lock, so that a request that's due sooner can take that,
  // and build for both.
  while delay > 0 and request.delay_left(delay, machine.now()) is some(left) {
    if locks.look().standing(request) is not :uncovered { return }
    pace.take_seat_and_pause(locks, request, :standby, at_most: left)
  }

  loop {
    // The lock comes before the look. Only its holder begins a build for this job, so a request
    // that's uncovered now stays so until this runner acts.
    is_next = locks.try_take_next(request.job)
    if locks.look().standing(request) is not :uncovered { return }
    if is_next { break }
    pace.take_seat_and_pause(locks, request, :standby)
  }

  run_next(locks, request, command)
}

// For the holder of the next lock. The claims here put the steps in order, and those on each step
// say what it does.
fn run_next(locks: Locks, request: Request, command: Words) {
  // Each step goes on from what the one before it left.
  claim before begin_build(files, latest, served, words) {
    last await_turn(_, request) returned some(found)
      and latest == found
      and (files.id, served) == (locks.id, request)
      and words == command
  }

  claim before run_build(_, latest, child, job) {
    job == request.job and any begin_build(_, begun, _, _) returned prepared {
      latest == begun and child.process == prepared.process
    }
  }

  // No step is taken twice, and a request that has no result already gets them all.
  claim await_turn.calls.size <= 1 and begin_build.calls.size <= 1 and run_build.calls.size <= 1
  claim if succeeds { await_turn(_, request) returned none or run_build returned _ }

  // Nothing goes around a step, and so around its claims.
  claim never uses Locks.try_take_build except [await_turn]
  claim never uses Locks.load except [await_turn]
  claim never uses wait_out_lost_build except [await_turn]
  claim never uses machine.is_still_going except [wait_out_lost_build]
  claim never uses lineage.stop_leftovers except [wait_out_lost_build]
  claim never uses changes.gather except [begin_build]
  claim never uses Account.remove_notices except [begin_build]
  claim never uses make_room except [begin_build]
  claim never uses Record.forget except [make_room]
  claim never uses build.prepare except [begin_build]
  claim never uses Locks.save except [begin_build, run_build]
  claim never uses Locks.release_next except [run_build]
  claim never uses Build.release except [run_build]
  claim never uses Build.wait except [run_build]
  claim never uses Build.finish_log except [run_build]

  var latest = await_turn(locks, request) else return
  var child = begin_build(locks, edit latest, request, command)
  run_build(locks, edit latest, edit child, request.job)
}

// Takes the build lock, and returns the record once the last build is over. Returns none if the
// request has its result already.
fn await_turn(locks: Locks, request: Request) -> Record? {
  // The record is read under the build lock, and no result in it is missed or changed.
  claim before Locks.load(_) { last Locks.try_take_build returned true }
  claim if succeeds {
    last Locks.try_take_build returned true
      and last Locks.load returned loaded
      and (result is none) == has_result(loaded, request)
      and if loaded is some(found) and result is some(latest) {
        keeps_results(found.runs, latest.runs)
      }
  }

  // The last build is over, and what it left is gone.
  claim if succeeds and result is some(latest) {
    latest.unfinished() is none
      and last Locks.load returned loaded
      and if loaded is some(found) and found.unfinished() is some(orphan) {
        last wait_out_lost_build(waited_for, _) returned _ and waited_for == orphan
      }
  }

  claim before wait_out_lost_build(_, boot) { boot == request.arrived.boot }

  // The locks are seen to be the ones that newcomers would take, once all the waiting is over.
  claim if succeeds and result is not none { Locks.check_in_place returned _ }
  claim before Locks.try_take_build(_) { Locks.check_in_place never called }
  claim before wait_out_lost_build(_, _) { Locks.check_in_place never called }

  while not locks.try_take_build() { pace.take_seat_and_pause(locks, request, :next) }
  var latest = locks.load() else Record.new()

  // A look without the lock can catch the record half written, and so miss the result.
  if latest.standing(request, false) is :answered(_, _) { return none }

  // The lock was free, so an unfinished run is one whose runner died.
  if latest.unfinished() is some(orphan) {
    wait_out_lost_build(orphan, request.arrived.boot)
    latest.finish(none)
  }

  locks.check_in_place()
  latest
}

spec fn has_result(loaded: Record?, request: Request) -> Bool {
  loaded is some(found)
    and any run in found.runs { is_fresh(run, request) and run.state is :ended(_) }
}

// They're the same runs, except that an unfinished one may have been given up as lost.
spec fn keeps_results(found: [Run], current: [Run]) -> Bool {
  found.size == current.size and every at in 0..found.size {
    current[at] == found[at] or (found[at].state is :running(_) and current[at].state is :lost)
  }
}

// Waits for a build whose runner has died, and then stops what it left.
fn wait_out_lost_build(orphan: Run, boot: u64) {
  claim if succeeds {
    last machine.is_still_going(checked) returned false and checked == orphan
  }

  // What it left is stopped, but only once it has ended, and never after a reboot.
  claim if succeeds and orphan.state is :running(process) and orphan.began.boot == boot {
    lineage.stop_leftovers(process) returned _
  }

  claim before lineage.stop_leftovers(process) {
    last machine.is_still_going(checked) returned false
      and checked == orphan
      and orphan.state == :running(process)
      and orphan.began.boot == boot
  }

  while machine.is_still_going(orphan) { pace.pause_for_lost_build() }

  // Nobody saw how it ended, so it may have been killed, and what it left may be its workers.
  if orphan.process_in(boot) is some(process) { lineage.stop_leftovers(process) }
}

// Gathers the names, trims the record, and records a new build, which is left waiting at its gate.
fn begin_build(locks: Locks, edit latest: Record, request: Request, command: Words) -> Build {
  require latest.unfinished() is none

  // The names are gathered after the build's recorded start, and it gets those of its own job.
  claim before changes.gather(_, _, _, moment) { last machine.now returned moment }
  claim if succeeds {
    latest.runs.last() is some(run) and changes.gather(_, _, _, run.began) returned _
  }

  claim before build.prepare(_, _, path) {
    last Account.write_list(_, request.job, _) returned written and path == written?.path
  }

  // A notice is removed only once the next runner would find its names, or know them to be missing.
  claim before Account.remove_notices(_) { Account.save returned _ and Locks.save returned _ }

  // What's saved is the record that it was given, as make_room leaves that, and one more run.
  claim before make_room(_, current, boot) {
    current == old latest and boot == request.arrived.boot
  }

  claim before Locks.save(_, saved) {
    last make_room(_, kept, _) returned _ and adds_one_run(kept.runs, saved.runs)
  }

  // That run is this build of the given command, with a time that has already passed.
  claim before build.prepare(words, _, _) { words == command }
  claim if succeeds {
    last Locks.save(_, saved) returned _
      and saved == latest
      and latest.runs.last() is some(run)
      and run.state == :running(result.process)
      and run.job == request.job
      and run.folder == locks.id
      and machine.now returned run.began
  }

  began = machine.now()
  number = latest.next_number()
  var account = changes.gather(locks, latest, request, began)
  list = account.write_list(request.job, number)
  make_room(locks, edit latest, request.arrived.boot)
  account.save(latest)
  child = build.prepare(command, logs.create(locks, number), list?.path)
  latest.begin(Run {
    number,
    job: request.job,
    began,
    began_at: Clock.now(),
    label: label_of(command),
    changed_count: list?.count,
    state: :running(child.process),
    folder: locks.id,
  })

  locks.save(latest)
  account.remove_notices()
  child
}

spec fn adds_one_run(kept: [Run], saved: [Run]) -> Bool {
  saved.size == kept.size + 1 and every at in 0..kept.size { saved[at] == kept[at] }
}

fn label_of(command: Words) -> Label { command.join(" ").first_bytes(max_label_bytes) }

// Drops each run that won't be recent once another is added, unless someone is waiting for it.
fn make_room(locks: Locks, edit latest: Record, boot: u64) {
  // Nobody who is still waiting loses their result.
  claim before Record.forget(current, at) {
    every request: Request {
      if is_owed(current.runs, at, request) and request.arrived.boot == boot {
        last Locks.is_anyone_waiting(_, audience) returned false and is_in(audience, request)
      }
    }
  }

  // The recent runs stay, and with nobody waiting, they're all that do.
  claim before Record.forget(current, at) { current.runs.size - at >= recent_count }
  claim if succeeds and Locks.is_anyone_waiting never returned true {
    latest.runs.size < recent_count
  }

  for at in reverse 0..latest.runs.size - (recent_count - 1) {
    invariant if Locks.is_anyone_waiting never returned true {
      latest.runs.size < max(at, 0) + recent_count
    }

    if latest.audience(at) is some(audience)
        and audience.boot == boot
        and locks.is_anyone_waiting(audience) {
      continue
    }

    logs.remove(locks, latest.runs[at].number)
    latest.forget(at)
  }
}

// Opens the gate of the record's last build, and records how that ends.
fn run_build(locks: Locks, edit latest: Record, edit child: Build, job: Job) {
  require latest.unfinished() is not none

  // The gate that's opened is this build's, and only once.
  claim before Build.release(released) { released.process == (old child).process }
  claim Build.release.calls.size <= 1

  // The next lock is handed on before the build is waited for.
  claim before Build.wait(_) { Locks.release_next(_, job) returned _ }

  // No caller can see a result while the build's last words are still on their way to the log.
  claim before Build.finish_log(_) { Build.wait returned _ }
  claim before Locks.save(_, _) { Build.finish_log returned _ }

  // The result that's recorded is this build's own, and the earlier runs stay as they are.
  claim before Locks.save(_, saved) {
    adds_one_run((old latest).runs[..(old latest).runs.size - 1], saved.runs)
  }

  claim if succeeds { Build.release called }
  claim if succeeds {
    after Build.release(_) returned _ {
      last Build.wait returned ending
        and last Locks.save(_, saved) returned _
        and saved.runs.last() is some(run)
        and run.job == (old latest).runs.last()?.job
        and run.state == :ended(ending)
    }
  }

  // The handoff. Whoever takes the next lock from now on finds this build in the record, and so
  // queues another only for a request that came too late for it.
  locks.release_next(job)
  child.release()
  ending = child.wait()
  latest.finish(ending, is_log_whole: child.finish_log())
  locks.save(latest)
}
