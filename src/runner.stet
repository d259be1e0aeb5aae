// A runner is a background process that sees to it that one request gets a build, and then exits.
// Only runners hold locks that others wait for, so a launcher that's killed or suspended can't hold
// anyone up.
import system
import ./build { Build }
import ./changes { Account }
import ./lineage
import ./locks { Locks, View }
import ./logs
import ./machine
import ./pace
import ./record {
  Delay, Label, Record, Request, Run, Words, is_fresh, is_in, is_owed, is_past, max_label_bytes,
  recent_count,
}

// Returns once another runner has begun a build that covers the request, or this one has run it.
pub fn serve(folder: Path, request: Request, delay: Delay, command: Words) {
  // It builds only as the holder of the next lock, and only for a request that needs it.
  claim before run_next(_, served, words) {
    served == request
      and words == command
      and last Locks.try_take_next(_, request.job) returned true
      and last View.standing(_, request) returned :uncovered
  }

  // Until its delay is over, it starts no build and takes no lock that another runner waits for.
  claim before run_next(_, _, _) {
    delay == 0 or (last machine.now returned present and is_past(present, request, delay))
  }

  claim before Locks.try_take_next(_, _) {
    delay == 0 or (last machine.now returned present and is_past(present, request, delay))
  }

  claim never uses Disk.lock except [Locks.mark, Locks.try_take_seat, Locks.try_take_next, run_next]

  // The run that answers it is kept, however long it takes to look and even if its launcher dies.
  claim before Locks.look(_) { Locks.mark(_, request) returned _ }

  // It never walks away from a request that has no build.
  claim if succeeds {
    run_next returned _
      or (last View.standing(_, request) returned standing and standing is not :uncovered)
  }

  locks = Locks.open(folder)
  locks.mark(request)

  // It sits out the delay without the next lock, so that a request that's due sooner can take that,
  // and build for both.
  while delay > 0 and request.delay_left(delay, machine.now()) is some(left) {
    if locks.look().standing(request) is not :uncovered { return }
    pace.take_seat_and_pause(locks, request, :standby, at_most: left)
  }

  loop {
    // The lock comes before the look. Only its holder begins a build for this job, so a request
    // that's uncovered now stays so until this runner acts.
    is_next = locks.try_take_next(request.job)
    if locks.look().standing(request) is not :uncovered { return }
    if is_next { break }
    pace.take_seat_and_pause(locks, request, :standby)
  }

  run_next(locks, request, command)
}

// For the holder of the next lock.
fn run_next(locks: Locks, request: Request, command: Words) {
  // No build starts without the build lock, or while the last one in the record is still going.
  claim before Locks.load(_) { last Locks.try_take_build returned true }
  claim before Build.release(_) { last Locks.try_take_build returned true }
  claim before Build.release(_) {
    last Locks.load returned loaded
      and (if loaded is some(found) and found.unfinished() is some(orphan) {
        last machine.is_still_going(checked) returned false and checked == orphan
      })
  }

  // Nor before what that one left has been stopped, which is done only once it has ended, and
  // never after a reboot.
  claim before Build.release(_) {
    last Locks.load returned loaded
      and (if loaded is some(found)
          and found.unfinished() is some(orphan)
          and orphan.state is :running(process)
          and orphan.began.boot == request.arrived.boot {
            lineage.stop_leftovers(process) returned _
          })
  }

  claim before lineage.stop_leftovers(process) {
    last machine.is_still_going(orphan) returned false
      and orphan.state == :running(process)
      and orphan.began.boot == request.arrived.boot
  }

  // No build is made for a request that has its result already.
  claim before Build.release(_) {
    last Locks.load returned loaded and not has_result(loaded, request)
  }

  // The locks are seen to be the ones that newcomers would take, once all the waiting is over.
  claim before Build.release(_) { Locks.check_in_place returned _ }
  claim before Locks.try_take_build(_) { Locks.check_in_place never called }
  claim before machine.is_still_going(_) { Locks.check_in_place never called }
  claim before lineage.stop_leftovers(_) { Locks.check_in_place never called }

  // A run leaves the record only by way of make_room.
  claim never uses Record.forget except [make_room]
  claim before make_room(_, current, boot) {
    boot == request.arrived.boot
      and last Locks.load returned loaded
      and if loaded is some(found) { keeps_results(found.runs, current.runs) }
  }

  claim before Locks.save(_, saved) {
    last make_room(_, kept, _) returned _
      and saved.runs.size == kept.runs.size + 1
      and every at in 0..kept.runs.size { saved.runs[at] == kept.runs[at] }
  }

  // A build does no work until it's in the record, with a time that has already passed.
  claim before Build.release(child) {
    last Locks.save(_, saved) returned _
      and saved.runs.last() is some(run)
      and run.state == :running(child.process)
      and run.job == request.job
      and run.folder == locks.id
      and machine.now returned run.began
  }

  // What it builds is the command that it was given.
  claim before build.prepare(words, _, _) { words == command }

  // The names are gathered after the build's recorded start, for a build of this request's job.
  claim before changes.gather(_, _, _, moment) { last machine.now returned moment }
  claim before Build.release(_) {
    last Locks.save(_, saved) returned _
      and saved.runs.last() is some(run)
      and changes.gather(_, _, _, run.began) returned _
  }

  claim before build.prepare(_, _, path) {
    last Account.write_list(_, request.job, _) returned written and path == written?.path
  }

  // The last build's list is removed only once that build is over.
  claim before changes.gather(_, _, _, _) {
    last Locks.try_take_build returned true
      and last Locks.load returned loaded
      and (if loaded is some(found) and found.unfinished() is some(orphan) {
        last machine.is_still_going(checked) returned false and checked == orphan
      })
  }

  // A notice is removed only once the next runner would find its names, or know them to be missing.
  claim before Account.remove_notices(_) { Account.save returned _ and Locks.save returned _ }

  // The next lock is handed on once the build can be seen in the record, and before it's waited
  // for.
  claim before Locks.release_next(_, _) { Locks.save returned _ }
  claim before Build.wait(_) { Locks.release_next(_, request.job) returned _ }

  // No caller can see a result while the build's last words are still on their way to the log.
  claim before Locks.save(_, _) {
    if Build.release called { Build.finish_log returned _ }
  }

  claim before Build.finish_log(_) { Build.wait returned _ }

  // Any other request gets one build, and the result that's recorded is that build's own.
  claim Build.release.calls.size <= 1
  claim if succeeds {
    Build.release called or (last Locks.load returned loaded and has_result(loaded, request))
  }

  claim if succeeds {
    after Build.release(_) returned _ {
      last Build.wait returned ending
        and last Locks.save(_, saved) returned _
        and saved.runs.last() is some(run)
        and run.job == request.job
        and run.state == :ended(ending)
    }
  }

  while not locks.try_take_build() { pace.take_seat_and_pause(locks, request, :next) }

  var record = locks.load() else Record.new()

  // A look without the lock can catch the record half written, and so miss the result.
  if record.standing(request, false) is :answered(_, _) { return }

  // The lock was free, so an unfinished run is one whose runner died. Its build may still be going.
  if record.unfinished() is some(orphan) {
    while machine.is_still_going(orphan) { pace.pause_for_lost_build() }

    // Nobody saw how it ended, so it may have been killed, and what it left may be its workers.
    if orphan.process_in(request.arrived.boot) is some(process) { lineage.stop_leftovers(process) }
    record.finish(none)
  }

  locks.check_in_place()
  began = machine.now()
  number = record.next_number()
  var account = changes.gather(locks, record, request, began)
  list = account.write_list(request.job, number)
  make_room(locks, edit record, request.arrived.boot)
  account.save(record)
  var child = build.prepare(command, logs.create(locks, number), list?.path)
  record.begin(Run {
    number,
    job: request.job,
    began,
    began_at: Clock.now(),
    label: label_of(command),
    changed_count: list?.count,
    state: :running(child.process),
    folder: locks.id,
  })

  locks.save(record)
  account.remove_notices()

  // The handoff. Whoever takes the next lock from now on finds this build in the record, and so
  // queues another only for a request that came too late for it.
  locks.release_next(request.job)
  child.release()
  ending = child.wait()
  record.finish(ending, is_log_whole: child.finish_log())
  locks.save(record)
}

// Drops each run that won't be recent once another is added, unless someone is waiting for it.
fn make_room(locks: Locks, edit latest: Record, boot: u64) {
  // Nobody who is still waiting loses their result.
  claim before Record.forget(current, at) {
    every request: Request {
      if is_owed(current.runs, at, request) and request.arrived.boot == boot {
        last Locks.is_anyone_waiting(_, audience) returned false and is_in(audience, request)
      }
    }
  }

  // The recent runs stay, and with nobody waiting, they're all that do.
  claim before Record.forget(current, at) { current.runs.size - at >= recent_count }
  claim if succeeds and Locks.is_anyone_waiting never returned true {
    latest.runs.size < recent_count
  }

  for at in reverse 0..latest.runs.size - (recent_count - 1) {
    invariant if Locks.is_anyone_waiting never returned true {
      latest.runs.size < max(at, 0) + recent_count
    }

    if latest.audience(at) is some(audience)
        and audience.boot == boot
        and locks.is_anyone_waiting(audience) {
      continue
    }

    logs.remove(locks, latest.runs[at].number)
    latest.forget(at)
  }
}

// They're the same runs, except that an unfinished one may have been given up as lost.
spec fn keeps_results(found: [Run], current: [Run]) -> Bool {
  found.size == current.size and every at in 0..found.size {
    current[at] == found[at] or (found[at].state is :running(_) and current[at].state is :lost)
  }
}

spec fn has_result(loaded: Record?, request: Request) -> Bool {
  loaded is some(found)
    and any run in found.runs { is_fresh(run, request) and run.state is :ended(_) }
}

fn label_of(command: Words) -> Label { command.join(" ").first_bytes(max_label_bytes) }
