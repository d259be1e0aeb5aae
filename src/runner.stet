// A runner is a background process that sees one build through, and exits. Only runners hold
// locks, so a launcher that's killed or suspended can't hold anyone up.
import system
import ./build { Words }
import ./locks { Locks }
import ./machine
import ./record { Label, Record, Request, Run, max_label_bytes }

const poll_interval = 5ms

// Does nothing if another runner has the request in hand.
pub fn serve(folder: Path, request: Request, command: Words) {
  locks = Locks.open(folder)
  if not locks.try_take_next(request.job) { return }

  // The last holder may have begun a build for this request since the launcher looked. If not,
  // nobody else can, since only the holder of the next lock begins one.
  if locks.look().standing(request) is not :uncovered { return }

  while not locks.try_take_build() { machine.pause(poll_interval) }
  locks.check_in_place()
  var record = locks.load() else Record.new()

  // The lock was free, so an unfinished run is one whose runner died. Its build may still be going.
  if record.unfinished() is some(orphan) {
    while machine.is_still_going(orphan) { machine.pause(poll_interval) }
    record.finish(none)
  }

  number = record.next_number()
  child = build.prepare(command, locks.create_log(number))
  dropped = record.begin(Run {
    number,
    job: request.job,
    began: machine.now(),
    began_at: Clock.now(),
    label: label_of(command),
    state: :running(child.process),
  })

  if dropped is some(oldest) { locks.remove_log(oldest.number) }
  locks.save(record)

  // The handoff. Whoever takes the next lock from now on finds this build in the record, and so
  // queues another only for a request that came too late for it.
  locks.release_next(request.job)
  child.release()
  record.finish(child.wait())
  locks.save(record)
}

fn label_of(command: Words) -> Label { command.join(" ").first_bytes(max_label_bytes) }
