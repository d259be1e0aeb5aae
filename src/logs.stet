// Each build in the record has a log of all that it printed, which its callers read at their own
// pace. No decision depends on a log.
import io
import ./layout
import ./locks { Locks }
import ./sharing

// Makes a new file, since a helper from before the record was last reset may still write to the
// old.
pub fn create(locks: Locks, number: Int) -> Path {
  remove(locks, number)
  path = layout.log(locks.folder, number)
  _ = sharing.create_new(locks.folder, path)
  path
}

// Fails if the record has been removed or replaced, since another's build could then have this
// number.
pub fn open(locks: Locks, number: Int) -> io.File {
  log = io.open(layout.log(locks.folder, number))
  locks.check_named(:build)
  log
}

pub fn remove(locks: Locks, number: Int) {
  io.remove(layout.log(locks.folder, number), durable: false)
}
