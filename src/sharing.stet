// Makes the files beside the locks, so that all who can write their folder can use them, whatever
// their maker's umask.
import file_details
import io
import unix

const set_group_id = 0o2000

// These two are io's calls of the same names, for a path that's in `folder`.
pub fn create_new(folder: Path, path: Path) -> io.File {
  with_access(folder, () => io.create_new(path, none))
}

pub fn open_to_write(folder: Path, path: Path) -> io.File {
  with_access(folder, () => io.open_to_write(path, durable: false))
}

// Opens up a file of this user's that was made before its folder was shared. That can't be done on
// every file system, and this user has no need of it.
pub fn open_up(folder: Path, file: io.File) {
  found = file_details.metadata_of(file)
  mode = found.mode | needed_access(details_of(folder), found.group)

  // A file with another name may be in a folder that isn't shared.
  if mode != found.mode and found.links == 1 and found.user == Process.user() {
    file_details.set_metadata(file, mode: mode) catch _ {}
  }
}

// A file has its mode from the start, so no race or kill can leave one that locks somebody out.
fn with_access(folder: Path, make: fn() -> io.File fails io.Error) -> io.File {
  // The caller's umask is put back, for the build to inherit.
  claim if ProcessControl.umask called {
    ProcessControl.umask.calls.size == 3
      and ProcessControl.umask.calls[2].args.mask == ProcessControl.umask.calls[0].result
  }

  details = details_of(folder)
  group = if (details.mode & set_group_id) != 0 { details.group } else { Process.group() }
  callers = ProcessControl.umask(0o777)
  _ = ProcessControl.umask(callers & ~needed_access(details, group))
  file = make() catch e {
    _ = ProcessControl.umask(callers)
    fail e
  }

  _ = ProcessControl.umask(callers)
  file
}

// The bits that a file of this group needs in its mode.
fn needed_access(folder: unix.Metadata, group: Int) -> Int {
  may_others_write = (folder.mode & 0o002) != 0

  // To the folder, the members of any group but its own are others.
  may_group_write = if group == folder.group {
    (folder.mode & 0o020) != 0
  } else {
    may_others_write
  }

  0o600 | (if may_group_write { 0o060 } else { 0 }) | (if may_others_write { 0o006 } else { 0 })
}

fn details_of(folder: Path) -> unix.Metadata {
  file_details.metadata(folder, true) else fail io.error(folder, :missing)
}
