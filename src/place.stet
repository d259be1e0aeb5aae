// Where the locks and logs are kept. By default that's outside the project, where cleaning can't
// reach them. No variable has a say in it, since callers that disagreed would build at once.
import error
import file_details
import io
import system
import unix
import ./identity

// `parent` is the user's own folder in /tmp, or none if the caller named the place.
pub type Place { pub readonly folder: Path, parent: Path? }

// The folder that the caller named, or else this user's for the working folder.
pub fn Place.choose(named: Path?) -> Place {
  if named is some(folder) { return Place { folder, parent: none } }
  user = Process.user()
  is_in_project = io.is_within("/tmp", ".")
  parent: Path = if is_in_project { "/var/tmp/onebuild-{user}" } else { "/tmp/onebuild-{user}" }
  Place { folder: "{parent}/{identity.of(".")}", parent }
}

pub fn Place.make(self) {
  parent = @parent else return io.make_folders(@folder, durable: false)
  if not has_private_folder(parent) { io.make_private_folders(parent, durable: false) }

  // Another user may have got there first.
  if not has_private_folder(parent) { fail io.error(parent, :missing) }
  io.make_private_folders(@folder, durable: false)
}

pub fn Place.exists(self) -> Bool {
  if @parent is some(parent) and not has_private_folder(parent) { return false }
  io.exists(@folder)
}

// Anyone can make a name in /tmp, so this fails if what's there isn't this user's alone.
fn has_private_folder(path: Path) -> Bool {
  claim if succeeds and result {
    last file_details.metadata(_, false) returned some(found)
      and last Process.user returned found.user
      and found.kind is :folder
      and found.mode % 0o100 == 0
  }

  found = file_details.metadata(path, false) else return false
  if found.kind is not :folder or found.user != Process.user() or (found.mode & 0o077) != 0 {
    fail error.other("{path} has to be a folder that only you can use")
  }

  true
}
