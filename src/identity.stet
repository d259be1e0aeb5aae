// What tells one folder from all others. It stays the same when the folder is renamed, and however
// it's reached. A copy has another, and so has a folder that's removed and made again.
import file_details
import io
import unix

// How /proc/self/mountinfo names the overlay file systems.
const overlays: List<Text> = [" - overlay ", " - fuse.fuse-overlayfs "]

// An inode's number may have been a removed folder's, so the time of creation tells them apart.
pub fn of(path: Path) -> Text {
  folder = io.Folder.open_to_read(path)
  numbers = numbers_in(file_details.metadata_of(folder))
  if creation_time(folder) is some(created) { "{numbers}-{created}" } else { numbers }
}

// All that can be known of a folder that this user may not open.
pub fn of_unreadable(path: Path) -> Text {
  numbers_in(file_details.metadata(path, true) else fail io.error(path, :missing))
}

fn numbers_in(found: unix.Metadata) -> Text { "{found.device}-{found.inode}" }

// Returns none if the folder has no such time that can be relied on to stay the same.
fn creation_time(folder: io.Folder) -> Int? {
  match FileInfo.id_of(folder.handle) {
    :ok(found) => if is_overlay(found.mount) { none } else { found.created }
    :unsupported => none
    :failed(reason) => fail folder.error("", reason)
  }
}

// An overlay, as in a container, creates a folder anew at the first write below it.
fn is_overlay(mount: Int) -> Bool {
  mounts = io.read("/proc/self/mountinfo").utf8_lossy()
  mounts.lines()
    .any(line => line.starts_with("{mount} ") and overlays.any(kind => line.contains(kind)))
}
