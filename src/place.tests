import exec
import system { Disks, FakeDisk }
import unix { FakeProcess }

with Fs, Disk, Disks, FileInfo, FileControl = disk_with_mounts()
with Process, ProcessControl = FakeProcess.new()

const disk_mount = 2
const overlay_mount = 21

fn disk_with_mounts() -> FakeDisk {
  var disk = FakeDisk.new()
  disk.write_file(
    "/proc/self/mountinfo",
    """
      {overlay_mount} 1 0:40 / / rw - overlay overlay rw,lowerdir=/image
      {disk_mount} 21 8:1 / /overlay rw - ext4 /dev/sda1 rw
      """,
  )

  disk
}

// The default folder of a working folder that has these numbers.
fn folder_for(device: Int, inode: Int, created: Int?, mount: Int = disk_mount) -> Text {
  here = file_details.metadata(".", true) else panic("there's a working folder")
  FileInfo.stat_of.answer_next(:ok(unix.Metadata { ..here, device, inode }))
  FileInfo.id_of.answer_next(:ok(unix.FileIdentity { mount, created }))
  exec.path_argument(Place.choose(none).folder)
}

test "each working folder has its own, even with the number of one that was removed" {
  folders: List<(Int, Int, Int?)> = [
    (1, 23, 4),
    (1, 23, 5),
    (1, 24, 4),
    (2, 23, 4),
    (12, 3, 4),
    (1, 2, 34),
    (1, 234, none),
  ]

  (first, second) = (each(folders), each(folders))
  expect (folder_for(first.0, first.1, first.2) == folder_for(second.0, second.1, second.2))
    == (first == second)
}

test "a folder keeps its locks when an overlay copies it" {
  expect folder_for(1, 23, 4, overlay_mount) == folder_for(1, 23, 5, overlay_mount)
}

test "each user has their own" {
  first = folder_for(1, 23, 4)
  Process.own_user = 1000
  expect folder_for(1, 23, 4) != first
}

test "the folders are made private" {
  place = Place.choose(none)
  expect not place.exists()
  place.make()
  expect place.exists()
  expect file_details.metadata(place.folder, false)?.mode == 0o700
  expect file_details.metadata("/tmp/onebuild-0", false)?.mode == 0o700
}

type Trap = anothers_folder | open_folder | link | file

test "what another user may have put in /tmp is refused, and nothing is made in it" {
  path: Path = "/tmp/onebuild-0"
  match each(Trap.all) {
    :anothers_folder => {
      io.make_private_folders(path)
      file_details.chown(path, 1000, none)
    }
    :open_folder => {
      io.make_private_folders(path)
      file_details.chmod(path, 0o700 | (1 << each(0..6)))
    }
    :link => {
      io.make_private_folders("/tmp/bait")
      file_details.make_symlink("/tmp/bait", path)
    }
    :file => io.save_private(path, "")
  }

  place = Place.choose(none)
  expect place.make() fails error.Error { .. }
  expect place.exists() fails error.Error { .. }
  expect not io.exists(place.folder)
}
