import exec
import system { Disks }
import unix { FakeProcess }
import ./identity { Numbers, disk_mount, overlay_mount }

with Fs, Disk, Disks, FileInfo, FileControl = identity.disk_with_mounts()
with Process, ProcessControl = FakeProcess.new()

// The default folder of a working folder that has these numbers.
fn folder_for(folder: Numbers, mount: Int = disk_mount) -> Text {
  identity.pretend_to_be_in(folder, mount)
  exec.path_argument(Place.choose(none).folder)
}

const blog = Numbers { device: 1, inode: 23, created: 4 }

test "each working folder has its own, even with the number of one that was removed" {
  folders = [
    blog,
    Numbers { ..blog, created: 5 },
    Numbers { ..blog, inode: 24 },
    Numbers { ..blog, device: 2 },
    Numbers { device: 12, inode: 3, created: 4 },
    Numbers { device: 1, inode: 2, created: 34 },
    Numbers { device: 1, inode: 234 },
  ]

  (first, second) = (each(folders), each(folders))
  expect (folder_for(first) == folder_for(second)) == (first == second)
}

test "a folder keeps its locks when an overlay copies it" {
  expect folder_for(blog, overlay_mount)
    == folder_for(Numbers { ..blog, created: 5 }, overlay_mount)
}

test "each user has their own" {
  first = folder_for(blog)
  Process.own_user = 1000
  expect folder_for(blog) != first
}

test "the folders are made private" {
  place = Place.choose(none)
  expect not place.exists()
  place.make()
  expect place.exists()
  expect file_details.metadata(place.folder, false)?.mode == 0o700
  expect file_details.metadata("/tmp/onebuild-0", false)?.mode == 0o700
}

type Trap = anothers_folder | open_folder | link | file

test "what another user may have put in /tmp is refused, and nothing is made in it" {
  path: Path = "/tmp/onebuild-0"
  match each(Trap.all) {
    :anothers_folder => {
      io.make_private_folders(path)
      file_details.chown(path, 1000, none)
    }
    :open_folder => {
      io.make_private_folders(path)
      file_details.chmod(path, 0o700 | (1 << each(0..6)))
    }
    :link => {
      io.make_private_folders("/tmp/bait")
      file_details.make_symlink("/tmp/bait", path)
    }
    :file => io.save_private(path, "")
  }

  place = Place.choose(none)
  expect place.make() fails error.Error { .. }
  expect place.exists() fails error.Error { .. }
  expect not io.exists(place.folder)
}
