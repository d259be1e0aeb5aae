// A pretend working folder, for the tests of the modules that go by its identity.
import system { FakeDisk }

pub const disk_mount = 2
pub const overlay_mount = 21

// All that a file system says of which folder this is. A new folder can get a removed one's inode.
pub data Numbers { device: Int, inode: Int, created: Int? = none }

pub fn disk_with_mounts() -> FakeDisk {
  var disk = FakeDisk.new()
  disk.write_file(
    "/proc/self/mountinfo",
    """
      {overlay_mount} 1 0:40 / / rw - overlay overlay rw,lowerdir=/image
      {disk_mount} 21 8:1 / /overlay rw - ext4 /dev/sda1 rw
      """,
  )

  disk
}

// The next time that the working folder's identity is asked for, it has these numbers.
pub fn pretend_to_be_in(folder: Numbers, mount: Int = disk_mount) {
  here = file_details.metadata(".", true) else panic("there's a working folder")
  found = unix.Metadata { ..here, device: folder.device, inode: folder.inode }
  FileInfo.stat_of.answer_next(:ok(found))
  FileInfo.id_of.answer_next(:ok(unix.FileIdentity { mount, created: folder.created }))
}
