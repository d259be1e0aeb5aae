import system { FakeDisk }
import unix { FakeProcess }

with Fs, Disk, FileInfo, FileControl = FakeDisk.new()
with Process, ProcessControl = FakeProcess.new()

// A user who doesn't own the folder or the file, and is in just one group.
fn may(bit: Int, mode: Int, group: Int, users_group: Int) -> Bool {
  (mode & (if users_group == group { bit << 3 } else { bit })) != 0
}

type Mode = Int where 0 <= it <= 0o7777

test "a file's group and others can use it just if they can write its folder" (mode: Mode) {
  here = file_details.metadata(".", true) else panic("there's a working folder")
  (files_group, users_group) = each((1, 1), (1, 3), (2, 2), (2, 3))
  access = needed_access(unix.Metadata { ..here, mode, group: 1 }, files_group)
  for bit in [2, 4] {
    expect may(bit, access, files_group, users_group) == may(2, mode, 1, users_group)
  }
}

test "only this user's files are opened up, and only if they have no other name" {
  io.make_folders("locks")
  file_details.chmod("locks", 0o777)
  for name in ["own", "anothers", "linked"] { io.save_private("locks/{name}", "") }
  file_details.chown("locks/anothers", 1000, none)
  file_details.make_hard_link("locks/linked", "secret")
  for (name, mode) in [("own", 0o666), ("anothers", 0o600), ("linked", 0o600)] {
    open_up("locks", io.open_to_write("locks/{name}"))
    expect file_details.metadata("locks/{name}", false)?.mode == mode
  }
}
