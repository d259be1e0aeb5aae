// A copy of a folder that's made of hard links, as by `cp -al`, has the original's very lock files.
// The first caller in the copy replaces them with new ones.
part of locks

// Whether these are another folder's lock files.
fn Locks.are_borrowed(self) -> Bool {
  // The name is checked second, since replacing the file here leaves it with one link elsewhere.
  is_only_here = file_details.metadata_of(@build).links == 1 and @is_named(:build)
  not is_only_here and @read_record() is some(found) and found.is_foreign(@id)
}

fn Locks.is_named(self, which: LockFile) -> Bool {
  @check_named(which) catch io.Error { reason: :missing | :changed, .. } { return false }
  true
}

// Several callers may try this at once, and none may replace the files that another has put there.
// So each makes drafts, removes the others' drafts, and only then looks. Of two that both find the
// files borrowed, at least one finds its drafts gone.
fn replace_borrowed_files(folder: Path) {
  // build.lock goes last, since it's the one that callers look at.
  both = [LockFile.next, :build]
  for which in both {
    _ = sharing.open_to_write(folder, layout.lock_draft(folder, which))
  }

  for name in io.list_names(folder) {
    if layout.is_anothers_lock_draft(name) { io.remove("{folder}/{name}", durable: false) }
  }

  if not open_files(folder).are_borrowed() { return }
  for which in both {
    (draft, path) = (layout.lock_draft(folder, which), layout.lock_file(folder, which))
    io.rename(draft, path, durable: false) catch io.Error { reason: :missing, .. } { return }
  }
}
