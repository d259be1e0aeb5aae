// The record, as it's kept in build.lock. Only the holder of the build lock writes it, and anyone
// may read it at any time.
part of locks

// What a process can tell without taking a lock.
pub data View { record: Record, is_watched: Bool }

pub fn View.standing(self, request: Request) -> Standing {
  // Nobody waits on a build while the build lock is free, since its result would never come.
  claim if result is :building(_) { @is_watched }

  @record.standing(request, @is_watched)
}

// Needs no lock. Returns none if the record is damaged, as it may be after a power cut. One that
// was copied from another folder counts as empty.
pub fn Locks.load(self) -> Record? {
  // No build that began under another folder's locks is ever waited for, killed or answered from.
  claim if succeeds and result is some(found) {
    every run in found.runs { run.folder is none or run.folder == @id }
  }

  claim if succeeds and result is none { last Locks.read_record returned none }

  found = try @read_record()
  if found.is_foreign(@id) { Record.new() } else { found }
}

fn Locks.read_record(self) -> Record? {
  // One bad read is never taken for damage.
  claim if succeeds and result is none { read_whole.calls.size >= 2 }

  var contents = read_whole(@build)
  loop {
    if record.decode(contents) is some(whole) { return whole }

    // A read that overlapped a write can have some of each version.
    again = read_whole(@build)
    if again == contents { return none }
    contents = again
  }
}

// A damaged record counts as empty, which can cost a build but never gives a wrong answer.
pub fn Locks.look(self) -> View {
  // The lock comes first. A runner records its result before it lets go, so in this order a build
  // that has just ended isn't mistaken for one whose runner died.
  claim before Locks.load(_) { Locks.is_build_taken returned _ }
  claim before Locks.is_build_taken(_) { Locks.load never called }
  claim if succeeds {
    last Locks.is_build_taken returned result.is_watched
      and last Locks.load returned loaded
      and if loaded is some(found) { result.record == found } else { result.record.runs.is_empty() }
  }

  is_watched = @is_build_taken()
  View { record: @load() else Record.new(), is_watched }
}

// Only for the holder of the build lock.
pub fn Locks.save(self, latest: Record) {
  // A write that failed is never taken for a saved record.
  claim if succeeds {
    last Record.encode(latest) returned encoded and io.File.write_at(_, 0, encoded) returned _
  }

  contents = latest.encode()
  @build.write_at(0, contents)

  // A crowd can leave the file far longer than the record.
  if @build.size() > contents.size { @build.resize(contents.size) }
}

fn read_whole(file: io.File) -> List<u8> {
  var contents = List.filled(file.size(), u8(0))
  size = file.read_at(0, edit contents)
  contents.truncate(size)
  contents
}
