// The files that carry changed names from callers to builds. They lie beside the locks (see
// layout), and decide only what a build is told.
//
// - A notice has one request's names. Its launcher files it without taking a lock.
// - The ledger has all that's owed. Before each build, its runner moves the notices into that.
// - A list has the names for one build. It's a copy, which onebuild never reads.
import bytes
import io
import system
import ./layout
import ./ledger { Ledger, Name, Notice }
import ./locks { Locks }
import ./machine
import ./record { Audience, Instant, Job, Record, Request }
import ./sharing

// Files a notice, and returns its request.
//
// A build that covers the request has to find its notice, however long this process stalls. So the
// notice is a draft before the request arrives, and a runner removes the drafts after its build
// begins and before it looks for notices. Either the rename came in time, or it fails and the
// request arrives anew.
pub fn file_request(folder: Path, job: Job, notice: Notice) -> Request {
  // Each try writes a draft, then reads the clock, and then renames.
  claim before machine.now() {
    last write_draft(_, _, notice) returned _
      and write_draft.calls.size == machine.now.calls.size + 1
  }

  claim before io.rename(from, _, _) {
    last write_draft(_, from, _) returned _ and write_draft.calls.size == machine.now.calls.size
  }

  claim if succeeds {
    result.job == job
      and last machine.now returned result.arrived
      and last layout.notice(_, result) returned path
      and last io.rename(_, path, _) returned _
  }

  draft = layout.names_draft(folder)
  loop {
    write_draft(folder, draft, notice)
    request = Request { job, arrived: machine.now() }
    io.rename(
      draft,
      layout.notice(folder, request),
      durable: false,
    ) catch io.Error { reason: :missing, .. } {
      continue
    }

    return request
  }
}

pub fn write_draft(folder: Path, path: Path, notice: Notice) {
  // This is all that a launcher writes, and it's to a file that it has just made.
  claim before Disk.write_at(handle, _, _) {
    any io.create_new returned created { handle == created.handle }
  }

  io.remove(path, durable: false)
  draft = sharing.create_new(folder, path)

  // On a full disk this leaves a damaged notice, which gets a full build.
  draft.write_at(0, ledger.encode(notice)) catch _ {}
}

// A notice that's in the folder.
data Filed { file_name: Text, request: Request }

// What a runner has found for the build that it's about to begin. `notices` are the files that the
// ledger now accounts for.
pub type Account { folder: Path, ledger: Ledger, notices: List<Filed> }

// Only for the holder of the build lock, once the last build is over and `began` has been read.
// `own` is the runner's request.
pub fn gather(locks: Locks, latest: Record, own: Request, began: Instant) -> Account {
  // This is the runner's half of what file_request explains.
  claim before list_notices(_, moment) { remove_drafts_and_lists returned _ and moment == began }

  // No notice is counted as gathered unless it has been added to the ledger.
  claim if succeeds {
    last list_notices returned listed
      and result.notices == listed
      and add_notice.calls.size == listed.size
  }

  claim before add_notice(_, _, next) {
    last list_notices returned listed and listed.get(add_notice.calls.size) == next
  }

  folder = locks.folder
  remove_drafts_and_lists(folder)
  notices = list_notices(folder, began)
  var owed = load_ledger(folder, latest) else Ledger.new(began)
  for filed in notices { add_notice(edit owed, folder, filed) }
  for job in owed.owed.keys() {
    // Whoever is waiting and has no notice has had it removed. A runner can't see its own mark.
    is_any_missing = gaps(job, owed.as_of, began, notices.map(filed => filed.request)).any(gap => {
      locks.is_anyone_waiting(gap) or (own.job == job and gap.from <= own.arrived.nanos < gap.to)
    })

    if is_any_missing { owed.owe_full_build(job) }
  }

  owed.advance(latest, began)
  Account { folder, ledger: owed, notices }
}

// Leaves out those that came too late for this build, which are for the next.
fn list_notices(folder: Path, began: Instant) -> List<Filed> {
  io.list_names(folder)
    .filter_map(file_name => Filed { file_name, request: try layout.request_of(file_name) })
    .filter(filed => {
      filed.request.arrived.boot != began.boot or filed.request.arrived.nanos < began.nanos
    })
}

fn add_notice(edit owed: Ledger, folder: Path, filed: Filed) {
  // Its job gets a list after this only if the notice was read, and each of its names is owed.
  claim if owed.owed.has(filed.request.job) {
    last read_notice(_, filed) returned some(notice)
      and not notice.names.is_empty()
      and every name in notice.names { ledger.is_listed(owed, filed.request.job, name) }
  }

  match read_notice(folder, filed) {
    some(notice) => owed.add(filed.request.job, notice.names)
    none => owed.owe_full_build(filed.request.job)
  }
}

fn read_notice(folder: Path, filed: Filed) -> Notice? { read("{folder}/{filed.file_name}") }

// The job's requests that could have arrived from `since` until `began`, besides those filed.
fn gaps(job: Job, since: Instant, began: Instant, filed: [Request]) -> List<Audience> {
  arrivals = filed.filter(request => request.job == job).map(request => request.arrived.nanos)
  var found = List<Audience>(), from = since.nanos
  for to in arrivals.sorted() + [began.nanos] {
    if from < to { found.push(Audience { job, boot: began.boot, from, to }) }
    from = max(from, to + 1)
  }

  found
}

// Returns none if it's missing or damaged.
fn load_ledger(folder: Path, latest: Record) -> Ledger? {
  var owed = try read<Ledger>(layout.ledger(folder))
  if latest.runs.last() is some(run) { owed.settle(run) }
  owed
}

// Whatever keeps a file from being read, what it held can't be known.
fn read<T: bytes.Bytes<bytes.Anywhere> + Owned>(path: Path) -> T? {
  contents = io.read(path) catch _ { return none }
  ledger.decode<T>(contents)
}

fn remove_drafts_and_lists(folder: Path) {
  for file_name in io.list_names(folder) {
    path: Path = "{folder}/{file_name}"
    if layout.is_draft(file_name) { io.remove(path, durable: false) }

    // A build may have put anything in its list's place, and that mustn't stop the next.
    if layout.is_list(file_name) {
      io.remove_tree(path, durable: false) catch _ {}
    }
  }
}

// The list that a build gets. Its path is absolute.
pub data ChangeList { path: Text, count: Size }

// Returns none if the build is full, as it is if there's no room for its list.
pub fn Account.write_list(self, job: Job, number: Int) -> ChangeList? {
  names = try @ledger.list_for(job)
  path = layout.list(@folder, number)
  {
    sharing.create_new(@folder, path).write_at(0, names.flat_map(name => concat([name, "\n"])))
    ChangeList { path: io.real_path(path), count: names.size }
  } catch _ {
    none
  }
}

// `latest` is the record once it has been trimmed, which keeps the ledger as small as the record.
pub fn Account.save(edit self, latest: Record) {
  @ledger.advance(latest, @ledger.as_of)

  // io.save would have to give it the old one's mode and group, which may be another user's. The
  // draft is named as a notice's is, so that the next runner removes it if this one is killed.
  draft = layout.names_draft(@folder)
  {
    sharing.create_new(@folder, draft).write_at(0, ledger.encode(@ledger))
    io.rename(draft, layout.ledger(@folder), durable: false)
  } catch _ {
    // If there's no room, the next runner sees that the old ledger has missed a build.
    io.remove(draft, durable: false) catch _ {}
  }
}

// Only once the build is in the record, since until then an old ledger would pass for a whole one.
pub fn Account.remove_notices(self) {
  for filed in @notices { io.remove("{@folder}/{filed.file_name}", durable: false) }
}
