// Which processes descend from a build, even once its runner and its own process are gone. They're
// known by the build's tag (see tags), or else by a parent that's known.
import error
import io
import unix
import ./machine
import ./processes { Living }
import ./record { BuildProcess, Pid }
import ./tags { Tag, no_build, set_tags, tag_of, tags_in }

const nanos_per_tick = 10_000_000  // the unit of a start time

// How long to wait for a process that this user may not kill.
const patience = 5s
const poll_interval = 5ms

// What one look at a process showed.
data Sighting { pid: Pid, start_time: Int, parent: Int, session: Int?, tags: List<Tag> }

// What shows a process to be a build's, without asking about its parent. A worker can fork just as
// it's killed, and if it had no tag, its child is known only by its session. That counts up to the
// time of the kill, since a stranger may have the session's ID afterward.
data Trail { tag: Tag, killed_sessions: List<Int> = [], killed_at: Int = 0 }

fn Trail.leads_to(self, process: Sighting) -> Bool {
  process.tags.has(@tag)
    or (process.session is some(session)
      and @killed_sessions.has(session)
      and process.start_time <= @killed_at)
}

// For a build's own process. If another folder's build asked for this one, it keeps that tag too.
pub fn begin() {
  me = sight(Process.pid()) else fail error.other("can't look at the build's process")
  own = tag_of(BuildProcess { pid: me.pid, start_time: me.start_time })
  set_tags(own, if me.tags.first() is some(outer) and outer != no_build { outer } else { own })
}

// From now on, neither this process nor those that it starts are killed with a lost build.
pub fn leave() { set_tags(no_build, no_build) }

// Whether this process descends from that build. Only for a build from this boot.
pub fn is_below(process: BuildProcess) -> Bool {
  var pid = Process.pid()
  while Pid.of(pid) is some(known) and sight(known) is some(seen) {
    if seen.tags.has(tag_of(process)) { return true }
    if seen.pid == process.pid and seen.start_time == process.start_time { return true }
    pid = seen.parent
  }

  false
}

// Kills what's left of a build from this boot whose own process has ended. This returns once it's
// all gone, except for any process that this user may not kill.
pub fn stop_leftovers(process: BuildProcess) {
  claim before ProcessControl.signal_exact(pid, start_time, _) {
    last descendants(_, followed) returned found
      and followed.tag == tag_of(process)
      and any kin in found { kin.pid == pid and kin.start_time == start_time }
  }

  deadline = Clock.monotonic() + patience
  var trail = Trail { tag: tag_of(process) }

  // Later looks leave these out, and so are quick enough to catch a process that keeps forking.
  var settled = Set.of([Process.pid()])
  loop {
    pids = io.list_names("/proc")
      .filter_map(name => Pid.of(try name.to_int()))
      .filter(pid => not settled.has(pid))

    seen = pids.filter_map(pid => sight(pid))
    found = descendants(seen, trail)
    killed = found.filter(kin => kill(kin))
    trail.killed_at = Process.read_clock(:since_boot) / nanos_per_tick
    trail.killed_sessions = killed.filter_map(kin => kin.session)
    for kin in killed { wait_until_gone(kin) }
    for pid in pids { settled.add(pid) }
    for kin in found { _ = settled.swap_remove(kin.pid) }

    // One that went before it could be seen may have left a child that wasn't listed.
    is_clear = found.is_empty() and seen.size == pids.size
    if is_clear or (killed.is_empty() and Clock.monotonic() > deadline) { return }
    if killed.size < found.size { machine.pause(poll_interval) }
  }
}

// Those that the trail leads to, and all that are below them.
fn descendants(seen: [Sighting], trail: Trail) -> List<Sighting> {
  // No stranger is taken for one.
  claim every at in 0..result.size {
    trail.leads_to(result[at]) or any earlier in 0..at { is_parent(result[earlier], result[at]) }
  }

  // None is left out, unless it has left the build.
  claim every process in seen {
    if not process.tags.has(no_build)
        and (trail.leads_to(process) or any kin in result { is_parent(kin, process) }) {
      result.has(process)
    }
  }

  var found = List<Sighting>()
  loop {
    count = found.size
    for process in seen {
      if process.tags.has(no_build) or found.has(process) { continue }
      if trail.leads_to(process) or found.any(kin => is_parent(kin, process)) {
        found.push(process)
      }
    }

    if found.size == count { return found }
  }
}

fn is_parent(parent: Sighting, child: Sighting) -> Bool {
  // One that's younger than the child only has the ID that its parent had.
  parent.pid == child.parent and parent.start_time <= child.start_time
}

// Returns false if this user may not kill it.
fn kill(process: Sighting) -> Bool {
  if process.pid == 1 { return false }
  match ProcessControl.signal_exact(process.pid, process.start_time, :kill) {
    :done | :failed(:missing) => true
    :failed(:denied) => false
    :failed(reason) => fail error.other("can't kill process {process.pid}: {reason}")
  }
}

fn wait_until_gone(process: Sighting) {
  if ProcessControl.wait_for_exit(process.pid, process.start_time) is not :exited {
    fail error.other("can't wait for process {process.pid}")
  }
}

// Returns none if the process has exited, or the system hides it from this user.
fn sight(pid: Pid) -> Sighting? {
  Living { start_time, parent } = try processes.look_up(pid, skip_hidden: true)
  process = BuildProcess { pid, start_time }
  limits = try read_about(process, "limits")
  session = session_in(try read_about(process, "stat"))
  Sighting { pid, start_time, parent, session, tags: tags_in(limits) }
}

// Reads one of its files in /proc. Returns none if the process has exited, and no text if the
// system hides the file.
fn read_about(process: BuildProcess, name: Str) -> Text? {
  contents = io.read("/proc/{process.pid}/{name}") catch e {
    if e.reason is not :missing | :denied and processes.is_running(process) { fail e }
    []
  }

  if contents.is_empty() and not processes.is_running(process) {
    none
  } else {
    contents.utf8_lossy()
  }
}

// Reads the text of /proc/PID/stat. The name in its brackets can contain anything.
fn session_in(stat: Str) -> Int? {
  fields = try stat.cut_last(')').1
  fields.words().get(3)?.to_int()
}
