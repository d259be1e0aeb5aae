import system { FakeDisk }
import unix { FakeMachine, FakeProcess }
import ./tags { limits_with }

with Fs, Disk, FileInfo, FileControl = FakeDisk.new()
with Process, ProcessControl = FakeProcess.new(), Machine = FakeMachine.new()

const lost = BuildProcess { pid: 100, start_time: 50 }

// Adds a process to the machine. It descends from the given build, if there is one.
fn add_process(pid: Pid, parent: Int, start_time: Int, from: BuildProcess?) {
  limit = if from is some(process) { "{tag_of(process)}" } else { "unlimited" }
  Fs.write_file("/proc/{pid}/limits", limits_with(limit, limit))
  Machine.processes[pid] = unix.ProcessInfo { name: "sh", parent, memory: none, start_time }
}

expect session_in("12 (a) S 1 2 3) R 11 10 9 0 -1") == 9

test "a later build with the same process ID, and what it left, are strangers" {
  add_process(100, 1, 9000, BuildProcess { pid: 100, start_time: 9000 })
  add_process(101, 100, 9001, BuildProcess { pid: 100, start_time: 9000 })
  add_process(102, 100, 9002, none)
  stop_leftovers(lost)
  expect ProcessControl.signal_exact never called
}

test "a process is found by its parents, in any order, but not by one that's younger" {
  tag = tag_of(lost)
  worker = Sighting { pid: 300, start_time: 60, parent: 1, session: none, tags: [tag] }
  child = Sighting { pid: 200, start_time: 60, parent: 300, session: none, tags: [] }
  grandchild = Sighting { pid: 150, start_time: 70, parent: 200, session: none, tags: [tag + 1] }
  older = Sighting { pid: 7, start_time: 59, parent: 300, session: none, tags: [] }
  launcher = Sighting { pid: 301, start_time: 61, parent: 300, session: none, tags: [no_build] }
  runner = Sighting { pid: 302, start_time: 61, parent: 301, session: none, tags: [] }
  expect descendants([older, grandchild, child, worker, launcher, runner], Trail { tag })
    == [worker, child, grandchild]
}

test "a child that was forked as its parent was killed is found, but not its session's next owner" {
  trail = Trail { tag: tag_of(lost), killed_sessions: [100], killed_at: 70 }
  child = Sighting { pid: 300, start_time: 70, parent: 1, session: 100, tags: [] }
  later = Sighting { ..child, pid: 301, start_time: 71 }
  elsewhere = Sighting { ..child, pid: 302, session: 99 }
  expect descendants([child, later, elsewhere], trail) == [child]
}

test "a process that's hidden is passed over by the search, but isn't taken for a build's end" {
  add_process(101, 1, 51, lost)
  for _ in 0..2 { Machine.process.answer_next(:failed(:denied)) }
  expect sight(101) is none
  expect processes.is_running(BuildProcess { pid: 101, start_time: 51 }) fails error.Error { .. }
}

test "a process whose limits are hidden doesn't stop the next build" {
  add_process(101, 1, 51, none)
  Fs.denied.push("/proc/101/limits")
  stop_leftovers(lost)
}

type Powerless {}

Powerless is ProcessControl {
  fn signal_exact(
    self,
    _pid: Int,
    _start_time: Int,
    _what: unix.SignalKind,
  ) -> ProcessControl.signal_exact {
    :failed(:denied)
  }

  forward signal,
    signal_group,
    wait_for_exit,
    set_resource_limit,
    nice,
    set_affinity,
    lock_memory,
    umask
}

test "a process that this user may not kill is given up on after 5 seconds" {
  add_process(101, 1, 51, lost)
  began = Clock.monotonic()
  with ProcessControl = Powerless {} { stop_leftovers(lost) }
  expect 5s <= Clock.monotonic() - began < 6s
}

test "a limit that the user has set is kept, and the other carries the tag" {
  add_process(Process.pid(), 1, 50, lost)
  own = tag_of(BuildProcess { pid: Process.pid(), start_time: 50 })
  users = each((4096, unix.unlimited), (4096, 4096))
  Process.limits[:file_size] = users
  begin()
  expect Process.limits[:file_size] == users and Process.limits[:heap] == (own, unix.unlimited)
}

type ProcessId = Int where 1 < it < 1 << 22
type Ticks = Int where 0 <= it < 1 << 38
data Start { pid: ProcessId, start_time: Ticks }

// Shows this process in /proc, as an orphan with the limits that it has now.
fn become(process: BuildProcess) {
  rows = [unix.Resource.file_size, :heap, :memory].map(resource => {
    soft = Process.limits.get(resource)?.0 else unix.unlimited
    if soft == unix.unlimited { "unlimited" } else { "{soft}" }
  })

  Process.own_pid = process.pid
  add_process(process.pid, 0, process.start_time, none)
  Fs.write_file("/proc/{process.pid}/limits", limits_with(rows[0], rows[1], rows[2]))
}

test "whichever one limit is set, and wherever, a nested helper is known to both of its builds" (
  starts: [Start; 3],
) {
  [outer, inner, stranger] = starts.map(start => {
    BuildProcess { pid: start.pid, start_time: start.start_time }
  }) else panic("there are three")

  resource = each(unix.Resource.all)
  users = each((4096, 4096), (4096, unix.unlimited), (unix.unlimited, unix.unlimited))
  set_at = each(0..3)
  for step, process in [outer, inner] {
    if step == set_at { Process.limits[resource] = users }
    become(process)
    begin()
  }

  if set_at == 2 { Process.limits[resource] = users }
  become(BuildProcess { pid: 1, start_time: 0 })
  expect is_below(outer) and is_below(inner)
  expect is_below(stranger) == (stranger == outer or stranger == inner)
  if users.0 != unix.unlimited { expect Process.limits[resource] == users }
}

test "a build that isn't nested gets no limit on its address space" {
  become(lost)
  begin()
  expect not Process.limits.has(:memory)
}

test "a request that leaves a nested build keeps neither tag" {
  inner = BuildProcess { pid: 200, start_time: 60 }
  for process in [lost, inner] {
    become(process)
    begin()
  }

  leave()
  become(BuildProcess { pid: 300, start_time: 70 })
  expect not is_below(lost) and not is_below(inner)
}
