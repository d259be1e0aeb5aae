// The process of one build.
//
// A build has to be in the record before it does any work, or a runner that died in between would
// leave a build that nobody knows of. So the process starts as a copy of this program, which waits
// at a gate. Once it's recorded, the runner lets it through and it becomes the user's command, with
// the same process ID. If the runner dies first, it exits.
import error
import exec
import io
import net
import system
import tasks
import ./lineage
import ./processes
import ./record { BuildProcess, Ending, Pid, SignalNumber, Words }
import ./relay { Relay }

// As with env and timeout, these exit codes aren't the command's own.
pub const own_failure: u8 = 125
const cannot_run: u8 = 126
const not_found: u8 = 127

const go = "go"
const reap_interval = 50ms

pub type Build {
  child: exec.ChildId,
  gate: net.ConnId,
  relay: Relay,
  pub readonly process: BuildProcess,
}

// Starts a process that waits at the gate, with both of its output streams going to `log`. `list`
// is the path of its list of changes, or none for a full build.
pub fn prepare(command: Words, log: Path, list: Text?) -> Build {
  // Whatever the build orphans becomes this process's child, so its workers can always be found.
  if Exec.adopt_orphans() is :failed(reason) { fail error.other("can't adopt processes: {reason}") }

  arguments: List<Text> = ["gate", "--"] + command
  :ok(reading, writing) = Exec.pipe() else fail error.other("can't make a pipe for the output")
  loop {
    child = processes.start_self(arguments, :pipe, :conn(writing.id()), :same_as_output, list: list)
    gate = Exec.stream(child, :input) else panic("the input is a pipe")
    pid = Pid.of(Exec.pid(child)) else panic("a child has an ID until it's waited for")
    if processes.look_up(pid) is some(found) {
      process = BuildProcess { pid, start_time: found.start_time }
      return Build { child, gate, process, relay: Relay.start(reading, log, process) }
    }

    // It's gone already. If it was killed, another can take its place, since it did no work.
    Net.close(gate)
    if exec.wait_for_end(child) is not :killed(_) {
      fail error.other("the build's process exited before it could be recorded")
    }
  }
}

pub fn Build.release(self) {
  // If the process has been killed at the gate, `wait` reports that.
  @gate.add(go) catch _ {}
  Net.close(@gate)
}

// Waits for the command's own process, and not for any helper that it leaves.
pub fn Build.wait(edit self) -> Ending {
  // The ending is the one that the system reported for this process.
  claim if succeeds {
    last exec.wait_for_end(child) returned reported and child == @child and match result {
      :exited(code) => reported is :exited(actual) and actual == code
      :killed(signal) => reported is :killed(actual) and actual == signal
    }
  }

  // Until the process is reaped, its ID can't be given to another, so it's safe to signal.
  Exec.defer_reaping(@child, true)
  loop {
    match tasks.limit_waits(reap_interval, () => exec.wait_for_end(@child)) {
      :exited(code) => return :exited(u8(code))
      :killed(signal) => {
        @stop_workers()
        return :killed(SignalNumber.of(signal) else panic("signals have seven bits"))
      }
      :timed_out => {
        reap_orphans()
        @relay.keep_going()
      }
      :gone => panic("nothing else waits for it")
    }
  }
}

// Once the process has ended, waits until all that it printed is in the log. Returns false if some
// may be missing.
pub fn Build.finish_log(edit self) -> Bool { @relay.catch_up() }

// A build that's killed has no chance to stop its workers, which would write over the next build.
// This returns once they're gone, except for any that this user may not kill.
fn Build.stop_workers(self) {
  // Most are in its group, which can be killed in one step. That fails if none is left to kill.
  _ = Exec.signal(@child, :kill, true)
  exec.stop_adopted(:kill, 0s) catch :busy {}
}

// An orphan that has exited looks alive until it's reaped, and the build may be waiting for that.
fn reap_orphans() {
  while Exec.reap() is :exited(_, _) | :killed(_, _) {}
}

// The other side of the gate. Returns only if the command doesn't start.
pub fn pass_gate(command: Words) -> u8 {
  claim before exec.replace(_, _) { is_released returned true }

  // The command starts nothing that isn't tagged as this build's.
  claim before exec.replace(_, _) { lineage.begin returned _ }

  if not is_released() { return own_failure }
  lineage.begin()
  program = command[0]
  reason = exec.replace(exec.any_program(program, command[1..]), exec.Start { input: :discard })
  code = if reason is :missing { not_found } else { cannot_run }
  io.report(code, "onebuild: can't run {program}: {reason}")
}

// Waits for the runner's word. The input ends without it if the runner dies.
pub fn is_released() -> Bool {
  // Neither silence nor an error is taken for the word.
  claim if succeeds and result { last io.read_stdin returned heard and heard.size > 0 }

  io.read_stdin() == go.bytes
}
