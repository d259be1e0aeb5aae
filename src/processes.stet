// Starting another copy of this program, and looking up a process. Any module may need these.
import error
import exec
import system
import unix
import ./record { BuildProcess, Pid }

// Starts another copy of this program. It outlives this one, and has a session of its own, so that
// a signal to this one's terminal or process group doesn't reach it. Its ONEBUILD_CHANGED is
// `list`, whatever this one's is.
pub fn start_self(
  arguments: [Text],
  input: exec.Stdio,
  output: exec.Stdio,
  errors: exec.Stdio,
  name: Setting = "onebuild",
  list: Text? = none,
) -> exec.ChildId {
  var options = exec.Start { input, output, error: errors, group: :new_session, argv0: name }
  match list {
    some(path) => options.env.push(exec.Variable { name: "ONEBUILD_CHANGED", value: path })
    none => options.settings.push(exec.unset("ONEBUILD_CHANGED"))
  }

  match exec.start_detached(exec.any_program("/proc/self/exe", arguments), options) {
    :started(child) => child
    :not_runnable => fail error.other("can't start another copy of this program")
    :failed(reason) => fail error.other("can't start another copy of this program: {reason}")
  }
}

pub data Living { start_time: Int, parent: Int }

// Returns none if the process has exited, even if nobody has reaped it. One that the system hides
// from this user is an error, unless the caller asks to skip it.
pub fn look_up(pid: Pid, skip_hidden: Bool = false) -> Living? {
  info = match Machine.process(pid) {
    :ok(info) => info
    :failed(:missing) => return none
    :failed(:denied) if skip_hidden => return none
    :failed(reason) => fail error.other("can't look at process {pid}: {reason}")
  }

  start_time = info.start_time else fail error.other("process {pid} has no start time")
  Living { start_time, parent: info.parent }
}

// Only for a process from this boot, since one from an earlier boot can have the same numbers.
pub fn is_running(process: BuildProcess) -> Bool {
  look_up(process.pid)?.start_time == process.start_time
}
