// A pretend project in a temporary folder, and the real processes that build it.
import error
import exec
import io
import system
import tasks
import unix
import ./judge { Violation }

const build_script: [u8] = embed "build.sh"
const helper_command = "sleep\060\0"

// How long anything may take before it counts as jammed.
const patience = 30s

pub type Bench { program: Text, folder: Path, pub readonly version: Int = 0 }

// A launcher, and the version whose save it's for.
pub type Caller { pub readonly version: Int, child: exec.Child }

pub fn Bench.new(program: Str, folder: Path) -> Bench {
  io.save("{folder}/build.sh", build_script, durable: false)
  io.save("{folder}/journal", "", durable: false)
  io.save("{folder}/successes", "", durable: false)
  io.save("{folder}/site", "0", durable: false)
  Bench { program, folder }
}

// Saves a new version and asks for a build, as an editor would.
pub fn Bench.save(edit self) -> Caller {
  @version += 1
  io.save("{@folder}/source", "{@version}", durable: false)
  var arguments: List<Text> = ["--dir={exec.path_argument("{@folder}/state")}", "run"]
  for page in judge.pages_of(@version) { arguments += ["--changed", page] }
  arguments += ["sh", exec.path_argument("{@folder}/build.sh")]
  command = exec.any_program(@program, arguments)
  options = exec.Start { output: :file(@output_path(@version), :append), error: :same_as_output }
  match exec.start(command, options) {
    :started(child) => Caller { version: @version, child }
    :not_runnable => fail error.other("{@program} isn't a program")
    :failed(reason) => fail error.other("can't run {@program}: {reason}")
  }
}

// No build can end between these two calls.
pub fn Bench.hold_builds(self) { io.save("{@folder}/hold", "", durable: false) }
pub fn Bench.release_builds(self) { io.remove("{@folder}/hold", durable: false) }

pub fn Bench.output_of(self, caller: Caller) -> Text { io.read_text(@output_path(caller.version)) }
pub fn Bench.journal(self) -> Text { io.read_text("{@folder}/journal") }

// A line for each build that succeeded, with its version and what it was told.
pub fn Bench.successes(self) -> Text { io.read_text("{@folder}/successes") }

pub fn Bench.published(self) -> Int {
  io.read_text("{@folder}/site").trim().to_int() else fail error.other("the site is half written")
}

fn Bench.output_path(self, version: Int) -> Path { "{@folder}/caller-{version}" }

// Does no harm if the launcher has exited.
pub fn Caller.kill(self) { _ = Exec.signal(@child, :kill, false) }

// Returns none if the launcher was killed.
pub fn Caller.exit_code(self) -> Int? {
  match tasks.limit_waits(patience, () => exec.wait_for_end(@child)) {
    :exited(code) => code
    :killed(9) => none
    :killed(signal) => fail error.other("a launcher died of signal {signal}")
    :timed_out => fail Violation.jammed
    :gone => panic("each caller is waited for once")
  }
}

// Kills the runners whose launchers are gone, and returns how many. Their builds keep going.
pub fn kill_stray_runners() -> Int {
  var count = 0
  for pid in strays() {
    if command_line(pid).contains("\0runner\0") and Exec.signal_adopted(pid, :kill) is :done {
      count += 1
    }
  }

  count
}

// Waits until nothing is left of a round but helpers, and at most one relay for each.
pub fn await_quiet() {
  // A process that changes parents during one look can be missed, so this looks twice.
  for _ in 0..2 {
    await(() => {
      commands = strays().map(pid => command_line(pid))
      helpers = commands.count(command => command == helper_command.bytes)
      relays = commands.count(command => command.contains("\0relay\0"))
      helpers + relays == commands.size and relays <= helpers
    })
  }

  reap_strays()
}

pub fn stop_strays() {
  as_cleanup(() => exec.stop_adopted(:kill, 0s))
  reap_strays()
}

fn reap_strays() {
  while Exec.reap() is :exited(_, _) | :killed(_, _) {}
}

pub fn await<E>(is_done: fn() -> Bool fails E) {
  deadline = Clock.monotonic() + patience
  while tasks.sleep(10ms) is :woke {
    if is_done() { return }
    if Clock.monotonic() > deadline { fail Violation.jammed }
  }

  fail NoAnswer {}
}

// The processes that this program has adopted, which all descend from its own launchers.
fn strays() -> List<Int> {
  match Exec.adopted() {
    :ok(pids) => pids
    :failed(reason) => fail error.other("can't list the stray processes: {reason}")
  }
}

// Empty if the process has exited.
fn command_line(pid: Int) -> List<u8> {
  io.read("/proc/{pid}/cmdline") catch e {
    if Process.is_alive(pid) { fail e }
    []
  }
}
