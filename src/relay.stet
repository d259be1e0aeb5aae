// Carries a build's output from a pipe to its log. The build can't be given the log itself, which
// `> /dev/stderr` would open afresh and empty.
//
// The relay is a process of its own, so that it outlives a killed runner and stays for as long as a
// helper has the pipe. It has no lock and none of a caller's streams.
import error
import exec
import io
import net
import system
import tasks
import ./processes
import ./record { BuildProcess }

const chunk_size = 1 << 16
const poll_interval = 10ms

// What the relay reports to the runner if all went well.
const all_copied = "all copied"

// No pipe holds this much. Linux makes them 64 KB, and lets a user ask for 1 MB.
const pipe_bound = 16 << 20

// The runner's side. It keeps the pipe open too, so that a relay that's killed can be replaced
// before the build notices. `child` is none once the relay has reported or exited.
pub type Relay {
  pipe: net.Conn,
  log: Path,
  source: BuildProcess,
  child: exec.ChildId? = none,
  is_log_whole: Bool = true,
}

pub fn Relay.start(take pipe: net.Conn, log: Path, source: BuildProcess) -> Relay {
  var relay = Relay { pipe, log, source }
  relay.start_process()
  relay
}

// Its command line has neither the command nor this program's name, so `pkill -f` spares it.
fn Relay.start_process(edit self) {
  arguments: List<Text> = ["relay", "--pid={@source.pid}", "--start-time={@source.start_time}"]
  @child = processes.start_self(arguments, :conn(@pipe.id()), :file(@log, :append), :pipe, "output")
}

pub fn Relay.keep_going(edit self) {
  if @child is some(child) and Exec.has_ended(child) { @await_report(child) }
}

// For a build whose process has ended. Waits until the relay has copied all that it printed, and
// returns false if some of that may not have reached the log.
pub fn Relay.catch_up(edit self) -> Bool {
  while @child is some(child) { @await_report(child) }
  @is_log_whole
}

// Starts another relay if this one is killed before it reports.
fn Relay.await_report(edit self, child: exec.ChildId) {
  errors = Exec.stream(child, :error) else panic("the error stream is a pipe")
  var report = List<u8>()
  _ = Net.read(errors, edit report, 4096)
  Net.close(errors)
  if not report.starts_with(all_copied) { @is_log_whole = false }
  if report.is_empty() and exec.wait_for_end(child) is :killed(_) { return @start_process() }
  @child = none
  Net.close(@pipe)
}

// The relay's side. Its input is the pipe, and its output is the log.
pub fn serve(source: BuildProcess) {
  pipe = match Exec.standard_stream(:input) {
    :ok(stream) => stream
    :failed(reason) => fail error.other("can't read the build's output: {reason}")
  }

  carry(source, patience => read_pipe(pipe, patience))
}

// Waits up to `patience` for output. Returns no bytes only if the pipe is empty, and none once
// nobody can print any more.
fn read_pipe(pipe: net.ConnId, patience: Duration) -> List<u8>? {
  _ = tasks.limit_waits(patience, () => Net.wait_for_any([pipe], []))
  var chunk = List<u8>()
  chunk.reserve(chunk_size)
  if Net.read_some(pipe, edit chunk, chunk_size) is :ok(_) { chunk } else { none }
}

// `read` works as read_pipe does.
pub fn carry(source: BuildProcess, read: fn(Duration) -> List<u8>?) {
  var is_log_whole = true, copied_since_end = 0
  loop {
    // Once the build has ended, the rest of what it printed is in the pipe.
    has_ended = not processes.is_running(source)
    chunk = read(if has_ended { 0s } else { poll_interval }) else break
    if not add_to_log(chunk) { is_log_whole = false }
    if has_ended {
      // A helper may keep the pipe from ever being empty.
      copied_since_end += chunk.size
      if chunk.is_empty() or copied_since_end >= pipe_bound { break }
    }
  }

  io.print_error(if is_log_whole { all_copied } else { "some was lost" })
  while read(forever) is some(chunk) { _ = add_to_log(chunk) }
}

// Returns false if the log has no room. The build still has to be able to print.
fn add_to_log(chunk: [u8]) -> Bool {
  if not chunk.is_empty() {
    io.write_stdout(chunk) catch _ { return false }
  }

  true
}
