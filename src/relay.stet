// Carries a build's output from a pipe to its log. The build can't be given the log itself, which
// `> /dev/stderr` would open afresh and empty.
//
// The relay is a process of its own, so that it outlives a killed runner and stays for as long as a
// helper has the pipe. It has no lock and none of a caller's streams.
import error
import exec
import io
import net
import system
import tasks
import ./build
import ./record { BuildProcess }

const chunk_size = 1 << 16
const poll_interval = 10ms

// No pipe holds this much. Linux makes them 64 KB, and lets a user ask for 1 MB.
const pipe_bound = 16 << 20

// The runner's side. It keeps the pipe open too, so that a relay that's killed can be replaced
// before the build notices. `child` is none once the relay has exited.
pub type Relay { pipe: net.Conn, log: Path, source: BuildProcess, child: exec.ChildId? = none }

pub fn Relay.start(take pipe: net.Conn, log: Path, source: BuildProcess) -> Relay {
  var relay = Relay { pipe, log, source }
  relay.start_process()
  relay
}

// Its command line has neither the command nor this program's name, so `pkill -f` spares it.
fn Relay.start_process(edit self) {
  arguments: List<Text> = ["relay", "--pid={@source.pid}", "--start-time={@source.start_time}"]
  @child = build.start_self(arguments, :conn(@pipe.id()), :file(@log, :append), :pipe, "output")
}

pub fn Relay.keep_going(edit self) {
  if @child is some(child) and Exec.has_ended(child) { @replace_if_killed(child) }
}

// For a build whose process has ended. Returns once all that it printed is in the log.
pub fn Relay.catch_up(edit self) {
  while @child is some(child) {
    var word = List<u8>()
    if Net.read(errors_of(child), edit word, 1) is :ok(_) { return }
    @replace_if_killed(child)
  }
}

fn Relay.replace_if_killed(edit self, child: exec.ChildId) {
  Net.close(errors_of(child))
  if exec.wait_for_end(child) is :killed(_) { return @start_process() }
  @child = none
  Net.close(@pipe)
}

fn errors_of(child: exec.ChildId) -> net.ConnId {
  Exec.stream(child, :error) else panic("the error stream is a pipe")
}

// The relay's side. Its input is the pipe, and its output is the log.
pub fn serve(source: BuildProcess) {
  pipe = match Exec.standard_stream(:input) {
    :ok(stream) => stream
    :failed(reason) => fail error.other("can't read the build's output: {reason}")
  }

  carry(source, patience => read_pipe(pipe, patience))
}

// Waits up to `patience` for output. Returns no bytes only if the pipe is empty, and none once
// nobody can print any more.
fn read_pipe(pipe: net.ConnId, patience: Duration) -> List<u8>? {
  _ = tasks.limit_waits(patience, () => Net.wait_for_any([pipe], []))
  var chunk = List<u8>()
  chunk.reserve(chunk_size)
  if Net.read_some(pipe, edit chunk, chunk_size) is :ok(_) { chunk } else { none }
}

// `read` works as read_pipe does.
pub fn carry(source: BuildProcess, read: fn(Duration) -> List<u8>?) {
  while build.is_running(source) { add_to_log(read(poll_interval) else return) }

  // The rest of what the build printed is in the pipe now, but a helper may keep that from
  // emptying.
  var copied = 0
  while copied < pipe_bound {
    chunk = read(0s) else return
    if chunk.is_empty() { break }
    add_to_log(chunk)
    copied += chunk.size
  }

  io.print_error("caught up")
  while read(forever) is some(chunk) { add_to_log(chunk) }
}

// If the log has no room, the build still has to be able to print.
fn add_to_log(chunk: [u8]) {
  if not chunk.is_empty() {
    io.write_stdout(chunk) catch _ {}
  }
}
