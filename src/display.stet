// What a caller sees: the output of the build that covers its request on standard output, and a few
// lines about the wait on standard error. Trouble with the output never changes the result.
import io
import system
import ./locks { Locks }
import ./logs
import ./record { Delay, Ending, Run }

const chunk_size = 1 << 16

pub type Display {
  has_mentioned_delay: Bool = false,
  has_mentioned_wait: Bool = false,
  followed: Run? = none,  // the build whose output is being shown
  log: io.File? = none,   // none if that build's output can't be shown
  copied: Size = 0,
}

pub fn Display.new() -> Display { Display {} }

// Says once that the request has a delay to sit out, unless it has had a build from the start.
pub fn Display.wait_out(edit self, delay: Delay) {
  if delay == 0 or @has_mentioned_delay or @followed is not none { return }
  @has_mentioned_delay = true
  Log.line("onebuild: waiting {delay} ms for more requests")
}

// Says once that the request has to wait for a build that doesn't cover it.
pub fn Display.wait_behind(edit self, number: Int) {
  if @has_mentioned_wait or @followed is not none { return }
  @has_mentioned_wait = true
  Log.line("onebuild: waiting for build {number} to end")
}

// Shows whatever this build has printed since the last call.
pub fn Display.follow(edit self, locks: Locks, run: Run) {
  // Numbers start again after a damaged record, so a build is known by when it began.
  if @followed?.began != run.began { @switch_to(locks, run) }
  @show_new_output()
}

pub fn Display.finish(edit self, locks: Locks, run: Run, ending: Ending) {
  @follow(locks, run)
  if not run.is_log_whole {
    Log.line("onebuild: some of the build's output may be missing")
  }

  Log.line("onebuild: build {run.number} {ending}")
}

fn Display.switch_to(edit self, locks: Locks, run: Run) {
  @show_new_output()
  if @followed is some(earlier) {
    Log.line("onebuild: the result of build {earlier.number} was lost")
  }

  Log.line("onebuild: build {run.number} covers this request")
  (@followed, @copied) = (run, 0)
  @log = logs.open(locks, run.number) catch e {
    @give_up_output(e)
    return
  }
}

fn Display.show_new_output(edit self) {
  @copy_new_output() catch e { @give_up_output(e) }
}

// Stops at the size that the log has now, so a helper that keeps printing can't keep a caller here.
fn Display.copy_new_output(edit self) {
  log = @log else return
  size = log.size()
  while @copied < size {
    chunk = log.read_exact(@copied, min(size - @copied, chunk_size)) else return
    io.write_stdout(chunk)
    @copied += chunk.size
  }
}

fn Display.give_up_output(edit self, cause: io.Error) {
  @log = none
  if cause.reason is not :closed { Log.line("onebuild: can't show the build's output: {cause}") }
}
