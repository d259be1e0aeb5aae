// What all the processes on this machine can agree on: the time, which job a command is, and
// whether a build is alive.
import io
import tasks
import unix
import xxh
import ./identity
import ./processes
import ./record { Instant, Job, Run, Words }

pub fn now() -> Instant {
  nanos = Process.read_clock(:since_boot)
  Instant { boot: xxh.xxh64(io.read("/proc/sys/kernel/random/boot_id")), nanos }
}

pub fn pause(time: Duration) {
  if tasks.sleep(time) is not :woke { fail NoAnswer {} }
}

// The working folder counts by its identity, however the caller reached it.
pub fn job_of(command: Words) -> Job {
  here = identity.of(".") catch io.Error { reason: :denied, .. } { identity.of_unreadable(".") }

  // No argument can contain a zero byte, so different commands can't be joined into the same text.
  description = ([here] + command).join("\0")
  Int(xxh.xxh64(description) % u64(record.job_count))
}

// Whether the process of an unfinished run is alive.
pub fn is_still_going(run: Run) -> Bool {
  // A build counts as over only if the machine has rebooted, or the system says that its process is
  // gone or that another has its ID. An error never counts.
  claim if succeeds and not result and run.state is :running(process) {
    (last now returned present and present.boot != run.began.boot)
      or Machine.process(process.pid) returned :failed(:missing)
      or (last Machine.process(process.pid) returned :ok(info)
        and info.start_time is some(time)
        and time != process.start_time)
  }

  run.state is :running(process) and run.began.boot == now().boot and processes.is_running(process)
}
