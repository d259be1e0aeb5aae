import system { Disks, FakeDisk, FakeStdout }
import unix { FakeProcess }
import ./record { Instant }

with Fs, Disk, Disks, FileInfo, FileControl = FakeDisk.new()
with Process, ProcessControl = FakeProcess.new()
with Stdout, Console = FakeStdout.new()

type Step = print(Padding) | look
type Padding = Int where 0 <= it <= 10_000

test "each line that's in the log at a look is shown once, and whole" (steps: List<Step>) {
  locks = Locks.open(".")
  run = Run { number: 1, job: 0, began: Instant { boot: 0, nanos: 0 }, state: :lost }
  log = io.open_to_write(logs.create(locks, run.number))
  var display = Display.new(), unseen = "", expected = ""
  for at, step in steps {
    match step {
      :print(padding) => {
        line = "line {at}{".".repeat(padding)}\n"
        log.add(line)
        unseen.add(line)
      }
      :look => {
        display.follow(locks, run)
        expected.add(replace(edit unseen, ""))
        expect Stdout.out == expected.bytes
      }
    }
  }

  display.finish(locks, run, :exited(0))
  expect Stdout.out == (expected + unseen).bytes
}
