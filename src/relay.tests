import system { FakeStdout }
import unix { FakeMachine, FakeProcess, FakeStderr }

with Stdout, Console = FakeStdout.new(), Stderr = FakeStderr.new()
with Process = FakeProcess.new(), Machine = FakeMachine.new()

const source = BuildProcess { pid: 100, start_time: 5 }

fn begin_build() {
  Machine.processes[source.pid] = unix.ProcessInfo {
    name: "sh",
    parent: 1,
    memory: none,
    start_time: source.start_time,
  }
}

fn end_build() { Machine.processes.clear() }

test "the runner is told only once all that the build printed is in the log" (
  during: List<List<u8>>,
  last_words: List<List<u8>>,
  helper: List<List<u8>>,
) {
  // The build ends just after an empty read, with its last words still in the pipe.
  unread = last_words.filter(chunk => not chunk.is_empty())
  reads = during + [[]] + unread + [[]] + helper
  printed = (during + unread).flat_map(chunk => copy chunk)
  var at = 0
  begin_build()
  carry(source, _ => {
    if at == during.size { end_build() }
    if not Stderr.bytes.is_empty() { expect Stdout.out.starts_with(printed) }
    at += 1
    copy reads.get(at - 1)
  })

  expect Stderr.bytes.starts_with(all_copied)
  expect Stdout.out == reads.flat_map(chunk => copy chunk)
}

test "a helper that never lets the pipe empty doesn't keep the runner waiting" {
  carry(source, _ => if Stderr.bytes.is_empty() { List.filled(chunk_size, u8('y')) } else { none })
  expect Stdout.out.size == pipe_bound
}

test "a chunk that the log has no room for is reported, and the rest is still copied" {
  var unread: List<Text> = ["lost", "kept"]
  Stdout.write_unbuffered.answer_next(:failed(:full))
  carry(source, _ => if unread.is_empty() { none } else { unread.remove(0).into_bytes() })
  expect Stdout.out == "kept".bytes
  expect not Stderr.bytes.is_empty() and not Stderr.bytes.starts_with(all_copied)
}
