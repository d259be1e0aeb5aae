import exec
import unix { FakeProcess }

with Process = FakeProcess.new()

fn name_of(path: Path) -> Text { exec.path_argument(path).trim_prefix("locks/") }

test "the files have the names that an older onebuild looks for" {
  Process.own_pid = 9
  request = Request { job: 1, arrived: Instant { boot: 2, nanos: 3 } }
  expect name_of(lock_file("locks", :build)) == "build.lock"
  expect name_of(lock_file("locks", :next)) == "next.lock"
  expect name_of(lock_draft("locks", :next)) == "next.lock-9.draft"
  expect name_of(log("locks", 4)) == "build-4.log"
  expect name_of(notice("locks", request)) == "request-1-2-3-9.names"
  expect name_of(ledger("locks")) == "owed.names"
  expect name_of(names_draft("locks")) == "request-9.draft"
  expect name_of(list("locks", 4)) == "build-4.changed"
  expect request_of("request-1-2-3-9.names") == request
}

test is_draft {
  "request-9.draft"       => true
  "build.lock-9.draft"    => true
  "next.lock-9.draft"     => true
  "build.lock"            => false
  "request-1-2-3-9.names" => false
  "request-form.draft"    => false
}
