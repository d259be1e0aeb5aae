// Judges a round by what the builds and the callers saw. It knows nothing of onebuild's record.

pub type Violation =
  | overlap(Text)
  | stale(saved: Int, built: Int)
  | wrong_result(saved: Int, code: Int)
  | too_many_builds(Int)
  | save_lost(saved: Int, published: Int)
  | not_told(saved: Int)
  | forgotten(saved: Int)
  | jammed

pub Violation is Shown {
  fn text(self) -> LogLine {
    match self {
      :overlap(line) => "two builds overlapped, at the journal's line {line}"
      :stale(saved, built) => "the caller for version {saved} was handed version {built}"
      :wrong_result(saved, code) =>
        "the caller for version {saved} got {code}, which isn't its build's result"
      :too_many_builds(count) => "one burst made {count} builds"
      :save_lost(saved, published) => "version {saved} was saved, but the site has {published}"
      :not_told(saved) => "the build for version {saved} wasn't told of all that changed in it"
      :forgotten(saved) => "no build that succeeded was told of all that changed in version {saved}"
      :jammed => "a request is stuck"
    }
  }
}

// Returns how many builds ran. Each has to end before the next begins.
pub fn count_builds(journal: Str) -> Int {
  var running: Str? = none, count = 0
  for line in journal.lines() {
    match line.words().list() {
      ["begin", pid, _] if running is none => (running, count) = (pid, count + 1)
      ["end", pid] if running == pid => running = none
      else => fail Violation.overlap(line)
    }
  }

  count
}

// The files that a save names. One is its own, and one is named again and again. Now and then a
// save names none.
pub fn pages_of(version: Int) -> List<Text> {
  if version % 40 == 0 { [] } else { ["page-{version}.md", "index.md"] }
}

// `told` is a build's list, or "everything".
fn is_enough(told: Str, saved: Int) -> Bool {
  pages = pages_of(saved)
  told == "everything" or (not pages.is_empty() and pages.all(page => told.words().has(page)))
}

// For a save whose launcher said anything, once a later build has succeeded.
pub fn check_remembered(saved: Int, successes: Str) {
  for line in successes.lines() {
    (version, some(told)) = line.cut(' ') else continue
    if version.to_int() is some(built) and built >= saved and is_enough(told, saved) { return }
  }

  fail Violation.forgotten(saved)
}

// Checks a caller that wasn't killed against the last build whose output it showed.
pub fn check_caller(saved: Int, code: Int, output: Str) {
  versions = output.lines().filter_map(line => line.strip_prefix("built ")?.to_int())
  built = versions.last() else fail Violation.wrong_result(saved, code)
  if built < saved { fail Violation.stale(saved, built) }
  if code != built % 3 { fail Violation.wrong_result(saved, code) }
  told = output.lines().filter_map(line => line.strip_prefix("told ")).last() else ""
  if not is_enough(told, saved) { fail Violation.not_told(saved) }
}

expect count_builds("begin 7 1\nend 7\nbegin 8 2\nend 8\n") == 2
expect count_builds("begin 7 1\nbegin 8 2\nend 7\nend 8\n") fails :overlap("begin 8 2")

test "a caller needs a fresh build, and that build's result" {
  check_caller(
    5,
    1,
    "built 5\nonebuild: the result of build 2 was lost\ntold everything\nbuilt 7\n",
  )
  expect check_caller(5, 1, "built 4\n") fails :stale(5, 4)
  expect check_caller(5, 0, "built 5\n") fails :wrong_result(5, 0)
  expect check_caller(5, 0, "") fails :wrong_result(5, 0)
}

test "a caller's build has to be told of all its pages, or be full" {
  check_caller(5, 2, "told index.md page-4.md page-5.md\nbuilt 5\n")
  expect check_caller(5, 2, "told index.md page-55.md\nbuilt 5\n") fails :not_told(5)
  expect check_caller(5, 2, "told page-5.md\nbuilt 5\n") fails :not_told(5)
  expect check_caller(40, 1, "told index.md page-40.md\nbuilt 40\n") fails :not_told(40)
}

test "so does a later build that succeeds" {
  check_remembered(5, "3 everything\n6 index.md page-5.md\n")
  expect check_remembered(5, "3 everything\n6 index.md page-6.md\n") fails :forgotten(5)
}
