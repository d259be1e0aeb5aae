// Compares each build's list with a plain model, which shares no code with the ledger.
import server/scenarios { remove_file, wait, write_file }
import ./helpers { change, kill_runners, living, signal, status_lines, with_site }
import ./site { Project, Site, build_time }

with Site = Project.new()

type Page = a | b | c
type Pages = List<Page> where it.size <= 2
type Outcome = success | failure | killed | lost
type Step = ask(is_docs: Bool, pages: Pages, is_killed: Bool, is_patient: Bool) | end(Outcome)
type Steps = List<Step> where it.size <= 12

// The requests for one command that no successful build has covered yet. The running build covers
// the first `covered` of them.
type Debts { has_succeeded: Bool, requests: List<Pages> = [], covered: Size = 0 }

fn Debts.expected(self) -> Text {
  if not @has_succeeded or @requests.any(pages => pages.is_empty()) { return "everything" }
  Page.all.filter(page => @requests.any(pages => pages.has(page))).map(page => "{page}").join(" ")
}

// Returns false if no build is running.
fn end_build(outcome: Outcome) -> Bool {
  running = status_lines().filter(line => line.contains("is running"))
  expect running.size == living(:build).size
  pid = living(:build).first() else return false
  expect running[0].contains("as process {pid}:")
  match outcome {
    :success => {}
    :failure => write_file("broken", "")
    :killed => signal(pid, :kill)
    :lost => kill_runners()
  }

  Site.hold(false)
  wait(500ms)
  Site.hold(true)
  if outcome is :failure { remove_file("broken") }
  true
}

test "each build is told just what a plain model says that it's owed" (steps: Steps)
    with scenarios {
  set_time_limit(120s)
  with_site(() => {
    var model = [Debts { has_succeeded: true }, Debts { has_succeeded: false }], seen = 1
    Site.hold(true)
    for step in steps {
      match step {
        :ask(is_docs, pages, is_killed, is_patient) => {
          names = pages.map(page => "{page}").join(" ")

          // That delay outlasts the scene, so only another request's build can cover this one.
          delay = if is_patient { 60_000 } else { 0 }
          caller = change(names, if is_docs { "publish docs" } else { "publish" }, delay)
          expect scenarios.becomes_true(1s, () => caller.stderr() != "")
          if is_killed { caller.signal(:kill) }
          model[Int(is_docs)].requests.push(pages)
        }
        :end(outcome) => if end_build(outcome) and outcome is :success {
          edit debts = model[Int(Site.lists()[seen - 1].is_docs)]
          debts.requests.remove_range(0, debts.covered)
          debts.has_succeeded = true
        }
      }

      wait(build_time + 200ms)
      for build in Site.lists()[seen..] {
        edit debts = model[Int(build.is_docs)]
        expect build.names == debts.expected()
        debts.covered = debts.requests.size
      }

      seen = Site.lists().size
    }

    Site.hold(false)
    wait(3 * build_time)
  })
}
