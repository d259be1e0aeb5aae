// The pretend project of the scenes in this folder, and the commands that build it.
import io
import tasks
import ../build

pub const build_time = 1s

// The user's sources, and what the builds have done with them.
pub shared port Site = Project {
  save,
  begin,
  end,
  builds,
  has_overlapped,
  hold,
  is_held,
  tell,
  lists,
  add_child,
  pids_of,
}

pub type Project {
  version: u8 = 0,
  built: List<u8> = [],
  overlapped: Bool = false,
  held: Bool = false,
  told: List<Told> = [],
  children: List<(Role, Int)> = [],
}

// What onebuild has started a copy of itself to be. One that starts at the gate becomes a build.
pub type Role = runner | build | relay

// What a build of `publish` found in its list when it began.
pub data Told { is_docs: Bool, names: Text }

fn Project.save(edit self) { @version += 1 }

// Returns how many builds have begun, and the version that this one builds.
fn Project.begin(edit self) -> (Int, u8) {
  @built.push(@version)
  (@built.size, @version)
}

fn Project.end(edit self, count_at_start: Int) {
  if @built.size != count_at_start { @overlapped = true }
}

// The version that each build began with.
fn Project.builds(self) -> List<u8> { @built }
fn Project.has_overlapped(self) -> Bool { @overlapped }

// No build ends while they're held.
fn Project.hold(edit self, held: Bool) { @held = held }
fn Project.is_held(self) -> Bool { @held }

fn Project.tell(edit self, take told: Told) { @told.push(told) }
fn Project.lists(self) -> List<Told> { @told }

fn Project.add_child(edit self, role: Role, pid: Int) { @children.push((role, pid)) }

// All that have had this role, in the order that they started.
fn Project.pids_of(self, role: Role) -> List<Int> {
  @children.filter(child => child.0 == role).map(child => child.1)
}

pub fn Project.new() -> Project { Project {} }

// A simulated process can't turn into another program, so this plays the command after the gate.
// It exits with the version that it built, which tells a test whose result a caller got. The
// command `instant` takes no time, and `nothing` doesn't touch the site.
pub fn build_main() -> u8 {
  // Linux ends a child's input when its parent is killed. The simulation leaves it open, so a time
  // limit stands in for that. test/gate.sh has the real thing.
  is_released = tasks.limit_waits(20s, () => build.is_released() catch _ { false })
  if not is_released { return build.own_failure }
  if Env.args().any(word => word == "publish") { return publish() }
  if Env.args().any(word => word == "nothing") { return 0 }
  (count, version) = Site.begin()
  print("building version {version}\n")
  if not Env.args().any(word => word == "instant") { _ = tasks.sleep(build_time) }
  while Site.is_held() { _ = tasks.sleep(100ms) }
  print("done\n")
  Site.end(count)
  version
}

// The command `publish` prints the names in its list as that stands at the end, or else
// "everything". It succeeds unless there's a file called broken.
fn publish() -> u8 {
  (count, _) = Site.begin()
  {
    Site.tell(Told { is_docs: Env.args().any(word => word == "docs"), names: told() })
    _ = tasks.sleep(build_time)
    while Site.is_held() { _ = tasks.sleep(100ms) }
    Site.end(count)
    print(told())
    if io.exists("broken") { u8(1) } else { 0 }
  } catch _ {
    1
  }
}

fn told() -> Text {
  list = Env.get("ONEBUILD_CHANGED") else return "everything"
  io.read_text("{list}").lines().join(" ")
}

// Like most commands, the build carries on if its output is lost.
fn print(text: Str) {
  io.write_stdout(text) catch _ {}
}
