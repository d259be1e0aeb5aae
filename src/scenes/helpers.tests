// What a scene can do to the simulated machine, and how it sees what came of that.
import exec
import io
import unix
import server/scenarios { HostProcess, main_host, run_command, start_command, wait }
import ../main { with_machine }
import ../place { Place }
import ../record { Delay }
import ./site { Role, Site }

// Saves a file and asks for a build, as an editor would.
pub fn save(arguments: Str = "run make") -> HostProcess {
  Site.save()
  caller = start_command(arguments)
  wait(50ms)
  caller
}

pub fn result_of(caller: HostProcess) -> Int? { caller.wait_for_exit(1m) }

// Asks for a build, and names each of these words as changed.
pub fn change(names: Str, command: Str = "publish", delay: Delay = 0) -> HostProcess {
  option = if delay > 0 { "--delay {delay} " } else { "" }
  save("run {option}{names.words().map(name => "--changed {name} ").join("")}{command}")
}

// What the build that covered this caller was told.
pub fn told_to(caller: HostProcess) -> Text {
  expect result_of(caller) is 0 | 1
  caller.stdout()
}

// The first build of a command is always full, so these scenes begin after it.
pub fn with_site(scene: fn()) {
  with_machine(() => {
    expect told_to(change("first")) == "everything"
    scene()
  })
}

// The lines that status prints, without their times.
pub fn status_lines() -> List<Text> {
  run_command("status").stdout
    .lines()
    .map(line => line.words().filter(word => not word.ends_with("Z")).join(" "))
}

// The first runner, build or relay to have started is number 1.
pub fn pid_of(role: Role, number: Int) -> Int { Site.pids_of(role)[number - 1] }

pub fn living(role: Role) -> List<Int> {
  main_host().run_function(() => Site.pids_of(role).filter(pid => Process.is_alive(pid)))
}

pub fn signal(pid: Int, kind: unix.SignalKind) {
  expect main_host().run_function(() => Process.is_alive(pid))
  scenarios.process_with_pid(pid).signal(kind)
}

pub fn kill_runners() {
  for pid in living(:runner) { signal(pid, :kill) }
}

// Only for code that runs on the simulated machine.
pub fn state_folder() -> Path { Place.choose(none).folder }

pub fn state_file(name: Str) -> Text {
  main_host().run_function(() => exec.path_argument("{state_folder()}/{name}"))
}

// Empties the working folder, and returns the names that were in it.
pub fn clean_project() -> List<Text> {
  main_host().run_function(() => {
    names = io.list_names(".")
    for name in names { io.remove_tree("./{name}") }
    names
  })
}
