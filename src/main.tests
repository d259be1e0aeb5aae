// These tests run real launchers and runners on a simulated machine. Only the command is pretend.
import tasks
import server/scenarios { HostProcess, run_command, start_command, wait }

const build_time = 1s

// The user's sources, and what the builds have done with them.
shared port Site = Project { save, begin, end, builds, has_overlapped }

type Project { version: u8 = 0, built: List<u8> = [], running: Int = 0, overlapped: Bool = false }

fn Project.save(edit self) { @version += 1 }

fn Project.begin(edit self) -> u8 {
  if @running > 0 { @overlapped = true }
  @running += 1
  @built.push(@version)
  @version
}

fn Project.end(edit self) { @running -= 1 }

// The version that each build began with.
fn Project.builds(self) -> List<u8> { @built }
fn Project.has_overlapped(self) -> Bool { @overlapped }

with Site = Project {}

// A simulated process can't turn into another program, so this plays the command after the gate.
// It exits with the version that it built, which tells a test whose result a caller got.
fn child_main() -> u8 {
  if Env.args()[0] != "gate" { return main() }
  is_released = build.is_released() catch _ { false }
  if not is_released { return build.own_failure }
  version = Site.begin()
  _ = tasks.sleep(build_time)
  Site.end()
  version
}

fn with_machine(scene: fn()) {
  files: [(Str, [u8])] = [("/proc/sys/kernel/random/boot_id", "first boot")]
  scenarios.run(main, autostart: false, files: files, other_programs: _ => child_main(), () => {
    scene()
    expect not Site.has_overlapped()
  })
}

// Saves a file and asks for a build, as an editor would.
fn save(arguments: Str = "run make") -> HostProcess {
  Site.save()
  caller = start_command(arguments)
  wait(50ms)
  caller
}

fn result_of(caller: HostProcess) -> Int? { caller.wait_for_exit(1m) }

test "each request that comes alone gets a build of its own" with scenarios {
  with_machine(() => {
    expect result_of(save()) == 1
    expect result_of(save()) == 2
    expect Site.builds() == [1, 2]
  })
}

test "twelve saves make one build and one follow-up" with scenarios {
  with_machine(() => {
    callers = List.filled_by(12, _ => save())
    expect result_of(callers[0]) == 1
    for caller in callers[1..] { expect result_of(caller) == 12 }
    wait(5s)
    expect Site.builds() == [1, 12]
  })
}

test "a request during the follow-up gets another" with scenarios {
  with_machine(() => {
    _ = save()
    second = save()
    wait(build_time)
    third = save()
    expect result_of(second) == 2 and result_of(third) == 3
    expect Site.builds() == [1, 2, 3]
  })
}

test "different commands take turns, and don't share a result" with scenarios {
  with_machine(() => {
    callers = [save(), save(), save("run make docs"), save("run make docs"), save()]
    expect callers.map(caller => result_of(caller)) == [1, 5, 5, 5, 5]
    expect Site.builds() == [1, 5, 5]
  })
}

test "a killed launcher's build goes on, and a killed waiter's save is still built" with scenarios {
  with_machine(() => {
    for _ in 0..2 { save().signal(:kill) }
    wait(5s)
    expect Site.builds() == [1, 2]
    expect result_of(save()) == 3
  })
}

test "a command is needed" with scenarios {
  with_machine(() => {
    expect run_command("run").exit_code == 2
    expect run_command("--help").stdout.contains("usage")
  })
}
