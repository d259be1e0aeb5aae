// The simulated machine that the scenes in scenes/ play on. It runs real launchers and runners, and
// only the command is pretend.
import exec
import file_details
import io
import sim
import tasks
import unix
import server/scenarios {
  current_failure, main_host, read_file, remove_file, run_command, start_command, wait, write_file,
}
import ./locks { Locks }
import ./record { Record }
import ./scenes/helpers {
  change, clean_project, kill_runners, living, pid_of, result_of, save, signal, state_file,
  state_folder, status_lines, told_to, with_site,
}
import ./scenes/site { Project, Role, Site, build_time }

with Site = Project.new()

pub fn with_machine(scene: fn()) {
  files: [(Str, [u8])] = [("/proc/sys/kernel/random/boot_id", "first boot")]
  scenarios.run(main, autostart: false, files: files, other_programs: _ => child_main(), () => {
    scene()
    wait(2 * build_time)
    expect not Site.has_overlapped()
  })
}

fn child_main() -> u8 {
  role: Role = if Env.args()[0] == "gate" {
    :build
  } else if Env.args()[0] == "relay" {
    :relay
  } else {
    :runner
  }

  Site.add_child(role, Process.pid())
  match role {
    :runner => main()
    :build => site.build_main()
    :relay => relay_main()
  }
}

// A simulated process can read its input only through Stdin, so this stands in for relay.read_pipe.
fn relay_main() -> u8 {
  options = cli.read<Options>("onebuild") catch e { return cli.report(e) }
  :relay(source) = options.action else panic("it's a relay")
  process = BuildProcess { pid: source.pid, start_time: source.start_time }
  relay.carry(process, patience => {
    match tasks.limit_waits(max(patience, 1ms), () => Stdin.read(4096)) {
      :ok(chunk) => chunk
      :timed_out | :canceled => []
      else => none
    }
  }) catch _ {
    return build.own_failure
  }

  0
}

test "each request that comes alone gets a build of its own" with scenarios {
  with_machine(() => {
    expect result_of(save()) == 1
    expect result_of(save()) == 2
    expect Site.builds() == [1, 2]
  })
}

test "twelve saves make one build and one follow-up" with scenarios {
  with_machine(() => {
    callers = List.filled_by(12, _ => save())
    expect result_of(callers[0]) == 1
    for caller in callers[1..] { expect result_of(caller) == 12 }
    wait(5s)
    expect Site.builds() == [1, 12]
  })
}

test "each caller sees its own build's output as it comes" with scenarios {
  with_machine(() => {
    callers = [save(), save(), save()]
    expect callers.map(caller => caller.stdout()) == ["building version 1\n", "", ""]
    wait(3 * build_time)
    expect callers[0].stdout() == "building version 1\ndone\n"
    for caller in callers[1..] {
      expect caller.stdout() == "building version 3\ndone\n"
      expect caller.stderr().lines() == [
        "onebuild: waiting for build 1 to end",
        "onebuild: build 2 covers this request",
        "onebuild: build 2 failed with exit code 3",
      ]
    }
  })
}

test "a caller whose output is closed still gets its result" with scenarios {
  with_machine(() => {
    caller = save()
    caller.close_output()
    expect result_of(caller) == 1
  })
}

test "only the runs in the record keep their logs" with scenarios {
  with_machine(() => {
    for _ in 0..18 { _ = result_of(save()) }
    for number in 1..=18 {
      expect (read_file(state_file("build-{number}.log")) is not none) == (number > 2)
    }
  })
}

test "a request during the follow-up gets another" with scenarios {
  with_machine(() => {
    _ = save()
    second = save()
    wait(build_time)
    third = save()
    expect result_of(second) == 2 and result_of(third) == 3
    expect Site.builds() == [1, 2, 3]
  })
}

test "different commands take turns, and don't share a result" with scenarios {
  with_machine(() => {
    callers = [save(), save(), save("run make docs"), save("run make docs"), save()]
    expect callers.map(caller => result_of(caller)) == [1, 5, 5, 5, 5]
    expect Site.builds() == [1, 5, 5]
  })
}

test "forty commands at once are each built once, and each caller sees its own" with scenarios {
  with_machine(() => {
    // The first build is held up until they're all in the queue.
    _ = save()
    signal(pid_of(:build, 1), :stop)
    callers = List.filled_by(40, at => save("run instant {at}"))
    signal(pid_of(:build, 1), :cont)
    for caller in callers {
      expect result_of(caller) == 41
      expect caller.stdout() == "building version 41\ndone\n"
    }

    wait(build_time)
    expect Site.builds().size == 41
  })
}

// Which of the builds still have a log.
fn logs() -> List<Int> {
  List
    .filled_by(Site.builds().size, at => at + 1)
    .filter(number => read_file(state_file("build-{number}.log")) is not none)
}

test "a suspended caller's run is kept until it's gone, and no others are" with scenarios {
  with_machine(() => {
    expect result_of(save()) == 1
    suspended = save()
    suspended.signal(:stop)
    for version in 3..=20 { expect result_of(save()) == version }
    expect logs() == [2] + List.filled_by(16, at => at + 5)

    if each(true, false) {
      suspended.signal(:cont)
      expect result_of(suspended) == 2
      expect suspended.stdout() == "building version 2\ndone\n"
    } else {
      suspended.signal(:kill)
    }

    expect result_of(save()) == 21
    expect logs() == List.filled_by(16, at => at + 6)
  })
}

test "a runner that's slow to look doesn't build a second time" with scenarios {
  with_machine(() => {
    for _ in 0..3 { save().signal(:kill) }
    signal(pid_of(:runner, 3), :stop)
    wait(2 * build_time)
    for at in 0..17 { _ = result_of(save("run instant {at}")) }
    signal(pid_of(:runner, 3), :cont)
    wait(build_time)
    expect Site.builds().size == 19
  })
}

// Leaves one build in the record, from a boot that had lasted longer than this one will.
fn build_and_reboot() {
  expect result_of(save()) == 1
  main_host().run_function(() => {
    files = Locks.open(state_folder())
    var run = copy files.look().record.runs[0], forged = Record.new()
    run.began.nanos = Int.max_value()
    forged.begin(run)
    files.save(forged)
  })

  write_file("/proc/sys/kernel/random/boot_id", "second boot")
}

test "a result from before a reboot is never handed out, though the clock has gone back"
    with scenarios {
  with_machine(() => {
    build_and_reboot()
    expect result_of(save()) == 2
  })
}

test "a change of the date neither makes a result stale nor costs a build" with scenarios {
  with_machine(() => {
    callers = [save(), save()]
    scenarios.move_clock(each(-1h, 1h))
    third = save()
    expect callers.map(caller => result_of(caller)) == [1, 3] and result_of(third) == 3
    expect Site.builds() == [1, 3]
  })
}

test "runs from an earlier boot aren't kept for this one's callers" with scenarios {
  with_machine(() => {
    build_and_reboot()
    for _ in 0..16 { _ = result_of(save()) }
    expect logs() == List.filled_by(16, at => at + 2)
  })
}

test "a killed launcher's build goes on, and a killed waiter's save is still built" with scenarios {
  with_machine(() => {
    for _ in 0..2 { save().signal(:kill) }
    wait(5s)
    expect Site.builds() == [1, 2]
    expect result_of(save()) == 3
  })
}

test "a build that outlives its runner is waited for, and its caller gets another" with scenarios {
  with_machine(() => {
    first = save()
    signal(pid_of(:runner, 1), :kill)
    second = save()
    expect result_of(first) == 2 and result_of(second) == 2
    expect first.stderr().contains("the result of build 1 was lost")
    expect Site.builds() == [1, 2]
  })
}

test "a caller is shown all of a lost build's output before the next one's" with scenarios {
  with_machine(() => {
    caller = save()
    caller.signal(:stop)
    signal(pid_of(:runner, 1), :kill)
    expect result_of(save()) == 2
    caller.signal(:cont)
    expect result_of(caller) == 2
    expect caller.stdout() == "building version 1\ndone\nbuilding version 2\ndone\n"
  })
}

test "a relay that's killed is replaced" with scenarios {
  with_machine(() => {
    caller = save()
    signal(pid_of(:relay, 1), :kill)
    expect result_of(caller) == 1
    expect caller.stderr().contains("output may be missing")
    expect caller.stdout() == "building version 1\ndone\n"
  })
}

test "a runner that's killed in the queue is replaced" with scenarios {
  with_machine(() => {
    callers = [save(), save(), save()]
    signal(pid_of(:runner, 2), :kill)
    expect callers.map(caller => result_of(caller)) == [1, 3, 3]
    expect Site.builds() == [1, 3]
  })
}

test "a killed waiter's save is built even if the runner ahead of it dies" with scenarios {
  with_machine(() => {
    for _ in 0..3 { save().signal(:kill) }
    signal(pid_of(:runner, 2), :kill)
    wait(5s)
    expect Site.builds() == [1, 3]
  })
}

test "a process from another boot, or with a reused ID, isn't waited for" with scenarios {
  with_machine(() => {
    first = save()
    first.signal(:kill)
    signal(pid_of(:runner, 1), :kill)
    main_host().run_function(() => {
      files = Locks.open(state_folder())
      var forged = Record.new()
      var run = copy (files.look().record.unfinished() else panic("a build is going"))
      :running(process) = run.state else panic("it's unfinished")
      if each(true, false) {
        run.began.boot ^= 1
      } else {
        run.state = :running(BuildProcess { ..process, start_time: process.start_time + 1 })
      }

      forged.begin(run)
      files.save(forged)
    })

    // The first build now stands for an unrelated process.
    _ = save()
    expect Site.builds() == [1, 2]
    signal(pid_of(:build, 1), :kill)
  })
}

test "a damaged record is replaced" with scenarios {
  with_machine(() => {
    expect result_of(save()) == 1
    write_file(state_file("build.lock"), "what a power cut left")
    expect result_of(save()) == 2 and result_of(save()) == 3
  })
}

test "a write that stalls halfway doesn't make an answered request build again" with scenarios {
  with_machine(() => {
    caller = save()
    caller.signal(:stop)
    wait(2 * build_time)
    main_host().run_function(() => {
      writer = Locks.open(state_folder())
      expect writer.try_take_build()
      whole = writer.load() else panic("the record is whole")
      io.open_to_write("{state_folder()}/build.lock").write_at(9, "???")
      caller.signal(:cont)
      wait(200ms)
      writer.save(whole)
    })

    expect result_of(caller) == 1
    wait(build_time)
    expect Site.builds() == [1]
  })
}

test "whenever the project is cleaned, nothing of onebuild's is in it, and no save is lost"
    with scenarios {
  with_machine(() => {
    _ = clean_project()  // The simulation begins with a folder in it.
    first = save()
    queued = save()
    wait(each(0s, build_time, 2 * build_time))
    removed = clean_project()
    last = save()
    expect result_of(first) == 1 and result_of(queued) is 2 | 3 and result_of(last) == 3
    expect removed == [] and clean_project() == []
  })
}

test "a queued runner builds nothing under a lock that was removed" with scenarios {
  with_machine(() => {
    first = save()
    second = save()

    // With the first runner dead, the second has the build lock already, and waits for the build.
    if each(false, true) {
      first.signal(:kill)
      signal(pid_of(:runner, 1), :kill)
      wait(50ms)
    }

    remove_file(state_file(each("build.lock", "next.lock")))
    if each(false, true) {
      main_host().run_function(() => { _ = Locks.open(state_folder()) })
    }

    expect result_of(second) == 125
    expect Site.builds() == [1]
    expect result_of(save()) == 3
  })
}

test "a suspended caller isn't shown a newcomer's output once the folder is removed"
    with scenarios {
  with_machine(() => {
    _ = save()
    suspended = save()
    suspended.signal(:stop)
    wait(3 * build_time)
    main_host().run_function(() => io.remove_tree(state_folder()))
    for _ in 0..2 { _ = result_of(save("run make docs")) }
    suspended.signal(:cont)
    expect result_of(suspended) == 2
    expect suspended.stdout() == ""
    expect suspended.stderr().contains("can't show the build's output")
  })
}

// Copies the folder locks to spare, as cp -r does, or as cp -rl does.
fn copy_locks(is_linked: Bool) {
  main_host().run_function(() => {
    io.make_folders("spare")
    for name in io.list_names("locks") {
      if is_linked {
        file_details.make_hard_link("locks/{name}", "spare/{name}")
      } else {
        io.copy_file("locks/{name}", "spare/{name}")
      }
    }
  })
}

test "whenever the locks are copied, the two folders have nothing to do with each other"
    with scenarios {
  with_machine(() => {
    callers = [save("--dir locks run make"), save("--dir locks run make")]
    wait(500ms * each(0..5))
    copy_locks(is_linked: each(false, true))
    Site.hold(true)
    before = scenarios.read_file_bytes("locks/build.lock")
    expect run_command("--dir spare status").stdout == "no builds yet\n"
    expect start_command("--dir spare run nothing").wait_for_exit(100ms) == 0
    expect scenarios.read_file_bytes("locks/build.lock") == before
    Site.hold(false)
    expect callers.map(caller => result_of(caller)) == [1, 2]
  })
}

test "callers that start together in a linked copy all get the same new locks" with scenarios {
  with_machine(() => {
    expect result_of(save("--dir locks run make")) == 1
    copy_locks(is_linked: true)
    simulate(only: [], () => {
      callers = List.filled_by(3, at => start_command("--dir spare run make {at}"))
      for caller in callers { expect result_of(caller) == 1 }
    })

    expect run_command("--dir spare status").stdout.lines().size == 3
    expect run_command("--dir locks status").stdout.lines().size == 1
  })
}

test "whichever process dies, a shared folder has no file that would lock anyone out"
    with scenarios {
  with_machine(() => {
    main_host().run_function(() => {
      io.make_folders("locks")
      file_details.chmod("locks", 0o777)
    })

    simulate(only: [:process_crash], () => {
      expect result_of(save("--dir locks run make")) is 1 | 137
    })

    main_host().run_function(() => {
      for name in io.list_names("locks") {
        expect file_details.metadata("locks/{name}", false)?.mode == 0o666
      }
    })
  })
}

type Reset = remove_folder | remove_record | damage_record

test "however the numbering starts again, a caller's output goes with its result" with scenarios {
  with_machine(() => {
    is_queued = each(false, true)
    if is_queued { _ = save() }
    suspended = save()
    suspended.signal(:stop)
    wait(3 * build_time)
    reset = each(Reset.all)
    main_host().run_function(() => match reset {
      :remove_folder => io.remove_tree(state_folder())
      :remove_record => io.remove("{state_folder()}/build.lock")
      :damage_record => io.open_to_write("{state_folder()}/build.lock").write_at(9, "???")
    })

    command = each("run make", "run make docs")
    for _ in 0..each(0..3) { _ = result_of(save(command)) }
    Site.save()
    suspended.signal(:cont)
    version = result_of(suspended) else panic("the caller is stuck")
    if is_queued and reset is not :damage_record and suspended.stdout() == "" {
      expect suspended.stderr().contains("can't show the build's output")
    } else {
      expect suspended.stdout().ends_with("building version {version}\ndone\n")
    }
  })
}

test "a launcher whose locks were removed doesn't replace its runner" with scenarios {
  with_machine(() => {
    callers = [save(), save()]
    remove_file(state_file("build.lock"))
    signal(pid_of(:runner, 2), :kill)
    expect callers.map(caller => result_of(caller)) == [1, 125]
    expect Site.builds() == [1]
  })
}

test "whichever process dies, builds don't overlap and no result is stale" with scenarios {
  with_machine(() => {
    simulate(only: [:process_crash], () => {
      for at, caller in [save(), save(), save()] {
        code = result_of(caller) else panic("a caller is stuck")

        // 137 is for a launcher that was killed, or whose build was.
        expect at + 1 <= code <= 3 or (code == 137 and current_failure() is not none)
      }
    })

    expect result_of(save()) == 4
  })
}

test "whatever fails, a caller gets a fresh result or an error, and the next is served"
    with scenarios {
  with_machine(() => {
    expect result_of(save()) == 1

    // :slow has a build that hangs for ever. That looks like a long one, so callers rightly wait.
    simulate(except: [:slow], () => {
      for at, caller in [save(), save()] {
        code = result_of(caller) else panic("a caller is stuck")

        // The others are for an error such as a full disk, for SIGKILL and for SIGTERM.
        expect at + 2 <= code <= 3 or (code is 125 | 137 | 143 and Sim.has_faults())
      }
    })

    expect result_of(save()) == 4
  })
}

test "a burst whose launchers start together makes two builds at most" with scenarios {
  with_machine(() => {
    Site.save()
    simulate(only: [], () => {
      // A launcher can stall for longer than a build takes, before it has filed its request.
      Site.hold(true)
      callers = List.filled_by(5, _ => start_command("run make"))
      expect scenarios.becomes_true(1m, () => callers.all(caller => caller.stderr() != ""))
      Site.hold(false)
      for caller in callers { expect result_of(caller) == 1 }
    })

    wait(5s)
    expect Site.builds().size <= 2
  })
}

test "a build's process that's killed before it's recorded is replaced" with scenarios {
  with_machine(() => simulate(only: [:process_crash], replay: "crash(Stdin.read, 1)", () => {
    expect result_of(save()) == 1
  }))
}

test "saves within the first one's delay cost one build, and don't make it longer" with scenarios {
  with_machine(() => {
    callers = List.filled_by(12, _ => save("run --delay 1000 make"))
    wait(400ms)
    expect Site.builds() == []
    wait(100ms)
    expect Site.builds() == [12]
    for caller in callers { expect result_of(caller) == 12 }
    wait(5s)
    expect Site.builds() == [12]
  })
}

test "a request that's due sooner builds for one in its delay, which waits no more" with scenarios {
  with_machine(() => {
    patient = save("run --delay 60000 make")
    expect result_of(save(each("run make", "run --delay 200 make"))) == 2
    expect patient.wait_for_exit(100ms) == 2
    expect patient.stdout() == "building version 2\ndone\n"
    expect living(:runner) == []
    wait(1m)
    expect Site.builds() == [2]
  })
}

test "another command neither waits for a delay nor ends it" with scenarios {
  with_machine(() => {
    patient = save("run --delay 3000 make")
    expect save("run make docs").wait_for_exit(build_time + 100ms) == 2
    Site.save()
    expect result_of(patient) == 3
    expect Site.builds() == [2, 3]
  })
}

test "time behind a running build counts towards a delay" with scenarios {
  with_machine(() => {
    _ = save()
    (delay, begins_after) = each((500, build_time), (1500, 1500ms))
    _ = save("run --delay {delay} make")
    wait(begins_after - 100ms)
    expect Site.builds() == [1]
    wait(200ms)
    expect Site.builds() == [1, 2]
  })
}

type Mishap = launcher_killed | runner_killed | build_lost | clock_ahead | clock_back

test "no mishap makes a delay shorter or longer" with scenarios {
  with_machine(() => {
    caller = save("run --delay 5000 make")
    wait(1s)
    mishap = each(Mishap.all)
    if mishap is :build_lost { save().signal(:kill) } else { wait(50ms) }
    wait(100ms)
    match mishap {
      :launcher_killed => caller.signal(:kill)
      :runner_killed | :build_lost => kill_runners()
      :clock_ahead => scenarios.move_clock(1h)
      :clock_back => scenarios.move_clock(-1h)
    }

    before = Site.builds().size
    wait(3800ms)
    expect Site.builds().size == before
    wait(100ms)
    expect Site.builds().size == before + 1
  })
}

test "a caller mentions its delay once, and before anything else" with scenarios {
  with_machine(() => {
    callers = [save("run --delay 60000 --delay 0 make"), save("run --delay 300 --delay 2000 make")]
    expect callers[1].stderr().starts_with("onebuild: waiting 2000 ms")
    expect callers.map(caller => result_of(caller)) == [1, 2]
    expect callers[0].stderr().lines()
      == ["onebuild: build 1 covers this request", "onebuild: build 1 failed with exit code 1"]
    expect callers[1].stderr().lines() == [
      "onebuild: waiting 2000 ms for more requests",
      "onebuild: waiting for build 1 to end",
      "onebuild: build 2 covers this request",
      "onebuild: build 2 failed with exit code 2",
    ]
  })
}

test "a delay is a whole number from 0 to 60000" with scenarios {
  with_machine(() => {
    expect run_command("run --delay={each("-1", "0.5", "1s", "", "60001")} make").exit_code == 2
    expect Site.builds() == []
  })
}

// One thing happens in each turn. A delay ends a little way into a turn, so there are no ties.
const turn_time = 2s
type TurnCount = Int where 0 <= it <= 4
type Turn = ask(delay_turns: TurnCount?, is_killed: Bool) | end_build | rest
type Turns = List<Turn> where it.size <= 8

test "builds begin just when a plain model of delays says" (turns: Turns) with scenarios {
  set_time_limit(120s)
  with_machine(() => {
    // `due` has the turn in which each request that has no build may start one.
    var due = List<Int>(), is_building = false, version = u8(0), expected = List<u8>()
    Site.hold(true)
    for now, turn in turns {
      match turn {
        :ask(delay_turns, is_killed) => {
          delay = if delay_turns is some(count) { turn_time * count + 300ms } else { 0s }
          caller = save("run --delay {delay.ms()} make")
          wait(150ms)
          if is_killed { caller.signal(:kill) }
          version += 1
          due.push(now + (delay_turns else 0))
        }
        :end_build => {
          Site.hold(false)
          wait(200ms)
          Site.hold(true)
          is_building = false
        }
        :rest => wait(200ms)
      }

      if not is_building and due.any(at => at <= now) {
        expected.push(version)
        due.clear()
        is_building = true
      }

      wait(turn_time - 200ms)
      expect Site.builds() == expected
    }

    Site.hold(false)
  })
}

test "launchers that start together with a delay make one build" with scenarios {
  with_machine(() => {
    Site.save()
    simulate(only: [], () => {
      // The delay is long, since a launcher can stall for seconds before it arrives.
      callers = List.filled_by(3, _ => start_command("run --delay 20000 make"))
      for caller in callers { expect result_of(caller) == 1 }
    })

    wait(5s)
    expect Site.builds() == [1]
  })
}

test "whatever fails, no build begins during a delay, and no result is stale" with scenarios {
  with_machine(() => {
    simulate(except: [:slow], () => {
      asked = Clock.monotonic()
      callers = [save("run --delay 500 make"), save("run --delay 500 make")]
      while Site.builds().is_empty() and Clock.monotonic() - asked < 1s { wait(10ms) }
      expect Clock.monotonic() - asked > 500ms
      for at, caller in callers {
        code = result_of(caller) else panic("a caller is stuck")
        expect at + 1 <= code <= 2 or (code is 125 | 137 | 143 and Sim.has_faults())
      }
    })

    expect result_of(save()) == 3
  })
}

test "a build is told the names of all who share it, and no others" with scenarios {
  with_site(() => {
    callers = [change("b a"), change("d b"), change("c"), change("d")]
    expect callers.map(caller => told_to(caller)) == ["a b", "b c d", "b c d", "b c d"]
    expect told_to(change("e")) == "e"
    expect Site.builds().size == 4
  })
}

test "a request with no names makes the shared build full" with scenarios {
  with_site(() => {
    callers = [change("a"), change("b"), change("")]
    expect callers.map(caller => told_to(caller)) == ["a", "everything", "everything"]
    expect told_to(change("c")) == "c"
  })
}

test "what a failed build was owed goes to the next, which waits to be asked for" with scenarios {
  with_site(() => {
    (names, told_next) = each(("a", "a b"), ("", "everything"))
    write_file("broken", "")
    expect result_of(change(names)) == 1
    remove_file("broken")
    wait(5s)
    expect Site.builds().size == 2
    expect told_to(change("b")) == told_next
    expect told_to(change("c")) == "c"
  })
}

test "each command has its own names" with scenarios {
  with_site(() => {
    expect told_to(change("a", "publish docs")) == "everything"
    callers = [change("b"), change("c", "publish docs"), change("d"), change("e", "publish docs")]
    expect callers.map(caller => told_to(caller)) == ["b", "c e", "d", "c e"]
  })
}

test "a request's names outlast other commands' builds during its delay" with scenarios {
  with_site(() => {
    patient = change("a", delay: 5000)
    for _ in 0..2 { _ = told_to(change("b", "publish docs")) }
    expect told_to(patient) == "a"
  })
}

test "a name that's empty is refused, and leaves nothing owed" with scenarios {
  with_site(() => {
    expect run_command("run --changed a --changed= publish").exit_code == 2
    expect told_to(change("b")) == "b"
  })
}

type Page = a | b | c
type Pages = List<Page> where it.size <= 2
type Outcome = success | failure | killed | lost
type Step = ask(is_docs: Bool, pages: Pages, is_killed: Bool, is_patient: Bool) | end(Outcome)
type Steps = List<Step> where it.size <= 12

// The requests for one command that no successful build has covered yet. The running build covers
// the first `covered` of them.
type Debts { has_succeeded: Bool, requests: List<Pages> = [], covered: Size = 0 }

fn Debts.expected(self) -> Text {
  if not @has_succeeded or @requests.any(pages => pages.is_empty()) { return "everything" }
  Page.all.filter(page => @requests.any(pages => pages.has(page))).map(page => "{page}").join(" ")
}

// Returns false if no build is running.
fn end_build(outcome: Outcome) -> Bool {
  running = status_lines().filter(line => line.contains("is running"))
  expect running.size == living(:build).size
  pid = living(:build).first() else return false
  expect running[0].contains("as process {pid}:")
  match outcome {
    :success => {}
    :failure => write_file("broken", "")
    :killed => signal(pid, :kill)
    :lost => kill_runners()
  }

  Site.hold(false)
  wait(500ms)
  Site.hold(true)
  if outcome is :failure { remove_file("broken") }
  true
}

test "each build is told just what a plain model says that it's owed" (steps: Steps)
    with scenarios {
  set_time_limit(120s)
  with_site(() => {
    var model = [Debts { has_succeeded: true }, Debts { has_succeeded: false }], seen = 1
    Site.hold(true)
    for step in steps {
      match step {
        :ask(is_docs, pages, is_killed, is_patient) => {
          names = pages.map(page => "{page}").join(" ")

          // That delay outlasts the scene, so only another request's build can cover this one.
          delay = if is_patient { 60_000 } else { 0 }
          caller = change(names, if is_docs { "publish docs" } else { "publish" }, delay)
          expect scenarios.becomes_true(1s, () => caller.stderr() != "")
          if is_killed { caller.signal(:kill) }
          model[Int(is_docs)].requests.push(pages)
        }
        :end(outcome) => if end_build(outcome) and outcome is :success {
          edit debts = model[Int(Site.lists()[seen - 1].is_docs)]
          debts.requests.remove_range(0, debts.covered)
          debts.has_succeeded = true
        }
      }

      wait(build_time + 200ms)
      for build in Site.lists()[seen..] {
        edit debts = model[Int(build.is_docs)]
        expect build.names == debts.expected()
        debts.covered = debts.requests.size
      }

      seen = Site.lists().size
    }

    Site.hold(false)
    wait(3 * build_time)
  })
}

test "wherever a launcher is suspended, it holds nobody up and its own build has its name"
    with scenarios {
  with_site(() => {
    slow = start_command("run --changed a publish")
    wait(1ms * each(0..24))
    slow.signal(:stop)
    expect told_to(change("b")) is "b" | "a b"
    slow.signal(:cont)
    expect told_to(slow) is "a" | "a b"
    expect told_to(change("c")) == "c"
  })
}

test "the names of a waiter that's killed with its runner outlast other commands' builds"
    with scenarios {
  with_site(() => {
    for names in ["a", "b"] { change(names).signal(:kill) }
    kill_runners()
    expect told_to(change("c", "publish docs")) == "everything"
    expect told_to(change("d")) == "a b d"
  })
}

// Asks for two builds that fail, under faults. Returns the names of the callers that said anything.
fn ask_in_vain() -> List<Text> {
  var given = List<Text>()
  for (name, caller) in [("a", change("a")), ("b", change("b"))] {
    code = result_of(caller) else panic("a caller is stuck")
    expect code == 1 or (code is 125 | 137 | 143 and Sim.has_faults())
    if caller.stderr().contains("onebuild: build") or caller.stderr().contains("waiting") {
      given.push(name)
    }
  }

  given
}

test "whichever process dies, no name is forgotten and no build is made full" with scenarios {
  with_site(() => {
    write_file("broken", "")
    given = simulate(only: [:process_crash], () => ask_in_vain())
    names = told_to(change("c"))
    expect names.words().has("c") and given.all(name => names.words().has(name))
    expect Site.lists()[1..].all(build => build.names != "everything")

    // Whatever was half written has been cleared away.
    left = main_host().run_function(() => io.list_names(state_folder()))
    expect left.filter(name => not name.starts_with("build-"))
      == ["build.lock", "next.lock", "owed.names"]
  })
}

test "whatever fails, the next build has every name or else is full" with scenarios {
  with_site(() => {
    write_file("broken", "")

    // A power cut here keeps the boot's ID, as no real one does. The next test has a reboot.
    given = simulate(except: [:slow, :power_loss], () => ask_in_vain())
    names = told_to(change("c"))
    expect names == "everything" or (given + ["c"]).all(name => names.words().has(name))
  })
}

test "a command's first build after a reboot is full" with scenarios {
  with_site(() => {
    write_file("/proc/sys/kernel/random/boot_id", "second boot")
    expect told_to(change("a")) == "everything"
    expect told_to(change("b")) == "b"
  })
}

test "a build is full once its command's last success has left the record" with scenarios {
  with_site(() => {
    (others, names) = each((15, "a"), (16, "everything"))
    for _ in 0..others { _ = result_of(save("run instant")) }
    expect told_to(change("a")) == names
  })
}

// The files beside the locks that hold names: the ledger, and then the notices.
fn kept_files() -> List<Text> {
  main_host()
    .run_function(() => io.list_names(state_folder()))
    .filter(name => name.ends_with(".names"))
}

type Damage = removed | emptied | garbled

fn damage(name: Str, how: Damage) {
  path = state_file(name)
  match how {
    :removed => remove_file(path)
    :emptied => write_file(path, "")
    :garbled => {
      var contents = scenarios.read_file_bytes(path) else panic("it's there")
      contents[contents.size - 1] ^= 1
      write_file(path, contents)
    }
  }
}

test "if any file of names is damaged or removed, the next build is full" with scenarios {
  with_site(() => {
    first = change("a")
    queued = [change("b"), change("c"), change("d")]
    if each(false, true) {
      for caller in queued[..2] { caller.signal(:kill) }
    }

    expect kept_files().size == 4
    damage(kept_files()[each(0..4)], each(Damage.all))
    expect told_to(first) == "a" and told_to(queued[2]) == "everything"
    expect told_to(change("e")) == "e"
  })
}

test "a damaged ledger or record makes a full build of each command, until that succeeds"
    with scenarios {
  with_site(() => {
    _ = told_to(change("a", "publish docs"))
    write_file("broken", "")
    for command in ["publish docs", "publish"] { expect told_to(change("b", command)) == "b" }
    damage(each("owed.names", "build.lock"), each(Damage.all))
    expect told_to(change("c")) == "everything"
    remove_file("broken")
    for command in ["publish docs", "publish"] {
      expect told_to(change("d", command)) == "everything"
      expect told_to(change("e", command)) == "e"
    }
  })
}

test "status creates nothing" with scenarios {
  with_machine(() => {
    _ = clean_project()
    expect status_lines() == ["no builds yet"]
    expect main_host().run_function(() => io.list_names(".") + io.list_names("/tmp")) == []
  })
}

test "status says where the locks and logs are" with scenarios {
  with_machine(() => {
    _ = result_of(save())
    folder = main_host().run_function(() => exec.path_argument(state_folder()))
    expect run_command("status").stderr == "onebuild: locks and logs are in {folder}\n"
    expect run_command("--dir locks status") == scenarios.CommandResult {
      stdout: "no builds yet\n",
      stderr: "onebuild: locks and logs are in locks\n",
    }
  })
}

test "an old .onebuild is left alone, and used only if it's named" with scenarios {
  with_machine(() => {
    expect result_of(save("--dir .onebuild run make")) == 1
    before = scenarios.read_file_bytes(".onebuild/build.lock")
    expect status_lines() == ["no builds yet"]
    expect result_of(save()) == 2
    expect scenarios.read_file_bytes(".onebuild/build.lock") == before
    expect run_command("--dir .onebuild status").stdout.starts_with("build 1 ")
  })
}

test "status lists the recent builds and the follow-up" with scenarios {
  with_machine(() => {
    _ = save()
    second = save("run make docs")
    expect status_lines()
      == ["build 1 is running as process {pid_of(:build, 1)}: make", "a follow-up is waiting"]

    _ = result_of(second)
    expect status_lines()
      == ["build 1 failed with exit code 1: make", "build 2 failed with exit code 2: make docs"]

    write_file(state_file("build.lock"), "what a power cut left")
    expect status_lines() == ["the record is damaged, and the next build will replace it"]
  })
}

test "status says nothing of a request until its delay is over" with scenarios {
  with_machine(() => {
    _ = save("run --delay 500 make docs")
    expect status_lines() == ["no builds yet"]
    _ = save()
    expect status_lines()[1..] == []
    wait(500ms)
    expect status_lines()[1..] == ["a follow-up is waiting"]
  })
}

test "status counts the names of each build that had a list" with scenarios {
  with_site(() => {
    for names in ["a b a", ""] { _ = told_to(change(names)) }
    write_file("broken", "")
    _ = told_to(change("c"))
    _ = change("d e")
    lines = status_lines()
    expect lines[..4] == [
      "build 1 succeeded: publish",
      "build 2 succeeded: publish (2 changed)",
      "build 3 succeeded: publish",
      "build 4 failed with exit code 1: publish (1 changed)",
    ]

    expect lines[4].contains("is running") and lines[4].ends_with(": publish (3 changed)")
  })
}

test "status tells a build that has outlived its runner from one that's gone" with scenarios {
  with_machine(() => {
    save().signal(:kill)
    signal(pid_of(:runner, 1), :kill)
    expect status_lines()[0].contains("is running")
    wait(build_time)
    expect status_lines() == ["build 1 lost its result: make"]
  })
}

test "a command is needed" with scenarios {
  with_machine(() => {
    expect run_command("run").exit_code == 2
    expect run_command("--help").stdout.contains("usage")
  })
}
