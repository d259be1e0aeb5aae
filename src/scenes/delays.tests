// Requests with --delay.
import sim
import server/scenarios { run_command, start_command, wait }
import ../main { with_machine }
import ./helpers { kill_runners, living, result_of, save }
import ./site { Project, Site, build_time }

with Site = Project.new()

type Mishap = launcher_killed | runner_killed | build_lost | clock_ahead | clock_back

// One thing happens in each turn. A delay ends a little way into a turn, so there are no ties.
const turn_time = 2s
type TurnCount = Int where 0 <= it <= 4
type Turn = ask(delay_turns: TurnCount?, is_killed: Bool) | end_build | rest
type Turns = List<Turn> where it.size <= 8

test "saves within the first one's delay cost one build, and don't make it longer" with scenarios {
  with_machine(() => {
    callers = List.filled_by(12, _ => save("run --delay 1000 make"))
    wait(400ms)
    expect Site.builds() == []
    wait(100ms)
    expect Site.builds() == [12]
    for caller in callers { expect result_of(caller) == 12 }
    wait(5s)
    expect Site.builds() == [12]
  })
}

test "a request that's due sooner builds for one in its delay, which waits no more" with scenarios {
  with_machine(() => {
    patient = save("run --delay 60000 make")
    expect result_of(save(each("run make", "run --delay 200 make"))) == 2
    expect patient.wait_for_exit(100ms) == 2
    expect patient.stdout() == "building version 2\ndone\n"
    expect living(:runner) == []
    wait(1m)
    expect Site.builds() == [2]
  })
}

test "another command neither waits for a delay nor ends it" with scenarios {
  with_machine(() => {
    patient = save("run --delay 3000 make")
    expect save("run make docs").wait_for_exit(build_time + 100ms) == 2
    Site.save()
    expect result_of(patient) == 3
    expect Site.builds() == [2, 3]
  })
}

test "time behind a running build counts towards a delay" with scenarios {
  with_machine(() => {
    _ = save()
    (delay, begins_after) = each((500, build_time), (1500, 1500ms))
    _ = save("run --delay {delay} make")
    wait(begins_after - 100ms)
    expect Site.builds() == [1]
    wait(200ms)
    expect Site.builds() == [1, 2]
  })
}

test "no mishap makes a delay shorter or longer" with scenarios {
  with_machine(() => {
    caller = save("run --delay 5000 make")
    wait(1s)
    mishap = each(Mishap.all)
    if mishap is :build_lost { save().signal(:kill) } else { wait(50ms) }
    wait(100ms)
    match mishap {
      :launcher_killed => caller.signal(:kill)
      :runner_killed | :build_lost => kill_runners()
      :clock_ahead => scenarios.move_clock(1h)
      :clock_back => scenarios.move_clock(-1h)
    }

    before = Site.builds().size
    wait(3800ms)
    expect Site.builds().size == before
    wait(100ms)
    expect Site.builds().size == before + 1
  })
}

test "a caller mentions its delay once, and before anything else" with scenarios {
  with_machine(() => {
    callers = [save("run --delay 60000 --delay 0 make"), save("run --delay 300 --delay 2000 make")]
    expect callers[1].stderr().starts_with("onebuild: waiting 2000 ms")
    expect callers.map(caller => result_of(caller)) == [1, 2]
    expect callers[0].stderr().lines()
      == ["onebuild: build 1 covers this request", "onebuild: build 1 failed with exit code 1"]
    expect callers[1].stderr().lines() == [
      "onebuild: waiting 2000 ms for more requests",
      "onebuild: waiting for build 1 to end",
      "onebuild: build 2 covers this request",
      "onebuild: build 2 failed with exit code 2",
    ]
  })
}

test "a delay is a whole number from 0 to 60000" with scenarios {
  with_machine(() => {
    expect run_command("run --delay={each("-1", "0.5", "1s", "", "60001")} make").exit_code == 2
    expect Site.builds() == []
  })
}

test "launchers that start together with a delay make one build" with scenarios {
  with_machine(() => {
    Site.save()
    simulate(only: [], () => {
      // The delay is long, since a launcher can stall for seconds before it arrives.
      callers = List.filled_by(3, _ => start_command("run --delay 20000 make"))
      for caller in callers { expect result_of(caller) == 1 }
    })

    wait(5s)
    expect Site.builds() == [1]
  })
}

test "whatever fails, no build begins during a delay, and no result is stale" with scenarios {
  with_machine(() => {
    simulate(except: [:slow], () => {
      asked = Clock.monotonic()
      callers = [save("run --delay 500 make"), save("run --delay 500 make")]
      while Site.builds().is_empty() and Clock.monotonic() - asked < 1s { wait(10ms) }
      expect Clock.monotonic() - asked > 500ms
      for at, caller in callers {
        code = result_of(caller) else panic("a caller is stuck")
        expect at + 1 <= code <= 2 or (code is 125 | 137 | 143 and Sim.has_faults())
      }
    })

    expect result_of(save()) == 3
  })
}

test "builds begin just when a plain model of delays says" (turns: Turns) with scenarios {
  set_time_limit(120s)
  with_machine(() => {
    // `due` has the turn in which each request that has no build may start one.
    var due = List<Int>(), is_building = false, version = u8(0), expected = List<u8>()
    Site.hold(true)
    for now, turn in turns {
      match turn {
        :ask(delay_turns, is_killed) => {
          delay = if delay_turns is some(count) { turn_time * count + 300ms } else { 0s }
          caller = save("run --delay {delay.ms()} make")
          wait(150ms)
          if is_killed { caller.signal(:kill) }
          version += 1
          due.push(now + (delay_turns else 0))
        }
        :end_build => {
          Site.hold(false)
          wait(200ms)
          Site.hold(true)
          is_building = false
        }
        :rest => wait(200ms)
      }

      if not is_building and due.any(at => at <= now) {
        expected.push(version)
        due.clear()
        is_building = true
      }

      wait(turn_time - 200ms)
      expect Site.builds() == expected
    }

    Site.hold(false)
  })
}
