// Which build covers each request.
import sim
import server/scenarios { start_command, wait }
import ../main { with_machine }
import ./helpers { pid_of, result_of, save, signal }
import ./site { Project, Site, build_time }

with Site = Project.new()

test "each request that comes alone gets a build of its own" with scenarios {
  with_machine(() => {
    expect result_of(save()) == 1
    expect result_of(save()) == 2
    expect Site.builds() == [1, 2]
  })
}

test "twelve saves make one build and one follow-up" with scenarios {
  with_machine(() => {
    callers = List.filled_by(12, _ => save())
    expect result_of(callers[0]) == 1
    for caller in callers[1..] { expect result_of(caller) == 12 }
    wait(5s)
    expect Site.builds() == [1, 12]
  })
}

test "a request during the follow-up gets another" with scenarios {
  with_machine(() => {
    _ = save()
    second = save()
    wait(build_time)
    third = save()
    expect result_of(second) == 2 and result_of(third) == 3
    expect Site.builds() == [1, 2, 3]
  })
}

test "different commands take turns, and don't share a result" with scenarios {
  with_machine(() => {
    callers = [save(), save(), save("run make docs"), save("run make docs"), save()]
    expect callers.map(caller => result_of(caller)) == [1, 5, 5, 5, 5]
    expect Site.builds() == [1, 5, 5]
  })
}

test "forty commands at once are each built once, and each caller sees its own" with scenarios {
  with_machine(() => {
    // The first build is held up until they're all in the queue.
    _ = save()
    signal(pid_of(:build, 1), :stop)
    callers = List.filled_by(40, at => save("run instant {at}"))
    signal(pid_of(:build, 1), :cont)
    for caller in callers {
      expect result_of(caller) == 41
      expect caller.stdout() == "building version 41\ndone\n"
    }

    wait(build_time)
    expect Site.builds().size == 41
  })
}

test "a burst whose launchers start together makes two builds at most" with scenarios {
  with_machine(() => {
    Site.save()
    simulate(only: [], () => {
      // A launcher can stall for longer than a build takes, before it has filed its request.
      Site.hold(true)
      callers = List.filled_by(5, _ => start_command("run make"))
      expect scenarios.becomes_true(1m, () => callers.all(caller => caller.stderr() != ""))
      Site.hold(false)
      for caller in callers { expect result_of(caller) == 1 }
    })

    wait(5s)
    expect Site.builds().size <= 2
  })
}

test "a change of the date neither makes a result stale nor costs a build" with scenarios {
  with_machine(() => {
    callers = [save(), save()]
    scenarios.move_clock(each(-1h, 1h))
    third = save()
    expect callers.map(caller => result_of(caller)) == [1, 3] and result_of(third) == 3
    expect Site.builds() == [1, 3]
  })
}
