// What callers see of their builds.
import server/scenarios { wait }
import ../main { with_machine }
import ./helpers { pid_of, result_of, save, signal }
import ./site { Project, Site, build_time }

with Site = Project.new()

test "each caller sees its own build's output as it comes" with scenarios {
  with_machine(() => {
    callers = [save(), save(), save()]
    expect callers.map(caller => caller.stdout()) == ["building version 1\n", "", ""]
    wait(3 * build_time)
    expect callers[0].stdout() == "building version 1\ndone\n"
    for caller in callers[1..] {
      expect caller.stdout() == "building version 3\ndone\n"
      expect caller.stderr().lines() == [
        "onebuild: waiting for build 1 to end",
        "onebuild: build 2 covers this request",
        "onebuild: build 2 failed with exit code 3",
      ]
    }
  })
}

test "a caller whose output is closed still gets its result" with scenarios {
  with_machine(() => {
    caller = save()
    caller.close_output()
    expect result_of(caller) == 1
  })
}

test "a caller is shown all of a lost build's output before the next one's" with scenarios {
  with_machine(() => {
    caller = save()
    caller.signal(:stop)
    signal(pid_of(:runner, 1), :kill)
    expect result_of(save()) == 2
    caller.signal(:cont)
    expect result_of(caller) == 2
    expect caller.stdout() == "building version 1\ndone\nbuilding version 2\ndone\n"
  })
}

test "a relay that's killed is replaced" with scenarios {
  with_machine(() => {
    caller = save()
    signal(pid_of(:relay, 1), :kill)
    expect result_of(caller) == 1
    expect caller.stderr().contains("output may be missing")
    expect caller.stdout() == "building version 1\ndone\n"
  })
}
