// Processes that are killed, and a machine that fails.
import sim
import server/scenarios { current_failure, main_host, wait }
import ../locks { Locks }
import ../main { with_machine }
import ../record { BuildProcess, Record }
import ./helpers { pid_of, result_of, save, signal, state_folder }
import ./site { Project, Site }

with Site = Project.new()

test "a killed launcher's build goes on, and a killed waiter's save is still built" with scenarios {
  with_machine(() => {
    for _ in 0..2 { save().signal(:kill) }
    wait(5s)
    expect Site.builds() == [1, 2]
    expect result_of(save()) == 3
  })
}

test "a build that outlives its runner is waited for, and its caller gets another" with scenarios {
  with_machine(() => {
    first = save()
    signal(pid_of(:runner, 1), :kill)
    second = save()
    expect result_of(first) == 2 and result_of(second) == 2
    expect first.stderr().contains("the result of build 1 was lost")
    expect Site.builds() == [1, 2]
  })
}

test "a runner that's killed in the queue is replaced" with scenarios {
  with_machine(() => {
    callers = [save(), save(), save()]
    signal(pid_of(:runner, 2), :kill)
    expect callers.map(caller => result_of(caller)) == [1, 3, 3]
    expect Site.builds() == [1, 3]
  })
}

test "a killed waiter's save is built even if the runner ahead of it dies" with scenarios {
  with_machine(() => {
    for _ in 0..3 { save().signal(:kill) }
    signal(pid_of(:runner, 2), :kill)
    wait(5s)
    expect Site.builds() == [1, 3]
  })
}

test "a process from another boot, or with a reused ID, isn't waited for" with scenarios {
  with_machine(() => {
    first = save()
    first.signal(:kill)
    signal(pid_of(:runner, 1), :kill)
    main_host().run_function(() => {
      files = Locks.open(state_folder())
      var forged = Record.new()
      var run = copy (files.look().record.unfinished() else panic("a build is going"))
      :running(process) = run.state else panic("it's unfinished")
      if each(true, false) {
        run.began.boot ^= 1
      } else {
        run.state = :running(BuildProcess { ..process, start_time: process.start_time + 1 })
      }

      forged.begin(run)
      files.save(forged)
    })

    // The first build now stands for an unrelated process.
    _ = save()
    expect Site.builds() == [1, 2]
    signal(pid_of(:build, 1), :kill)
  })
}

test "a build's process that's killed before it's recorded is replaced" with scenarios {
  with_machine(() => simulate(only: [:process_crash], replay: "crash(Stdin.read, 1)", () => {
    expect result_of(save()) == 1
  }))
}

test "whichever process dies, builds don't overlap and no result is stale" with scenarios {
  with_machine(() => {
    simulate(only: [:process_crash], () => {
      for at, caller in [save(), save(), save()] {
        code = result_of(caller) else panic("a caller is stuck")

        // 137 is for a launcher that was killed, or whose build was.
        expect at + 1 <= code <= 3 or (code == 137 and current_failure() is not none)
      }
    })

    expect result_of(save()) == 4
  })
}

test "whatever fails, a caller gets a fresh result or an error, and the next is served"
    with scenarios {
  with_machine(() => {
    expect result_of(save()) == 1

    // :slow has a build that hangs for ever. That looks like a long one, so callers rightly wait.
    simulate(except: [:slow], () => {
      for at, caller in [save(), save()] {
        code = result_of(caller) else panic("a caller is stuck")

        // The others are for an error such as a full disk, for SIGKILL and for SIGTERM.
        expect at + 2 <= code <= 3 or (code is 125 | 137 | 143 and Sim.has_faults())
      }
    })

    expect result_of(save()) == 4
  })
}
