// Which runs the record keeps, and what follows a reboot or damage to it.
import io
import server/scenarios { main_host, read_file, wait, write_file }
import ../locks { Locks }
import ../main { with_machine }
import ../record { Record }
import ./helpers { pid_of, result_of, save, signal, state_file, state_folder }
import ./site { Project, Site, build_time }

with Site = Project.new()

// Which of the builds still have a log.
fn logs() -> List<Int> {
  List
    .filled_by(Site.builds().size, at => at + 1)
    .filter(number => read_file(state_file("build-{number}.log")) is not none)
}

// Leaves one build in the record, from a boot that had lasted longer than this one will.
fn build_and_reboot() {
  expect result_of(save()) == 1
  main_host().run_function(() => {
    files = Locks.open(state_folder())
    var run = copy files.look().record.runs[0], forged = Record.new()
    run.began.nanos = Int.max_value()
    forged.begin(run)
    files.save(forged)
  })

  write_file("/proc/sys/kernel/random/boot_id", "second boot")
}

test "only the runs in the record keep their logs" with scenarios {
  with_machine(() => {
    for _ in 0..18 { _ = result_of(save()) }
    for number in 1..=18 {
      expect (read_file(state_file("build-{number}.log")) is not none) == (number > 2)
    }
  })
}

test "a suspended caller's run is kept until it's gone, and no others are" with scenarios {
  with_machine(() => {
    expect result_of(save()) == 1
    suspended = save()
    suspended.signal(:stop)
    for version in 3..=20 { expect result_of(save()) == version }
    expect logs() == [2] + List.filled_by(16, at => at + 5)

    if each(true, false) {
      suspended.signal(:cont)
      expect result_of(suspended) == 2
      expect suspended.stdout() == "building version 2\ndone\n"
    } else {
      suspended.signal(:kill)
    }

    expect result_of(save()) == 21
    expect logs() == List.filled_by(16, at => at + 6)
  })
}

test "a runner that's slow to look doesn't build a second time" with scenarios {
  with_machine(() => {
    for _ in 0..3 { save().signal(:kill) }
    signal(pid_of(:runner, 3), :stop)
    wait(2 * build_time)
    for at in 0..17 { _ = result_of(save("run instant {at}")) }
    signal(pid_of(:runner, 3), :cont)
    wait(build_time)
    expect Site.builds().size == 19
  })
}

test "a result from before a reboot is never handed out, though the clock has gone back"
    with scenarios {
  with_machine(() => {
    build_and_reboot()
    expect result_of(save()) == 2
  })
}

test "runs from an earlier boot aren't kept for this one's callers" with scenarios {
  with_machine(() => {
    build_and_reboot()
    for _ in 0..16 { _ = result_of(save()) }
    expect logs() == List.filled_by(16, at => at + 2)
  })
}

test "a damaged record is replaced" with scenarios {
  with_machine(() => {
    expect result_of(save()) == 1
    write_file(state_file("build.lock"), "what a power cut left")
    expect result_of(save()) == 2 and result_of(save()) == 3
  })
}

test "a write that stalls halfway doesn't make an answered request build again" with scenarios {
  with_machine(() => {
    caller = save()
    caller.signal(:stop)
    wait(2 * build_time)
    main_host().run_function(() => {
      writer = Locks.open(state_folder())
      expect writer.try_take_build()
      whole = writer.load() else panic("the record is whole")
      io.open_to_write("{state_folder()}/build.lock").write_at(9, "???")
      caller.signal(:cont)
      wait(200ms)
      writer.save(whole)
    })

    expect result_of(caller) == 1
    wait(build_time)
    expect Site.builds() == [1]
  })
}
