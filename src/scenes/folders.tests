// Projects that are cleaned, and folders of locks that are removed, copied or shared.
import file_details
import io
import sim
import server/scenarios { main_host, remove_file, run_command, start_command, wait }
import ../locks { Locks }
import ../main { with_machine }
import ./helpers {
  clean_project, pid_of, result_of, save, signal, state_file, state_folder, status_lines,
}
import ./site { Project, Site, build_time }

with Site = Project.new()

// Copies the folder locks to spare, as cp -r does, or as cp -rl does.
fn copy_locks(is_linked: Bool) {
  main_host().run_function(() => {
    io.make_folders("spare")
    for name in io.list_names("locks") {
      if is_linked {
        file_details.make_hard_link("locks/{name}", "spare/{name}")
      } else {
        io.copy_file("locks/{name}", "spare/{name}")
      }
    }
  })
}

type Reset = remove_folder | remove_record | damage_record

test "whenever the project is cleaned, nothing of onebuild's is in it, and no save is lost"
    with scenarios {
  with_machine(() => {
    _ = clean_project()  // The simulation begins with a folder in it.
    first = save()
    queued = save()
    wait(each(0s, build_time, 2 * build_time))
    removed = clean_project()
    last = save()
    expect result_of(first) == 1 and result_of(queued) is 2 | 3 and result_of(last) == 3
    expect removed == [] and clean_project() == []
  })
}

test "an old .onebuild is left alone, and used only if it's named" with scenarios {
  with_machine(() => {
    expect result_of(save("--dir .onebuild run make")) == 1
    before = scenarios.read_file_bytes(".onebuild/build.lock")
    expect status_lines() == ["no builds yet"]
    expect result_of(save()) == 2
    expect scenarios.read_file_bytes(".onebuild/build.lock") == before
    expect run_command("--dir .onebuild status").stdout.starts_with("build 1 ")
  })
}

test "a queued runner builds nothing under a lock that was removed" with scenarios {
  with_machine(() => {
    first = save()
    second = save()

    // With the first runner dead, the second has the build lock already, and waits for the build.
    if each(false, true) {
      first.signal(:kill)
      signal(pid_of(:runner, 1), :kill)
      wait(50ms)
    }

    remove_file(state_file(each("build.lock", "next.lock")))
    if each(false, true) {
      main_host().run_function(() => { _ = Locks.open(state_folder()) })
    }

    expect result_of(second) == 125
    expect Site.builds() == [1]
    expect result_of(save()) == 3
  })
}

test "a launcher whose locks were removed doesn't replace its runner" with scenarios {
  with_machine(() => {
    callers = [save(), save()]
    remove_file(state_file("build.lock"))
    signal(pid_of(:runner, 2), :kill)
    expect callers.map(caller => result_of(caller)) == [1, 125]
    expect Site.builds() == [1]
  })
}

test "a suspended caller isn't shown a newcomer's output once the folder is removed"
    with scenarios {
  with_machine(() => {
    _ = save()
    suspended = save()
    suspended.signal(:stop)
    wait(3 * build_time)
    main_host().run_function(() => io.remove_tree(state_folder()))
    for _ in 0..2 { _ = result_of(save("run make docs")) }
    suspended.signal(:cont)
    expect result_of(suspended) == 2
    expect suspended.stdout() == ""
    expect suspended.stderr().contains("can't show the build's output")
  })
}

test "however the numbering starts again, a caller's output goes with its result" with scenarios {
  with_machine(() => {
    is_queued = each(false, true)
    if is_queued { _ = save() }
    suspended = save()
    suspended.signal(:stop)
    wait(3 * build_time)
    reset = each(Reset.all)
    main_host().run_function(() => match reset {
      :remove_folder => io.remove_tree(state_folder())
      :remove_record => io.remove("{state_folder()}/build.lock")
      :damage_record => io.open_to_write("{state_folder()}/build.lock").write_at(9, "???")
    })

    command = each("run make", "run make docs")
    for _ in 0..each(0..3) { _ = result_of(save(command)) }
    Site.save()
    suspended.signal(:cont)
    version = result_of(suspended) else panic("the caller is stuck")
    if is_queued and reset is not :damage_record and suspended.stdout() == "" {
      expect suspended.stderr().contains("can't show the build's output")
    } else {
      expect suspended.stdout().ends_with("building version {version}\ndone\n")
    }
  })
}

test "whenever the locks are copied, the two folders have nothing to do with each other"
    with scenarios {
  with_machine(() => {
    callers = [save("--dir locks run make"), save("--dir locks run make")]
    wait(500ms * each(0..5))
    copy_locks(is_linked: each(false, true))
    Site.hold(true)
    before = scenarios.read_file_bytes("locks/build.lock")
    expect run_command("--dir spare status").stdout == "no builds yet\n"
    expect start_command("--dir spare run nothing").wait_for_exit(100ms) == 0
    expect scenarios.read_file_bytes("locks/build.lock") == before
    Site.hold(false)
    expect callers.map(caller => result_of(caller)) == [1, 2]
  })
}

test "callers that start together in a linked copy all get the same new locks" with scenarios {
  with_machine(() => {
    expect result_of(save("--dir locks run make")) == 1
    copy_locks(is_linked: true)
    simulate(only: [], () => {
      callers = List.filled_by(3, at => start_command("--dir spare run make {at}"))
      for caller in callers { expect result_of(caller) == 1 }
    })

    expect run_command("--dir spare status").stdout.lines().size == 3
    expect run_command("--dir locks status").stdout.lines().size == 1
  })
}

test "whichever process dies, a shared folder has no file that would lock anyone out"
    with scenarios {
  with_machine(() => {
    main_host().run_function(() => {
      io.make_folders("locks")
      file_details.chmod("locks", 0o777)
    })

    simulate(only: [:process_crash], () => {
      expect result_of(save("--dir locks run make")) is 1 | 137
    })

    main_host().run_function(() => {
      for name in io.list_names("locks") {
        expect file_details.metadata("locks/{name}", false)?.mode == 0o666
      }
    })
  })
}
