// What status prints.
import exec
import io
import server/scenarios { main_host, run_command, wait, write_file }
import ../main { with_machine }
import ./helpers {
  change, clean_project, pid_of, result_of, save, signal, state_file, state_folder, status_lines,
  told_to, with_site,
}
import ./site { Project, Site, build_time }

with Site = Project.new()

test "status creates nothing" with scenarios {
  with_machine(() => {
    _ = clean_project()
    expect status_lines() == ["no builds yet"]
    expect main_host().run_function(() => io.list_names(".") + io.list_names("/tmp")) == []
  })
}

test "status says where the locks and logs are" with scenarios {
  with_machine(() => {
    _ = result_of(save())
    folder = main_host().run_function(() => exec.path_argument(state_folder()))
    expect run_command("status").stderr == "onebuild: locks and logs are in {folder}\n"
    expect run_command("--dir locks status") == scenarios.CommandResult {
      stdout: "no builds yet\n",
      stderr: "onebuild: locks and logs are in locks\n",
    }
  })
}

test "status lists the recent builds and the follow-up" with scenarios {
  with_machine(() => {
    _ = save()
    second = save("run make docs")
    expect status_lines()
      == ["build 1 is running as process {pid_of(:build, 1)}: make", "a follow-up is waiting"]

    _ = result_of(second)
    expect status_lines()
      == ["build 1 failed with exit code 1: make", "build 2 failed with exit code 2: make docs"]

    write_file(state_file("build.lock"), "what a power cut left")
    expect status_lines() == ["the record is damaged, and the next build will replace it"]
  })
}

test "status says nothing of a request until its delay is over" with scenarios {
  with_machine(() => {
    _ = save("run --delay 500 make docs")
    expect status_lines() == ["no builds yet"]
    _ = save()
    expect status_lines()[1..] == []
    wait(500ms)
    expect status_lines()[1..] == ["a follow-up is waiting"]
  })
}

test "status counts the names of each build that had a list" with scenarios {
  with_site(() => {
    for names in ["a b a", ""] { _ = told_to(change(names)) }
    write_file("broken", "")
    _ = told_to(change("c"))
    _ = change("d e")
    lines = status_lines()
    expect lines[..4] == [
      "build 1 succeeded: publish",
      "build 2 succeeded: publish (2 changed)",
      "build 3 succeeded: publish",
      "build 4 failed with exit code 1: publish (1 changed)",
    ]

    expect lines[4].contains("is running") and lines[4].ends_with(": publish (3 changed)")
  })
}

test "status tells a build that has outlived its runner from one that's gone" with scenarios {
  with_machine(() => {
    save().signal(:kill)
    signal(pid_of(:runner, 1), :kill)
    expect status_lines()[0].contains("is running")
    wait(build_time)
    expect status_lines() == ["build 1 lost its result: make"]
  })
}
