// What builds are told of the names in --changed.
import io
import sim
import server/scenarios { main_host, remove_file, run_command, start_command, wait, write_file }
import ./helpers {
  change, kill_runners, result_of, save, state_file, state_folder, told_to, with_site,
}
import ./site { Project, Site }

with Site = Project.new()

// Asks for two builds that fail, under faults. Returns the names of the callers that said anything.
fn ask_in_vain() -> List<Text> {
  var given = List<Text>()
  for (name, caller) in [("a", change("a")), ("b", change("b"))] {
    code = result_of(caller) else panic("a caller is stuck")
    expect code == 1 or (code is 125 | 137 | 143 and Sim.has_faults())
    if caller.stderr().contains("onebuild: build") or caller.stderr().contains("waiting") {
      given.push(name)
    }
  }

  given
}

// The files beside the locks that hold names: the ledger, and then the notices.
fn kept_files() -> List<Text> {
  main_host()
    .run_function(() => io.list_names(state_folder()))
    .filter(name => name.ends_with(".names"))
}

type Damage = removed | emptied | garbled

fn damage(name: Str, how: Damage) {
  path = state_file(name)
  match how {
    :removed => remove_file(path)
    :emptied => write_file(path, "")
    :garbled => {
      var contents = scenarios.read_file_bytes(path) else panic("it's there")
      contents[contents.size - 1] ^= 1
      write_file(path, contents)
    }
  }
}

test "a build is told the names of all who share it, and no others" with scenarios {
  with_site(() => {
    callers = [change("b a"), change("d b"), change("c"), change("d")]
    expect callers.map(caller => told_to(caller)) == ["a b", "b c d", "b c d", "b c d"]
    expect told_to(change("e")) == "e"
    expect Site.builds().size == 4
  })
}

test "a request with no names makes the shared build full" with scenarios {
  with_site(() => {
    callers = [change("a"), change("b"), change("")]
    expect callers.map(caller => told_to(caller)) == ["a", "everything", "everything"]
    expect told_to(change("c")) == "c"
  })
}

test "what a failed build was owed goes to the next, which waits to be asked for" with scenarios {
  with_site(() => {
    (names, told_next) = each(("a", "a b"), ("", "everything"))
    write_file("broken", "")
    expect result_of(change(names)) == 1
    remove_file("broken")
    wait(5s)
    expect Site.builds().size == 2
    expect told_to(change("b")) == told_next
    expect told_to(change("c")) == "c"
  })
}

test "each command has its own names" with scenarios {
  with_site(() => {
    expect told_to(change("a", "publish docs")) == "everything"
    callers = [change("b"), change("c", "publish docs"), change("d"), change("e", "publish docs")]
    expect callers.map(caller => told_to(caller)) == ["b", "c e", "d", "c e"]
  })
}

test "a request's names outlast other commands' builds during its delay" with scenarios {
  with_site(() => {
    patient = change("a", delay: 5000)
    for _ in 0..2 { _ = told_to(change("b", "publish docs")) }
    expect told_to(patient) == "a"
  })
}

test "a name that's empty is refused, and leaves nothing owed" with scenarios {
  with_site(() => {
    expect run_command("run --changed a --changed= publish").exit_code == 2
    expect told_to(change("b")) == "b"
  })
}

test "wherever a launcher is suspended, it holds nobody up and its own build has its name"
    with scenarios {
  with_site(() => {
    slow = start_command("run --changed a publish")
    wait(1ms * each(0..24))
    slow.signal(:stop)
    expect told_to(change("b")) is "b" | "a b"
    slow.signal(:cont)
    expect told_to(slow) is "a" | "a b"
    expect told_to(change("c")) == "c"
  })
}

test "the names of a waiter that's killed with its runner outlast other commands' builds"
    with scenarios {
  with_site(() => {
    for names in ["a", "b"] { change(names).signal(:kill) }
    kill_runners()
    expect told_to(change("c", "publish docs")) == "everything"
    expect told_to(change("d")) == "a b d"
  })
}

test "whichever process dies, no name is forgotten and no build is made full" with scenarios {
  with_site(() => {
    write_file("broken", "")
    given = simulate(only: [:process_crash], () => ask_in_vain())
    names = told_to(change("c"))
    expect names.words().has("c") and given.all(name => names.words().has(name))
    expect Site.lists()[1..].all(build => build.names != "everything")

    // Whatever was half written has been cleared away.
    left = main_host().run_function(() => io.list_names(state_folder()))
    expect left.filter(name => not name.starts_with("build-"))
      == ["build.lock", "next.lock", "owed.names"]
  })
}

test "whatever fails, the next build has every name or else is full" with scenarios {
  with_site(() => {
    write_file("broken", "")

    // A power cut here keeps the boot's ID, as no real one does. The next test has a reboot.
    given = simulate(except: [:slow, :power_loss], () => ask_in_vain())
    names = told_to(change("c"))
    expect names == "everything" or (given + ["c"]).all(name => names.words().has(name))
  })
}

test "a command's first build after a reboot is full" with scenarios {
  with_site(() => {
    write_file("/proc/sys/kernel/random/boot_id", "second boot")
    expect told_to(change("a")) == "everything"
    expect told_to(change("b")) == "b"
  })
}

test "a build is full once its command's last success has left the record" with scenarios {
  with_site(() => {
    (others, names) = each((15, "a"), (16, "everything"))
    for _ in 0..others { _ = result_of(save("run instant")) }
    expect told_to(change("a")) == names
  })
}

test "if any file of names is damaged or removed, the next build is full" with scenarios {
  with_site(() => {
    first = change("a")
    queued = [change("b"), change("c"), change("d")]
    if each(false, true) {
      for caller in queued[..2] { caller.signal(:kill) }
    }

    expect kept_files().size == 4
    damage(kept_files()[each(0..4)], each(Damage.all))
    expect told_to(first) == "a" and told_to(queued[2]) == "everything"
    expect told_to(change("e")) == "e"
  })
}

test "a damaged ledger or record makes a full build of each command, until that succeeds"
    with scenarios {
  with_site(() => {
    _ = told_to(change("a", "publish docs"))
    write_file("broken", "")
    for command in ["publish docs", "publish"] { expect told_to(change("b", command)) == "b" }
    damage(each("owed.names", "build.lock"), each(Damage.all))
    expect told_to(change("c")) == "everything"
    remove_file("broken")
    for command in ["publish docs", "publish"] {
      expect told_to(change("d", command)) == "everything"
      expect told_to(change("e", command)) == "e"
    }
  })
}
