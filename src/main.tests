// The simulated machine that the scenes in scenes/ play on. It runs real launchers and runners, and
// only the command is pretend.
import tasks
import unix
import server/scenarios { run_command, wait }
import ./scenes/site { Project, Role, Site, build_time }

with Site = Project.new()

pub fn with_machine(scene: fn()) {
  files: [(Str, [u8])] = [("/proc/sys/kernel/random/boot_id", "first boot")]
  scenarios.run(main, autostart: false, files: files, other_programs: _ => child_main(), () => {
    scene()
    wait(2 * build_time)
    expect not Site.has_overlapped()
  })
}

fn child_main() -> u8 {
  role: Role = if Env.args()[0] == "gate" {
    :build
  } else if Env.args()[0] == "relay" {
    :relay
  } else {
    :runner
  }

  Site.add_child(role, Process.pid())
  match role {
    :runner => main()
    :build => site.build_main()
    :relay => relay_main()
  }
}

// A simulated process can read its input only through Stdin, so this stands in for relay.read_pipe.
fn relay_main() -> u8 {
  options = cli.read<Options>("onebuild") catch e { return cli.report(e) }
  :relay(source) = options.action else panic("it's a relay")
  process = BuildProcess { pid: source.pid, start_time: source.start_time }
  relay.carry(process, patience => {
    match tasks.limit_waits(max(patience, 1ms), () => Stdin.read(4096)) {
      :ok(chunk) => chunk
      :timed_out | :canceled => []
      else => none
    }
  }) catch _ {
    return build.own_failure
  }

  0
}

test "a command is needed" with scenarios {
  with_machine(() => {
    expect run_command("run").exit_code == 2
    expect run_command("--help").stdout.contains("usage")
  })
}
