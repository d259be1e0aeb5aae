// The command line. Besides `run` and `status`, it has the commands by which onebuild starts copies
// of itself as runners, gates and relays.
import cli
import io
import system
import ./build
import ./launcher
import ./ledger { Notice }
import ./place { Place }
import ./record { BuildProcess, Delay, Instant, Job, Pid, Request, Words }
import ./relay
import ./runner
import ./sharing
import ./status

// The claims on run_next say when a gate may open, so nothing else may open one.
claim never uses build.Build.release except [runner.run_next]

// No file is made that would lock another user out, and nothing else changes the umask.
claim never uses io.create_new except [sharing.create_new]
claim never uses io.open_to_write except [sharing.open_to_write]
claim never uses io.save
claim never uses ProcessControl.umask except [sharing.with_access]

// Folds a burst of rebuild requests into one run and at most one follow-up.
data Options {
  dir: cli.File?,  // the folder for the locks and logs (default: one outside the project)
  action: Action,
}

type Action =
  // request a build, and exit with its result
  | run(program: cli.Setting, arguments: cli.Rest, RunOptions)
  | status  // list the recent builds
  // (internal) see that a request gets a build
  | runner(program: cli.Setting, arguments: cli.Rest, Ticket)
  | gate(program: cli.Setting, arguments: cli.Rest)  // (internal) become a build once it's recorded
  | relay(Source)                                    // (internal) copy a build's output to its log

// The rule is on the record, since an AnyText with a rule of its own can't begin with a dash.
data RunOptions {
  names: List<cli.AnyText>,  // a changed file; with none, the build is full
  delay: Delay = 0,          // start no build for this many milliseconds
} where names.all(name => is_one_line(name.text())), "--changed can't be empty or have a newline"

fn is_one_line(name: Str) -> Bool { not name.is_empty() and not name.has('\n') }

// The request that a launcher passes to its runner.
data Ticket { job: Job, boot: u64, nanos: Int, delay: Delay }

// The build's process, as a runner passes it to a relay.
data Source { pid: Pid, start_time: Int }

Options is cli.Cli { dir as "-d --dir DIR", action as "COMMAND" }
RunOptions is cli.Cli { names as "--changed NAME", delay as "--delay MS" }

fn RunOptions.notice(self) -> Notice {
  Notice { names: @names.map(name => system.raw_name_bytes(name.text())) }
}

fn Ticket.request(self) -> Request {
  Request { job: @job, arrived: Instant { boot: @boot, nanos: @nanos } }
}

fn words(program: cli.Setting, arguments: cli.Rest) -> Words {
  [copy program.text()] + arguments.texts()
}

fn perform(options: Options) -> u8 {
  // `run` exits with its build's result, or else fails.
  claim if succeeds and options.action is :run(_, _, _) {
    last launcher.request_build returned ending and result == ending.exit_code()
  }

  dir = options.dir?.path()
  match options.action {
    :run(program, arguments, run) =>
      launcher.request_build(dir, words(program, arguments), run.notice(), run.delay).exit_code()
    :status => {
      place = Place.choose(dir)
      io.print_error("onebuild: locks and logs are in {place.folder}")
      io.write_stdout(status.report(place))
      0
    }
    :runner(program, arguments, ticket) => {
      runner.serve(
        Place.choose(dir).folder,
        ticket.request(),
        ticket.delay,
        words(program, arguments),
      )
      0
    }
    :gate(program, arguments) => build.pass_gate(words(program, arguments))
    :relay(source) => {
      relay.serve(BuildProcess { pid: source.pid, start_time: source.start_time })
      0
    }
  }
}

fn main() -> u8 {
  // A failure of onebuild's own never passes for a success.
  claim if perform called and result == 0 { perform returned 0 }
  claim if last perform returned code { result == code }

  options = cli.read<Options>("onebuild") catch e { return cli.report(e) }
  perform(options) catch e { io.report(build.own_failure, "onebuild: {e}") }
}
