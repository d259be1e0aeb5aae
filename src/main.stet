import cli
import io
import ./build { Words }

// Folds a burst of rebuild requests into one run and at most one follow-up.
data Options { action: Action }

type Action =
  | gate(program: cli.Setting, arguments: cli.Rest)  // (internal) become a build once it's recorded

Options is cli.Cli { action as "COMMAND" }

fn words(program: cli.Setting, arguments: cli.Rest) -> Words {
  [copy program.text()] + arguments.texts()
}

fn perform(options: Options) -> u8 {
  match options.action {
    :gate(program, arguments) => build.pass_gate(words(program, arguments))
  }
}

fn main() -> u8 {
  options = cli.read<Options>("onebuild") catch e { return cli.report(e) }
  perform(options) catch e { io.report(build.own_failure, "onebuild: {e}") }
}
