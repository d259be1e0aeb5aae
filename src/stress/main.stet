import cli
import error
import exec
import io
import random
import sockets
import system
import tasks
import ./bench { Bench, Caller }
import ./judge { Violation }

// Fires bursts of requests at onebuild, kills its processes at random, and checks its promises.
data Options {
  program: cli.Setting,  // the program to try
  rounds: Count = 15,    // how many bursts to fire
  burst: Count = 12,     // how many saves each has
  seed: u64?,            // repeats the choices of an earlier run, though not its timing
}

type Count = Int where it > 0

Options is cli.Cli { program as "ONEBUILD" }

table Weather | title: Str {
  calm        | "no kills"
  rough       | "launchers killed"
  stormy      | "runners killed too"
}

type Burst { callers: List<Caller> = [], killed_runners: Int = 0 }

// Every save arrives before the first build can end.
fn fire_calmly(edit project: Bench, size: Count) -> Burst {
  var burst = Burst {}
  project.hold_builds()
  for _ in 0..size { burst.callers.push(project.save()) }
  bench.await(() => burst.callers.all(caller => not project.output_of(caller).is_empty()))
  project.release_builds()
  burst
}

// The saves are spread over a few builds, so that kills land in every phase.
fn fire_and_kill(
  edit project: Bench,
  size: Count,
  weather: Weather,
  edit rng: random.Rng,
) -> Burst {
  var burst = Burst {}
  for step in 0..size + size / 2 {
    if step < size { burst.callers.push(project.save()) }
    pause_randomly(edit rng)

    // The latest few are the ones that are still waiting.
    latest = burst.callers.last_items(4)
    if rng.chance(0.6) { latest[rng.below(latest.size)].kill() }
    pause_randomly(edit rng)
    if weather is :stormy and rng.chance(0.7) { burst.killed_runners += bench.kill_stray_runners() }
  }

  burst
}

// Half of the pauses are short enough to catch a launcher as it starts.
fn pause_randomly(edit rng: random.Rng) {
  longest_micros = if rng.chance(0.5) { 2000 } else { 40_000 }
  if tasks.sleep(1us * rng.below(longest_micros)) is not :woke { fail NoAnswer {} }
}

// Returns a line that sums up the round.
fn play_round(edit project: Bench, size: Count, weather: Weather, edit rng: random.Rng) -> Text {
  builds_before = judge.count_builds(project.journal())
  burst = if weather is :calm {
    fire_calmly(edit project, size)
  } else {
    fire_and_kill(edit project, size, weather, edit rng)
  }

  // The site is owed the save of any launcher that lived. It's also owed that of one that got as
  // far as saying something, unless its runner may have been killed too.
  var owed = 0, killed = 0, heard = List<Int>()
  for caller in burst.callers {
    code = caller.exit_code()
    output = project.output_of(caller)
    if code is some(known) {
      judge.check_caller(caller.version, known, output)
    } else {
      killed += 1
    }

    if code is not none or (burst.killed_runners == 0 and not output.is_empty()) {
      owed = caller.version
    }

    if not output.is_empty() { heard.push(caller.version) }
  }

  bench.await_quiet()
  builds = judge.count_builds(project.journal()) - builds_before
  published = project.published()
  if weather is :calm and builds > 2 { fail Violation.too_many_builds(builds) }
  if published < owed { fail Violation.save_lost(owed, published) }
  latest = project.version
  check_names(edit project, heard)
  "{size} saves, {builds.with_noun("build", "builds")}, killed {killed} + {burst.killed_runners}, site at {published} of {latest}"
}

// Saves until a build succeeds. By then the names of these versions have to have been built,
// whatever was killed.
fn check_names(edit project: Bench, versions: [Int]) {
  loop {
    caller = project.save()
    code = caller.exit_code() else fail error.other("something else killed a launcher")
    judge.check_caller(caller.version, code, project.output_of(caller))
    if code == 0 { break }
  }

  bench.await_quiet()
  successes = project.successes()
  for version in versions { judge.check_remembered(version, successes) }
}

fn play(folder: Path, options: Options) {
  seed = options.seed else u64(Random.below(1_000_000))
  Console.print("seed {seed}. Kills are counted as launchers + runners.")
  var rng = random.new(seed), project = Bench.new(options.program.text(), folder)
  for round in 0..options.rounds {
    weather = Weather.all[round % Weather.all.size]
    summary = play_round(edit project, options.burst, weather, edit rng)
    Console.print("{"{round + 1}".pad_start(3)}  {weather.title.pad_end(20)}{summary}")
  }

  successes = project.successes()
  listed = successes.lines().count(line => not line.ends_with(" everything"))
  Console.print("{listed} of the {successes.lines().size} builds that succeeded had a list")
  Console.print("no overlap, no stale or wrong result, no lost save, no missed file and no jam")
}

// Whatever the launchers leave behind becomes this program's child, so it can be found and stopped.
fn play_and_clean_up(options: Options) {
  if Exec.adopt_orphans() is :failed(reason) { fail error.other("can't adopt processes: {reason}") }
  io.with_temp_folder(folder => {
    play(folder, options) catch e {
      bench.stop_strays()
      fail e
    }

    bench.stop_strays()
  })
}

fn main() -> u8 {
  options = cli.read<Options>("stress") catch e { return cli.report(e) }
  (code, received) = sockets.until_signal([:int, :term, :hup], 5s, () => {
    play_and_clean_up(options) catch e { return io.report(1, "stress: {e}") }
    u8(0)
  })

  if received is some(signal) { Signals.exit_with_signal(signal) }
  code
}
