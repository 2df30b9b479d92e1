// The `robots` command. It reads a program, runs it, and prints what happened.
import cli
import io
import system
import ./patterns { Mistake }
import ./scenario
import ./simulation { Simulation }
import ./summary
import ./trace

// Runs warehouse robots that have beliefs, goals and plans.
type Command =
  | run(file: cli.FileOrDash, Run)  // print the trace of a program, and how things ended

data Run {
  ticks: Ticks = 1000,  // stop after N ticks, even if the robots are still busy
}

type Ticks = Int where it >= 0

Command is cli.Cli
Run is cli.Cli { ticks as "--ticks N" }

type Failure = wrong_program(Text) | unreadable(Text) | output_lost(Text)

fn wrong_program(file: cli.FileOrDash, mistake: Mistake) -> Failure {
  :wrong_program("{file.text()}:{mistake.line}: {mistake.message}")
}

fn load(file: cli.FileOrDash) -> Simulation {
  bytes = io.reader_or_stdin(file.path()).read_all() catch e { fail Failure.unreadable("{e}") }
  text = bytes.utf8() else fail Failure.unreadable("{file.text()} isn't UTF-8 text")
  Simulation(scenario.parse(text) catch e { fail wrong_program(file, e) })
}

fn print_run(edit run: Simulation, options: Run, print: fn([u8]) fails io.Error) {
  while not run.is_at_rest and run.journal.tick < options.ticks {
    first = run.journal.last_number() + 1

    // What led up to a mistake is printed before the mistake is reported.
    var mistake: Mistake? = none
    run.tick() catch e { mistake = e }
    for number in first..=run.journal.last_number() { print("{trace.line(run.journal, number)}\n") }

    if mistake is some(found) { fail found }
  }

  print("\n{summary.of(run)}")
}

fn execute(command: Command) {
  match command {
    :run(file, options) => {
      var run = load(file)
      io.with_stdout(print => print_run(edit run, options, print)) catch e {
        fail match e {
          Mistake(mistake) => wrong_program(file, mistake)
          io.Error(error) => Failure.output_lost("the output is incomplete: {error}")
        }
      }
    }
  }
}

fn report(exit_code: u8, message: Str) -> u8 {
  io.report(exit_code, "robots: {system.unquoted_line(message)}")
}

fn main() -> u8 {
  command = cli.read<Command>("robots") catch e { return cli.report(e) }
  execute(command) catch failure {
    return match failure {
      :wrong_program(message) => report(1, message)
      :unreadable(message) => report(2, message)
      :output_lost(message) => report(3, message)
    }
  }

  0
}
