// The `robots` command. It reads a program, runs it, and prints what happened.
import cli
import io
import system
import ./journal { Entry }
import ./patterns { Mistake }
import ./scenario
import ./simulation { Simulation }
import ./summary
import ./trace
import ./why

// Runs warehouse robots that have beliefs, goals and plans.
type Command =
  | run(file: cli.FileOrDash, Run)  // print the trace of a program, and how things ended
  | why(file: cli.FileOrDash, entry: EntryNumber, Why)  // explain the entry that has this number

data Run {
  why: Bool,                     // explain each action and each message of a robot
  ticks: Ticks = default_ticks,  // stop after N ticks, even if the robots are still busy
}

data Why {
  ticks: Ticks = default_ticks,  // look for the entry in the first N ticks
}

const default_ticks = 1000

type Ticks = Int where it >= 0
type EntryNumber = Int where it >= 1

Command is cli.Cli
Run is cli.Cli { ticks as "--ticks N" }
Why is cli.Cli { ticks as "--ticks N" }

type Failure = wrong_program(Text) | bad_request(Text) | output_lost(Text)

fn wrong_program(file: cli.FileOrDash, mistake: Mistake) -> Failure {
  :wrong_program("{file.text()}:{mistake.line}: {mistake.message}")
}

fn load(file: cli.FileOrDash) -> Simulation {
  bytes = io.reader_or_stdin(file.path()).read_all() catch e { fail Failure.bad_request("{e}") }
  text = bytes.utf8() else fail Failure.bad_request("{file.text()} isn't UTF-8 text")
  Simulation(scenario.parse(text) catch e { fail wrong_program(file, e) })
}

// Returns a mistake in place of failing, since the entries that led up to it still need showing.
fn tick(edit run: Simulation) -> Mistake? {
  run.tick() catch e { return e }
  none
}

fn is_deed(entry: Entry) -> Bool {
  entry.subject is not none and entry.event is :acted(_) | :was_refused(_, _) | :sent(_)
}

fn print_run(edit run: Simulation, options: Run, print: fn([u8]) fails io.Error) {
  while run.goes_on(options.ticks) {
    first = run.journal.last_number() + 1
    mistake = tick(edit run)
    for number in first..=run.journal.last_number() {
      print("{trace.line(run.journal, number)}\n")
      if options.why and is_deed(run.journal.entry(number)) {
        for line in why.explain(run.journal, number).lines() { print("     {line}\n") }
      }
    }

    if mistake is some(found) { fail found }
  }

  print("\n{summary.of(run)}")
}

// A run is the same every time, so an entry is found by running the program again.
fn print_why(edit run: Simulation, number: Int, options: Why, print: fn([u8]) fails io.Error) {
  while run.journal.last_number() < number {
    if not run.goes_on(options.ticks) {
      last = "the trace ends at #{run.journal.last_number()}, after tick {run.journal.tick}"
      fail Failure.bad_request("there's no entry #{number}: {last}")
    }

    if tick(edit run) is some(mistake) and run.journal.last_number() < number { fail mistake }
  }

  print(why.answer(run.journal, number))
}

fn execute(command: Command) {
  file = match command {
    :run(named, _) | :why(named, _, _) => named
  }

  var run = load(file)
  io.with_stdout(print => match command {
    :run(_, options) => print_run(edit run, options, print)
    :why(_, number, options) => print_why(edit run, number, options, print)
  }) catch e {
    fail match e {
      Failure(failure) => failure
      Mistake(mistake) => wrong_program(file, mistake)
      io.Error(error) => Failure.output_lost("the output is incomplete: {error}")
    }
  }
}

fn report(exit_code: u8, message: Str) -> u8 {
  io.report(exit_code, "robots: {system.unquoted_line(message)}")
}

fn main() -> u8 {
  command = cli.read<Command>("robots") catch e { return cli.report(e) }
  execute(command) catch failure {
    return match failure {
      :wrong_program(message) => report(1, message)
      :bad_request(message) => report(2, message)
      :output_lost(message) => report(3, message)
    }
  }

  0
}
