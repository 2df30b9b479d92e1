// Helpers for tests that run a whole program.
import ./journal { Journal }
import ./scenario
import ./simulation { Simulation }
import ./trace

pub fn simulated(program: Str, max_ticks: Int = 200) -> Simulation {
  var run = Simulation(scenario.parse(program))
  while run.goes_on(max_ticks) { run.tick() }
  run
}

pub fn story(program: Str, max_ticks: Int = 200) -> Text {
  told(simulated(program, max_ticks).journal)
}

// What the robots did, with the tick at the start of each line.
pub fn told(journal: Journal) -> Text {
  var lines = List<Text>()
  for number in 1..=journal.last_number() {
    entry = journal.entry(number)
    if entry.actor is "warehouse" | "operator" { continue }
    lines.push("{journal.tick_of(number)} {trace.actor(entry)} {trace.deed(entry)}")
  }

  lines.join("\n")
}
