// Helpers for tests that run a whole program.
import ./journal { Entry, Journal }
import ./scenario
import ./simulation { Simulation }
import ./trace

pub fn simulated(program: Str, max_ticks: Int = 200) -> Simulation {
  var run = Simulation(scenario.parse(program))
  while run.goes_on(max_ticks) { run.tick() }
  run
}

pub fn story(program: Str, max_ticks: Int = 200) -> Text {
  told(simulated(program, max_ticks).journal)
}

// The story from this tick on, with just the entries that are wanted.
pub fn story_from(tick: Int, program: Str, is_wanted: fn(Entry) -> Bool) -> Text {
  excerpt(simulated(program).journal, tick, is_wanted)
}

pub fn told(journal: Journal) -> Text { excerpt(journal, 1, _ => true) }

// What the robots did, with the tick at the start of each line.
fn excerpt(journal: Journal, first_tick: Int, is_wanted: fn(Entry) -> Bool) -> Text {
  var lines = List<Text>()
  for number in 1..=journal.last_number() {
    (tick, entry) = (journal.tick_of(number), journal.entry(number))
    if tick < first_tick or entry.actor is "warehouse" | "operator" { continue }
    if is_wanted(entry) {
      lines.push("{tick} {trace.actor(entry)} {trace.deed(entry)}")
    }
  }

  lines.join("\n")
}
