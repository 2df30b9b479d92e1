// Helpers for tests in which urgent work moves a robot.
import ./journal { Entry }
import ./stories { simulated, story_from }

// Puts a program on the usual floor, which takes its first two lines.
pub fn on_the_floor(rest: Str) -> Text { "path dock - aisle - shelf\npath aisle - exit\n{rest}" }

// What the robot does from this tick on, leaving out what it sees and hears.
pub fn deeds_from(tick: Int, program: Str) -> Text {
  story_from(tick, program, entry => entry.subject is not none)
}

// An alarm from tick 10 to tick 20 takes the robot from the shelf to the exit. Returns what it does
// from tick 12 on. Of its reaction to the alarm, that only shows whom it interrupts.
pub fn around_an_alarm(plans: Str) -> Text {
  program = """
    path shelf - aisle - exit; stock shelf bolts 1
    robot ada at shelf \{
      priority 5 plan flee on belief alarm \{ go exit; wait until not alarm }
      {plans}
    }
    ask ada order; at 10 tell ada alarm; at 20 tell ada not alarm
    """

  story_from(12, program, entry => {
    entry.subject?.occasion.trigger is some(:goal) or entry.event is :interrupted(_)
  })
}

pub type Place = north | dock | south | exit
type Level = Int where 1 <= it <= 4
type Gap = Int where 0 <= it <= 8

// Each call is the ticks since the last one, and the values of a goal `call(Level, Place)`.
pub type Calls = List<(Gap, Level, Place)> where it.size <= 8

// Ada starts at the dock, and is asked for each call, counting from the tick `start`. She has to
// finish everything. Returns each entry, with where she was after it.
pub fn placed_entries(program: Str, start: Int, calls: Calls) -> List<(Entry, Text)> {
  var script = "", tick = start
  for (gap, level, place) in calls {
    tick += gap
    script.add("at {tick} ask ada call({level}, {place.name})\n")
  }

  run = simulated("{program}\n{script}", 1000)
  expect run.is_at_rest and run.robots[0].unfinished().is_empty()
  var here = "dock", entries = List<(Entry, Text)>()
  for number in 1..=run.journal.last_number() {
    entry = run.journal.entry(number)
    if entry.event is :acted(:move(place)) { here = place }
    entries.push((entry, here))
  }

  entries
}
