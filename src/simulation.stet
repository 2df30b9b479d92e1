// Runs a scenario one tick at a time. This is the only place where minds meet the warehouse.
import ./journal { Entry, Journal }
import ./messages { Letter, operator }
import ./robot { Robot }
import ./scenario { Cue, Scenario }
import ./warehouse { Warehouse, warehouse_name }

pub type Simulation {
  pub readonly warehouse: Warehouse,
  pub readonly robots: List<Robot>,
  pub readonly journal: Journal = Journal(),

  // Nothing is left to happen.
  pub readonly is_at_rest: Bool = false,
  script: List<Cue>,
  next_cue: Int = 0,

  // What robots send in one tick arrives in the next, ahead of what the operator sends in that one.
  mail: List<Letter> = [],
}

pub fn Simulation.new(scenario: Scenario) -> Simulation {
  fleet = scenario.robots.map(design => design.name)
  Simulation {
    warehouse: Warehouse(scenario.floor, scenario.robots.map(design => design.start)),
    robots: scenario.robots.map(design => Robot(design, scenario.floor, fleet)),
    script: scenario.script,
  }
}

pub fn Simulation.goes_on(self, max_ticks: Int) -> Bool {
  not @is_at_rest and @journal.tick < max_ticks
}

// Every robot looks before any acts, so two can reach for the same item in one tick.
pub fn Simulation.tick(edit self) {
  // Only the script can make or remove items, or block a place.
  claim never uses Warehouse.apply except [Simulation.play_script]

  // There are as many looks, and as many offers of a turn, as there are robots.
  claim if succeeds {
    Robot.perceive.calls.size == @robots.size and Robot.take_turn.calls.size == @robots.size
  }

  // No robot's cancel or withdrawal is read ahead of a goal that a robot asks in the same tick,
  // whichever of them was declared first. The operator has the last word.
  claim before Robot.perceive(_, _, mail, _) {
    every position, later in mail {
      every earlier in mail[..position] {
        later.from == operator
          or (earlier.from != operator
            and (earlier.message.content is not :cancel(_) | :withdraw(_, _)
              or later.message.content is :cancel(_) | :withdraw(_, _)))
      }
    }
  }

  // The run doesn't rest while a letter is on its way.
  claim if succeeds and @is_at_rest { @mail.is_empty() }

  @journal.start_tick()
  @play_script()
  @mail.sort_by(letter => (letter.reading_group(), letter.sent))
  letters = replace(edit @mail, [])
  for number, edit robot in @robots {
    robot.perceive(@warehouse.view(number), letters, edit @journal)
  }

  var is_busy = @next_cue < @script.size
  for number, edit robot in @robots {
    took_turn = robot.take_turn(edit @journal, action => @warehouse.perform(number, action))
    @mail.append(robot.take_outbox())
    if took_turn or robot.is_counting_down() { is_busy = true }
  }

  // A withdrawal takes no turn, so one can be on its way though nobody had one.
  @is_at_rest = not is_busy and @mail.is_empty()
}

fn Simulation.play_script(edit self) {
  while @script.get(@next_cue) is some(cue) and cue.tick == @journal.tick {
    @next_cue += 1
    match cue.happening {
      :change(change) => {
        @warehouse.apply(change)
        @journal.record(Entry { actor: warehouse_name, event: :changed(change) })
      }
      :message(message) => {
        sent = @journal.record(Entry { actor: operator, event: :sent(message) })
        @mail.push(Letter { from: operator, message, sent, tick: @journal.tick })
      }
    }
  }
}
