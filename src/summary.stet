// Describes how a run ended: where everything is, what's unfinished, and who is still mistaken.
import ./beliefs { Belief }
import ./facts
import ./robot { Robot }
import ./simulation { Simulation }
import ./trace
import ./warehouse { Body, Warehouse }

pub fn of(run: Simulation) -> Text {
  var text = if run.is_at_rest {
    "At rest at tick {run.journal.tick}.\n"
  } else {
    "Stopped after tick {run.journal.tick}, before coming to rest. --ticks runs it for longer.\n"
  }

  for (place, item), count in run.warehouse.stock {
    if count > 0 {
      text.add("The warehouse has {facts.stock(place, item, count)}.\n")
    }
  }

  for number, robot in run.robots {
    text.add(describe(robot, run.warehouse.bodies[number], run.warehouse))
  }

  text
}

fn describe(robot: Robot, body: Body, warehouse: Warehouse) -> Text {
  load = if body.load is some(item) { ", holding {item}" } else { "" }
  var text = "{robot.name} is at {body.place}{load}.\n"
  for (goal, progress) in robot.unfinished() {
    state = match progress {
      :needs_plan => "has no plan yet"
      :at_line(line) => "is at line {line}"
      :awaits_subgoals => "awaits the subgoals that it started"
      :awaits_body => "awaits the body"
      :interrupted => "has yet to resume its plan"
    }

    text.add("  {robot.name}/{goal.intention} {state} for {trace.goal_name(goal.occasion)}.\n")
  }

  for _, belief in robot.beliefs.by_topic {
    if is_mistaken(belief, warehouse) { text.add("  It wrongly believes {belief}.\n") }
  }

  text
}

fn is_mistaken(belief: Belief, warehouse: Warehouse) -> Bool {
  if not belief.is_true { return false }
  match belief.fact.values {
    [:name(place)] if belief.fact.name == "blocked" => not warehouse.blocked.has(place)
    [:name(place), :name(item), count] if belief.fact.name == "stock" => {
      count != :number(warehouse.stock.get((place, item)) else 0)
    }
    else => false
  }
}
