// A robot has one body, and two intentions that both steered it would pull it back and forth
// forever. So a plan takes the body at its first physical step, or from its start if it's
// exclusive, and keeps it until it and its failure handler are over. Meanwhile only its subgoals
// can borrow it.
part of robot

// The priority of a goal, and so of the intention that's working on it.
fn Robot.priority(self, id: Int) -> Priority {
  goal = @goals.goal(id)
  if goal.run is some(run) { return max(goal.inherited, @plans[run.plan].priority) }
  if not goal.options.has_exclusive_left(@plans) { return goal.inherited }
  goal.options.priority(goal.inherited, @plans, @beliefs)
}

// A goal with an exclusive plan waits for the body before it chooses, so that its conditions aren't
// tested in the middle of another intention's errand.
fn Robot.needs_body(self, id: Int) -> Bool {
  goal = @goals.goal(id)
  match goal.run {
    none => goal.options.has_exclusive_left(@plans)
    some(run) => @next_statement(run)?.step.is_physical() == true
  }
}

fn Robot.may_have_body(self, id: Int) -> Bool {
  holder = @body_holders.last() else return true
  @goals.is_within(id, holder)
}

// The highest priority among the intentions that need the body and may have it, or else 0.
fn Robot.top_priority(self) -> Priority {
  var top: Priority = 0
  for _, id in @active_goals {
    priority = @priority(id)
    if priority > top and @needs_body(id) and @may_have_body(id) { top = priority }
  }

  top
}

fn Robot.awaits_body(self, id: Int, top_priority: Priority) -> Bool {
  @needs_body(id) and not (@may_have_body(id) and @priority(id) >= top_priority)
}

fn Robot.take_body(edit self, id: Int) {
  if @body_holders.last() != id { @body_holders.push(id) }
}

// A plan's subgoals end before it does, so if it has the body, it's the last holder.
fn Robot.release_body(edit self, id: Int) {
  if @body_holders.last() == id { _ = @body_holders.pop() }
}
