// A robot has one body, and two intentions that both steered it would pull it back and forth
// forever. So a plan takes the body at its first physical step, or from its start if it's
// exclusive, and keeps it until it and its failure handler are over. Meanwhile only its subgoals
// can borrow it.
part of robot

// A goal with an exclusive plan waits for the body before it chooses, so that its conditions aren't
// tested in the middle of another intention's errand.
fn Robot.awaits_body(self, id: Int) -> Bool {
  holder = @body_holders.last() else return false
  goal = @goals.goal(id)
  needs_body = match goal.run {
    none => goal.options.has_exclusive_left(@plans)
    some(run) => @next_statement(run)?.step.is_physical() == true
  }

  needs_body and not @goals.is_within(id, holder)
}

fn Robot.take_body(edit self, id: Int) {
  if @body_holders.last() != id { @body_holders.push(id) }
}

// A plan's subgoals end before it does, so if it has the body, it's the last holder.
fn Robot.release_body(edit self, id: Int) {
  if @body_holders.last() == id { _ = @body_holders.pop() }
}
