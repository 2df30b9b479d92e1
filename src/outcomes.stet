// How plans and goals end, and what that does to the goals above and below them.
part of robot

fn Robot.advance(edit self, id: Int, edit journal: Journal) {
  @run(id).step_on(journal.tick)
  @settle(id, edit journal)
}

fn Run.step_on(edit self, tick: Int) {
  @next_step += 1
  @since = tick
}

// Achieves the goal if its plan is complete. That may complete its parent's plan too, and so on.
fn Robot.settle(edit self, first: Int, edit journal: Journal) {
  var id = first
  while @next_statement(@run(id)) is none {
    // A handler only tidies up. The goal still needs another plan.
    if @run(id).is_handler { return @end_plan(id) }

    journal.record(@step_entry(id, :achieved))
    @end(id)
    id = @goals.parent(id) else return
    @run(id).step_on(journal.tick)
  }
}

fn Robot.fail_plan(
  edit self,
  id: Int,
  reason: Str,
  edit journal: Journal,
  grounds: [Ground] = [],
  setbacks: [Int] = [],
) {
  run = copy @run(id)
  plan = @plans[run.plan]
  event: Event = if run.is_handler {
    :handler_failed(plan.name, reason)
  } else {
    :plan_failed(plan.name, reason)
  }

  failure = journal.record(Entry { ..@step_entry(id, event), grounds, setbacks })
  @goals.goal(id).setbacks.push(failure)
  if run.is_handler or plan.handler.is_empty() { return @end_plan(id) }

  @goals.goal(id).run = Run {
    plan: run.plan,
    bindings: run.bindings[..plan.known],
    reason: failure,
    since: journal.tick,
    is_handler: true,
  }
}

fn Robot.end_plan(edit self, id: Int) { @goals.goal(id).run = none }

// A goal with no plan left fails, and so does the plan that it was a part of.
fn Robot.give_up(edit self, id: Int, edit journal: Journal) {
  Goal { taken_on, setbacks, .. } = @goals.goal(id)
  failure = journal.record(Entry { ..@entry(id, :gave_up, taken_on), setbacks })
  @end(id)
  if @goals.parent(id) is some(parent) {
    @fail_plan(parent, "a subgoal failed", edit journal, setbacks: [failure])
  }
}

// Closes a goal, and hands its intention back to the goal that was waiting for it, if any.
fn Robot.end(edit self, id: Int) {
  _ = @goals.close(id)
  intention = @goals.goal(id).intention
  if @goals.parent(id) is some(parent) {
    @active_goals[intention] = parent
  } else {
    @active_goals.swap_remove(intention)
    @rota.leave(intention)
  }
}
