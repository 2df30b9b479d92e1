// How plans and goals end, and what that does to the goals above and below them.
part of robot

fn Robot.advance(edit self, id: Int, edit journal: Journal) {
  @run(id).step_on(journal.tick)
  @settle(id, edit journal)
}

fn Run.step_on(edit self, tick: Int) {
  @next_step += 1
  @since = tick
}

// Achieves the goal if its plan is complete, which takes every subgoal that it started. That may
// complete its parent's plan too, and so on.
fn Robot.settle(edit self, first: Int, edit journal: Journal) {
  // Completing withdraws nothing.
  claim @outbox == old @outbox
  claim only_closes(old @goals, @goals)

  var id = first
  while @next_statement(@run(id)) is none and not @goals.has_open_subgoal(id) {
    // A handler only tidies up. The goal still needs another plan.
    if @run(id).is_handler { return @end_plan(id) }
    if @must_resume_first(id) { return }

    @end(id, journal.record(@step_entry(id, :achieved)), edit journal)
    if @waiting_parent(id) is some(parent) { @run(parent).step_on(journal.tick) }
    id = @goals.parent(id) else return
  }
}

fn Robot.fail_plan(
  edit self,
  id: Int,
  reason: Str,
  edit journal: Journal,
  grounds: [Ground] = [],
  setbacks: [Int] = [],
) {
  // All that the plan and its open subgoals have delegated is withdrawn. What comes next, whether
  // that's the handler or another plan, has nothing to withdraw.
  claim only_adds_withdrawals(old @outbox, @outbox, @name)
  claim (old @goals).goal(id).is_withdrawn_in(@outbox)
  claim withdraws_below(old @goals, id, @outbox)
  claim if @goals.goal(id).run is some(handler) { handler.delegated.is_empty() }
  claim only_closes(old @goals, @goals)

  run = copy @run(id)
  plan = @plans[run.plan]
  event: Event = if run.is_handler {
    :handler_failed(plan.name, reason)
  } else {
    :plan_failed(plan.name, reason)
  }

  failure = journal.record(Entry { ..@step_entry(id, event), grounds, setbacks })
  @withdraw(id, failure, edit journal)
  @goals.goal(id).setbacks.push(failure)
  @retire_subgoals(@goals.close_below(id), failure, edit journal)
  if run.is_handler or plan.handler.is_empty() { return @end_plan(id) }

  @goals.goal(id).run = Run {
    plan: run.plan,
    bindings: run.bindings[..plan.known],
    reason: failure,
    since: journal.tick,
    is_handler: true,
  }
}

fn Robot.end_plan(edit self, id: Int) {
  @goals.goal(id).run = none
  @release_body(id)
}

// A goal with no plan left fails, and so does the plan that it was a part of.
fn Robot.give_up(edit self, id: Int, grounds: [Ground], edit journal: Journal) {
  Goal { taken_on, setbacks, .. } = @goals.goal(id)
  failure = journal.record(Entry { ..@entry(id, :gave_up, taken_on), grounds, setbacks })
  @end(id, failure, edit journal)
  if @goals.parent(id) is some(parent) {
    @fail_plan(parent, "a subgoal failed", edit journal, setbacks: [failure])
  }
}

// Whether all that has happened to the goals is that some have ended.
spec fn only_closes(before: Tree<Goal>, after: Tree<Goal>) -> Bool {
  after.links.size == before.links.size and every id, link in after.links {
    (before.links[id].is_open or not link.is_open)
      and after.goal(id).occasion == before.goal(id).occasion
  }
}

spec fn Goal.is_named_by(self, goals: Filter) -> Bool {
  @occasion.trigger is :goal and goals.matches(@occasion.fact)
}

// Older goals go first, so one that matches below another just goes with it.
fn Robot.drop_matching(edit self, goals: Filter, cause: Int, edit journal: Journal) {
  // Every goal that matches has ended, and so its subgoals have too. No other is picked out.
  claim every id, link in @goals.links { not (link.is_open and @goals.goal(id).is_named_by(goals)) }
  claim before Robot.drop_goal(robot, id, _, _) { robot.goals.goal(id).is_named_by(goals) }
  claim only_adds_withdrawals(old @outbox, @outbox, @name)

  open = @goals.open_ids()
  for position, id in open {
    invariant every other, link in @goals.links {
      if link.is_open and @goals.goal(other).is_named_by(goals) { open[position..].has(other) }
    }

    occasion = @goals.goal(id).occasion
    if @goals.is_open(id) and occasion.trigger is :goal and goals.matches(occasion.fact) {
      @drop_goal(id, cause, edit journal)
    }
  }
}

// Drops the goal that the entry `delegation` sent to this robot, unless it's already over.
fn Robot.drop_assignment(edit self, delegation: Int, cause: Int, edit journal: Journal) {
  // That very instance is over, and no other is picked out, even one that's equal.
  claim (old @assignments).get(delegation) is some(id) and not @goals.is_open(id)
  claim before Robot.drop_goal(_, id, _, _) { (old @assignments).get(delegation) == id }

  id = @assignments.get(delegation) else panic("a goal arrives before its withdrawal")
  if @goals.is_open(id) { @drop_goal(id, cause, edit journal) }
}

// A plan can't go on without a subgoal that it was waiting for, but it can without one that it only
// started.
fn Robot.drop_goal(edit self, id: Int, cause: Int, edit journal: Journal) {
  claim only_closes(old @goals, @goals) and not @goals.is_open(id)

  // A goal that serves no other takes just its subgoals with it.
  claim if (old @goals).parent(id) is none {
    every other, link in old @goals.links {
      @goals.is_open(other)
        == (link.is_open and other != id and not is_below(old @goals.links, other, id))
    }
  }

  // All that the goal and its open subgoals have delegated is withdrawn.
  claim only_adds_withdrawals(old @outbox, @outbox, @name)
  claim (old @goals).goal(id).is_withdrawn_in(@outbox)
  claim withdraws_below(old @goals, id, @outbox)

  dropped = journal.record(@entry(id, :dropped, cause))
  @withdraw(id, dropped, edit journal)
  @end(id, dropped, edit journal)
  if @waiting_parent(id) is some(parent) {
    @fail_plan(parent, "a subgoal was dropped", edit journal, setbacks: [dropped])
  } else if @goals.parent(id) is some(parent) {
    @settle(parent, edit journal)
  }
}

spec fn withdraws(letter: Letter, delegation: Delegation) -> Bool {
  letter.message.to == delegation.to
    and letter.message.content is :withdraw(goal, sent)
    and goal == delegation.goal
    and sent == delegation.sent
}

// Whether the outbox takes back all that the goal's plan or handler has delegated.
spec fn Goal.is_withdrawn_in(self, outbox: [Letter]) -> Bool {
  run = @run else return true
  every delegation in run.delegated {
    any letter in outbox { withdraws(letter, delegation) }
  }
}

spec fn withdraws_below(goals: Tree<Goal>, top: Int, outbox: [Letter]) -> Bool {
  every id, link in goals.links {
    if link.is_open and is_below(goals.links, id, top) { goals.goal(id).is_withdrawn_in(outbox) }
  }
}

// Whether all that has happened to the outbox is that it has gained this robot's withdrawals.
spec fn only_adds_withdrawals(before: [Letter], after: [Letter], robot: Text) -> Bool {
  every letter in before { after.has(letter) } and every letter in after {
    before.has(letter) or (letter.from == robot and letter.message.content is :withdraw(_, _))
  }
}

// Takes back what the goal's plan or handler has delegated. `cause` is the entry that ended it.
fn Robot.withdraw(edit self, id: Int, cause: Int, edit journal: Journal) {
  claim only_adds_withdrawals(old @outbox, @outbox, @name)
  claim @goals.goal(id).is_withdrawn_in(@outbox)

  run = @goals.goal(id).run else return
  for delegation in run.delegated {
    message = Message { to: delegation.to, content: :withdraw(delegation.goal, delegation.sent) }
    sent = journal.record(@entry(id, :sent(message), cause))
    @outbox.push(Letter { from: @name, message, sent, tick: journal.tick })
  }
}

// The goal whose `achieve` step this one came from. It's the one before it in the same intention.
fn Robot.waiting_parent(self, id: Int) -> Int? {
  parent = try @goals.parent(id)
  if @goals.goal(parent).intention == @goals.goal(id).intention { parent } else { none }
}

// Closes a goal with all of its subgoals. `cause` is the entry that says why.
fn Robot.end(edit self, id: Int, cause: Int, edit journal: Journal) {
  claim only_adds_withdrawals(old @outbox, @outbox, @name)
  claim withdraws_below(old @goals, id, @outbox)
  claim if every link in old @goals.links { not (link.is_open and link.parent == id) } {
    @outbox == old @outbox
  }

  @retire_subgoals(@goals.close(id), cause, edit journal)
  @retire(id)
}

fn Robot.retire_subgoals(edit self, closed: [Int], cause: Int, edit journal: Journal) {
  claim only_adds_withdrawals(old @outbox, @outbox, @name)
  claim every id in closed { @goals.goal(id).is_withdrawn_in(@outbox) }
  claim if closed.is_empty() { @outbox == old @outbox }

  for position, id in closed {
    invariant every done in closed[..position] { @goals.goal(done).is_withdrawn_in(@outbox) }

    @withdraw(id, journal.record(@entry(id, :dropped_with_parent, cause)), edit journal)
  }

  for _, id in reverse closed { @retire(id) }
}

// Hands a closed goal's intention back to the goal that was waiting for it, or else ends it.
fn Robot.retire(edit self, id: Int) {
  @release_body(id)
  @forget_standing(id)
  intention = @goals.goal(id).intention
  if @waiting_parent(id) is some(parent) {
    @active_goals[intention] = parent
  } else {
    @active_goals.swap_remove(intention)
    @rota.leave(intention)
  }
}
