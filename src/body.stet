// A robot has one body, and two intentions that both steered it would pull it back and forth
// forever. So a plan takes the body at its first physical step, or from its start if it's
// exclusive, and keeps it until it and its failure handler are over. Meanwhile only its subgoals
// can borrow it, and only an intention of higher priority can take it away.
part of robot

// A goal whose plan has taken the body, and the tick in which it did. The latest of them has it.
data Hold { goal: Int, since: Int }

// `errand` is the goal of the intention's outermost plan that had the body. `place` is where it
// has to go back to.
data Interruption { errand: Int, place: Text, origin: Origin }

type Origin =
  | lost_body(entry: Int)  // `entry` is for the last time that another intention took the body
  | called_away            // nobody took it, but the job has to go back (called_away.stet)

// These say what the rules about the body mean in the claims. `id` is the goal that an intention is
// working on.
spec fn Robot.rank(self, id: Int) -> Int {
  if not 0 <= id < @goals.links.size or every plan in @plans { plan.priority == 0 } { return 0 }
  goal = @goals.goal(id)
  if goal.run is none and @interruptions.has(goal.intention) { return goal.inherited }
  run = goal.run else return goal.options.rank(goal.inherited, @plans, @beliefs)
  max(goal.inherited, @plans.get(run.plan)?.priority else 0)
}

spec fn Robot.wants_body(self, id: Int) -> Bool {
  if not 0 <= id < @goals.links.size { return false }
  goal = @goals.goal(id)
  if @interruptions.has(goal.intention) { return true }
  run = goal.run else return any candidate in goal.options.candidates {
    not goal.options.tried.has(candidate.plan) and @plans.get(candidate.plan)?.is_exclusive == true
  }

  plan = @plans.get(run.plan) else return false
  steps = if run.is_handler { plan.handler } else { plan.steps }
  steps.get(run.next_step)?.step is some(:go(_) | :pick(_) | :put(_))
}

spec fn Robot.is_allowed_body(self, id: Int) -> Bool {
  holder = @holder else return true
  if not (0 <= id < @goals.links.size and 0 <= holder < @goals.links.size) { return false }
  (own, other) = (@goals.goal(id).intention, @goals.goal(holder).intention)
  if @interruptions.has(own) { return own == other }
  own == other
    or (not @interruptions.has(other) and is_below(@goals.links, id, holder))
    or (@active_goals.get(other) is some(rival) and @rank(id) > @rank(rival))
}

spec fn Robot.is_outranked(self, id: Int) -> Bool {
  any _, other in @active_goals {
    @wants_body(other) and @is_allowed_body(other) and @rank(other) > @rank(id)
  }
}

spec fn Robot.is_top_priority(self, top: Int) -> Bool {
  every _, id in @active_goals {
    not (@wants_body(id) and @is_allowed_body(id) and @rank(id) > top)
  }
    and (top == 0 or any _, id in @active_goals {
      @wants_body(id) and @is_allowed_body(id) and @rank(id) == top
    })
}

fn Robot.intention(self, id: Int) -> Int { @goals.goal(id).intention }

// Whether the goal's intention has lost the body to another, and has yet to resume.
inline fn Robot.is_interrupted(self, id: Int) -> Bool {
  not @interruptions.is_empty() and @interruptions.has(@intention(id))
}

// The priority of a goal, and so of the intention that's working on it.
fn Robot.priority(self, id: Int) -> Priority {
  goal = @goals.goal(id)
  if goal.run is some(run) { return max(goal.inherited, @plans[run.plan].priority) }
  if @is_interrupted(id) { return goal.inherited }
  goal.options.priority(goal.inherited, @plans, @beliefs)
}

// A goal with an exclusive plan waits for the body before it chooses, so that its plan isn't chosen
// in the middle of another intention's errand.
inline fn Robot.needs_body(self, id: Int) -> Bool {
  goal = @goals.goal(id)
  @is_interrupted(id) or match goal.run {
    none => goal.options.has_exclusive_left(@plans)
    some(run) => @next_statement(run)?.step.is_physical() == true
  }
}

// Whether the goal can have the body without interrupting anyone.
inline fn Robot.can_borrow(self, id: Int) -> Bool {
  holder = @holder else return true
  if @intention(id) == @intention(holder) { return true }
  not @is_interrupted(id) and not @is_interrupted(holder) and @goals.is_within(id, holder)
}

// An interrupted intention waits until the body comes back to it.
fn Robot.may_have_body(self, id: Int) -> Bool {
  holder = @holder else return true
  @can_borrow(id)
    or (not @is_interrupted(id) and @priority(id) > @priority(@active_goals[@intention(holder)]))
}

// The highest priority among the intentions that need the body and may have it, or else 0.
fn Robot.top_priority(self) -> Priority {
  claim if succeeds { @is_top_priority(result) }

  if @plans.all(plan => plan.priority == 0) { return 0 }
  var top: Priority = 0
  for _, id in @active_goals {
    priority = @priority(id)
    if priority > top and @needs_body(id) and @may_have_body(id) { top = priority }
  }

  top
}

// If the top priority is 0, nobody is outranked or can interrupt, so none has to be worked out.
fn Robot.awaits_body(self, id: Int, top_priority: Priority) -> Bool {
  if top_priority == 0 {
    return @holder is not none and @needs_body(id) and not @can_borrow(id)
  }

  @needs_body(id) and (@priority(id) < top_priority or not @may_have_body(id))
}

fn Robot.take_body(edit self, id: Int, edit journal: Journal) {
  if @holder == id { return }
  @interrupt_holder(id, edit journal)
  edit holds = @holds.get_or_insert(@intention(id), [])
  if holds.last()?.goal == id { _ = holds.pop() }
  holds.push(Hold { goal: id, since: journal.tick })
  @holder = id
}

// Does nothing if the body is free, or if the goal can borrow it.
fn Robot.interrupt_holder(edit self, id: Int, edit journal: Journal) {
  holder = @holder else return
  if @can_borrow(id) { return }
  intention = @intention(holder)
  origin = Origin.lost_body(journal.record(@step_entry(id, :interrupted(intention))))

  // One that's interrupted again keeps its first place.
  @interruptions.get_or_insert(intention, @new_interruption(holder, origin)).origin = origin
}

fn Robot.new_interruption(self, id: Int, origin: Origin) -> Interruption {
  Interruption { errand: @holds[@intention(id)][0].goal, place: @left_off(id), origin }
}

// A plan's subgoals end before it does, so if it has a hold, that's its intention's last. An
// interruption is over when the errand is.
fn Robot.release_body(edit self, id: Int) {
  intention = @intention(id)
  edit holds = @holds.get(intention) else return
  if holds.last()?.goal != id { return }
  _ = holds.pop()
  if holds.is_empty() {
    @holds.swap_remove(intention)
    @interruptions.swap_remove(intention)
  }

  @holder = @holds.filter_map((_, others) => copy others.last()).max_by(hold => hold.since)?.goal
}

// An interrupted intention's turn. It resumes if it can go on from here, and otherwise walks back.
// `id` is the goal that it's working on, but the steps are its errand's.
fn Robot.resume(edit self, id: Int, edit journal: Journal, act: fn(Action) -> Refusal?) {
  // It sends nothing, unless the errand fails and withdraws what it delegated.
  claim only_adds_withdrawals(old @outbox, @outbox, @name)

  intention = @intention(id)
  Interruption { errand, place, origin } = copy @interruptions[intention]
  setbacks: List<Int> = if origin is :lost_body(entry) { [entry] } else { [] }
  is_going = @goals.goal(id).run is some(run) and @next_statement(run)?.step is some(:go(_))
  can_resume = is_going or place == @place
  if can_resume {
    journal.record(Entry { ..@step_entry(errand, :resumed), setbacks })
  } else if @move_toward(errand, place, setbacks, edit journal, act) is not none {
    return
  }

  // It has resumed, or else the errand has failed on the way, and any handler goes on from here.
  @interruptions.swap_remove(intention)
  @end_call(id)
  if can_resume and @goals.goal(id).run is not none { @settle(id, edit journal) }
}

// Achieving an interrupted errand would end the interruption. So one that's complete has to resume
// first, if its intention would otherwise go on from the wrong place with anything but a `go`.
fn Robot.must_resume_first(self, id: Int) -> Bool {
  if @interruptions.get(@intention(id))?.errand != id { return false }
  var at = id
  while @waiting_parent(at) is some(parent) {
    run = @run(parent)
    if @next_statement(run, ahead: 1) is some(statement) { return statement.step is not :go(_) }

    // After a handler, the goal would go on to choose another plan.
    if run.is_handler { return true }
    at = parent
  }

  false
}
