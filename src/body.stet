// A robot has one body, and two intentions that both steered it would pull it back and forth
// forever. So a plan takes the body at its first physical step, or from its start if it's
// exclusive, and keeps it until it and its failure handler are over. Meanwhile only its subgoals
// can borrow it, and only an intention of higher priority can take it away.
part of robot

// A goal whose plan has taken the body, and the tick in which it did. The latest of them has it.
data Hold { goal: Int, since: Int }

// Where an intention first lost the body, and the entry for the last time that it did.
data Interruption { place: Text, entry: Int }

// One intention's plans that have taken the body. The outermost comes first, and is the errand.
data Errand { holds: List<Hold> = [], interruption: Interruption? = none }

fn Robot.intention(self, id: Int) -> Int { @goals.goal(id).intention }

// Whether the goal's intention has lost the body to another, and has yet to resume.
fn Robot.is_interrupted(self, id: Int) -> Bool {
  @errands.get(@intention(id))?.interruption is not none
}

// The priority of a goal, and so of the intention that's working on it.
fn Robot.priority(self, id: Int) -> Priority {
  goal = @goals.goal(id)
  if goal.run is some(run) { return max(goal.inherited, @plans[run.plan].priority) }
  if not goal.options.has_exclusive_left(@plans) { return goal.inherited }
  goal.options.priority(goal.inherited, @plans, @beliefs)
}

// A goal with an exclusive plan waits for the body before it chooses, so that its conditions aren't
// tested in the middle of another intention's errand.
fn Robot.needs_body(self, id: Int) -> Bool {
  if @is_interrupted(id) { return true }
  goal = @goals.goal(id)
  match goal.run {
    none => goal.options.has_exclusive_left(@plans)
    some(run) => @next_statement(run)?.step.is_physical() == true
  }
}

// Whether the goal can have the body without interrupting `holder`.
fn Robot.can_borrow(self, id: Int, holder: Int) -> Bool {
  @intention(id) == @intention(holder)
    or (not @is_interrupted(holder) and @goals.is_within(id, holder))
}

fn Robot.may_have_body(self, id: Int) -> Bool {
  holder = @holder else return true
  @can_borrow(id, holder) or @priority(id) > @priority(@active_goals[@intention(holder)])
}

// The highest priority among the intentions that need the body and may have it, or else 0.
fn Robot.top_priority(self) -> Priority {
  var top: Priority = 0
  for _, id in @active_goals {
    priority = @priority(id)
    if priority > top and @needs_body(id) and @may_have_body(id) { top = priority }
  }

  top
}

fn Robot.awaits_body(self, id: Int, top_priority: Priority) -> Bool {
  @needs_body(id) and not (@may_have_body(id) and @priority(id) >= top_priority)
}

fn Robot.take_body(edit self, id: Int, edit journal: Journal) {
  if @holder == id { return }
  @interrupt_holder(id, edit journal)
  edit errand = @errands.get_or_insert(@intention(id), Errand {})
  if errand.holds.last()?.goal == id { _ = errand.holds.pop() }
  errand.holds.push(Hold { goal: id, since: journal.tick })
  @holder = id
}

// Does nothing if the body is free, or if the goal can borrow it.
fn Robot.interrupt_holder(edit self, id: Int, edit journal: Journal) {
  holder = @holder else return
  if @can_borrow(id, holder) { return }
  intention = @intention(holder)
  entry = journal.record(@step_entry(id, :interrupted(intention)))
  place = copy (@errands[intention].interruption?.place else @place)
  @errands[intention].interruption = Interruption { place, entry }
}

// A plan's subgoals end before it does, so if it has a hold, that's its intention's last. An
// interruption is over when the errand is.
fn Robot.release_body(edit self, id: Int) {
  intention = @intention(id)
  edit errand = @errands.get(intention) else return
  if errand.holds.last()?.goal != id { return }
  _ = errand.holds.pop()
  if errand.holds.is_empty() { @errands.swap_remove(intention) }
  @holder =
    @errands.filter_map((_, other) => copy other.holds.last()).max_by(hold => hold.since)?.goal
}

// An interrupted intention's turn. It resumes if it can go on from here, and otherwise walks back.
// `id` is the goal that it's working on, but the steps are its errand's.
fn Robot.resume(edit self, id: Int, edit journal: Journal, act: fn(Action) -> Refusal?) {
  intention = @intention(id)
  errand = @errands[intention].holds[0].goal
  Interruption { place, entry } =
    copy @errands[intention].interruption else panic("only an interrupted intention resumes")

  // Its priority may have risen while it waited, so that it takes the body back before it's let go.
  if @holder != @errands[intention].holds.last()?.goal {
    @interrupt_holder(errand, edit journal)
    for edit hold in @errands[intention].holds { hold.since = journal.tick }
    @holder = @errands[intention].holds.last()?.goal
  }

  is_going = @goals.goal(id).run is some(run) and @next_statement(run)?.step is some(:go(_))
  if is_going or place == @place {
    journal.record(Entry { ..@step_entry(errand, :resumed), setbacks: [entry] })
    @errands[intention].interruption = none
    if @goals.goal(id).run is not none { @settle(id, edit journal) }
  } else if @move_toward(errand, place, [entry], edit journal, act) is none {
    // The errand has failed. If it has a handler, that goes on from here.
    if edit @errands.get(intention) is some(failed) { failed.interruption = none }
  }
}

// Achieving an interrupted errand would end the interruption. So one that's complete has to resume
// first, if its intention would otherwise go on from the wrong place with anything but a `go`.
fn Robot.must_resume_first(self, id: Int) -> Bool {
  if not @is_interrupted(id) or @errands[@intention(id)].holds[0].goal != id { return false }
  var at = id
  while @waiting_parent(at) is some(parent) {
    run = @run(parent)
    if @next_statement(run, ahead: 1) is some(statement) { return statement.step is not :go(_) }

    // After a handler, the goal would go on to choose another plan.
    if run.is_handler { return true }
    at = parent
  }

  false
}
