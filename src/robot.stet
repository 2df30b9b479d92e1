// One robot's mind and its reasoning cycle. It's never given the warehouse: it learns through
// `perceive`, and acts through a function that only says whether an action worked.
part news, steps, outcomes, body, called_away

import ./beliefs { Belief, Beliefs }
import ./choice { Candidate, Occasion, Options }
import ./conditions { Condition, Ground, add_hindrances, can_hold, solve }
import ./facts { Fact, Percept, Value }
import ./floor { Floor }
import ./journal { Entry, Event, Journal, Subject }
import ./messages { Letter, Message, everyone, operator }
import ./navigation { Way }
import ./patterns { Filter, Mistake }
import ./plans { Plan, Priority, Statement }
import ./rota { Rota }
import ./scenario { Design }
import ./senses { Action, Refusal, View }
import ./tree { Tree, is_below, root_of }

// What gives rise to a goal, and how the journal should account for it.
data Prompt { occasion: Occasion, cause: Int? = none, grounds: List<Ground> = [] }

// A goal that a plan has handed on. `sent` is the entry for that.
data Delegation { to: Text, goal: Fact, sent: Int }

// A plan in progress, or its failure handler.
data Run {
  plan: Int,
  bindings: List<Value>,
  reason: Int,  // the entry that the next step follows from
  since: Int,   // the tick at which it reached that step
  next_step: Int = 0,
  is_handler: Bool = false,
  delegated: List<Delegation> = [],
}

// A goal instance, or a reaction to a belief, which is treated like a goal with only one plan.
// `taken_on` and `setbacks` are entries in the journal. A goal with no `run` needs a plan.
data Goal {
  occasion: Occasion,
  intention: Int,
  options: Options,
  taken_on: Int,
  inherited: Priority,  // its parent's, which can't change while the subgoal is open
  setbacks: List<Int> = [],
  run: Run? = none,
}

pub type Robot {
  pub readonly name: Text,
  pub readonly beliefs: Beliefs = Beliefs(),
  plans: List<Plan>,
  floor: Floor,
  fleet: List<Text>,
  outbox: List<Letter> = [],
  place: Text,
  goals: Tree<Goal> = Tree.new(),
  rota: Rota = Rota(),
  intention_count: Int = 0,

  // An intention is a chain of goals, each waiting for the next. This has the last of each chain.
  active_goals: Map<Int, Int> = Map(),

  // Each intention's plans that have the body, or have lent it or lost it, the outermost first.
  holds: Map<Int, List<Hold>> = Map(),

  // The goal whose plan has the body now.
  holder: Int? = none,

  // The intentions that have yet to resume.
  interruptions: Map<Int, Interruption> = Map(),

  // Whether each job is called away, by its top goal. This belongs to called_away.stet.
  standings: Map<Int, Standing> = Map(),

  // The goals that were delegated to it, by the entry that sent each.
  assignments: Map<Int, Int> = Map(),

  // An item that it has found none of since it last looked.
  missed: Value? = none,
}

pub fn Robot.new(design: Design, floor: Floor, fleet: [Text]) -> Robot {
  Robot { name: design.name, plans: design.plans, floor, fleet, place: design.start }
}

pub fn Robot.take_outbox(edit self) -> List<Letter> { replace(edit @outbox, []) }

fn Robot.new_intention(edit self) -> Int {
  @intention_count += 1
  @rota.join(@intention_count)
  @intention_count
}

fn Robot.pursue(
  edit self,
  goal: Fact,
  asker: Str,
  parent: Int?,
  intention: Int,
  cause: Int,
  edit journal: Journal,
) -> ignorable Int {
  occasion = Occasion { trigger: :goal, fact: goal, supplier: :name(asker) }
  candidates = choice.candidates(@plans, @name, occasion)
  @take_on(Prompt { occasion, cause }, candidates, parent, intention, edit journal)
}

// Returns the new goal's id.
fn Robot.take_on(
  edit self,
  prompt: Prompt,
  take candidates: List<Candidate>,
  parent: Int?,
  intention: Int,
  edit journal: Journal,
) -> ignorable Int {
  Prompt { occasion, cause, grounds } = prompt
  taken_on = journal.last_number() + 1
  inherited = if parent is some(above) { @priority(above) } else { 0 }
  goal = Goal { occasion, intention, options: Options(candidates), taken_on, inherited }
  id = @goals.add(parent, goal)
  @active_goals[intention] = id
  journal.record(Entry { ..@entry(id, :took_on(parent), cause), grounds })
  id
}

// The second half of a tick: one intention chooses a plan, takes a step or works on resuming.
// Returns false if none could.
pub fn Robot.take_turn(edit self, edit journal: Journal, act: fn(Action) -> Refusal?) -> Bool {
  // The rota is told just which intentions are runnable, and the one that it picks gets the turn.
  claim before Rota.next(rota, can_run) {
    every position, place in rota.line {
      (old @active_goals).get(place.intention) is some(id)
        and can_run.get(position) == (old self).is_runnable(id, old journal.tick)
    }
  }

  claim if succeeds {
    Rota.next.calls.size == 1
      and result == any Rota.next(_, _) returned picked { picked is not none }
  }

  claim if succeeds and result {
    Robot.choose_plan.calls.size + Robot.take_step.calls.size + Robot.resume.calls.size == 1
  }

  claim before Robot.choose_plan(_, id, _) {
    last Rota.next returned some(picked) and (old @active_goals).get(picked) == id
  }

  claim before Robot.take_step(_, id, _, _) {
    last Rota.next returned some(picked) and (old @active_goals).get(picked) == id
  }

  claim before Robot.resume(_, id, _, _) {
    last Rota.next returned some(picked) and (old @active_goals).get(picked) == id
  }

  // An intention that needs the body never gets the turn while one of higher priority needs it and
  // may have it.
  claim if last Rota.next returned some(picked) and (old @active_goals).get(picked) is some(id) {
    not ((old self).wants_body(id) and (old self).is_outranked(id))
  }

  // Only a new goal instance starts with nothing tried.
  claim never uses Options.new except [Robot.take_on]

  // Thinking and acting add no belief.
  claim every topic, belief in @beliefs.by_topic { (old @beliefs.by_topic).get(topic) == belief }
  claim never uses Journal.entry

  // It signs its own name, and reports only the counts and blockages that it believes.
  claim every letter in @outbox {
    (old @outbox).has(letter) or (letter.from == @name and is_founded(letter, old @beliefs))
  }

  top = @top_priority()
  can_run = @rota.line.map(place => @can_run(@active_goals[place.intention], journal.tick, top))
  intention = @rota.next(can_run) else return false
  id = @active_goals[intention]
  if not @goals.is_open(id) { panic("a goal that has ended never gets a turn") }

  if @is_interrupted(id) {
    @resume(id, edit journal, act)
  } else if @must_go_back(id) {
    @start_back(id, edit journal, act)
  } else if @goals.goal(id).run is none {
    @choose_plan(id, edit journal)
  } else {
    @take_step(id, edit journal, act)
  }

  true
}

// What "runnable" means in the rule that no runnable intention is starved. `id` is the goal that
// the intention is working on.
spec fn Robot.is_runnable(self, id: Int, tick: Int) -> Bool {
  if not 0 <= id < @goals.links.size { return false }
  goal = @goals.goal(id)
  may_move = @is_allowed_body(id) and not @is_outranked(id)
  if @interruptions.has(goal.intention) { return may_move }

  run = goal.run
    else return may_move or every candidate in goal.options.candidates {
      goal.options.tried.has(candidate.plan) or @plans.get(candidate.plan)?.is_exclusive != true
    }

  plan = @plans.get(run.plan) else return false
  steps = if run.is_handler { plan.handler } else { plan.steps }
  statement = steps.get(run.next_step) else return false
  match statement.step {
    :go(_) | :pick(_) | :put(_) => may_move
    :wait(ticks) => tick >= run.since + ticks
    :wait_until(condition, limit) => {
      can_hold(condition.tests, @beliefs, run.bindings)
        or (limit is some(ticks) and tick >= run.since + ticks)
    }
    :achieve(_) | :start(_) | :drop(_) | :check(_) | :abandon | :send(_) | :forget(_) => true
  }
}

fn Robot.can_run(self, id: Int, tick: Int, top_priority: Priority) -> Bool {
  proved require @is_top_priority(top_priority) and any _, active in @active_goals { active == id }
  claim if succeeds { result == @is_runnable(id, tick) }

  if @awaits_body(id, top_priority) { return false }
  if @is_interrupted(id) { return true }
  run = @goals.goal(id).run else return true
  statement = @next_statement(run) else return false
  if statement.step.time_limit() is some(limit) and tick - run.since >= limit { return true }
  match statement.step {
    :wait(_) => false
    :wait_until(condition, _) => solve(condition, @beliefs, run.bindings) is not none
    else => true
  }
}

// Whether an intention will be able to run later, even if nothing else happens.
pub fn Robot.is_counting_down(self) -> Bool {
  @active_goals.any((_, id) => {
    @goals.goal(id).run is some(run)
      and @next_statement(run)?.step.time_limit() is not none
      and not @is_interrupted(id)
  })
}

fn Robot.choose_plan(edit self, id: Int, edit journal: Journal) {
  // The choice is made from the robot's own beliefs, and from all that this instance has tried.
  claim before Options.choose(options, plans, beliefs) {
    options == (old @goals).goal(id).options
      and plans == old @plans
      and identical(beliefs, old @beliefs)
  }

  // It gives up only if nothing was chosen, and otherwise begins what was.
  claim before Robot.give_up(_, _, _, _) { last Options.choose returned none }
  claim if succeeds { Robot.give_up called or Robot.settle called }
  claim before Robot.settle(robot, _, _) {
    last Options.choose returned some(picked)
      and robot.goals.goal(id).run?.plan == picked.plan
      and robot.goals.goal(id).run?.bindings == picked.solution.bindings
  }

  // That's a plan that the instance hadn't tried, and now has.
  claim before Robot.settle(robot, _, _) {
    Goal { run, options, .. } = robot.goals.goal(id)
    tried = (old @goals).goal(id).options.tried
    run is some(begun) and not tried.has(begun.plan) and options.tried == tried + [begun.plan]
  }

  outcome = @goals.goal(id).options.choose(@plans, @beliefs)
  grounds = @goals.goal(id).options.grounds(outcome, @plans, @beliefs)
  chosen = outcome else return @give_up(id, grounds, edit journal)
  plan = @plans[chosen.plan]
  goal = @goals.goal(id)
  reason = journal.record(Entry {
    ..@entry(id, :chose(plan.name, plan.line), goal.taken_on),
    grounds,
    setbacks: goal.setbacks,
  })

  bindings = chosen.solution.bindings
  @goals.goal(id).run = Run { plan: chosen.plan, bindings, reason, since: journal.tick }
  if plan.is_exclusive { @take_body(id, edit journal) }
  @settle(id, edit journal)
}

fn Robot.run(self, id: Int) -> edit Run { @goals.goal(id).run else panic("the goal has a plan") }

// Returns none once the plan has taken its last step.
fn Robot.next_statement(self, run: Run, ahead: Size = 0) -> read Statement? {
  plan = @plans[run.plan]
  at = run.next_step + ahead
  if run.is_handler { plan.handler.get(at) } else { plan.steps.get(at) }
}

pub type Progress = needs_plan | at_line(Int) | awaits_subgoals | awaits_body | interrupted

// Returns the goal that each intention is working on, and how far it has got.
pub fn Robot.unfinished(self) -> List<(Subject, Progress)> {
  // A run that's cut short may have a mistake ahead of it, in a condition that decides a priority.
  // The run never reached it, so it isn't reported, and whoever it might hold up awaits the body.
  top = @top_priority() catch Mistake(_) { 9 }
  @active_goals.keys().sorted().map(intention => {
    id = @active_goals[intention]
    (@subject(id), @progress(id, top) catch Mistake(_) { Progress.awaits_body })
  })
}

fn Robot.progress(self, id: Int, top_priority: Priority) -> Progress {
  if @is_interrupted(id) { return :interrupted }
  if @awaits_body(id, top_priority) { return :awaits_body }
  run = @goals.goal(id).run else return :needs_plan
  :at_line(@next_statement(run)?.line else return :awaits_subgoals)
}

fn Robot.subject(self, id: Int) -> Subject {
  Subject { id, intention: @goals.goal(id).intention, occasion: @goals.goal(id).occasion }
}

fn Robot.entry(self, id: Int, take event: Event, cause: Int?) -> Entry {
  Entry { actor: @name, event, subject: @subject(id), cause }
}

// An entry for something that the goal's plan did.
fn Robot.step_entry(self, id: Int, take event: Event) -> Entry {
  @entry(id, event, @run(id).reason)
}
