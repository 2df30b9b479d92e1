// A slow, plain version of the reasoning cycle, written from README.md and NOTES.md. It keeps one
// list of goals, and works out all else from that whenever it's needed. It calls the program's own
// code only to find a route and to act on the warehouse, which have their own checks.
import ./beliefs { Belief, Beliefs }
import ./choice { Occasion }
import ./conditions { Ground, Solution }
import ./facts { Fact, Value }
import ./journal { Entry, Event, Subject }
import ./messages { Content, Message }
import ./navigation { Way }
import ./patterns { Filter, Template }
import ./plain_beliefs {
  Memory, evaluate, filter_of, fits, goes_back_to_sight, joined, supplier, unify,
}
import ./plans { Draft, Plan, Statement, Trigger }
import ./scenario { Scenario }
import ./senses { Action }
import ./warehouse { Warehouse }

// What the robots share. `entries` is the journal, in which a message is known by its number.
data World {
  warehouse: Warehouse,
  fleet: List<Text>,
  tick: Int = 0,
  entries: List<(Int, Entry)> = [],
}

fn World.note(edit self, take entry: Entry) -> ignorable Int {
  @entries.push((@tick, entry))
  @entries.size
}

// The robots' other mail is read first, then their cancels and withdrawals, then the operator's.
fn World.mail_group(self, sent: Int) -> Int {
  entry = @entries[sent - 1].1
  if entry.actor == "operator" { return 2 }
  if entry.event is :sent(Message { content: :cancel(_) | :withdraw(_, _), .. }) { 1 } else { 0 }
}

// `untried` has the plans whose triggers fit, with the variables that those bound. `steps` has
// what's left of the plan or its handler, and `began` is the entry that set it going. An errand
// that's `interrupted` has the place to go back to, and the entry for the latest interruption, if
// there was one. A job's top goal has whether the job `has_acted`, and where it was `called_from`.
data Goal {
  occasion: Occasion,
  intention: Int,
  parent: Int?,
  untried: List<(Plan, List<Value>)>,
  taken_on: Int,
  is_open: Bool = true,
  setbacks: List<Int> = [],
  plan: Plan? = none,
  is_in_handler: Bool = false,
  steps: List<Statement> = [],
  bindings: List<Value> = [],
  began: Int = 0,
  reason: Int = 0,
  since: Int = 0,
  interrupted: (Text, Int?)? = none,
  has_acted: Bool = false,
  called_from: Text? = none,
}

// `queue` has every intention that there has been, starting with the one that has waited longest.
// `holders` has the goals whose plans have taken the body, in the order that they last did.
// `overtaken` pairs each intention that's waiting for a turn with those that went ahead of it.
data Mind {
  name: Text,
  body: Int,
  plans: List<Plan>,
  memory: Memory = Memory {},
  goals: List<Goal> = [],
  queue: List<Int> = [],
  holders: List<Int> = [],
  overtaken: List<(Int, Int)> = [],
}

fn Mind.open_goals(self) -> List<Int> {
  List.filled_by(@goals.size, id => id).filter(id => @goals[id].is_open)
}

fn Mind.is_within(self, id: Int, top: Int) -> Bool {
  id == top or (@goals[id].parent is some(parent) and @is_within(parent, top))
}

fn Mind.job(self, id: Int) -> Int {
  if @goals[id].parent is some(parent) { @job(parent) } else { id }
}

fn Mind.subgoals(self, top: Int) -> List<Int> {
  @open_goals().filter(id => id != top and @is_within(id, top))
}

fn Mind.is_awaited(self, id: Int) -> Bool {
  @goals[id].parent is some(parent) and @goals[parent].intention == @goals[id].intention
}

fn Mind.entry(self, id: Int, take event: Event, cause: Int?) -> Entry {
  subject = Subject { id, intention: @goals[id].intention, occasion: @goals[id].occasion }
  Entry { actor: @name, event, subject, cause }
}

fn Mind.deed(self, id: Int, take event: Event) -> Entry { @entry(id, event, @goals[id].reason) }

fn Mind.fitting(self, occasion: Occasion) -> List<(Plan, List<Value>)> {
  @plans.filter_map(plan => {
    if plan.trigger != occasion.trigger or plan.pattern.name != occasion.fact.name { return none }
    values = occasion.fact.values + [occasion.supplier]
    (plan, try unify(plan.pattern.arguments + [plan.supplier], values, [:name(@name)]))
  })
}

fn Mind.new_intention(edit self) -> Int {
  @queue.push(@queue.size + 1)
  @queue.size
}

fn Mind.pursue(
  edit self,
  edit world: World,
  occasion: Occasion,
  parent: Int?,
  intention: Int,
  cause: Int,
) {
  taken_on = world.entries.size + 1
  @goals.push(Goal { occasion, intention, parent, untried: @fitting(occasion), taken_on })
  world.note(@entry(@goals.size - 1, :took_on(parent), cause))
}

// Something to react to, and the plans that it triggers.
data Change {
  occasion: Occasion,
  plans: List<(Plan, List<Value>)>,
  cause: Int?,
  grounds: List<Ground> = [],
}

fn Mind.react(edit self, edit world: World, change: Change) {
  Change { occasion, plans, cause, grounds } = change
  for (plan, bindings) in plans {
    if @memory.answer(plan.condition.tests, bindings) is none { continue }
    (intention, taken_on) = (@new_intention(), world.entries.size + 1)
    @goals.push(Goal { occasion, intention, parent: none, untried: [(plan, bindings)], taken_on })
    world.note(Entry { ..@entry(@goals.size - 1, :took_on(none), cause), grounds })
  }
}

// A newer report of what's believed triggers the plans that fit its speaker, and didn't fit before.
fn Mind.hear_again(self, edit world: World, news: Belief, held: Belief) -> List<Change> {
  :word(_, sent, _) = news.source else return []
  occasion = Occasion { trigger: :belief, fact: news.fact, supplier: supplier(news) }
  fitted = @fitting(Occasion { ..occasion, supplier: supplier(held) }).map(fit => fit.0)
  plans = @fitting(occasion).filter(fit => not fitted.has(fit.0))
  if plans.is_empty() { return [] }
  cause = world.note(Entry { actor: @name, event: :learned(news), cause: sent })
  [Change { occasion, plans, cause }]
}

fn Mind.learn(edit self, edit world: World, news: Belief) -> List<Change> {
  earlier = @memory.about(news.fact)
  before = earlier.map(held => (held.fact, held.is_true))
  is_old = @memory.is_old(news)
  if not is_old { @memory.keep(news) }
  if (before == (news.fact, true)) == news.is_true {
    if is_old or not news.is_true { return [] }
    return @hear_again(edit world, news, earlier else panic("it was believed"))
  }

  message: Int? = if news.source is :word(_, sent, _) { sent } else { none }
  event: Event = if is_old { :ignored(news) } else { :learned(news) }
  is_traced = news.fact.name is not "at" | "holding"
  cause: Int? = if is_traced {
    world.note(Entry { actor: @name, event, cause: message })
  } else {
    none
  }

  grounds: List<Ground> = if is_traced { [] } else { [:belief(news)] }

  var changes = List<(Trigger, Fact)>()
  if not is_old and before is some((fact, true)) { changes.push((:lost, fact)) }
  if not is_old and news.is_true { changes.push((:belief, news.fact)) }
  changes.map(((trigger, fact)) => {
    occasion = Occasion { trigger, fact, supplier: supplier(news) }
    Change { occasion, plans: @fitting(occasion), cause, grounds }
  })
}

fn Mind.perceive(edit self, edit world: World, mail: [Int]) {
  var changes = List<Change>()
  for (fact, is_true) in @memory.look(world.warehouse.view(@body), world.tick) {
    changes.append(@learn(edit world, Belief { fact, is_true, as_of: world.tick, source: :sight }))
  }

  for sent in mail {
    (tick, entry) = copy world.entries[sent - 1]
    :sent(Message { to, content }) = entry.event else panic("only a message is mailed")
    if to != @name and (to != "all" or entry.actor == @name) { continue }
    match content {
      :tell(fact, is_true) => {
        var news = Belief {
          fact,
          is_true,
          as_of: tick,
          source: :word(entry.actor, sent, false),
          first_said: sent,
        }

        if entry.grounds is [:belief(basis)] {
          news = Belief { ..basis, source: :word(entry.actor, sent, goes_back_to_sight(basis)) }
        }

        changes.append(@learn(edit world, news))
      }
      :ask(fact) | :delegate(fact) => {
        occasion = Occasion { trigger: :goal, fact, supplier: :name(entry.actor) }
        @pursue(edit world, occasion, none, @new_intention(), sent)
      }
      :cancel(filter) => @drop_all(edit world, filter, sent)
      :withdraw(_, delegation) => {
        id = @open_goals().first_where(other => {
          world.entries[@goals[other].taken_on - 1].1.cause == delegation
        }) else continue

        @drop_subgoals(edit world, id, @drop(edit world, id, :dropped, sent))
      }
    }
  }

  for change in changes { @react(edit world, change) }
}

// Reads back what the goal has delegated since its plan or handler began.
fn Mind.withdraw(self, edit world: World, id: Int, cause: Int) {
  if @goals[id].plan is none { return }
  for number in @goals[id].began..cause {
    entry = copy world.entries[number - 1].1
    if entry.actor != @name or entry.subject?.id != id { continue }
    :sent(Message { to, content: :delegate(goal) }) = entry.event else continue
    world.note(@entry(id, :sent(Message { to, content: :withdraw(goal, number) }), cause))
  }
}

// Returns the entry.
fn Mind.drop(edit self, edit world: World, id: Int, event: Event, cause: Int) -> Int {
  dropped = world.note(@entry(id, event, cause))
  @goals[id].is_open = false
  @withdraw(edit world, id, dropped)
  dropped
}

fn Mind.drop_subgoals(edit self, edit world: World, top: Int, cause: Int) {
  for id in @subgoals(top) { _ = @drop(edit world, id, :dropped_with_parent, cause) }
}

fn Mind.drop_all(edit self, edit world: World, filter: Filter, cause: Int) {
  while @open_goals().first_where(id => {
    @goals[id].occasion.trigger is :goal and fits(filter, @goals[id].occasion.fact)
  }) is some(id) {
    dropped = @drop(edit world, id, :dropped, cause)
    @drop_subgoals(edit world, id, dropped)
    parent = @goals[id].parent else continue
    if @is_awaited(id) {
      @abandon(edit world, parent, "a subgoal was dropped", setbacks: [dropped])
    } else {
      @finish_if_done(edit world, parent)
    }
  }
}

fn Mind.abandon(
  edit self,
  edit world: World,
  id: Int,
  why: Str,
  grounds: [Ground] = [],
  setbacks: [Int] = [],
) {
  plan = copy @goals[id].plan else panic("only a plan can fail")
  was_handler = @goals[id].is_in_handler
  event: Event = if was_handler {
    :handler_failed(plan.name, why)
  } else {
    :plan_failed(plan.name, why)
  }

  failure = world.note(Entry { ..@deed(id, event), grounds, setbacks })
  @withdraw(edit world, id, failure)
  @drop_subgoals(edit world, id, failure)

  edit goal = @goals[id]
  goal.setbacks.push(failure)
  goal.is_in_handler = true
  goal.steps = if was_handler { [] } else { plan.handler }
  goal.bindings.truncate(plan.known)
  goal.began = failure
  goal.reason = failure
  goal.since = world.tick
  @finish_if_done(edit world, id)
}

fn Mind.finish_if_done(edit self, edit world: World, id: Int) {
  if not @goals[id].steps.is_empty() or not @subgoals(id).is_empty() { return }
  if @goals[id].is_in_handler {
    @goals[id] = Goal { ..@goals[id], plan: none, is_in_handler: false, interrupted: none }
    @holders.retain(other => other != id)
    return
  }

  // An interrupted intention may only go on from elsewhere by a `go`.
  if @goals[id].interrupted is not none {
    goes_on_with = @open_goals().last_where(other => {
      goal = @goals[other]
      other < id
        and goal.intention == @goals[id].intention
        and (goal.steps.size > 1 or goal.is_in_handler)
    })

    if goes_on_with is some(other) and @goals[other].steps.get(1)?.step is not some(:go(_)) {
      return
    }
  }

  world.note(@deed(id, :achieved))
  @goals[id].is_open = false
  parent = @goals[id].parent else return
  if @is_awaited(id) { @step_on(edit world, parent) } else { @finish_if_done(edit world, parent) }
}

fn Mind.step_on(edit self, edit world: World, id: Int) {
  _ = @goals[id].steps.remove(0)
  @goals[id].since = world.tick
  @finish_if_done(edit world, id)
}

// The goal that an intention is working on.
fn Mind.working_on(self, intention: Int) -> Int? {
  @open_goals().last_where(id => @goals[id].intention == intention)
}

fn Mind.priority(self, id: Int) -> Int {
  goal = @goals[id]
  inherited = if goal.parent is some(parent) { @priority(parent) } else { 0 }
  if goal.plan is some(plan) { return max(inherited, plan.priority) }
  if @interrupted_errand(id) is not none { return inherited }
  if goal.untried.all(((plan, _)) => not plan.is_exclusive) { return inherited }
  first = goal.untried.first_where(
    ((plan, bound)) => @memory.answer(plan.condition.tests, bound) is not none
  )

  if first is some((plan, _)) { max(inherited, plan.priority) } else { inherited }
}

fn Mind.holder(self) -> Int? { @holders.last_where(id => @goals[id].is_open) }

// The errand that the goal's intention has yet to resume.
fn Mind.interrupted_errand(self, id: Int) -> Int? {
  @open_goals().first_where(other => {
    @goals[other].intention == @goals[id].intention and @goals[other].interrupted is not none
  })
}

fn Mind.needs_body(self, id: Int) -> Bool {
  goal = @goals[id]
  if @interrupted_errand(id) is not none { return true }
  if goal.plan is none { return goal.untried.any(((plan, _)) => plan.is_exclusive) }
  goal.steps.first()?.step is some(:go(_) | :pick(_) | :put(_))
}

// The intention that the goal would have to interrupt, to have the body.
fn Mind.in_the_way(self, id: Int) -> Int? {
  holder = try @holder()
  if @goals[holder].intention == @goals[id].intention { return none }
  if @is_within(id, holder) and @interrupted_errand(holder) is none { return none }
  @goals[holder].intention
}

fn Mind.may_have_body(self, id: Int) -> Bool {
  other = @in_the_way(id) else return true
  @priority(id) > @priority(@working_on(other) else panic("it has the body"))
}

fn Mind.interrupt(edit self, edit world: World, id: Int) {
  other = @in_the_way(id) else return
  entry = world.note(@deed(id, :interrupted(other)))
  errand = @errand(other)
  place = copy (@goals[@job(errand)].called_from else world.warehouse.bodies[@body].place)
  @goals[errand].interrupted = (@goals[errand].interrupted?.0 else place, entry)
}

fn Mind.errand(self, intention: Int) -> Int {
  @open_goals().first_where(goal => @goals[goal].intention == intention and @holders.has(goal))
    else panic("it has the body")
}

fn Mind.take_body(edit self, edit world: World, id: Int) {
  @interrupt(edit world, id)
  @holders = @holders.filter(other => other != id) + [id]
}

fn Mind.resume(edit self, edit world: World, id: Int, errand: Int) {
  (place, entry) = copy @goals[errand].interrupted else panic("it was interrupted")
  setbacks = [entry].filter_map(number => number)

  // Nothing here forbids taking the body back early. The priorities alone have to rule it out.
  expect @holder() is some(holder) and @goals[holder].intention == @goals[id].intention

  is_going = @goals[id].plan is not none and @goals[id].steps.first()?.step is some(:go(_))
  if is_going or world.warehouse.bodies[@body].place == place {
    world.note(Entry { ..@deed(errand, :resumed), setbacks })
    @goals[errand].interrupted = none
    @goals[@job(id)].called_from = none
    if @goals[id].plan is not none { @finish_if_done(edit world, id) }
    return
  }

  failures = @goals[errand].setbacks.size
  _ = @go(edit world, errand, place, setbacks)
  if @goals[errand].setbacks.size > failures {
    @goals[errand].interrupted = none
    @goals[@job(id)].called_from = none
  }
}

// Whether the intention's next step isn't waiting for anything, leaving the body aside.
fn Mind.is_ready(self, id: Int, tick: Int) -> Bool {
  goal = @goals[id]
  if goal.plan is none { return true }
  match goal.steps.first()?.step {
    none => false
    some(:wait(ticks)) => tick >= goal.since + ticks
    some(:wait_until(condition, limit)) => {
      @memory.answer(condition.tests, goal.bindings) is not none
        or (limit is some(ticks) and tick >= goal.since + ticks)
    }
    some(_) => true
  }
}

fn Mind.take_turn(edit self, edit world: World) {
  working = @queue.filter_map(intention => @working_on(intention))
  rivals = working.filter(id => @needs_body(id) and @may_have_body(id))
  highest = rivals.map(id => @priority(id)).max()
  runnable = working.filter_map(id => {
    can_run = if @needs_body(id) {
      rivals.has(id) and @priority(id) == highest
    } else {
      @is_ready(id, world.tick)
    }

    if can_run { (@goals[id].intention, id) } else { none }
  })

  (intention, id) = runnable.first() else return
  @queue = @queue.filter(other => other != intention) + [intention]
  @overtaken.retain(((waiting, _)) => waiting != intention)
  for (waiting, _) in runnable[1..] {
    // Nobody is starved: no intention goes twice ahead of one that could have used both turns.
    expect not @overtaken.has((waiting, intention))
    @overtaken.push((waiting, intention))
  }

  if @interrupted_errand(id) is some(errand) { return @resume(edit world, id, errand) }
  if @goals[id].plan is none { @choose(edit world, id) } else { @take_step(edit world, id) }
}

fn Mind.choose(edit self, edit world: World, id: Int) {
  goal = copy @goals[id]
  var hindrances = List<Ground>()
  for position, (plan, bound) in goal.untried {
    Solution { bindings, grounds: reasons } = @memory.answer(plan.condition.tests, bound) else {
      hindrances = joined(hindrances, @memory.hindrances(plan.condition.tests, bound))
      continue
    }

    grounds = joined(reasons, hindrances)
    chose = @entry(id, :chose(plan.name, plan.line), goal.taken_on)
    reason = world.note(Entry { ..chose, grounds, setbacks: goal.setbacks })
    @goals[id] = Goal { ..goal, plan, steps: plan.steps, bindings, reason, since: world.tick }
    @goals[id].began = reason
    if plan.is_exclusive { @take_body(edit world, id) }
    _ = @goals[id].untried.remove(position)
    return @finish_if_done(edit world, id)
  }

  failure = world.note(Entry {
    ..@entry(id, :gave_up, goal.taken_on),
    grounds: hindrances,
    setbacks: goal.setbacks,
  })

  @goals[id].is_open = false
  if goal.parent is some(parent) {
    @abandon(edit world, parent, "a subgoal failed", setbacks: [failure])
  }
}

fn fact_of(template: Template, bindings: [Value]) -> Fact {
  Fact { name: template.name, values: template.arguments.map(given => evaluate(given, bindings)) }
}

fn Mind.take_step(edit self, edit world: World, id: Int) {
  Goal { steps, bindings, intention, reason, .. } = copy @goals[id]
  Statement { step, line } = steps[0]
  if step is :go(_) | :pick(_) | :put(_) {
    @take_body(edit world, id)
    job = @job(id)
    if step is not :go(_)
        and @goals[job].called_from is some(place)
        and place != world.warehouse.bodies[@body].place {
      errand = @errand(intention)
      @goals[errand].interrupted = (place, none)
      return @resume(edit world, id, errand)
    }

    @goals[job].has_acted = true
    @goals[job].called_from = none
  }

  is_done = match step {
    :achieve(goal) | :start(goal) => {
      occasion = Occasion { trigger: :goal, fact: fact_of(goal, bindings), supplier: :name(@name) }
      @pursue(
        edit world,
        occasion,
        id,
        if step is :start(_) { @new_intention() } else { intention },
        reason,
      )
      step is :start(_)
    }
    :drop(selector) => {
      filter = filter_of(selector, bindings)
      @drop_all(edit world, filter, world.note(@deed(id, :chose_to_drop(filter))))
      @goals[id].is_open
    }
    :go(place) => @go(edit world, id, "{evaluate(place, bindings)}")
    :pick(item) => @act(edit world, id, :pick("{evaluate(item, bindings)}"), [])
    :put(item) => @act(edit world, id, :put("{evaluate(item, bindings)}"), [])
    :check(condition) | :wait_until(condition, _) => {
      why = if step is :check(_) {
        "the check on line {line} failed"
      } else {
        "the wait on line {line} ran out"
      }

      solution = @memory.answer(condition.tests, bindings) else return @abandon(
        edit world,
        id,
        why,
        joined([], @memory.hindrances(condition.tests, bindings)),
      )

      @goals[id].reason =
        world.note(Entry { ..@deed(id, :checked(line)), grounds: solution.grounds })
      @goals[id].bindings = solution.bindings
      true
    }
    :wait(ticks) => {
      world.note(@deed(id, :waited(ticks)))
      true
    }
    :abandon => return @abandon(edit world, id, "line {line} says to fail")
    :send(draft) => return @send(edit world, id, draft)
    :forget(selector) => {
      filter = filter_of(selector, bindings)
      cause = world.note(@deed(id, :forgot(filter)))
      lost = @memory.known.filter(held => held.is_true and fits(filter, held.fact))
      @memory.known.retain(held => not lost.has(held))
      for held in lost {
        occasion = Occasion { trigger: :lost, fact: held.fact, supplier: :name(@name) }
        @react(edit world, Change { occasion, plans: @fitting(occasion), cause })
      }

      true
    }
  }

  if is_done { @step_on(edit world, id) }
}

fn Mind.send(edit self, edit world: World, id: Int, draft: Draft) {
  bindings = copy @goals[id].bindings
  to = "{evaluate(draft.to, bindings)}"
  if not (world.fleet + ["all", "operator"]).has(to) {
    return @abandon(edit world, id, "{to} isn't a robot")
  }

  content: Content = match draft.wording {
    :tell(news, is_true) => :tell(fact_of(news, bindings), is_true)
    :ask(goal) => :ask(fact_of(goal, bindings))
    :delegate(goal) => :delegate(fact_of(goal, bindings))
    :cancel(goals) => :cancel(filter_of(goals, bindings))
  }

  basis = @memory.known.filter(held => content == :tell(held.fact, held.is_true))
  var grounds = List<Ground>()
  if content is :tell(fact, is_true) {
    is_percept = fact.name is "stock" | "blocked"
    trigger: Trigger = if is_true { :belief } else { :lost }
    passes_on = is_percept or @open_goals().any(other => {
      occasion = @goals[other].occasion
      occasion.trigger == trigger and occasion.fact == fact and @is_within(id, other)
    })

    believes_opposite = @memory.known.any(held => held.fact == fact and held.is_true != is_true)
    if (is_percept and basis.is_empty()) or (passes_on and believes_opposite) {
      denial = if is_true { "" } else { "not " }
      lack =
        @memory.lack_of(Filter { name: fact.name, values: fact.values.map(value => some(value)) })
      return @abandon(edit world, id, "it doesn't believe {denial}{fact}", [lack])
    }

    if passes_on { grounds = basis.map(held => Ground.belief(held)) }
  }

  world.note(Entry { ..@deed(id, :sent(Message { to, content })), grounds })
  @step_on(edit world, id)
}

// Returns whether the robot has arrived.
fn Mind.go(edit self, edit world: World, id: Int, to: Str, setbacks: [Int] = []) -> Bool {
  here = copy world.warehouse.bodies[@body].place
  if here == to {
    world.note(@deed(id, :was_there(to)))
    return true
  }

  var beliefs = Beliefs()
  for held in @memory.known { _ = beliefs.revise(held) }
  Way { stop, grounds } = navigation.way(world.warehouse.floor, beliefs, here, to)
  if stop is some(next) {
    return @act(edit world, id, :move(next), grounds, setbacks) and next == to
  }

  @abandon(edit world, id, "it knows of no way to {to}", grounds, setbacks)
  false
}

// Returns whether the action worked.
fn Mind.act(
  edit self,
  edit world: World,
  id: Int,
  action: Action,
  grounds: [Ground],
  setbacks: [Int] = [],
) -> Bool {
  here = copy world.warehouse.bodies[@body].place
  refusal = world.warehouse.perform(@body, action)
  if world.warehouse.bodies[@body].place != here {
    urgency = @priority(@working_on(@goals[id].intention) else panic("it has just moved"))
    for other in @open_goals().filter(other => @goals[other].has_acted and other != @job(id)) {
      edit top = @goals[other]
      if urgency > (top.plan?.priority else 0) { top.called_from = top.called_from else here }
    }
  }

  event: Event = if refusal is some(why) { :was_refused(action, why) } else { :acted(action) }
  number = world.note(Entry { ..@deed(id, event), grounds, setbacks })
  if refusal is :none_here and @goals[id].steps[0].step is :pick(item) {
    @memory.misses.push((world.tick, evaluate(item, @goals[id].bindings)))
  }

  if refusal is not none {
    @abandon(edit world, id, "its action failed", setbacks: [number])
  }

  refusal is none
}

// Runs all of the ticks, without asking whether the robots have come to rest. Returns the journal,
// and what each robot is left believing.
pub fn plain_run(scenario: Scenario, ticks: Int) -> (List<(Int, Entry)>, List<List<Belief>>) {
  robots = scenario.robots
  var world = World {
    warehouse: Warehouse(scenario.floor, robots.map(design => design.start)),
    fleet: robots.map(design => design.name),
  }

  var minds = List.filled_by(robots.size, body => Mind {
    name: robots[body].name,
    body,
    plans: robots[body].plans,
  })

  var delivered = 0
  for tick in 1..=ticks {
    world.tick = tick
    for cue in scenario.script.filter(cue => cue.tick == tick) {
      match cue.happening {
        :change(change) => {
          world.warehouse.apply(change)
          world.note(Entry { actor: "warehouse", event: :changed(change) })
        }
        :message(message) => {
          world.note(Entry { actor: "operator", event: :sent(message) })
        }
      }
    }

    sent = List
      .filled_by(world.entries.size - delivered, at => delivered + at + 1)
      .filter(number => world.entries[number - 1].1.event is :sent(_))
    mail = [0, 1, 2].flat_map(group => sent.filter(number => world.mail_group(number) == group))
    delivered = world.entries.size
    for edit mind in minds { mind.perceive(edit world, mail) }
    for edit mind in minds { mind.take_turn(edit world) }
  }

  (world.entries, minds.map(mind => mind.memory.known))
}
