// What each step of a plan does.
part of robot

fn Robot.take_step(edit self, id: Int, edit journal: Journal, act: fn(Action) -> Refusal?) {
  claim every letter in @outbox {
    (old @outbox).has(letter) or (letter.from == @name and is_founded(letter, old @beliefs))
  }

  (bindings, reason) = (copy @run(id).bindings, @run(id).reason)
  Statement { step, line } = copy (@next_statement(@run(id)) else panic("the plan has a step left"))
  if step.is_physical() {
    @take_body(id, edit journal)
    @note_physical_step(id)
  }

  match step {
    :achieve(goal) => {
      @pursue(goal.fact(bindings), @name, id, @goals.goal(id).intention, reason, edit journal)
    }
    :start(goal) => {
      intention = @new_intention()
      @pursue(goal.fact(bindings), @name, id, intention, reason, edit journal)
      @advance(id, edit journal)
    }
    :drop(selector) => {
      goals = selector.filter(bindings)
      @drop_matching(goals, journal.record(@step_entry(id, :chose_to_drop(goals))), edit journal)

      // A plan may drop its own goal, or one above it.
      if @goals.is_open(id) { @advance(id, edit journal) }
    }
    :go(place) => @go(id, "{place.value(bindings)}", edit journal, act)
    :pick(item) => @handle(id, :pick("{item.value(bindings)}"), edit journal, act)
    :put(item) => @handle(id, :put("{item.value(bindings)}"), edit journal, act)
    :check(condition) => {
      @confirm(id, condition, line, "the check on line {line} failed", edit journal)
    }
    :wait(ticks) => {
      journal.record(@step_entry(id, :waited(ticks)))
      @advance(id, edit journal)
    }
    :wait_until(condition, _) => {
      @confirm(id, condition, line, "the wait on line {line} ran out", edit journal)
    }
    :abandon => @fail_plan(id, "line {line} says to fail", edit journal)
    :send(draft) => @send(id, draft.message(bindings), edit journal)
    :forget(selector) => @forget(id, selector.filter(bindings), edit journal)
  }
}

// Whether a letter that tells of a percept carries the sender's own belief in just that.
spec fn is_founded(letter: Letter, beliefs: Beliefs) -> Bool {
  :tell(fact, is_true) = letter.message.content else return true
  if fact.name is not "stock" | "blocked" { return true }
  letter.basis is some(basis)
    and beliefs.by_topic.get(fact.topic()) == basis
    and basis.fact == fact
    and basis.is_true == is_true
}

// Whether a letter that tells of an ordinary fact is as old as it should be. `origin` is what the
// sender is reacting to or pursuing. To pass a fact on, it needs to have no belief to the contrary.
spec fn is_rightly_dated(letter: Letter, origin: Occasion, beliefs: Beliefs) -> Bool {
  :tell(fact, is_true) = letter.message.content else return true
  if Percept.from_name(fact.name) is not none { return true }
  if origin.fact == fact and (origin.trigger, is_true) is (:belief, true) | (:lost, false) {
    letter.basis == beliefs.by_topic.get(fact)
      and if letter.basis is some(held) { held.is_true == is_true }
  } else {
    letter.basis is none
  }
}

// Whether the goal is part of a reaction to the very change that it's telling of.
fn Robot.is_passing_on(self, id: Int, fact: Fact, is_true: Bool) -> Bool {
  origin = @goals.goal(@goals.root(id)).occasion
  origin.fact == fact and origin.trigger == if is_true { :belief } else { :lost }
}

// A robot can only report a count or a blockage that it believes, so that each goes back to a
// sighting or to the operator. Other facts are the plan's to state, as new word, unless it's
// passing one on and still has a belief about it.
fn Robot.keeps_age(self, id: Int, fact: Fact, is_true: Bool) -> Bool {
  Percept.from_name(fact.name) is not none
    or (@is_passing_on(id, fact, is_true) and @beliefs.about(fact) is not none)
}

// New word cites no belief, so that `why` follows it back no further than its speaker.
fn Robot.send(edit self, id: Int, message: Message, edit journal: Journal) {
  claim every letter in @outbox {
    (old @outbox).has(letter) or (letter.from == @name and is_founded(letter, @beliefs))
  }

  // Passing a belief on never makes it newer, however deep in the reaction it's done.
  spec origin = (old @goals).goal(root_of(old @goals.links, id)).occasion
  claim every letter in @outbox {
    (old @outbox).has(letter) or is_rightly_dated(letter, origin, @beliefs)
  }

  if message.to != everyone and message.to != operator and not @fleet.has(message.to) {
    return @fail_plan(id, "{message.to} isn't a robot", edit journal)
  }

  var grounds = List<Ground>(), basis: Belief? = none
  if message.content is :tell(fact, is_true) and @keeps_age(id, fact, is_true) {
    basis = copy @beliefs.about(fact)
    grounds.push(if basis is some(held) { :belief(held) } else { :no_belief(Filter.of(fact)) })
    if basis?.fact != fact or basis?.is_true != is_true {
      denial = if is_true { "" } else { "not " }
      return @fail_plan(id, "it doesn't believe {denial}{fact}", edit journal, grounds)
    }
  }

  sent = journal.record(Entry { ..@step_entry(id, :sent(message)), grounds })
  @outbox.push(Letter { from: @name, message, sent, tick: journal.tick, basis })
  if message.content is :delegate(goal) {
    @run(id).delegated.push(Delegation { to: message.to, goal, sent })
  }

  @advance(id, edit journal)
}

fn Robot.forget(edit self, id: Int, filter: Filter, edit journal: Journal) {
  cause = journal.record(@step_entry(id, :forgot(filter)))
  lost = @beliefs.by_topic.values().filter(belief => belief.is_true and filter.matches(belief.fact))
  for belief in lost { @beliefs.forget(belief.fact) }
  for belief in lost {
    occasion = Occasion { trigger: :lost, fact: belief.fact, supplier: :name(@name) }
    @react(:change(Prompt { occasion, cause }), edit journal)
  }

  @advance(id, edit journal)
}

// Goes on to the next step if the condition holds. The steps after it rest on its grounds too.
// Otherwise the plan fails, and `failure` says how.
fn Robot.confirm(
  edit self,
  id: Int,
  condition: Condition,
  line: Int,
  failure: Str,
  edit journal: Journal,
) {
  solution = solve(condition, @beliefs, @run(id).bindings) else {
    var hindrances = Set<Ground>()
    add_hindrances(edit hindrances, condition, @beliefs, @run(id).bindings)
    return @fail_plan(id, failure, edit journal, hindrances.keys())
  }

  entry = Entry { ..@step_entry(id, :checked(line)), grounds: solution.grounds }
  @run(id).reason = journal.record(entry)
  @run(id).bindings = solution.bindings
  @advance(id, edit journal)
}

fn Robot.handle(
  edit self,
  id: Int,
  action: Action,
  edit journal: Journal,
  act: fn(Action) -> Refusal?,
) {
  if @attempt(id, action, [], [], edit journal, act) { @advance(id, edit journal) }
}

// Returns whether the action worked. If it didn't, the plan has failed.
fn Robot.attempt(
  edit self,
  id: Int,
  action: Action,
  grounds: [Ground],
  setbacks: [Int],
  edit journal: Journal,
  act: fn(Action) -> Refusal?,
) -> Bool {
  if act(action) is some(refusal) {
    if action is :pick(item) and refusal is :none_here { @missed = Value.spelled(item) }
    refused = @step_entry(id, :was_refused(action, refusal))
    setback = journal.record(Entry { ..refused, grounds, setbacks })
    @fail_plan(id, "its action failed", edit journal, setbacks: [setback])
    return false
  }

  journal.record(Entry { ..@step_entry(id, :acted(action)), grounds, setbacks })
  if action is :move(_) { @call_others_away(id) }
  true
}

fn Robot.go(edit self, id: Int, to: Str, edit journal: Journal, act: fn(Action) -> Refusal?) {
  if not @floor.has(to) { return @fail_plan(id, "{to} isn't a place", edit journal) }
  if to == @place {
    journal.record(@step_entry(id, :was_there(to)))
    return @advance(id, edit journal)
  }

  if @move_toward(id, to, [], edit journal, act) is some(reached) and reached == to {
    @advance(id, edit journal)
  }
}

// Moves one place nearer, and returns that place, or none if the plan has failed. The route is
// worked out again each turn, from the latest beliefs.
fn Robot.move_toward(
  edit self,
  id: Int,
  to: Str,
  setbacks: [Int],
  edit journal: Journal,
  act: fn(Action) -> Refusal?,
) -> Text? {
  Way { stop, grounds } = navigation.way(@floor, @beliefs, @place, to)
  next = stop else {
    @fail_plan(id, "it knows of no way to {to}", edit journal, grounds, setbacks)
    return none
  }

  if @attempt(id, :move(next), grounds, setbacks, edit journal, act) { next } else { none }
}
