// Audits the journals of random programs against the rules in NOTES.md. Each audit rebuilds what it
// needs from the journal alone, and calls none of the code that it judges.
import ./alarms { Ears, Notices, Watchers, alarm_program }
import ./facts { Fact }
import ./programs {
  fleet, floor_plan, generate, generate_delegating, generate_errands, generate_loose_errands,
  generate_urgent, paths, pulse_turns,
}
import ./scenario
import ./simulation { Simulation }
import ./stories { simulated, story, told }
import ./trace
import ./why

const audited_ticks = 80

// The warehouse as the robots saw it in one tick.
data Scene {
  places: Map<Text, Text> = Map.of_pairs(fleet),
  loads: Map<Text, Text> = Map(),
  stock: Map<(Text, Text), Int> = Map(),
  blocked: Set<Text> = Set(),
}

fn are_neighbors(one: Text, other: Text) -> Bool {
  paths.has((one, other)) or paths.has((other, one))
}

fn Scene.act(edit self, robot: Text, action: Action) {
  here = copy @places[robot]
  match action {
    :move(place) => {
      expect are_neighbors(here, place) and not @blocked.has(place)
      @places[robot] = place
    }
    :pick(item) => {
      expect not @loads.has(robot) and @stock[(here, item)] > 0
      @stock[(here, item)] -= 1
      @loads[robot] = item
    }
    :put(item) => {
      expect @loads.swap_remove(robot) == item
      @stock.get_or_insert((here, item), 0) += 1
    }
  }
}

// Has a scene for each tick, after its script and before its actions.
fn replay(journal: Journal) -> Map<Int, Scene> {
  var scene = Scene {}, scenes = Map<Int, Scene>()
  for tick in 1..=journal.tick {
    entries = journal.entries.filter_map(((at, entry)) => if at == tick { entry } else { none })
    for entry in entries {
      match entry.event {
        :changed(:stock(place, item, count)) => scene.stock[(place, item)] = count
        :changed(:block(place)) => { scene.blocked.add(place) }
        :changed(:unblock(place)) => { scene.blocked.swap_remove(place) }
        else => {}
      }
    }

    scenes[tick] = scene
    for entry in entries {
      if entry.event is :acted(action) { scene.act(entry.actor, action) }
    }
  }

  scenes
}

fn Scene.shows(self, robot: Text, fact: Fact, is_true: Bool) -> Bool {
  here = @places[robot]
  match (fact.name[..], fact.values[..]) {
    ("at", [:name(place)]) => is_true and place == here
    ("holding", [:name(item)]) => is_true == (@loads.get(robot) == item)
    ("blocked", [:name(place)]) => {
      (place == here or are_neighbors(here, place)) and is_true == @blocked.has(place)
    }
    ("stock", [:name(place), :name(item), :number(count)]) => {
      is_true and place == here and count == (@stock.get((place, item)) else 0)
    }
    else => false
  }
}

// Whether the robot can see for itself what a count or a blockage is about.
fn Scene.has_in_view(self, robot: Text, fact: Fact) -> Bool {
  [:name(place), ..] = fact.values else return false
  here = @places[robot]
  (fact.name is "stock" | "blocked" and place == here)
    or (fact.name == "blocked" and are_neighbors(here, place))
}

fn audit_source(journal: Journal, scenes: Map<Int, Scene>, robot: Text, belief: Belief, by: Int) {
  match belief.source {
    :sight => {
      expect belief.as_of <= by and scenes[belief.as_of].shows(robot, belief.fact, belief.is_true)
    }
    :word(speaker, number, _) => {
      (tick, sent) = journal.entries[number - 1]
      :sent(message) = sent.event else panic("a belief's source isn't a message")
      expect sent.actor == speaker and message.content == :tell(belief.fact, belief.is_true)
      expect message.to == robot or (message.to == "all" and speaker != robot)
      expect if speaker == "operator" { tick <= by } else { tick < by }
      if speaker != "operator" and belief.fact.name is "stock" | "blocked" {
        expect sent.grounds is [:belief(held)]
          and held.fact == belief.fact
          and held.as_of == belief.as_of
      }
    }
  }
}

fn audit_beliefs(run: Simulation) {
  scenes = replay(run.journal)
  for (tick, entry) in run.journal.entries {
    for ground in entry.grounds {
      if ground is :belief(belief) { audit_source(run.journal, scenes, entry.actor, belief, tick) }
    }

    // Hearsay is only believed if the robot hasn't been in a position to see better since.
    if entry.event is :learned(news) and news.source is not :sight {
      expect every since in news.as_of..=tick {
        not scenes[since].has_in_view(entry.actor, news.fact)
      }
    }
  }

  for robot in run.robots {
    for _, belief in robot.beliefs.by_topic {
      audit_source(run.journal, scenes, robot.name, belief, run.journal.tick)
    }
  }
}

fn number_between(text: Str, before: Str, after: Str) -> Int {
  rest = text.cut_text(before).1 else panic("{text} has no {before}")
  rest.cut_text(after).0.to_int() else panic("{text} has no number")
}

// `account` is what `why` printed about where a robot's belief came from. Each speaker that it
// names has to have told the one before, and the last has to be where the news began.
fn audit_account(
  journal: Journal,
  scenes: Map<Int, Scene>,
  robot: Text,
  belief: Belief,
  account: Str,
) {
  var listener = copy robot, basis: Belief? = belief
  for clause in account.split_text(", who ") {
    held = basis else panic("{account} goes on past the first speaker")
    if held.source is :word(speaker, number, _) {
      (tick, sent) = journal.entries[number - 1]
      expect clause.trim_prefix("was ") == "told by {speaker} at t{tick} (#{number})"
      expect sent.actor == speaker
        and sent.event is :sent(message)
        and (message.to == listener or message.to == "all")
        and message.content == :tell(belief.fact, belief.is_true)
      listener = speaker
      basis = if sent.grounds is [:belief(passed_on)] { passed_on } else { none }

      // The account ends at the message that this very report began with, and at no other.
      expect (basis is none) == (number == belief.first_said)
    } else {
      expect clause == "{if held == belief { "seen" } else { "saw it" }} at t{held.as_of}"
      expect scenes[held.as_of].shows(listener, belief.fact, belief.is_true)
      basis = none
    }
  }

  expect basis is none
}

// Reads what `why` prints. It has to give every cause in order, and under each, all that it rested
// on and all that had gone wrong.
fn audit_answer(journal: Journal, scenes: Map<Int, Scene>, number: Int) {
  var next: Int? = number
  for block in why.answer(journal, number).split_text("\nbecause ") {
    at = next else panic("the answer goes on past the first cause")
    entry = journal.entry(at)
    lines = block.lines().map(line => line.trim())
    expect lines[0] == trace.line(journal, at)

    for position, ground in entry.grounds {
      line = lines[1 + position]
      match ground {
        :no_belief(filter) => { expect line == "knowing of no {filter}" }
        :belief(belief) => {
          account = line.strip_prefix("believing {belief}, ") else panic("{line} isn't {belief}")
          audit_account(journal, scenes, entry.actor, belief, account)
        }
      }
    }

    expect lines[1 + entry.grounds.size..].map(line => number_between(line, "after #", ","))
      == entry.setbacks.flat_map(setback => [setback] + journal.entry(setback).setbacks)
    next = entry.cause
  }

  expect next is none
}

// A plan that fails for what the robot doesn't believe cites what it believes instead, or its lack.
fn audit_disbelief(entry: Entry) {
  :plan_failed(_, reason) | :handler_failed(_, reason) = entry.event else return
  told = reason.strip_prefix("it doesn't believe ") else return
  expect entry.grounds.size == 1
  match entry.grounds[0] {
    :no_belief(filter) => { expect "{filter}" == told.trim_prefix("not ") }
    :belief(held) => {
      expect "{held}" != told
      expect told.trim_prefix("not ").starts_with("{held.fact.topic()}".trim_suffix(")"))
    }
  }
}

fn audit_answers(journal: Journal) {
  scenes = replay(journal)
  for number in 1..=journal.last_number() {
    audit_answer(journal, scenes, number)
    audit_disbelief(journal.entry(number))
  }
}

// A goal that the journal has shown to be taken on.
data Record {
  intention: Int,
  parent: Int?,
  is_open: Bool = true,
  is_doomed: Bool = false,  // the plan that it serves is over
  tried: List<Text> = [],
  has_plan: Bool = false,
}

fn doom_subgoals(edit records: List<Record>, id: Int) {
  for edit record in records {
    if record.parent == id and record.is_open { record.is_doomed = true }
  }
}

// The goals that following an entry's causes passes through, before it leaves for another robot.
fn goals_behind(journal: Journal, entry: Entry) -> List<Int> {
  var ids = List<Int>(), at = entry
  loop {
    if at.event is :took_on(parent) {
      ids.push(at.subject?.id else panic("taking on is about a goal"))
      if parent is none { return ids }
    }

    at = journal.entry(at.cause else panic("a step has a cause"))
  }
}

fn lineage(records: [Record], id: Int) -> List<Int> {
  [id] + if records[id].parent is some(parent) { lineage(records, parent) } else { [] }
}

// Returns the intentions that are left.
fn audit_goals(journal: Journal, robot: Text) -> Set<Int> {
  var records = List<Record>(), last_pulse = 0, rivals = 0, pulses = 0
  for (tick, entry) in journal.entries {
    subject = entry.subject else continue
    if entry.actor != robot { continue }
    id = subject.id

    // A withdrawal isn't a step, and has an audit of its own.
    if withdrawn(entry) is not none { continue }

    // Nothing else happens until every subgoal of what has ended is gone too.
    if entry.event is not :dropped_with_parent {
      expect not records.any(record => record.is_open and record.is_doomed)
    }

    if entry.event is :took_on(parent) {
      expect id == records.size
        and (parent is none or parent is some(above) and records[above].is_open)
      records.push(Record { intention: subject.intention, parent })
    }

    expect records[id].is_open
    match entry.event {
      :chose(plan, _) => {
        expect not records[id].has_plan and not records[id].tried.has(plan)
        records[id].tried.push(plan)
        records[id].has_plan = true
      }
      :plan_failed(_, _) | :handler_failed(_, _) => {
        records[id].has_plan = false
        doom_subgoals(edit records, id)
      }
      :achieved | :gave_up => {
        expect records[id].has_plan == (entry.event is :achieved)
        expect not records.any(record => record.is_open and record.parent == id)
        records[id].is_open = false
      }
      :dropped | :dropped_with_parent => {
        expect records[id].is_doomed == (entry.event is :dropped_with_parent)
        records[id].is_open = false
        doom_subgoals(edit records, id)
      }
      :acted(_) | :sent(_) => { expect goals_behind(journal, entry) == lineage(records, id) }
      else => {}
    }

    // Between two of the pulse's turns, each other intention has had one at most.
    if subject.intention == 1 and entry.event is :chose(_, _) | :checked(_) {
      expect tick - last_pulse <= rivals + 1
      last_pulse = tick
      rivals = open_intentions(records).size - 1
      pulses += 1
    }
  }

  expect pulses == pulse_turns or journal.tick - last_pulse <= rivals
  open_intentions(records)
}

fn open_intentions(records: [Record]) -> Set<Int> {
  Set.of(records.filter(record => record.is_open).map(record => record.intention))
}

// The entry that delegated what this one withdraws.
fn withdrawn(entry: Entry) -> Int? {
  :sent(Message { content: :withdraw(_, delegation), .. }) = entry.event else return none
  delegation
}

fn numbers(journal: Journal) -> List<Int> { List.filled_by(journal.last_number(), at => at + 1) }

// The entries about the same goal instance as this one, from its taking on to its end.
fn history(journal: Journal, number: Int) -> List<Int> {
  own = journal.entry(number)
  numbers(journal).filter(other => {
    entry = journal.entry(other)
    entry.subject?.id == own.subject?.id and entry.actor == own.actor and withdrawn(entry) is none
  })
}

fn is_failure(event: Event) -> Bool { event is :plan_failed(_, _) | :handler_failed(_, _) }
fn is_drop(event: Event) -> Bool { event is :dropped | :dropped_with_parent }

// Returns the event that ended the plan or handler, or came next, and whether it withdrew.
fn audit_delegation(journal: Journal, sent: Int, to: Text, goal: Fact) -> (Event?, Bool) {
  withdrawals = numbers(journal).filter(number => withdrawn(journal.entry(number)) == sent)
  turns = history(journal, sent).filter(number => {
    event = journal.entry(number).event
    is_failure(event) or is_drop(event) or event is :chose(_, _) | :achieved | :gave_up
  })

  end = turns.first_where(number => number > sent) else {
    expect withdrawals.is_empty()
    return (none, false)
  }

  // No entry says that a handler has completed, so only the plain version can tell whether one was
  // still running when its goal was dropped.
  ending = journal.entry(end).event
  was_handler = is_failure(journal.entry(turns.filter(number => number < sent).max() else 1).event)
  if was_handler and is_drop(ending) and withdrawals.is_empty() { return (ending, false) }
  expect withdrawals.size == if is_failure(ending) or is_drop(ending) { 1 } else { 0 }
  withdrawal = withdrawals.first() else return (ending, false)

  entry = journal.entry(withdrawal)
  expect entry.event == :sent(Message { to, content: :withdraw(goal, sent) })
  expect entry.cause == end and entry.subject == journal.entry(sent).subject
  expect every between in end + 1..withdrawal {
    withdrawn(journal.entry(between)) is some(earlier) and earlier < sent
  }

  // Every robot that got the goal is done with it by the next tick, and drops nothing else for it.
  due = journal.tick_of(end) + 1
  taken = numbers(journal).filter(number => journal.entry(number).cause == sent)
  last_entries = taken.filter_map(number => history(journal, number).max())
  if due > journal.tick { return (ending, true) }
  expect taken.size == if to == "all" { fleet.size - 1 } else if to == "operator" { 0 } else { 1 }
  for last in last_entries {
    expect journal.entry(last).event is :achieved | :gave_up | :dropped
    expect journal.tick_of(last) <= due
  }

  expect every number in numbers(journal) {
    journal.entry(number).cause != withdrawal or last_entries.has(number)
  }

  (ending, true)
}

fn audit_delegations(run: Simulation) -> ignorable List<(Event?, Bool)> {
  var endings = List<(Event?, Bool)>()
  for at, (tick, entry) in run.journal.entries {
    :sent(Message { to, content }) = entry.event else continue
    if content is :delegate(goal) {
      endings.push(audit_delegation(run.journal, at + 1, to, goal))
    }

    if content is :withdraw(_, sent) {
      expect run.journal.entry(sent).event is :sent(Message { content: :delegate(_), .. })
      expect tick < run.journal.tick or not run.is_at_rest
    }
  }

  endings
}

fn audit(run: Simulation) {
  audit_beliefs(run)
  audit_delegations(run)
  for robot in run.robots {
    left = audit_goals(run.journal, robot.name)
    expect left == Set.of(robot.unfinished().map(((goal, _)) => goal.intention))

    // No wait is endless, so anything left at rest would be a deadlock over the body.
    expect left.is_empty() or not run.is_at_rest
  }
}

test "a random program keeps the rules" (seed: u32) {
  audit(simulated(generate(seed), audited_ticks))
}

test "a random program with priorities keeps the rules, and why is whole and true" (seed: u32) {
  run = simulated(each(generate_urgent(seed), generate_errands(seed)), audited_ticks)
  audit(run)
  audit_answers(run.journal)
}

test "jobs that call each other away keep the rules, and why is whole and true" (seed: u32) {
  run = simulated(generate_loose_errands(seed), audited_ticks)
  audit(run)
  audit_answers(run.journal)
}

test "a random program that delegates keeps the rules, and why is whole and true" (seed: u32) {
  run = simulated(generate_delegating(seed), audited_ticks)
  audit(run)
  audit_answers(run.journal)
}

test "a goal that's delegated to the operator reaches no robot" {
  run = simulated(generate_delegating(3375164878), audited_ticks)
  expect told(run.journal).contains("asks operator to drop")
  audit(run)
}

test "the random programs reach every way for a delegation to end" {
  var endings = List<(Event?, Bool)>()
  for seed in 0..20 {
    endings.append(audit_delegations(simulated(generate_delegating(seed), audited_ticks)))
  }

  expect endings.any(ending => ending is (some(:plan_failed(_, _)), true))
  expect endings.any(ending => ending is (some(:handler_failed(_, _)), true))
  expect endings.any(ending => ending is (some(:dropped), true))
  expect endings.any(ending => ending is (some(:dropped_with_parent), true))
  expect endings.any(ending => ending is (some(:achieved), false))
  expect endings.any(ending => ending is (some(:chose(_, _)), false))
  expect endings.any(ending => ending is (some(:dropped | :dropped_with_parent), false))
}

test "the random errands reach every way for an interruption to go" {
  var seen = Set<Text>()
  for seed in 0..45 {
    journal = simulated(generate_errands(seed), audited_ticks).journal
    var interrupted = Set<Text>()
    for (_, entry) in journal.entries {
      if interrupted.has(trace.actor(entry)) { seen.add(trace.deed(entry).cut(' ').0) }
      if entry.event is :interrupted(other) { interrupted.add("{entry.actor}/{other}") }
      if entry.event is not :acted(_) | :interrupted(_) {
        interrupted.swap_remove(trace.actor(entry))
      }
    }
  }

  expect seen.has_all(Set.of(["moves", "resumes", "abandons", "drops", "achieves"]))
  expect not seen.has("interrupts")
}

// Only a job that was called away resumes with no interruption to name.
test "the loose errands reach jobs that are called away" {
  runs = List.filled_by(10, seed => simulated(generate_loose_errands(seed), audited_ticks))
  expect runs.count(run => {
    run.journal.entries.any(((_, entry)) => entry.event is :resumed and entry.setbacks.is_empty())
  }) >= 3
}

test "a robot that finds none of an item sees its count at the next look" (seed: u32) {
  // Each miss is a robot and an item. Each lesson adds the next tick, and what it then believed.
  var run = Simulation(scenario.parse(generate(seed))), misses = List<(Text, Text)>()
  var lessons = List<(Text, Text, Int, List<Belief>)>()
  while run.goes_on(audited_ticks) {
    first = run.journal.last_number()
    run.tick()
    entries = run.journal.entries[first..]
    for (name, item) in misses {
      if entries.any(((_, entry)) => entry.actor == name and entry.event is :forgot(_)) { continue }
      robot = run.robots.first_where(other => other.name == name) else panic("it took a step")
      lessons.push((name, item, run.journal.tick, robot.beliefs.by_topic.values()))
    }

    misses = entries.filter_map(((_, entry)) => {
      if entry.event is :was_refused(:pick(item), :none_here) { (entry.actor, item) } else { none }
    })
  }

  expect misses.is_empty() or not run.is_at_rest
  if lessons.is_empty() { return }
  scenes = replay(run.journal)
  for (name, item, tick, beliefs) in lessons {
    here = scenes[tick].places[name]
    fact = facts.stock(here, item, scenes[tick].stock.get((here, item)) else 0)
    expect beliefs.has(Belief { fact, as_of: tick, source: :sight })
  }
}

// Ada and Bob start out of sight of place c, and all of their news is about it.
type Errand = look | relay | forget
type Gossip = ada | bob
type Report = blocked | clear | count(Bool)
type Incident = errand(Gossip, Errand) | told(Gossip, Report) | block | unblock | stock(Bool)
type Incidents = List<Incident> where it.size <= 40

fn report_text(report: Report) -> Text {
  match report {
    :blocked => "blocked(c)"
    :clear => "not blocked(c)"
    :count(has_any) => "stock(c, bolts, {if has_any { 1 } else { 0 }})"
  }
}

fn gossip_run(incidents: [Incident]) -> Simulation {
  var program = """
    {floor_plan}
    role gossip \{
      plan look on goal look \{ go b; go c; go a } on failure \{ go a }
      plan forget on goal forget \{ forget blocked(_); forget stock(_, _, _) }
      plan relay on goal relay \{ start warn; start count }
      plan warn on goal warn if blocked(c) \{ tell all blocked(c) }
      plan clear on goal warn \{ tell all not blocked(c) }
      plan count on goal count if stock(c, I, N) \{ tell all stock(c, I, N) }
      plan no_warning on goal warn \{}
      plan no_count on goal count \{}
    }
    robot ada at a is gossip; robot bob at a is gossip

    """

  for number, incident in incidents {
    line: Text = match incident {
      :errand(who, errand) => "ask {who.name} {errand.name}"
      :told(who, report) => "tell {who.name} {report_text(report)}"
      :block => "block c"
      :unblock => "unblock c"
      :stock(has_any) => "stock c bolts {if has_any { 1 } else { 0 }}"
    }

    program.add("at {1 + 8 * number} {line}\n")
  }

  simulated(program, 400)
}

test "whatever a robot hears and forgets, it believes no news older than its own look" (
  incidents: Incidents,
) {
  audit_beliefs(gossip_run(incidents))
}

test "the random programs reach the events that the audits are about" {
  var traces = "", most_grounds = 0
  for seed in 0..40 {
    run = simulated(generate(seed), audited_ticks)
    audit(run)
    traces.add(told(run.journal))
    plans = scenario.parse(generate(seed)).robots[0].plans
    for (_, entry) in run.journal.entries {
      if entry.event is :checked(_) { most_grounds = max(most_grounds, entry.grounds.size) }

      // A choice also cites what ruled other plans out, which says nothing of its own condition.
      if entry.event is :chose(name, _)
          and plans.first_where(plan => plan.name == name) is some(plan) {
        most_grounds =
          max(most_grounds, plan.condition.tests.count(test => test is not :compare(_, _, _)))
      }
    }
  }

  expect most_grounds >= 4 and traces.contains("achieves g3(")

  phrase =
    "picks up|puts down|can't pick|no way|ignores old|failure handler| too|was dropped|forgets"
  for words in phrase.split('|') { expect traces.contains(words) }
}

test "what why prints about a random program is whole and true" (seed: u32) {
  audit_answers(simulated(generate(seed), 40).journal)
}

test "why names just who supplied an alarm, whether robots pass it on or raise it anew" (
  robots: Watchers,
  notices: Notices,
  ears: Ears,
) {
  journal = simulated(alarm_program(robots, notices, ears), 25).journal
  for number in 1..=journal.last_number() {
    audit_answer(journal, Map(), number)
    audit_disbelief(journal.entry(number))
  }
}

test "the random programs pass a sighting through three speakers" {
  var most_speakers = 0
  for seed in 0..10 {
    journal = simulated(generate(seed), 40).journal
    audit_answers(journal)
    for number in 1..=journal.last_number() {
      for line in why.answer(journal, number).lines().filter(line => line.contains("who saw it")) {
        most_speakers = max(most_speakers, line.count("told by"))
      }
    }
  }

  expect most_speakers == 3
}

test "what no robot sees or is told makes no difference" (seed: u32) {
  program = generate(seed)
  secrets = "at 2 stock vault bolts 2; at 5 block vault; at 9 stock vault nuts 1"
  expect story("{program}\n{secrets}", audited_ticks) == story(program, audited_ticks)
}
