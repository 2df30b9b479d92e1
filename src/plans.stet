// A robot's plans, and how they're written.
import ./conditions { Condition }
import ./facts { Percept, Value }
import ./messages { Content, Message }
import ./patterns { Argument, Expression, Pattern, Selector, Template }
import ./phrases { Reader }

// A new goal, a new belief, or a belief that was lost. These are also the words that follow `on`.
pub type Trigger = goal | belief | lost

pub type Wording =
  | tell(Template, is_true: Bool)
  | ask(Template)
  | delegate(Template)
  | cancel(Selector)

// A message whose values are still to be worked out.
pub data Draft { to: Expression, wording: Wording }

pub fn Draft.message(self, bindings: [Value]) -> Message {
  content: Content = match @wording {
    :tell(news, is_true) => :tell(news.fact(bindings), is_true)
    :ask(goal) => :ask(goal.fact(bindings))
    :delegate(goal) => :delegate(goal.fact(bindings))
    :cancel(goals) => :cancel(goals.filter(bindings))
  }

  Message { to: "{@to.value(bindings)}", content }
}

pub type Step =
  | achieve(Template)
  | start(Template)
  | drop(Selector)
  | go(place: Expression)
  | pick(item: Expression)
  | put(item: Expression)
  | check(Condition)
  | wait(ticks: Int)
  | wait_until(Condition, within: Int?)
  | abandon
  | send(Draft)
  | forget(Selector)

pub fn Step.is_physical(self) -> Bool { self is :go(_) | :pick(_) | :put(_) }

// How many ticks the step waits at most, if it's one that waits for a limited time.
pub fn Step.time_limit(self) -> Int? {
  if self is :wait(ticks) | :wait_until(_, some(ticks)) { ticks } else { none }
}

pub data Statement { step: Step, line: Int }

pub type Priority = Int where 0 <= it <= 9

// A plan's variables are numbered from `Me`, through the pattern and the condition, to the steps.
// The failure handler has only the first `known` of them, since any step might not have run.
pub data Plan {
  name: Text,
  line: Int,
  priority: Priority,
  is_exclusive: Bool,
  trigger: Trigger,
  pattern: Pattern,
  supplier: Argument,
  condition: Condition,
  steps: List<Statement>,
  handler: List<Statement>,
  known: Size,
}

pub fn Plan.serves(self, goal: Str, size: Size) -> Bool {
  @trigger is :goal and @pattern.name == goal and @pattern.arguments.size == size
}

fn read_goal(edit reader: Reader) -> Template {
  goal = reader.template()
  reader.mention(:goal(goal.name, goal.arguments.size))
  goal
}

fn read_goals(edit reader: Reader) -> Selector {
  goals = reader.selector()
  reader.mention(:goal(goals.name, goals.arguments.size))
  goals
}

// Returns none if what comes next isn't a message that both a plan and the script can send.
pub fn read_draft(edit reader: Reader) -> Draft? {
  if reader.tokens.eat("tell") {
    return Draft { to: reader.recipient(), wording: read_news(edit reader) }
  }

  if reader.tokens.eat("ask") {
    return Draft { to: reader.recipient(), wording: :ask(read_goal(edit reader)) }
  }

  if reader.tokens.eat("cancel") {
    return Draft { to: reader.recipient(), wording: :cancel(read_goals(edit reader)) }
  }

  none
}

fn read_news(edit reader: Reader) -> Wording {
  is_true = not reader.tokens.eat("not")
  reader.check_percept()
  news = reader.template()
  if Percept.from_name(news.name) is some(percept) {
    if not percept.can_be_told {
      fail reader.tokens.mistake("{percept.usage} is about the robot itself, so it can't be told")
    }

    if percept is :stock and not is_true {
      fail reader.tokens.mistake("a count can't be denied, so tell the right one")
    }
  }

  :tell(news, is_true)
}

fn read_step(edit reader: Reader) -> Step {
  if reader.tokens.eat("achieve") { return :achieve(read_goal(edit reader)) }
  if reader.tokens.eat("start") { return :start(read_goal(edit reader)) }
  if reader.tokens.eat("drop") { return :drop(read_goals(edit reader)) }
  if reader.tokens.eat("go") { return :go(reader.place()) }
  if reader.tokens.eat("pick") { return :pick(reader.expression()) }
  if reader.tokens.eat("put") { return :put(reader.expression()) }
  if reader.tokens.eat("check") { return :check(reader.condition()) }
  if reader.tokens.eat("wait") { return read_wait(edit reader) }
  if reader.tokens.eat("fail") { return :abandon }
  if reader.tokens.eat("forget") {
    reader.check_percept()
    return :forget(reader.selector())
  }

  if reader.tokens.eat("delegate") {
    return :send(Draft { to: reader.recipient(), wording: :delegate(read_goal(edit reader)) })
  }

  :send(read_draft(edit reader) else fail reader.tokens.expected("a step or '}'"))
}

fn read_wait(edit reader: Reader) -> Step {
  if not reader.tokens.eat("until") {
    return :wait(reader.tokens.number("a number of ticks or 'until'"))
  }

  condition = reader.condition()
  if not reader.tokens.eat("within") { return :wait_until(condition, none) }
  :wait_until(condition, reader.tokens.number("a number of ticks"))
}

// A variable that gets its value in a block has none outside it.
fn read_block(edit reader: Reader) -> List<Statement> {
  var steps = List<Statement>()
  known = reader.variables.size
  reader.tokens.open_block()
  while not reader.tokens.eat("}") {
    steps.push(Statement { line: reader.tokens.line(), step: read_step(edit reader) })
    reader.tokens.end_statement()
  }

  reader.variables.truncate(known)
  steps
}

fn read_trigger(edit reader: Reader) -> Trigger {
  if not reader.tokens.eat_across_lines("on") { fail reader.tokens.expected("'on'") }
  trigger = Trigger.from_name(reader.tokens.peek().text)
    else fail reader.tokens.expected("'goal', 'belief' or 'lost'")
  reader.tokens.demand(trigger.name)
  if trigger is not :goal { reader.check_percept() }
  trigger
}

fn read_priority(edit reader: Reader) -> Priority {
  if not reader.tokens.eat("priority") { return 0 }
  refusal = reader.tokens.expected("a priority from 0 to 9")
  priority = Priority.of(reader.tokens.peek().text.to_int() else fail refusal) else fail refusal
  _ = reader.tokens.read(:number, "a priority")
  if reader.tokens.peek().text is not "exclusive" | "plan" {
    fail reader.tokens.expected("a plan after the priority")
  }

  priority
}

pub fn read_plan(edit reader: Reader) -> Plan {
  line = reader.tokens.line()
  priority = read_priority(edit reader)
  is_exclusive = reader.tokens.eat("exclusive")
  if not reader.tokens.eat("plan") { fail reader.tokens.expected("a plan or '}'") }
  name = reader.tokens.read(:word, "the plan's name")
  reader.variables = ["Me"]
  trigger = read_trigger(edit reader)
  pattern = reader.pattern()
  supplier = reader.supplier()
  condition = if reader.tokens.eat_across_lines("if") {
    reader.condition()
  } else {
    Condition([], reader.variables.size)
  }

  known = reader.variables.size
  steps = read_block(edit reader)
  var handler = List<Statement>()
  if reader.tokens.eat_across_lines("on") {
    reader.tokens.demand("failure")
    handler = read_block(edit reader)
  }

  reader.variables.clear()
  Plan {
    name,
    line,
    priority,
    is_exclusive,
    trigger,
    pattern,
    supplier,
    condition,
    steps,
    handler,
    known,
  }
}
