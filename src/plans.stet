// A robot's plans, and how they're written.
import ./conditions { Test }
import ./patterns { Expression, Pattern, Template }
import ./phrases { Reader }

pub type Trigger = goal

pub type Step =
  | achieve(Template)
  | go(place: Expression)
  | pick(item: Expression)
  | put(item: Expression)
  | check(List<Test>)
  | wait(ticks: Int)
  | wait_until(List<Test>, within: Int?)
  | abandon

// How many ticks the step waits at most, if it's one that waits for a limited time.
pub fn Step.time_limit(self) -> Int? {
  if self is :wait(ticks) | :wait_until(_, some(ticks)) { ticks } else { none }
}

pub data Statement { step: Step, line: Int }

// A plan's variables are numbered from `Me`, through the pattern and the condition, to the steps.
// The failure handler has only the first `known` of them, since any step might not have run.
pub data Plan {
  name: Text,
  line: Int,
  trigger: Trigger,
  pattern: Pattern,
  condition: List<Test>,
  steps: List<Statement>,
  handler: List<Statement>,
  known: Size,
}

pub fn Plan.serves(self, goal: Str, size: Size) -> Bool {
  @trigger is :goal and @pattern.name == goal and @pattern.arguments.size == size
}

pub fn read_goal(edit reader: Reader) -> Template {
  goal = reader.template()
  reader.mention(:goal(goal.name, goal.arguments.size))
  goal
}

fn read_step(edit reader: Reader) -> Step {
  if reader.tokens.eat("achieve") { return :achieve(read_goal(edit reader)) }
  if reader.tokens.eat("go") { return :go(reader.place()) }
  if reader.tokens.eat("pick") { return :pick(reader.expression()) }
  if reader.tokens.eat("put") { return :put(reader.expression()) }
  if reader.tokens.eat("check") { return :check(reader.condition()) }
  if reader.tokens.eat("wait") { return read_wait(edit reader) }
  if reader.tokens.eat("fail") { return :abandon }
  fail reader.tokens.expected("a step or '}'")
}

fn read_wait(edit reader: Reader) -> Step {
  if not reader.tokens.eat("until") {
    return :wait(reader.tokens.number("a number of ticks or 'until'"))
  }

  condition = reader.condition()
  if not reader.tokens.eat("within") { return :wait_until(condition, none) }
  :wait_until(condition, reader.tokens.number("a number of ticks"))
}

// A variable that gets its value in a block has none outside it.
fn read_block(edit reader: Reader) -> List<Statement> {
  var steps = List<Statement>()
  known = reader.variables.size
  reader.tokens.open_block()
  while not reader.tokens.eat("}") {
    steps.push(Statement { line: reader.tokens.line(), step: read_step(edit reader) })
    reader.tokens.end_statement()
  }

  reader.variables.truncate(known)
  steps
}

fn read_trigger(edit reader: Reader) -> Trigger {
  if not reader.tokens.eat_across_lines("on") { fail reader.tokens.expected("'on'") }
  reader.tokens.demand("goal")
  :goal
}

pub fn read_plan(edit reader: Reader) -> Plan {
  line = reader.tokens.line()
  if not reader.tokens.eat("plan") { fail reader.tokens.expected("a plan or '}'") }
  name = reader.tokens.read(:word, "the plan's name")
  reader.variables = ["Me"]
  trigger = read_trigger(edit reader)
  pattern = reader.pattern()
  condition = if reader.tokens.eat_across_lines("if") { reader.condition() } else { [] }
  known = reader.variables.size
  steps = read_block(edit reader)
  var handler = List<Statement>()
  if reader.tokens.eat_across_lines("on") {
    reader.tokens.demand("failure")
    handler = read_block(edit reader)
  }

  reader.variables.clear()
  Plan { name, line, trigger, pattern, condition, steps, handler, known }
}
