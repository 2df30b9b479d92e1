// A robot's plans, and how they're written.
import ./conditions { Test }
import ./patterns { Expression, Pattern, Template }
import ./phrases { Reader }

pub type Trigger = goal

pub type Step =
  | achieve(Template)
  | go(place: Expression)
  | pick(item: Expression)
  | put(item: Expression)
  | check(List<Test>)

pub data Statement { step: Step, line: Int }

// A plan's variables are numbered from `Me`, through the pattern and the condition, to the steps.
pub data Plan {
  name: Text,
  line: Int,
  trigger: Trigger,
  pattern: Pattern,
  condition: List<Test>,
  steps: List<Statement>,
}

pub fn Plan.serves(self, goal: Str, size: Size) -> Bool {
  @trigger is :goal and @pattern.name == goal and @pattern.arguments.size == size
}

pub fn read_goal(edit reader: Reader) -> Template {
  goal = reader.template()
  reader.mention(:goal(goal.name, goal.arguments.size))
  goal
}

fn read_step(edit reader: Reader) -> Step {
  if reader.tokens.eat("achieve") { return :achieve(read_goal(edit reader)) }
  if reader.tokens.eat("go") { return :go(reader.place()) }
  if reader.tokens.eat("pick") { return :pick(reader.expression()) }
  if reader.tokens.eat("put") { return :put(reader.expression()) }
  if reader.tokens.eat("check") { return :check(reader.condition()) }
  fail reader.tokens.expected("a step or '}'")
}

// A variable that gets its value in a block has none outside it.
fn read_block(edit reader: Reader) -> List<Statement> {
  var steps = List<Statement>()
  known = reader.variables.size
  reader.tokens.open_block()
  while not reader.tokens.eat("}") {
    steps.push(Statement { line: reader.tokens.line(), step: read_step(edit reader) })
    reader.tokens.end_statement()
  }

  reader.variables.truncate(known)
  steps
}

fn read_trigger(edit reader: Reader) -> Trigger {
  if not reader.tokens.eat_across_lines("on") { fail reader.tokens.expected("'on'") }
  reader.tokens.demand("goal")
  :goal
}

pub fn read_plan(edit reader: Reader) -> Plan {
  line = reader.tokens.line()
  if not reader.tokens.eat("plan") { fail reader.tokens.expected("a plan or '}'") }
  name = reader.tokens.read(:word, "the plan's name")
  reader.variables = ["Me"]
  trigger = read_trigger(edit reader)
  pattern = reader.pattern()
  condition = if reader.tokens.eat_across_lines("if") { reader.condition() } else { [] }
  steps = read_block(edit reader)
  reader.variables.clear()
  Plan { name, line, trigger, pattern, condition, steps }
}
