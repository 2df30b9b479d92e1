// A whole program: the floor, the robots with their plans, and a script of what happens to them.
import ./beliefs { own_eyes }
import ./floor { Floor }
import ./messages { Message, everyone, operator }
import ./patterns { Mistake }
import ./phrases { Mention, Reader }
import ./plans { Plan }
import ./tokens { Tokens }
import ./warehouse { Change, warehouse_name }

pub data Design { name: Text, start: Text, plans: List<Plan> }
pub type Happening = change(Change) | message(Message)
pub data Cue { tick: Int, happening: Happening }

// `script` is in the order of its ticks.
pub data Scenario { floor: Floor, robots: List<Design> = [], script: List<Cue> = [] }

type Parser { reader: Reader, scenario: Scenario, roles: Map<Text, List<Plan>> = Map() }

// In a plan or the trace, these stand where a robot's name can, and mean something else.
const reserved_names: List<Text> = [everyone, operator, own_eyes, warehouse_name]

pub fn parse(text: Str) -> Scenario {
  var parser = Parser {
    reader: Reader { tokens: Tokens(text) },
    scenario: Scenario { floor: Floor() },
  }

  parser.reader.tokens.skip_lines()
  while parser.reader.tokens.peek().kind is not :file_end {
    parser.statement()
    parser.reader.tokens.end_statement()
  }

  for (mention, line) in parser.reader.mentions {
    if parser.why_unknown(mention) is some(message) { fail Mistake { line, message } }
  }

  parser.scenario.script.sort_by(cue => cue.tick)
  parser.scenario
}

fn Parser.statement(edit self) {
  if @reader.tokens.eat("path") { return @path() }
  if @reader.tokens.eat("role") { return @role() }
  if @reader.tokens.eat("robot") { return @robot() }

  tick = if @reader.tokens.eat("at") { @reader.tokens.number("a tick") } else { 1 }
  if tick < 1 { fail @reader.tokens.mistake("the first tick is 1") }
  @scenario.script.push(Cue { tick, happening: @happening() })
}

fn Parser.path(edit self) {
  var place = @reader.tokens.read(:word, "a place")
  @scenario.floor.add_place(place)
  while @reader.tokens.eat("-") {
    next = @reader.tokens.read(:word, "a place")
    if next == place {
      fail @reader.tokens.mistake("{place} can't be next to itself")
    }

    @scenario.floor.connect(place, next)
    place = next
  }
}

fn Parser.role(edit self) {
  name = @reader.tokens.read(:word, "the role's name")
  if @roles.has(name) {
    fail @reader.tokens.mistake("there's already a role called {name}")
  }

  @roles[name] = @plan_block()
}

fn Parser.plan_block(edit self) -> List<Plan> {
  var block = List<Plan>()
  @reader.tokens.open_block()
  while not @reader.tokens.eat("}") {
    block.push(plans.read_plan(edit @reader))
    @reader.tokens.end_statement()
  }

  block
}

// A robot's own plans come before those of its roles, so that it can override them.
fn Parser.robot(edit self) {
  line = @reader.tokens.line()
  name = @reader.tokens.read(:word, "the robot's name")
  if reserved_names.has(name) or @has_robot(name) {
    fail Mistake { line, message: "the name {name} is taken" }
  }

  @reader.tokens.demand("at")
  start = @place()
  inherited = if @reader.tokens.eat("is") { @role_plans() } else { [] }
  own = if @reader.tokens.is_next_across_lines("\{") { @plan_block() } else { [] }
  design = Design { name, start, plans: own + inherited }

  var names = Set<Text>()
  for plan in design.plans {
    if names.has(plan.name) {
      fail Mistake { line, message: "{name} has two plans called {plan.name}" }
    }

    names.add(plan.name)
  }

  @scenario.robots.push(design)
}

fn Parser.role_plans(edit self) -> List<Plan> {
  var inherited = List<Plan>()
  loop {
    role = @reader.tokens.read(:word, "a role")
    inherited.extend(
      @roles.get(role) else fail @reader.tokens.mistake("no role above is called {role}")
    )
    if not @reader.tokens.eat(",") { return inherited }
  }
}

fn Parser.place(edit self) -> Text {
  place = @reader.tokens.read(:word, "a place")
  @reader.mention(:place(place))
  place
}

fn Parser.happening(edit self) -> Happening {
  if @reader.tokens.eat("block") { return :change(:block(@place())) }
  if @reader.tokens.eat("unblock") { return :change(:unblock(@place())) }
  if @reader.tokens.eat("stock") {
    place = @place()
    item = @reader.tokens.read(:word, "an item")
    return :change(:stock(place, item, @reader.tokens.number("a count")))
  }

  draft = plans.read_draft(edit @reader)
    else fail @reader.tokens.expected("a path, a role, a robot or a line of the script")
  message = draft.message([])
  if message.content is :tell(fact, _) and not fact.is_well_formed() {
    fail @reader.tokens.mistake("no robot could ever see {fact}")
  }

  :message(message)
}

fn Parser.has_robot(self, name: Str) -> Bool { @scenario.robots.any(robot => robot.name == name) }

fn Parser.has_plan_for(self, goal: Str, size: Size) -> Bool {
  @roles.any((_, role) => role.any(plan => plan.serves(goal, size)))
    or @scenario.robots.any(robot => robot.plans.any(plan => plan.serves(goal, size)))
}

fn Parser.why_unknown(self, mention: Mention) -> Text? {
  match mention {
    :place(name) if not @scenario.floor.has(name) => "no path has a place called {name}"
    :recipient(name) if name == everyone or name == operator => none
    :supplier(name) if name == own_eyes or name == operator => none
    :recipient(name) | :supplier(name) if not @has_robot(name) => "there's no robot called {name}"
    :goal(name, size) if not @has_plan_for(name, size) => {
      "no plan is for a goal {name} with {size.with_noun("value", "values")}"
    }
    :place(_) | :recipient(_) | :supplier(_) | :goal(_, _) => none
  }
}
