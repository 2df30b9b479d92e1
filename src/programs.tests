// Makes random programs that use every kind of step. They have few goals, places and items, so that
// intentions and robots keep getting in each other's way.
import random { Rng }

// The vault is on no path from the others, and no program mentions it again.
pub const floor_plan = "path a - b - c - d - a; path vault"
pub const paths: List<(Text, Text)> = [("a", "b"), ("b", "c"), ("c", "d"), ("d", "a")]

// Each robot's name, and where it starts.
pub const fleet: List<(Text, Text)> = [("ada", "a"), ("bob", "a"), ("cy", "c"), ("di", "d")]

// A robot's first intention is `pulse`, which can always run until it has taken this many turns.
pub const pulse_turns = 13

// Each value has a sort, so that no program does arithmetic on a name.
table Sort | constants: Str {
  place    | "a|b|c|d"
  item     | "bolts|bolts|nuts"
  number   | "0|1|2"
  robot    | "ada|bob|cy|di"
}

// The name of a goal or a belief, and the sorts of its values.
data Form { name: Text, sorts: List<Sort> = [] }

const goals: List<Form> = [
  Form { name: "g0" },
  Form { name: "g1", sorts: [:place] },
  Form { name: "g2", sorts: [:item] },
  Form { name: "g3", sorts: [:number, :place] },
]

const flag = Form { name: "flag" }
const mark = Form { name: "mark", sorts: [:place, :number] }
const blocked = Form { name: "blocked", sorts: [:place] }
const stock = Form { name: "stock", sorts: [:place, :item, :number] }
const holding = Form { name: "holding", sorts: [:item] }
const location = Form { name: "at", sorts: [:place] }

// `variables` has the ones with a value at this point of a plan.
type Writer { rng: Rng, variables: List<(Text, Sort)> = [] }

fn Writer.one_of(edit self, words: Str) -> Text {
  @rng.choice(words.split('|').list()) else panic("a split is never empty")
}

fn Writer.form(edit self, forms: [Form]) -> Form { copy forms[@rng.below(forms.size)] }
fn Writer.goal(edit self) -> Form { @form(goals) }

fn Writer.belief(edit self) -> Form {
  @form([flag, mark, blocked, stock, stock, holding, location])
}

fn Writer.value(edit self, sort: Sort) -> Text {
  names = @variables.filter(variable => variable.1 == sort).map(variable => variable.0)
  if names.is_empty() or @rng.chance(0.3) { return @one_of(sort.constants) }
  offset = if sort is :number { @one_of("|||| + 1| - 1") } else { "" }
  "{names[@rng.below(names.size)]}{offset}"
}

fn Writer.new_variable(edit self, sort: Sort) -> Text {
  name = "V{@variables.size}"
  @variables.push((name, sort))
  name
}

fn Form.spelled(self, value: fn(Sort) -> Text) -> Text {
  if @sorts.is_empty() { @name } else { "{@name}({@sorts.map(value).join(", ")})" }
}

fn Writer.fact(edit self, form: Form) -> Text { form.spelled(sort => @value(sort)) }

fn Writer.selector(edit self, form: Form) -> Text {
  form.spelled(sort => if @rng.chance(0.5) { "_" } else { @value(sort) })
}

fn Writer.pattern(edit self, form: Form) -> Text {
  text = form.spelled(sort => match @rng.below(6) {
    0 => "_"
    1 => @value(sort)
    else => @new_variable(sort)
  })

  match @rng.below(12) {
    0 => "{text} from {@one_of("sight|sight|operator|bob")}"
    1 | 2 => "{text} from {@new_variable(:robot)}"
    else => text
  }
}

fn Writer.single_test(edit self) -> Text {
  match @rng.below(12) {
    0..=2 => "not {@selector(@belief())}"
    3 => "{@value(:number)} {@one_of("=|!=|<|<=|>|>=")} {@value(:number)}"
    4 => "{@value(:place)} {@one_of("=|!=|!=")} {@value(:place)}"
    5..=7 => @pattern(@form([location, stock]))
    else => @pattern(@belief())
  }
}

fn Writer.condition(edit self) -> Text {
  size = if @rng.chance(0.5) { 1 } else { 2 + @rng.below(3) }
  List.filled_by(size, _ => @single_test()).join(" and ")
}

fn Writer.message(edit self) -> Text {
  to = if @rng.chance(0.3) { "all" } else { @value(:robot) }
  match @rng.below(7) {
    0 | 1 => "tell {to} {@one_of("||not ")}{@fact(@form([flag, mark, blocked]))}"
    2 => "tell {to} {@fact(stock)}"
    3 => "cancel {to} {@selector(@goal())}"
    else => "ask {to} {@fact(@goal())}"
  }
}

// Every wait has a time limit.
fn Writer.step(edit self) -> Text {
  match @rng.below(17) {
    0 | 1 => "achieve {@fact(@goal())}"
    2 | 3 => "start {@fact(@goal())}"
    4 => "drop {@selector(@goal())}"
    5 | 6 => "go {@value(:place)}"
    7 => "pick bolts; go {@value(:place)}; put bolts"
    8 => "pick {@value(:item)}"
    9 => "put {@value(:item)}"
    10 => "check {@condition()}"
    11 => "wait {@rng.below(4)}"
    12 => "wait until {@condition()} within {@rng.below(6)}"
    13 => if @rng.chance(0.3) { "fail" } else { "forget {@selector(@belief())}" }
    else => @message()
  }
}

fn Writer.block(edit self) -> Text {
  known = @variables.size
  steps = List.filled_by(@rng.below(4), _ => @step())
  @variables.truncate(known)
  "\{ {steps.join("; ")} }"
}

fn Writer.plan(edit self, name: Str, trigger: Str, form: Form) -> Text {
  @variables = [("Me", :robot)]
  var text = "{@one_of("||exclusive ")}plan {name} on {trigger} {@pattern(form)}"
  if @rng.chance(0.4) { text.add(" if {@condition()}") }
  text.add(" {@block()}")
  if @rng.chance(0.4) { text.add(" on failure {@block()}") }
  @variables.clear()
  text
}

fn Writer.happening(edit self) -> Text {
  match @rng.below(7) {
    0 => "{@one_of("block|unblock")} {@value(:place)}"
    1 | 2 => "stock {@value(:place)} {@value(:item)} {@value(:number)}"
    else => @message()
  }
}

fn gossip(to: Str) -> Text {
  """
    plan count on belief stock(P, I, N) \{ tell {to} stock(P, I, N) }
    plan warn on belief blocked(P) \{ tell {to} blocked(P) }
    plan raise on belief flag \{ tell {to} flag }
    plan lower on lost flag \{ tell {to} not flag }
    """
}

// A whole program. Each robot has the role's `plans`, and any that `own_plans` has at its position
// in the fleet. The script begins by stocking the `shelves`, and asking everyone for the pulse.
fn framed(plans: [Text], shelves: Str, script: [Text], own_plans: [Text] = []) -> Text {
  robots = List.filled_by(fleet.size, number => {
    (name, start) = fleet[number]
    "robot {name} at {start} is worker \{ {own_plans.get(number) else ""} }"
  })

  """
    {floor_plan}
    role worker \{
    plan pulse on goal pulse \{ {"check 1 = 1; ".repeat(pulse_turns - 1)} }
    {plans.join("\n")}
    }
    {robots.join("\n")}
    {shelves}; ask all pulse
    {script.join("\n")}
    """
}

const scarce_bolts = "stock a bolts 2; stock c bolts 1"

pub fn generate(seed: Int) -> Text {
  var writer = Writer { rng: random.new(seed) }, plans = List<Text>(), script = List<Text>()
  for number in 0..10 {
    plans.push(writer.plan("p{number}", "goal", goals[number % goals.size]))
  }

  for number in 0..writer.rng.below(3) {
    plans.push(writer.plan("r{number}", writer.one_of("belief|belief|lost"), writer.belief()))
  }

  // Robots keep their news to themselves, tell everyone, or pass it around a ring.
  manner = writer.rng.below(3)
  own_plans = List.filled_by(fleet.size, number => match manner {
    0 => ""
    1 => gossip("all")
    else => gossip(fleet[(number + 1) % fleet.size].0)
  })

  for _ in 0..22 {
    script.push("at {writer.rng.between(1, 40)} {writer.happening()}")
  }

  framed(plans, scarce_bolts, script, own_plans)
}

// The same program, in which some of the plans have priorities.
pub fn generate_urgent(seed: Int) -> Text {
  var writer = Writer { rng: random.new(seed) }
  generate(seed)
    .lines()
    .map(line => {
      is_plan = line.starts_with("plan ") or line.starts_with("exclusive ")
      if is_plan and writer.rng.chance(0.6) {
        "priority {writer.one_of("0|1|1|2|3|9")} {line}"
      } else {
        "{line}"
      }
    })
    .join("\n")
}

// A step that's likely to bear on who has the body. `level` is that of the goals that it may post.
fn Writer.errand_step(edit self, level: Int) -> Text {
  match @rng.below(12) {
    0..=2 => "go {@value(:place)}"
    3 => "pick bolts; put bolts"
    4 | 5 => "wait {@rng.below(9)}"
    6 => @one_of("fail|tell all flag|tell Me not flag|drop job0|drop job2")
    7..=9 if level < 4 => "achieve job{@rng.between(level, 3)}"
    _ if level < 4 => "start job{@rng.between(level, 3)}"
    else => "wait until flag within 3"
  }
}

// A program whose robots do little but compete with themselves for their bodies.
pub fn generate_errands(seed: Int) -> Text {
  var writer = Writer { rng: random.new(seed) }, plans = List<Text>(), script = List<Text>()
  for number in 0..10 {
    level = number % 4
    start = "priority {writer.one_of("0|1|2|3|4|5")} {writer.one_of("|exclusive ")}plan p{number}"
    condition = writer.one_of("|| if flag| if not flag| if at(b)")
    [steps, handler] = [5, 2].map(most => {
      List.filled_by(writer.rng.below(most + 1), _ => writer.errand_step(level + 1)).join("; ")
    }) else panic("there are two blocks")

    plans.push("{start} on goal job{level}{condition} \{ {steps} } on failure \{ {handler} }")
  }

  for _ in 0..30 {
    (robot, job) = (writer.one_of("ada|cy|all"), "job{writer.rng.below(4)}")
    happening = match writer.rng.below(10) {
      0 => "{writer.one_of("block|unblock")} {writer.value(:place)}"
      1 | 2 => "tell all {writer.one_of("|not ")}flag"
      3 => "cancel {robot} {job}"
      else => "ask {robot} {job}"
    }

    script.push("at {writer.rng.between(1, 60)} {happening}")
  }

  framed(plans, scarce_bolts, script)
}

// A step of an order. Most let go of the body when they're done, or lend it.
fn Writer.loose_step(edit self) -> Text {
  match @rng.below(12) {
    0..=2 => "achieve walk({@value(:place)})"
    3..=5 => "{@one_of("achieve lift|pick bolts")}; {@one_of("achieve lower|put bolts")}"
    6 | 7 => "wait {@rng.below(5)}"
    8 => "achieve lift; wait 2; start lower"
    9 => "start stand; wait 3; drop stand"
    else => @one_of("achieve stand|start walk(b)|go c|fail")
  }
}

// A program whose orders often don't have the body when a short call moves the robot.
pub fn generate_loose_errands(seed: Int) -> Text {
  var writer = Writer { rng: random.new(seed) }, plans = List<Text>(), script = List<Text>()
  for number in 0..4 {
    steps = List.filled_by(6, _ => writer.loose_step()).join("; ")
    start = "priority {writer.one_of("0|0|1|2")} plan p{number} on goal order({number % 2})"
    plans.push("{start} \{ {steps} } on failure \{ {writer.loose_step()} }")
  }

  helpers = [
    "walk on goal walk(P) \{ go P }",
    "lift on goal lift \{ pick bolts }",
    "lower on goal lower \{ put bolts }",
    "stand on goal stand \{ wait 4 }",
  ]

  for helper in helpers {
    plans.push("priority {writer.one_of("0|0|0|2")} {writer.one_of("||exclusive ")}plan {helper}")
  }

  for level in 1..=3 {
    plans.push("priority {level} plan call{level} on goal call({level}, P) \{ go P }")
  }

  script.push("ask all order(0); at 35 ask all order(1)")
  for _ in 0..24 {
    happening = match writer.rng.below(10) {
      0 | 1 => "{writer.one_of("block|unblock")} {writer.value(:place)}"
      2 => "cancel all {writer.one_of("lift|stand|order(1)")}"
      3 => "ask cy order(1)"
      else => "ask all call({writer.rng.between(1, 3)}, {writer.value(:place)})"
    }

    script.push("at {writer.rng.between(10, 70)} {happening}")
  }

  framed(plans, paths.map(((place, _)) => "stock {place} bolts 2").join("; "), script)
}

// The same program, in which some blocks begin by delegating one of these goals, and some of the
// plans delegate where they would have asked.
fn with_delegation(program: Str, seed: Int, jobs: Str) -> Text {
  var writer = Writer { rng: random.new(seed) }
  program.lines()
    .map(line => {
      if not line.contains("plan ") or line.contains("pulse") { return "{line}" }
      blocks = line.replace("ask ", writer.one_of("ask |delegate "))
        .split_text("\{ ")
        .map(block => "{block}")

      var text = copy blocks[0]
      for block in blocks[1..] {
        text.add("\{ ")
        while not block.starts_with("plan ") and writer.rng.chance(0.35) {
          text.add("delegate {writer.one_of("Me|ada|bob|cy|di|all")} {writer.one_of(jobs)}; ")
        }

        text.add(block)
      }

      text
    })
    .join("\n")
}

// Even seeds use every kind of step, and odd ones have errands that interrupt each other.
pub fn generate_delegating(seed: Int) -> Text {
  if seed % 2 == 0 {
    return with_delegation(generate_urgent(seed), seed, "g0|g1(b)|g2(bolts)")
  }

  with_delegation(generate_errands(seed), seed, "job0|job1|job2|job3")
}
