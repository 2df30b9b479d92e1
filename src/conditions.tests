import random { Rng }
import ./facts { Fact }
import ./patterns { Mistake }
import ./plain_beliefs { Memory, joined }
import ./programs { generate }
import ./scenario
import ./stories { simulated, story }

fn constant(value: Value) -> Expression { Expression { first: :constant(value), line: 1 } }
fn variable(position: Int) -> Expression { Expression { first: :variable(position), line: 1 } }

const bare = Belief { fact: facts.stock("north", "bolts", 0), as_of: 1, source: :sight }

const full = Belief {
  fact: facts.stock("south", "bolts", 2),
  as_of: 1,
  source: :word("bob", 9, true),
}

const clear = Belief { fact: facts.blocked("south"), is_true: false, as_of: 1, source: :sight }

fn believing(all: [Belief]) -> Beliefs {
  var beliefs = Beliefs()
  for belief in all { _ = beliefs.revise(belief) }
  beliefs
}

// stock(Shelf, _, N) from Who and N > 0 and not blocked(Shelf)
fn open_shelf() -> Condition {
  tests: Tests = [
    :believed(Pattern { name: "stock", arguments: [:bind, :anything, :bind] }, :bind),
    :compare(variable(1), :greater, constant(:number(0))),
    :not_believed(Selector { name: "blocked", arguments: [variable(0)] }),
  ]

  Condition(tests, 0)
}

test "a solution leaves out the beliefs that were tried and given up" {
  expect solve(open_shelf(), believing([bare, full]), []) == Solution {
    bindings: [:name("south"), :number(2), :name("bob")],
    grounds: [:belief(full), :no_belief(Filter { name: "blocked", values: [:name("south")] })],
  }
}

test "a negation cites a belief to the contrary, and fails on one that matches" {
  expect solve(open_shelf(), believing([full, clear]), [])?.grounds
    == [:belief(full), :belief(clear)]
  expect solve(open_shelf(), believing([full, Belief { ..clear, is_true: true }]), []) is none
}

test "a denial matches no pattern" {
  any_block = Test.believed(Pattern { name: "blocked", arguments: [:anything] }, :anything)
  expect solve(Condition([any_block], 0), believing([clear]), []) is none
}

test "each comparison means what its symbol says" {
  passing = [1, 2, 3].map(left => {
    Comparison.all
      .filter(each_one => compare(constant(:number(left)), each_one, constant(:number(2)), []))
      .map(each_one => each_one.symbol)
      .join(" ")
  })

  expect passing == ["!= < <=", "= <= >=", "!= > >="]
}

test "a solution cites a belief for each test, however many there are" {
  size = each(1..=6)
  all = List.filled_by(size, n => Belief { ..bare, fact: facts.stock("p{n}", "bolts", n) })
  tests = List.filled_by(size, n => {
    arguments: List<Argument> = [:bind, :anything, :equal(constant(:number(n)))]
    Test.believed(Pattern { name: "stock", arguments }, :anything)
  })

  expect solve(Condition(tests, 0), believing(all), [])?.grounds
    == all.map(belief => Ground.belief(belief))
}

// The beliefs are those that each robot is left with, and the conditions are those of its plans.
test "conditions are answered as by listing every solution" (seed: u32) {
  program = generate(seed)
  plans =
    scenario.parse(program).robots[0].plans.filter(plan => not plan.condition.tests.is_empty())
  for robot in simulated(program, 30).robots {
    memory = Memory { known: robot.beliefs.by_topic.values() }
    for plan in plans {
      // The number 1 is a value that any test can use.
      var bindings: List<Value> = [:name(robot.name)]
      for argument in plan.pattern.arguments + [plan.supplier] {
        if argument is :bind { bindings.push(:number(1)) }
      }

      expect solve(plan.condition, robot.beliefs, bindings)
        == memory.answer(plan.condition.tests, bindings)
    }
  }
}

test "the example in search.stet cites its beliefs in the order that it says" {
  run = simulated(`
    path dock
    robot ada at dock {
      plan p on goal g if shelf(S) and cart(C) and bin(S, B) and C > 1 and label(B) {}
    }
    tell ada shelf(1); tell ada shelf(2); tell ada cart(1); tell ada cart(2)
    tell ada bin(1, a); tell ada bin(1, b); tell ada bin(2, c); tell ada bin(2, d)
    ask ada g
    `)

  cited = run.journal.entry(run.journal.last_number()).grounds.map(ground => match ground {
    :belief(belief) => "{belief}"
    :no_belief(filter) => "no {filter}"
  })

  expect cited.join(", ")
    == "shelf(1), cart(1), bin(1, a), bin(1, b), cart(2), "
      + "no label(a), no label(b), shelf(2), bin(2, c), bin(2, d), no label(c), no label(d)"
}

fn term(edit rng: Rng, variables: [Text]) -> Text {
  if variables.is_empty() or rng.chance(0.1) { return "{rng.below(3)}" }
  copy variables[rng.below(variables.size)]
}

// A condition of up to four parts, whose tests are shuffled together, each on a line of its own.
// Now and then a test joins two parts, or uses the goal's `Given`.
fn tangle(edit rng: Rng) -> Text {
  var parts = List.filled(rng.between(2, 4), List<Text>()), tests = List<Text>(), count = 0
  for number in 0..rng.between(4, 11) {
    own = rng.below(parts.size)
    var known = copy parts[own]
    if rng.chance(0.05) { known.extend(parts[0] + ["Given"]) }
    (one, other) = (term(edit rng, known), term(edit rng, known))
    tests.push(match if known.is_empty() { 0 } else { rng.below(8) } {
      0..=2 => {
        count += 1
        parts[own].push("V{count}")
        first = if known.is_empty() { "_" } else { one }
        if rng.chance(0.1) {
          "r{number}(_, _) from V{count}"
        } else {
          "r{number}({first}, V{count})"
        }
      }
      3 => "r{number}({one}, {other}{if rng.chance(0.3) { " + 1" } else { "" }})"
      4 => "not r{number}({one}, {other})"
      5 => "{one} != {rng.below(3)}"
      else => "{one} > {rng.below(2)}"
    })
  }

  tests.join("\nand ")
}

// Some pairs for each test of a tangle, in any order. `names` is the share of values that are
// names.
fn pairs(edit rng: Rng, names: F64) -> List<Belief> {
  var all = List<Belief>()
  for number in 0..60 {
    values = List.filled_by(2, _ => {
      if rng.chance(names) { Value.name("n{number}") } else { Value.number(rng.below(3)) }
    })

    fact = Fact { name: "r{rng.below(11)}", values }
    all.push(Belief { fact, is_true: rng.chance(0.95), as_of: 1, source: :sight })
  }

  all
}

// Tries every mix of beliefs in order, and stops at the first solution or mistake.
fn first_found(tests: [Test], all: [Belief], bindings: [Value]) -> List<Value>? {
  [test, ..] = tests else return copy bindings
  match test {
    :believed(pattern, supplier) => {
      for held in all {
        extended = bind_belief(pattern, supplier, held, bindings) else continue
        if first_found(tests[1..], all, extended) is some(found) { return found }
      }

      return none
    }
    :not_believed(selector) => {
      filter = selector.filter(bindings)
      if all.any(held => held.is_true and filter.matches(held.fact)) { return none }
    }
    :compare(left, comparison, right) => {
      if not compare(left, comparison, right, bindings) { return none }
    }
  }

  first_found(tests[1..], all, bindings)
}

// Returns which of the three it came to.
fn expect_plain_tangle(seed: Int) -> Text {
  var rng = random.new(seed)
  program = "path dock; robot ada at dock \{ plan p on goal g(Given) if {tangle(edit rng)} \{} }"
  condition = scenario.parse(program).robots[0].plans[0].condition
  beliefs = believing(pairs(edit rng, if seed % 2 == 0 { 0.0 } else { 0.1 }))
  memory = Memory { known: beliefs.by_topic.values() }
  given: List<Value> = [:name("ada"), :number(1)]
  found = first_found(condition.tests, memory.known, given) catch Mistake(mistake) {
    expect solve(condition, beliefs, given) fails Mistake(same) and same == mistake
    return "mistake"
  }

  expect solve(condition, beliefs, given)?.bindings == found
  if found is not none { return "solution" }
  var cited = Set<Ground>()
  add_hindrances(edit cited, condition, beliefs, given)
  expect cited.keys() == joined([], memory.hindrances(condition.tests, given))
  "hindrances"
}

test "tangled parts give the solution, the citations or the mistake of trying every mix" (
  seed: u32,
) {
  for offset in 0..5 { _ = expect_plain_tangle(seed + Int(offset) * 1_000_003) }
}

test "the tangles often reach each of those" {
  endings = List.filled_by(600, seed => expect_plain_tangle(seed))
  for ending in ["solution", "hindrances", "mistake"] {
    expect endings.count(other => other == ending) >= 60
  }
}

type Flaw = no_flaw | missing | too_few | mistaken
type KitPart = Int where 0 <= it < 16

// Sixteen parts are each on four shelves, and only the last has enough. Each part has a test that
// finds it and one that counts it, in any order. Trying every mix would take hours.
test "parts that share no variable don't multiply a condition's time" (
  seed: u32,
  flawed: KitPart,
  flaw: Flaw,
) {
  var rng = random.new(seed), order = List.filled_by(32, at => at / 2), program = "path dock\n"
  rng.shuffle(edit order)
  tests = List.filled_by(order.size, at => {
    part = order[at]
    if order[..at].has(part) { "N{part} > Least" } else { "has(S{part}, {part}, N{part})" }
  })

  for part in 0..16 {
    for shelf in 0..4 {
      is_flawed = part == flawed and flaw is not :no_flaw
      if is_flawed and flaw is :missing { continue }
      count = if shelf < 3 {
        "0"
      } else if not is_flawed {
        "5"
      } else if flaw is :too_few {
        "1"
      } else {
        "many"
      }

      program.add("tell ada has({shelf}, {part}, {count})\n")
    }
  }

  site = each("if ? \{}", "\{ check ? }", "\{ wait until ? within 3 }")
  plan = "plan p on goal kit(Least) {site.replace("?", tests.join(" and "))}"
  program.add("robot ada at dock \{ {plan} }; ask ada kit(1)")
  match flaw {
    :no_flaw => { expect story(program).ends_with("achieves kit(1)") }
    :missing | :too_few => { expect story(program).contains("gives up kit(1)") }
    :mistaken => {
      expect story(program) fails Mistake { message: "many isn't a number", .. }
    }
  }
}
