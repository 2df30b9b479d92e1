import ./facts
import ./plain_beliefs { Memory }
import ./programs { generate }
import ./scenario
import ./stories { simulated }

fn constant(value: Value) -> Expression { Expression { first: :constant(value), line: 1 } }
fn variable(position: Int) -> Expression { Expression { first: :variable(position), line: 1 } }

const bare = Belief { fact: facts.stock("north", "bolts", 0), as_of: 1, source: :sight }

const full = Belief {
  fact: facts.stock("south", "bolts", 2),
  as_of: 1,
  source: :word("bob", 9, true),
}

const clear = Belief { fact: facts.blocked("south"), is_true: false, as_of: 1, source: :sight }

fn believing(all: [Belief]) -> Beliefs {
  var beliefs = Beliefs()
  for belief in all { _ = beliefs.revise(belief) }
  beliefs
}

// stock(Shelf, _, N) from Who and N > 0 and not blocked(Shelf)
fn open_shelf() -> List<Test> {
  [
    :believed(Pattern { name: "stock", arguments: [:bind, :anything, :bind] }, :bind),
    :compare(variable(1), :greater, constant(:number(0))),
    :not_believed(Selector { name: "blocked", arguments: [variable(0)] }),
  ]
}

test "a solution leaves out the beliefs that were tried and given up" {
  expect solve(open_shelf(), believing([bare, full]), []) == Solution {
    bindings: [:name("south"), :number(2), :name("bob")],
    grounds: [:belief(full), :no_belief(Filter { name: "blocked", values: [:name("south")] })],
  }
}

test "a negation cites a belief to the contrary, and fails on one that matches" {
  expect solve(open_shelf(), believing([full, clear]), [])?.grounds
    == [:belief(full), :belief(clear)]
  expect solve(open_shelf(), believing([full, Belief { ..clear, is_true: true }]), []) is none
}

test "a denial matches no pattern" {
  any_block = Test.believed(Pattern { name: "blocked", arguments: [:anything] }, :anything)
  expect solve([any_block], believing([clear]), []) is none
}

test "each comparison means what its symbol says" {
  passing = [1, 2, 3].map(left => {
    Comparison.all
      .filter(each_one => compare(constant(:number(left)), each_one, constant(:number(2)), []))
      .map(each_one => each_one.symbol)
      .join(" ")
  })

  expect passing == ["!= < <=", "= <= >=", "!= > >="]
}

test "a solution cites a belief for each test, however many there are" {
  size = each(1..=6)
  all = List.filled_by(size, n => Belief { ..bare, fact: facts.stock("p{n}", "bolts", n) })
  tests = List.filled_by(size, n => {
    arguments: List<Argument> = [:bind, :anything, :equal(constant(:number(n)))]
    Test.believed(Pattern { name: "stock", arguments }, :anything)
  })

  expect solve(tests, believing(all), [])?.grounds == all.map(belief => Ground.belief(belief))
}

// The beliefs are those that each robot is left with, and the conditions are those of its plans.
test "conditions are answered as by listing every solution" (seed: u32) {
  program = generate(seed)
  plans = scenario.parse(program).robots[0].plans.filter(plan => not plan.condition.is_empty())
  for robot in simulated(program, 30).robots {
    memory = Memory { known: robot.beliefs.by_topic.values() }
    for plan in plans {
      // The number 1 is a value that any test can use.
      var bindings: List<Value> = [:name(robot.name)]
      for argument in plan.pattern.arguments + [plan.supplier] {
        if argument is :bind { bindings.push(:number(1)) }
      }

      expect solve(plan.condition, robot.beliefs, bindings)
        == memory.answer(plan.condition, bindings)
    }
  }
}
