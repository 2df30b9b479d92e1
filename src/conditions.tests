import ./facts

fn constant(value: Value) -> Expression { Expression { first: :constant(value), line: 1 } }
fn variable(position: Int) -> Expression { Expression { first: :variable(position), line: 1 } }

const bare = Belief { fact: facts.stock("north", "bolts", 0), as_of: 1, source: :sight }

const full = Belief {
  fact: facts.stock("south", "bolts", 2),
  as_of: 1,
  source: :word("bob", 9, true),
}

const clear = Belief { fact: facts.blocked("south"), is_true: false, as_of: 1, source: :sight }

fn believing(all: [Belief]) -> Beliefs {
  var beliefs = Beliefs()
  for belief in all { _ = beliefs.revise(belief) }
  beliefs
}

// stock(Shelf, _, N) from Who and N > 0 and not blocked(Shelf)
fn open_shelf() -> List<Test> {
  [
    :believed(Pattern { name: "stock", arguments: [:bind, :anything, :bind] }, :bind),
    :compare(variable(1), :greater, constant(:number(0))),
    :not_believed(Selector { name: "blocked", arguments: [variable(0)] }),
  ]
}

test "a solution leaves out the beliefs that were tried and given up" {
  expect solve(open_shelf(), believing([bare, full]), []) == Solution {
    bindings: [:name("south"), :number(2), :name("bob")],
    grounds: [:belief(full), :no_belief(Filter { name: "blocked", values: [:name("south")] })],
  }
}

test "a negation cites a belief to the contrary, and fails on one that matches" {
  expect solve(open_shelf(), believing([full, clear]), [])?.grounds
    == [:belief(full), :belief(clear)]
  expect solve(open_shelf(), believing([full, Belief { ..clear, is_true: true }]), []) is none
}

test "a denial matches no pattern" {
  any_block = Test.believed(Pattern { name: "blocked", arguments: [:anything] }, :anything)
  expect solve([any_block], believing([clear]), []) is none
}

test "each comparison means what its symbol says" {
  passing = [1, 2, 3].map(left => {
    Comparison.all
      .filter(each_one => compare(constant(:number(left)), each_one, constant(:number(2)), []))
      .map(each_one => each_one.symbol)
      .join(" ")
  })

  expect passing == ["!= < <=", "= <= >=", "!= > >="]
}
