// Answers a plan's conditions from one robot's beliefs, and says which beliefs the answer rests on.
part parts, search, hindrances, independence

import ./beliefs { Belief, Beliefs }
import ./facts { Fact, Percept, Value }
import ./patterns {
  Argument, Expression, Filter, Mistake, Pattern, Selector, accepts_at, gives_alike, picked,
}

pub table Comparison | symbol: Str {
  equal              | "="
  unequal            | "!="
  less               | "<"
  at_most            | "<="
  greater            | ">"
  at_least           | ">="
}

// Answering a condition takes a level of the stack for each test, and the stack holds several times
// this many.
pub type Tests = List<Test> where it.size <= max_tests
pub const max_tests = 10_000

pub type Test =
  | believed(Pattern, supplier: Argument)
  | not_believed(Selector)
  | compare(Expression, Comparison, Expression)

// Something that a decision relied on.
pub type Ground = belief(Belief) | no_belief(Filter)

pub data Solution { bindings: List<Value>, grounds: List<Ground> = [] }

pub spec fn rests_on(grounds: [Ground], beliefs: Beliefs) -> Bool {
  every ground in grounds { is_held(ground, beliefs) }
}

pub spec fn is_held(ground: Ground, beliefs: Beliefs) -> Bool {
  match ground {
    :belief(belief) => any _, held in beliefs.by_topic { held == belief }
    :no_belief(filter) => matches_none(filter, beliefs)
  }
}

// Whether there's any way to pass every test.
pub spec fn can_hold(tests: [Test], beliefs: Beliefs, bindings: [Value]) -> Bool {
  decreases tests.size

  [test, ..] = tests else return true
  match test {
    :believed(pattern, supplier) => any _, held in beliefs.by_topic {
      binds(pattern, supplier, held, bindings)
        and can_hold(tests[1..], beliefs, bindings + bound_by(pattern, supplier, held))
    }
    else => is_passed(test, beliefs, bindings) and can_hold(tests[1..], beliefs, bindings)
  }
}

// Whether a test that gives no variable a value passes.
spec fn is_passed(test: Test, beliefs: Beliefs, bindings: [Value]) -> Bool {
  match test {
    :believed(_, _) => false
    :not_believed(selector) => every _, held in beliefs.by_topic {
      not (held.is_true and selector.selects(held.fact, bindings))
    }
    :compare(left, comparison, right) => compares(left, comparison, right, bindings)
  }
}

// Whether `grounds` has what passes each test of a belief, in order and with nothing else, and
// `found` has the variables that this gives. It doesn't ask whether the robot holds those grounds.
pub spec fn justifies(tests: [Test], bindings: [Value], grounds: [Ground], found: [Value]) -> Bool {
  decreases tests.size

  [test, ..] = tests else return grounds.is_empty() and found == bindings
  match test {
    :believed(pattern, supplier) => {
      grounds.first() is some(:belief(cited))
        and bind_belief(pattern, supplier, cited, bindings) returns some(extended)
        and justifies(tests[1..], extended, grounds[1..], found)
    }
    :not_believed(selector) => {
      selector.filter(bindings) returns filter
        and grounds.first() is some(ground)
        and rules_out(ground, filter)
        and justifies(tests[1..], bindings, grounds[1..], found)
    }
    :compare(left, comparison, right) => {
      compare(left, comparison, right, bindings) returns true
        and justifies(tests[1..], bindings, grounds, found)
    }
  }
}

// A belief rules out a fact by denying it, or by giving another answer on its topic.
spec fn rules_out(ground: Ground, filter: Filter) -> Bool {
  match ground {
    :no_belief(missing) => missing == filter
    :belief(cited) => {
      filter.exact() is some(fact)
        and cited.fact.topic() == fact.topic()
        and not (cited.is_true and filter.matches(cited.fact))
    }
  }
}

spec fn matches_none(filter: Filter, beliefs: Beliefs) -> Bool {
  every _, held in beliefs.by_topic { not (held.is_true and filter.matches(held.fact)) }
}

// Returns the first way to pass every test, trying beliefs in the order that their topics came up.
pub fn solve(condition: Condition, beliefs: Beliefs, bindings: [Value]) -> Solution? {
  require bindings.size == condition.given()
  claim if succeeds and result is some(solution) { rests_on(solution.grounds, beliefs) }
  claim if succeeds {
    (result is not none) == can_hold(condition.tests, beliefs, bindings)
  }

  claim if succeeds and result is some(solution) {
    justifies(condition.tests, bindings, solution.grounds, solution.bindings)
  }

  // Unless the parts can multiply, backtracking never goes through one part for another's sake. So
  // a search would save nothing, and setting one up would slow down most conditions.
  if not condition.can_multiply { return solve_whole(condition.tests, beliefs, bindings, []) }
  var search = Search { condition, beliefs, witness: Nobody {} }
  skips = try search.run(bindings)

  // The search is proved right only when it finds nothing. So the beliefs that it picked are
  // replayed through the whole condition, which also gives the bindings and grounds. This is the
  // check on every call that README.md promises, that the parts' answers fit together.
  solve_whole(condition.tests, beliefs, bindings, skips) else panic("the parts share no variable")
}

// Tries every mix of beliefs in order. If there are `skips`, each test passes over that many first.
fn solve_whole(tests: [Test], beliefs: Beliefs, bindings: [Value], skips: [Size]) -> Solution? {
  proved require tests.size <= max_tests
  claim if succeeds and result is some(solution) {
    can_hold(tests, beliefs, bindings)
      and rests_on(solution.grounds, beliefs)
      and justifies(tests, bindings, solution.grounds, solution.bindings)
  }

  claim if succeeds and result is none and skips.is_empty() {
    not can_hold(tests, beliefs, bindings)
  }

  [test, ..] = tests else return Solution { bindings: copy bindings }
  later_skips = skips.last_items(tests.size - 1)
  match test {
    :believed(pattern, supplier) => {
      var to_skip = skips.first() else 0
      for _, belief in beliefs.by_topic {
        invariant if skips.is_empty() {
          to_skip == 0 and every topic, held in beliefs.by_topic {
            _rest.has(topic)
              or not binds(pattern, supplier, held, bindings)
              or not can_hold(tests[1..], beliefs, bindings + bound_by(pattern, supplier, held))
          }
        }

        if to_skip > 0 {
          to_skip -= 1
          continue
        }

        extended = bind_belief(pattern, supplier, belief, bindings) else continue
        var solution = solve_whole(tests[1..], beliefs, extended, later_skips) else continue
        solution.grounds.insert(0, :belief(belief))
        return solution
      }

      none
    }
    :not_believed(selector) => {
      ground = try absence(selector.filter(bindings), beliefs)
      var solution = try solve_whole(tests[1..], beliefs, bindings, later_skips)
      solution.grounds.insert(0, ground)
      solution
    }
    :compare(left, comparison, right) => {
      if not compare(left, comparison, right, bindings) { return none }
      solve_whole(tests[1..], beliefs, bindings, later_skips)
    }
  }
}

spec fn binds(pattern: Pattern, supplier: Argument, belief: Belief, bindings: [Value]) -> Bool {
  belief.is_true
    and pattern.fits(belief.fact, bindings)
    and if supplier is :equal(expression) {
      expression.gives(
        belief.source.supplier(),
        bindings + picked(pattern.arguments, belief.fact.values),
      )
    }
}

// The values that a belief gives to a test's new variables.
spec fn bound_by(pattern: Pattern, supplier: Argument, belief: Belief) -> [Value] {
  from: [Value] = if supplier is :bind { [belief.source.supplier()] } else { [] }
  picked(pattern.arguments, belief.fact.values) + from
}

// Returns `bindings` and the values of the new variables, or none if the belief doesn't match.
fn bind_belief(
  pattern: Pattern,
  supplier: Argument,
  belief: Belief,
  bindings: [Value],
) -> List<Value>? {
  claim if succeeds {
    (result is not none) == binds(pattern, supplier, belief, bindings)
  }

  claim if succeeds and result is some(all) {
    all == bindings + bound_by(pattern, supplier, belief)
  }

  if not belief.is_true { return none }
  var extended = try pattern.bind(belief.fact, bindings)
  if supplier.accepts(belief.source.supplier(), edit extended) { extended } else { none }
}

// Returns none if a belief matches. Otherwise it prefers a belief to the contrary to mere
// ignorance, since that has a source to show.
fn absence(filter: Filter, beliefs: Beliefs) -> Ground? {
  if beliefs.by_topic.any((_, held) => held.is_true and filter.matches(held.fact)) { return none }
  if filter.exact() is some(fact) and beliefs.about(fact) is some(held) { return :belief(held) }
  :no_belief(filter)
}

spec fn compares(
  left: Expression,
  comparison: Comparison,
  right: Expression,
  bindings: [Value],
) -> Bool {
  any one: Value, other: Value {
    left.gives(one, bindings) and right.gives(other, bindings) and match (comparison, one, other) {
      (:equal, _, _) => one == other
      (:unequal, _, _) => one != other
      (:less, :number(first), :number(second)) => first < second
      (:at_most, :number(first), :number(second)) => first <= second
      (:greater, :number(first), :number(second)) => first > second
      (:at_least, :number(first), :number(second)) => first >= second
      else => false
    }
  }
}

fn compare(left: Expression, comparison: Comparison, right: Expression, bindings: [Value]) -> Bool {
  claim if succeeds { result == compares(left, comparison, right, bindings) }

  match comparison {
    :equal => left.value(bindings) == right.value(bindings)
    :unequal => left.value(bindings) != right.value(bindings)
    :less => left.number(bindings) < right.number(bindings)
    :at_most => left.number(bindings) <= right.number(bindings)
    :greater => left.number(bindings) > right.number(bindings)
    :at_least => left.number(bindings) >= right.number(bindings)
  }
}
