// Answers a plan's conditions from one robot's beliefs, and says which beliefs the answer rests on.
import ./beliefs { Belief, Beliefs }
import ./facts { Value }
import ./patterns { Argument, Expression, Filter, Pattern, Selector }

pub table Comparison | symbol: Str {
  equal              | "="
  unequal            | "!="
  less               | "<"
  at_most            | "<="
  greater            | ">"
  at_least           | ">="
}

// A condition is a list of tests that all have to pass.
pub type Test =
  | believed(Pattern, supplier: Argument)
  | not_believed(Selector)
  | compare(Expression, Comparison, Expression)

// Something that a decision relied on.
pub type Ground = belief(Belief) | no_belief(Filter)

pub data Solution { bindings: List<Value>, grounds: List<Ground> = [] }

pub spec fn rests_on(grounds: [Ground], beliefs: Beliefs) -> Bool {
  every ground in grounds {
    match ground {
      :belief(belief) => any _, held in beliefs.by_topic { held == belief }
      :no_belief(filter) => every _, held in beliefs.by_topic {
        not (held.is_true and filter.matches(held.fact))
      }
    }
  }
}

// Returns the first way to pass every test, trying beliefs in the order that their topics came up.
pub fn solve(tests: [Test], beliefs: Beliefs, bindings: [Value]) -> Solution? {
  claim if succeeds and result is some(solution) { rests_on(solution.grounds, beliefs) }

  [test, ..] = tests else return Solution { bindings: copy bindings }
  match test {
    :believed(pattern, supplier) => {
      for _, belief in beliefs.by_topic {
        if not belief.is_true { continue }
        var extended = pattern.bind(belief.fact, bindings) else continue
        if not supplier.accepts(belief.source.supplier(), edit extended) { continue }
        var solution = solve(tests[1..], beliefs, extended) else continue
        solution.grounds.insert(0, :belief(belief))
        return solution
      }

      none
    }
    :not_believed(selector) => {
      ground = try absence(selector.filter(bindings), beliefs)
      var solution = try solve(tests[1..], beliefs, bindings)
      solution.grounds.insert(0, ground)
      solution
    }
    :compare(left, comparison, right) => {
      if not compare(left, comparison, right, bindings) { return none }
      solve(tests[1..], beliefs, bindings)
    }
  }
}

// Returns none if a belief matches. Otherwise it prefers a belief to the contrary to mere
// ignorance, since that has a source to show.
fn absence(filter: Filter, beliefs: Beliefs) -> Ground? {
  if beliefs.by_topic.any((_, held) => held.is_true and filter.matches(held.fact)) { return none }
  if filter.exact() is some(fact) and beliefs.about(fact) is some(held) { return :belief(held) }
  :no_belief(filter)
}

fn compare(left: Expression, comparison: Comparison, right: Expression, bindings: [Value]) -> Bool {
  match comparison {
    :equal => left.value(bindings) == right.value(bindings)
    :unequal => left.value(bindings) != right.value(bindings)
    :less => left.number(bindings) < right.number(bindings)
    :at_most => left.number(bindings) <= right.number(bindings)
    :greater => left.number(bindings) > right.number(bindings)
    :at_least => left.number(bindings) >= right.number(bindings)
  }
}
