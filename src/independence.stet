// Proves that if a condition can hold, then so can each of its parts, with the other parts'
// variables left blank. So a part that fails by itself rules the whole condition out.
part of conditions

spec fn Condition.padded(self, bindings: [Value], test: Int) -> [Value] {
  if not 0 <= test < @tests.size { return bindings }
  bindings + range_list(0, max(@known[test] - bindings.size, 0)).map(_ => blank)
}

// Whether a part might pass all of its tests from `test` on, with none of the first `tried` options
// of that one.
spec fn Condition.is_viable(
  self,
  test: Int,
  tried: Int,
  bindings: [Value],
  beliefs: Beliefs,
) -> Bool {
  decreases max(@tests.size - test, 0)

  if not 0 <= test < @tests.size { return true }
  next = next_in(@parts, @parts[test], test + 1)
  match @tests[test] {
    :believed(pattern, supplier) => any position in max(tried, 0)..beliefs.by_topic.size {
      belief = beliefs.by_topic.value_at(position)
      extended = bindings + bound_by(pattern, supplier, belief)
      binds(pattern, supplier, belief, bindings)
        and @is_viable(next, 0, @padded(extended, next), beliefs)
    }
    else => {
      tried == 0
        and is_passed(@tests[test], beliefs, bindings)
        and @is_viable(next, 0, @padded(bindings, next), beliefs)
    }
  }
}

// Whether `own` has the same values as `whole` for all the variables that the part can use.
spec fn Condition.agrees(self, part: Int, whole: [Value], own: [Value]) -> Bool {
  own.size <= whole.size and every variable, value in whole {
    if may_use(@owners, part, variable) { own.get(variable) == value }
  }
}

proof fn part_is_viable(
  condition: Condition,
  part: Int,
  test: Int,
  whole: [Value],
  own: [Value],
  beliefs: Beliefs,
) {
  require 0 <= test <= condition.tests.size and whole.size == condition.known[test]
  require condition.agrees(part, whole, own) and can_hold(condition.tests[test..], beliefs, whole)
  decreases condition.tests.size - test

  spec first = next_in(condition.parts, part, test)
  claim condition.is_viable(first, 0, condition.padded(own, first), beliefs)

  if test == condition.tests.size { return }
  is_own = condition.parts[test] == part
  mine = if is_own { condition.padded(own, test) } else { own }
  if condition.tests[test] is :believed(pattern, supplier) {
    prove every position in 0..beliefs.by_topic.size {
      belief = beliefs.by_topic.value_at(position)
      extended = whole + bound_by(pattern, supplier, belief)
      if binds(pattern, supplier, belief, whole)
          and can_hold(condition.tests[test + 1..], beliefs, extended) {
        condition.is_viable(first, 0, condition.padded(own, first), beliefs)
      }
    } by {
      belief = beliefs.by_topic.value_at(position)
      added = bound_by(pattern, supplier, belief)
      if binds(pattern, supplier, belief, whole)
          and can_hold(condition.tests[test + 1..], beliefs, whole + added) {
        if is_own { binds_alike(pattern, supplier, belief, whole, mine) }
        kept = if is_own { mine + added } else { own }
        part_is_viable(condition, part, test + 1, whole + added, kept, beliefs)
      }
    }
  } else {
    if is_own { passes_alike(condition.tests[test], beliefs, whole, mine) }
    part_is_viable(condition, part, test + 1, whole, mine, beliefs)
  }
}

spec fn look_alike(test: Test, one: [Value], other: [Value]) -> Bool {
  one.size == other.size and every variable: Int {
    if test.uses(variable) { one.get(variable) == other.get(variable) }
  }
}

proof fn passes_alike(test: Test, beliefs: Beliefs, one: [Value], other: [Value]) {
  require look_alike(test, one, other)
  claim is_passed(test, beliefs, one) == is_passed(test, beliefs, other)

  // Each side has the same value.
  if test is :compare(left, _, right) {
    gives_alike(left, one, other)
    gives_alike(right, one, other)
  }

  if test is :not_believed(selector) {
    prove every argument in selector.arguments {
      if argument is some(expression) {
        every value: Value {
          expression.gives(value, one) == expression.gives(value, other)
        }
      }
    }
  }
}

proof fn binds_alike(
  pattern: Pattern,
  supplier: Argument,
  belief: Belief,
  one: [Value],
  other: [Value],
) {
  require look_alike(:believed(pattern, supplier), one, other)
  claim binds(pattern, supplier, belief, one) == binds(pattern, supplier, belief, other)

  values = belief.fact.values
  prove every at in 0..pattern.arguments.size {
    accepts_at(pattern.arguments, at, values, one)
      == accepts_at(pattern.arguments, at, values, other)
  } by {
    added = picked(pattern.arguments[..at], values)
    if pattern.arguments[at] is :equal(expression) {
      gives_alike(expression, one + added, other + added)
    }
  }
}
