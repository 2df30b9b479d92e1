// Answers a condition one part at a time, so that its parts don't multiply each other's work.
//
// It has to end just as trying every mix of beliefs in order would: with the same solution, the
// same citations in the same order, or the same mistake. So it takes the tests in order, and comes
// to each belief when trying every mix would first come to it. It only leaves out the repeats.
//
// In this example, tests 0, 2 and 4 are one part, and 1 and 3 are another:
//
//     0            1           2             3         4
//     shelf(S) and cart(C) and bin(S, B) and C > 1 and label(B)
//
// The robot believes in shelves 1 and 2, carts 1 and 2, bins a and b on shelf 1, and bins c and d
// on shelf 2. It knows of no label.
//
// 1. The search takes shelf 1, cart 1 and bin a, and gets stuck at test 3. No other bin could help,
//    but trying every mix would come to bin b before cart 2. So it *sweeps* test 2: a copy of that
//    attempt tries the bins that are left, and follows each no further than test 3.
// 2. Cart 2 passes. The search notes that *retreat*, from test 3 to test 1, and still has bin a.
// 3. Neither bin a nor bin b has a label, so it takes shelf 2. It keeps cart 2, but trying every
//    mix would start over with cart 1, and go through both bins while stuck at test 3. The retreat
//    says so, and the search sweeps bins c and d before it looks for either's label.
part of conditions

// A part has passed its tests before `test` with these bindings, and has tried the first `tried` of
// that test's options. A pattern has an option for each belief, and any other test has just one.
data Attempt { test: Size, bindings: List<Value>, tried: Size = 0 }

// A variable is a position in the bindings, so an attempt needs a filler for other parts'
// variables. Any value would do, since no test uses another part's variable. That's the claim on
// Condition. Nor does a blank reach a solution, whose bindings `solve` works out afresh.
const blank = Value.number(0)

// To pass the test `stuck_at`, its part had to go back and take another belief for the test `to`.
data Retreat { stuck_at: Size, to: Size }

// Follows a search, and has no say in it.
trait Witness {
  // The attempt has just gone on from having tried `start` of the test's options.
  observe(edit self, test: Test, attempt: Attempt, start: Size) fails Mistake
}

type Nobody {}

Nobody is Witness {
  fn observe(edit self, _test: Test, _attempt: Attempt, _start: Size) {}
}

// `unswept` has, for each test that has been swept, the first of its part that the sweep stopped
// short of.
type Search<W: Witness> {
  condition: read Condition,
  beliefs: read Beliefs,
  witness: W,
  retreats: List<Retreat> = [],
  unswept: Map<Size, Size> = Map(),
}

spec fn Attempt.is_viable(self, condition: Condition, beliefs: Beliefs) -> Bool {
  condition.is_viable(@test, @tried, @bindings, beliefs)
}

// Whether one of a part's attempts might still succeed.
spec fn has_hope(stack: [Attempt], condition: Condition, beliefs: Beliefs) -> Bool {
  any attempt in stack { attempt.is_viable(condition, beliefs) }
}

fn Condition.attempt(self, part: Int, from: Size, take bindings: List<Value>) -> Attempt {
  claim result.test == next_in(@parts, part, from) and result.tried == 0
  claim result.bindings == @padded(old bindings, result.test)

  test = @next_test(part, from)
  if test < @tests.size { bindings.grow_to(@known[test], blank) }
  Attempt { test, bindings }
}

// Returns how many options each test passes over in the first solution, or none if there isn't one.
fn Search.run(edit self, bindings: [Value]) -> List<Size>? {
  spec is_possible = bindings.size == (old @condition).given()
    and can_hold((old @condition).tests, old @beliefs, bindings)
  claim if succeeds and result is none { not is_possible }

  // Each part's attempts at its tests so far, and on top the one at its next.
  var stacks = List.filled(@condition.tests.size, List<Attempt>())
  for test, part in @condition.parts {
    invariant if is_possible {
      every stack in stacks { stack.is_empty() or has_hope(stack, @condition, @beliefs) }
    }

    proof if is_possible {
      part_is_viable(@condition, part, 0, bindings, bindings, @beliefs)
    }

    if stacks[part].is_empty() { stacks[part].push(@condition.attempt(part, 0, bindings)) }
    if not @get_past(test, edit stacks) { return none }
  }

  // The option that passed a test is the last that its attempt tried. The attempt on top of a stack
  // is past the last test, and has tried none.
  var skips = List<Size>.filled(stacks.size, 0)
  for stack in stacks {
    for attempt in stack {
      if attempt.tried > 0 { skips[attempt.test] = attempt.tried - 1 }
    }
  }

  skips
}

// Backtracks in the test's own part until the test passes. Returns false if it can't.
fn Search.get_past(edit self, test: Size, edit stacks: List<List<Attempt>>) -> Bool {
  require test < @condition.tests.size and 0 <= @condition.parts[test] < stacks.size
  spec own = (old @condition).parts[test]
  spec had_hope = has_hope((old stacks)[own], old @condition, old @beliefs)
  claim if succeeds and had_hope { result and has_hope(stacks[own], @condition, @beliefs) }
  claim stacks.size == (old stacks).size
    and every other, stack in old stacks { other == own or stacks[other] == stack }

  part = @condition.parts[test]
  var earliest = test
  while stacks[part].pop() is some(top) {
    invariant if had_hope { has_hope(stacks[part], @condition, @beliefs) }

    var attempt = top
    if attempt.test > test {
      stacks[part].push(attempt)
      if earliest < test { @retreats.push(Retreat { stuck_at: test, to: earliest }) }
      return true
    }

    if attempt.test < earliest {
      @sweep_between(attempt.test + 1, earliest, test, stacks)
      earliest = attempt.test
    }

    next = @advance(edit attempt) else continue
    _ = @sweep_retreats(attempt.test, next, 0, test)
    stacks[part].push(attempt)
    stacks[part].push(next)
  }

  @sweep_between(0, earliest, test, stacks)
  false
}

// A part is backtracking over other parts' tests. No other belief for those could help it, but each
// would have been tried, and might be cited or hold a mistake.
fn Search.sweep_between(edit self, start: Size, end: Size, last: Size, stacks: [List<Attempt>]) {
  for test in reverse start..end {
    if @unswept.get(test) is some(unreached) and unreached > last { continue }
    part = @condition.parts[test]
    attempt = stacks[part].last_where(other => other.test == test) else panic("it has passed")
    @sweep(attempt, 0, last)
    @unswept[test] = @condition.next_test(part, last + 1)
  }
}

// Follows all that's left of an attempt, as far as the test `last`. It has been followed through
// the tests before `first` already.
fn Search.sweep(edit self, take attempt: Attempt, first: Size, last: Size) {
  while @advance(edit attempt) is some(next) {
    if next.test <= last {
      @sweep(next, @sweep_retreats(attempt.test, next, first, last), last)
    }
  }
}

// Another part may have a test between `previous` and the attempt's that it once retreated to.
// Trying every mix would start that test over, and get stuck where it did before. So the attempt
// would be followed just that far at first. Returns the first test that it has yet to reach.
fn Search.sweep_retreats(
  edit self,
  previous: Size,
  attempt: Attempt,
  first: Size,
  last: Size,
) -> Size {
  var unreached = max(first, attempt.test)
  for at in 0..@retreats.size {
    Retreat { stuck_at, to } = @retreats[at]
    if previous < to < attempt.test and unreached <= stuck_at < last {
      @sweep(attempt, unreached, stuck_at)
      unreached = stuck_at + 1
    }
  }

  unreached
}

// Finds the next way to pass the attempt's test, and returns an attempt at the part's next test.
fn Search.advance(edit self, edit attempt: Attempt) -> Attempt? {
  claim if succeeds and (old attempt).is_viable(@condition, @beliefs) {
    result is some(next)
      and (next.is_viable(@condition, @beliefs) or attempt.is_viable(@condition, @beliefs))
  }

  (test, start) = (@condition.tests[attempt.test], attempt.tried)
  extended = attempt.pass(test, @beliefs)
  @witness.observe(test, attempt, start)
  @condition.attempt(@condition.parts[attempt.test], attempt.test + 1, try extended)
}

// Tries the test's options until one passes, and returns the bindings that it gives.
fn Attempt.pass(edit self, test: Test, beliefs: Beliefs) -> List<Value>? {
  option_count = if test is :believed(_, _) { beliefs.by_topic.size } else { 1 }
  if @tried >= option_count { return none }
  match test {
    :believed(pattern, supplier) => {
      while @tried < option_count {
        belief = beliefs.by_topic.value_at(@tried)
        @tried += 1
        if bind_belief(pattern, supplier, belief, @bindings) is some(extended) { return extended }
      }

      none
    }
    :not_believed(selector) => {
      @tried += 1
      if absence(selector.filter(@bindings), beliefs) is none { none } else { @bindings }
    }
    :compare(left, comparison, right) => {
      @tried += 1
      if compare(left, comparison, right, @bindings) { @bindings } else { none }
    }
  }
}
