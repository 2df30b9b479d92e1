// Splits a condition into parts. Two tests are in the same part if one uses a variable that the
// other gives its value. Variables that had values before the condition join nothing.
part of conditions

// A list of tests that all have to pass.
pub type Condition {
  pub readonly tests: Tests,

  // The part that each test is in. A part is known by the position of its last test.
  parts: List<Int>,

  // The part that gives each variable its value, unless it had one already.
  owners: List<Int?>,

  // How many variables have values before each test, and after the last.
  known: List<Size>,

  // Whether a test that can pass in several ways comes before one of another part.
  can_multiply: Bool,
}
  claim is_split(@tests, @parts, @owners, @known)

// Whether each test's new variables belong to its part, and it uses no other part's.
spec fn is_split(tests: [Test], parts: [Int], owners: [Int?], known: [Size]) -> Bool {
  parts.size == tests.size and known.size == tests.size + 1 and every at, test in tests {
    known[at + 1] == known[at] + test.new_variable_count()
      and every variable in known[at]..known[at + 1] {
        owners.get(variable) is some(some(owner)) and owner == parts[at]
      }
      and every variable: Int {
        if test.uses(variable) { may_use(owners, parts[at], variable) }
      }
  }
}

spec fn may_use(owners: [Int?], part: Int, variable: Int) -> Bool {
  0 <= variable < owners.size and (owners[variable] is none or owners[variable] == part)
}

spec fn Test.uses(self, variable: Int) -> Bool {
  match self {
    :believed(pattern, supplier) => {
      (supplier is :equal(expression) and expression.uses(variable))
        or any argument in pattern.arguments { argument is :equal(other) and other.uses(variable) }
    }
    :not_believed(selector) => any argument in selector.arguments {
      argument is some(expression) and expression.uses(variable)
    }
    :compare(left, _, right) => left.uses(variable) or right.uses(variable)
  }
}

// `given` variables have values before it.
pub fn Condition.new(take tests: Tests, given: Size) -> Condition {
  var parts = List<Int>(), owners = List<Int?>.filled(given, none), known: List<Size> = [given]
  for at, test in tests {
    invariant is_split(tests[..at], parts, owners, known) and known[at] == owners.size

    owners.grow_by(test.new_variable_count(), at)
    known.push(owners.size)
    joined = Set.of(test.variables().filter_map(variable => owners[variable]))
    parts = parts.map(part => if joined.has(part) { at } else { part }) + [at]
    owners = owners.map(owner => owner.map(part => if joined.has(part) { at } else { part }))
  }

  first = tests.find_where(test => test.can_branch()) else tests.size
  can_multiply = parts[first..].any(part => part != parts[first])
  Condition { tests, parts, owners, known, can_multiply }
}

// A robot has only one belief on each topic.
fn Test.can_branch(self) -> Bool {
  :believed(Pattern { name, arguments }, _) = self else return false
  topic = arguments.first_items(Percept.from_name(name)?.topic_size else arguments.size)
  topic.any(argument => argument is not :equal(_))
}

fn Test.new_variable_count(self) -> Size {
  :believed(pattern, supplier) = self else return 0
  pattern.arguments.count(argument => argument is :bind) + if supplier is :bind { 1 } else { 0 }
}

// The variables whose values it uses.
fn Test.variables(self) -> List<Int> {
  claim every variable: Int {
    if @uses(variable) { result.has(variable) }
  }

  var found = List<Int>()
  match self {
    :believed(pattern, supplier) => {
      for argument in pattern.arguments {
        if argument is :equal(expression) { found.append(expression.variables()) }
      }

      if supplier is :equal(expression) { found.append(expression.variables()) }
    }
    :not_believed(selector) => for argument in selector.arguments {
      if argument is some(expression) { found.append(expression.variables()) }
    }
    :compare(left, _, right) => found = left.variables() + right.variables()
  }

  found
}

pub fn Condition.given(self) -> Size { @known[0] }

spec fn next_in(parts: [Int], part: Int, from: Int) -> Int {
  decreases max(parts.size - from, 0)
  claim if 0 <= from <= parts.size {
    from <= result <= parts.size
      and (result == parts.size or parts[result] == part)
      and every other in from..result { parts[other] != part }
  }

  if not 0 <= from < parts.size { return parts.size }
  if parts[from] == part { from } else { next_in(parts, part, from + 1) }
}

// The part's first test from this position on, or else the position after the condition's last.
fn Condition.next_test(self, part: Int, from: Size) -> Size {
  claim result == next_in(@parts, part, from)

  if @parts[from..].find(part) is some(gap) { from + gap } else { @tests.size }
}
