// Splits a condition into parts. Two tests are in the same part if one uses a variable that the
// other gives its value. Variables that had values before the condition join nothing.
part of conditions

// A list of tests that all have to pass.
pub type Condition {
  pub readonly tests: Tests,

  // The part that each test is in. A part is known by the position of its last test.
  parts: List<Int>,

  // The part that gives each variable its value, unless it had one already.
  owners: List<Int?>,

  // How many variables have values before each test, and after the last.
  known: List<Size>,

  // Whether a test that can pass in several ways comes before one of another part.
  can_multiply: Bool,
}

// `given` variables have values before it.
pub fn Condition.new(take tests: Tests, given: Size) -> Condition {
  var parts = List<Int>(), owners = List<Int?>.filled(given, none), known: List<Size> = [given]
  for at, test in tests {
    parts.push(at)
    owners.grow_by(test.new_variable_count(), at)
    known.push(owners.size)
    for variable in test.variables() {
      joined = copy owners[variable] else continue
      if joined == at { continue }
      for edit part in parts {
        if part == joined { part = at }
      }

      for edit owner in owners {
        if owner == joined { owner = at }
      }
    }
  }

  first = tests.find_where(test => test.can_branch()) else tests.size
  can_multiply = parts[first..].any(part => part != parts[first])
  Condition { tests, parts, owners, known, can_multiply }
}

// A robot has only one belief on each topic.
fn Test.can_branch(self) -> Bool {
  :believed(Pattern { name, arguments }, _) = self else return false
  topic = arguments.first_items(Percept.from_name(name)?.topic_size else arguments.size)
  topic.any(argument => argument is not :equal(_))
}

fn Test.new_variable_count(self) -> Size {
  :believed(pattern, supplier) = self else return 0
  (pattern.arguments + [supplier]).count(argument => argument is :bind)
}

fn Test.expressions(self) -> List<Expression> {
  match self {
    :believed(pattern, supplier) => (pattern.arguments + [supplier]).filter_map(argument => {
      if argument is :equal(expression) { expression } else { none }
    })
    :not_believed(selector) => selector.arguments.filter_map(argument => argument)
    :compare(left, _, right) => [left, right]
  }
}

// The variables whose values it uses.
fn Test.variables(self) -> List<Int> {
  @expressions().flat_map(expression => expression.variables())
}

// The part's first test from this position on, or else the position after the condition's last.
fn Condition.next_test(self, part: Int, from: Size) -> Size {
  if @parts[from..].find(part) is some(gap) { from + gap } else { @tests.size }
}
