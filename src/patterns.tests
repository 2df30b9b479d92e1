fn variable(position: Int) -> Expression { Expression { first: :variable(position), line: 7 } }

fn pair(one: Int, other: Int) -> Fact {
  Fact { name: "pair", values: [:number(one), :number(other)] }
}

test "a variable that appears twice has to match the same value" {
  twins = Pattern { name: "pair", arguments: [:bind, :equal(variable(1))] }
  expect twins.bind(pair(4, 4), [:name("ada")]) == [:name("ada"), :number(4)]
  expect twins.bind(pair(4, 5), [:name("ada")]) is none
  expect twins.bind(Fact { name: "pair", values: [:number(4)] }, [:name("ada")]) is none
}

test "arithmetic needs numbers, and doesn't wrap" {
  sum = Expression { ..variable(0), rest: [(:plus, :variable(0)), (:minus, :constant(:number(1)))] }
  expect sum.value([:number(4)]) == :number(7)
  expect sum.value([:name("ada")]) fails Mistake { line: 7, message: "ada isn't a number" }
  expect sum.value([:number(Int.max_value())]) fails Mistake { line: 7, .. }
}

test "a filter's wildcard matches anything" {
  filter = Selector { name: "pair", arguments: [variable(0), none] }.filter([:number(4)])
  expect "{filter}" == "pair(4, _)" and filter.exact() is none
  expect filter.matches(pair(4, 9)) and not filter.matches(pair(5, 9))
}
