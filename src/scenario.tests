import server/scenarios
import ./facts { Fact }
import ./main { refusal }

test "a robot has its own plans first, and the script is in the order of its ticks" {
  scenario = parse(`
    at 3 block dock
    ask ada fetch(2 + 1)
    role idler { plan rest on goal fetch(_) {} }
    robot ada at dock is idler {
      plan walk on goal fetch(N)
        if N > 0
      {
        go shelf; pick bolts
      }
    }
    at 1 stock shelf bolts 2
    path dock - shelf
    `)

  expect scenario.robots[0].plans.map(plan => (plan.name, plan.line, plan.steps.size))
    == [("walk", 5, 2), ("rest", 3, 0)]

  fetch = Fact { name: "fetch", values: [:number(3)] }
  expect scenario.script == [
    Cue { tick: 1, happening: :message(Message { to: "ada", content: :ask(fetch) }) },
    Cue { tick: 1, happening: :change(:stock("shelf", "bolts", 2)) },
    Cue { tick: 3, happening: :change(:block("dock")) },
  ]
}

// Returns what's wrong with `rest`, which begins on line 3 of a program.
fn mistake_in(rest: Str) -> Text {
  _ = parse("path dock\nrole r \{ plan p on goal g \{} }\n{rest}") catch Mistake(mistake) {
    return "{mistake.line}: {mistake.message}"
  }

  "nothing"
}

fn mistake_in_steps(steps: Str) -> Text {
  mistake_in("robot ada at dock \{ plan q on goal h(X) \{ {steps} } }")
}

test "a name has to be declared, and only once" {
  expect mistake_in("robot ada at deck") == "3: no path has a place called deck"
  expect mistake_in("robot ada at dock is s") == "3: no role above is called s"
  expect mistake_in("robot ada at dock is r, r") == "3: ada has two plans called p"
  expect mistake_in("robot ada at dock\nrobot ada at dock") == "4: the name ada is taken"
  expect mistake_in("robot sight at dock") == "3: the name sight is taken"
  expect mistake_in("role r \{}") == "3: there's already a role called r"
  expect mistake_in("ask bob g") == "3: there's no robot called bob"
  expect mistake_in_steps("achieve g(X)") == "3: no plan is for a goal g with 1 value"
  expect mistake_in_steps("go deck") == "3: no path has a place called deck"
  expect mistake_in_steps("check at(deck)") == "3: no path has a place called deck"
  expect mistake_in_steps("check at(Y) } on failure \{ go Y") == "3: Y has no value here"
  expect mistake_in_steps("check at(Y); go Y; achieve h(Me)") == "nothing"
}

test "only a plan can delegate, and it's checked as an ask is" {
  expect mistake_in("robot ada at dock; delegate ada g")
    == "3: expected a path, a role, a robot or a line of the script, but found 'delegate'"
  expect mistake_in_steps("delegate all g } on failure \{ delegate X h(X)") == "nothing"
  for rest in ["bob g", "ada g(X)", "ada h(_)", "ada", "Y g"] {
    expect mistake_in_steps("delegate {rest}") != "nothing"
    expect mistake_in_steps("delegate {rest}") == mistake_in_steps("ask {rest}")
  }
}

test "a delegated goal has to have a plan" with scenarios {
  program = `
    path dock
    robot ada at dock { plan audit on goal stocktake { delegate ada tally(1) } }
    `

  expect refusal(program) == "robots: -:2: no plan is for a goal tally with 1 value\n"
}

test "only what another robot could use can be told" {
  expect mistake_in("tell all at(dock)")
    == "3: at(Place) is about the robot itself, so it can't be told"
  expect mistake_in("tell all not stock(dock, bolts, 1)")
    == "3: a count can't be denied, so tell the right one"
  expect mistake_in("tell all stock(dock, 1)") == "3: it's written stock(Place, Item, Count)"
  for fact in ["blocked(3)", "stock(dock, 1, 1)", "stock(dock, a, many)", "stock(dock, a, -1)"] {
    expect mistake_in("tell all {fact}") == "3: no robot could ever see {fact}"
  }

  expect mistake_in_steps("check busy from bob") == "3: there's no robot called bob"
  expect mistake_in_steps("check busy from sight; tell operator busy") == "nothing"
}

test "a statement has to be whole" {
  expect mistake_in("at 0 block dock") == "3: the first tick is 1"
  expect mistake_in("path dock - dock") == "3: dock can't be next to itself"
  expect mistake_in("stock dock bolts -1") == "3: expected a count, but found '-'"
  expect mistake_in("block dock dock") == "3: expected the end of the line, but found 'dock'"
  expect mistake_in("}")
    == "3: expected a path, a role, a robot or a line of the script, but found '}'"
  expect mistake_in_steps("jump") == "3: expected a step or '}', but found 'jump'"
  expect mistake_in_steps("pick\ngo dock")
    == "3: expected a name, a number or a variable, but found the end of the line"
}

test "a plan has the priority that it begins with, or 0" {
  priority = each(0..=9)
  scenario = parse("""
    path dock
    robot ada at dock \{
      priority {priority} plan p on goal g \{}; priority {priority} exclusive plan q on goal g \{}
      plan priority on goal priority if priority \{}
    }
    """)

  expect scenario.robots[0].plans.map(plan => (Int(plan.priority), plan.is_exclusive))
    == [(priority, false), (priority, true), (0, false)]
}

test "any other priority is refused, by that name" {
  (start, message) = each(
    ("priority 10", "expected a priority from 0 to 9, but found '10'"),
    ("priority -1", "expected a priority from 0 to 9, but found '-'"),
    ("priority high", "expected a priority from 0 to 9, but found 'high'"),
    ("priority N", "expected a priority from 0 to 9, but found 'N'"),
    ("priority", "expected a priority from 0 to 9, but found 'plan'"),
    (
      "priority 99999999999999999999",
      "expected a priority from 0 to 9, but found '99999999999999999999'",
    ),
    ("priority 1.5", "unexpected character '.' after 'priority'"),
    ("priority 1 + 1", "expected a plan after the priority, but found '+'"),
    ("priority 1 priority 2", "expected a plan after the priority, but found 'priority'"),
    ("exclusive priority 1", "expected a plan or '}', but found 'priority'"),
  )

  expect mistake_in("robot ada at dock \{ {start} plan q on goal g \{} }") == "3: {message}"
}

test "a priority above 9 is refused" with scenarios {
  program = `
    path dock
    robot ada at dock { priority 10 plan flee on belief alarm { go dock } }
    `

  expect refusal(program) == "robots: -:2: expected a priority from 0 to 9, but found '10'\n"
}
