import ./stories { simulated, story }

// Boss has these plans, and is asked for `order` at tick 1. A job lasts until it's dropped. Returns
// the lines about dropping.
fn drops(plans: Str, script: Str = "") -> Text {
  program = """
    path dock - exit
    role hand \{ plan work on goal job(_) \{ wait until never } }
    robot ada at dock is hand
    robot boss at dock is hand \{
      {plans}
    }
    ask boss order
    {script}
    """

  story(program).lines().filter(line => line.contains(" drop")).join("\n")
}

test "a withdrawal drops just the instance that was delegated" {
  plans = `plan p on goal order { ask ada job(1); delegate ada job(1); ask ada job(1); fail }`
  expect drops(plans, "ask ada job(1)") == "5 boss/1 asks ada to drop job(1)\n6 ada/3 drops job(1)"
}

test "a withdrawal of a goal that's over doesn't catch an equal one that came later" {
  plans = `plan p on goal order { delegate ada job(1); wait 8; fail }`
  expect drops(plans, "at 5 cancel ada job(_); at 6 ask ada job(1)")
    == "5 ada/1 drops job(1)\n11 boss/1 asks ada to drop job(1)"
}

test "a goal is withdrawn even if its order is canceled as it arrives" {
  expect drops(`plan p on goal order { delegate ada job(1); wait 9 }`, "at 3 cancel boss order")
    == "3 boss/1 drops order\n3 boss/1 asks ada to drop job(1)\n4 ada/1 drops job(1)"
}

test "a robot withdraws from itself, and from the operator, as from anyone" {
  expect drops(`plan p on goal order { delegate Me job(1); delegate operator job(2); fail }`) == `
    5 boss/1 asks boss to drop job(1)
    5 boss/1 asks operator to drop job(2)
    6 boss/2 drops job(1)
    `
}

test "delegating to nobody fails the plan, which withdraws only what it did send" {
  plans = `plan p on goal order { check at(Place); delegate ada job(1); delegate Place job(2) }`
  expect drops(plans) == "4 boss/1 asks ada to drop job(1)\n5 ada/1 drops job(1)"
}

test "a plan's withdrawals aren't sent again when its handler is dropped" {
  plans =
    `plan p on goal order { delegate ada job(1); fail } on failure { delegate ada job(2); wait 9 }`
  expect drops(plans, "at 7 cancel boss order") == `
    3 boss/1 asks ada to drop job(1)
    4 ada/1 drops job(1)
    7 boss/1 drops order
    7 boss/1 asks ada to drop job(2)
    8 ada/2 drops job(2)
    `
}

test "a plan that's only waiting for a subgoal that it started still withdraws" {
  plans = `plan p on goal order { start job(0); delegate ada job(1) }`
  expect drops(plans, "at 7 cancel boss order") == `
    7 boss/1 drops order
    7 boss/1 asks ada to drop job(1)
    7 boss/2 drops the subgoal job(0) too
    8 ada/1 drops job(1)
    `

  // Dropping that subgoal completes the plan.
  expect drops(plans, "at 7 cancel boss job(0)") == "7 boss/2 drops job(0)"
}

test "a subgoal that drops itself withdraws, and then so does the plan that it fails" {
  expect drops(`
    plan p on goal order { delegate ada job(1); achieve part }
    plan q on goal part { delegate ada job(2); drop part }
    `)
    == `
      6 boss/1 decides to drop part
      6 boss/1 drops part
      6 boss/1 asks ada to drop job(2)
      6 boss/1 abandons plan p for order: a subgoal was dropped
      6 boss/1 asks ada to drop job(1)
      7 ada/2 drops job(2)
      7 ada/1 drops job(1)
      `
}

test "a reaction that fails withdraws too" {
  plans = `plan p on goal order {}; plan q on belief alarm { delegate ada job(1); fail }`
  expect drops(plans, "at 2 tell boss alarm")
    == "4 boss/2 asks ada to drop job(1)\n5 ada/1 drops job(1)"
}

test "an interrupted errand withdraws only if it's dropped before it's achieved" {
  // The errand has nothing left to do after tick 18, but has to resume before the order goes on.
  plans = `
    plan p on goal order { achieve errand; wait 1 }
    exclusive plan q on goal errand { delegate ada job(1); start idle }
    plan r on goal idle { wait 12 }
    priority 1 plan flee on belief alarm { go exit; wait until not alarm }
    `

  alarm = "at 8 tell boss alarm; at 30 tell boss not alarm"
  expect drops(plans, alarm) == ""
  expect drops(plans, "{alarm}; at 25 cancel boss order").ends_with("26 ada/1 drops job(1)")
}

test "a withdrawal and a cancel are read in the order sent, whoever was declared first" {
  other = "robot cy at dock \{ plan stop on goal stop \{ cancel ada job(2) } }"
  boss = "robot boss at dock \{ plan p on goal order \{ delegate ada job(1); wait 9 } }"
  run = simulated("""
    path dock
    robot ada at dock \{ plan work on goal job(_) \{ wait until never } }
    {each("{other}; {boss}", "{boss}; {other}")}
    ask ada job(2); ask boss order; at 4 ask cy stop; at 5 cancel boss order
    """)

  expect stories.told(run.journal).ends_with("6 ada/2 drops job(1)\n6 ada/1 drops job(2)")
}
