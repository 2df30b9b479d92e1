// Tests `delegate`, and when what was delegated is withdrawn.
import server/scenarios
import ./main { printed }
import ./stories { simulated, story }

test "a plan that completes delegates just as it would ask, and doesn't wait" {
  to = each("bob", "all", "ada", "operator", "nobody")
  program = """
    path dock
    role hand \{ plan work on goal job from Who \{ wait 3; tell Who done } }
    robot ada at dock is hand \{ plan hand_on on goal order(To) \{ SEND To job; tell Me sent } }
    robot bob at dock is hand
    ask ada order({to})
    """

  expect story(program.replace("SEND", "delegate")) == story(program.replace("SEND", "ask"))
}

test "canceling an order withdraws what it delegated" with scenarios {
  program = `
    path dock - aisle - shelf
    stock shelf bolts 5
    role picker {
      plan fetch on goal deliver(I) from W { go shelf; pick I; go dock; put I; tell W done(I) }
    }
    robot boss at dock {
      plan hand_on on goal order(I) { delegate ada deliver(I); wait until done(I) }
    }
    robot ada at dock is picker
    ask boss order(bolts)
    at 4 cancel boss order(_)
    `

  expect printed("run -", program) == `
    #1   t1   warehouse has stock(shelf, bolts, 5)
    #2   t1   operator  asks boss to order(bolts)
    #3   t1   boss/1    takes on order(bolts)
    #4   t1   boss/1    chooses plan hand_on (line 7) for order(bolts)
    #5   t2   boss/1    asks ada to deliver(bolts)
    #6   t3   ada/1     takes on deliver(bolts)
    #7   t3   ada/1     chooses plan fetch (line 4) for deliver(bolts)
    #8   t4   operator  asks boss to drop order(_)
    #9   t4   boss/1    drops order(bolts)
    #10  t4   boss/1    asks ada to drop deliver(bolts)
    #11  t4   ada/1     moves to aisle
    #12  t5   ada/1     drops deliver(bolts)

    At rest at tick 5.
    The warehouse has stock(shelf, bolts, 5).
    boss is at dock.
    ada is at aisle.

    `
}

test "a withdrawal passes down a chain of robots, and why follows it back" with scenarios {
  program = `
    path dock
    robot ada at dock { plan stand on goal guard { wait until relieved } }
    robot lead at dock { plan post on goal cover { delegate ada guard; wait until relieved } }
    robot boss at dock { plan night on goal shift { delegate lead cover; wait until relieved } }
    ask boss shift
    at 9 cancel boss shift
    `

  expect printed("run -", program) == `
    #1   t1   operator  asks boss to shift
    #2   t1   boss/1    takes on shift
    #3   t1   boss/1    chooses plan night (line 4) for shift
    #4   t2   boss/1    asks lead to cover
    #5   t3   lead/1    takes on cover
    #6   t3   lead/1    chooses plan post (line 3) for cover
    #7   t4   lead/1    asks ada to guard
    #8   t5   ada/1     takes on guard
    #9   t5   ada/1     chooses plan stand (line 2) for guard
    #10  t9   operator  asks boss to drop shift
    #11  t9   boss/1    drops shift
    #12  t9   boss/1    asks lead to drop cover
    #13  t10  lead/1    drops cover
    #14  t10  lead/1    asks ada to drop guard
    #15  t11  ada/1     drops guard

    At rest at tick 11.
    ada is at dock.
    lead is at dock.
    boss is at dock.

    `

  expect printed("why - 15", program) == `
            #15  t11  ada/1     drops guard
    because #14  t10  lead/1    asks ada to drop guard
    because #13  t10  lead/1    drops cover
    because #12  t9   boss/1    asks lead to drop cover
    because #11  t9   boss/1    drops shift
    because #10  t9   operator  asks boss to drop shift

    `
}

test "a plan whose wait runs out withdraws its goal before the next plan delegates" with scenarios {
  program = `
    path dock - aisle - shelf
    stock shelf bolts 5
    path yard - gate - ramp - dock
    role picker {
      plan fetch on goal deliver(I) from W { go shelf; pick I; go dock; put I; tell W done(I) }
    }
    robot boss at yard {
      plan first on goal order(I) { delegate ada deliver(I); wait until done(I) within 4 } on failure { tell operator late(I) }
      plan second on goal order(I) { delegate bob deliver(I); wait until done(I) }
    }
    robot ada at yard is picker
    robot bob at shelf is picker
    ask boss order(bolts)
    `

  expect printed("run -", program) == `
    #1   t1   warehouse has stock(shelf, bolts, 5)
    #2   t1   operator  asks boss to order(bolts)
    #3   t1   boss/1    takes on order(bolts)
    #4   t1   bob       sees stock(shelf, bolts, 5)
    #5   t1   boss/1    chooses plan first (line 8) for order(bolts)
    #6   t2   boss/1    asks ada to deliver(bolts)
    #7   t3   ada/1     takes on deliver(bolts)
    #8   t3   ada/1     chooses plan fetch (line 5) for deliver(bolts)
    #9   t4   ada/1     moves to gate
    #10  t5   ada/1     moves to ramp
    #11  t6   boss/1    abandons plan first for order(bolts): the wait on line 8 ran out
    #12  t6   boss/1    asks ada to drop deliver(bolts)
    #13  t6   ada/1     moves to dock
    #14  t7   ada/1     drops deliver(bolts)
    #15  t7   boss/1    tells operator late(bolts)
    #16  t8   boss/1    chooses plan second (line 9) for order(bolts)
    #17  t9   boss/1    asks bob to deliver(bolts)
    #18  t10  bob/1     takes on deliver(bolts)
    #19  t10  bob/1     chooses plan fetch (line 5) for deliver(bolts)
    #20  t11  bob/1     is already at shelf
    #21  t12  bob/1     picks up bolts
    #22  t13  bob       sees stock(shelf, bolts, 4)
    #23  t13  bob/1     moves to aisle
    #24  t14  bob/1     moves to dock
    #25  t15  bob/1     puts down bolts
    #26  t16  ada       sees stock(dock, bolts, 1)
    #27  t16  bob       sees stock(dock, bolts, 1)
    #28  t16  bob/1     tells boss done(bolts)
    #29  t16  bob/1     achieves deliver(bolts)
    #30  t17  boss      hears done(bolts) from bob
    #31  t17  boss/1    finds that the condition on line 9 holds
    #32  t17  boss/1    achieves order(bolts)

    At rest at tick 18.
    The warehouse has stock(shelf, bolts, 4).
    The warehouse has stock(dock, bolts, 1).
    boss is at yard.
    ada is at dock.
    bob is at dock.

    `
}

test "each dropped goal withdraws in the order delegated, and leaves what it asked" with scenarios {
  program = `
    path dock
    role hand {
      plan count on goal tally(N) { wait until go_ahead(N) }
      plan hello on goal report { tell operator here(Me) }
    }
    robot ada at dock is hand
    robot bob at dock is hand
    robot boss at dock {
      plan audit on goal stocktake { delegate bob report; delegate all tally(1); ask ada tally(2); achieve extra }
      plan more on goal extra { delegate bob tally(3); wait until finished }
    }
    ask boss stocktake
    at 12 cancel boss stocktake
    `

  expect printed("run -", program) == `
    #1   t1   operator  asks boss to stocktake
    #2   t1   boss/1    takes on stocktake
    #3   t1   boss/1    chooses plan audit (line 9) for stocktake
    #4   t2   boss/1    asks bob to report
    #5   t3   bob/1     takes on report
    #6   t3   bob/1     chooses plan hello (line 4) for report
    #7   t3   boss/1    asks all to tally(1)
    #8   t4   ada/1     takes on tally(1)
    #9   t4   bob/2     takes on tally(1)
    #10  t4   ada/1     chooses plan count (line 3) for tally(1)
    #11  t4   bob/1     tells operator here(bob)
    #12  t4   bob/1     achieves report
    #13  t4   boss/1    asks ada to tally(2)
    #14  t5   ada/2     takes on tally(2)
    #15  t5   ada/2     chooses plan count (line 3) for tally(2)
    #16  t5   bob/2     chooses plan count (line 3) for tally(1)
    #17  t5   boss/1    takes on the subgoal extra
    #18  t6   boss/1    chooses plan more (line 10) for extra
    #19  t7   boss/1    asks bob to tally(3)
    #20  t8   bob/3     takes on tally(3)
    #21  t8   bob/3     chooses plan count (line 3) for tally(3)
    #22  t12  operator  asks boss to drop stocktake
    #23  t12  boss/1    drops stocktake
    #24  t12  boss/1    asks bob to drop report
    #25  t12  boss/1    asks all to drop tally(1)
    #26  t12  boss/1    drops the subgoal extra too
    #27  t12  boss/1    asks bob to drop tally(3)
    #28  t13  ada/1     drops tally(1)
    #29  t13  bob/2     drops tally(1)
    #30  t13  bob/3     drops tally(3)

    At rest at tick 13.
    ada is at dock.
      ada/2 is at line 3 for tally(2).
    bob is at dock.
    boss is at dock.

    `
}

test "a plan or handler that completes withdraws nothing, and a handler that fails does"
    with scenarios {
  program = `
    path dock
    robot ada at dock { plan count on goal tally(N) { wait until go_ahead(N) } }
    robot boss at dock {
      plan audit on goal stocktake { achieve hand_on(1); fail } on failure { delegate ada tally(2) }
      plan again on goal stocktake { fail } on failure { delegate ada tally(3); fail }
      plan pass on goal hand_on(N) { delegate ada tally(N) }
    }
    ask boss stocktake
    `

  expect printed("run -", program) == `
    #1   t1   operator  asks boss to stocktake
    #2   t1   boss/1    takes on stocktake
    #3   t1   boss/1    chooses plan audit (line 4) for stocktake
    #4   t2   boss/1    takes on the subgoal hand_on(1)
    #5   t3   boss/1    chooses plan pass (line 6) for hand_on(1)
    #6   t4   boss/1    asks ada to tally(1)
    #7   t4   boss/1    achieves hand_on(1)
    #8   t5   ada/1     takes on tally(1)
    #9   t5   ada/1     chooses plan count (line 2) for tally(1)
    #10  t5   boss/1    abandons plan audit for stocktake: line 4 says to fail
    #11  t6   boss/1    asks ada to tally(2)
    #12  t7   ada/2     takes on tally(2)
    #13  t7   ada/2     chooses plan count (line 2) for tally(2)
    #14  t7   boss/1    chooses plan again (line 5) for stocktake
    #15  t8   boss/1    abandons plan again for stocktake: line 5 says to fail
    #16  t9   boss/1    asks ada to tally(3)
    #17  t10  ada/3     takes on tally(3)
    #18  t10  ada/3     chooses plan count (line 2) for tally(3)
    #19  t10  boss/1    abandons the failure handler of plan again: line 5 says to fail
    #20  t10  boss/1    asks ada to drop tally(3)
    #21  t11  ada/3     drops tally(3)
    #22  t11  boss/1    gives up stocktake: no other plan applies

    At rest at tick 12.
    ada is at dock.
      ada/1 is at line 2 for tally(1).
      ada/2 is at line 2 for tally(2).
    boss is at dock.

    `
}

// Boss has these plans, and is asked for `order` at tick 1. A job lasts until it's dropped. Returns
// the lines about dropping.
fn drops(plans: Str, script: Str = "") -> Text {
  program = """
    path dock - exit
    role hand \{ plan work on goal job(_) \{ wait until never } }
    robot ada at dock is hand
    robot boss at dock is hand \{
      {plans}
    }
    ask boss order
    {script}
    """

  story(program).lines().filter(line => line.contains(" drop")).join("\n")
}

test "a withdrawal drops just the instance that was delegated" {
  plans = `plan p on goal order { ask ada job(1); delegate ada job(1); ask ada job(1); fail }`
  expect drops(plans, "ask ada job(1)") == "5 boss/1 asks ada to drop job(1)\n6 ada/3 drops job(1)"
}

test "a withdrawal of a goal that's over doesn't catch an equal one that came later" {
  plans = `plan p on goal order { delegate ada job(1); wait 8; fail }`
  expect drops(plans, "at 5 cancel ada job(_); at 6 ask ada job(1)")
    == "5 ada/1 drops job(1)\n11 boss/1 asks ada to drop job(1)"
}

test "a goal is withdrawn even if its order is canceled as it arrives" {
  expect drops(`plan p on goal order { delegate ada job(1); wait 9 }`, "at 3 cancel boss order")
    == "3 boss/1 drops order\n3 boss/1 asks ada to drop job(1)\n4 ada/1 drops job(1)"
}

test "a robot withdraws from itself, and from the operator, as from anyone" {
  expect drops(`plan p on goal order { delegate Me job(1); delegate operator job(2); fail }`) == `
    5 boss/1 asks boss to drop job(1)
    5 boss/1 asks operator to drop job(2)
    6 boss/2 drops job(1)
    `
}

test "delegating to nobody fails the plan, which withdraws only what it did send" {
  plans = `plan p on goal order { check at(Place); delegate ada job(1); delegate Place job(2) }`
  expect drops(plans) == "4 boss/1 asks ada to drop job(1)\n5 ada/1 drops job(1)"
}

test "a plan's withdrawals aren't sent again when its handler is dropped" {
  plans =
    `plan p on goal order { delegate ada job(1); fail } on failure { delegate ada job(2); wait 9 }`
  expect drops(plans, "at 7 cancel boss order") == `
    3 boss/1 asks ada to drop job(1)
    4 ada/1 drops job(1)
    7 boss/1 drops order
    7 boss/1 asks ada to drop job(2)
    8 ada/2 drops job(2)
    `
}

test "a plan that's only waiting for a subgoal that it started still withdraws" {
  plans = `plan p on goal order { start job(0); delegate ada job(1) }`
  expect drops(plans, "at 7 cancel boss order") == `
    7 boss/1 drops order
    7 boss/1 asks ada to drop job(1)
    7 boss/2 drops the subgoal job(0) too
    8 ada/1 drops job(1)
    `

  // Dropping that subgoal completes the plan.
  expect drops(plans, "at 7 cancel boss job(0)") == "7 boss/2 drops job(0)"
}

test "a subgoal that drops itself withdraws, and then so does the plan that it fails" {
  expect drops(`
    plan p on goal order { delegate ada job(1); achieve part }
    plan q on goal part { delegate ada job(2); drop part }
    `)
    == `
      6 boss/1 decides to drop part
      6 boss/1 drops part
      6 boss/1 asks ada to drop job(2)
      6 boss/1 abandons plan p for order: a subgoal was dropped
      6 boss/1 asks ada to drop job(1)
      7 ada/2 drops job(2)
      7 ada/1 drops job(1)
      `
}

test "a reaction that fails withdraws too" {
  plans = `plan p on goal order {}; plan q on belief alarm { delegate ada job(1); fail }`
  expect drops(plans, "at 2 tell boss alarm")
    == "4 boss/2 asks ada to drop job(1)\n5 ada/1 drops job(1)"
}

test "an interrupted errand withdraws only if it's dropped before it's achieved" {
  // The errand has nothing left to do after tick 18, but has to resume before the order goes on.
  plans = `
    plan p on goal order { achieve errand; wait 1 }
    exclusive plan q on goal errand { delegate ada job(1); start idle }
    plan r on goal idle { wait 12 }
    priority 1 plan flee on belief alarm { go exit; wait until not alarm }
    `

  alarm = "at 8 tell boss alarm; at 30 tell boss not alarm"
  expect drops(plans, alarm) == ""
  expect drops(plans, "{alarm}; at 25 cancel boss order").ends_with("26 ada/1 drops job(1)")
}

test "a withdrawal and a cancel are read in the order sent, whoever was declared first" {
  other = "robot cy at dock \{ plan stop on goal stop \{ cancel ada job(2) } }"
  boss = "robot boss at dock \{ plan p on goal order \{ delegate ada job(1); wait 9 } }"
  run = simulated("""
    path dock
    robot ada at dock \{ plan work on goal job(_) \{ wait until never } }
    {each("{other}; {boss}", "{boss}; {other}")}
    ask ada job(2); ask boss order; at 4 ask cy stop; at 5 cancel boss order
    """)

  expect stories.told(run.journal).ends_with("6 ada/2 drops job(1)\n6 ada/1 drops job(2)")
}
