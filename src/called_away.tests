// Tests the jobs that urgent work moves while they don't have the body.
import server/scenarios
import ./main { printed }
import ./trace
import ./urgent { Calls, around_an_alarm, deeds_from, on_the_floor, placed_entries }

// The alarm comes just as `fetch` ends and lets go of the body.
const fetch_and_put = `
  stock shelf bolts 3
  robot ada at dock {
    priority 9 plan flee on belief alarm { go exit; wait until not alarm }
    plan fill on goal order { achieve fetch; put bolts }
    plan get on goal fetch { go shelf; pick bolts; go dock }
  }
  ask ada order
  at 8 tell ada alarm
  at 20 tell ada not alarm
  `

test "an order that's called away between its steps walks back to put its goods down"
    with scenarios {
  expect printed("run -", on_the_floor(fetch_and_put)) == `
    #1   t1   warehouse has stock(shelf, bolts, 3)
    #2   t1   operator  asks ada to order
    #3   t1   ada/1     takes on order
    #4   t1   ada/1     chooses plan fill (line 6) for order
    #5   t2   ada/1     takes on the subgoal fetch
    #6   t3   ada/1     chooses plan get (line 7) for fetch
    #7   t4   ada/1     moves to aisle
    #8   t5   ada/1     moves to shelf
    #9   t6   ada       sees stock(shelf, bolts, 3)
    #10  t6   ada/1     picks up bolts
    #11  t7   ada       sees stock(shelf, bolts, 2)
    #12  t7   ada/1     moves to aisle
    #13  t8   operator  tells ada alarm
    #14  t8   ada       hears alarm from operator
    #15  t8   ada/2     starts its reaction to alarm
    #16  t8   ada/1     moves to dock
    #17  t8   ada/1     achieves fetch
    #18  t9   ada/2     chooses plan flee (line 5) for its reaction to alarm
    #19  t10  ada/2     moves to aisle
    #20  t11  ada/2     moves to exit
    #21  t20  operator  tells ada not alarm
    #22  t20  ada       hears not alarm from operator
    #23  t20  ada/2     finds that the condition on line 5 holds
    #24  t20  ada/2     finishes its reaction to alarm
    #25  t21  ada/1     moves to aisle
    #26  t22  ada/1     moves to dock
    #27  t23  ada/1     resumes order
    #28  t24  ada/1     puts down bolts
    #29  t24  ada/1     achieves order
    #30  t25  ada       sees stock(dock, bolts, 1)

    At rest at tick 25.
    The warehouse has stock(shelf, bolts, 2).
    The warehouse has stock(dock, bolts, 1).
    ada is at dock.

    `
}

test "an order that's interrupted on its way back keeps the first place" with scenarios {
  program = on_the_floor("{fetch_and_put}\nat 21 tell ada alarm\nat 30 tell ada not alarm")
  expect printed("run -", program) == `
    #1   t1   warehouse has stock(shelf, bolts, 3)
    #2   t1   operator  asks ada to order
    #3   t1   ada/1     takes on order
    #4   t1   ada/1     chooses plan fill (line 6) for order
    #5   t2   ada/1     takes on the subgoal fetch
    #6   t3   ada/1     chooses plan get (line 7) for fetch
    #7   t4   ada/1     moves to aisle
    #8   t5   ada/1     moves to shelf
    #9   t6   ada       sees stock(shelf, bolts, 3)
    #10  t6   ada/1     picks up bolts
    #11  t7   ada       sees stock(shelf, bolts, 2)
    #12  t7   ada/1     moves to aisle
    #13  t8   operator  tells ada alarm
    #14  t8   ada       hears alarm from operator
    #15  t8   ada/2     starts its reaction to alarm
    #16  t8   ada/1     moves to dock
    #17  t8   ada/1     achieves fetch
    #18  t9   ada/2     chooses plan flee (line 5) for its reaction to alarm
    #19  t10  ada/2     moves to aisle
    #20  t11  ada/2     moves to exit
    #21  t20  operator  tells ada not alarm
    #22  t20  ada       hears not alarm from operator
    #23  t20  ada/2     finds that the condition on line 5 holds
    #24  t20  ada/2     finishes its reaction to alarm
    #25  t21  operator  tells ada alarm
    #26  t21  ada       hears alarm from operator
    #27  t21  ada/3     starts its reaction to alarm
    #28  t21  ada/1     moves to aisle
    #29  t22  ada/3     chooses plan flee (line 5) for its reaction to alarm
    #30  t23  ada/3     interrupts ada/1
    #31  t23  ada/3     moves to exit
    #32  t30  operator  tells ada not alarm
    #33  t30  ada       hears not alarm from operator
    #34  t30  ada/3     finds that the condition on line 5 holds
    #35  t30  ada/3     finishes its reaction to alarm
    #36  t31  ada/1     moves to aisle
    #37  t32  ada/1     moves to dock
    #38  t33  ada/1     resumes order
    #39  t34  ada/1     puts down bolts
    #40  t34  ada/1     achieves order
    #41  t35  ada       sees stock(dock, bolts, 1)

    At rest at tick 35.
    The warehouse has stock(shelf, bolts, 2).
    The warehouse has stock(dock, bolts, 1).
    ada is at dock.

    `
}

test "an order that has lent the body is called away too" with scenarios {
  program = on_the_floor(`
    stock dock bolts 3
    robot ada at dock {
      priority 9 plan flee on belief alarm { go exit; wait until not alarm }
      plan fill on goal order { pick bolts; start scan; wait until scanned; drop scan; put bolts }
      exclusive plan hold on goal scan { wait until never }
    }
    ask ada order
    at 8 tell ada alarm
    at 14 tell ada scanned
    at 20 tell ada not alarm
    `)

  expect printed("run -", program) == `
    #1   t1   warehouse has stock(dock, bolts, 3)
    #2   t1   operator  asks ada to order
    #3   t1   ada       sees stock(dock, bolts, 3)
    #4   t1   ada/1     takes on order
    #5   t1   ada/1     chooses plan fill (line 6) for order
    #6   t2   ada/1     picks up bolts
    #7   t3   ada       sees stock(dock, bolts, 2)
    #8   t3   ada/2     takes on the subgoal scan
    #9   t4   ada/2     chooses plan hold (line 7) for scan
    #10  t8   operator  tells ada alarm
    #11  t8   ada       hears alarm from operator
    #12  t8   ada/3     starts its reaction to alarm
    #13  t8   ada/3     chooses plan flee (line 5) for its reaction to alarm
    #14  t9   ada/3     interrupts ada/2
    #15  t9   ada/3     moves to aisle
    #16  t10  ada/3     moves to exit
    #17  t14  operator  tells ada scanned
    #18  t14  ada       hears scanned from operator
    #19  t14  ada/1     finds that the condition on line 6 holds
    #20  t15  ada/1     decides to drop scan
    #21  t15  ada/2     drops scan
    #22  t20  operator  tells ada not alarm
    #23  t20  ada       hears not alarm from operator
    #24  t20  ada/3     finds that the condition on line 5 holds
    #25  t20  ada/3     finishes its reaction to alarm
    #26  t21  ada/1     moves to aisle
    #27  t22  ada/1     moves to dock
    #28  t23  ada/1     resumes order
    #29  t24  ada/1     puts down bolts
    #30  t24  ada/1     achieves order
    #31  t25  ada       sees stock(dock, bolts, 3)

    At rest at tick 25.
    The warehouse has stock(dock, bolts, 3).
    ada is at dock.

    `
}

const walk = "plan walk on goal walk(P) \{ go P }"

test "a job is only called away once it has acted, and by a higher priority than its top plan's" {
  (plans, is_called_away) = each(
    ("plan p on goal order \{ achieve walk(shelf); wait 19; pick bolts }", true),
    ("priority 4 plan p on goal order \{ achieve walk(shelf); wait 19; pick bolts }", true),
    ("priority 5 plan p on goal order \{ achieve walk(shelf); wait 19; pick bolts }", false),
    ("plan p on goal order \{ wait 22; pick bolts }", false),
    ("plan p on goal order \{ achieve walk(shelf); wait 19; go exit; pick bolts }", false),
    ("plan p on goal order \{ put nuts }; plan q on goal order \{ wait 19; pick bolts }", true),
    (
      "plan p on goal order \{ achieve walk(shelf); achieve late }\n"
        + "priority 9 plan q on goal late \{ wait 19; pick bolts }",
      true,
    ),
  )

  expect around_an_alarm("{plans}; {walk}")
    .contains(if is_called_away { "picks up bolts" } else { "can't pick up bolts" })
}

test "while its top goal is between plans, any priority above 0 calls a job away" with scenarios {
  program = `
    path dock - exit
    stock dock bolts 1
    robot ada at dock {
      priority 5 plan first on goal order { go dock; wait 3; fail }
      priority 5 plan second on goal order { pick bolts }
      priority 1 plan out on goal call { go exit }
    }
    ask ada order
    at 3 ask ada call
    `

  expect printed("run - --why", program) == `
    #1   t1   warehouse has stock(dock, bolts, 1)
    #2   t1   operator  asks ada to order
    #3   t1   ada       sees stock(dock, bolts, 1)
    #4   t1   ada/1     takes on order
    #5   t1   ada/1     chooses plan first (line 4) for order
    #6   t2   ada/1     is already at dock
    #7   t3   operator  asks ada to call
    #8   t3   ada/2     takes on call
    #9   t3   ada/2     chooses plan out (line 6) for call
    #10  t5   ada/1     has waited 3 ticks
    #11  t6   ada/1     abandons plan first for order: line 4 says to fail
    #12  t7   ada/2     moves to exit
         because #9   t3   ada/2     chooses plan out (line 6) for call
         because #8   t3   ada/2     takes on call
         because #7   t3   operator  asks ada to call
    #13  t7   ada/2     achieves call
    #14  t8   ada/1     chooses plan second (line 5) for order
    #15  t9   ada/1     moves to dock
         because #14  t8   ada/1     chooses plan second (line 5) for order
                   after #11, where it abandons plan first for order: line 4 says to fail
         because #4   t1   ada/1     takes on order
         because #2   t1   operator  asks ada to order
    #16  t10  ada/1     resumes order
    #17  t11  ada/1     picks up bolts
         because #14  t8   ada/1     chooses plan second (line 5) for order
                   after #11, where it abandons plan first for order: line 4 says to fail
         because #4   t1   ada/1     takes on order
         because #2   t1   operator  asks ada to order
    #18  t11  ada/1     achieves order
    #19  t12  ada       sees stock(dock, bolts, 0)

    At rest at tick 12.
    ada is at dock, holding bolts.

    `
}

test "being called away holds up no other step" {
  steps = "achieve walk(shelf); wait 10; tell operator soon; pick bolts"
  expect around_an_alarm("plan p on goal order \{ {steps} }; {walk}") == `
    14 ada/1 has waited 10 ticks
    15 ada/1 tells operator soon
    21 ada/1 moves to aisle
    22 ada/1 moves to shelf
    23 ada/1 resumes order
    24 ada/1 picks up bolts
    24 ada/1 achieves order
    `
}

// The order is called away from the dock at tick 7, and has these plans for what it does at 12.
fn after_a_call(plans: Str, script: Str) -> Text {
  program = """
    path dock - aisle - exit; stock dock bolts 1
    robot ada at dock \{
      {plans}
      plan fill on goal order \{ achieve lift; wait 8; achieve unload }
      plan lift on goal lift \{ pick bolts }
      priority 1 plan call on goal call(P) \{ go P }
    }
    ask ada order; at 6 ask ada call(exit)
    {script}
    """

  deeds_from(15, program).lines().filter(line => line.contains("ada/1")).join("\n")
}

test "a job that's called away and then really interrupted walks back to the first place" {
  plans = "exclusive plan p on goal unload \{ wait 5; put bolts }"
  expect after_a_call(plans, "at 15 ask ada call(aisle)") == `
    16 ada/3 interrupts ada/1
    17 ada/1 moves to dock
    18 ada/1 resumes unload
    19 ada/1 has waited 5 ticks
    20 ada/1 puts down bolts
    20 ada/1 achieves unload
    20 ada/1 achieves order
    `
}

test "a job that finds no way back forgets the place, so its handler goes on from where it is" {
  plans = "plan p on goal unload \{ put bolts } on failure \{ put bolts }"
  expect after_a_call(plans, "at 10 block aisle").starts_with(`
    15 ada/1 abandons plan p for unload: it knows of no way to dock
    16 ada/1 puts down bolts
    `)
}

test "a job that's back by chance doesn't resume" {
  expect after_a_call("plan p on goal unload \{ wait 3; put bolts }", "at 13 ask ada call(dock)")
    .lines()
    .all(line => not line.contains("resumes") and not line.contains("moves"))
}

// Each leaves the robot with empty hands. Most let go of the body, or lend it.
table Leg | steps: Str {
  north   | "achieve walk(north)"
  south   | "achieve walk(south)"
  stride  | "go south"
  lift    | "achieve lift; achieve lower"
  juggle  | "pick bolts; put bolts"
  carry   | "achieve lift; achieve walk(north); put bolts"
  pause   | "wait 2"
  stand   | "achieve stand"
  lend    | "start stand; wait 4; drop stand"
  retry   | "achieve fumble"
  helper  | "achieve oversee"
}

type Legs = List<Leg> where it.size <= 8

// What an order of the lowest priority picks and puts, and where.
fn handling(legs: [Leg], calls: Calls) -> List<(Text, Text)> {
  program = """
    path north - dock - south; path dock - exit
    stock north bolts 9; stock dock bolts 9; stock south bolts 9
    robot ada at dock \{
      plan fill on goal order \{ achieve walk(dock); {legs.map(leg => "{leg.steps}").join("; ")} }
      plan walk on goal walk(P) \{ go P }
      plan lift on goal lift \{ pick bolts }
      priority 2 plan lower on goal lower \{ put bolts }
      exclusive plan stand on goal stand \{ wait 5 }
      plan slip on goal fumble \{ achieve lift; fail } on failure \{ put bolts }
      plan grip on goal fumble \{ pick bolts; put bolts }
      plan oversee on goal oversee \{ achieve lift; start lower }
      priority 1 plan one on goal call(1, P) \{ go P; wait 1 }
      priority 2 exclusive plan two on goal call(2, P) \{ achieve call(1, P) }
      plan three on goal call(3, P) \{ achieve call(1, P); achieve call(2, exit) }
      priority 4 plan four on goal call(4, P) \{ go P; fail } on failure \{ go exit }
    }
    ask ada order
    """

  // The order has taken its first step by tick 4.
  placed_entries(program, 4, calls)
    .filter(((entry, _)) => entry.event is :acted(:pick(_) | :put(_)))
    .map(((entry, here)) => (trace.deed(entry), here))
}

test "whatever urgent work comes between, an order picks and puts in the same places" (
  legs: Legs,
  calls: Calls,
) {
  expect handling(legs, calls) == handling(legs, [])
}
