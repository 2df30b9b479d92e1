// Tests what priority a goal has, and so who gets the body.
import server/scenarios
import ./main { printed }
import ./patterns { Mistake }
import ./stories { simulated, story }
import ./trace
import ./urgent { Calls, Gap, Level, Place, around_an_alarm, deeds_from, on_the_floor }

// `hog` has the body until tick 30. By then `rival` is waiting for it with priority 2, and so is
// the goal `g`, which came later and has these plans. Returns where the robot then goes first.
fn first_move(plans: Str, script: Str = "") -> Text {
  told = story("""
    path west - dock - east
    robot ada at dock \{
      priority 9 exclusive plan hog on goal hog \{ wait 29 }
      priority 2 plan rival on goal rival \{ go west }
      plan walk on goal walk \{ go east }
      {plans}
    }
    ask ada hog; ask ada rival; at 5 ask ada g
    {script}
    """)

  "{told.lines().filter_map(line => line.cut_text(" moves to ").1)[0]}"
}

test "a goal has the higher of its plan's priority and its parent's, and ask passes none on" {
  (plans, place) = each(
    ("priority 2 plan p on goal g \{ go east }", "west"),
    ("priority 3 plan p on goal g \{ go east }", "east"),
    ("priority 3 plan p on goal g \{ achieve walk }", "east"),
    ("priority 3 plan p on goal g \{ start walk }", "east"),
    ("priority 3 plan p on goal g \{ fail } on failure \{ go east }", "east"),
    ("priority 3 plan p on goal g \{ fail } on failure \{ achieve walk }", "east"),
    ("plan p on goal g \{ achieve h }; priority 3 plan q on goal h \{ go east }", "east"),
    ("priority 3 plan p on goal g \{ achieve h }; exclusive plan q on goal h \{ go east }", "east"),
    ("priority 3 plan p on goal g \{ ask Me walk }", "west"),
    ("priority 3 plan p on goal g \{ fail }; plan q on goal g \{ go east }", "west"),
  )

  expect first_move(plans) == place
}

test "a goal that must have the body before choosing counts the plan that it would get now" {
  hurry = "priority 3 exclusive plan hurry on goal g if rush \{ go east }"
  plod = "exclusive plan plod on goal g \{ go east }"
  rush = "at 9 tell ada rush"
  expect first_move("{hurry}; {plod}") == "west"
  expect first_move("{hurry}; {plod}", rush) == "east"
  expect first_move("{hurry}; {plod}", "{rush}; at 30 tell ada not rush") == "west"

  // Plans are tried in the same order, whatever their priorities.
  expect first_move("{plod}; {hurry}", rush) == "west"
}

test "a rush order goes ahead of the queue as soon as the robot's hands are empty" with scenarios {
  program = on_the_floor(`
    stock shelf bolts 5
    stock aisle pins 2
    robot ada at dock {
      priority 1 exclusive plan hurry on goal order(N) if rush(N) and not holding(_) {
        go aisle; pick pins; go dock; put pins
      }
      exclusive plan fill on goal order(N) { go shelf; pick bolts; go dock; put bolts }
    }
    ask ada order(1); ask ada order(2); ask ada order(3); ask ada order(4)
    at 3 tell ada rush(3)
    at 4 tell ada rush(4)
    `)

  expect printed("run -", program) == `
    #1   t1   warehouse has stock(shelf, bolts, 5)
    #2   t1   warehouse has stock(aisle, pins, 2)
    #3   t1   operator  asks ada to order(1)
    #4   t1   operator  asks ada to order(2)
    #5   t1   operator  asks ada to order(3)
    #6   t1   operator  asks ada to order(4)
    #7   t1   ada/1     takes on order(1)
    #8   t1   ada/2     takes on order(2)
    #9   t1   ada/3     takes on order(3)
    #10  t1   ada/4     takes on order(4)
    #11  t1   ada/1     chooses plan fill (line 9) for order(1)
    #12  t2   ada/1     moves to aisle
    #13  t3   operator  tells ada rush(3)
    #14  t3   ada       sees stock(aisle, pins, 2)
    #15  t3   ada       hears rush(3) from operator
    #16  t3   ada/3     chooses plan hurry (line 6) for order(3)
    #17  t3   ada/3     interrupts ada/1
    #18  t4   operator  tells ada rush(4)
    #19  t4   ada       hears rush(4) from operator
    #20  t4   ada/3     is already at aisle
    #21  t5   ada/3     picks up pins
    #22  t6   ada       sees stock(aisle, pins, 1)
    #23  t6   ada/3     moves to dock
    #24  t7   ada/3     puts down pins
    #25  t7   ada/3     achieves order(3)
    #26  t8   ada       sees stock(dock, pins, 1)
    #27  t8   ada/4     chooses plan hurry (line 6) for order(4)
    #28  t8   ada/4     interrupts ada/1
    #29  t9   ada/4     moves to aisle
    #30  t10  ada/4     picks up pins
    #31  t11  ada       sees stock(aisle, pins, 0)
    #32  t11  ada/4     moves to dock
    #33  t12  ada/4     puts down pins
    #34  t12  ada/4     achieves order(4)
    #35  t13  ada       sees stock(dock, pins, 2)
    #36  t13  ada/1     resumes order(1)
    #37  t14  ada/1     moves to aisle
    #38  t15  ada/1     moves to shelf
    #39  t16  ada       sees stock(shelf, bolts, 5)
    #40  t16  ada/1     picks up bolts
    #41  t17  ada       sees stock(shelf, bolts, 4)
    #42  t17  ada/1     moves to aisle
    #43  t18  ada/1     moves to dock
    #44  t19  ada/1     puts down bolts
    #45  t19  ada/1     achieves order(1)
    #46  t20  ada       sees stock(dock, bolts, 1)
    #47  t20  ada/2     chooses plan fill (line 9) for order(2)
    #48  t21  ada/2     moves to aisle
    #49  t22  ada/2     moves to shelf
    #50  t23  ada/2     picks up bolts
    #51  t24  ada       sees stock(shelf, bolts, 3)
    #52  t24  ada/2     moves to aisle
    #53  t25  ada/2     moves to dock
    #54  t26  ada/2     puts down bolts
    #55  t26  ada/2     achieves order(2)
    #56  t27  ada       sees stock(dock, bolts, 2)

    At rest at tick 27.
    The warehouse has stock(shelf, bolts, 3).
    The warehouse has stock(dock, pins, 2).
    The warehouse has stock(dock, bolts, 2).
    ada is at dock.

    `
}

test "the intention that has the body has the priority of the goal that it's working on" {
  expect around_an_alarm(`
    exclusive plan fill on goal order { achieve steady; go shelf }
    priority 5 plan steady on goal steady { wait 11 }
    `)
    .starts_with(
      "14 ada/1 has waited 11 ticks\n14 ada/1 achieves steady\n15 ada/2 interrupts ada/1"
    )
}

// The job's condition can't be tested while the level is a name, from tick 3 to tick 6.
fn muddle(priority: Str) -> Text {
  """
    path dock
    robot ada at dock \{
      priority 9 exclusive plan hog on goal hog \{ wait 5; forget level(_) }
      {priority} exclusive plan job on goal job if level(N) and N > 0 \{}
      plan order on goal order \{ achieve job }
    }
    ask ada hog; tell ada level(high); at 2 ask ada order
    """
}

test "a waiting goal's conditions are only tested if they could raise its priority" {
  expect story(muddle("")).contains("gives up job: no plan applies")
  expect story(muddle("priority 1")) fails Mistake { line: 4, message: "high isn't a number" }
}

test "a run that's cut short just before a mistake still has an ending" {
  run = simulated(muddle("priority 1"), max_ticks: 3)
  expect run.robots[0].unfinished().map(((_, progress)) => progress) == [:at_line(3), :awaits_body]
}

// Each leaves the robot with empty hands. Most let go of the body, or lend it.
table Leg | steps: Str {
  north   | "achieve walk(north)"
  south   | "achieve walk(south)"
  stride  | "go south"
  lift    | "achieve lift; achieve lower"
  juggle  | "pick bolts; put bolts"
  carry   | "achieve lift; achieve walk(north); put bolts"
  pause   | "wait 2"
  stand   | "achieve stand"
  lend    | "start stand; wait 4; drop stand"
  retry   | "achieve fumble"
  helper  | "achieve oversee"
}

type Legs = List<Leg> where it.size <= 8

// What an order of the lowest priority picks and puts, and where.
fn handling(legs: [Leg], calls: [(Gap, Level, Place)]) -> List<(Text, Text)> {
  var program = """
    path north - dock - south; path dock - exit
    stock north bolts 9; stock dock bolts 9; stock south bolts 9
    robot ada at dock \{
      plan fill on goal order \{ achieve walk(dock); {legs.map(leg => "{leg.steps}").join("; ")} }
      plan walk on goal walk(P) \{ go P }
      plan lift on goal lift \{ pick bolts }
      priority 2 plan lower on goal lower \{ put bolts }
      exclusive plan stand on goal stand \{ wait 5 }
      plan slip on goal fumble \{ achieve lift; fail } on failure \{ put bolts }
      plan grip on goal fumble \{ pick bolts; put bolts }
      plan oversee on goal oversee \{ achieve lift; start lower }
      priority 1 plan one on goal call(1, P) \{ go P; wait 1 }
      priority 2 exclusive plan two on goal call(2, P) \{ achieve call(1, P) }
      plan three on goal call(3, P) \{ achieve call(1, P); achieve call(2, exit) }
      priority 4 plan four on goal call(4, P) \{ go P; fail } on failure \{ go exit }
    }
    ask ada order

    """

  // The order has taken its first step by then.
  var tick = 4
  for (gap, level, place) in calls {
    tick += gap
    program.add("at {tick} ask ada call({level}, {place.name})\n")
  }

  run = simulated(program, 1000)
  expect run.is_at_rest and run.robots[0].unfinished().is_empty()
  var here = "dock", log = List<(Text, Text)>()
  for number in 1..=run.journal.last_number() {
    entry = run.journal.entry(number)
    if entry.event is :acted(:move(place)) { here = place }
    if entry.event is :acted(:pick(_) | :put(_)) { log.push((trace.deed(entry), here)) }
  }

  log
}

test "whatever urgent work comes between, an order picks and puts in the same places" (
  legs: Legs,
  calls: Calls,
) {
  expect handling(legs, calls) == handling(legs, [])
}

const walk = "plan walk on goal walk(P) \{ go P }"

test "a job is only called away once it has acted, and by a higher priority than its top plan's" {
  (plans, is_called_away) = each(
    ("plan p on goal order \{ achieve walk(shelf); wait 19; pick bolts }", true),
    ("priority 4 plan p on goal order \{ achieve walk(shelf); wait 19; pick bolts }", true),
    ("priority 5 plan p on goal order \{ achieve walk(shelf); wait 19; pick bolts }", false),
    ("plan p on goal order \{ wait 22; pick bolts }", false),
    ("plan p on goal order \{ achieve walk(shelf); wait 19; go exit; pick bolts }", false),
    ("plan p on goal order \{ put nuts }; plan q on goal order \{ wait 19; pick bolts }", true),
    (
      "plan p on goal order \{ achieve walk(shelf); achieve late }\n"
        + "priority 9 plan q on goal late \{ wait 19; pick bolts }",
      true,
    ),
  )

  expect around_an_alarm("{plans}; {walk}")
    .contains(if is_called_away { "picks up bolts" } else { "can't pick up bolts" })
}

test "being called away holds up no other step" {
  steps = "achieve walk(shelf); wait 10; tell operator soon; pick bolts"
  expect around_an_alarm("plan p on goal order \{ {steps} }; {walk}") == `
    14 ada/1 has waited 10 ticks
    15 ada/1 tells operator soon
    21 ada/1 moves to aisle
    22 ada/1 moves to shelf
    23 ada/1 resumes order
    24 ada/1 picks up bolts
    24 ada/1 achieves order
    `
}

// The order is called away from the dock at tick 7, and has these plans for what it does at 12.
fn after_a_call(plans: Str, script: Str) -> Text {
  program = """
    path dock - aisle - exit; stock dock bolts 1
    robot ada at dock \{
      {plans}
      plan fill on goal order \{ achieve lift; wait 8; achieve unload }
      plan lift on goal lift \{ pick bolts }
      priority 1 plan call on goal call(P) \{ go P }
    }
    ask ada order; at 6 ask ada call(exit)
    {script}
    """

  deeds_from(15, program).lines().filter(line => line.contains("ada/1")).join("\n")
}

test "a job that's called away and then really interrupted walks back to the first place" {
  plans = "exclusive plan p on goal unload \{ wait 5; put bolts }"
  expect after_a_call(plans, "at 15 ask ada call(aisle)") == `
    16 ada/3 interrupts ada/1
    17 ada/1 moves to dock
    18 ada/1 resumes unload
    19 ada/1 has waited 5 ticks
    20 ada/1 puts down bolts
    20 ada/1 achieves unload
    20 ada/1 achieves order
    `
}

test "a job that finds no way back forgets the place, so its handler goes on from where it is" {
  plans = "plan p on goal unload \{ put bolts } on failure \{ put bolts }"
  expect after_a_call(plans, "at 10 block aisle").starts_with(`
    15 ada/1 abandons plan p for unload: it knows of no way to dock
    16 ada/1 puts down bolts
    `)
}

test "a job that's back by chance doesn't resume" {
  expect after_a_call("plan p on goal unload \{ wait 3; put bolts }", "at 13 ask ada call(dock)")
    .lines()
    .all(line => not line.contains("resumes") and not line.contains("moves"))
}

test "while its top goal is between plans, any priority above 0 calls a job away" with scenarios {
  program = `
    path dock - exit
    stock dock bolts 1
    robot ada at dock {
      priority 5 plan first on goal order { go dock; wait 3; fail }
      priority 5 plan second on goal order { pick bolts }
      priority 1 plan out on goal call { go exit }
    }
    ask ada order
    at 3 ask ada call
    `

  expect printed("run - --why", program) == `
    #1   t1   warehouse has stock(dock, bolts, 1)
    #2   t1   operator  asks ada to order
    #3   t1   ada       sees stock(dock, bolts, 1)
    #4   t1   ada/1     takes on order
    #5   t1   ada/1     chooses plan first (line 4) for order
    #6   t2   ada/1     is already at dock
    #7   t3   operator  asks ada to call
    #8   t3   ada/2     takes on call
    #9   t3   ada/2     chooses plan out (line 6) for call
    #10  t5   ada/1     has waited 3 ticks
    #11  t6   ada/1     abandons plan first for order: line 4 says to fail
    #12  t7   ada/2     moves to exit
         because #9   t3   ada/2     chooses plan out (line 6) for call
         because #8   t3   ada/2     takes on call
         because #7   t3   operator  asks ada to call
    #13  t7   ada/2     achieves call
    #14  t8   ada/1     chooses plan second (line 5) for order
    #15  t9   ada/1     moves to dock
         because #14  t8   ada/1     chooses plan second (line 5) for order
                   after #11, where it abandons plan first for order: line 4 says to fail
         because #4   t1   ada/1     takes on order
         because #2   t1   operator  asks ada to order
    #16  t10  ada/1     resumes order
    #17  t11  ada/1     picks up bolts
         because #14  t8   ada/1     chooses plan second (line 5) for order
                   after #11, where it abandons plan first for order: line 4 says to fail
         because #4   t1   ada/1     takes on order
         because #2   t1   operator  asks ada to order
    #18  t11  ada/1     achieves order
    #19  t12  ada       sees stock(dock, bolts, 0)

    At rest at tick 12.
    ada is at dock, holding bolts.

    `
}
