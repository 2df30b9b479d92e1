// Tests what priority a goal has, and so who gets the body.
import server/scenarios
import ./main { printed }
import ./patterns { Mistake }
import ./stories { simulated, story }
import ./urgent { around_an_alarm, on_the_floor }

// `hog` has the body until tick 30. By then `rival` is waiting for it with priority 2, and so is
// the goal `g`, which came later and has these plans. Returns where the robot then goes first.
fn first_move(plans: Str, script: Str = "") -> Text {
  told = story("""
    path west - dock - east
    robot ada at dock \{
      priority 9 exclusive plan hog on goal hog \{ wait 29 }
      priority 2 plan rival on goal rival \{ go west }
      plan walk on goal walk \{ go east }
      {plans}
    }
    ask ada hog; ask ada rival; at 5 ask ada g
    {script}
    """)

  "{told.lines().filter_map(line => line.cut_text(" moves to ").1)[0]}"
}

test "a goal has the higher of its plan's priority and its parent's, and ask passes none on" {
  (plans, place) = each(
    ("priority 2 plan p on goal g \{ go east }", "west"),
    ("priority 3 plan p on goal g \{ go east }", "east"),
    ("priority 3 plan p on goal g \{ achieve walk }", "east"),
    ("priority 3 plan p on goal g \{ start walk }", "east"),
    ("priority 3 plan p on goal g \{ fail } on failure \{ go east }", "east"),
    ("priority 3 plan p on goal g \{ fail } on failure \{ achieve walk }", "east"),
    ("plan p on goal g \{ achieve h }; priority 3 plan q on goal h \{ go east }", "east"),
    ("priority 3 plan p on goal g \{ achieve h }; exclusive plan q on goal h \{ go east }", "east"),
    ("priority 3 plan p on goal g \{ ask Me walk }", "west"),
    ("priority 3 plan p on goal g \{ fail }; plan q on goal g \{ go east }", "west"),
  )

  expect first_move(plans) == place
}

test "a goal that must have the body before choosing counts the plan that it would get now" {
  hurry = "priority 3 exclusive plan hurry on goal g if rush \{ go east }"
  plod = "exclusive plan plod on goal g \{ go east }"
  rush = "at 9 tell ada rush"
  expect first_move("{hurry}; {plod}") == "west"
  expect first_move("{hurry}; {plod}", rush) == "east"
  expect first_move("{hurry}; {plod}", "{rush}; at 30 tell ada not rush") == "west"

  // Plans are tried in the same order, whatever their priorities.
  expect first_move("{plod}; {hurry}", rush) == "west"
}

test "a rush order goes ahead of the queue as soon as the robot's hands are empty" with scenarios {
  program = on_the_floor(`
    stock shelf bolts 5
    stock aisle pins 2
    robot ada at dock {
      priority 1 exclusive plan hurry on goal order(N) if rush(N) and not holding(_) {
        go aisle; pick pins; go dock; put pins
      }
      exclusive plan fill on goal order(N) { go shelf; pick bolts; go dock; put bolts }
    }
    ask ada order(1); ask ada order(2); ask ada order(3); ask ada order(4)
    at 3 tell ada rush(3)
    at 4 tell ada rush(4)
    `)

  expect printed("run -", program) == `
    #1   t1   warehouse has stock(shelf, bolts, 5)
    #2   t1   warehouse has stock(aisle, pins, 2)
    #3   t1   operator  asks ada to order(1)
    #4   t1   operator  asks ada to order(2)
    #5   t1   operator  asks ada to order(3)
    #6   t1   operator  asks ada to order(4)
    #7   t1   ada/1     takes on order(1)
    #8   t1   ada/2     takes on order(2)
    #9   t1   ada/3     takes on order(3)
    #10  t1   ada/4     takes on order(4)
    #11  t1   ada/1     chooses plan fill (line 9) for order(1)
    #12  t2   ada/1     moves to aisle
    #13  t3   operator  tells ada rush(3)
    #14  t3   ada       sees stock(aisle, pins, 2)
    #15  t3   ada       hears rush(3) from operator
    #16  t3   ada/3     chooses plan hurry (line 6) for order(3)
    #17  t3   ada/3     interrupts ada/1
    #18  t4   operator  tells ada rush(4)
    #19  t4   ada       hears rush(4) from operator
    #20  t4   ada/3     is already at aisle
    #21  t5   ada/3     picks up pins
    #22  t6   ada       sees stock(aisle, pins, 1)
    #23  t6   ada/3     moves to dock
    #24  t7   ada/3     puts down pins
    #25  t7   ada/3     achieves order(3)
    #26  t8   ada       sees stock(dock, pins, 1)
    #27  t8   ada/4     chooses plan hurry (line 6) for order(4)
    #28  t8   ada/4     interrupts ada/1
    #29  t9   ada/4     moves to aisle
    #30  t10  ada/4     picks up pins
    #31  t11  ada       sees stock(aisle, pins, 0)
    #32  t11  ada/4     moves to dock
    #33  t12  ada/4     puts down pins
    #34  t12  ada/4     achieves order(4)
    #35  t13  ada       sees stock(dock, pins, 2)
    #36  t13  ada/1     resumes order(1)
    #37  t14  ada/1     moves to aisle
    #38  t15  ada/1     moves to shelf
    #39  t16  ada       sees stock(shelf, bolts, 5)
    #40  t16  ada/1     picks up bolts
    #41  t17  ada       sees stock(shelf, bolts, 4)
    #42  t17  ada/1     moves to aisle
    #43  t18  ada/1     moves to dock
    #44  t19  ada/1     puts down bolts
    #45  t19  ada/1     achieves order(1)
    #46  t20  ada       sees stock(dock, bolts, 1)
    #47  t20  ada/2     chooses plan fill (line 9) for order(2)
    #48  t21  ada/2     moves to aisle
    #49  t22  ada/2     moves to shelf
    #50  t23  ada/2     picks up bolts
    #51  t24  ada       sees stock(shelf, bolts, 3)
    #52  t24  ada/2     moves to aisle
    #53  t25  ada/2     moves to dock
    #54  t26  ada/2     puts down bolts
    #55  t26  ada/2     achieves order(2)
    #56  t27  ada       sees stock(dock, bolts, 2)

    At rest at tick 27.
    The warehouse has stock(shelf, bolts, 3).
    The warehouse has stock(dock, pins, 2).
    The warehouse has stock(dock, bolts, 2).
    ada is at dock.

    `
}

test "the intention that has the body has the priority of the goal that it's working on" {
  expect around_an_alarm(`
    exclusive plan fill on goal order { achieve steady; go shelf }
    priority 5 plan steady on goal steady { wait 11 }
    `)
    .starts_with(
      "14 ada/1 has waited 11 ticks\n14 ada/1 achieves steady\n15 ada/2 interrupts ada/1"
    )
}

// The job's condition can't be tested while the level is a name, from tick 3 to tick 6.
fn muddle(priority: Str) -> Text {
  """
    path dock
    robot ada at dock \{
      priority 9 exclusive plan hog on goal hog \{ wait 5; forget level(_) }
      {priority} exclusive plan job on goal job if level(N) and N > 0 \{}
      plan order on goal order \{ achieve job }
    }
    ask ada hog; tell ada level(high); at 2 ask ada order
    """
}

test "a waiting goal's conditions are only tested if they could raise its priority" {
  expect story(muddle("")).contains("gives up job: no plan applies")
  expect story(muddle("priority 1")) fails Mistake { line: 4, message: "high isn't a number" }
}

test "a run that's cut short just before a mistake still has an ending" {
  run = simulated(muddle("priority 1"), max_ticks: 3)
  expect run.robots[0].unfinished().map(((_, progress)) => progress) == [:at_line(3), :awaits_body]
}
