// Tests what happens when an intention loses the body: walking back, resuming, and what waits.
import server/scenarios
import ./main { printed }
import ./trace
import ./urgent { Calls, around_an_alarm, deeds_from, on_the_floor, placed_entries }

test "an alarm interrupts an order, which resumes at its next go" with scenarios {
  program = on_the_floor(`
    stock shelf bolts 5
    robot ada at dock {
      exclusive plan fill on goal order(N) { go shelf; pick bolts; go dock; put bolts }
      priority 9 plan flee on belief alarm { go exit; wait until not alarm }
    }
    ask ada order(1); ask ada order(2)
    at 4 tell ada alarm
    at 10 tell ada not alarm
    `)

  expect printed("run -", program) == `
    #1   t1   warehouse has stock(shelf, bolts, 5)
    #2   t1   operator  asks ada to order(1)
    #3   t1   operator  asks ada to order(2)
    #4   t1   ada/1     takes on order(1)
    #5   t1   ada/2     takes on order(2)
    #6   t1   ada/1     chooses plan fill (line 5) for order(1)
    #7   t2   ada/1     moves to aisle
    #8   t3   ada/1     moves to shelf
    #9   t4   operator  tells ada alarm
    #10  t4   ada       sees stock(shelf, bolts, 5)
    #11  t4   ada       hears alarm from operator
    #12  t4   ada/3     starts its reaction to alarm
    #13  t4   ada/1     picks up bolts
    #14  t5   ada       sees stock(shelf, bolts, 4)
    #15  t5   ada/3     chooses plan flee (line 6) for its reaction to alarm
    #16  t6   ada/3     interrupts ada/1
    #17  t6   ada/3     moves to aisle
    #18  t7   ada/3     moves to exit
    #19  t10  operator  tells ada not alarm
    #20  t10  ada       hears not alarm from operator
    #21  t10  ada/3     finds that the condition on line 6 holds
    #22  t10  ada/3     finishes its reaction to alarm
    #23  t11  ada/1     resumes order(1)
    #24  t12  ada/1     moves to aisle
    #25  t13  ada/1     moves to dock
    #26  t14  ada/1     puts down bolts
    #27  t14  ada/1     achieves order(1)
    #28  t15  ada       sees stock(dock, bolts, 1)
    #29  t15  ada/2     chooses plan fill (line 5) for order(2)
    #30  t16  ada/2     moves to aisle
    #31  t17  ada/2     moves to shelf
    #32  t18  ada/2     picks up bolts
    #33  t19  ada       sees stock(shelf, bolts, 3)
    #34  t19  ada/2     moves to aisle
    #35  t20  ada/2     moves to dock
    #36  t21  ada/2     puts down bolts
    #37  t21  ada/2     achieves order(2)
    #38  t22  ada       sees stock(dock, bolts, 2)

    At rest at tick 22.
    The warehouse has stock(shelf, bolts, 3).
    The warehouse has stock(dock, bolts, 2).
    ada is at dock.

    `
}

test "an interrupted errand walks back, and why names the interruption" with scenarios {
  program = on_the_floor(`
    stock shelf bolts 5
    robot ada at aisle {
      plan fill on goal order(N) { go shelf; achieve grab(bolts) }
      plan take on goal grab(I) { pick I }
      priority 9 plan flee on belief alarm { go exit; wait until not alarm }
    }
    ask ada order(1)
    at 3 tell ada alarm
    at 9 tell ada not alarm
    `)

  expect printed("run - --why", program) == `
    #1   t1   warehouse has stock(shelf, bolts, 5)
    #2   t1   operator  asks ada to order(1)
    #3   t1   ada/1     takes on order(1)
    #4   t1   ada/1     chooses plan fill (line 5) for order(1)
    #5   t2   ada/1     moves to shelf
         because #4   t1   ada/1     chooses plan fill (line 5) for order(1)
         because #3   t1   ada/1     takes on order(1)
         because #2   t1   operator  asks ada to order(1)
    #6   t3   operator  tells ada alarm
    #7   t3   ada       sees stock(shelf, bolts, 5)
    #8   t3   ada       hears alarm from operator
    #9   t3   ada/2     starts its reaction to alarm
    #10  t3   ada/1     takes on the subgoal grab(bolts)
    #11  t4   ada/2     chooses plan flee (line 7) for its reaction to alarm
    #12  t5   ada/1     chooses plan take (line 6) for grab(bolts)
    #13  t6   ada/2     interrupts ada/1
    #14  t6   ada/2     moves to aisle
         because #11  t4   ada/2     chooses plan flee (line 7) for its reaction to alarm
         because #9   t3   ada/2     starts its reaction to alarm
         because #8   t3   ada       hears alarm from operator
         because #6   t3   operator  tells ada alarm
    #15  t7   ada/2     moves to exit
         because #11  t4   ada/2     chooses plan flee (line 7) for its reaction to alarm
         because #9   t3   ada/2     starts its reaction to alarm
         because #8   t3   ada       hears alarm from operator
         because #6   t3   operator  tells ada alarm
    #16  t9   operator  tells ada not alarm
    #17  t9   ada       hears not alarm from operator
    #18  t9   ada/2     finds that the condition on line 7 holds
    #19  t9   ada/2     finishes its reaction to alarm
    #20  t10  ada/1     moves to aisle
                   after #13, where it interrupts ada/1
         because #4   t1   ada/1     chooses plan fill (line 5) for order(1)
         because #3   t1   ada/1     takes on order(1)
         because #2   t1   operator  asks ada to order(1)
    #21  t11  ada/1     moves to shelf
                   after #13, where it interrupts ada/1
         because #4   t1   ada/1     chooses plan fill (line 5) for order(1)
         because #3   t1   ada/1     takes on order(1)
         because #2   t1   operator  asks ada to order(1)
    #22  t12  ada/1     resumes order(1)
    #23  t13  ada/1     picks up bolts
         because #12  t5   ada/1     chooses plan take (line 6) for grab(bolts)
         because #10  t3   ada/1     takes on the subgoal grab(bolts)
         because #4   t1   ada/1     chooses plan fill (line 5) for order(1)
         because #3   t1   ada/1     takes on order(1)
         because #2   t1   operator  asks ada to order(1)
    #24  t13  ada/1     achieves grab(bolts)
    #25  t13  ada/1     achieves order(1)
    #26  t14  ada       sees stock(shelf, bolts, 4)

    At rest at tick 14.
    The warehouse has stock(shelf, bolts, 4).
    ada is at shelf, holding bolts.

    `
}

test "an errand with no way back fails as a go does" with scenarios {
  program = on_the_floor(`
    stock shelf bolts 5
    robot ada at shelf {
      exclusive plan fill on goal order(N) { wait 3; pick bolts } on failure { tell operator sorry(N) }
      priority 9 plan flee on belief alarm { go exit; wait until not alarm }
    }
    ask ada order(1)
    at 2 tell ada alarm
    at 7 block shelf
    at 8 tell ada not alarm
    `)

  expect printed("why - 21", program) == `
            #21  t11  ada/1     tells operator sorry(1)
    because #20  t10  ada/1     abandons plan fill for order(1): it knows of no way to shelf
              believing blocked(shelf), seen at t10
              after #10, where it interrupts ada/1
    because #5   t1   ada/1     chooses plan fill (line 5) for order(1)
    because #4   t1   ada/1     takes on order(1)
    because #2   t1   operator  asks ada to order(1)

    `
}

test "interruptions nest, and one that's interrupted again keeps the first place" with scenarios {
  program = on_the_floor(`
    stock shelf bolts 5
    path dock - charger
    robot ada at shelf {
      exclusive plan fill on goal order(N) { wait 9; pick bolts }
      priority 1 plan low on goal recharge { achieve visit(charger); tell operator charged }
      plan walk on goal visit(P) { go P; wait 2 }
      priority 2 plan flee on belief alarm { go exit; wait until not alarm }
    }
    ask ada order(1)
    at 2 ask ada recharge
    at 6 tell ada alarm
    at 13 tell ada not alarm
    at 17 ask ada recharge
    `)

  expect printed("run -", program) == `
    #1   t1   warehouse has stock(shelf, bolts, 5)
    #2   t1   operator  asks ada to order(1)
    #3   t1   ada       sees stock(shelf, bolts, 5)
    #4   t1   ada/1     takes on order(1)
    #5   t1   ada/1     chooses plan fill (line 6) for order(1)
    #6   t2   operator  asks ada to recharge
    #7   t2   ada/2     takes on recharge
    #8   t2   ada/2     chooses plan low (line 7) for recharge
    #9   t3   ada/2     takes on the subgoal visit(charger)
    #10  t4   ada/2     chooses plan walk (line 8) for visit(charger)
    #11  t5   ada/2     interrupts ada/1
    #12  t5   ada/2     moves to aisle
    #13  t6   operator  tells ada alarm
    #14  t6   ada       hears alarm from operator
    #15  t6   ada/3     starts its reaction to alarm
    #16  t6   ada/2     moves to dock
    #17  t7   ada/3     chooses plan flee (line 9) for its reaction to alarm
    #18  t8   ada/3     interrupts ada/2
    #19  t8   ada/3     moves to aisle
    #20  t9   ada/3     moves to exit
    #21  t13  operator  tells ada not alarm
    #22  t13  ada       hears not alarm from operator
    #23  t13  ada/3     finds that the condition on line 9 holds
    #24  t13  ada/3     finishes its reaction to alarm
    #25  t14  ada/2     resumes visit(charger)
    #26  t15  ada/2     moves to aisle
    #27  t16  ada/2     moves to dock
    #28  t17  operator  asks ada to recharge
    #29  t17  ada/4     takes on recharge
    #30  t17  ada/2     moves to charger
    #31  t18  ada/4     chooses plan low (line 7) for recharge
    #32  t19  ada/2     has waited 2 ticks
    #33  t19  ada/2     achieves visit(charger)
    #34  t20  ada/1     moves to dock
    #35  t21  ada/4     takes on the subgoal visit(charger)
    #36  t22  ada/2     tells operator charged
    #37  t22  ada/2     achieves recharge
    #38  t23  ada/1     moves to aisle
    #39  t24  ada/4     chooses plan walk (line 8) for visit(charger)
    #40  t25  ada/4     interrupts ada/1
    #41  t25  ada/4     moves to dock
    #42  t26  ada/4     moves to charger
    #43  t28  ada/4     has waited 2 ticks
    #44  t28  ada/4     achieves visit(charger)
    #45  t29  ada/1     moves to dock
    #46  t30  ada/4     tells operator charged
    #47  t30  ada/4     achieves recharge
    #48  t31  ada/1     moves to aisle
    #49  t32  ada/1     moves to shelf
    #50  t33  ada/1     resumes order(1)
    #51  t34  ada/1     has waited 9 ticks
    #52  t35  ada/1     picks up bolts
    #53  t35  ada/1     achieves order(1)
    #54  t36  ada       sees stock(shelf, bolts, 4)

    At rest at tick 36.
    The warehouse has stock(shelf, bolts, 4).
    ada is at shelf, holding bolts.

    `
}

test "an interrupted errand that's dropped doesn't walk back" with scenarios {
  program = on_the_floor(`
    stock shelf bolts 5
    robot ada at shelf {
      plan fill on goal order(N) { pick bolts; wait 3; put bolts }
      priority 9 plan flee on belief alarm { go exit; wait until not alarm }
    }
    ask ada order(1)
    at 3 tell ada alarm
    at 7 cancel ada order(_)
    at 9 tell ada not alarm
    `)

  expect printed("run -", program) == `
    #1   t1   warehouse has stock(shelf, bolts, 5)
    #2   t1   operator  asks ada to order(1)
    #3   t1   ada       sees stock(shelf, bolts, 5)
    #4   t1   ada/1     takes on order(1)
    #5   t1   ada/1     chooses plan fill (line 5) for order(1)
    #6   t2   ada/1     picks up bolts
    #7   t3   operator  tells ada alarm
    #8   t3   ada       sees stock(shelf, bolts, 4)
    #9   t3   ada       hears alarm from operator
    #10  t3   ada/2     starts its reaction to alarm
    #11  t3   ada/2     chooses plan flee (line 6) for its reaction to alarm
    #12  t4   ada/2     interrupts ada/1
    #13  t4   ada/2     moves to aisle
    #14  t5   ada/2     moves to exit
    #15  t7   operator  asks ada to drop order(_)
    #16  t7   ada/1     drops order(1)
    #17  t9   operator  tells ada not alarm
    #18  t9   ada       hears not alarm from operator
    #19  t9   ada/2     finds that the condition on line 6 holds
    #20  t9   ada/2     finishes its reaction to alarm

    At rest at tick 10.
    The warehouse has stock(shelf, bolts, 4).
    ada is at exit, holding bolts.

    `
}

test "an interrupted intention doesn't take the body back, however urgent its next plan has become" {
  program = `
    path shelf - exit
    stock shelf bolts 1
    robot ada at shelf {
      exclusive plan fill on goal order { achieve label; pick bolts }
      priority 2 exclusive plan hurry on goal label if rush {}
      priority 1 exclusive plan rest on goal rest { go exit; wait until rested }
    }
    ask ada order; at 2 ask ada rest
    at 10 tell ada rush; at 20 tell ada rested
    `

  expect deeds_from(3, program) == `
    3 ada/2 chooses plan rest (line 6) for rest
    3 ada/2 interrupts ada/1
    4 ada/2 moves to exit
    20 ada/2 finds that the condition on line 6 holds
    20 ada/2 achieves rest
    21 ada/1 moves to shelf
    22 ada/1 resumes order
    23 ada/1 chooses plan hurry (line 5) for label
    23 ada/1 achieves label
    24 ada/1 picks up bolts
    24 ada/1 achieves order
    `
}

test "walking past where its next plan is urgent doesn't pull an errand back" with scenarios {
  program = `
    path dock - aisle - exit - yard
    robot ada at dock {
      exclusive plan shift on goal work { achieve tidy }
      priority 5 exclusive plan shut on goal tidy if at(exit) { tell operator shut }
      exclusive plan sweep on goal tidy { tell operator swept }
      priority 1 exclusive plan out on goal errand { go yard }
    }
    ask ada work
    at 3 ask ada errand
    `

  expect printed("run -", program) == `
    #1   t1   operator  asks ada to work
    #2   t1   ada/1     takes on work
    #3   t1   ada/1     chooses plan shift (line 3) for work
    #4   t2   ada/1     takes on the subgoal tidy
    #5   t3   operator  asks ada to errand
    #6   t3   ada/2     takes on errand
    #7   t3   ada/2     chooses plan out (line 6) for errand
    #8   t3   ada/2     interrupts ada/1
    #9   t4   ada/2     moves to aisle
    #10  t5   ada/2     moves to exit
    #11  t6   ada/2     moves to yard
    #12  t6   ada/2     achieves errand
    #13  t7   ada/1     moves to exit
    #14  t8   ada/1     moves to aisle
    #15  t9   ada/1     moves to dock
    #16  t10  ada/1     resumes work
    #17  t11  ada/1     chooses plan sweep (line 5) for tidy
    #18  t12  ada/1     tells operator swept
    #19  t12  ada/1     achieves tidy
    #20  t12  ada/1     achieves work

    At rest at tick 13.
    ada is at dock.

    `
}

test "until it resumes, a goal that has yet to choose has only its parent's priority" {
  // The order walks back from tick 21, and resumes at tick 23 unless the stroll has that turn.
  (tick, deed) = each((22, "24 ada/3 interrupts ada/1"), (23, "25 ada/1 chooses plan hurry"))
  program = """
    path shelf - aisle - exit
    robot ada at shelf \{
      exclusive plan fill on goal order \{ achieve label }
      priority 2 exclusive plan hurry on goal label if rush \{}
      priority 1 exclusive plan rest on goal rest \{ go exit; wait until rested }
      priority 1 plan stroll on goal stroll \{ go exit }
    }
    ask ada order; at 2 ask ada rest
    at 10 tell ada rush; at 20 tell ada rested; at {tick} ask ada stroll
    """

  expect deeds_from(21, program).contains(deed)
}

test "an interrupted intention's subgoals keep running, and its waits let the run rest"
    with scenarios {
  program = on_the_floor(`
    stock shelf bolts 5
    robot ada at shelf {
      exclusive plan fill on goal order(N) { start watch(N); wait 9; pick bolts }
      plan late on goal watch(N) { wait 6; tell operator late(N); go dock }
      priority 9 plan flee on belief alarm { go exit; wait until not alarm }
    }
    ask ada order(1)
    at 4 tell ada alarm
    `)

  expect printed("run -", program) == `
    #1   t1   warehouse has stock(shelf, bolts, 5)
    #2   t1   operator  asks ada to order(1)
    #3   t1   ada       sees stock(shelf, bolts, 5)
    #4   t1   ada/1     takes on order(1)
    #5   t1   ada/1     chooses plan fill (line 5) for order(1)
    #6   t2   ada/2     takes on the subgoal watch(1)
    #7   t3   ada/2     chooses plan late (line 6) for watch(1)
    #8   t4   operator  tells ada alarm
    #9   t4   ada       hears alarm from operator
    #10  t4   ada/3     starts its reaction to alarm
    #11  t4   ada/3     chooses plan flee (line 7) for its reaction to alarm
    #12  t5   ada/3     interrupts ada/1
    #13  t5   ada/3     moves to aisle
    #14  t6   ada/3     moves to exit
    #15  t9   ada/2     has waited 6 ticks
    #16  t10  ada/2     tells operator late(1)

    At rest at tick 11.
    The warehouse has stock(shelf, bolts, 5).
    ada is at exit.
      ada/1 has yet to resume its plan for order(1).
      ada/2 awaits the body for watch(1).
      ada/3 is at line 7 for its reaction to alarm.

    `
}

test "a failure handler waits for the intention to resume" {
  expect around_an_alarm(`
    exclusive plan fill on goal order { start watch; wait 50 } on failure { tell operator sorry }
    plan watch on goal watch { wait 11; fail }
    `)
    == `
      14 ada/2 has waited 11 ticks
      15 ada/2 abandons plan watch for watch: line 5 says to fail
      16 ada/2 gives up watch: no other plan applies
      16 ada/1 abandons plan fill for order: a subgoal failed
      21 ada/1 moves to aisle
      22 ada/1 moves to shelf
      23 ada/1 resumes order
      24 ada/1 tells operator sorry
      25 ada/1 gives up order: no other plan applies
      `
}

test "a started subgoal can't borrow the body until the errand resumes" {
  expect around_an_alarm(`
    exclusive plan fill on goal order { start fetch }
    plan fetch on goal fetch { wait 11; pick bolts }
    `)
    == `
      14 ada/2 has waited 11 ticks
      21 ada/1 moves to aisle
      22 ada/1 moves to shelf
      23 ada/1 resumes order
      24 ada/2 picks up bolts
      24 ada/2 achieves fetch
      24 ada/1 achieves order
      `
}

test "of a lender and a borrower, only the borrower is interrupted, whatever its priority" {
  expect around_an_alarm(`
    exclusive plan fill on goal order { start fetch; wait 14; tell operator soon }
    priority 1 plan fetch on goal fetch { pick bolts; wait 9; put bolts }
    `)
    == `
      16 ada/1 has waited 14 ticks
      17 ada/1 tells operator soon
      21 ada/2 moves to aisle
      22 ada/2 moves to shelf
      23 ada/2 resumes fetch
      24 ada/2 has waited 9 ticks
      25 ada/2 puts down bolts
      25 ada/2 achieves fetch
      25 ada/1 achieves order
      `
}

const reach =
  "exclusive plan reach on goal reach \{ start idle }; plan idle on goal idle \{ wait 11 }"

test "an interrupted errand that's only waiting for what it started is achieved with no walk back" {
  (steps, after) = each(
    ("achieve reach", "16 ada/1 achieves order"),
    ("achieve reach; go aisle", "21 ada/1 moves to aisle\n21 ada/1 achieves order"),
  )

  expect around_an_alarm("plan fill on goal order \{ {steps} }; {reach}")
    == "16 ada/2 has waited 11 ticks\n16 ada/2 achieves idle\n16 ada/1 achieves reach\n{after}"
}

test "such an errand resumes first if its intention would go on from the wrong place" {
  expect around_an_alarm("plan fill on goal order \{ achieve reach; pick bolts }; {reach}") == `
    16 ada/2 has waited 11 ticks
    16 ada/2 achieves idle
    21 ada/1 moves to aisle
    22 ada/1 moves to shelf
    23 ada/1 resumes reach
    23 ada/1 achieves reach
    24 ada/1 picks up bolts
    24 ada/1 achieves order
    `
}

table Chore | steps: Str {
  north     | "go north"
  south     | "go south"
  lift      | "pick bolts; put bolts"
  pause     | "wait 2"
  report    | "check at(_); tell operator fine"
  delegate  | "achieve trip"
}

type Chores = List<Chore> where it.size <= 8

// All that the order does besides getting around, each with the place where it does so. It gives
// up only after its errand has failed and let go of the body, so that may happen anywhere.
fn order_log(chores: [Chore], calls: Calls) -> List<(Text, Text)> {
  program = """
    path north - dock - south; path dock - exit
    stock north bolts 1; stock dock bolts 1; stock south bolts 1
    robot ada at dock \{
      exclusive plan fill on goal order \{ {chores.map(chore => "{chore.steps}").join("; ")} }
      plan trip on goal trip \{ pick bolts; go south; wait 1; go dock; put bolts }
      priority 1 plan one on goal call(1, P) \{ go P; wait 1 }
      priority 2 exclusive plan two on goal call(2, P) \{ achieve call(1, P) }
      priority 3 plan three on goal call(3, P) \{ achieve call(1, P); achieve call(1, exit) }
      priority 4 plan four on goal call(4, P) \{ go P; fail } on failure \{ go exit }
    }
    ask ada order
    """

  var log = List<(Text, Text)>()
  for (entry, here) in placed_entries(program, 2, calls) {
    if entry.event is :acted(:move(_)) | :was_there(_) | :resumed { continue }
    if entry.subject?.intention != 1 { continue }
    is_over = entry.event is :gave_up and entry.subject?.id == 0
    log.push((trace.deed(entry), if is_over { "anywhere" } else { here }))
  }

  log
}

test "however it's interrupted, an order takes the same steps in the same places" (
  chores: Chores,
  calls: Calls,
) {
  expect order_log(chores, calls) == order_log(chores, [])
}

test "an order that fails does so in the same place, though it may give up elsewhere" {
  chores: List<Chore> = [:south, :delegate, :south, :delegate]
  log = order_log(chores, [(7, 1, :dock), (8, 1, :dock)])
  expect log == order_log(chores, [])
  expect log.has(("abandons plan fill for order: a subgoal failed", "south"))
}
