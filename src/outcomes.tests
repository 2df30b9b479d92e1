import server/scenarios
import ./main { printed }
import ./stories { simulated, story, story_from }

// By tick 10, `job` is waiting for `middle`, which is waiting for `deep`, and both have started a
// `side`. `other` has nothing to do with them.
const family = `
  path dock
  robot ada at dock {
    plan job on goal job { start side(1); achieve middle } on failure { tell operator sorry }
    plan middle on goal middle { start side(2); achieve deep }
    plan deep on goal deep { wait until go_on(deep) }
    plan side on goal side(N) { wait until go_on(N); check not broken }
    plan other on goal other { wait until go_on(other) }
  }
  ask ada job; ask ada other
  `

// What the robot does from tick 20 on, given these lines of script.
fn ending(script: Str) -> Text { story_from(20, "{family}\n{script}", _ => true) }

test "dropping a goal drops its subgoals in every intention, and runs no handler" {
  expect ending("at 20 cancel ada job\nat 21 tell all go_on(1)\nat 21 tell all go_on(other)") == `
    20 ada/1 drops job
    20 ada/3 drops the subgoal side(1) too
    20 ada/1 drops the subgoal middle too
    20 ada/4 drops the subgoal side(2) too
    20 ada/1 drops the subgoal deep too
    21 ada hears go_on(1) from operator
    21 ada hears go_on(other) from operator
    21 ada/2 finds that the condition on line 7 holds
    21 ada/2 achieves other
    `
}

test "dropping a subgoal fails the plan that was waiting for it" {
  expect ending("at 20 cancel ada middle") == `
    20 ada/1 drops middle
    20 ada/4 drops the subgoal side(2) too
    20 ada/1 drops the subgoal deep too
    20 ada/1 abandons plan job for job: a subgoal was dropped
    20 ada/3 drops the subgoal side(1) too
    20 ada/1 tells operator sorry
    21 ada/1 gives up job: no other plan applies
    `
}

test "a plan isn't complete until what it started is achieved or dropped" {
  expect ending("at 20 tell ada go_on(deep)\nat 22 tell ada go_on(2)\nat 25 cancel ada side(_)")
    == `
      20 ada hears go_on(deep) from operator
      20 ada/1 finds that the condition on line 5 holds
      20 ada/1 achieves deep
      22 ada hears go_on(2) from operator
      22 ada/4 finds that the condition on line 6 holds
      23 ada/4 finds that the condition on line 6 holds
      23 ada/4 achieves side(2)
      23 ada/1 achieves middle
      25 ada/3 drops side(1)
      25 ada/1 achieves job
      `
}

test "a started subgoal that fails takes the whole plan with it" {
  expect ending("tell ada broken\nat 20 tell ada go_on(1)") == `
    20 ada hears go_on(1) from operator
    20 ada/3 finds that the condition on line 6 holds
    21 ada/3 abandons plan side for side(1): the check on line 6 failed
    22 ada/3 gives up side(1): no other plan applies
    22 ada/1 abandons plan job for job: a subgoal failed
    22 ada/1 drops the subgoal middle too
    22 ada/4 drops the subgoal side(2) too
    22 ada/1 drops the subgoal deep too
    23 ada/1 tells operator sorry
    24 ada/1 gives up job: no other plan applies
    `
}

test "a plan can drop a goal above its own, and then takes no more steps" {
  program = `
    path dock
    robot ada at dock {
      plan outer on goal outer { achieve inner; tell operator late }
      plan inner on goal inner { drop outer; tell operator late }
    }
    ask ada outer
    `

  expect story(program).ends_with("4 ada/1 drops outer\n4 ada/1 drops the subgoal inner too")
  expect simulated(program).robots[0].unfinished().is_empty()
}

test "a drop or a cancel takes every goal that matches, however deep, and no other" {
  order = each("ask ada tidy", "cancel ada side(_)")
  told = story("""
    path dock
    robot ada at dock \{
      plan job on goal job \{ start side(2); achieve side(3) }
      plan side on goal side(_) \{ achieve idle }
      plan idle on goal idle \{ wait until never }
      plan tidy on goal tidy \{ drop side(_) }
    }
    ask ada side(1); ask ada job; ask ada idle; ask ada side(1)
    at 30 {order}
    """)

  expect told.lines().filter_map(line => line.cut_text(" drops ").1) == [
    "side(1)",
    "the subgoal idle too",
    "side(1)",
    "the subgoal idle too",
    "side(2)",
    "the subgoal idle too",
    "side(3)",
    "the subgoal idle too",
  ]
}

test "a reaction isn't dropped with a goal of the same name" {
  expect story(`
    path dock
    robot ada at dock {
      plan obey on goal alarm { wait 5 }
      plan notice on belief alarm { wait 5 }
    }
    ask ada alarm; tell ada alarm
    at 4 cancel ada alarm
    `)
    .ends_with(
      "4 ada/1 drops alarm\n7 ada/2 has waited 5 ticks\n7 ada/2 finishes its reaction to alarm"
    )
}

test "a started subgoal that gives up drops the one that's awaited, before the handler runs"
    with scenarios {
  program = `
    path dock
    robot ada at dock {
      plan fill on goal order(N) { start watch; achieve pack } on failure { tell operator sorry(N) }
      plan watch on goal watch { wait until label within 3 }
      plan pack on goal pack { wait until boxed }
    }
    ask ada order(1)
    `

  expect printed("run -", program) == `
    #1   t1   operator  asks ada to order(1)
    #2   t1   ada/1     takes on order(1)
    #3   t1   ada/1     chooses plan fill (line 3) for order(1)
    #4   t2   ada/2     takes on the subgoal watch
    #5   t3   ada/1     takes on the subgoal pack
    #6   t4   ada/2     chooses plan watch (line 4) for watch
    #7   t5   ada/1     chooses plan pack (line 5) for pack
    #8   t7   ada/2     abandons plan watch for watch: the wait on line 4 ran out
    #9   t8   ada/2     gives up watch: no other plan applies
    #10  t8   ada/1     abandons plan fill for order(1): a subgoal failed
    #11  t8   ada/1     drops the subgoal pack too
    #12  t9   ada/1     tells operator sorry(1)
    #13  t10  ada/1     gives up order(1): no other plan applies

    At rest at tick 11.
    ada is at dock.

    `
}
