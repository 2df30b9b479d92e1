// Tests what robots can send each other, and the order in which they read it.
import server/scenarios
import ./main { printed }
import ./stories { simulated, story }

test "robots ask and answer, and a plan can depend on who said what" {
  expect story(`
    path dock - shelf
    stock shelf bolts 2
    robot ada at dock {
      plan inquire on goal inquire {
        ask all count(bolts)
        wait until stock(_, bolts, N) from bob
        tell operator total(N + 1)
        forget stock(_, bolts, _)
        check stock(_, _, _)
      }
    }
    robot bob at shelf {
      plan boss on goal count(_) from operator {}
      plan answer on goal count(Item) from Who if stock(Shelf, Item, N) from sight {
        tell Who stock(Shelf, Item, N)
      }
    }
    ask ada inquire
    `)
    == `
      1 ada/1 takes on inquire
      1 bob sees stock(shelf, bolts, 2)
      1 ada/1 chooses plan inquire (line 4) for inquire
      2 ada/1 asks all to count(bolts)
      3 bob/1 takes on count(bolts)
      3 bob/1 chooses plan answer (line 14) for count(bolts)
      4 bob/1 tells ada stock(shelf, bolts, 2)
      4 bob/1 achieves count(bolts)
      5 ada hears stock(shelf, bolts, 2) from bob
      5 ada/1 finds that the condition on line 6 holds
      6 ada/1 tells operator total(3)
      7 ada/1 forgets stock(_, bolts, _)
      8 ada/1 abandons plan inquire for inquire: the check on line 9 failed
      9 ada/1 gives up inquire: no other plan applies
      `
}

test "a robot can't report what it doesn't believe, or write to nobody" {
  (step, reason) = each(
    ("tell all stock(dock, bolts, 1)", "it doesn't believe stock(dock, bolts, 1)"),
    ("tell all blocked(dock)", "it doesn't believe blocked(dock)"),
    ("tell all not blocked(loft)", "it doesn't believe not blocked(loft)"),
    ("tell Who hello", "cy isn't a robot"),
  )

  expect story("""
    path dock; path loft
    robot ada at dock \{ plan p on goal g(Who) \{ {step} } }
    ask ada g(cy)
    """)
    .contains("2 ada/1 abandons plan p for g(cy): {reason}\n")
}

test "a robot can leave itself a note, and take it back" {
  expect story(`
    path dock
    robot ada at dock { plan p on goal g { tell Me busy; check busy from Me; tell Me not busy } }
    ask ada g
    `)
    .ends_with("4 ada/1 achieves g\n5 ada hears not busy from ada")
}

test "a robot reads the robots' other mail, then their cancels, and then the operator's"
    with scenarios {
  program = `
    path dock
    robot boss at dock { plan stop on goal stop { cancel ada job(_) } }
    robot bob at dock { plan hand on goal hand { ask ada job(1) } }
    robot ada at dock { plan work on goal job(N) { wait 2 } }
    ask boss stop
    ask bob hand
    at 3 ask ada job(2)
    `

  expect printed("run -", program) == `
    #1   t1   operator  asks boss to stop
    #2   t1   operator  asks bob to hand
    #3   t1   boss/1    takes on stop
    #4   t1   bob/1     takes on hand
    #5   t1   boss/1    chooses plan stop (line 2) for stop
    #6   t1   bob/1     chooses plan hand (line 3) for hand
    #7   t2   boss/1    asks ada to drop job(_)
    #8   t2   boss/1    achieves stop
    #9   t2   bob/1     asks ada to job(1)
    #10  t2   bob/1     achieves hand
    #11  t3   operator  asks ada to job(2)
    #12  t3   ada/1     takes on job(1)
    #13  t3   ada/1     drops job(1)
    #14  t3   ada/2     takes on job(2)
    #15  t3   ada/2     chooses plan work (line 4) for job(2)
    #16  t5   ada/2     has waited 2 ticks
    #17  t5   ada/2     achieves job(2)

    At rest at tick 6.
    boss is at dock.
    bob is at dock.
    ada is at dock.

    `
}

test "a boss that's declared first can cancel a patrol as it renews itself" with scenarios {
  program = `
    path dock - aisle
    robot boss at dock { plan stop on goal stop { cancel ada patrol } }
    robot ada at dock { plan round on goal patrol { go aisle; go dock; ask Me patrol } }
    ask ada patrol
    at 3 ask boss stop
    `

  expect printed("run - --ticks 40", program) == `
    #1   t1   operator  asks ada to patrol
    #2   t1   ada/1     takes on patrol
    #3   t1   ada/1     chooses plan round (line 3) for patrol
    #4   t2   ada/1     moves to aisle
    #5   t3   operator  asks boss to stop
    #6   t3   boss/1    takes on stop
    #7   t3   boss/1    chooses plan stop (line 2) for stop
    #8   t3   ada/1     moves to dock
    #9   t4   boss/1    asks ada to drop patrol
    #10  t4   boss/1    achieves stop
    #11  t4   ada/1     asks ada to patrol
    #12  t4   ada/1     achieves patrol
    #13  t5   ada/2     takes on patrol
    #14  t5   ada/2     drops patrol

    At rest at tick 5.
    boss is at dock.
    ada is at dock.

    `
}

type Few = Int where 0 <= it <= 2
type Start = Int where 1 <= it <= 8

// Declares the robots in the order of their ranks.
fn declared(robots: [Str; 3], ranks: [Few; 3]) -> Text {
  [0, 1, 2].sorted_by(number => ranks[number]).map(number => robots[number]).join("\n")
}

test "a cancel catches what's asked no later than it, in whatever order robots are declared" (
  ranks: [Few; 3],
  stop_at: Start,
  hand_at: Start,
) {
  robots = [
    `robot boss at dock { plan stop on goal stop { cancel all job } }`,
    `robot bob at dock { plan hand on goal hand { ask cy job } }`,
    `robot cy at dock { plan work on goal job { wait 20 } }`,
  ]

  told = story("""
    path dock
    {declared(robots, ranks)}
    at {stop_at} ask boss stop; at {hand_at} ask bob hand
    """)

  expect told.contains(if hand_at <= stop_at { "cy/1 drops job" } else { "cy/1 achieves job" })
}

test "a cancel stops every patrol that renews itself, at any tick and in any order" (
  ranks: [Few; 3],
  stop_at: Start,
) {
  robots = [
    `robot boss at dock { plan stop on goal stop { cancel all patrol } }`,
    `robot ada at dock { plan round on goal patrol { go aisle; go dock; ask Me patrol } }`,
    `robot cy at dock { plan pace on goal patrol { ask Me patrol } }`,
  ]

  script = "ask ada patrol; ask cy patrol; at {stop_at} ask boss stop"
  expect simulated("path dock - aisle\n{declared(robots, ranks)}\n{script}").is_at_rest
}
