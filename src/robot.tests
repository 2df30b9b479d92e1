import ./stories { simulated, story }

test "a robot pursues a goal through its subgoals" {
  expect story(`
    path dock - aisle - shelf
    stock shelf bolts 1
    robot ada at dock {
      plan deliver on goal deliver(Item) { achieve find(Item); go aisle; go aisle; put Item }
      plan look on goal find(Item) { go shelf; check stock(shelf, Item, N) and N > 0; pick Item }
    }
    ask ada deliver(bolts)
    `)
    == `
      1 ada/1 takes on deliver(bolts)
      1 ada/1 chooses plan deliver (line 4) for deliver(bolts)
      2 ada/1 takes on the subgoal find(bolts)
      3 ada/1 chooses plan look (line 5) for find(bolts)
      4 ada/1 moves to aisle
      5 ada/1 moves to shelf
      6 ada sees stock(shelf, bolts, 1)
      6 ada/1 finds that the condition on line 5 holds
      7 ada/1 picks up bolts
      7 ada/1 achieves find(bolts)
      8 ada sees stock(shelf, bolts, 0)
      8 ada/1 moves to aisle
      9 ada/1 is already at aisle
      10 ada/1 puts down bolts
      10 ada/1 achieves deliver(bolts)
      11 ada sees stock(aisle, bolts, 1)
      `
}

test "a goal falls back on its other plans, and then fails its parent's" {
  expect story(`
    path dock - shelf
    block shelf
    robot ada at dock {
      plan top on goal work { achieve find(bolts) }
      plan here on goal find(Item) { pick Item }
      plan there on goal find(Item) { go shelf }
      plan silly on goal find(Item) { go Item }
      plan never on goal find(Item) if holding(Item) {}
    }
    ask ada work
    `)
    == `
      1 ada sees blocked(shelf)
      1 ada/1 takes on work
      1 ada/1 chooses plan top (line 4) for work
      2 ada/1 takes on the subgoal find(bolts)
      3 ada/1 chooses plan here (line 5) for find(bolts)
      4 ada/1 can't pick up bolts: there are none here
      4 ada/1 abandons plan here for find(bolts): its action failed
      5 ada sees stock(dock, bolts, 0)
      5 ada/1 chooses plan there (line 6) for find(bolts)
      6 ada/1 abandons plan there for find(bolts): it knows of no way to shelf
      7 ada/1 chooses plan silly (line 7) for find(bolts)
      8 ada/1 abandons plan silly for find(bolts): bolts isn't a place
      9 ada/1 gives up find(bolts): no other plan applies
      9 ada/1 abandons plan top for work: a subgoal failed
      10 ada/1 gives up work: no other plan applies
      `
}

test "an intention that never ends leaves turns for the others" {
  expect story(
    `
      path dock
      robot ada at dock {
        plan spin on goal spin { achieve spin }
        plan glance on goal glance { check at(dock) }
      }
      ask ada spin
      at 2 ask ada glance
      `,
    max_ticks: 5,
  ) == `
    1 ada/1 takes on spin
    1 ada/1 chooses plan spin (line 3) for spin
    2 ada/2 takes on glance
    2 ada/1 takes on the subgoal spin
    3 ada/2 chooses plan glance (line 4) for glance
    4 ada/1 chooses plan spin (line 3) for spin
    5 ada/2 finds that the condition on line 4 holds
    5 ada/2 achieves glance
    `
}

test "a failure handler runs before the next plan, with the variables that the plan began with" {
  expect story(`
    path dock - shelf
    robot ada at dock {
      plan first on goal fetch(Item) { check at(Start); go shelf; pick Item } on failure {
        check at(Now)
        put Now
        go dock
      }
      plan second on goal fetch(_) { fail }
      on failure { go dock }
    }
    ask ada fetch(bolts)
    `)
    == `
      1 ada/1 takes on fetch(bolts)
      1 ada/1 chooses plan first (line 3) for fetch(bolts)
      2 ada/1 finds that the condition on line 3 holds
      3 ada/1 moves to shelf
      4 ada/1 can't pick up bolts: there are none here
      4 ada/1 abandons plan first for fetch(bolts): its action failed
      5 ada sees stock(shelf, bolts, 0)
      5 ada/1 finds that the condition on line 4 holds
      6 ada/1 can't put down shelf: it isn't holding any
      6 ada/1 abandons the failure handler of plan first: its action failed
      7 ada/1 chooses plan second (line 8) for fetch(bolts)
      8 ada/1 abandons plan second for fetch(bolts): line 8 says to fail
      9 ada/1 moves to dock
      10 ada/1 gives up fetch(bolts): no other plan applies
      `
}

test "a wait takes no turns, and ends with its condition or its time" {
  expect story(`
    path dock
    robot ada at dock {
      plan watch on goal watch(Item) { wait until stock(dock, Item, _) within 9; wait 20 }
    }
    ask ada watch(bolts); ask ada watch(nuts)
    at 6 stock dock bolts 1
    `)
    == `
      1 ada/1 takes on watch(bolts)
      1 ada/2 takes on watch(nuts)
      1 ada/1 chooses plan watch (line 3) for watch(bolts)
      2 ada/2 chooses plan watch (line 3) for watch(nuts)
      6 ada sees stock(dock, bolts, 1)
      6 ada/1 finds that the condition on line 3 holds
      11 ada/2 abandons plan watch for watch(nuts): the wait on line 3 ran out
      12 ada/2 gives up watch(nuts): no other plan applies
      26 ada/1 has waited 20 ticks
      26 ada/1 achieves watch(bolts)
      `
}

test "a run comes to rest when all that's left is a wait that nothing will end" {
  run = simulated(`path dock; robot ada at dock { plan p on goal g { wait until x } }; ask ada g`)
  expect run.is_at_rest and run.journal.tick == 2 and run.robots[0].unfinished().size == 1
}

fn moves(program: Str) -> Text {
  story(program).lines().filter(line => line.contains("moves")).join("\n")
}

test "two errands take turns with the body, in the order that they waited" {
  expect moves(`
    path west - lane - dock - road - east
    robot ada at dock { plan visit on goal visit(Place) { go Place; go dock } }
    ask ada visit(west); ask ada visit(road); ask ada visit(lane)
    `)
    == `
      4 ada/1 moves to lane
      5 ada/1 moves to west
      6 ada/1 moves to lane
      7 ada/1 moves to dock
      8 ada/2 moves to road
      9 ada/2 moves to dock
      10 ada/3 moves to lane
      11 ada/3 moves to dock
      `
}

test "an exclusive plan keeps the body between its subgoals, and lets other intentions think" {
  told = story(`
    path west - dock - east
    robot ada at dock {
      exclusive plan tour on goal tour(Place) if at(dock) { achieve reach(Place); achieve reach(dock) }
      plan walk on goal reach(Place) { go Place }
      plan chat on goal chat { tell operator hello }
    }
    ask ada tour(west); ask ada tour(east)
    at 3 ask ada chat
    `)

  expect told.lines().filter(line => not line.contains("reach") and not line.contains("takes on"))
    == [
      "1 ada/1 chooses plan tour (line 3) for tour(west)",
      "4 ada/3 chooses plan chat (line 5) for chat",
      "5 ada/1 moves to west",
      "6 ada/3 tells operator hello",
      "6 ada/3 achieves chat",
      "9 ada/1 moves to dock",
      "9 ada/1 achieves tour(west)",
      "10 ada/2 chooses plan tour (line 3) for tour(east)",
      "13 ada/2 moves to east",
      "16 ada/2 moves to dock",
      "16 ada/2 achieves tour(east)",
    ]
}

test "a failure handler keeps the body, and dropping a goal frees it" {
  expect moves(`
    path west - dock - east
    robot ada at dock {
      plan stubborn on goal first { go west; fail } on failure { wait 3; go dock; wait 50 }
      plan patient on goal second { go east }
    }
    ask ada first; ask ada second
    at 20 cancel ada first
    `)
    == "3 ada/1 moves to west\n8 ada/1 moves to dock\n20 ada/2 moves to east"
}

// `hog` has the body from tick 2 to tick 42. Returns what the robot does for `g` from tick 10 on.
fn beside_a_hog(plans_for_g: Str) -> List<Text> {
  story("""
    path dock - shelf
    robot ada at dock \{ plan hog on goal hog \{ go shelf; wait 40 }; {plans_for_g} }
    ask ada hog; tell ada note
    at 10 ask ada g
    at 15 tell ada signal
    """)
    .lines()
    .filter(line => line.contains(" ada/2 "))
    .map(line => "{line}")
}

test "only a physical step waits for the body" {
  (step, tick) = each(
    ("wait until signal", 15),
    ("wait until never within 3", 13),
    ("wait 2", 12),
    ("drop g", 11),
    ("forget note", 11),
    ("check note", 11),
    ("tell all note", 11),
    ("achieve g", 11),
    ("fail", 11),
    ("go dock", 43),
    ("pick bolts", 43),
    ("put bolts", 43),
  )

  expect beside_a_hog("plan p on goal g \{ {step} }")[2].starts_with("{tick} ")
}

test "a goal waits for the body to choose only while it has an exclusive plan left" {
  plain = "plan plain on goal g \{}"
  expect beside_a_hog("{plain}; exclusive plan spare on goal g \{}")[1].starts_with("43 ")
  expect beside_a_hog("{plain}; exclusive plan unfit on goal g from sight \{}")[1]
    .starts_with("10 ")

  // The exclusive plan fails, and `hog` gets the body before the goal chooses again.
  told = story(`
    path dock - shelf
    robot ada at dock {
      exclusive plan first on goal g { fail }
      plan second on goal g {}
      plan hog on goal hog { go shelf; wait 40 }
    }
    ask ada g; ask ada hog
    `)

  expect told.contains("4 ada/2 moves to shelf\n5 ada/1 chooses plan second")
}

test "intentions that come back from a wait, or get the body, go ahead of those that kept running" {
  told = story(
    `
      path dock - shelf
      robot ada at dock {
        plan hog on goal hog { go shelf; wait until signal }
        plan walk on goal walk { go dock }
        plan listen on goal listen { wait until signal }
        plan spin on goal spin { achieve spin }
      }
      ask ada hog; ask ada walk; ask ada listen; ask ada spin; ask ada spin
      at 20 tell ada signal
      `,
    max_ticks: 22,
  )

  expect told.lines().filter(line => line.contains("achieves"))
    == ["20 ada/3 achieves listen", "21 ada/1 achieves hog", "22 ada/2 achieves walk"]
}
