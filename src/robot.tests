import ./stories { story }

test "a robot pursues a goal through its subgoals" {
  expect story(`
    path dock - aisle - shelf
    stock shelf bolts 1
    robot ada at dock {
      plan deliver on goal deliver(Item) { achieve find(Item); go aisle; go aisle; put Item }
      plan look on goal find(Item) { go shelf; check stock(shelf, Item, N) and N > 0; pick Item }
    }
    ask ada deliver(bolts)
    `)
    == `
      1 ada/1 takes on deliver(bolts)
      1 ada/1 chooses plan deliver (line 4) for deliver(bolts)
      2 ada/1 takes on the subgoal find(bolts)
      3 ada/1 chooses plan look (line 5) for find(bolts)
      4 ada/1 moves to aisle
      5 ada/1 moves to shelf
      6 ada sees stock(shelf, bolts, 1)
      6 ada/1 finds that the condition on line 5 holds
      7 ada/1 picks up bolts
      7 ada/1 achieves find(bolts)
      8 ada sees stock(shelf, bolts, 0)
      8 ada/1 moves to aisle
      9 ada/1 is already at aisle
      10 ada/1 puts down bolts
      10 ada/1 achieves deliver(bolts)
      11 ada sees stock(aisle, bolts, 1)
      `
}

test "a goal falls back on its other plans, and then fails its parent's" {
  expect story(`
    path dock - shelf
    block shelf
    robot ada at dock {
      plan top on goal work { achieve find(bolts) }
      plan here on goal find(Item) { pick Item }
      plan there on goal find(Item) { go shelf }
      plan silly on goal find(Item) { go Item }
      plan never on goal find(Item) if holding(Item) {}
    }
    ask ada work
    `)
    == `
      1 ada sees blocked(shelf)
      1 ada/1 takes on work
      1 ada/1 chooses plan top (line 4) for work
      2 ada/1 takes on the subgoal find(bolts)
      3 ada/1 chooses plan here (line 5) for find(bolts)
      4 ada/1 can't pick up bolts: there are none here
      4 ada/1 abandons plan here for find(bolts): its action failed
      5 ada/1 chooses plan there (line 6) for find(bolts)
      6 ada/1 abandons plan there for find(bolts): it knows of no way to shelf
      7 ada/1 chooses plan silly (line 7) for find(bolts)
      8 ada/1 abandons plan silly for find(bolts): bolts isn't a place
      9 ada/1 gives up find(bolts): no other plan applies
      9 ada/1 abandons plan top for work: a subgoal failed
      10 ada/1 gives up work: no other plan applies
      `
}

test "an intention that never ends leaves turns for the others" {
  expect story(
    `
      path dock
      robot ada at dock {
        plan spin on goal spin { achieve spin }
        plan glance on goal glance { check at(dock) }
      }
      ask ada spin
      at 2 ask ada glance
      `,
    max_ticks: 5,
  ) == `
    1 ada/1 takes on spin
    1 ada/1 chooses plan spin (line 3) for spin
    2 ada/2 takes on glance
    2 ada/1 takes on the subgoal spin
    3 ada/2 chooses plan glance (line 4) for glance
    4 ada/1 chooses plan spin (line 3) for spin
    5 ada/2 finds that the condition on line 4 holds
    5 ada/2 achieves glance
    `
}
