// Tests what a robot makes of what it sees and hears: reactions, old news and passing news on.
import server/scenarios
import ./alarms { Audience, Ears, Notices, Relayers, Zone, alarm_program }
import ./facts
import ./main { printed }
import ./stories { simulated, story }

test "every plan that applies reacts to a change, once" {
  expect story(`
    path dock
    robot ada at dock {
      plan spread on belief stock(Shelf, Item, N) from sight { tell all stock(Shelf, Item, N) }
      plan worry on belief stock(_, _, N) if N = 0 {}
    }
    robot bob at dock { plan echo on belief stock(_, _, _) from ada {} }
    at 1 stock dock bolts 0
    `)
    == `
      1 ada sees stock(dock, bolts, 0)
      1 ada/1 starts its reaction to stock(dock, bolts, 0)
      1 ada/2 starts its reaction to stock(dock, bolts, 0)
      1 bob sees stock(dock, bolts, 0)
      1 ada/1 chooses plan spread (line 3) for its reaction to stock(dock, bolts, 0)
      2 ada/2 chooses plan worry (line 4) for its reaction to stock(dock, bolts, 0)
      2 ada/2 finishes its reaction to stock(dock, bolts, 0)
      3 ada/1 tells all stock(dock, bolts, 0)
      3 ada/1 finishes its reaction to stock(dock, bolts, 0)
      `
}

test "a belief is lost by being replaced, denied or forgotten" {
  told = story(`
    path dock - shelf
    robot ada at dock {
      plan left on lost at(_) from sight {}
      plan calm on lost alarm(_) from operator { forget alarm(_) }
      plan blank on lost alarm(_) from Me {}
      plan walk on goal walk { go shelf }
    }
    tell ada alarm(1); tell ada alarm(2); ask ada walk
    at 9 tell ada not alarm(1)
    `)

  expect told.lines().filter(line => line.contains("starts")) == [
    "3 ada/2 starts its reaction to losing at(dock)",
    "9 ada/3 starts its reaction to losing alarm(1)",
    "10 ada/4 starts its reaction to losing alarm(2)",
  ]
}

test "a robot can report a bare shelf that it has just tried" with scenarios {
  program = `
    path dock - shelf
    stock shelf nuts 1
    robot ada at dock {
      plan fetch on goal fetch(S, I) { go S; pick I } on failure { tell bob stock(S, I, 0) }
    }
    robot bob at dock
    robot cy at shelf
    tell bob stock(shelf, bolts, 3)
    ask ada fetch(shelf, bolts)
    `

  expect printed("run -", program) == `
    #1   t1   warehouse has stock(shelf, nuts, 1)
    #2   t1   operator  tells bob stock(shelf, bolts, 3)
    #3   t1   operator  asks ada to fetch(shelf, bolts)
    #4   t1   ada/1     takes on fetch(shelf, bolts)
    #5   t1   bob       hears stock(shelf, bolts, 3) from operator
    #6   t1   cy        sees stock(shelf, nuts, 1)
    #7   t1   ada/1     chooses plan fetch (line 4) for fetch(shelf, bolts)
    #8   t2   ada/1     moves to shelf
    #9   t3   ada       sees stock(shelf, nuts, 1)
    #10  t3   ada/1     can't pick up bolts: there are none here
    #11  t3   ada/1     abandons plan fetch for fetch(shelf, bolts): its action failed
    #12  t4   ada       sees stock(shelf, bolts, 0)
    #13  t4   ada/1     tells bob stock(shelf, bolts, 0)
    #14  t5   bob       hears stock(shelf, bolts, 0) from ada
    #15  t5   ada/1     gives up fetch(shelf, bolts): no other plan applies

    At rest at tick 6.
    The warehouse has stock(shelf, nuts, 1).
    ada is at shelf.
    bob is at dock.
    cy is at shelf.

    `
}

test "a robot can report finding none of whatever it reached for, until it forgets" {
  item = each("bolts", "3", "-3")
  told = story("""
    path dock
    robot ada at dock \{
      plan fetch on goal fetch(I) \{ pick I } on failure \{
        tell operator stock(dock, I, 0); forget stock(_, _, _); tell operator stock(dock, I, 0)
      }
    }
    ask ada fetch({item})
    """)

  bare = "stock(dock, {item}, 0)"
  expect told.contains("3 ada sees {bare}\n3 ada/1 tells operator {bare}\n")
  expect told.contains(
    "5 ada/1 abandons the failure handler of plan fetch: it doesn't believe {bare}"
  )
}

test "passing news on doesn't make it newer than a sighting" {
  expect story(`
    path dock - shelf
    robot ada at shelf { plan leave on goal leave { go dock } }
    robot bob at dock { plan late on goal gossip { wait 4; tell ada stock(shelf, bolts, 3) } }
    tell bob stock(shelf, bolts, 3)
    ask bob gossip; ask ada leave
    `)
    .contains("7 ada ignores old news from bob: stock(shelf, bolts, 3)")
}

test "having seen a clear way refutes older news, even after a blockage there is forgotten" {
  told = story(`
    path dock - aisle - shelf
    robot ada at aisle {
      plan retry on goal g { go dock; wait until blocked(shelf); forget blocked(shelf); wait 9; go shelf }
    }
    robot bob at dock { plan late on goal g { wait 9; tell ada blocked(shelf) } }
    tell bob blocked(shelf); ask all g
    at 5 tell ada blocked(shelf)
    `)

  expect told.contains("12 ada ignores old news from bob: blocked(shelf)")
  expect told.contains("ada/1 moves to shelf")
}

test "robots that repeat all that they hear settle on the sighting" {
  run = simulated(`
    path dock; path shelf
    role gossip { plan repeat on belief stock(Shelf, Item, N) { tell all stock(Shelf, Item, N) } }
    robot ada at dock is gossip
    robot bob at dock is gossip
    robot cy at shelf is gossip
    stock shelf bolts 1
    tell ada stock(shelf, bolts, 9)
    `)

  expect run.is_at_rest
  expect run.robots.all(robot => robot.beliefs.holds(facts.stock("shelf", "bolts", 1)))
}

type Few = Int where 0 <= it <= 2

// Each of `reports` is a tick after the first, who is told, and a count.
test "gossip dies down, whatever the operator tells whom" (reports: List<(Few, Audience, Few)>) {
  var program = `
    path dock; path shelf
    role gossip { plan repeat on belief stock(Shelf, Item, N) { tell all stock(Shelf, Item, N) } }
    robot ada at dock is gossip; robot bob at dock is gossip; robot cy at dock is gossip
    `
    + "\n"
  for (delay, listener, count) in reports {
    program.add("at {1 + delay} tell {listener.word} stock(shelf, bolts, {count})\n")
  }

  expect simulated(program, max_ticks: 1000).is_at_rest
}

test "of two things that the operator says in one tick, the later wins, even at second hand" {
  run = simulated(`
    path dock; path shelf
    role gossip { plan repeat on belief stock(Shelf, Item, N) { tell all stock(Shelf, Item, N) } }
    robot ada at dock is gossip
    robot bob at dock is gossip
    tell ada stock(shelf, bolts, 9)
    tell bob stock(shelf, bolts, 1)
    `)

  expect run.is_at_rest
  expect run.robots.all(robot => robot.beliefs.holds(facts.stock("shelf", "bolts", 1)))
}

test "an all clear sticks among robots that repeat both it and the alarm" with scenarios {
  program = `
    path dock
    role safe {
      plan spread on belief alarm { tell all alarm }
      plan calm on lost alarm { tell all not alarm }
    }
    robot ada at dock is safe
    robot bob at dock is safe
    tell ada alarm
    at 4 tell all not alarm
    `

  expect printed("run -", program) == `
    #1   t1   operator  tells ada alarm
    #2   t1   ada       hears alarm from operator
    #3   t1   ada/1     starts its reaction to alarm
    #4   t1   ada/1     chooses plan spread (line 3) for its reaction to alarm
    #5   t2   ada/1     tells all alarm
    #6   t2   ada/1     finishes its reaction to alarm
    #7   t3   bob       hears alarm from ada
    #8   t3   bob/1     starts its reaction to alarm
    #9   t3   bob/1     chooses plan spread (line 3) for its reaction to alarm
    #10  t4   operator  tells all not alarm
    #11  t4   ada       hears not alarm from operator
    #12  t4   ada/2     starts its reaction to losing alarm
    #13  t4   bob       hears not alarm from operator
    #14  t4   bob/2     starts its reaction to losing alarm
    #15  t4   ada/2     chooses plan calm (line 4) for its reaction to losing alarm
    #16  t4   bob/1     abandons plan spread for its reaction to alarm: it doesn't believe alarm
    #17  t5   ada/2     tells all not alarm
    #18  t5   ada/2     finishes its reaction to losing alarm
    #19  t5   bob/2     chooses plan calm (line 4) for its reaction to losing alarm
    #20  t6   bob/1     gives up its reaction to alarm: no other plan applies
    #21  t7   bob/2     tells all not alarm
    #22  t7   bob/2     finishes its reaction to losing alarm

    At rest at tick 8.
    ada is at dock.
    bob is at dock.

    `
}

test "an alarm that a subgoal passes on late is old news" with scenarios {
  program = `
    path dock
    robot ada at dock
    robot bob at dock {
      plan spread on belief alarm { achieve warn }
      plan warn on goal warn { wait 2; tell all alarm }
    }
    tell all alarm
    at 3 tell ada not alarm
    `

  expect printed("run -", program) == `
    #1   t1   operator  tells all alarm
    #2   t1   ada       hears alarm from operator
    #3   t1   bob       hears alarm from operator
    #4   t1   bob/1     starts its reaction to alarm
    #5   t1   bob/1     chooses plan spread (line 4) for its reaction to alarm
    #6   t2   bob/1     takes on the subgoal warn
    #7   t3   operator  tells ada not alarm
    #8   t3   ada       hears not alarm from operator
    #9   t3   bob/1     chooses plan warn (line 5) for warn
    #10  t5   bob/1     has waited 2 ticks
    #11  t6   bob/1     tells all alarm
    #12  t6   bob/1     achieves warn
    #13  t6   bob/1     finishes its reaction to alarm
    #14  t7   ada       ignores old news from bob: alarm

    At rest at tick 7.
    ada is at dock.
    bob is at dock.

    `
}

test "a guard can raise the alarm again, and so can a robot that has forgotten it" with scenarios {
  program = `
    path dock
    robot ada at dock
    robot bob at dock { plan raise on goal raise { tell ada alarm } }
    robot cy at dock { plan again on belief alarm from operator { forget alarm; wait 6; tell ada alarm } }
    tell all alarm
    at 2 tell ada not alarm
    at 2 ask bob raise
    at 6 tell ada not alarm
    `

  expect printed("run -", program) == `
    #1   t1   operator  tells all alarm
    #2   t1   ada       hears alarm from operator
    #3   t1   bob       hears alarm from operator
    #4   t1   cy        hears alarm from operator
    #5   t1   cy/1      starts its reaction to alarm
    #6   t1   cy/1      chooses plan again (line 4) for its reaction to alarm
    #7   t2   operator  tells ada not alarm
    #8   t2   operator  asks bob to raise
    #9   t2   ada       hears not alarm from operator
    #10  t2   bob/1     takes on raise
    #11  t2   bob/1     chooses plan raise (line 3) for raise
    #12  t2   cy/1      forgets alarm
    #13  t3   bob/1     tells ada alarm
    #14  t3   bob/1     achieves raise
    #15  t4   ada       hears alarm from bob
    #16  t6   operator  tells ada not alarm
    #17  t6   ada       hears not alarm from operator
    #18  t8   cy/1      has waited 6 ticks
    #19  t9   cy/1      tells ada alarm
    #20  t9   cy/1      finishes its reaction to alarm
    #21  t10  ada       hears alarm from cy

    At rest at tick 10.
    ada is at dock.
    bob is at dock.
    cy is at dock.

    `
}

test "robots that only pass alarms on come to rest, and never undo the operator's last word" (
  robots: Relayers,
  notices: Notices,
  ears: Ears,
) {
  program = alarm_program(robots.map(robot => (robot.0, robot.1, robot.2)), notices, ears)
  run = simulated(program, 1000)
  expect run.is_at_rest
  for zone in Zone.all {
    last = notices.sorted_by(notice => notice.tick).last_where(notice => notice.zone == zone)
      else continue
    alarm = Fact { name: "alarm", values: [:name(zone.name)] }
    for robot in run.robots {
      if last.to is :everyone or last.to.word == robot.name {
        expect robot.beliefs.holds(alarm) == last.is_on
      }

      // Whoever supplied it, it's as old as something that the operator said.
      held = robot.beliefs.about(alarm) else continue
      expect run.journal.entry(held.first_said).actor == operator
      expect run.journal.tick_of(held.first_said) == held.as_of
    }
  }
}
