import server/scenarios
import ./alarms { Ears, Notices, Relayers, Zone, alarm_program }
import ./facts
import ./stories { simulated, story }

test "robots ask and answer, and a plan can depend on who said what" {
  expect story(`
    path dock - shelf
    stock shelf bolts 2
    robot ada at dock {
      plan inquire on goal inquire {
        ask all count(bolts)
        wait until stock(_, bolts, N) from bob
        tell operator total(N + 1)
        forget stock(_, bolts, _)
        check stock(_, _, _)
      }
    }
    robot bob at shelf {
      plan boss on goal count(_) from operator {}
      plan answer on goal count(Item) from Who if stock(Shelf, Item, N) from sight {
        tell Who stock(Shelf, Item, N)
      }
    }
    ask ada inquire
    `)
    == `
      1 ada/1 takes on inquire
      1 bob sees stock(shelf, bolts, 2)
      1 ada/1 chooses plan inquire (line 4) for inquire
      2 ada/1 asks all to count(bolts)
      3 bob/1 takes on count(bolts)
      3 bob/1 chooses plan answer (line 14) for count(bolts)
      4 bob/1 tells ada stock(shelf, bolts, 2)
      4 bob/1 achieves count(bolts)
      5 ada hears stock(shelf, bolts, 2) from bob
      5 ada/1 finds that the condition on line 6 holds
      6 ada/1 tells operator total(3)
      7 ada/1 forgets stock(_, bolts, _)
      8 ada/1 abandons plan inquire for inquire: the check on line 9 failed
      9 ada/1 gives up inquire: no other plan applies
      `
}

test "passing news on doesn't make it newer than a sighting" {
  expect story(`
    path dock - shelf
    robot ada at shelf { plan leave on goal leave { go dock } }
    robot bob at dock { plan late on goal gossip { wait 4; tell ada stock(shelf, bolts, 3) } }
    tell bob stock(shelf, bolts, 3)
    ask bob gossip; ask ada leave
    `)
    .contains("7 ada ignores old news from bob: stock(shelf, bolts, 3)")
}

test "having seen a clear way refutes older news, even after a blockage there is forgotten" {
  told = story(`
    path dock - aisle - shelf
    robot ada at aisle {
      plan retry on goal g { go dock; wait until blocked(shelf); forget blocked(shelf); wait 9; go shelf }
    }
    robot bob at dock { plan late on goal g { wait 9; tell ada blocked(shelf) } }
    tell bob blocked(shelf); ask all g
    at 5 tell ada blocked(shelf)
    `)

  expect told.contains("12 ada ignores old news from bob: blocked(shelf)")
  expect told.contains("ada/1 moves to shelf")
}

test "a robot can't report what it doesn't believe, or write to nobody" {
  (step, reason) = each(
    ("tell all stock(dock, bolts, 1)", "it doesn't believe stock(dock, bolts, 1)"),
    ("tell all blocked(dock)", "it doesn't believe blocked(dock)"),
    ("tell all not blocked(loft)", "it doesn't believe not blocked(loft)"),
    ("tell Who hello", "cy isn't a robot"),
  )

  expect story("""
    path dock; path loft
    robot ada at dock \{ plan p on goal g(Who) \{ {step} } }
    ask ada g(cy)
    """)
    .contains("2 ada/1 abandons plan p for g(cy): {reason}\n")
}

test "a robot can leave itself a note, and take it back" {
  expect story(`
    path dock
    robot ada at dock { plan p on goal g { tell Me busy; check busy from Me; tell Me not busy } }
    ask ada g
    `)
    .ends_with("4 ada/1 achieves g\n5 ada hears not busy from ada")
}

test "every plan that applies reacts to a change, once" {
  expect story(`
    path dock
    robot ada at dock {
      plan spread on belief stock(Shelf, Item, N) from sight { tell all stock(Shelf, Item, N) }
      plan worry on belief stock(_, _, N) if N = 0 {}
    }
    robot bob at dock { plan echo on belief stock(_, _, _) from ada {} }
    at 1 stock dock bolts 0
    `)
    == `
      1 ada sees stock(dock, bolts, 0)
      1 ada/1 starts its reaction to stock(dock, bolts, 0)
      1 ada/2 starts its reaction to stock(dock, bolts, 0)
      1 bob sees stock(dock, bolts, 0)
      1 ada/1 chooses plan spread (line 3) for its reaction to stock(dock, bolts, 0)
      2 ada/2 chooses plan worry (line 4) for its reaction to stock(dock, bolts, 0)
      2 ada/2 finishes its reaction to stock(dock, bolts, 0)
      3 ada/1 tells all stock(dock, bolts, 0)
      3 ada/1 finishes its reaction to stock(dock, bolts, 0)
      `
}

test "a belief is lost by being replaced, denied or forgotten" {
  told = story(`
    path dock - shelf
    robot ada at dock {
      plan left on lost at(_) from sight {}
      plan calm on lost alarm(_) from operator { forget alarm(_) }
      plan blank on lost alarm(_) from Me {}
      plan walk on goal walk { go shelf }
    }
    tell ada alarm(1); tell ada alarm(2); ask ada walk
    at 9 tell ada not alarm(1)
    `)

  expect told.lines().filter(line => line.contains("starts")) == [
    "3 ada/2 starts its reaction to losing at(dock)",
    "9 ada/3 starts its reaction to losing alarm(1)",
    "10 ada/4 starts its reaction to losing alarm(2)",
  ]
}

test "robots that repeat all that they hear settle on the sighting" {
  run = simulated(`
    path dock; path shelf
    role gossip { plan repeat on belief stock(Shelf, Item, N) { tell all stock(Shelf, Item, N) } }
    robot ada at dock is gossip
    robot bob at dock is gossip
    robot cy at shelf is gossip
    stock shelf bolts 1
    tell ada stock(shelf, bolts, 9)
    `)

  expect run.is_at_rest
  expect run.robots.all(robot => robot.beliefs.holds(facts.stock("shelf", "bolts", 1)))
}

type Listener = ada | bob | cy | all
type Few = Int where 0 <= it <= 2

// Each of `reports` is a tick after the first, who is told, and a count.
test "gossip dies down, whatever the operator tells whom" (reports: List<(Few, Listener, Few)>) {
  var program = `
    path dock; path shelf
    role gossip { plan repeat on belief stock(Shelf, Item, N) { tell all stock(Shelf, Item, N) } }
    robot ada at dock is gossip; robot bob at dock is gossip; robot cy at dock is gossip
    `
    + "\n"
  for (delay, listener, count) in reports {
    program.add("at {1 + delay} tell {listener.name} stock(shelf, bolts, {count})\n")
  }

  expect simulated(program, max_ticks: 1000).is_at_rest
}

test "of two things that the operator says in one tick, the later wins, even at second hand" {
  run = simulated(`
    path dock; path shelf
    role gossip { plan repeat on belief stock(Shelf, Item, N) { tell all stock(Shelf, Item, N) } }
    robot ada at dock is gossip
    robot bob at dock is gossip
    tell ada stock(shelf, bolts, 9)
    tell bob stock(shelf, bolts, 1)
    `)

  expect run.is_at_rest
  expect run.robots.all(robot => robot.beliefs.holds(facts.stock("shelf", "bolts", 1)))
}

test "robots that only pass alarms on come to rest, and never undo the operator's last word" (
  robots: Relayers,
  notices: Notices,
  ears: Ears,
) {
  program = alarm_program(robots.map(robot => (robot.0, robot.1, robot.2)), notices, ears)
  run = simulated(program, 1000)
  expect run.is_at_rest
  for zone in Zone.all {
    last = notices.sorted_by(notice => notice.tick).last_where(notice => notice.zone == zone)
      else continue
    alarm = Fact { name: "alarm", values: [:name(zone.name)] }
    for robot in run.robots {
      if last.to is :everyone or last.to.word == robot.name {
        expect robot.beliefs.holds(alarm) == last.is_on
      }

      // Whoever supplied it, it's as old as something that the operator said.
      held = robot.beliefs.about(alarm) else continue
      expect run.journal.entry(held.first_said).actor == operator
      expect run.journal.tick_of(held.first_said) == held.as_of
    }
  }
}

test "a robot can report finding none of whatever it reached for, until it forgets" {
  item = each("bolts", "3", "-3")
  told = story("""
    path dock
    robot ada at dock \{
      plan fetch on goal fetch(I) \{ pick I } on failure \{
        tell operator stock(dock, I, 0); forget stock(_, _, _); tell operator stock(dock, I, 0)
      }
    }
    ask ada fetch({item})
    """)

  bare = "stock(dock, {item}, 0)"
  expect told.contains("3 ada sees {bare}\n3 ada/1 tells operator {bare}\n")
  expect told.contains(
    "5 ada/1 abandons the failure handler of plan fetch: it doesn't believe {bare}"
  )
}

type Start = Int where 1 <= it <= 8

// Declares the robots in the order of their ranks.
fn declared(robots: [Str; 3], ranks: [Few; 3]) -> Text {
  [0, 1, 2].sorted_by(number => ranks[number]).map(number => robots[number]).join("\n")
}

test "a cancel catches what's asked no later than it, in whatever order robots are declared" (
  ranks: [Few; 3],
  stop_at: Start,
  hand_at: Start,
) {
  robots = [
    `robot boss at dock { plan stop on goal stop { cancel all job } }`,
    `robot bob at dock { plan hand on goal hand { ask cy job } }`,
    `robot cy at dock { plan work on goal job { wait 20 } }`,
  ]

  told = story("""
    path dock
    {declared(robots, ranks)}
    at {stop_at} ask boss stop; at {hand_at} ask bob hand
    """)

  expect told.contains(if hand_at <= stop_at { "cy/1 drops job" } else { "cy/1 achieves job" })
}

test "a cancel stops every patrol that renews itself, at any tick and in any order" (
  ranks: [Few; 3],
  stop_at: Start,
) {
  robots = [
    `robot boss at dock { plan stop on goal stop { cancel all patrol } }`,
    `robot ada at dock { plan round on goal patrol { go aisle; go dock; ask Me patrol } }`,
    `robot cy at dock { plan pace on goal patrol { ask Me patrol } }`,
  ]

  script = "ask ada patrol; ask cy patrol; at {stop_at} ask boss stop"
  expect simulated("path dock - aisle\n{declared(robots, ranks)}\n{script}").is_at_rest
}

test "a plan that completes delegates just as it would ask, and doesn't wait" {
  to = each("bob", "all", "ada", "operator", "nobody")
  program = """
    path dock
    role hand \{ plan work on goal job from Who \{ wait 3; tell Who done } }
    robot ada at dock is hand \{ plan hand_on on goal order(To) \{ SEND To job; tell Me sent } }
    robot bob at dock is hand
    ask ada order({to})
    """

  expect story(program.replace("SEND", "delegate")) == story(program.replace("SEND", "ask"))
}
