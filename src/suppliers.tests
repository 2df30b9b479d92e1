// Tests who counts as a belief's supplier, and which plans a new supplier triggers.
import server/scenarios
import ./alarms { Audience, Speaker }
import ./main { printed }
import ./stories { simulated, story }

test "a newer report of the same thing changes the supplier" {
  news = each("alarm", "blocked(shelf)", "stock(shelf, bolts, 1)")
  expect story("""
    path dock; path shelf
    robot ada at dock \{ plan trust on goal trust if {news} from bob \{} }
    robot bob at dock \{ plan spread on belief {news} \{ tell ada {news} } }
    tell ada {news}; tell bob {news}
    at 5 ask ada trust
    """)
    .ends_with("5 ada/1 achieves trust")
}

test "an echo doesn't take the credit for what the operator said" with scenarios {
  program = `
    path dock - cage
    robot ada at dock {
      plan enter on goal enter if permit from operator and stock(cage, bolts, _) from operator { go cage }
    }
    robot bob at dock {
      plan spread on belief permit { tell all permit }
      plan count on belief stock(P, I, N) { tell all stock(P, I, N) }
    }
    stock cage bolts 2
    tell all permit
    tell all stock(cage, bolts, 2)
    at 7 ask ada enter
    `

  expect printed("run - --why", program) == `
    #1   t1   warehouse has stock(cage, bolts, 2)
    #2   t1   operator  tells all permit
    #3   t1   operator  tells all stock(cage, bolts, 2)
    #4   t1   ada       hears permit from operator
    #5   t1   ada       hears stock(cage, bolts, 2) from operator
    #6   t1   bob       hears permit from operator
    #7   t1   bob       hears stock(cage, bolts, 2) from operator
    #8   t1   bob/1     starts its reaction to permit
    #9   t1   bob/2     starts its reaction to stock(cage, bolts, 2)
    #10  t1   bob/1     chooses plan spread (line 6) for its reaction to permit
    #11  t2   bob/2     chooses plan count (line 7) for its reaction to stock(cage, bolts, 2)
    #12  t3   bob/1     tells all permit
                   believing permit, told by operator at t1 (#2)
         because #10  t1   bob/1     chooses plan spread (line 6) for its reaction to permit
         because #8   t1   bob/1     starts its reaction to permit
         because #6   t1   bob       hears permit from operator
         because #2   t1   operator  tells all permit
    #13  t3   bob/1     finishes its reaction to permit
    #14  t4   bob/2     tells all stock(cage, bolts, 2)
                   believing stock(cage, bolts, 2), told by operator at t1 (#3)
         because #11  t2   bob/2     chooses plan count (line 7) for its reaction to stock(cage, bolts, 2)
         because #9   t1   bob/2     starts its reaction to stock(cage, bolts, 2)
         because #7   t1   bob       hears stock(cage, bolts, 2) from operator
         because #3   t1   operator  tells all stock(cage, bolts, 2)
    #15  t4   bob/2     finishes its reaction to stock(cage, bolts, 2)
    #16  t7   operator  asks ada to enter
    #17  t7   ada/1     takes on enter
    #18  t7   ada/1     chooses plan enter (line 3) for enter
    #19  t8   ada/1     moves to cage
         because #18  t7   ada/1     chooses plan enter (line 3) for enter
                   believing permit, told by operator at t1 (#2)
                   believing stock(cage, bolts, 2), told by operator at t1 (#3)
         because #17  t7   ada/1     takes on enter
         because #16  t7   operator  asks ada to enter
    #20  t8   ada/1     achieves enter

    At rest at tick 9.
    The warehouse has stock(cage, bolts, 2).
    ada is at cage.
    bob is at dock.

    `
}

type Few = Int where 0 <= it <= 2

table Rumor | words: Str {
  alarm     | "alarm"
  all_clear | "not alarm"
  blocked   | "blocked(shelf)"
  clear     | "not blocked(shelf)"
  one_bolt  | "stock(shelf, bolts, 1)"
  no_bolts  | "stock(shelf, bolts, 0)"
}

// Each robot repeats what it hears to one audience, after a delay. Each rumor has a tick.
test "what the operator told everyone stays the operator's word, by whatever route it's echoed" (
  routes: [(Audience, Few); 3],
  rumors: List<(Few, Rumor)>,
) {
  var program = "path dock; path shelf\n"
  for number, (to, delay) in routes {
    tell = "wait {delay}; tell {to.word}"
    program.add("""
      robot {Audience.all[number].name} at dock \{
        plan raise on belief alarm \{ {tell} alarm }
        plan calm on lost alarm \{ {tell} not alarm }
        plan warn on belief blocked(P) \{ {tell} blocked(P) }
        plan clear on lost blocked(P) \{ {tell} not blocked(P) }
        plan count on belief stock(P, I, N) \{ {tell} stock(P, I, N) }
      }

      """)
  }

  for (time, rumor) in rumors { program.add("at {1 + 4 * time} tell all {rumor.words}\n") }

  var run = simulated(program, max_ticks: 0)
  while run.goes_on(1000) {
    run.tick()
    for robot in run.robots {
      for _, belief in robot.beliefs.by_topic {
        expect belief.source is :sight | :word("operator", _, _)
      }
    }
  }

  expect run.is_at_rest
}

test "the operator's alarm is heard by a plan that listens for it, though a robot spoke first"
    with scenarios {
  program = `
    path dock - exit
    robot ada at dock {
      priority 9 plan flee on belief alarm from operator { go exit }
      plan report on belief alarm from W { tell operator heard(W) }
    }
    robot bob at dock { plan warn on goal shout { tell all alarm } }
    robot cy at dock { plan report on belief alarm { tell operator heard } }
    ask bob shout
    at 6 tell all alarm
    at 12 tell all alarm
    `

  expect printed("run -", program) == `
    #1   t1   operator  asks bob to shout
    #2   t1   bob/1     takes on shout
    #3   t1   bob/1     chooses plan warn (line 6) for shout
    #4   t2   bob/1     tells all alarm
    #5   t2   bob/1     achieves shout
    #6   t3   ada       hears alarm from bob
    #7   t3   ada/1     starts its reaction to alarm
    #8   t3   cy        hears alarm from bob
    #9   t3   cy/1      starts its reaction to alarm
    #10  t3   ada/1     chooses plan report (line 4) for its reaction to alarm
    #11  t3   cy/1      chooses plan report (line 7) for its reaction to alarm
    #12  t4   ada/1     tells operator heard(bob)
    #13  t4   ada/1     finishes its reaction to alarm
    #14  t4   cy/1      tells operator heard
    #15  t4   cy/1      finishes its reaction to alarm
    #16  t6   operator  tells all alarm
    #17  t6   ada       hears alarm from operator
    #18  t6   ada/2     starts its reaction to alarm
    #19  t6   bob       hears alarm from operator
    #20  t6   ada/2     chooses plan flee (line 3) for its reaction to alarm
    #21  t7   ada/2     moves to exit
    #22  t7   ada/2     finishes its reaction to alarm
    #23  t12  operator  tells all alarm

    At rest at tick 12.
    ada is at exit.
    bob is at dock.
    cy is at dock.

    `
}

type Turns = List<(Speaker, Bool)> where it.size <= 8

// Each speaker in turn tells Di that there's an alarm, or that there's none.
test "a plan reacts once to each run of alarms from its speaker, whoever spoke before" (
  turns: Turns,
  heeded: Speaker,
) {
  var program = """
    path dock
    role crier \{
      plan raise on goal say(on) \{ tell di alarm }
      plan clear on goal say(off) \{ tell di not alarm }
    }
    robot ada at dock is crier; robot bob at dock is crier; robot cy at dock is crier
    robot di at dock \{ plan heed on belief alarm from {heeded.name} \{} }

    """
  var runs = 0
  for number, (speaker, is_on) in turns {
    line = if speaker is :operator {
      "tell di {if is_on { "" } else { "not " }}alarm"
    } else {
      "ask {speaker.name} say({if is_on { "on" } else { "off" }})"
    }

    program.add("at {1 + 4 * number} {line}\n")
    if speaker == heeded and is_on and turns.get(number - 1) != (heeded, true) { runs += 1 }
  }

  expect story(program).count("chooses plan heed") == runs
}

test "a new supplier is heard only by a plan whose from has come to fit" {
  (trigger, hearings, reactions) = each(
    ("belief alarm from operator", 2, 1),
    ("belief alarm from operator if never", 2, 0),
    ("belief alarm from bob", 1, 1),
    ("belief alarm from W if W = operator", 1, 0),
    ("belief alarm", 1, 1),
    ("belief fire from operator", 1, 0),
    ("lost alarm from operator", 1, 0),
  )

  told = story("""
    path dock
    robot ada at dock \{ plan heed on {trigger} \{} }
    robot bob at dock \{ plan warn on goal warn \{ tell ada alarm } }
    ask bob warn; at 5 tell ada alarm; at 7 tell ada alarm
    """)

  expect (told.count("hears alarm"), told.count("starts its reaction")) == (hearings, reactions)
}

test "a report can take over from a sighting, but a sighting of what was told triggers nothing" {
  told = story(`
    path dock - aisle - shelf; stock shelf bolts 1
    robot ada at dock {
      plan tour on goal tour { go shelf; go dock }
      plan seen on belief stock(_, _, _) from sight {}
      plan heard on belief stock(_, _, _) from operator {}
    }
    tell ada stock(shelf, bolts, 1); ask ada tour; at 20 tell ada stock(shelf, bolts, 1)
    `)

  expect told.count("chooses plan heard") == 2 and not told.contains("chooses plan seen")
}

test "a sighting takes over a count in silence, so the operator is a new supplier again"
    with scenarios {
  program = `
    path dock - shelf
    stock shelf bolts 2
    robot ada at dock {
      plan tour on goal tour { go shelf; go dock }
      plan seen on belief stock(_, _, _) from sight {}
      plan heard on belief stock(_, _, _) from operator {}
      plan gone on lost stock(_, _, N) { tell operator was(N) }
    }
    tell ada stock(shelf, bolts, 2)
    at 2 ask ada tour
    at 8 tell ada stock(shelf, bolts, 2)
    at 10 tell ada stock(shelf, bolts, 7)
    `

  expect printed("run -", program) == `
    #1   t1   warehouse has stock(shelf, bolts, 2)
    #2   t1   operator  tells ada stock(shelf, bolts, 2)
    #3   t1   ada       hears stock(shelf, bolts, 2) from operator
    #4   t1   ada/1     starts its reaction to stock(shelf, bolts, 2)
    #5   t1   ada/1     chooses plan heard (line 6) for its reaction to stock(shelf, bolts, 2)
    #6   t1   ada/1     finishes its reaction to stock(shelf, bolts, 2)
    #7   t2   operator  asks ada to tour
    #8   t2   ada/2     takes on tour
    #9   t2   ada/2     chooses plan tour (line 4) for tour
    #10  t3   ada/2     moves to shelf
    #11  t4   ada/2     moves to dock
    #12  t4   ada/2     achieves tour
    #13  t8   operator  tells ada stock(shelf, bolts, 2)
    #14  t8   ada       hears stock(shelf, bolts, 2) from operator
    #15  t8   ada/3     starts its reaction to stock(shelf, bolts, 2)
    #16  t8   ada/3     chooses plan heard (line 6) for its reaction to stock(shelf, bolts, 2)
    #17  t8   ada/3     finishes its reaction to stock(shelf, bolts, 2)
    #18  t10  operator  tells ada stock(shelf, bolts, 7)
    #19  t10  ada       hears stock(shelf, bolts, 7) from operator
    #20  t10  ada/4     starts its reaction to losing stock(shelf, bolts, 2)
    #21  t10  ada/5     starts its reaction to stock(shelf, bolts, 7)
    #22  t10  ada/4     chooses plan gone (line 7) for its reaction to losing stock(shelf, bolts, 2)
    #23  t11  ada/5     chooses plan heard (line 6) for its reaction to stock(shelf, bolts, 7)
    #24  t11  ada/5     finishes its reaction to stock(shelf, bolts, 7)
    #25  t12  ada/4     tells operator was(2)
    #26  t12  ada/4     finishes its reaction to losing stock(shelf, bolts, 2)

    At rest at tick 13.
    The warehouse has stock(shelf, bolts, 2).
    ada is at dock.
      It wrongly believes stock(shelf, bolts, 7).

    `
}
