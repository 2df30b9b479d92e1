import server/scenarios
import ./journal { Event }
import ./main { printed }
import ./stories { simulated }

// Explains the first entry whose line has these words.
fn why(program: Str, words: Str) -> Text {
  journal = simulated(program).journal
  for number in 1..=journal.last_number() {
    if trace.line(journal, number).contains(words) { return answer(journal, number) }
  }

  panic("no line has those words")
}

const relay = `
  path dock - hall - shelf; path dock - ramp - shelf
  stock shelf bolts 1
  robot cy at shelf { plan report on belief stock(P, I, 1) { tell bob stock(P, I, 1) } }
  robot bob at dock {
    plan order on belief stock(P, I, 1) from cy { tell ada stock(P, I, 1); ask ada fetch(I) }
  }
  robot ada at dock {
    plan here on goal fetch(Item) { pick Item }
    plan there on goal fetch(I) if stock(Shelf, I, _) and not holding(_) { achieve reach(Shelf) }
    plan walk on goal reach(Place) { go Place }
  }
  block hall
  `

test "an explanation follows goals across robots, and beliefs back to the eyes that saw them" {
  expect why(relay, "moves to ramp") == `
            #26  t11  ada/1     moves to ramp
              believing blocked(hall), seen at t11
    because #25  t10  ada/1     chooses plan walk (line 10) for reach(shelf)
    because #24  t9   ada/1     takes on the subgoal reach(shelf)
    because #23  t8   ada/1     chooses plan there (line 9) for fetch(bolts)
              believing stock(shelf, bolts, 1), told by bob at t4 (#14), who was told by cy at t2 (#9), who saw it at t2
              knowing of no holding(_)
              after #21, where it abandons plan here for fetch(bolts): its action failed
                after #20, where it can't pick up bolts: there are none here
    because #18  t6   ada/1     takes on fetch(bolts)
    because #16  t5   bob/1     asks ada to fetch(bolts)
    because #13  t3   bob/1     chooses plan order (line 5) for its reaction to stock(shelf, bolts, 1)
    because #12  t3   bob/1     starts its reaction to stock(shelf, bolts, 1)
    because #11  t3   bob       hears stock(shelf, bolts, 1) from cy
    because #9   t2   cy/1      tells bob stock(shelf, bolts, 1)
              believing stock(shelf, bolts, 1), seen at t2
    because #8   t1   cy/1      chooses plan report (line 3) for its reaction to stock(shelf, bolts, 1)
    because #5   t1   cy/1      starts its reaction to stock(shelf, bolts, 1)
    because #3   t1   cy        sees stock(shelf, bolts, 1)

    `
}

test "a step after a check rests on what the check found, even in a failure handler" {
  program = `
    path dock - shelf
    robot ada at dock { plan p on goal g { check urgent; fail } on failure { go shelf } }
    tell ada urgent; ask ada g
    `

  expect why(program, "moves to shelf") == `
            #8   t4   ada/1     moves to shelf
    because #7   t3   ada/1     abandons plan p for g: line 2 says to fail
    because #6   t2   ada/1     finds that the condition on line 2 holds
              believing urgent, told by operator at t1 (#1)
    because #5   t1   ada/1     chooses plan p (line 2) for g
    because #4   t1   ada/1     takes on g
    because #2   t1   operator  asks ada to g

    `
}

test "a condition that doesn't hold is explained by the beliefs that stood in its way" {
  (plans, words) = each(
    ("plan p on goal g \{ check stock(_, bolts, N) and N > 0 }", "abandons"),
    ("plan p on goal g \{ wait until stock(_, bolts, N) and N > 0 within 2 }", "abandons"),
    ("plan p on goal g if stock(_, bolts, N) and N > 0 \{}", "gives up"),
    ("plan p on goal g if stock(_, bolts, N) and N > 0 \{}; plan q on goal g \{}", "chooses"),
  )

  program = """
    path dock - shelf
    robot ada at dock \{ {plans} }
    tell ada stock(shelf, bolts, 0); tell ada stock(shelf, nuts, 1); ask ada g
    """

  lines = why(program, words).lines().map(line => "{line.trim()}")
  expect lines[1] == "believing stock(shelf, bolts, 0), told by operator at t1 (#1)"
  expect lines[2].starts_with("because")
}

test "every speaker is named, back to the one who saw it or first said it" {
  speakers = each(1..=6)
  (news, script, origin) = each(
    ("stock(shelf, bolts, 1)", "stock shelf bolts 1", "who saw it at t2"),
    ("blocked(dock)", "tell r0 blocked(dock)", "who was told by operator at t1 (#1)"),
    ("alarm", "tell r0 alarm", "who was told by operator at t1 (#1)"),
  )

  // Only the first robot is at the shelf, and the last one tells the operator.
  var program = "path shelf; path dock; path booth\n{script}\n"
  for number in 0..=speakers {
    to = if number < speakers { "r{number + 1}" } else { "operator" }
    place = if number == 0 { "shelf" } else { "booth" }
    program.add("robot r{number} at {place} \{ plan p on belief {news} \{ tell {to} {news} } }\n")
  }

  // Each robot adds five entries, and takes two ticks.
  hops = List.filled_by(speakers, n => "told by r{n} at t{2 + 2 * n} (#{5 + 5 * n})").reversed()
  expect why(program, "tells operator").lines()[1].trim()
    == "believing {news}, {hops.join(", who was ")}, {origin}"
}

// The places where a plan can have a condition, which goes in place of the `?`.
table Site | plans: Str {
  checking | "plan p on goal g \{ check ? }"
  waiting  | "plan p on goal g \{ wait until ? within 1 }"
  only     | "plan p on goal g if ? \{}"
  first    | "plan p on goal g if ? \{}; plan q on goal g \{}"
  second   | "plan o on goal g \{ fail }; plan p on goal g if ? \{}; plan q on goal g \{}"
}

table Clause  | words: Str {
  alarm       | "alarm"
  no_alarm    | "not alarm"
  official    | "alarm from operator"
  blocked     | "blocked(Way)"
  clear       | "not blocked(_)"
  some_bolts  | "stock(Shelf, bolts, N) and N > 0"
  usable      | "stock(Shelf, bolts, _) and not blocked(Shelf)"
  one_bolt    | "stock(_, bolts, 1)"
  one_there   | "stock(shelf, bolts, 2 - 1)"
  not_one     | "not stock(shelf, bolts, 1)"
  same_counts | "stock(shelf, bolts, N) and stock(shelf, nuts, N)"
}

type Clauses = List<Clause> where 1 <= it.size <= 3

// Each report that the operator may make, and what might have been said instead.
const reports: List<(Text, Text)> = [
  ("alarm", "nothing"),
  ("blocked(shelf)", "nothing"),
  ("stock(shelf, bolts, 0)", "stock(shelf, bolts, 1)"),
  ("stock(shelf, nuts, 0)", "stock(shelf, nuts, 1)"),
]

fn told_run(plans: Str, facts: [Text]) -> Journal {
  script = facts.map(fact => "tell ada {fact}").join("; ")
  simulated("path dock; path shelf; robot ada at dock \{ {plans} }; {script}; ask ada g").journal
}

// What the robot did about its goal, with the number of each entry.
fn conduct(journal: Journal) -> List<(Int, Event)> {
  List
    .filled_by(journal.last_number(), at => at + 1)
    .filter(number => journal.entry(number).subject is not none)
    .map(number => (number, journal.entry(number).event))
}

test "if a report changed what a robot did, why names it and who made it" (
  site: Site,
  clauses: Clauses,
  is_swapped: [Bool; 4],
) {
  plans = site.plans.replace("?", clauses.map(clause => "{clause.words}").join(" and "))
  pairs = List.filled_by(reports.size, at => {
    if is_swapped[at] { (reports[at].1, reports[at].0) } else { reports[at] }
  })

  made = pairs.map(pair => pair.0)
  journal = told_run(plans, made)
  for at, (report, other) in pairs {
    if report == "nothing" { continue }
    var changed = copy made
    changed[at] = other
    otherwise = conduct(told_run(plans, changed))
    for position, (number, event) in conduct(journal) {
      if event == otherwise[position].1 { continue }
      expect answer(journal, number)
        .contains("believing {report}, told by operator at t1 (#{at + 1})")
      break
    }
  }
}

test "explaining a condition works out nothing that testing it didn't" {
  // No belief is about a mark, so nobody ever adds 1 to a name.
  program = `
    path dock
    robot ada at dock { plan p on goal g(X) if mark(X + 1, Y, Y, 2 + 1) {} }
    ask ada g(sheep)
    `

  expect why(program, "gives up").lines()[1].trim() == "knowing of no mark(_, _, _, 3)"
}

test "a detour cites the blockage that it avoids, and having no way cites them all" with scenarios {
  program = `
    path dock - hall - aisle - shelf
    path dock - ramp - loft - stairs - shelf
    robot ada at dock { plan walk on goal visit(P) { go P } on failure { tell operator stuck(P) } }
    tell ada blocked(aisle)
    block stairs
    ask ada visit(shelf)
    `

  expect printed("run - --why", program) == `
    #1   t1   operator  tells ada blocked(aisle)
    #2   t1   warehouse blocks stairs
    #3   t1   operator  asks ada to visit(shelf)
    #4   t1   ada       hears blocked(aisle) from operator
    #5   t1   ada/1     takes on visit(shelf)
    #6   t1   ada/1     chooses plan walk (line 3) for visit(shelf)
    #7   t2   ada/1     moves to ramp
                   believing blocked(aisle), told by operator at t1 (#1)
         because #6   t1   ada/1     chooses plan walk (line 3) for visit(shelf)
         because #5   t1   ada/1     takes on visit(shelf)
         because #3   t1   operator  asks ada to visit(shelf)
    #8   t3   ada/1     moves to loft
         because #6   t1   ada/1     chooses plan walk (line 3) for visit(shelf)
         because #5   t1   ada/1     takes on visit(shelf)
         because #3   t1   operator  asks ada to visit(shelf)
    #9   t4   ada       sees blocked(stairs)
    #10  t4   ada/1     abandons plan walk for visit(shelf): it knows of no way to shelf
    #11  t5   ada/1     tells operator stuck(shelf)
         because #10  t4   ada/1     abandons plan walk for visit(shelf): it knows of no way to shelf
                   believing blocked(aisle), told by operator at t1 (#1)
                   believing blocked(stairs), seen at t4
         because #6   t1   ada/1     chooses plan walk (line 3) for visit(shelf)
         because #5   t1   ada/1     takes on visit(shelf)
         because #3   t1   operator  asks ada to visit(shelf)
    #12  t6   ada/1     gives up visit(shelf): no other plan applies

    At rest at tick 7.
    ada is at loft.
      It wrongly believes blocked(aisle).

    `
}

test "a condition of two parts cites its beliefs in the order of trying every mix" with scenarios {
  program = `
    path dock - hall - north; path hall - south
    robot ada at dock {
      plan kit on goal kit if stock(A, bolts, N) and stock(B, nuts, M) and N > 1 and not blocked(B) and M > 1 { go A }
    }
    tell ada stock(north, bolts, 1); tell ada stock(south, bolts, 4)
    tell ada stock(north, nuts, 3); tell ada stock(south, nuts, 1)
    tell ada blocked(north)
    ask ada kit
    `

  expect printed("why - 13", program) == `
            #13  t1   ada/1     gives up kit: no plan applies
              believing stock(north, bolts, 1), told by operator at t1 (#1)
              believing stock(north, nuts, 3), told by operator at t1 (#3)
              believing stock(south, nuts, 1), told by operator at t1 (#4)
              believing stock(south, bolts, 4), told by operator at t1 (#2)
              believing blocked(north), told by operator at t1 (#5)
    because #12  t1   ada/1     takes on kit
    because #6   t1   operator  asks ada to kit

    `
}

test "a robot that can't deny a blockage says that it knows of none" with scenarios {
  program = `
    path dock - aisle - shelf
    robot ada at dock { plan say on goal report { tell operator not blocked(shelf) } }
    ask ada report
    `

  expect printed("why - 4", program) == `
            #4   t2   ada/1     abandons plan say for report: it doesn't believe not blocked(shelf)
              knowing of no blocked(shelf)
    because #3   t1   ada/1     chooses plan say (line 2) for report
    because #2   t1   ada/1     takes on report
    because #1   t1   operator  asks ada to report

    `
}

test "the chain of suppliers ends with a robot that spoke its own new word" with scenarios {
  program = `
    path dock
    role hand { plan say on goal report { tell all done(bolts) } }
    robot cy at dock is hand
    robot ada at dock is hand
    robot boss at dock { plan look on goal review if done(bolts) { tell operator ok } }
    ask cy report
    at 5 ask ada report
    at 10 ask boss review
    `

  expect printed("why - 16", program) == `
            #16  t10  boss/1    chooses plan look (line 5) for review
              believing done(bolts), told by ada at t6 (#11)
    because #15  t10  boss/1    takes on review
    because #14  t10  operator  asks boss to review

    `
}

test "why says who told a robot the opposite of what it was passing on" with scenarios {
  program = `
    path dock
    robot ada at dock { plan spread on belief alarm { wait 3; tell all alarm } }
    robot bob at dock
    tell ada alarm
    at 3 tell ada not alarm
    `

  expect printed("why - 8", program) == `
            #8   t5   ada/1     abandons plan spread for its reaction to alarm: it doesn't believe alarm
              believing not alarm, told by operator at t3 (#5)
    because #4   t1   ada/1     chooses plan spread (line 2) for its reaction to alarm
    because #3   t1   ada/1     starts its reaction to alarm
    because #2   t1   ada       hears alarm from operator
    because #1   t1   operator  tells ada alarm

    `
}

test "why says who gave a robot another count than the one that it was telling" with scenarios {
  program = `
    path dock - shelf
    robot ada at dock { plan spread on belief stock(S, I, 5) { wait 3; tell all stock(S, I, 5) } }
    robot bob at dock
    tell ada stock(shelf, bolts, 5)
    at 3 tell ada stock(shelf, bolts, 2)
    `

  expect printed("why - 8", program) == `
            #8   t5   ada/1     abandons plan spread for its reaction to stock(shelf, bolts, 5): it doesn't believe stock(shelf, bolts, 5)
              believing stock(shelf, bolts, 2), told by operator at t3 (#5)
    because #4   t1   ada/1     chooses plan spread (line 2) for its reaction to stock(shelf, bolts, 5)
    because #3   t1   ada/1     starts its reaction to stock(shelf, bolts, 5)
    because #2   t1   ada       hears stock(shelf, bolts, 5) from operator
    because #1   t1   operator  tells ada stock(shelf, bolts, 5)

    `
}
