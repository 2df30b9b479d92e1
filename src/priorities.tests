import ./patterns { Mistake }
import ./stories { simulated, story }

// `hog` has the body until tick 30. By then `rival` is waiting for it with priority 2, and so is
// the goal `g`, which came later and has these plans. Returns where the robot then goes first.
fn first_move(plans: Str, script: Str = "") -> Text {
  told = story("""
    path west - dock - east
    robot ada at dock \{
      priority 9 exclusive plan hog on goal hog \{ wait 29 }
      priority 2 plan rival on goal rival \{ go west }
      plan walk on goal walk \{ go east }
      {plans}
    }
    ask ada hog; ask ada rival; at 5 ask ada g
    {script}
    """)

  "{told.lines().filter_map(line => line.cut_text(" moves to ").1)[0]}"
}

test "a goal has the higher of its plan's priority and its parent's, and ask passes none on" {
  (plans, place) = each(
    ("priority 2 plan p on goal g \{ go east }", "west"),
    ("priority 3 plan p on goal g \{ go east }", "east"),
    ("priority 3 plan p on goal g \{ achieve walk }", "east"),
    ("priority 3 plan p on goal g \{ start walk }", "east"),
    ("priority 3 plan p on goal g \{ fail } on failure \{ go east }", "east"),
    ("priority 3 plan p on goal g \{ fail } on failure \{ achieve walk }", "east"),
    ("plan p on goal g \{ achieve h }; priority 3 plan q on goal h \{ go east }", "east"),
    ("priority 3 plan p on goal g \{ achieve h }; exclusive plan q on goal h \{ go east }", "east"),
    ("priority 3 plan p on goal g \{ ask Me walk }", "west"),
    ("priority 3 plan p on goal g \{ fail }; plan q on goal g \{ go east }", "west"),
  )

  expect first_move(plans) == place
}

test "a goal that must have the body before choosing counts the plan that it would get now" {
  hurry = "priority 3 exclusive plan hurry on goal g if rush \{ go east }"
  plod = "exclusive plan plod on goal g \{ go east }"
  rush = "at 9 tell ada rush"
  expect first_move("{hurry}; {plod}") == "west"
  expect first_move("{hurry}; {plod}", rush) == "east"
  expect first_move("{hurry}; {plod}", "{rush}; at 30 tell ada not rush") == "west"

  // Plans are tried in the same order, whatever their priorities.
  expect first_move("{plod}; {hurry}", rush) == "west"
}

// The job's condition can't be tested while the level is a name, from tick 3 to tick 6.
fn muddle(priority: Str) -> Text {
  """
    path dock
    robot ada at dock \{
      priority 9 exclusive plan hog on goal hog \{ wait 5; forget level(_) }
      {priority} exclusive plan job on goal job if level(N) and N > 0 \{}
      plan order on goal order \{ achieve job }
    }
    ask ada hog; tell ada level(high); at 2 ask ada order
    """
}

test "a waiting goal's conditions are only tested if they could raise its priority" {
  expect story(muddle("")).contains("gives up job: no plan applies")
  expect story(muddle("priority 1")) fails Mistake { line: 4, message: "high isn't a number" }
}

test "a run that's cut short just before a mistake still has an ending" {
  run = simulated(muddle("priority 1"), max_ticks: 3)
  expect run.robots[0].unfinished().map(((_, progress)) => progress) == [:at_line(3), :awaits_body]
}

// What the robot does from this tick on, leaving out what it sees and hears.
fn deeds_from(tick: Int, program: Str) -> Text {
  story(program)
    .lines()
    .filter(line => line.contains(" ada/") and line.cut(' ').0.to_int() is some(at) and at >= tick)
    .join("\n")
}

test "an interrupted intention whose priority rises takes the body back, and can lose it again" {
  program = `
    path shelf - exit
    stock shelf bolts 1
    robot ada at shelf {
      exclusive plan fill on goal order { achieve label; pick bolts }
      priority 2 exclusive plan hurry on goal label if rush {}
      priority 1 exclusive plan rest on goal rest { go exit; wait until rested }
    }
    ask ada order; at 2 ask ada rest
    at 10 tell ada rush; at 20 tell ada rested
    `

  expect deeds_from(3, program) == `
    3 ada/2 chooses plan rest (line 6) for rest
    3 ada/2 interrupts ada/1
    4 ada/2 moves to exit
    10 ada/1 interrupts ada/2
    10 ada/1 moves to shelf
    11 ada/1 resumes order
    12 ada/1 chooses plan hurry (line 5) for label
    12 ada/1 achieves label
    13 ada/2 interrupts ada/1
    13 ada/2 moves to exit
    14 ada/2 resumes rest
    20 ada/2 finds that the condition on line 6 holds
    20 ada/2 achieves rest
    21 ada/1 moves to shelf
    22 ada/1 resumes order
    23 ada/1 picks up bolts
    23 ada/1 achieves order
    `
}
