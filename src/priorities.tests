import ./patterns { Mistake }
import ./stories { simulated, story }

// `hog` has the body until tick 30. By then `rival` is waiting for it with priority 2, and so is
// the goal `g`, which came later and has these plans. Returns where the robot then goes first.
fn first_move(plans: Str, script: Str = "") -> Text {
  told = story("""
    path west - dock - east
    robot ada at dock \{
      priority 9 exclusive plan hog on goal hog \{ wait 29 }
      priority 2 plan rival on goal rival \{ go west }
      plan walk on goal walk \{ go east }
      {plans}
    }
    ask ada hog; ask ada rival; at 5 ask ada g
    {script}
    """)

  "{told.lines().filter_map(line => line.cut_text(" moves to ").1)[0]}"
}

test "a goal has the higher of its plan's priority and its parent's, and ask passes none on" {
  (plans, place) = each(
    ("priority 2 plan p on goal g \{ go east }", "west"),
    ("priority 3 plan p on goal g \{ go east }", "east"),
    ("priority 3 plan p on goal g \{ achieve walk }", "east"),
    ("priority 3 plan p on goal g \{ start walk }", "east"),
    ("priority 3 plan p on goal g \{ fail } on failure \{ go east }", "east"),
    ("priority 3 plan p on goal g \{ fail } on failure \{ achieve walk }", "east"),
    ("plan p on goal g \{ achieve h }; priority 3 plan q on goal h \{ go east }", "east"),
    ("priority 3 plan p on goal g \{ achieve h }; exclusive plan q on goal h \{ go east }", "east"),
    ("priority 3 plan p on goal g \{ ask Me walk }", "west"),
    ("priority 3 plan p on goal g \{ fail }; plan q on goal g \{ go east }", "west"),
  )

  expect first_move(plans) == place
}

test "a goal that must have the body before choosing counts the plan that it would get now" {
  hurry = "priority 3 exclusive plan hurry on goal g if rush \{ go east }"
  plod = "exclusive plan plod on goal g \{ go east }"
  rush = "at 9 tell ada rush"
  expect first_move("{hurry}; {plod}") == "west"
  expect first_move("{hurry}; {plod}", rush) == "east"
  expect first_move("{hurry}; {plod}", "{rush}; at 30 tell ada not rush") == "west"

  // Plans are tried in the same order, whatever their priorities.
  expect first_move("{plod}; {hurry}", rush) == "west"
}

// The job's condition can't be tested while the level is a name, from tick 3 to tick 6.
fn muddle(priority: Str) -> Text {
  """
    path dock
    robot ada at dock \{
      priority 9 exclusive plan hog on goal hog \{ wait 5; forget level(_) }
      {priority} exclusive plan job on goal job if level(N) and N > 0 \{}
      plan order on goal order \{ achieve job }
    }
    ask ada hog; tell ada level(high); at 2 ask ada order
    """
}

test "a waiting goal's conditions are only tested if they could raise its priority" {
  expect story(muddle("")).contains("gives up job: no plan applies")
  expect story(muddle("priority 1")) fails Mistake { line: 4, message: "high isn't a number" }
}

test "a run that's cut short just before a mistake still has an ending" {
  run = simulated(muddle("priority 1"), max_ticks: 3)
  expect run.robots[0].unfinished().map(((_, progress)) => progress) == [:at_line(3), :awaits_body]
}
