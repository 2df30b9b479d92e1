import ./facts

// From the dock, the shelf is just past the aisle, or further by the ramp. The closet leads
// nowhere.
fn way_to_shelf(blocked: [Str]) -> (Text?, Text) {
  var floor = Floor(), beliefs = Beliefs()
  for (one, other) in [("dock", "aisle"), ("aisle", "shelf"), ("dock", "closet")] {
    floor.connect(one, other)
  }

  for (one, other) in [("dock", "ramp"), ("ramp", "loft"), ("loft", "shelf")] {
    floor.connect(one, other)
  }

  for place in blocked {
    _ = beliefs.revise(Belief { fact: facts.blocked(place), as_of: 1, source: :sight })
  }

  Way { stop, grounds } = way(floor, beliefs, "dock", "shelf")
  (
    stop,
    grounds.filter_map(ground => if ground is :belief(held) { "{held}" } else { none }).join(" "),
  )
}

expect way_to_shelf(["closet", "ramp"]) == ("aisle", "")
expect way_to_shelf(["closet", "aisle"]) == ("ramp", "blocked(aisle)")
expect way_to_shelf(["aisle", "closet", "loft"]) == (none, "blocked(aisle) blocked(loft)")

type Spot = a | b | c | d | e | f

fn believing_blocked(reports: [(Spot, Bool)]) -> Beliefs {
  var beliefs = Beliefs()
  for (spot, is_true) in reports {
    _ = beliefs.revise(Belief { fact: facts.blocked(spot.name), is_true, as_of: 1, source: :sight })
  }

  beliefs
}

test "a way cites blockages that the robot believes, and they're enough to explain it" (
  shortcuts: List<(Spot, Spot)>,
  reports: List<(Spot, Bool)>,
) {
  var floor = Floor()
  for at, spot in Spot.all {
    floor.connect(spot.name, Spot.all[(at + 1) % Spot.all.size].name)
  }

  for (one, other) in shortcuts { floor.connect(one.name, other.name) }

  beliefs = believing_blocked(reports)
  Way { stop, grounds } = way(floor, beliefs, "a", "d")
  held = Spot.all.filter(spot => beliefs.holds(facts.blocked(spot.name)))
  expect stop == floor.first_stop("a", "d", Set.of(held.map(spot => "{spot.name}")))

  cited = held.filter(spot => {
    grounds.any(
      ground => ground is :belief(belief) and beliefs.about(facts.blocked(spot.name)) == belief
    )
  })

  expect cited.size == grounds.size
  expect stop == floor.first_stop("a", "d", Set.of(cited.map(spot => "{spot.name}")))
}

type Line = Int where 0 <= it <= 4

test "a way cites the blockages that change its stop, when each in turn is lifted" (
  cells: List<(Line, Line)>,
  to: (Line, Line),
) {
  var floor = Floor(), beliefs = Beliefs(), places = List<Text>()
  for row in 0..5 {
    for column in 1..5 {
      floor.connect("p{row}{column - 1}", "p{row}{column}")
      floor.connect("p{column - 1}{row}", "p{column}{row}")
    }
  }

  // The robot stands in the middle of the grid, unless that's where it's going.
  (from, goal) = (if to == (2, 2) { "p00" } else { "p22" }, "p{to.0}{to.1}")
  for (row, column) in cells { places.push_unique("p{row}{column}") }
  for place in places {
    _ = beliefs.revise(Belief { fact: facts.blocked(place), as_of: 1, source: :sight })
  }

  stop = floor.first_stop(from, goal, Set.of(places))
  var needed = if stop == floor.first_stop(from, goal, Set()) { List<Text>() } else { copy places }
  for place in places {
    rest = needed.filter(other => other != place)
    if floor.first_stop(from, goal, Set.of(rest)) == stop { needed = rest }
  }

  grounds =
    needed.filter_map(place => beliefs.about(facts.blocked(place)).map(held => Ground.belief(held)))
  expect way(floor, beliefs, from, goal) == Way { stop, grounds }
}
