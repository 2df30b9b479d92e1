import ./facts

// From the dock, the shelf is just past the aisle, or further by the ramp. The closet leads
// nowhere.
fn way_to_shelf(blocked: [Str]) -> (Text?, Text) {
  var floor = Floor(), beliefs = Beliefs()
  for (one, other) in [("dock", "aisle"), ("aisle", "shelf"), ("dock", "closet")] {
    floor.connect(one, other)
  }

  for (one, other) in [("dock", "ramp"), ("ramp", "loft"), ("loft", "shelf")] {
    floor.connect(one, other)
  }

  for place in blocked {
    _ = beliefs.revise(Belief { fact: facts.blocked(place), as_of: 1, source: :sight })
  }

  Way { stop, grounds } = way(floor, beliefs, "dock", "shelf")
  (
    stop,
    grounds.filter_map(ground => if ground is :belief(held) { "{held}" } else { none }).join(" "),
  )
}

expect way_to_shelf(["closet", "ramp"]) == ("aisle", "")
expect way_to_shelf(["closet", "aisle"]) == ("ramp", "blocked(aisle)")
expect way_to_shelf(["aisle", "closet", "loft"]) == (none, "blocked(aisle) blocked(loft)")
