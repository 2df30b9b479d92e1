type Spot = a | b | c | d | e

fn floor_of(paths: [(Spot, Spot)]) -> Floor {
  var floor = Floor()
  for spot in Spot.all { floor.add_place(spot.name) }
  for (one, other) in paths { floor.connect(one.name, other.name) }
  floor
}

// Whether `to` is at most `moves` away, by trying every walk.
fn reaches(paths: [(Spot, Spot)], avoided: [Spot], from: Spot, to: Spot, moves: Int) -> Bool {
  from == to
    or (moves > 0 and Spot.all.any(next => {
      (paths.has((from, next)) or paths.has((next, from)))
        and not avoided.has(next)
        and reaches(paths, avoided, next, to, moves - 1)
    }))
}

test "of two equal routes, the one that was written first is taken" {
  floor = floor_of([(:a, :c), (:a, :b), (:b, :d), (:c, :d)])
  expect floor.first_stop("a", "d", Set()) == "c"
}

test "the first stop is on a shortest route" (paths: List<(Spot, Spot)>, avoid: Spot?) {
  avoided = Spot.all.filter(spot => avoid == spot)
  names = Set.of(avoided.map(spot => "{spot.name}"))
  stop = floor_of(paths).first_stop("a", "e", names)
  expect (stop is not none) == reaches(paths, avoided, :a, :e, 4)

  name = stop else return
  next = Spot.from_name(name) else panic("not a spot")
  expect reaches(paths, avoided, :a, next, 1)
  for moves in 1..=4 {
    expect reaches(paths, avoided, :a, :e, moves) == reaches(paths, avoided, next, :e, moves - 1)
  }
}
