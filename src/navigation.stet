// Finds a robot's way from the floor plan and from which places it believes are blocked.
import ./beliefs { Belief, Beliefs }
import ./conditions { Ground }
import ./floor { Floor }

// `stop` is none if there's no way. `grounds` has just the beliefs that made a difference to it.
pub data Way { stop: Text?, grounds: List<Ground> }

pub fn way(floor: Floor, beliefs: Beliefs, from: Str, to: Str) -> Way {
  obstacles = beliefs.by_topic.filter_map((_, belief) => obstacle(belief))
  var avoided = Set.of(obstacles.map(((place, _)) => place))
  var route = floor.route(from, to, avoided)
  stop = copy route?.first_stop
  if obstacles.is_empty() or stop == floor.first_stop(from, to, Set()) {
    return Way { stop, grounds: [] }
  }

  // Each obstacle in turn is lifted, and put back as a ground if that changes the stop. A search
  // for each would be slow, so they're lifted in batches. If a whole batch changes neither the stop
  // nor the length, then no part of it does. Any other batch is halved.
  var grounds = List<Ground>(), batches: List<(Int, Int)> = [(0, obstacles.size)]
  while batches.pop() is some((start, end)) {
    is_single = end - start == 1
    for (place, _) in obstacles[start..end] { avoided.swap_remove(place) }
    lifted = floor.route(from, to, avoided)
    if lifted == route or (is_single and lifted?.first_stop == stop) {
      route = lifted
      continue
    }

    for (place, _) in obstacles[start..end] { avoided.add(place) }
    if is_single {
      grounds.push(:belief(obstacles[start].1))
    } else {
      middle = (start + end) / 2
      batches.extend([(middle, end), (start, middle)])
    }
  }

  Way { stop, grounds }
}

fn obstacle(belief: Belief) -> (Text, Belief)? {
  [:name(place)] = belief.fact.values else return none
  if belief.is_true and belief.fact.name == "blocked" { (place, belief) } else { none }
}
