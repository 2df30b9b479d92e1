// Finds a robot's way from the floor plan and from which places it believes are blocked.
import ./beliefs { Belief, Beliefs }
import ./conditions { Ground }
import ./floor { Floor }

// `stop` is none if there's no way. `grounds` has just the beliefs that made a difference to it.
pub data Way { stop: Text?, grounds: List<Ground> }

pub fn way(floor: Floor, beliefs: Beliefs, from: Str, to: Str) -> Way {
  obstacles = beliefs.by_topic.filter_map((_, belief) => obstacle(belief))
  var avoided = Set.of(obstacles.map(((place, _)) => place))
  stop = floor.first_stop(from, to, avoided)
  if obstacles.is_empty() or stop == floor.first_stop(from, to, Set()) {
    return Way { stop, grounds: [] }
  }

  var grounds = List<Ground>()
  for (place, belief) in obstacles {
    avoided.swap_remove(place)
    if floor.first_stop(from, to, avoided) != stop {
      avoided.add(place)
      grounds.push(:belief(belief))
    }
  }

  Way { stop, grounds }
}

fn obstacle(belief: Belief) -> (Text, Belief)? {
  [:name(place)] = belief.fact.values else return none
  if belief.is_true and belief.fact.name == "blocked" { (place, belief) } else { none }
}
