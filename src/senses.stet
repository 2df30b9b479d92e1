// All that passes between a robot's mind and the warehouse: views come in, and actions go out.
import ./beliefs { Belief, Beliefs }
import ./facts { Fact }

// `ways` has the robot's own place and each one next to it, and whether it's blocked.
pub data View { place: Text, load: Text?, stock: Map<Text, Int>, ways: List<(Text, Bool)> }

pub type Action = move(place: Text) | pick(item: Text) | put(item: Text)

pub table Refusal | reason: Str {
  no_way          | "the way is shut"
  hands_full      | "it's already holding something"
  none_here       | "there are none here"
  not_held        | "it isn't holding any"
  no_room         | "there's no room for more"
}

// Turns a view into beliefs. `held` is needed to notice what's missing, such as an item that the
// robot expected to find here.
pub fn sightings(view: View, held: Beliefs, tick: Int) -> List<Belief> {
  var seen: List<(Fact, Bool)> = [(facts.at(view.place), true)]
  for _, belief in held.by_topic {
    match belief.fact.values {
      [:name(item)] if belief.fact.name == "holding" and belief.is_true => {
        if view.load != item { seen.push((belief.fact, false)) }
      }
      [:name(place), :name(item), _] if belief.fact.name == "stock" and place == view.place => {
        if not view.stock.has(item) { seen.push((facts.stock(place, item, 0), true)) }
      }
      else => {}
    }
  }

  if view.load is some(item) { seen.push((facts.holding(item), true)) }
  for item, count in view.stock { seen.push((facts.stock(view.place, item, count), true)) }
  for (place, is_blocked) in view.ways { seen.push((facts.blocked(place), is_blocked)) }
  seen.map(((fact, is_true)) => Belief { fact, is_true, as_of: tick, source: :sight })
}

test "a robot sees that an item is missing here, and that its hands are empty" {
  var held = Beliefs()
  for fact in [facts.stock("a", "nuts", 2), facts.stock("b", "nuts", 2), facts.holding("pins")] {
    _ = held.revise(Belief { fact, as_of: 1, source: :sight })
  }

  view = View { place: "a", load: none, stock: Map.of_pairs([("bolts", 1)]), ways: [("b", true)] }
  expect sightings(view, held, 2).map(belief => "{belief}").join(" ")
    == "at(a) stock(a, nuts, 0) not holding(pins) stock(a, bolts, 1) blocked(b)"
}
