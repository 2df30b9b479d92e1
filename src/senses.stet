// All that passes between a robot's mind and the warehouse: views come in, and actions go out.
import ./beliefs { Belief, Beliefs }
import ./facts { Fact, Value }

// `ways` has the robot's own place and each one next to it, and whether it's blocked.
pub data View { place: Text, load: Text?, stock: Map<Text, Int>, ways: List<(Text, Bool)> }

pub type Action = move(place: Text) | pick(item: Text) | put(item: Text)

pub table Refusal | reason: Str {
  no_way          | "the way is shut"
  hands_full      | "it's already holding something"
  none_here       | "there are none here"
  not_held        | "it isn't holding any"
  no_room         | "there's no room for more"
}

// Whether the view shows that the fact is true, or that it's false.
pub spec fn View.shows(self, fact: Fact, is_true: Bool) -> Bool {
  match fact.values {
    [:name(place)] if fact.name == "at" => is_true and place == @place
    [:name(item)] if fact.name == "holding" => is_true == (@load == item)
    [:name(place)] if fact.name == "blocked" => @ways.has((place, is_true))
    [:name(place), :name(item), :number(count)] if fact.name == "stock" => {
      is_true and place == @place and count == (@stock.get(item) else 0)
    }
    [:name(place), :number(_), :number(0)] if fact.name == "stock" => is_true and place == @place
    else => false
  }
}

pub spec fn View.supports(self, belief: Belief, tick: Int) -> Bool {
  belief.source is :sight and belief.as_of == tick and @shows(belief.fact, belief.is_true)
}

// A count of 0, unless the view has the item's count. A plan can reach for a number, which no shelf
// ever has.
fn View.lack_of(self, item: Value) -> Fact? {
  if item is :name(name) and @stock.has(name) { return none }
  Fact { name: "stock", values: [:name(@place), item, :number(0)] }
}

// Turns a view into beliefs. `held` is needed to notice what's missing, such as an item that the
// robot expected to find here. `missed` is an item that it has just reached for and found none of.
pub fn sightings(view: View, held: Beliefs, missed: Value?, tick: Int) -> List<Belief> {
  claim every belief in result { view.supports(belief, tick) }

  var seen: List<(Fact, Bool)> = [(facts.at(view.place), true)]
  for _, belief in held.by_topic {
    match belief.fact.values {
      [:name(item)] if belief.fact.name == "holding" and belief.is_true => {
        if view.load != item { seen.push((belief.fact, false)) }
      }
      [:name(place), item, _] if belief.fact.name == "stock" and place == view.place => {
        if view.lack_of(item) is some(lack) { seen.push((lack, true)) }
      }
      else => {}
    }
  }

  if view.load is some(item) { seen.push((facts.holding(item), true)) }
  for item, count in view.stock { seen.push((facts.stock(view.place, item, count), true)) }
  if missed is some(item) and view.lack_of(item) is some(lack) { seen.push((lack, true)) }

  for (place, is_blocked) in view.ways {
    invariant every (fact, is_true) in seen { view.shows(fact, is_true) }

    seen.push((facts.blocked(place), is_blocked))
  }

  seen.map(((fact, is_true)) => Belief { fact, is_true, as_of: tick, source: :sight })
}

test "a robot sees that an item is missing here, and that its hands are empty" {
  var held = Beliefs()
  for fact in [facts.stock("a", "nuts", 2), facts.stock("b", "nuts", 2), facts.holding("pins")] {
    _ = held.revise(Belief { fact, as_of: 1, source: :sight })
  }

  view = View { place: "a", load: none, stock: Map.of_pairs([("bolts", 1)]), ways: [("b", true)] }
  expect sightings(view, held, none, 2).map(belief => "{belief}").join(" ")
    == "at(a) stock(a, nuts, 0) not holding(pins) stock(a, bolts, 1) blocked(b)"
}

test "an item that was missed comes after the other counts, unless the shelf has it by now" {
  view = View { place: "a", load: none, stock: Map.of_pairs([("bolts", 1)]), ways: [("b", true)] }
  (missed, counts) =
    each(("nuts", "stock(a, bolts, 1) stock(a, nuts, 0)"), ("bolts", "stock(a, bolts, 1)"))

  expect sightings(view, Beliefs(), :name(missed), 2).map(belief => "{belief}").join(" ")
    == "at(a) {counts} blocked(b)"
}
