import ./plain_beliefs { Memory }

fn seen(fact: Fact, tick: Int) -> Belief { Belief { fact, as_of: tick, source: :sight } }

fn heard(fact: Fact, as_of: Int) -> Belief {
  Belief { fact, as_of, source: :word("bob", 1, false) }
}

fn bolts(count: Int) -> Fact { facts.stock("north", "bolts", count) }

test "a new count replaces the old one" {
  var beliefs = Beliefs()
  expect beliefs.revise(heard(bolts(3), 1)) == :changed(none)
  expect beliefs.revise(seen(bolts(0), 2)) == :changed(bolts(3))
  expect beliefs.holds(bolts(0)) and not beliefs.holds(bolts(3))
}

test "seeing what was heard changes only the source" {
  var beliefs = Beliefs()
  _ = beliefs.revise(heard(bolts(3), 1))
  expect beliefs.revise(seen(bolts(3), 4)) == :renewed
  expect beliefs.about(bolts(3)) == seen(bolts(3), 4)
}

test "a report of what's believed counts only if it's newer, and says if its speaker is new" {
  var beliefs = Beliefs()
  _ = beliefs.revise(seen(bolts(3), 4))
  expect beliefs.revise(heard(bolts(3), 4)) == :redundant
  expect beliefs.revise(heard(bolts(3), 5)) == :new_supplier(:name("sight"))
  expect beliefs.revise(heard(bolts(3), 6)) == :renewed
}

test "news has to be newer than a sighting, and said later than other news" {
  var beliefs = Beliefs()
  _ = beliefs.revise(seen(bolts(0), 5))
  expect beliefs.revise(heard(bolts(3), each(4, 5))) == :outdated
  expect beliefs.revise(heard(bolts(3), 7)) == :changed(bolts(0))
  expect beliefs.revise(heard(bolts(2), 6)) == :outdated
  expect beliefs.revise(Belief { ..heard(bolts(2), 7), first_said: 1 }) == :changed(bolts(3))
}

test "having seen a clear way refutes older news that it's blocked" {
  var beliefs = Beliefs()
  ramp = facts.blocked("ramp")
  expect beliefs.revise(Belief { ..seen(ramp, 5), is_true: false }) == :renewed
  expect beliefs.revise(heard(ramp, 4)) == :outdated
  expect beliefs.revise(heard(ramp, 6)) == :changed(none)
  expect beliefs.revise(Belief { ..heard(ramp, 7), is_true: false }) == :changed(ramp)
}

test "having seen a bare shelf refutes older news of any item on it" {
  var beliefs = Beliefs()
  beliefs.record_look("stock", "north", 5)
  expect beliefs.revise(heard(bolts(3), 5)) == :outdated
  expect beliefs.revise(heard(bolts(3), 6)) == :changed(none)
}

test "forgetting one fact leaves the others" {
  var beliefs = Beliefs()
  for fact in [bolts(1), facts.at("dock")] { _ = beliefs.revise(seen(fact, 1)) }
  beliefs.forget(bolts(1))
  expect beliefs.by_topic.values() == [seen(facts.at("dock"), 1)]
}

// With two places and few ticks, reports often clash or tie.
type Spot = north | south
type Few = Int where 0 <= it <= 2
type Origin = own_sighting | sighting_of_another | operator

type Lesson =
  | count(Spot, count: Few, age: Few, Origin)
  | way(Spot, is_blocked: Bool, age: Few, Origin)
  | visit(Spot)
  | glimpse(Spot)

test "beliefs are revised as in a plain list" (lessons: List<Lesson>) {
  var beliefs = Beliefs(), memory = Memory {}, tick = 3
  for number, lesson in lessons {
    (fact, is_true, age, origin) = match lesson {
      :count(spot, count, age, origin) =>
        (facts.stock(spot.name, "bolts", count), true, age, origin)
      :way(spot, is_blocked, age, origin) => (facts.blocked(spot.name), is_blocked, age, origin)
      :visit(spot) => {
        tick += 1
        beliefs.record_look("stock", spot.name, tick)
        memory.visits.push((tick, :name(spot.name)))
        continue
      }
      :glimpse(spot) => {
        tick += 1
        beliefs.record_look("blocked", spot.name, tick)
        memory.glimpses.push((tick, :name(spot.name)))
        continue
      }
    }

    news = if origin is :own_sighting {
      Belief { ..seen(fact, tick), is_true }
    } else {
      source = Source.word("bob", number, origin is :sighting_of_another)
      first_said = if origin is :operator { number % 3 } else { 0 }
      Belief { fact, is_true, as_of: tick - age, source, first_said }
    }

    _ = beliefs.revise(news)
    if not memory.is_old(news) { memory.keep(news) }
    expect beliefs.by_topic.values() == memory.known
  }
}
