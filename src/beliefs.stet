// What one robot believes, and who supplied each belief.
import ./facts { Fact, Value }

// `message` is the trace entry in which the speaker sent the news. `was_seen` is true if the news
// began as some robot's sighting.
pub type Source = sight | word(speaker: Text, message: Int, was_seen: Bool)

pub fn Source.began_as_sighting(self) -> Bool { self is :sight | :word(_, _, true) }

pub fn Source.message(self) -> Int? {
  if self is :word(_, sent, _) { sent } else { none }
}

pub const own_eyes = "sight"

// What `from` matches in a plan.
pub fn Source.supplier(self) -> Value {
  match self {
    :sight => :name(own_eyes)
    :word(speaker, _, _) => :name(speaker)
  }
}

// `as_of` is the tick at which the fact was first-hand knowledge, however long it then took to
// arrive. A denial, whose `is_true` is false, is kept so that older news can't undo it. For news
// that didn't begin as a sighting, `first_said` is the entry of the message that it began with.
pub data Belief {
  fact: Fact,
  is_true: Bool = true,
  as_of: Int,
  source: Source,
  first_said: Int = 0,
}

pub Belief is Shown {
  fn text(self) -> Text {
    if @is_true { "{@fact}" } else { "not {@fact}" }
  }
}

// Old news changes nothing. Any other news takes the place of what was held on its topic.
pub type Revision =
  | redundant                    // old news that agrees with what's believed
  | outdated                     // old news that contradicts it
  | renewed                      // it agrees, and the belief now has its age and its supplier
  | new_supplier(former: Value)  // the same, when it's a report of a fact from someone else
  | changed(lost: Fact?)         // `lost` is the fact that the news contradicted

pub type Beliefs {
  pub readonly by_topic: Map<Fact, Belief> = Map(),

  // When the robot last looked for each percept, by its name, at each place. A look refutes older
  // news even if no belief is left of it, as when the shelf was bare or the robot has forgotten.
  looked: Map<(Text, Value), Int> = Map(),
}
  // Each belief is filed under its own topic, so no two contradict each other.
  claim every topic, belief in @by_topic { belief.fact.topic() == topic }

pub fn Beliefs.new() -> Beliefs { Beliefs {} }

pub fn Beliefs.about(self, fact: Fact) -> read Belief? { @by_topic.get(fact.topic()) }

pub fn Beliefs.holds(self, fact: Fact) -> Bool {
  @about(fact) is some(held) and held.is_true and held.fact == fact
}

// The newer of two reports wins. Within a tick a sighting does, or else what was said later. No two
// reports can each replace the other, so gossip that keeps its age can't go around forever. Nor can
// one replace itself, so an echo doesn't change the supplier.
fn Beliefs.is_outdated(self, news: Belief) -> Bool {
  if news.source is :sight { return false }
  if news.fact.values.first() is some(place) {
    if @looked.get((news.fact.name, place)) is some(tick) and news.as_of <= tick { return true }
  }

  held = @about(news.fact) else return false
  if news.as_of != held.as_of { return news.as_of < held.as_of }
  held.source.began_as_sighting()
    or (not news.source.began_as_sighting() and news.first_said <= held.first_said)
}

// Whether the news is of a shelf or a way at which the robot has looked since.
spec fn Beliefs.has_looked_since(self, news: Belief) -> Bool {
  any (percept, place), tick in @looked {
    news.fact.name == percept and news.fact.values.first() == place and tick >= news.as_of
  }
}

// Whether the robot has this very report or a later one on the topic, or a sighting that's as late.
spec fn Beliefs.knows_better(self, news: Belief) -> Bool {
  held = @by_topic.get(news.fact.topic()) else return false
  match (held.source, news.source) {
    (:word(_, _, false), :word(_, _, false)) =>
      (held.as_of, held.first_said) >= (news.as_of, news.first_said)
    (:word(_, _, false), _) => held.as_of > news.as_of
    (_, _) => held.as_of >= news.as_of
  }
}

// Whether the news is the belief that's held, told again, whoever it has passed through.
spec fn Belief.echoes(self, held: Belief) -> Bool {
  @source is :word(_, _, was_seen)
    and was_seen == (held.source is :sight | :word(_, _, true))
    and Belief { ..self, source: held.source } == held
}

spec fn Beliefs.answer_to(self, topic: Fact) -> Fact? {
  if @by_topic.get(topic) is some(held) and held.is_true { held.fact } else { none }
}

pub fn Beliefs.revise(edit self, news: Belief) -> Revision {
  // A robot believes its eyes, and any hearsay that isn't old. Only the news's own topic changes.
  spec topic = news.fact.topic()
  spec is_old = news.source is not :sight
    and ((old self).has_looked_since(news) or (old self).knows_better(news))
  claim if is_old { identical(self, old self) } else { @by_topic.get(topic) == news }
  claim every other: Fact {
    other == topic or @by_topic.get(other) == (old @by_topic).get(other)
  }

  claim identical(@looked, old @looked)

  // The result says whether a belief changed, and which one was lost, since plans react to that.
  spec believed = (old self).answer_to(topic)
  spec former = (old @by_topic).get(topic)?.source.supplier()
  claim if (believed == news.fact) == news.is_true {
    if is_old {
      result is :redundant
    } else if news.is_true and news.source is not :sight and former != news.source.supplier() {
      result is :new_supplier(named) and named == former
    } else {
      result is :renewed
    }
  } else if is_old {
    result is :outdated
  } else {
    result == :changed(believed)
  }

  // Nothing is believed afterward but the news and what was believed before.
  claim every key, belief in @by_topic { belief == news or (old @by_topic).get(key) == belief }

  // An echo changes nothing, not even the supplier, and gives nothing to trace or react to.
  claim if (old @by_topic).get(topic) is some(held) and news.echoes(held) {
    identical(self, old self) and result is :redundant
  }

  // Hearsay never replaces a sighting that's as recent, whoever made it.
  claim every key, seen in old @by_topic {
    if seen.source is :sight | :word(_, _, true)
        and news.source is not :sight
        and news.as_of <= seen.as_of {
      @by_topic.get(key) == seen
    }
  }

  is_known = @holds(news.fact) == news.is_true
  if @is_outdated(news) {
    return if is_known { :redundant } else { :outdated }
  }

  replaced = @by_topic.put(news.fact.topic(), news)
  if not is_known {
    return :changed(if replaced is some(held) and held.is_true { held.fact } else { none })
  }

  if not news.is_true or news.source is :sight { return :renewed }
  supplier = replaced?.source.supplier() else panic("it was believed")
  if supplier == news.source.supplier() { :renewed } else { :new_supplier(supplier) }
}

pub spec fn Beliefs.last_look(self, percept: Text, place: Text) -> Int? {
  @looked.get((percept, :name(place)))
}

pub fn Beliefs.record_look(edit self, percept: Text, place: Text, tick: Int) {
  claim every key: (Text, Value) {
    @looked.get(key) == if key == (percept, :name(place)) { tick } else { (old @looked).get(key) }
  }

  @looked[(percept, :name(place))] = tick
}

pub fn Beliefs.forget(edit self, fact: Fact) {
  claim every key: Fact {
    @by_topic.get(key) == if key == fact.topic() { none } else { (old @by_topic).get(key) }
  }

  claim identical(@looked, old @looked)

  topic = fact.topic()
  @by_topic.retain((other, _) => other != topic)
}
