// What one robot believes, and who supplied each belief.
import ./facts { Fact, Value }

// `message` is the trace entry in which the speaker sent the news. `was_seen` is true if the news
// began as some robot's sighting.
pub type Source = sight | word(speaker: Text, message: Int, was_seen: Bool)

pub fn Source.began_as_sighting(self) -> Bool { self is :sight | :word(_, _, true) }

pub const own_eyes = "sight"

// What `from` matches in a plan.
pub fn Source.supplier(self) -> Value {
  match self {
    :sight => :name(own_eyes)
    :word(speaker, _, _) => :name(speaker)
  }
}

// `as_of` is the tick at which the fact was first-hand knowledge, however long it then took to
// arrive. A denial, whose `is_true` is false, is kept so that older news can't undo it.
pub data Belief { fact: Fact, is_true: Bool = true, as_of: Int, source: Source }

pub Belief is Shown {
  fn text(self) -> Text {
    if @is_true { "{@fact}" } else { "not {@fact}" }
  }
}

// `lost` is the fact that the news contradicted.
pub type Revision = already_known | outdated | changed(lost: Fact?)

pub type Beliefs {
  pub readonly by_topic: Map<Fact, Belief> = Map(),

  // When the robot last counted the stock at each place. An item that it didn't see there leaves no
  // belief, but still refutes older news.
  counted: Map<Value, Int> = Map(),
}
  // Each belief is filed under its own topic, so no two contradict each other.
  claim every topic, belief in @by_topic { belief.fact.topic() == topic }

pub fn Beliefs.new() -> Beliefs { Beliefs {} }

pub fn Beliefs.about(self, fact: Fact) -> read Belief? { @by_topic.get(fact.topic()) }

pub fn Beliefs.holds(self, fact: Fact) -> Bool {
  @about(fact) is some(held) and held.is_true and held.fact == fact
}

// The newer of two reports wins, and in a tie, a sighting does. So gossip can't go around forever.
fn Beliefs.is_outdated(self, news: Belief) -> Bool {
  if news.source is :sight { return false }
  if news.fact.name == "stock" and news.fact.values.first() is some(place) {
    if @counted.get(place) is some(tick) and news.as_of <= tick { return true }
  }

  held = @about(news.fact) else return false
  news.as_of < held.as_of or (news.as_of == held.as_of and held.source.began_as_sighting())
}

pub fn Beliefs.revise(edit self, news: Belief) -> Revision {
  // Nothing is believed afterward but the news and what was believed before.
  claim every topic, belief in @by_topic { belief == news or (old @by_topic).get(topic) == belief }

  // A robot believes its eyes.
  claim if news.source is :sight { @by_topic.get(news.fact.topic()) == news }

  // Hearsay never replaces a sighting that's as recent, whoever made it.
  claim every topic, seen in old @by_topic {
    if seen.source is :sight | :word(_, _, true)
        and news.source is not :sight
        and news.as_of <= seen.as_of {
      @by_topic.get(topic) == seen
    }
  }

  is_known = @holds(news.fact) == news.is_true
  if @is_outdated(news) {
    return if is_known { :already_known } else { :outdated }
  }

  replaced = @by_topic.put(news.fact.topic(), news)
  if is_known { return :already_known }
  :changed(if replaced is some(held) and held.is_true { held.fact } else { none })
}

pub fn Beliefs.record_count(edit self, place: Str, tick: Int) { @counted[:name(place)] = tick }

pub fn Beliefs.forget(edit self, fact: Fact) {
  topic = fact.topic()
  @by_topic.retain((other, _) => other != topic)
}
