// What the operator and the robots say to each other.
import ./beliefs { Belief }
import ./facts { Fact }
import ./patterns { Filter }

// The person who wrote the script.
pub const operator = "operator"

// In place of a robot's name, this stands for every robot but the sender.
pub const everyone = "all"

pub type Content =
  | tell(Fact, is_true: Bool)
  | ask(goal: Fact)
  | delegate(goal: Fact)
  | cancel(goals: Filter)
  | withdraw(goal: Fact, delegation: Int)  // `delegation` is the entry that sent the goal

pub data Message { to: Text, content: Content }

// A message on its way. `sent` is its entry in the journal, and `tick` is when that was. If it
// passes on a count, a blockage or another belief, `basis` is the sender's own belief about that.
pub data Letter { from: Text, message: Message, sent: Int, tick: Int, basis: Belief? = none }

pub fn Letter.is_for(self, robot: Str) -> Bool {
  if @message.to == everyone { robot != @from } else { robot == @message.to }
}

// A tick's mail is read one group at a time, each in the order that it was sent. Robots send in the
// order that they were declared, which mustn't decide whether a cancel catches an ask.
pub fn Letter.reading_group(self) -> Int {
  if @from == operator { return 2 }
  if @message.content is :cancel(_) | :withdraw(_, _) { 1 } else { 0 }
}

// Passing news on doesn't make it any newer.
pub fn Letter.news(self, fact: Fact, is_true: Bool) -> Belief {
  claim result.fact == fact and result.is_true == is_true
  claim result.source is :word(speaker, message, _) and speaker == @from and message == @sent
  claim (result.as_of, result.first_said)
    == if @basis is some(belief) { (belief.as_of, belief.first_said) } else { (@tick, @sent) }
  claim (result.source is :word(_, _, true)) == (@basis?.source is some(:sight | :word(_, _, true)))

  was_seen = @basis is some(belief) and belief.source.began_as_sighting()
  Belief {
    fact,
    is_true,
    as_of: @basis?.as_of else @tick,
    source: :word(@from, @sent, was_seen),
    first_said: @basis?.first_said else @sent,
  }
}
