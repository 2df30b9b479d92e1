// How a robot takes in what it sees and hears, and starts reacting to it.
part of robot

// Something that plans may react to.
type Stimulus =
  | change(Prompt)                                    // a belief was gained or lost
  | new_supplier(Prompt, listeners: List<Candidate>)  // only who supplied it has changed

// Whether the letter is to this robot, and tells it of the belief.
spec fn conveys(letter: Letter, robot: Text, belief: Belief) -> Bool {
  (letter.message.to == robot or (letter.message.to == everyone and letter.from != robot))
    and letter.message.content is :tell(fact, is_true)
    and belief == letter.news(fact, is_true)
}

// The first half of a tick: the robot looks around, and then reads its mail. Reactions come last,
// so that their conditions aren't tested on half of the news.
pub fn Robot.perceive(edit self, view: View, mail: [Letter], edit journal: Journal) {
  // It comes to believe only what it sees, or what a letter tells it.
  claim every topic, belief in @beliefs.by_topic {
    (old @beliefs.by_topic).get(topic) == belief
      or view.supports(belief, old journal.tick)
      or any letter in mail { conveys(letter, old @name, belief) }
  }

  // It remembers that it has looked at this shelf, and at each way in its view.
  claim @beliefs.last_look("stock", view.place) == old journal.tick
  claim every (way, _) in view.ways { @beliefs.last_look("blocked", way) == old journal.tick }

  // Only a new goal instance starts with nothing tried.
  claim never uses Options.new except [Robot.take_on]

  // The journal has what the warehouse and the other robots did, so a robot only writes to it.
  claim never uses Journal.entry

  var stimuli = List<Stimulus>()
  @place = view.place
  for sighting in senses.sightings(view, @beliefs, @missed.take(), journal.tick) {
    stimuli.append(@learn(sighting, edit journal))
  }

  @beliefs.record_look("stock", view.place, journal.tick)
  for (way, _) in view.ways { @beliefs.record_look("blocked", way, journal.tick) }

  for letter in mail {
    if not letter.is_for(@name) { continue }
    match letter.message.content {
      :tell(fact, is_true) => stimuli.append(@learn(letter.news(fact, is_true), edit journal))
      :ask(fact) => @pursue(fact, letter.from, none, @new_intention(), letter.sent, edit journal)
      :delegate(fact) => {
        id = @pursue(fact, letter.from, none, @new_intention(), letter.sent, edit journal)
        @assignments[letter.sent] = id
      }
      :cancel(goals) => @drop_matching(goals, letter.sent, edit journal)
      :withdraw(_, delegation) => @drop_assignment(delegation, letter.sent, edit journal)
    }
  }

  for stimulus in stimuli { @react(stimulus, edit journal) }
}

fn Robot.learn(edit self, news: Belief, edit journal: Journal) -> List<Stimulus> {
  match @beliefs.revise(news) {
    :redundant | :renewed => []
    :outdated => {
      journal.record(Entry { actor: @name, event: :ignored(news), cause: news.source.message() })
      []
    }
    :new_supplier(former) => {
      listeners = @new_listeners(news, former)
      if listeners.is_empty() {
        []
      } else {
        [:new_supplier(@notice(news, edit journal), listeners)]
      }
    }
    :changed(lost) => changes(@notice(news, edit journal), lost, news.is_true)
  }
}

fn occasion_of(news: Belief) -> Occasion {
  Occasion { trigger: :belief, fact: news.fact, supplier: news.source.supplier() }
}

// Traces the news, and returns the prompt for a reaction to believing it.
fn Robot.notice(self, news: Belief, edit journal: Journal) -> Prompt {
  occasion = occasion_of(news)

  // The trace already shows where a robot goes and what it picks up.
  if Percept.from_name(news.fact.name) is some(:at | :holding) {
    return Prompt { occasion, grounds: [:belief(news)] }
  }

  entry = Entry { actor: @name, event: :learned(news), cause: news.source.message() }
  Prompt { occasion, cause: journal.record(entry) }
}

// A new count is both a loss and a gain, in that order. A denial gains nothing.
fn changes(take gain: Prompt, lost: Fact?, is_true: Bool) -> List<Stimulus> {
  var stimuli = List<Stimulus>()
  if lost is some(fact) {
    occasion = Occasion { ..gain.occasion, trigger: :lost, fact }
    stimuli.push(:change(Prompt { ..gain, occasion }))
  }

  if is_true { stimuli.push(:change(gain)) }
  stimuli
}

// The plans whose triggers fit the news, and didn't fit it from its former supplier.
fn Robot.new_listeners(self, news: Belief, former: Value) -> List<Candidate> {
  occasion = occasion_of(news)
  fitting = choice.candidates(@plans, @name, occasion)
  fitted = choice.candidates(@plans, @name, Occasion { ..occasion, supplier: former })
  fitting.filter(candidate => fitted.all(other => other.plan != candidate.plan))
}

fn Robot.react(edit self, stimulus: Stimulus, edit journal: Journal) {
  match stimulus {
    :change(prompt) => {
      @start_reactions(prompt, choice.candidates(@plans, @name, prompt.occasion), edit journal)
    }
    :new_supplier(prompt, listeners) => @start_reactions(prompt, listeners, edit journal)
  }
}

// Every plan that applies gets an intention of its own, so one role's reaction can't hide
// another's.
fn Robot.start_reactions(
  edit self,
  prompt: Prompt,
  candidates: [Candidate],
  edit journal: Journal,
) {
  for candidate in candidates {
    if solve(@plans[candidate.plan].condition, @beliefs, candidate.bindings) is not none {
      @take_on(prompt, [candidate], none, @new_intention(), edit journal)
    }
  }
}
