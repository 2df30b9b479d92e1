// How a robot takes in what it sees and hears, and starts reacting to it.
part of robot

// Whether the letter is to this robot, and tells it of the belief.
spec fn conveys(letter: Letter, robot: Text, belief: Belief) -> Bool {
  (letter.message.to == robot or (letter.message.to == everyone and letter.from != robot))
    and letter.message.content is :tell(fact, is_true)
    and belief == letter.news(fact, is_true)
}

// The first half of a tick: the robot looks around, and then reads its mail. Reactions come last,
// so that their conditions aren't tested on half of the news.
pub fn Robot.perceive(edit self, view: View, mail: [Letter], edit journal: Journal) {
  // It comes to believe only what it sees, or what a letter tells it.
  claim every topic, belief in @beliefs.by_topic {
    (old @beliefs.by_topic).get(topic) == belief
      or view.supports(belief, old journal.tick)
      or any letter in mail { conveys(letter, old @name, belief) }
  }

  // It remembers that it has looked at this shelf, and at each way in its view.
  claim @beliefs.last_look("stock", view.place) == old journal.tick
  claim every (way, _) in view.ways { @beliefs.last_look("blocked", way) == old journal.tick }

  // Only a new goal instance starts with nothing tried.
  claim never uses Options.new except [Robot.take_on]

  // The journal has what the warehouse and the other robots did, so a robot only writes to it.
  claim never uses Journal.entry

  var prompts = List<Prompt>()
  @place = view.place
  for sighting in senses.sightings(view, @beliefs, @missed.take(), journal.tick) {
    prompts.append(@learn(sighting, edit journal))
  }

  @beliefs.record_look("stock", view.place, journal.tick)
  for (way, _) in view.ways { @beliefs.record_look("blocked", way, journal.tick) }

  for letter in mail {
    if not letter.is_for(@name) { continue }
    match letter.message.content {
      :tell(fact, is_true) => prompts.append(@learn(letter.news(fact, is_true), edit journal))
      :ask(fact) => @pursue(fact, letter.from, none, @new_intention(), letter.sent, edit journal)
      :delegate(fact) => {
        id = @pursue(fact, letter.from, none, @new_intention(), letter.sent, edit journal)
        @assignments[letter.sent] = id
      }
      :cancel(goals) => @drop_matching(goals, letter.sent, edit journal)
      :withdraw(_, delegation) => @drop_assignment(delegation, letter.sent, edit journal)
    }
  }

  for prompt in prompts { @react(prompt, edit journal) }
}

// Returns the changes that plans may react to.
fn Robot.learn(edit self, news: Belief, edit journal: Journal) -> List<Prompt> {
  message: Int? = if news.source is :word(_, sent, _) { sent } else { none }
  revision = @beliefs.revise(news)
  if revision is :outdated {
    journal.record(Entry { actor: @name, event: :ignored(news), cause: message })
  }

  if revision is :already_known | :outdated { return [] }
  var prompt = Prompt {
    occasion: Occasion { trigger: :belief, fact: news.fact, supplier: news.source.supplier() },
  }

  if revision is :new_supplier(former) {
    prompt.former = former
    if @triggered(prompt).is_empty() { return [] }
  }

  // The trace already shows where a robot goes and what it picks up.
  if Percept.from_name(news.fact.name) is some(:at | :holding) {
    prompt.grounds.push(:belief(news))
  } else {
    prompt.cause = journal.record(Entry { actor: @name, event: :learned(news), cause: message })
  }

  var prompts = List<Prompt>()
  if revision is :changed(some(fact)) {
    prompts.push(Prompt {
      ..prompt,
      occasion: Occasion { ..prompt.occasion, trigger: :lost, fact },
    })
  }

  if news.is_true { prompts.push(prompt) }
  prompts
}

// The plans whose triggers fit. A new supplier only triggers those that didn't fit the former one.
fn Robot.triggered(self, prompt: Prompt) -> List<Candidate> {
  fitting = choice.candidates(@plans, @name, prompt.occasion)
  supplier = prompt.former else return fitting
  fitted = choice.candidates(@plans, @name, Occasion { ..prompt.occasion, supplier })
  fitting.filter(candidate => fitted.all(other => other.plan != candidate.plan))
}

// Every plan that applies gets an intention of its own, so one role's reaction can't hide
// another's.
fn Robot.react(edit self, prompt: Prompt, edit journal: Journal) {
  for candidate in @triggered(prompt) {
    if solve(@plans[candidate.plan].condition, @beliefs, candidate.bindings) is not none {
      @take_on(prompt, [candidate], none, @new_intention(), edit journal)
    }
  }
}
