// Puts the journal's entries into words.
import ./beliefs { Belief }
import ./choice { Occasion }
import ./facts
import ./journal { Entry, Journal }
import ./messages { Message }
import ./warehouse { Change }

// The line that the trace has for one entry.
pub fn line(journal: Journal, number: Int) -> Text {
  entry = journal.entry(number)
  tick = "t{journal.tick_of(number)}"
  "{"#{number}".pad_end(4)} {tick.pad_end(4)} {actor(entry).pad_end(9)} {deed(entry)}"
}

// A robot's name is followed by the intention that it's pursuing.
pub fn actor(entry: Entry) -> Text {
  if entry.subject is some(goal) { "{entry.actor}/{goal.intention}" } else { entry.actor }
}

pub fn goal_name(occasion: Occasion) -> Text {
  match occasion.trigger {
    :goal => "{occasion.fact}"
    :belief => "its reaction to {occasion.fact}"
    :lost => "its reaction to losing {occasion.fact}"
  }
}

fn goal_of(entry: Entry) -> Text {
  goal_name(entry.subject?.occasion else panic("this kind of entry is always about a goal"))
}

fn is_reaction(entry: Entry) -> Bool { entry.subject?.occasion.trigger is some(:belief | :lost) }

pub fn deed(entry: Entry) -> Text {
  match entry.event {
    :changed(change) => change_text(change)
    :sent(message) => message_text(message)
    :learned(belief) => learning_text(belief)
    :ignored(news) => "ignores old news from {news.source.supplier()}: {news}"
    :forgot(filter) => "forgets {filter}"
    :took_on(none) if is_reaction(entry) => "starts {goal_of(entry)}"
    :took_on(none) => "takes on {goal_of(entry)}"
    :took_on(some(_)) => "takes on the subgoal {goal_of(entry)}"
    :chose(plan, line) => "chooses plan {plan} (line {line}) for {goal_of(entry)}"
    :acted(:move(place)) => "moves to {place}"
    :acted(:pick(item)) => "picks up {item}"
    :acted(:put(item)) => "puts down {item}"
    :was_refused(:move(place), refusal) => "can't move to {place}: {refusal.reason}"
    :was_refused(:pick(item), refusal) => "can't pick up {item}: {refusal.reason}"
    :was_refused(:put(item), refusal) => "can't put down {item}: {refusal.reason}"
    :was_there(place) => "is already at {place}"
    :interrupted(intention) => "interrupts {entry.actor}/{intention}"
    :resumed => "resumes {goal_of(entry)}"
    :checked(line) => "finds that the condition on line {line} holds"
    :waited(ticks) => "has waited {ticks.with_noun("tick", "ticks")}"
    :plan_failed(plan, reason) => "abandons plan {plan} for {goal_of(entry)}: {reason}"
    :handler_failed(plan, reason) => "abandons the failure handler of plan {plan}: {reason}"
    :achieved if is_reaction(entry) => "finishes {goal_of(entry)}"
    :achieved => "achieves {goal_of(entry)}"
    :gave_up if entry.setbacks.is_empty() => "gives up {goal_of(entry)}: no plan applies"
    :gave_up => "gives up {goal_of(entry)}: no other plan applies"
    :chose_to_drop(goals) => "decides to drop {goals}"
    :dropped => "drops {goal_of(entry)}"
    :dropped_with_parent => "drops the subgoal {goal_of(entry)} too"
  }
}

fn change_text(change: Change) -> Text {
  match change {
    :stock(place, item, count) => "has {facts.stock(place, item, count)}"
    :block(place) => "blocks {place}"
    :unblock(place) => "unblocks {place}"
  }
}

fn message_text(message: Message) -> Text {
  match message.content {
    :tell(fact, true) => "tells {message.to} {fact}"
    :tell(fact, false) => "tells {message.to} not {fact}"
    :ask(goal) | :delegate(goal) => "asks {message.to} to {goal}"
    :cancel(goals) => "asks {message.to} to drop {goals}"
    :withdraw(goal, _) => "asks {message.to} to drop {goal}"
  }
}

fn learning_text(belief: Belief) -> Text {
  match belief.source {
    :sight => "sees {belief}"
    :word(speaker, _, _) => "hears {belief} from {speaker}"
  }
}
