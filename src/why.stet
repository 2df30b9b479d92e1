// Explains an entry of the trace by following its causes back to the script or to a sighting.
import ./beliefs { Belief }
import ./conditions { Ground }
import ./journal { Journal }
import ./trace

const margin = "        "
const detail = "          "

// The lines that go below the entry's own. A cause is always an earlier entry, so this ends.
pub fn explain(journal: Journal, number: Int) -> Text {
  var text = details(journal, number), at = number
  while journal.entry(at).cause is some(cause) {
    text.add("because {trace.line(journal, cause)}\n{details(journal, cause)}")
    at = cause
  }

  text
}

pub fn answer(journal: Journal, number: Int) -> Text {
  "{margin}{trace.line(journal, number)}\n{explain(journal, number)}"
}

fn details(journal: Journal, number: Int) -> Text {
  var text = ""
  entry = journal.entry(number)
  for ground in entry.grounds { text.add("{detail}{ground_text(journal, ground)}\n") }
  for setback in entry.setbacks {
    text.add("{detail}after {setback_text(journal, setback)}\n")
    for deeper in journal.entry(setback).setbacks {
      text.add("{detail}  after {setback_text(journal, deeper)}\n")
    }
  }

  text
}

fn setback_text(journal: Journal, number: Int) -> Text {
  "#{number}, where it {trace.deed(journal.entry(number))}"
}

fn ground_text(journal: Journal, ground: Ground) -> Text {
  match ground {
    :belief(belief) => "believing {belief}, {provenance(journal, belief)}"
    :no_belief(filter) => "knowing of no {filter}"
  }
}

// Names everyone who passed the belief on, back to whoever saw it or first said it.
fn provenance(journal: Journal, belief: Belief) -> Text {
  var text = "", held = belief
  while held.source is :word(speaker, message, _) {
    if not text.is_empty() { text.add(", who was ") }
    text.add("told by {speaker} at t{journal.tick_of(message)} (#{message})")
    [:belief(passed_on)] = journal.entry(message).grounds else return text
    held = passed_on
  }

  if text.is_empty() { "seen at t{held.as_of}" } else { "{text}, who saw it at t{held.as_of}" }
}
