// The record of a run. Each entry points back to the entries and the beliefs that led to it.
import ./beliefs { Belief }
import ./choice { Occasion }
import ./conditions { Ground }
import ./messages { Message }
import ./patterns { Filter }
import ./senses { Action, Refusal }
import ./warehouse { Change }

pub type Event =
  | changed(Change)
  | sent(Message)
  | learned(Belief)
  | ignored(Belief)
  | forgot(Filter)
  | took_on(parent: Int?)
  | chose(plan: Text, line: Int)
  | acted(Action)
  | was_refused(Action, Refusal)
  | was_there(place: Text)
  | interrupted(intention: Int)
  | resumed
  | checked(line: Int)
  | waited(ticks: Int)
  | plan_failed(plan: Text, reason: Text)
  | handler_failed(plan: Text, reason: Text)
  | achieved
  | gave_up
  | chose_to_drop(Filter)
  | dropped
  | dropped_with_parent

// The goal instance that an entry is about. `id` and `intention` are unique within one robot.
pub data Subject { id: Int, intention: Int, occasion: Occasion }

pub data Entry {
  actor: Text,
  event: Event,
  subject: Subject? = none,

  // The entry that this one followed from, such as the choice of the plan that took a step.
  cause: Int? = none,
  grounds: List<Ground> = [],

  // Entries for what had gone wrong before, such as the plans that this one is chosen instead of.
  setbacks: List<Int> = [],
}

// Entries are numbered from 1, and each is kept with its tick.
pub type Journal { pub readonly tick: Int = 0, entries: List<(Int, Entry)> = [] }

pub fn Journal.new() -> Journal { Journal {} }
pub fn Journal.start_tick(edit self) { @tick += 1 }
pub fn Journal.last_number(self) -> Int { @entries.size }
pub fn Journal.entry(self, number: Int) -> read Entry { @entries[number - 1].1 }
pub fn Journal.tick_of(self, number: Int) -> Int { @entries[number - 1].0 }

pub fn Journal.record(edit self, take entry: Entry) -> ignorable Int {
  @entries.push((@tick, entry))
  @entries.size
}
