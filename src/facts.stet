// The words that beliefs, goals and messages are made of.

pub type Value = name(Text) | number(Int)

pub Value is Shown {
  fn text(self) -> Text {
    match self {
      :name(name) => name
      :number(number) => "{number}"
    }
  }
}

// The value that's shown as this text. No name begins with a digit or a sign.
pub fn Value.spelled(text: Str) -> Value {
  if text.to_int() is some(number) { :number(number) } else { :name(text) }
}

// A belief such as `stock(north, bolts, 3)`, or a goal such as `deliver(bolts)`.
pub data Fact { name: Text, values: List<Value> = [] }

pub Fact is Shown {
  fn text(self) -> Text { call_text(@name, @values.map(value => "{value}")) }
}

pub fn call_text(name: Str, arguments: [Text]) -> Text {
  if arguments.is_empty() { name } else { "{name}({arguments.join(", ")})" }
}

// The facts that a robot can see for itself. The first `topic_size` values say what a fact is
// about, and the rest are the answer. The robot's own place and load would mislead anyone else.
pub table Percept | size: Size | topic_size: Size | can_be_told: Bool | usage: Str {
  at              | 1          | 0                | false             | "at(Place)"
  holding         | 1          | 1                | false             | "holding(Item)"
  stock           | 3          | 2                | true              | "stock(Place, Item, Count)"
  blocked         | 1          | 1                | true              | "blocked(Place)"
}

// Two facts with the same topic can't both be true, like two counts of the same item on one shelf.
pub fn Fact.topic(self) -> Fact {
  percept = Percept.from_name(@name) else return self
  Fact { name: @name, values: @values.first_items(percept.topic_size) }
}

// A percept with the wrong kinds of values is one that no sighting would ever correct.
pub fn Fact.is_well_formed(self) -> Bool {
  match Percept.from_name(@name) {
    none => true
    some(:at | :holding | :blocked) => @values is [:name(_)]
    some(:stock) => @values is [:name(_), :name(_), :number(count)] and count >= 0
  }
}

pub fn at(place: Str) -> Fact { Fact { name: "at", values: [:name(place)] } }
pub fn holding(item: Str) -> Fact { Fact { name: "holding", values: [:name(item)] } }
pub fn blocked(place: Str) -> Fact { Fact { name: "blocked", values: [:name(place)] } }

pub fn stock(place: Str, item: Str, count: Int) -> Fact {
  Fact { name: "stock", values: [:name(place), :name(item), :number(count)] }
}

expect "{stock("north", "bolts", 3)}" == "stock(north, bolts, 3)"
expect "{Fact { name: "alarm" }}" == "alarm"
expect stock("north", "bolts", 3).topic() == stock("north", "bolts", 0).topic()
expect stock("north", "bolts", 3).topic() != stock("north", "nuts", 3).topic()
expect at("north").topic() == at("south").topic()
expect blocked("north").topic() != blocked("south").topic()
