// Expressions that make values, and patterns that match them.
//
// The parser numbers a plan's variables in the order in which they get their values. So bindings
// are just a list, and a variable is a position that's already in it.
import ./facts { Fact, Value, call_text }

pub type Operand = constant(Value) | variable(Int)
pub type Sign = plus | minus
pub data Expression { first: Operand, rest: List<(Sign, Operand)> = [], line: Int }

// A mistake in the program that only shows when it runs, such as adding 1 to a name.
pub data Mistake { line: Int, message: Text }

fn Operand.value(self, bindings: [Value]) -> Value {
  match self {
    :constant(value) => value
    :variable(position) => bindings[position]
  }
}

fn as_number(value: Value, line: Int) -> Int {
  :number(number) = value else fail Mistake { line, message: "{value} isn't a number" }
  number
}

pub fn Expression.value(self, bindings: [Value]) -> Value {
  if @rest.is_empty() { return @first.value(bindings) }
  var total = as_number(@first.value(bindings), @line)
  for (sign, operand) in @rest {
    number = as_number(operand.value(bindings), @line)
    next = if sign is :plus { total.checked_add(number) } else { total.checked_sub(number) }
    total = next else fail Mistake { line: @line, message: "the result doesn't fit in 64 bits" }
  }

  :number(total)
}

pub fn Expression.number(self, bindings: [Value]) -> Int { as_number(@value(bindings), @line) }

// The variables that it uses.
pub fn Expression.variables(self) -> List<Int> {
  operands = [@first] + @rest.map(((_, operand)) => operand)
  operands.filter_map(operand => if operand is :variable(position) { position } else { none })
}

// Returns none if a variable has no value yet, or if working it out would be a mistake.
fn Expression.known_value(self, bindings: [Value]) -> Value? {
  if @variables().any(position => position >= bindings.size) { return none }
  @value(bindings) catch Mistake(_) { return none }
}

// A fact whose values are still to be worked out.
pub data Template { name: Text, arguments: List<Expression> = [] }

pub fn Template.fact(self, bindings: [Value]) -> Fact {
  Fact { name: @name, values: @arguments.map(argument => argument.value(bindings)) }
}

// `bind` gives the next variable its value.
pub type Argument = anything | bind | equal(Expression)

pub fn Argument.accepts(self, value: Value, edit bindings: List<Value>) -> Bool {
  match self {
    :anything => {}
    :bind => bindings.push(value)
    :equal(expression) => return expression.value(bindings) == value
  }

  true
}

pub data Pattern { name: Text, arguments: List<Argument> = [] }

// Returns `bindings` and the values of the pattern's new variables, or none if it doesn't match.
pub fn Pattern.bind(self, fact: Fact, bindings: [Value]) -> List<Value>? {
  if fact.name != @name or fact.values.size != @arguments.size { return none }
  var extended = copy bindings
  for at, argument in @arguments {
    if not argument.accepts(fact.values[at], edit extended) { return none }
  }

  extended
}

// What the pattern is looking for, as far as that's known before it's matched.
pub fn Pattern.outline(self, bindings: [Value]) -> Filter {
  values = @arguments.map(argument => {
    if argument is :equal(expression) { expression.known_value(bindings) } else { none }
  })

  Filter { name: @name, values }
}

// A pattern whose values are known, so that it means the same outside its plan. A value that's none
// matches anything.
pub data Filter { name: Text, values: List<Value?> = [] }

// The filter that matches just this fact.
pub fn Filter.of(fact: Fact) -> Filter {
  Filter { name: fact.name, values: fact.values.map(value => some(value)) }
}

pub Filter is Shown {
  fn text(self) -> Text {
    call_text(@name, @values.map(wanted => wanted.map(value => "{value}") else "_"))
  }
}

pub fn Filter.matches(self, fact: Fact) -> Bool {
  fact.name == @name
    and fact.values.size == @values.size
    and every at in 0..@values.size { @values[at] is none or @values[at] == fact.values[at] }
}

// Whether the fact matches, or would with another answer on its topic, such as another count.
pub fn Filter.concerns(self, fact: Fact) -> Bool {
  if fact.name != @name or fact.values.size != @values.size { return false }
  topic = fact.topic()
  Filter { name: @name, values: @values.first_items(topic.values.size) }.matches(topic)
}

// Returns the only fact that matches, or none if the filter has a wildcard.
pub fn Filter.exact(self) -> Fact? {
  var values = List<Value>()
  for value in @values { values.push(try value) }
  Fact { name: @name, values }
}

// A pattern that gives no variable a value. An argument that's none matches anything.
pub data Selector { name: Text, arguments: List<Expression?> = [] }

pub fn Selector.filter(self, bindings: [Value]) -> Filter {
  values = @arguments.map(argument => argument.map(expression => expression.value(bindings)))
  Filter { name: @name, values }
}
