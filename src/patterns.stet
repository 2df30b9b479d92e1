// Expressions that make values, and patterns that match them.
//
// The parser numbers a plan's variables in the order in which they get their values. So bindings
// are just a list, and a variable is a position that's already in it.
import ./facts { Fact, Value, call_text }

pub type Operand = constant(Value) | variable(Int)
pub type Sign = plus | minus
pub data Expression { first: Operand, rest: List<(Sign, Operand)> = [], line: Int }

// A mistake in the program that only shows when it runs, such as adding 1 to a name.
pub data Mistake { line: Int, message: Text }

fn Operand.value(self, bindings: [Value]) -> Value {
  match self {
    :constant(value) => value
    :variable(position) => bindings[position]
  }
}

fn as_number(value: Value, line: Int) -> Int {
  :number(number) = value else fail Mistake { line, message: "{value} isn't a number" }
  number
}

pub fn Expression.value(self, bindings: [Value]) -> Value {
  claim if succeeds { @gives(result, bindings) }

  if @rest.is_empty() { return @first.value(bindings) }
  var total = as_number(@first.value(bindings), @line)
  for (sign, operand) in @rest {
    number = as_number(operand.value(bindings), @line)
    next = if sign is :plus { total.checked_add(number) } else { total.checked_sub(number) }
    total = next else fail Mistake { line: @line, message: "the result doesn't fit in 64 bits" }
  }

  :number(total)
}

pub fn Expression.number(self, bindings: [Value]) -> Int { as_number(@value(bindings), @line) }

// The variables that it uses.
pub fn Expression.variables(self) -> List<Int> {
  claim every variable: Int {
    if @uses(variable) { result.has(variable) }
  }

  operands = [@first] + @rest.map(((_, operand)) => operand)
  operands.filter_map(operand => if operand is :variable(position) { position } else { none })
}

// Returns none if a variable has no value yet, or if working it out would be a mistake.
fn Expression.known_value(self, bindings: [Value]) -> Value? {
  if @variables().any(position => position >= bindings.size) { return none }
  @value(bindings) catch Mistake(_) { return none }
}

// A fact whose values are still to be worked out.
pub data Template { name: Text, arguments: List<Expression> = [] }

pub fn Template.fact(self, bindings: [Value]) -> Fact {
  Fact { name: @name, values: @arguments.map(argument => argument.value(bindings)) }
}

// `bind` gives the next variable its value.
pub type Argument = anything | bind | equal(Expression)

pub fn Argument.accepts(self, value: Value, edit bindings: List<Value>) -> Bool {
  match self {
    :anything => {}
    :bind => bindings.push(value)
    :equal(expression) => return expression.value(bindings) == value
  }

  true
}

pub data Pattern { name: Text, arguments: List<Argument> = [] }

// Returns `bindings` and the values of the pattern's new variables, or none if it doesn't match.
pub fn Pattern.bind(self, fact: Fact, bindings: [Value]) -> List<Value>? {
  claim if succeeds { (result is not none) == @fits(fact, bindings) }
  claim if succeeds and result is some(all) { all == bindings + picked(@arguments, fact.values) }

  if fact.name != @name or fact.values.size != @arguments.size { return none }
  var extended = copy bindings
  for at, argument in @arguments {
    invariant extended == bindings + picked(@arguments[..at], fact.values)

    if not argument.accepts(fact.values[at], edit extended) { return none }
  }

  extended
}

// What the pattern is looking for, as far as that's known before it's matched.
pub fn Pattern.outline(self, bindings: [Value]) -> Filter {
  values = @arguments.map(argument => {
    if argument is :equal(expression) { expression.known_value(bindings) } else { none }
  })

  Filter { name: @name, values }
}

// A pattern whose values are known, so that it means the same outside its plan. A value that's none
// matches anything.
pub data Filter { name: Text, values: List<Value?> = [] }

// The filter that matches just this fact.
pub fn Filter.of(fact: Fact) -> Filter {
  Filter { name: fact.name, values: fact.values.map(value => some(value)) }
}

pub Filter is Shown {
  fn text(self) -> Text {
    call_text(@name, @values.map(wanted => wanted.map(value => "{value}") else "_"))
  }
}

pub fn Filter.matches(self, fact: Fact) -> Bool {
  fact.name == @name
    and fact.values.size == @values.size
    and every at in 0..@values.size { @values[at] is none or @values[at] == fact.values[at] }
}

// Whether the fact matches, or would with another answer on its topic, such as another count.
pub fn Filter.concerns(self, fact: Fact) -> Bool {
  if fact.name != @name or fact.values.size != @values.size { return false }
  topic = fact.topic()
  Filter { name: @name, values: @values.first_items(topic.values.size) }.matches(topic)
}

// Returns the only fact that matches, or none if the filter has a wildcard.
pub fn Filter.exact(self) -> Fact? {
  var values = List<Value>()
  for value in @values { values.push(try value) }
  Fact { name: @name, values }
}

// A pattern that gives no variable a value. An argument that's none matches anything.
pub data Selector { name: Text, arguments: List<Expression?> = [] }

pub fn Selector.filter(self, bindings: [Value]) -> Filter {
  claim if succeeds {
    every fact: Fact { result.matches(fact) == @selects(fact, bindings) }
  }

  values = @arguments.map(argument => argument.map(expression => expression.value(bindings)))
  Filter { name: @name, values }
}

// The rest says what an expression and a pattern depend on, for the proofs about a condition's
// parts.

pub spec fn Expression.uses(self, variable: Int) -> Bool {
  @first == :variable(variable) or any (_, operand) in @rest { operand == :variable(variable) }
}

spec fn Operand.lookup(self, bindings: [Value]) -> Value? {
  match self {
    :constant(value) => value
    :variable(position) => bindings.get(position)
  }
}

spec fn Operand.amount(self, bindings: [Value]) -> Int {
  if @lookup(bindings) is some(:number(number)) { number } else { 0 }
}

spec fn sum_of(first: Operand, rest: [(Sign, Operand)], bindings: [Value]) -> Int {
  (sign, operand) = rest.last() else return first.amount(bindings)
  before = sum_of(first, rest[..rest.size - 1], bindings)
  if sign is :plus { before + operand.amount(bindings) } else { before - operand.amount(bindings) }
}

// Whether that's the expression's value, unless working it out is a mistake.
pub spec fn Expression.gives(self, value: Value, bindings: [Value]) -> Bool {
  if @rest.is_empty() { return @first.lookup(bindings) == value }
  value is :number(number) and number == sum_of(@first, @rest, bindings)
}

// The values that the arguments give to new variables.
pub spec fn picked(arguments: [Argument], values: [Value]) -> [Value] {
  claim if arguments.size <= values.size {
    result.size == arguments.count(argument => argument is :bind)
  }

  last = arguments.last() else return []
  before = picked(arguments[..arguments.size - 1], values)
  if last is :bind and values.get(arguments.size - 1) is some(value) {
    before + [value]
  } else {
    before
  }
}

pub spec fn accepts_at(arguments: [Argument], at: Int, values: [Value], bindings: [Value]) -> Bool {
  some(:equal(expression)) = arguments.get(at) else return true
  values.get(at) is some(value)
    and expression.gives(value, bindings + picked(arguments[..at], values))
}

pub spec fn Pattern.fits(self, fact: Fact, bindings: [Value]) -> Bool {
  fact.name == @name
    and fact.values.size == @arguments.size
    and every at in 0..@arguments.size { accepts_at(@arguments, at, fact.values, bindings) }
}

pub spec fn Selector.selects(self, fact: Fact, bindings: [Value]) -> Bool {
  fact.name == @name and fact.values.size == @arguments.size and every at, argument in @arguments {
    if argument is some(expression) { expression.gives(fact.values[at], bindings) }
  }
}

// An expression's value depends only on the variables that it uses.
pub proof fn gives_alike(expression: Expression, one: [Value], other: [Value]) {
  require every variable: Int {
    if expression.uses(variable) { one.get(variable) == other.get(variable) }
  }

  claim every value: Value {
    expression.gives(value, one) == expression.gives(value, other)
  }
}
