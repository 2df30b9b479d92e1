// Reads the phrases that statements are made of: expressions, patterns and conditions.
import ./conditions { Comparison, Condition, Test, Tests, max_tests }
import ./facts { Percept }
import ./patterns { Argument, Expression, Operand, Pattern, Selector, Sign, Template }
import ./tokens { Tokens }

// A name that has to be declared somewhere in the file, perhaps further down.
pub type Mention = place(Text) | recipient(Text) | supplier(Text) | goal(name: Text, size: Size)

// `variables` has the ones with a value at this point of a plan, in the order that they got it.
pub data Reader { tokens: Tokens, variables: List<Text> = [], mentions: List<(Mention, Int)> = [] }

pub fn Reader.mention(edit self, take mention: Mention) {
  @mentions.push((mention, @tokens.line()))
}

fn Reader.operand(edit self) -> Operand {
  token = copy @tokens.peek()
  if token.kind is :word { return :constant(:name(@tokens.read(:word, "a name"))) }
  if token.kind is :variable {
    name = @tokens.read(:variable, "a variable")
    return :variable(@variables.find(name) else fail @tokens.mistake("{name} has no value here"))
  }

  sign = if @tokens.eat("-") { "-" } else { "" }
  :constant(:number(@tokens.number("a name, a number or a variable", sign)))
}

pub fn Reader.expression(edit self) -> Expression {
  var expression = Expression { line: @tokens.line(), first: @operand() }
  loop {
    sign: Sign = if @tokens.eat("+") { :plus } else if @tokens.eat("-") { :minus } else { break }
    expression.rest.push((sign, @operand()))
  }

  expression
}

// Reads an expression that stands for a place.
pub fn Reader.place(edit self) -> Expression {
  place = @expression()
  if place.first is :constant(value) { @mention(:place("{value}")) }
  place
}

// Reads an expression that stands for whoever a message is sent to.
pub fn Reader.recipient(edit self) -> Expression {
  recipient = @expression()
  if recipient.first is :constant(value) { @mention(:recipient("{value}")) }
  recipient
}

// Reads the optional `from` that follows a pattern.
pub fn Reader.supplier(edit self) -> Argument {
  if not @tokens.eat("from") { return :anything }
  supplier = @argument()
  if supplier is :equal(Expression { first: :constant(value), .. }) {
    @mention(:supplier("{value}"))
  }

  supplier
}

fn Reader.argument(edit self) -> Argument {
  if @tokens.eat("_") { return :anything }
  if @tokens.peek().kind is :variable and not @variables.has(@tokens.peek().text) {
    @variables.push(@tokens.read(:variable, "a variable"))
    return :bind
  }

  :equal(@expression())
}

// Reads `name` or `name(argument, …)`.
fn Reader.call<T, E>(edit self, argument: fn(edit Reader) -> T fails E) -> (Text, List<T>) {
  name = @tokens.read(:word, "the name of a belief or a goal")
  var arguments = List<T>()
  if @tokens.eat("(") {
    arguments.push(argument(edit self))
    while @tokens.eat(",") { arguments.push(argument(edit self)) }
    @tokens.demand(")")
  }

  (name, arguments)
}

pub fn Reader.pattern(edit self) -> Pattern {
  (name, arguments) = @call(reader => reader.argument())
  Pattern { name, arguments }
}

pub fn Reader.template(edit self) -> Template {
  (name, arguments) = @call(reader => reader.expression())
  Template { name, arguments }
}

pub fn Reader.selector(edit self) -> Selector {
  (name, arguments) = @call<Expression?>(reader => {
    if reader.tokens.eat("_") { none } else { reader.expression() }
  })

  Selector { name, arguments }
}

// Looks ahead at a belief, and checks it if it's a percept. One with the wrong number of values or
// a misspelled place would silently never match.
pub fn Reader.check_percept(edit self) {
  percept = Percept.from_name(@tokens.peek().text) else return
  var size = 0, ahead = 1
  if @tokens.peek(1).text == "(" {
    while @tokens.peek(ahead).text != ")" and @tokens.peek(ahead).kind is not :file_end {
      if @tokens.peek(ahead).text is "(" | "," { size += 1 }
      ahead += 1
    }
  }

  if size != percept.size { fail @tokens.mistake("it's written {percept.usage}") }
  if percept is not :holding and @tokens.peek(2).kind is :word {
    @mention(:place(@tokens.peek(2).text))
  }
}

fn Reader.comparison_at(self, ahead: Size) -> Comparison? {
  Comparison.all.first_where(comparison => comparison.symbol == @tokens.peek(ahead).text)
}

fn Reader.single_test(edit self) -> Test {
  if @tokens.eat("not") {
    @check_percept()
    return :not_believed(@selector())
  }

  if @tokens.peek().kind is :word and @comparison_at(1) is none {
    @check_percept()
    return :believed(@pattern(), @supplier())
  }

  left = @expression()
  comparison = @comparison_at(0) else fail @tokens.expected("a comparison such as '>'")
  @tokens.demand(comparison.symbol)
  :compare(left, comparison, @expression())
}

pub fn Reader.condition(edit self) -> Condition {
  given = @variables.size
  var tests: List<Test> = [@single_test()]
  while @tokens.eat_across_lines("and") {
    @tokens.skip_lines()
    tests.push(@single_test())
  }

  allowed = Tests.of(tests)
    else fail @tokens.mistake("a condition can't have more than {max_tests.with_commas()} tests")
  Condition(allowed, given)
}
