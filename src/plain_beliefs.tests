// A slow, plain version of what a robot believes and how it answers a condition, written from
// README.md and NOTES.md. It shares the program's types, and none of its functions.
import ./beliefs { Belief }
import ./conditions { Ground, Solution, Test }
import ./facts { Fact, Value }
import ./patterns { Argument, Expression, Filter, Operand, Selector }
import ./senses { View }

// `known` has one belief or denial for each topic, in the order that the topics came up. `visits`
// has where the robot stood in each tick, and `glimpses` has each way that it could see from there.
// `misses` has each tick in which it found none of an item to pick.
pub data Memory {
  known: List<Belief> = [],
  visits: List<(Int, Value)> = [],
  glimpses: List<(Int, Value)> = [],
  misses: List<(Int, Value)> = [],
}

fn topic(fact: Fact) -> (Text, List<Value>) {
  size = if fact.name == "at" { 0 } else if fact.name == "stock" { 2 } else { fact.values.size }
  (fact.name, fact.values[..size])
}

pub fn Memory.about(self, fact: Fact) -> Belief? {
  copy @known.first_where(held => topic(held.fact) == topic(fact))
}

pub fn goes_back_to_sight(belief: Belief) -> Bool { belief.source is :sight | :word(_, _, true) }

pub fn supplier(belief: Belief) -> Value {
  :name(if belief.source is :word(speaker, _, _) { speaker } else { "sight" })
}

fn recency(belief: Belief) -> (Int, Bool, Int) {
  (belief.as_of, goes_back_to_sight(belief), belief.first_said)
}

pub fn Memory.is_old(self, news: Belief) -> Bool {
  looks = if news.fact.name == "stock" { @visits } else { @glimpses }
  has_looked = news.fact.name is "stock" | "blocked"
    and looks.any(((tick, place)) => tick >= news.as_of and place == news.fact.values[0])
  knows_better = @about(news.fact) is some(held) and recency(held) >= recency(news)
  news.source is not :sight and (has_looked or knows_better)
}

pub fn Memory.keep(edit self, news: Belief) {
  match @known.find_where(held => topic(held.fact) == topic(news.fact)) {
    some(position) => @known[position] = news
    none => @known.push(news)
  }
}

// Returns each fact that the robot sees to be true or false.
pub fn Memory.look(edit self, view: View, tick: Int) -> List<(Fact, Bool)> {
  here = Value.name(view.place)
  @visits.push((tick, here))
  for (way, _) in view.ways { @glimpses.push((tick, :name(way))) }
  var seen: List<(Fact, Bool)> = [(Fact { name: "at", values: [here] }, true)]
  for held in @known.filter(held => held.is_true) {
    Fact { name, values } = held.fact
    if name == "holding" and view.load != "{values[0]}" { seen.push((held.fact, false)) }
    if name == "stock" and values[0] == here and not view.stock.has("{values[1]}") {
      seen.push((Fact { name, values: [here, values[1], :number(0)] }, true))
    }
  }

  if view.load is some(item) {
    seen.push((Fact { name: "holding", values: [:name(item)] }, true))
  }

  for item, count in view.stock {
    seen.push((Fact { name: "stock", values: [here, :name(item), :number(count)] }, true))
  }

  for (_, item) in @misses.filter(miss => miss.0 == tick - 1) {
    bare = Fact { name: "stock", values: [here, item, :number(0)] }
    if not seen.any(((fact, _)) => topic(fact) == topic(bare)) { seen.push((bare, true)) }
  }

  seen + view.ways.map(way => (Fact { name: "blocked", values: [:name(way.0)] }, way.1))
}

fn operand_value(operand: Operand, bindings: [Value]) -> Value {
  match operand {
    :constant(value) => value
    :variable(position) => bindings[position]
  }
}

fn number(value: Value) -> Int {
  :number(found) = value else panic("the random programs do no arithmetic on names")
  found
}

pub fn evaluate(expression: Expression, bindings: [Value]) -> Value {
  var value = operand_value(expression.first, bindings)
  for (sign, operand) in expression.rest {
    factor = if sign is :plus { 1 } else { -1 }
    value = :number(number(value) + factor * number(operand_value(operand, bindings)))
  }

  value
}

pub fn filter_of(selector: Selector, bindings: [Value]) -> Filter {
  values = selector.arguments.map(argument => argument.map(given => evaluate(given, bindings)))
  Filter { name: selector.name, values }
}

pub fn fits(filter: Filter, fact: Fact) -> Bool {
  if filter.name != fact.name or filter.values.size != fact.values.size { return false }
  List.filled_by(fact.values.size, at => filter.values[at] else fact.values[at]) == fact.values
}

pub fn unify(arguments: [Argument], values: [Value], bindings: [Value]) -> List<Value>? {
  if arguments.size != values.size { return none }
  var extended = copy bindings
  for at, argument in arguments {
    if argument is :bind { extended.push(values[at]) }
    if argument is :equal(wanted) and evaluate(wanted, extended) != values[at] { return none }
  }

  extended
}

fn Solution.after(self, bindings: [Value], ground: Ground) -> Solution {
  Solution { bindings, grounds: @grounds + [ground] }
}

pub fn Memory.lack_of(self, filter: Filter) -> Ground {
  fact = Fact { name: filter.name, values: filter.values.filter_map(value => value) }
  if fact.values.size == filter.values.size and @about(fact) is some(contrary) {
    return :belief(contrary)
  }

  :no_belief(filter)
}

// Returns every way in which a partial solution can pass one more test.
fn Memory.extensions(self, so_far: Solution, test: Test) -> List<Solution> {
  believed = @known.filter(held => held.is_true)
  bindings = so_far.bindings
  match test {
    :believed(pattern, from) => believed.filter_map(held => {
      if held.fact.name != pattern.name { return none }
      values = held.fact.values + [supplier(held)]
      so_far.after(try unify(pattern.arguments + [from], values, bindings), :belief(held))
    })
    :not_believed(selector) => {
      filter = filter_of(selector, bindings)
      if believed.any(held => fits(filter, held.fact)) { return [] }
      [so_far.after(bindings, @lack_of(filter))]
    }
    :compare(left, comparison, right) => {
      (one, other) = (evaluate(left, bindings), evaluate(right, bindings))
      passes = match comparison {
        :equal => one == other
        :unequal => one != other
        :less => number(one) < number(other)
        :at_most => number(one) <= number(other)
        :greater => number(one) > number(other)
        :at_least => number(one) >= number(other)
      }

      if passes { [so_far] } else { [] }
    }
  }
}

// Lists all of the solutions, and takes the first.
pub fn Memory.answer(self, condition: [Test], bindings: [Value]) -> Solution? {
  var solutions: List<Solution> = [Solution { bindings }]
  for test in condition {
    solutions = solutions.flat_map(so_far => @extensions(so_far, test))
  }

  copy solutions.first()
}

// Whether its variables have values, and any arithmetic is on numbers.
fn is_known(expression: Expression, bindings: [Value]) -> Bool {
  ([expression.first] + expression.rest.map(term => term.1)).all(operand => {
    not (operand is :variable(position) and position >= bindings.size)
      and (expression.rest.is_empty() or operand_value(operand, bindings) is :number(_))
  })
}

// Lists what stood in the way of a condition that has no solution, perhaps with repeats.
pub fn Memory.hindrances(self, condition: [Test], bindings: [Value]) -> List<Ground> {
  test = condition[0]
  believed = @known.filter(held => held.is_true)
  if test is :believed(pattern, _) {
    values = pattern.arguments.map(argument => {
      :equal(wanted) = argument else return none
      if is_known(wanted, bindings) { evaluate(wanted, bindings) } else { none }
    })

    on_topic = believed.filter(held => {
      (name, subject) = topic(held.fact)
      fits(
        Filter { name: pattern.name, values: values.first_items(subject.size) },
        Fact { name, values: subject },
      )
    })

    if on_topic.is_empty() { return [@lack_of(Filter { name: pattern.name, values })] }
    return on_topic.flat_map(held => {
      matches = Memory { known: [held] }.extensions(Solution { bindings }, test)
      [Ground.belief(held)] + matches.flat_map(next => @hindrances(condition[1..], next.bindings))
    })
  }

  if @answer([test], bindings) is not none { return @hindrances(condition[1..], bindings) }
  :not_believed(selector) = test else return []
  [:belief(believed.filter(held => fits(filter_of(selector, bindings), held.fact))[0])]
}

// Adds each of `more` that isn't there yet.
pub fn joined(take grounds: List<Ground>, more: [Ground]) -> List<Ground> {
  for ground in more { grounds.push_unique(ground) }
  grounds
}
