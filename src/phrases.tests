import ./beliefs { Belief, Beliefs }
import ./conditions
import ./facts
import ./patterns { Mistake }

// Returns the variables' values if a robot that has seen two shelves finds the condition true.
fn answer(condition: Str) -> Text? {
  var beliefs = Beliefs(), reader = Reader { tokens: Tokens(condition) }
  for fact in [facts.stock("north", "bolts", 2), facts.stock("south", "nuts", 3)] {
    _ = beliefs.revise(Belief { fact, as_of: 1, source: :sight })
  }

  solution = try conditions.solve(reader.condition(), beliefs, [])
  solution.bindings.map(value => "{value}").join(" ")
}

expect answer("stock(Shelf, _, N) and N > 2") == "south 3"
expect answer("stock(_, _, N)\n and stock(Shelf, _, N - -2 - 1)") == "2 south"
expect answer("stock(Shelf, Item, _) and\n bolts != Item and not blocked(Shelf)") == "south nuts"
expect answer("not stock(_, nuts, _)") is none
expect answer("-9223372036854775808 < 0") == ""

table Wrong | condition: Str            | message: Str {
  unbound   | "N > 0"                   | "N has no value here"
  negated   | "not blocked(Place)"      | "Place has no value here"
  short     | "stock(north, N)"         | "it's written stock(Place, Item, Count)"
  bare      | "blocked"                 | "it's written blocked(Place)"
  unclosed  | "busy(1"                  | "expected ')', but found the end of the file"
  lonely    | "3"                       | "expected a comparison such as '>', but found the end of the file"
  huge      | "9223372036854775808 > 0" | "9223372036854775808 doesn't fit in 64 bits"
}

test "a wrong condition is explained" {
  wrong = each(Wrong.all)
  expect answer(wrong.condition) fails Mistake { message, .. } and message == wrong.message
}
