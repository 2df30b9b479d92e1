import ./beliefs { Belief }
import ./facts
import ./scenario

const program = `
  path dock - north - south
  robot ada at dock {
    plan other on goal fetch(nuts) {}
    plan shelf on goal fetch(Item) if stock(Shelf, Item, _) {}
    plan guess on goal fetch(_) {}
  }
  `

test "each plan gets one try, even if it fits in several ways or only applies later" {
  all = scenario.parse(program).robots[0].plans
  fact = Fact { name: "fetch", values: [:name("bolts")] }
  var options =
    Options(candidates(all, "ada", Occasion { trigger: :goal, fact, supplier: :name("bob") }))
  var beliefs = Beliefs()
  expect options.choose(all, beliefs)?.plan == 2

  for shelf in ["north", "south"] {
    _ = beliefs.revise(Belief { fact: facts.stock(shelf, "bolts", 1), as_of: 1, source: :sight })
  }

  expect options.choose(all, beliefs)?.solution.bindings
    == [:name("ada"), :name("bolts"), :name("north")]
  expect options.choose(all, beliefs) is none
}
