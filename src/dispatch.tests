// Runs README.md's dispatcher with other scripts, since people will copy it.
import ./stories { simulated, story }

const dispatch: [u8] = embed "../examples/dispatch.bots"

fn with_script(script: Str) -> Text { "{dispatch.utf8_lossy().cut_text("\nask boss").0}\n{script}" }

test "a repeated order isn't achieved by the first one's delivery, so it can be canceled" {
  program = with_script(
    "ask boss order(bolts); at 20 ask boss order(bolts); at 23 cancel boss order(bolts)"
  )
  told = story(program)
  expect told.contains("23 boss/2 drops order(bolts)") and told.count("achieves order") == 1
  expect simulated(program).warehouse.stock[("dock", "bolts")] == 1
}

// The shelf has five of each, but no screws.
type Item = bolts | nuts | screws
type Gap = Int where 0 <= it <= 12
data Request { gap: Gap, item: Item, is_cancel: Bool }
type Requests = List<Request> where it.size <= 5

fn script_of(requests: [Request]) -> Text {
  var script = "", tick = 1
  for Request { gap, item, is_cancel } in requests {
    tick += gap
    script.add("at {tick} {if is_cancel { "cancel" } else { "ask" }} boss order({item.name})\n")
  }

  script
}

test "an order is achieved only after its own delivery, and isn't delivered once it's dropped" (
  requests: Requests,
) {
  journal = simulated(with_script(script_of(requests))).journal

  // Each of Ada's intentions serves one of the boss's.
  var serves = Map<Int, Int>(), delivered = Set<Int>(), dropped_at = Map<Int, Int>()
  for number in 1..=journal.last_number() {
    (entry, tick) = (journal.entry(number), journal.tick_of(number))
    intention = entry.subject?.intention else continue
    match (entry.actor[..], entry.event) {
      ("ada", :took_on(none)) => {
        sent = journal.entry(entry.cause else panic("it was asked"))
        serves[intention] = sent.subject?.intention else panic("the boss asked")
      }
      ("ada", :acted(:put(_))) => {
        expect not (dropped_at.get(serves[intention]) is some(earlier) and earlier < tick)
        delivered.add(serves[intention])
      }
      ("boss", :dropped) => dropped_at[intention] = tick
      ("boss", :achieved) => { expect delivered.has(intention) }
      else => {}
    }
  }
}

test "with no cancels, each order that's in stock is delivered and achieved" (requests: Requests) {
  orders = requests.map(request => Request { ..request, is_cancel: false })
  told = story(with_script(script_of(orders)))
  for item in [Item.bolts, :nuts] {
    count = orders.count(order => order.item == item)
    expect told.count("puts down {item.name}") == count
    expect told.count("achieves order({item.name})") == count
  }
}

// Ada's answer about the first may be on its way when that's canceled.
test "either of two numbered orders can be canceled, and the other waits for its own delivery" {
  (number, tick) = (each(1, 2), each(1..=30))
  orders = "ask boss order(bolts, 1); ask boss order(bolts, 2)"
  told = story(with_script("{orders}; at {tick} cancel boss order(bolts, {number})"))
  expect told.contains("achieves order(bolts, {3 - number})")
  before = told.cut_text("achieves order(bolts, 2)")
  if before.1 is not none {
    expect before.0.cut_text("boss/2 asks ada to deliver").1?.contains("puts down bolts") == true
  }
}
