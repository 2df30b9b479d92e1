import ./alarms { Ears, Notices, Watchers, alarm_program }
import ./patterns { Mistake }
import ./plain_robot { plain_run }
import ./programs {
  generate, generate_delegating, generate_errands, generate_loose_errands, generate_urgent,
}
import ./stories { simulated, story }

const empty_shelf: [u8] = embed "../examples/empty-shelf.bots"
const spill: [u8] = embed "../examples/spill.bots"
const alarm: [u8] = embed "../examples/alarm.bots"
const dispatch: [u8] = embed "../examples/dispatch.bots"

test "in the empty shelf, Ada finds that she was wrong and still delivers" {
  told = story(empty_shelf.utf8_lossy())
  expect told.contains("6 ada/1 can't pick up bolts: there are none here")
  expect told.contains("8 cy hears stock(north, bolts, 0) from ada")
  expect simulated(empty_shelf.utf8_lossy()).warehouse.stock[("dock", "bolts")] == 2
}

test "in the spill, Ada takes the ramp and fills the orders that weren't canceled" {
  told = story(spill.utf8_lossy())
  expect told.contains("6 ada/1 moves to ramp") and told.contains("31 ada/2 drops order(2, bolts)")
  run = simulated(spill.utf8_lossy())
  expect run.is_at_rest and ["bolts", "nuts"].all(item => run.warehouse.stock[("dock", item)] == 1)
}

test "in the alarm, the rush order waits for empty hands, and then walks back to the shelf" {
  told = story(alarm.utf8_lossy())
  expect told.lines().filter(line => line.contains("achieves") or line.contains("interrupts")) == [
    "7 ada/1 achieves order(1)",
    "12 ada/4 interrupts ada/3",
    "23 ada/3 achieves order(3)",
    "30 ada/2 achieves order(2)",
  ]

  expect told.contains(
    "18 ada/3 moves to shelf\n19 ada/3 resumes order(3)\n20 ada/3 picks up bolts"
  )
}

test "in the dispatch, Ada drops the order that was canceled, and delivers the other" {
  run = simulated(dispatch.utf8_lossy())
  expect story(dispatch.utf8_lossy()).contains("5 ada/1 drops deliver(bolts)")
  expect run.is_at_rest and run.warehouse.stock[("dock", "nuts")] == 1
  expect run.warehouse.stock[("shelf", "bolts")] == 5
}

test "two robots reach for the last item at once, and the first that was declared gets it" {
  told = story(`
    path shelf
    stock shelf bolts 1
    role grabber { plan grab on goal grab if stock(shelf, bolts, 1) { pick bolts } }
    robot ada at shelf is grabber
    robot bob at shelf is grabber
    ask all grab
    `)

  expect told.contains("2 ada/1 picks up bolts") and told.contains("2 bob/1 can't pick up bolts")
}

// Changes one byte of an example, or cuts it off there.
test "a damaged program runs or is refused, and never panics" (position: u16, new_byte: u8?) {
  var program = copy each(empty_shelf, spill, alarm, dispatch)
  index = Int(position) % program.size
  if new_byte is some(byte) { program[index] = byte } else { program.truncate(index) }
  _ = story(program.utf8_lossy(), max_ticks: 50) catch Mistake(mistake) {
    expect 1 <= mistake.line <= program.count(byte => byte == '\n') + 1
    return
  }
}

fn expect_plain_run(program: Str, ticks: Int) {
  // Once the robots have come to rest, more ticks add nothing.
  var run = simulated(program, ticks)
  size = run.journal.last_number()
  while run.journal.tick < ticks { run.tick() }
  expect run.journal.last_number() == size

  (entries, beliefs) = plain_run(scenario.parse(program), ticks)
  for number in 1..=min(entries.size, size) {
    expect (number, run.journal.tick_of(number), run.journal.entry(number))
      == (number, entries[number - 1].0, entries[number - 1].1)
  }

  expect size == entries.size
  expect run.robots.map(robot => robot.beliefs.by_topic.values()) == beliefs
}

test "a random program runs as in the plain version, entry for entry" (seed: u32) {
  expect_plain_run(generate(seed), 80)
}

test "a random program with priorities runs as in the plain version" (seed: u32) {
  expect_plain_run(generate_urgent(seed), 80)
}

test "errands that keep interrupting each other run as in the plain version" (seed: u32) {
  expect_plain_run(generate_errands(seed), 80)
}

test "jobs that keep calling each other away run as in the plain version" (seed: u32) {
  expect_plain_run(generate_loose_errands(seed), 80)
}

test "a random program that delegates runs as in the plain version" (seed: u32) {
  expect_plain_run(generate_delegating(seed), 80)
}

// src/journal.tests shows that these reach every way for a delegation to end.
test "some fixed programs that delegate run as in the plain version" {
  for seed in 0..20 { expect_plain_run(generate_delegating(seed), 80) }
}

// src/journal.tests shows that these reach the rare ways for an interruption to go.
test "some fixed errands run as in the plain version" {
  for seed in 0..45 { expect_plain_run(generate_errands(seed), 80) }
}

test "the examples and some fixed programs run as in the plain version" {
  for example in [empty_shelf, spill, alarm, dispatch] {
    expect_plain_run(example.utf8_lossy(), 80)
  }

  for seed in 0..40 { expect_plain_run(generate(seed), 80) }
}

test "robots that react to alarms in any way run as in the plain version" (
  robots: Watchers,
  notices: Notices,
  ears: Ears,
) {
  expect_plain_run(alarm_program(robots, notices, ears), 50)
}

table Post     | words: Str {
  news         | "tell ada alarm(N)"
  denial       | "tell ada not alarm(0)"
  order        | "ask ada job(N)"
  cancel_first | "cancel ada job(0)"
  cancel_all   | "cancel all job(_)"
}

type Posts = List<Post> where it.size <= 30

// Each of the first posts has a robot of its own. The rest are the operator's.
test "mail that arrives in one tick is read as in the plain version" (
  from_robots: Posts,
  from_operator: Posts,
) {
  var program = "path dock; robot ada at dock \{ plan work on goal job(_) \{ wait 1 } }\n"
  for number, post in from_robots {
    step = post.words.replace("N", "{number}")
    program.add(
      "robot r{number} at dock \{ plan p on goal send \{ {step} } }; ask r{number} send\n"
    )
  }

  for number, post in from_operator { program.add("at 3 {post.words.replace("N", "{number}")}\n") }

  expect_plain_run(program, 4)
}
