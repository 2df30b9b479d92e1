// Makes random programs that use every kind of step. They have few goals, places and items, so that
// intentions and robots keep getting in each other's way.
import random { Rng }

// The vault is on no path from the others, and no program mentions it again.
pub const floor_plan = "path a - b - c - d - a; path vault"
pub const paths: List<(Text, Text)> = [("a", "b"), ("b", "c"), ("c", "d"), ("d", "a")]

// Each robot's name, and where it starts.
pub const fleet: List<(Text, Text)> = [("ada", "a"), ("bob", "a"), ("cy", "c")]

// A robot's first intention is `pulse`, which can always run until it has taken this many turns.
pub const pulse_turns = 13

fn one_of(edit rng: Rng, words: Str) -> Text {
  rng.choice(words.split('|').list()) else panic("a split is never empty")
}

fn goal(edit rng: Rng) -> Text { one_of(edit rng, "g0|g1|g2|g3") }
fn place(edit rng: Rng) -> Text { one_of(edit rng, "a|b|c|d") }
fn item(edit rng: Rng) -> Text { one_of(edit rng, "bolts|nuts") }

fn condition(edit rng: Rng) -> Text {
  one_of(
    edit rng,
    "flag|not flag|flag from bob|holding(_)|not holding(_)|at({place(edit rng)})"
      + "|blocked(_)|not blocked({place(edit rng)})|stock({place(edit rng)}, bolts, _)"
      + "|stock(_, _, 0) from sight|not stock(_, nuts, 1)",
  )
}

fn message(edit rng: Rng) -> Text {
  to = one_of(edit rng, "ada|bob|cy|all")
  denial = one_of(edit rng, "|not ")
  match rng.below(6) {
    0 => "tell {to} {denial}flag"
    1 => "tell {to} {denial}blocked({place(edit rng)})"
    2 => "tell {to} stock({place(edit rng)}, {item(edit rng)}, {rng.below(3)})"
    3 => "cancel {to} {goal(edit rng)}"
    else => "ask {to} {goal(edit rng)}"
  }
}

// Every wait has a time limit.
fn step(edit rng: Rng) -> Text {
  match rng.below(16) {
    0 | 1 => "achieve {goal(edit rng)}"
    2 | 3 => "start {goal(edit rng)}"
    4 => "drop {goal(edit rng)}"
    5 | 6 => "go {place(edit rng)}"
    7 => "pick bolts; go {place(edit rng)}; put bolts"
    8 => "pick {item(edit rng)}"
    9 => "put {item(edit rng)}"
    10 => "check {condition(edit rng)}"
    11 => "wait {rng.below(4)}"
    12 => "wait until {condition(edit rng)} within {rng.below(6)}"
    13 => one_of(edit rng, "fail|forget flag|forget blocked(_)|forget stock(_, _, _)")
    else => message(edit rng)
  }
}

fn block(edit rng: Rng) -> Text {
  "\{ {List.filled_by(rng.below(4), _ => step(edit rng)).join("; ")} }"
}

fn plan(edit rng: Rng, name: Str, trigger: Str) -> Text {
  var text = "{one_of(edit rng, "||exclusive ")}plan {name} on {trigger}"
  if rng.chance(0.4) { text.add(" if {condition(edit rng)}") }
  text.add(" {block(edit rng)}")
  if rng.chance(0.4) { text.add(" on failure {block(edit rng)}") }
  text
}

fn happening(edit rng: Rng) -> Text {
  match rng.below(6) {
    0 => "{one_of(edit rng, "block|unblock")} {place(edit rng)}"
    1 | 2 => "stock {place(edit rng)} {item(edit rng)} {rng.below(3)}"
    else => message(edit rng)
  }
}

pub fn generate(seed: Int) -> Text {
  var rng = random.new(seed), lines: List<Text> = [floor_plan, "role worker \{"]
  lines.push("plan pulse on goal pulse \{ {"check 1 = 1; ".repeat(pulse_turns - 1)} }")
  for number in 0..8 {
    lines.push(plan(edit rng, "p{number}", "goal g{number % 4}"))
  }

  for number in 0..rng.below(3) {
    trigger = one_of(edit rng, "belief flag|lost flag|belief blocked(_)|belief holding(_)")
    lines.push(plan(edit rng, "r{number}", trigger))
  }

  if rng.chance(0.5) {
    lines.push("plan gossip on belief stock(P, I, N) \{ tell all stock(P, I, N) }")
  }

  lines.push("}")
  for (name, start) in fleet { lines.push("robot {name} at {start} is worker") }
  lines.push("stock a bolts 2; stock c bolts 1; ask all pulse")
  for _ in 0..16 { lines.push("at {rng.between(1, 30)} {happening(edit rng)}") }
  lines.join("\n")
}
