// Shares a robot's turns among its intentions.
//
// They stand in a line. The first that can run gets the turn and goes to the back, where new ones
// join too. One that can't run keeps its place.

// When this intention last went to the back, it had `ahead` others in front of it. `passed_over`
// counts the turns since then that it could have used, and that went to others.
pub data Place { intention: Int, ahead: Size, passed_over: Size = 0 }

pub type Rota { pub readonly line: List<Place> = [] }
  // Nobody is starved: an intention is passed over at most once for each one that was ahead of it.
  claim every position, place in @line { place.passed_over + position <= place.ahead }

pub fn Rota.new() -> Rota { Rota {} }

pub fn Rota.join(edit self, intention: Int) {
  claim @line == old @line + [Place { intention, ahead: (old @line).size }]

  @line.push(Place { intention, ahead: @line.size })
}

pub fn Rota.leave(edit self, intention: Int) {
  claim (old @line).find_where(place => place.intention == intention) is some(position)
    and @line == (old @line)[..position] + (old @line)[position + 1..]

  found = @line.find_where(place => place.intention == intention)
  _ = @line.remove(found else panic("only an intention that joined can leave"))
}

spec fn has_waited(before: Place, after: Place, could_run: Bool) -> Bool {
  after.intention == before.intention
    and after.ahead == before.ahead
    and after.passed_over == before.passed_over + if could_run { 1 } else { 0 }
}

// Returns the intention whose turn it is. `can_run` has an answer for each place in the line.
pub fn Rota.next(edit self, can_run: [Bool]) -> Int? {
  require can_run.size == @line.size
  claim (result is none) == not can_run.has(true)
  claim @line.size == (old @line).size
  claim if result is none { @line == old @line }
  claim if can_run.find(true) is some(first) {
    every position, place in old @line {
      if position == first {
        result == place.intention
          and @line.last() == Place { intention: place.intention, ahead: @line.size - 1 }
      } else {
        now_at = if position < first { position } else { position - 1 }
        has_waited(place, @line[now_at], can_run[position])
      }
    }
  }

  first = try can_run.find(true)
  chosen = @line.remove(first).intention
  for position in first..@line.size {
    if can_run[position + 1] { @line[position].passed_over += 1 }
  }

  @join(chosen)
  chosen
}

test "turns go around, and an intention that had to wait goes first once it can" {
  var rota = Rota()
  for intention in [1, 2, 3] { rota.join(intention) }
  expect rota.next([false, true, true]) == 2
  expect rota.next([false, true, true]) == 3
  expect rota.next([false, false, false]) is none
  rota.join(4)
  rota.leave(2)
  expect [0, 1, 2, 3].map(_ => rota.next([true, true, true])) == [1, 3, 4, 1]
}
