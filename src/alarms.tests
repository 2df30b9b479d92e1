// Makes programs in which three robots react to alarms, and the operator raises and clears them.

// What a robot does when it gains or loses `alarm(Zone)`. `REPEAT` is a step that says so, and the
// goals `say` and `say_later` take that step. `WORD` is `on` or `off`.
pub table Habit | body: Str                                | only_passes_on: Bool {
  at_once       | `{ REPEAT }`                             | true
  late          | `{ wait 3; REPEAT }`                     | true
  in_handler    | `{ fail } on failure { REPEAT }`         | true
  achieving     | `{ achieve say(Zone, WORD) }`            | true
  starting      | `{ start say_later(Zone, WORD) }`        | true
  silent        | `{}`                                     | true
  asking        | `{ ask Me say(Zone, WORD) }`             | false
  forgetful     | `{ forget alarm(Zone); wait 1; REPEAT }` | false
  raising       | `{ achieve say(Zone, on) }`              | false
  clearing      | `{ achieve say(Zone, off) }`             | false
  widening      | `{ achieve say(south, WORD) }`           | false
}

pub type Relay = Habit where it.only_passes_on

pub table Audience | word: Str {
  ada              | "ada"
  bob              | "bob"
  cy               | "cy"
  everyone         | "all"
}

pub type Zone = north | south
type Tick = Int where 1 <= it <= 12

// A robot's habit when it gains an alarm, its habit when it loses one, and who it tells.
pub type Watchers = [(Habit, Habit, Audience); 3]
pub type Relayers = [(Relay, Relay, Audience); 3]

pub data Notice { tick: Tick, to: Audience, zone: Zone, is_on: Bool }
pub type Notices = List<Notice> where it.size <= 12

pub type Speaker = ada | bob | cy | operator

// Each of `ears` gives a robot one more plan, which passes on an alarm from just that speaker.
pub type Ears = List<(Audience, Speaker)> where it.size <= 8

pub fn alarm_program(
  robots: [(Habit, Habit, Audience)],
  notices: [Notice],
  ears: [(Audience, Speaker)] = [],
) -> Text {
  var program = "path dock\n"
  for number, (on_gain, on_loss, to) in robots {
    (raise, clear) = ("tell {to.word} alarm(Zone)", "tell {to.word} not alarm(Zone)")
    gain = on_gain.body.replace("REPEAT", raise).replace("WORD", "on")
    loss = on_loss.body.replace("REPEAT", clear).replace("WORD", "off")
    var heeding = ""
    for at, (listener, speaker) in ears {
      if listener is not :everyone and listener != Audience.all[number] { continue }
      heeding.add("plan heed{at} on belief alarm(Zone) from {speaker.name} {gain}; ")
    }

    program.add("""
      robot {Audience.all[number].name} at dock \{ {heeding}
        plan gain on belief alarm(Zone) {gain}
        plan loss on lost alarm(Zone) {loss}
        plan raise on goal say(Zone, on) \{ {raise} }
        plan clear on goal say(Zone, off) \{ {clear} }
        plan later on goal say_later(Zone, Word) \{ wait 1; achieve say(Zone, Word) }
      }

      """)
  }

  for Notice { tick, to, zone, is_on } in notices {
    program.add("at {tick} tell {to.word} {if is_on { "" } else { "not " }}alarm({zone.name})\n")
  }

  program
}
