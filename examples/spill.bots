# Ada has three orders, and reports her progress while she works on them. A guard warns her of a
# spill, so she takes the ramp. Then one order is canceled on the way, and all of its subgoals go.

path dock - aisle - corner - shelf
path dock - ramp - loft - stairs - shelf
path corner - booth

stock shelf bolts 5
stock shelf nuts 5

role carrier {
  exclusive plan fill on goal order(Number, Item) {
    start report(Number)
    achieve collect(Item)
    go dock
    put Item
    drop report(Number)
  }

  # A canceled order may have left something in her hands.
  plan swap on goal collect(Item) if holding(Other) {
    go shelf
    put Other
    pick Item
  }

  plan take on goal collect(Item) {
    go shelf
    pick Item
  }

  plan report on goal report(Number) {
    wait 8
    check at(Place)
    tell operator progress(Number, Place)
    achieve report(Number)
  }
}

robot ada at dock is carrier

robot guard at booth {
  plan warn on belief blocked(Place) from sight { tell all blocked(Place) }
  plan all_clear on lost blocked(Place) from sight { tell all not blocked(Place) }
}

block corner
ask ada order(1, bolts)
ask ada order(2, bolts)
ask ada order(3, nuts)
at 16 unblock corner
at 31 cancel ada order(2, _)
