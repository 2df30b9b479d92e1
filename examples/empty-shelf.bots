# Bob takes the last bolts from the north shelf, and tells nobody. Ada still believes that they're
# there. She finds out the hard way, spreads the news, and recovers.

path dock - aisle - north
path aisle - south

stock north bolts 1
stock south bolts 4

role picker {
  exclusive plan fetch on goal deliver(Item) if stock(Shelf, Item, N) and N > 0 and Shelf != dock {
    go Shelf
    pick Item
    go dock
    put Item
  } on failure {
    tell all stock(Shelf, Item, 0)
  }

  # A failed plan isn't tried again for the same goal, so this one posts a new goal.
  plan ask_around on goal deliver(Item) {
    ask all locate(Item)
    wait until stock(Shelf, Item, N) and N > 0 and Shelf != dock within 10
    achieve deliver(Item)
  }
}

role informant {
  plan answer on goal locate(Item) from Who if stock(Shelf, Item, N) and N > 0 {
    tell Who stock(Shelf, Item, N)
  }
}

robot ada at dock is picker
robot bob at north is picker
robot cy at south is informant

tell ada stock(north, bolts, 1)
ask bob deliver(bolts)
at 3 ask ada deliver(bolts)
