path north - dock - south
stock south bolts 4

robot ada at dock {
  plan fetch on goal deliver(Item) if stock(Shelf, Item, N) and N > 0 {
    go Shelf; pick Item; go dock; put Item
  }

  plan search on goal deliver(Item) { go south; pick Item; go dock; put Item }
}

tell ada stock(north, bolts, 1)    # The operator is wrong about this.
ask ada deliver(bolts)
