# The dispatcher hands two orders to Ada, and waits for each. The first is canceled while she's on
# her way, so the dispatcher withdraws it, and she delivers only the second.

path dock - aisle - shelf
stock shelf bolts 5
stock shelf nuts 5

robot boss at dock {
  plan hand_on on goal order(I) { delegate ada deliver(I); wait until done(I) }
}

robot ada at dock {
  plan fetch on goal deliver(I) from W { go shelf; pick I; go dock; put I; tell W done(I) }
}

ask boss order(bolts)
at 4 cancel boss order(bolts)
at 6 ask boss order(nuts)
