# The dispatcher hands two orders to Ada, and waits for each. The first is canceled as she sets out,
# so the dispatcher withdraws it, and she delivers only the second.

path dock - aisle - shelf
stock shelf bolts 5
stock shelf nuts 5

robot boss at dock {
  # It hands on one order at a time, so whatever it hears after forgetting is about that order.
  exclusive plan hand_on on goal order(I) {
    forget outcome(_); delegate ada deliver(I); wait until outcome(What); check What = done
  }

  # An order with a number can be canceled without the others for its item.
  plan numbered on goal order(I, _) { achieve order(I) }
}

robot ada at dock {
  # A canceled order may have left something in her hands. Failing goes on to the next plan.
  plan put_back on goal deliver(_) if holding(Left) { go shelf; put Left; fail }

  plan fetch on goal deliver(I) from W {
    go shelf; pick I; go dock; put I; tell W outcome(done)
  } on failure {
    tell W outcome(failed)
  }
}

ask boss order(bolts)
at 4 cancel boss order(bolts)
at 6 ask boss order(nuts)
