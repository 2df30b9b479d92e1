# Ada has three orders. The third becomes a rush order while she's carrying the first, so it waits
# for her hands to be empty. Then an alarm interrupts it, and she walks back to where she left off.

path dock - aisle - shelf
path aisle - exit
stock shelf bolts 5

robot ada at dock {
  priority 9 plan flee on belief alarm { go exit; wait until not alarm }

  priority 1 exclusive plan hurry on goal order(N) if rush(N) and not holding(_) {
    go shelf; pick bolts; go dock; put bolts
  }

  exclusive plan fill on goal order(N) { go shelf; pick bolts; go dock; put bolts }
}

ask ada order(1); ask ada order(2); ask ada order(3)
at 5 tell ada rush(3)
at 10 tell ada alarm
at 16 tell ada not alarm
