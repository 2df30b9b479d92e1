# Reviews

## 2027-01-08, at 22b5f84
I found two bugs, both of speed, and no panic or answer that breaks a rule.

**Tried.** I read all of the program's code, and ran the built command on:
- programs aimed at where priorities, borrowing the body, delegating and dropping meet, and at the
  gaps that README.md and NOTES.md name
- 94,000 random programs of my own, 12,000 of them with interruptions. None crashed, lost an item,
  ended a goal twice, or came to rest deadlocked over the body with no `wait until` to blame.
- an empty file, a folder, its own output as input, a full disk and bad arguments
- large floors, fleets, stocks and conditions

### Bug 1: a condition takes minutes to find that one part of a kit is missing
Ada has been told of seven parts on each of ten shelves, and of no screws.

    awk 'BEGIN {
      n = split("bolts nuts pins washers springs clips rivets screws", part)
      for (s = 1; s <= 10; s++) {
        print "path dock - s" s
        for (i = 1; i < n; i++) print "tell ada stock(s" s ", " part[i] ", 5)"
      }
      printf "ask ada kit; robot ada at dock { plan kit on goal kit if at(dock)"
      for (i = 1; i <= n; i++) printf " and stock(S%d, %s, N%d) and N%d > 0", i, part[i], i, i
      print " { go S1 } }"
    }' > kit.bots
    tmp/main run kit.bots

- **Right:** `gives up kit: no plan applies`, at once. It's one robot with 70 counts, and a
  condition of 17 tests, where 10,000 are allowed. With `tell ada stock(s1, screws, 5)` added, the
  run takes 3 ms.
- **Seen:** that answer, after 140 s in tick 1, which `--ticks` can't cut short. Each part costs
  ten times more: a kit of six takes 1 s, and of seven 12 s. A `wait until` for a kit of six, whose
  last part arrives at tick 300, took 177 s.

### Bug 2: a fleet takes a minute and a half to cross a floor of winding aisles
Twenty robots cross 30 by 30 places and come back. Each row of racks has a gap at one end.

    awk 'BEGIN {
      for (i = 0; i < 30; i++) for (j = 0; j < 30; j++) {
        if (j) print "path p" i "_" j - 1 " - p" i "_" j "; path p" j - 1 "_" i " - p" j "_" i
        if (i % 2 && i < 29 && j != (i % 4 == 1 ? 29 : 0))
          print "block p" i "_" j "; tell all blocked(p" i "_" j ")"
      }
      print "role r { plan cross on goal cross { go p29_0; go p0_0 } }; ask all cross"
      for (r = 0; r < 20; r++) print "robot r" r " at p0_" r " is r"
    }' > racks.bots
    tmp/main run racks.bots

- **Right:** the trace in a few seconds. It has 17,210 moves, and no blockage ever changes. The same
  fleet makes 19,340 moves in 1 s on this floor without the racks. This matters less than bug 1,
  since the spec speaks of a small warehouse.
- **Seen:** 96 s, even without `--why`. Twenty robots among the straight racks of test/speed.sh take
  23 s, and on a winding floor of 20 by 20, ten robots take 18 s to run 1,000 ticks.

### For the owner to decide
I saw each of these. They follow the rules as written, but could hurt a user.

1. **README.md's dispatcher can't cancel a repeated order.** In examples/dispatch.bots, replace the
   last two lines with `at 20 ask boss order(bolts); at 23 cancel boss order(bolts)`. The boss still
   believes `done(bolts)`, so it achieves the second order at tick 22, before Ada has moved. The
   cancel does nothing, and she delivers at tick 28. Should the example `forget done(I)` first?
2. **An alarm can leave an order's goods at the exit, and the order is still achieved.** Both of
   these end with `stock(exit, bolts, 1)`, given README.md's plan `flee`. Should they walk back?
   - The order has lent the body, so only the borrower is interrupted. Its plan is
     `pick bolts; start scan; wait until scanned; drop scan; put bolts`, the plan for `scan` is
     exclusive and only waits, and `scanned` is told during the alarm.
   - The order isn't exclusive, and the alarm comes between its steps. Its plan is
     `achieve fetch; put bolts`, and the alarm is told in the tick that `fetch` reaches the dock.
3. **A withdrawal can leave a robot's hands full, and nobody is told.** In examples/dispatch.bots,
   cancel at tick 6 and order the nuts at 9. Ada keeps the bolts, so she gives up the nuts. The
   boss waits for them for good, and only the ending shows it.
4. **Some delegated work survives a cancel.** One case is a patrol that repeats by `ask Me patrol`,
   as NOTES.md suggests, once its first round is over. Another is work that a helper delegated, as
   in `achieve assign; wait until done`, since the helper's plan has completed.
5. **A patrol that achieves itself keeps the body for good.** An order of the same priority still
   `awaits the body` after 1,000 ticks. Is that what the spec means by starved?
6. **An all clear can still be undone.** If Ada's reaction to `alarm` does `ask Me shout`, and
   `shout` tells all `alarm`, Bob believes it again after the operator's `not alarm`. And two robots
   whose reaction is `tell all alarm; forget alarm` never rest.
7. **`why` can name a supplier too many, or none.** If Ada tells `done(bolts)` as her own new word,
   having once heard it from Cy, it says "told by ada, who was told by cy". When a plan fails with
   `it doesn't believe alarm`, it doesn't say who told the robot `not alarm`.
8. **A misspelled place in a comparison passes silently.** `Shelf != dok` always holds, so the
   robot picks from the dock.
