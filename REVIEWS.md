# Reviews

## 2027-01-08, at 22b5f84
I found two bugs, both of speed, and no panic or answer that breaks a rule.

**Tried.** I read all of the program's code, and ran the built command on:
- programs aimed at where priorities, borrowing the body, delegating and dropping meet, and at the
  gaps that README.md and NOTES.md name
- 94,000 random programs of my own, 12,000 of them with interruptions. None crashed, lost an item,
  ended a goal twice, or came to rest deadlocked over the body with no `wait until` to blame.
- an empty file, a folder, its own output as input, a full disk and bad arguments
- large floors, fleets, stocks and conditions

### Bug 1: a condition takes minutes to find that one part of a kit is missing
Ada has been told of seven parts on each of ten shelves, and of no screws.

    awk 'BEGIN {
      n = split("bolts nuts pins washers springs clips rivets screws", part)
      for (s = 1; s <= 10; s++) {
        print "path dock - s" s
        for (i = 1; i < n; i++) print "tell ada stock(s" s ", " part[i] ", 5)"
      }
      printf "ask ada kit; robot ada at dock { plan kit on goal kit if at(dock)"
      for (i = 1; i <= n; i++) printf " and stock(S%d, %s, N%d) and N%d > 0", i, part[i], i, i
      print " { go S1 } }"
    }' > kit.bots
    tmp/main run kit.bots

- **Right:** `gives up kit: no plan applies`, at once. It's one robot with 70 counts, and a
  condition of 17 tests, where 10,000 are allowed. With `tell ada stock(s1, screws, 5)` added, the
  run takes 3 ms.
- **Seen:** that answer, after 140 s in tick 1, which `--ticks` can't cut short. Each part costs
  ten times more: a kit of six takes 1 s, and of seven 12 s. A `wait until` for a kit of six, whose
  last part arrives at tick 300, took 177 s.

### Bug 2: a fleet takes a minute and a half to cross a floor of winding aisles
Twenty robots cross 30 by 30 places and come back. Each row of racks has a gap at one end.

    awk 'BEGIN {
      for (i = 0; i < 30; i++) for (j = 0; j < 30; j++) {
        if (j) print "path p" i "_" j - 1 " - p" i "_" j "; path p" j - 1 "_" i " - p" j "_" i
        if (i % 2 && i < 29 && j != (i % 4 == 1 ? 29 : 0))
          print "block p" i "_" j "; tell all blocked(p" i "_" j ")"
      }
      print "role r { plan cross on goal cross { go p29_0; go p0_0 } }; ask all cross"
      for (r = 0; r < 20; r++) print "robot r" r " at p0_" r " is r"
    }' > racks.bots
    tmp/main run racks.bots

- **Right:** the trace in a few seconds. It has 17,210 moves, and no blockage ever changes. The same
  fleet makes 19,340 moves in 1 s on this floor without the racks. This matters less than bug 1,
  since the spec speaks of a small warehouse.
- **Seen:** 96 s, even without `--why`. Twenty robots among the straight racks of test/speed.sh take
  23 s, and on a winding floor of 20 by 20, ten robots take 18 s to run 1,000 ticks.

### For the owner to decide
I saw each of these. They follow the rules as written, but could hurt a user.

1. **README.md's dispatcher can't cancel a repeated order.** In examples/dispatch.bots, replace the
   last two lines with `at 20 ask boss order(bolts); at 23 cancel boss order(bolts)`. The boss still
   believes `done(bolts)`, so it achieves the second order at tick 22, before Ada has moved. The
   cancel does nothing, and she delivers at tick 28. Should the example `forget done(I)` first?
2. **An alarm can leave an order's goods at the exit, and the order is still achieved.** Both of
   these end with `stock(exit, bolts, 1)`, given README.md's plan `flee`. Should they walk back?
   - The order has lent the body, so only the borrower is interrupted. Its plan is
     `pick bolts; start scan; wait until scanned; drop scan; put bolts`, the plan for `scan` is
     exclusive and only waits, and `scanned` is told during the alarm.
   - The order isn't exclusive, and the alarm comes between its steps. Its plan is
     `achieve fetch; put bolts`, and the alarm is told in the tick that `fetch` reaches the dock.
3. **A withdrawal can leave a robot's hands full, and nobody is told.** In examples/dispatch.bots,
   cancel at tick 6 and order the nuts at 9. Ada keeps the bolts, so she gives up the nuts. The
   boss waits for them for good, and only the ending shows it.
4. **Some delegated work survives a cancel.** One case is a patrol that repeats by `ask Me patrol`,
   as NOTES.md suggests, once its first round is over. Another is work that a helper delegated, as
   in `achieve assign; wait until done`, since the helper's plan has completed.
5. **A patrol that achieves itself keeps the body for good.** An order of the same priority still
   `awaits the body` after 1,000 ticks. Is that what the spec means by starved?
6. **An all clear can still be undone.** If Ada's reaction to `alarm` does `ask Me shout`, and
   `shout` tells all `alarm`, Bob believes it again after the operator's `not alarm`. And two robots
   whose reaction is `tell all alarm; forget alarm` never rest.
7. **`why` can name a supplier too many, or none.** If Ada tells `done(bolts)` as her own new word,
   having once heard it from Cy, it says "told by ada, who was told by cy". When a plan fails with
   `it doesn't believe alarm`, it doesn't say who told the robot `not alarm`.
8. **A misspelled place in a comparison passes silently.** `Shelf != dok` always holds, so the
   robot picks from the dock.

## 2027-01-08, second review, at fdbeba6
I found three more bugs, all of speed, and no panic or answer that breaks a rule. Each takes minutes
on a long list of orders or stock, so they matter only if a small warehouse can have those.

**Tried,** where the first review didn't look. I read all of the program's code, and ran:
- backlogs of orders, long stock lists, gossip about them, and loops that `drop` in every round
- 60,000 copies of the examples, each with a few tokens or lines changed, or cut short. Each ran,
  or was refused with a line number.
- CRLF, odd characters, keywords as names, the ends of 64 bits, a link and a pipe
- rules 13 and 15 of NOTES.md, against builds of earlier commits, on 6,000 random programs each.
  Without priorities, all match 54125ed. With them, all match 6daeeac, the owner's answer 1, and 27
  differ from cb569bd, before it.
- 6,000 that delegate. `why` agrees with `--why`, and a shorter `--ticks` only cuts the trace short.

### Bug 1: README.md's dispatcher takes six minutes over a backlog of 2,000 orders
The orders are numbered, so that each has its own `done`.

    awk 'BEGIN {
      print "path dock - aisle - shelf; stock shelf bolts 2000"
      print "robot boss at dock { plan hand_on on goal order(N) {"
      print "  delegate ada deliver(N); wait until done(N) } }"
      print "robot ada at dock { plan fetch on goal deliver(N) from W {"
      print "  go shelf; pick bolts; go dock; put bolts; tell W done(N) } }"
      for (i = 1; i <= 2000; i++) print "ask boss order(" i ")"
    }' > backlog.bots
    tmp/main run backlog.bots --ticks 30000

- **Right:** the trace in a few seconds. It has two robots and 40,000 lines. If an order comes every
  10 ticks, so that Ada keeps up, a trace of that length takes 1.5 s.
- **Seen:** 344 s, and 252 s if an order comes every 5 ticks. Twice the orders take about nine
  times as long: 500 take 3 s, and 1,000 take 30 s.

### Bug 2: a plan for rush orders makes a queue 170 times slower, though no order is a rush
These are README.md's `hurry` and `fill`, with the shelf looked up among 1,000 counts.

    awk 'BEGIN {
      found = "stock(S, I, C) and C > 0 { go S; pick I; go dock; put I }"
      print "path dock - aisle; robot ada at dock {"
      print "priority 1 exclusive plan hurry on goal order(N, I)"
      print "  if rush(N) and not holding(_) and " found
      print "exclusive plan fill on goal order(N, I) if " found " }"
      for (i = 0; i < 1000; i++) {
        s = "s" int(i / 20)
        print "path aisle - " s "; stock " s " item" i " 5; tell ada stock(" s ", item" i ", 5)"
        print "ask ada order(" i ", item" i ")"
      }
    }' > rush.bots
    tmp/main run rush.bots --ticks 30000

- **Right:** about 1 s, which is what the very same trace takes with `priority 1` deleted.
- **Seen:** 187 s, and 45 s for just the default 1,000 ticks. With the plans of
  examples/alarm.bots and no stock list, 2,000 orders, every tenth a rush, take 93 s.

### Bug 3: a robot that watches for low stock takes 84 s over ticks in which nothing happens

    awk 'BEGIN {
      print "path dock; robot ada at dock { plan watch on goal watch {"
      print "  wait until stock(S, I, N) and minimum(I, M) and N < M; tell operator low(I) } }"
      for (i = 0; i < 1000; i++) {
        s = "s" int(i / 20)
        print "path dock - " s "; stock " s " item" i " 5"
        print "tell ada stock(" s ", item" i ", 5); tell ada minimum(item" i ", 2)"
      }
      print "ask ada watch; at 990 tell ada stock(s0, item0, 1)"
    }' > watch.bots
    tmp/main run watch.bots

- **Right:** a second or so. Nothing happens from tick 2 to tick 989, and with `at 5` for `at 990`
  the run takes 0.5 s.
- **Seen:** the right trace, after 84 s. It's like the first review's bug 1, but has only three
  tests, and no one tick is slow.

### For the owner to decide
I saw each of these. They follow the rules as written, but could hurt a user.

1. **Small talk can hold up an alarm for 200 ticks.** Ada has README.md's `flee`, and a reaction
   that tells all each count that she sees. She starts at a shelf of 100 items, and hears `alarm` at
   tick 2. She chooses `flee` at tick 103, and first moves at 204, since priority gives no turns.
2. **`on belief alarm from operator` misses the operator's alarm if a robot spoke first.** Bob tells
   all `alarm` at tick 2, and the operator at 3. Ada never reacts, and the trace doesn't show that
   she heard the operator at all.
3. **A robot that can't reach the exit goes back to work during the alarm.** If Ada believes
   `blocked(exit)`, README.md's `flee` fails, and her order resumes. She doesn't try again, even
   when she sees that the exit is clear. Should the example have a failure handler?
4. **Canceling an order's only work achieves the order.** With a plan that's just
   `start fetch(N)`, `cancel ada fetch(1)` gives `achieves order(1)`, with nothing fetched.
5. **`--why` prints 191 MB for two guards and the default 1,000 ticks.** Both have the plan
   `on goal patrol if not alarm { go shelf; go dock; tell all not alarm; achieve patrol }`, on
   `dock - aisle - shelf`. Each step lists every earlier round, and each round every earlier
   speaker. The trace alone is 83 KB.
6. **Three slips in the text pass silently.** `path dock - north-aisle - north` is read as four
   stops, so the dock is next to `north`. `tell ada alrm` is accepted, though no plan mentions
   `alrm`. A file whose lines end in a bare CR, and that begins with a comment, runs as empty.
