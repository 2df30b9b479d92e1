#!/bin/sh
# Runs the built program on inputs where a step could cost far more than it needs to.
set -eu

# Each run takes a second or two. The limit is on processor time, so a busy machine doesn't matter.
run_briskly() {
  name=$1
  shift
  (ulimit -t 15; "$PROGRAM" run "$name.bots" "$@" > out) || { echo "$name failed"; exit 1; }
}

# A robot crosses a floor of 50 by 50 places, back and forth. It has been told of each place that's
# blocked, which is one whose row i and column j pass the test.
cross_floor() {
  awk 'BEGIN {
    for (i = 0; i < 50; i++) {
      for (j = 0; j < 50; j++) {
        if (j > 0) print "path p" i "_" j - 1 " - p" i "_" j "; path p" j - 1 "_" i " - p" j "_" i
        if (0 < i && i < 49 && ('"$2"')) print "block p" i "_" j "; tell ada blocked(p" i "_" j ")"
      }
    }
    print "robot ada at p0_0 { plan cross on goal cross { go p49_0; go p0_0; ask Me cross } }"
    print "ask ada cross"
  }' > "$1.bots"
  run_briskly "$1"
  grep -q 'moves to p49_0' out
}

cross_floor racks 'i % 2 == 1 && j % 10 != 5'
cross_floor scattered '(i * 31 + j * j * 17 + i * j) % 7 == 0'
cross_floor bays 'i % 8 == 4 && j < 8 || j > 20'

# A loop is a goal that achieves itself, so it ends by unwinding a chain of as many subgoals.
# The plans end it in different ways. $3 is what then happens to the first goal.
count_down() {
  cat > "$1.bots" <<END
path dock
robot ada at dock {
  $2
  plan idle on goal idle { wait until never }
}
ask ada count(200000)
END
  run_briskly "$1" --ticks 9000000
  grep -qF "$3 count(200000)" out
}

down='plan down on goal count(N) if N > 0 { achieve count(N - 1) }'
count_down achieving "$down; plan bottom on goal count(0) {}" achieves
count_down failing "$down" 'gives up'
count_down dropping "$down on failure { start idle; fail }" 'gives up'

# A reaction passes its news on from every depth of such a loop.
cat > relaying.bots <<'END'
path dock
robot ada at dock {
  plan spread on belief alarm { achieve count(200000) }
  plan bottom on goal count(0) {}
  plan down on goal count(N) { tell all alarm; achieve count(N - 1) }
}
tell ada alarm
END
run_briskly relaying --ticks 9000000
grep -qF 'finishes its reaction to alarm' out

# An endless patrol is interrupted when it's 100,000 subgoals deep, by an older intention that then
# keeps the body for a long time, or by another endless patrol. Then it's dropped.
interrupt_patrol() {
  cat > "$1.bots" <<END
path dock - aisle - exit
robot ada at dock {
  plan patrol on goal patrol { go aisle; go dock; achieve patrol }
  priority 9 plan guard on goal guard { wait until alarm; $2 }
}
ask ada guard; ask ada patrol
at 400000 tell ada alarm; at 600000 cancel ada patrol; at 600001 cancel ada guard
END
  run_briskly "$1" --ticks 9000000
  grep -qF 'interrupts ada/2' out
  grep -q '^At rest' out
}

interrupt_patrol waiting 'go exit; wait 300000'
interrupt_patrol pacing 'go exit; go aisle; achieve guard'

# A loop delegates from each of 100,000 depths, or one plan does so 100,000 times. Then it's
# dropped. Only the first job is still open by then.
withdraw_all() {
  cat > "$1.bots" <<END
path dock
robot ada at dock { plan stay on goal job(1) { wait until never }; plan skip on goal job(_) {} }
robot boss at dock {
END
  cat >> "$1.bots"
  echo '}; ask boss order(1); at 400000 cancel boss order(1)' >> "$1.bots"
  run_briskly "$1" --ticks 9000000
  [ "$(grep -c 'asks ada to drop job' out)" = 100000 ]
  [ "$(grep -c 'drops job' out)" = 1 ]
  grep -q '^At rest at tick 400001' out
}

withdraw_all nested <<'END'
plan down on goal order(N) if N <= 100000 { delegate ada job(N); achieve order(N + 1) }
plan bottom on goal order(_) { wait until never }
END

awk 'BEGIN {
  print "plan long on goal order(_) {"
  for (i = 1; i <= 100000; i++) print "delegate ada job(" i ")"
  print "wait until never }"
}' | withdraw_all flat

# Ada has been told of seven parts on each of ten shelves, and of no screws.
awk 'BEGIN {
  n = split("bolts nuts pins washers springs clips rivets screws", part)
  for (s = 1; s <= 10; s++) {
    print "path dock - s" s
    for (i = 1; i < n; i++) print "tell ada stock(s" s ", " part[i] ", 5)"
  }
  printf "ask ada kit; robot ada at dock { plan kit on goal kit if at(dock)"
  for (i = 1; i <= n; i++) printf " and stock(S%d, %s, N%d) and N%d > 0", i, part[i], i, i
  print " { go S1 } }"
}' > kit.bots
run_briskly kit
grep -qF '#143 t1   ada/1     gives up kit: no plan applies' out

# A kit of 200 parts finds them all, and then counts them, the last first. Only the last of three
# shelves has enough of each, and the label never comes.
awk 'BEGIN {
  for (i = 1; i <= 200; i++) for (s = 1; s <= 3; s++) print "tell ada has(" s ", " i ", " s ")"
  printf "path dock; ask ada kit; robot ada at dock { plan kit on goal kit { wait until"
  for (i = 1; i <= 200; i++) printf " has(S%d, %d, N%d) and", i, i, i
  for (i = 200; i >= 1; i--) printf " N%d > 2 and", i
  print " label within 5 } }"
}' > nested.bots
run_briskly nested
grep -qF 'the wait on line 601 ran out' out

# Two parts have 50,000 beliefs each.
awk 'BEGIN {
  for (i = 1; i <= 50000; i++) print "tell ada left(" i "); tell ada right(" i ")"
  print "path dock; ask ada pair; robot ada at dock {"
  print "plan pair on goal pair if left(L) and right(R) and R = 50000 and L = 0 {} }"
}' > pair.bots
run_briskly pair
grep -qF 'gives up pair' out
