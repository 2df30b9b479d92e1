#!/bin/sh
# Runs the built program on far more than a small warehouse needs.
set -eu

# Twenty robots share 400 orders in a grid of 20 by 20 places, and race each other for the stock.
awk 'BEGIN {
  print "role picker {"
  print "exclusive plan fetch on goal deliver if stock(S, bolts, N) and N > 0 and S != p0_0 {"
  print "go S; pick bolts; go p0_0; put bolts }"
  print "plan again on goal deliver { achieve deliver }"
  print "plan spread on belief stock(S, I, 0) from sight { tell all stock(S, I, 0) } }"
  for (i = 0; i < 20; i++) {
    for (j = 1; j < 20; j++) {
      print "path p" i "_" j - 1 " - p" i "_" j "; path p" j - 1 "_" i " - p" j "_" i
    }
    print "robot r" i " at p0_0 is picker"
    print "stock p" i "_5 bolts 20; tell all stock(p" i "_5, bolts, 20); ask all deliver"
  }
}' > grid.bots
"$PROGRAM" run grid.bots --ticks 10000 > out
grep -q '^At rest' out
grep -qF 'The warehouse has stock(p0_0, bolts, 400).' out

# A chain of 20,000 subgoals is achieved, explained, and then dropped.
cat > deep.bots <<'END'
path dock
robot ada at dock {
  plan bottom on goal count(0) { wait 5 }
  plan down on goal count(N) { achieve count(N - 1) }
}
ask ada count(20000)
END
"$PROGRAM" run deep.bots --ticks 50000 > out
[ "$(grep -c achieves out)" = 20001 ]

"$PROGRAM" why deep.bots 40004 --ticks 50000 > out
[ "$(grep -c 'takes on' out)" = 20001 ]

echo 'at 40003 cancel ada count(20000)' >> deep.bots
"$PROGRAM" run deep.bots --ticks 50000 > out
[ "$(grep -c 'drops the subgoal' out)" = 20000 ]

# A condition of any length is answered or refused, wherever it stands.
long_condition() {
  awk -v before="$1" -v size="$2" -v after="$3" 'BEGIN {
    printf "path dock; ask ada g; robot ada at dock { plan p on goal g %s", before
    for (i = 1; i < size; i++) printf " at(dock) and"
    print " " after " }"
  }' > long.bots
}

long_condition 'if' 1000000 'at(dock) {}'
code=0
"$PROGRAM" run long.bots > out 2> err || code=$?
[ "$code" = 1 ]
grep -qF "long.bots:1: a condition can't have more than 10,000 tests" err

long_condition 'if' 10000 'at(dock) {}'
"$PROGRAM" run long.bots > out
grep -q 'achieves g' out

long_condition '{ check' 10000 'alarm }'
"$PROGRAM" why long.bots 4 > out
grep -q 'knowing of no alarm' out

# One part is as long as can be, and is followed to its end twice before another part fails.
awk 'BEGIN {
  printf "path dock; tell ada n(1); tell ada n(2); ask ada g"
  printf "; robot ada at dock { plan p on goal g if n(N) and"
  for (i = 2; i < 10000; i++) printf " N > 0 and"
  print " alarm {} }"
}' > long.bots
"$PROGRAM" why long.bots 7 > out
grep -qF 'believing n(2)' out
grep -q 'knowing of no alarm' out
