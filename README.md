# Robots With Intentions

This is a small language for programming warehouse robots, and a command that runs its programs in
a scripted warehouse. A robot acts on what it believes, and that can be wrong: it may think that a
shelf is full long after another robot emptied it. You write the plans by which robots pursue their
goals, trade news and recover. The command prints a trace of what they did, and can tell you why any
of it happened, and who supplied each belief behind it.

## A first program
This program is examples/first.bots. It has a floor of three places, a robot with two plans for
delivering an item, and a script in which the operator gives her some news and a goal.

    path north - dock - south
    stock south bolts 4

    robot ada at dock {
      plan fetch on goal deliver(Item) if stock(Shelf, Item, N) and N > 0 {
        go Shelf; pick Item; go dock; put Item
      }

      plan search on goal deliver(Item) { go south; pick Item; go dock; put Item }
    }

    tell ada stock(north, bolts, 1)    # The operator is wrong about this.
    ask ada deliver(bolts)

Build the command, and run the program:

    stet build -o tmp/robots
    tmp/robots run examples/first.bots

Each entry of the trace has a number, a tick, who acted and what they did. `ada/1` is Ada's first
*intention*, which is one line of work. A robot can have several at once, and they take turns.

    #1   t1   warehouse has stock(south, bolts, 4)
    #2   t1   operator  tells ada stock(north, bolts, 1)
    #3   t1   operator  asks ada to deliver(bolts)
    #4   t1   ada       hears stock(north, bolts, 1) from operator
    #5   t1   ada/1     takes on deliver(bolts)
    #6   t1   ada/1     chooses plan fetch (line 5) for deliver(bolts)
    #7   t2   ada/1     moves to north
    #8   t3   ada       sees stock(north, bolts, 0)
    #9   t3   ada/1     can't pick up bolts: there are none here
    #10  t3   ada/1     abandons plan fetch for deliver(bolts): its action failed
    #11  t4   ada/1     chooses plan search (line 9) for deliver(bolts)
    #12  t5   ada/1     moves to dock
    #13  t6   ada/1     moves to south
    #14  t7   ada       sees stock(south, bolts, 4)
    #15  t7   ada/1     picks up bolts
    #16  t8   ada       sees stock(south, bolts, 3)
    #17  t8   ada/1     moves to dock
    #18  t9   ada/1     puts down bolts
    #19  t9   ada/1     achieves deliver(bolts)
    #20  t10  ada       sees stock(dock, bolts, 1)

    At rest at tick 10.
    The warehouse has stock(south, bolts, 3).
    The warehouse has stock(dock, bolts, 1).
    ada is at dock.

To find out why she went north, ask about entry 7:

    tmp/robots why examples/first.bots 7

            #7   t2   ada/1     moves to north
    because #6   t1   ada/1     chooses plan fetch (line 5) for deliver(bolts)
              believing stock(north, bolts, 1), told by operator at t1 (#2)
    because #5   t1   ada/1     takes on deliver(bolts)
    because #3   t1   operator  asks ada to deliver(bolts)

Entry 13 has a different reason, since her first plan had failed by then:

    tmp/robots why examples/first.bots 13

            #13  t6   ada/1     moves to south
    because #11  t4   ada/1     chooses plan search (line 9) for deliver(bolts)
              after #10, where it abandons plan fetch for deliver(bolts): its action failed
                after #9, where it can't pick up bolts: there are none here
    because #5   t1   ada/1     takes on deliver(bolts)
    because #3   t1   operator  asks ada to deliver(bolts)

The other examples go further.

| Example | What it shows |
|-|-|
| examples/empty-shelf.bots | A robot finds a shelf bare, tells the others, and asks where to look |
| examples/spill.bots | A robot is warned of a blocked way, and one of its orders is canceled |
| examples/alarm.bots | Urgent work interrupts an order |
| examples/dispatch.bots | A dispatcher hands orders to a robot, and withdraws one |

## The command
`robots run FILE` prints the trace, and then how things ended. With `--why`, it also explains each
action and each message of a robot. `robots why FILE N` explains just entry N. If FILE is `-`, the
program is read from standard input.

A run ends when nothing is left to happen, or after `--ticks N`, which is 1000 by default. The exit
code is 1 for a mistake in the program, 2 for a wrong command line or a file that can't be read, and
3 if output was lost.

## Writing a program
A program has a floor, robots and a script. A statement ends at a new line or a `;`, and `#` begins
a comment.

    path dock - aisle - north          # places, and the ways between them

    role picker {                      # plans that robots can share
      plan fetch on goal deliver(Item) if stock(Shelf, Item, N) and N > 0 {
        go Shelf; pick Item; go dock; put Item
      } on failure {
        tell operator sorry(Item)
      }
    }

    robot ada at dock is picker {      # its roles, as in `is a, b`, and its own plans are optional
      plan spread on belief stock(Shelf, Item, 0) from sight { tell all stock(Shelf, Item, 0) }
    }

    stock north bolts 1                # the script, at tick 1 unless a statement has an `at`
    tell ada stock(north, bolts, 1)
    at 2 ask ada deliver(bolts)

The script can `stock` a place, `block` or `unblock` it, and `tell`, `ask` or `cancel` as
`operator`.

Values are lower-case names and whole numbers, with `+` and `-`. A variable is capitalized, `_`
matches anything, and `Me` is the robot's own name.

### Beliefs
A robot knows the floor plan. In each tick it sees `at(Place)`, `holding(Item)`,
`stock(Place, Item, Count)` where it stands, and `blocked(Place)` there and next door. It has to be
told anything else, including any *ordinary fact* that you make up, such as `alarm`. It goes on
believing what's out of sight until newer news arrives. Each belief has a *supplier*, which is
`sight`, `operator` or a robot.

### Plans
A plan is triggered `on goal`, `on belief` or `on lost`, which is for a belief that no longer holds.
A plan that's triggered by a belief or its loss is a *reaction*.

A goal gets the first plan whose condition holds. If that plan fails, its failure handler runs, and
the goal gets the first plan that applies and that it hasn't tried. With none left, the goal fails,
and so does the plan that it's a subgoal of.

A plan's steps are these:

| Step | What it does |
|-|-|
| `go Place` | Moves one place a turn, around what the robot believes is blocked |
| `pick Item`, `put Item` | Takes or leaves one item. A robot carries one at a time |
| `achieve goal` | Pursues a subgoal, and waits for it |
| `start goal` | Pursues a subgoal as another intention. The plan isn't complete until that ends |
| `drop goal` | Drops each matching goal, with all of its subgoals |
| `check condition` | Fails unless it holds. Its variables last for the rest of the plan |
| `wait 3`, `wait until condition` | Lets other intentions run. With `within 10`, the second can fail |
| `tell Who fact`, `tell Who not fact` | Sends news to a robot, `all` or `operator` |
| `ask Who goal`, `cancel Who goal` | Gives another robot a goal, or has it drop those that match |
| `delegate Who goal` | Like `ask`, but withdraws the goal if this plan fails or is dropped |
| `forget fact` | Drops each matching belief |
| `fail` | Fails the plan |

### Conditions
A condition joins beliefs, `not` beliefs and comparisons (`= != < <= > >=`) with `and`. After a
trigger or a belief that isn't negated, `from` matches the supplier, by name or with a variable.

Parts of a condition that share no variable of its own are answered separately, so they don't
multiply its time. Tests that do share one are tried in every mix.

### Turns
In each tick the script plays, and every robot looks around and reads its mail. It reads the robots'
cancels and withdrawals after their other mail, and the operator's mail last. Then each robot gives
one turn to one intention, in rotation, to choose a plan or take a step.

## Sharing the body
A robot has many intentions, but only one body. From its first `go`, `pick` or `put` until it ends,
a plan has the body, and only its subgoals can borrow it. Other intentions keep running until they
need it too. An `exclusive plan` waits for the body before it's chosen, and has it from the start.

### Priorities
A plan may begin with `priority N`, from 0, the default, to 9. Its handler and its subgoals have at
least that priority. A priority only settles who gets the body, which goes to the highest of those
that need it and may have it.

A higher priority *interrupts* the intention that has the body, and the robot keeps what it's
holding. The interrupted intention never takes the body back early. Afterward it walks back to where
it was, unless its next step is a `go`, and *resumes* from the same step.

examples/alarm.bots has an alarm, which interrupts any order, and a rush order, which waits for
empty hands. Until then, the plan that it would get is `fill`, so it's no more urgent than the
others. As soon as they're empty, it goes first, and would interrupt an ordinary order.

    priority 9 plan flee on belief alarm { go exit; wait until not alarm }

    priority 1 exclusive plan hurry on goal order(N) if rush(N) and not holding(_) {
      go shelf; pick bolts; go dock; put bolts
    }

    exclusive plan fill on goal order(N) { go shelf; pick bolts; go dock; put bolts }

Ada hears `rush(3)` at tick 5, with the first order in her hands. The alarm is from tick 10 to 16.
These are some lines of the trace:

    #18  t7   ada/1     puts down bolts
    #19  t7   ada/1     achieves order(1)
    #21  t8   ada/3     chooses plan hurry (line 11) for order(3)
    #28  t12  ada/4     interrupts ada/3
    #29  t12  ada/4     moves to aisle
    #30  t13  ada/4     moves to exit
    #34  t16  ada/4     finishes its reaction to alarm
    #35  t17  ada/3     moves to aisle
    #36  t18  ada/3     moves to shelf
    #37  t19  ada/3     resumes order(3)
    #38  t20  ada/3     picks up bolts

### Being called away
A *job* is a top-level goal or a reaction, with all its subgoals. Once a job has taken a `go`,
`pick` or `put`, it's *called away* if another job moves the robot at a higher priority than its top
goal's plan, even while it doesn't have the body. Unless it takes a `go` first, it walks back and
resumes before its next `pick` or `put`.

A job of the same or a lower priority calls nothing away, so a plan that has to stay in place
between its subgoals should be `exclusive`.

## Working together

### Delegating
Only a plan or its handler can `delegate`, and it doesn't wait. If it then fails, or its goal is
dropped, even as a subgoal, the robot withdraws what it delegated. In the next tick, whoever got the
goal drops it, unless it's over, and withdraws what they delegated for it in turn. An equal goal
stays, whoever asked for it.

A plan or handler that completes withdraws nothing, then or later. So one that should stay in charge
has to wait, as the dispatcher does in examples/dispatch.bots. Here is its plan, and what happens
when its order is canceled:

    exclusive plan hand_on on goal order(I) {
      forget outcome(_); delegate ada deliver(I); wait until outcome(What); check What = done
    }

    #7   t3   boss/1    asks ada to deliver(bolts)
    #8   t4   operator  asks boss to drop order(bolts)
    #9   t4   boss/1    drops order(bolts)
    #10  t4   boss/1    asks ada to drop deliver(bolts)
    #13  t5   ada/1     drops deliver(bolts)

A belief outlasts the order that it answered. So this plan forgets the last answer, and is
`exclusive` so that only one order waits for the next. Ada also answers if she fails, or that order
would hold up the rest. `cancel boss order(bolts)` drops every such order, so the example also takes
numbered ones, as in `order(bolts, 2)`, which can be canceled singly.

### Passing news on
A robot can only tell a count or a blockage that it believes, and otherwise its plan fails. Such
news keeps its age, whoever repeats it.

An ordinary fact keeps its age only when a robot *passes it on*. A robot does that when it tells the
fact in an `on belief` reaction to that same fact, or denies it in an `on lost` reaction to it. The
reaction's handler and subgoals count too. The plan fails if the robot has come to believe the
opposite.

Any other `tell` is new word, and so is one by a robot that has forgotten the fact. So a guard can
raise an alarm again, but a robot that repeats one from some other plan can also undo an all clear.

### A new supplier
When a newer report changes only who supplied a belief, it triggers each `on belief` plan whose
`from` fits the new supplier but not the old. So `on belief alarm from operator` hears the operator
even if a robot spoke first. The report is traced as `hears` only if there's such a plan. There are
some limits:
- A plan with no `from`, or with a new variable there, fitted already, so it isn't triggered again.
  That includes `from W if W = operator`.
- The same speaker again triggers nothing, and nor does an echo or an older report.
- Seeing what's already believed triggers nothing, even `from sight`.
- `on lost` is triggered only by the news that ends a belief. So `on lost alarm from operator`
  misses the operator's all clear if a robot gave one first.

NOTES.md has the finer points of all these rules.

## What's proved and what's tested
Each proof is about a single operation, such as choosing a plan or dropping a goal. The proofs don't
cover an operation that's stopped by a mistake in the program, and say nothing of how long a run
takes.

Several of the proved rules lean on these three, which are only tested:
- Outside a condition, a pattern matches the right beliefs and goals, and so does its `from`.
- All mail is delivered in time, and is read in the order that it's handed over.
- A run goes on for as long as a robot has something to do.

Parsing and the command line are only tested too.

### Seen or told
**Proved:** A robot's view is true, and has just its own place, the stock there, its load and the
ways next door. It comes to believe only what that view shows or a message to it says. Taking a turn
adds no belief. A robot never reads the trace, and chooses plans from its own beliefs.

**Only tested:** Each robot is handed its own view, and notices all that's in it. It sees the count
of an item that it has just found none of.

### Old news
**Proved, of hearing:** A robot remembers when it last looked at each shelf and way. It believes
what it's told, unless it has newer news (NOTES.md settles ties) or has looked since. A look counts
even if the shelf was bare, or the robot has forgotten what it saw. What it's told never replaces a
sighting that's as recent. Hearing the same report again changes no belief and no supplier.

**Proved, of telling:** A robot tells only counts and blockages that it believes, and they keep
their age. So does an ordinary fact that it passes on and still believes. It never passes on the
opposite of what it believes. Any other `tell` of an ordinary fact is new word.

**Only tested:** A robot looks before it reads its mail. It knows which facts are about the same
thing, and traces old or repeated news as it should. A `tell` is sent whenever it's allowed, and
fails its plan otherwise. Robots that only pass beliefs on, and forget none, come to rest.

### Conditions
**Proved:** A robot finds that a condition holds just when its beliefs satisfy it. For each belief
that the condition tests, the answer cites one that the robot really has, or lacks.

**Checked on every call:** When parts of a condition that share no variable are answered separately,
their answers fit together.

**Only tested:** `check` and `wait until` go on or fail as the answer says. The first of several
solutions is taken, and the first mistake is reported. Parts that share no variable don't multiply a
condition's time.

### Choosing
**Proved:** Of the plans that were found for a goal instance, it gets the first that it hasn't tried
and whose condition holds. It gives up only if there's none. The chosen plan is marked as tried, and
only a new instance starts with none marked.

**Only tested:** The right plans are found, in order, and no other step disturbs the marks. A
changed belief or supplier starts its reactions. A failed plan runs its handler, and a failed
subgoal fails its parent's plan.

### Dropping
**Proved:** A drop ends every goal that matches, and picks out no other. No subgoal outlives its
goal. Dropping a top-level goal ends just it and its subgoals. In a tick's mail, the robots' cancels
and withdrawals come after their other mail, and the operator's mail comes last.

**Checked on every turn:** A goal that has ended never gets a turn.

**Only tested:** Mail is otherwise in the order sent. `drop` and `cancel` ask for the right goals,
and each subgoal is put under the right goal. Dropping a subgoal has the right effect on its
parent's plan, and the intentions of dropped goals end too.

### Delegating
**Proved:** When a plan or handler fails, or a goal is dropped, the robot withdraws each delegation
that it has on record for that and for its unfinished subgoals. A handler starts with none on
record, and completing withdraws nothing. A robot that acts on a withdrawal ends the goal that it
has on record for it, and not an equal one. The run doesn't rest while mail is on its way.

**Only tested:** Both robots keep the right records, and each withdrawal is acted on, so that the
goal is over by the next tick. Nothing else is withdrawn, and withdrawals have the right order and
causes.

### Starvation
**Proved:** An intention is runnable unless it's waiting for time to pass, a condition, its subgoals
or the body. If any is runnable, one gets the turn. While it's runnable, an intention is passed over
at most once for each that was ahead of it in line. Each tick offers as many turns as there are
robots.

**Proved, of the body:** An intention waits for the body only to `go`, `pick` or `put`, to resume,
or while its goal has an untried exclusive plan. There's no limit to that wait, so an endless patrol
can keep an order from ever moving.

**Only tested:** Each robot gets one of the tick's turns. Every intention joins the line and keeps
its place. A robot keeps track of when each wait began, and of who has the body.

### Priorities
**Proved, of who gets the body:** An intention may have the body if it's free or already its own, if
it can borrow it, or if its priority is higher than the holder's. An interrupted one may not while
another has it. Of those that need the body and may have it, just the ones of the highest priority
are runnable.

**Proved, of which priority counts:** A goal's priority is the higher of what it inherited and its
plan's. A goal that must have the body before choosing counts the plan that it would get now, unless
it's interrupted.

**Only tested:** A goal inherits the right priority. A robot keeps track of who has the body and who
is interrupted, and a turn only takes the body if it needed it. An interrupted intention walks back
and resumes, and doesn't skip a step, repeat one or take one in the wrong place. A job that's called
away goes back before it picks or puts.

### The warehouse
**Proved:** An action is done just when it's possible. It makes or loses no item, touches no other
robot or shelf, and moves a robot only along a path to an unblocked place. Only the script changes
anything else.

**Only tested:** Each robot acts with its own body, and finds the right routes. The script plays as
it's written.

### Explanations
**Proved:** When a condition doesn't hold, each belief that's cited for that is one that the robot
really has, or lacks.

**Only tested:** No such belief is left out. The chain of goals, the supplier of each belief and all
else that `why` prints are right.

## Working on the program
A change has to pass `stet prove --thorough`, and then `stet test --thorough --scripts`. A rule's
tests are together in one file of src/, which is where a new one goes.

| Rules | Tests |
|-|-|
| The command, its ending and its exit codes | main.tests |
| What's refused before the run | scenario.tests |
| Steps, handlers, waits, turns and having the body | robot.tests |
| Dropping, and how a subgoal's end affects its parent | outcomes.tests |
| Conditions | conditions.tests |
| Asking, telling, canceling and the order of mail | messages.tests |
| Reactions, old news and passing news on | news.tests |
| Suppliers | suppliers.tests |
| Delegating | delegation.tests |
| Priorities | priorities.tests |
| Interruptions | interruptions.tests |
| Being called away | called_away.tests |
| Explanations | why.tests |

The tests also make random programs (src/programs.tests), and check their runs in three ways:
- Every entry of the trace has to match a slow, plain version of the reasoning cycle
  (src/plain_robot.tests), which shares the parser, the routes and the warehouse. When a rule
  changes, change that too.
- The trace is audited against the rules in NOTES.md (src/journal.tests).
- What `why` prints for each entry is checked against the trace and a replay of the warehouse.

The random programs have four robots, last up to 80 ticks, and put a time limit on every wait. They
are run with priorities and without, and with `delegate` and without. Random conditions of several
parts are compared with trying every mix (src/conditions.tests), and the dispatcher is run with
random orders and cancels (src/dispatch.tests). The scripts in test/ run the built command on large
and slow inputs.
