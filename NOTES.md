# Notes

## Rules that must always hold
1. A robot chooses plans only from what it has seen or been told.
2. Dropping a goal drops all of its subgoals, and no other goal.
3. A failed plan isn't tried again for the same goal instance.
4. No runnable intention is starved.
5. Old news never replaces what a robot has seen since.
6. An explanation names the goals that really led to a step, and who really supplied each belief.
7. Robots never make or lose an item, and never enter a blocked place.
8. Passing a belief on never makes it newer, so robots that only pass beliefs on, and forget none,
   come to rest.
9. Hearing what's already believed, by an echo of the same report or by an older one, changes
   nothing, not even the supplier, and isn't traced.
10. Whether a robot's cancel catches a goal that's asked in the same tick doesn't depend on the
    order in which robots are declared.
11. No intention takes or uses the body while one of higher priority needs it and may have it.
12. An interruption skips no step and repeats none. The intention goes on only from where it was
    interrupted, unless its next step is a `go` or its errand has failed or been dropped. For a job
    that's called away, that's the place that it was called from, and the job picks or puts nothing
    until it's back or has resumed, unless it takes a `go` or finds no way back.
13. Every goal delegated by a plan that fails or is dropped is over by the next tick.

## Other rules
Goals and plans
- A robot's own plans are tried before those of its roles. A role is declared before it's used.
- A condition that can hold in several ways takes the first, in the order that the robot first
  saw or heard anything on each topic, even a denial. That isn't always the nearest shelf.
- However a condition splits into parts, it has the solution, the citations and the mistake that
  trying every mix of beliefs in order would give.
- A condition has at most 10,000 tests. A longer one is refused before the run.
- After `on lost`, `from` matches whoever supplied the news that ended the belief, or the robot
  itself if it forgot.
- Asking for the same goal twice makes two instances.
- A goal asked of another robot isn't a subgoal. It's that robot's own, so it outlives the goal that
  asked for it, unless it's canceled, or was delegated and is withdrawn.
- A plan with other values is the same plan. One that failed at one shelf isn't tried at another for
  the same goal instance. To try again, a plan posts a new instance.
- A plan that moves and never ends, such as a patrol that achieves itself, lets only a higher
  priority move. One that ends with `ask Me patrol` lets in those of its own priority too.
- Every plan that applies to a changed belief gets its own intention. Its condition is tested again
  at its first turn. A new count triggers both `on lost` for the old one and `on belief`.
- When a plan fails, its subgoals are dropped before its handler runs. The handler has only the
  variables of the trigger and the condition. If it fails too, the goal goes on to its next plan.
- A started subgoal that fails also fails the plan that started it. One that's dropped doesn't.
- A dropped goal runs no handler, and the robot keeps what it's holding. If a plan was waiting for
  that goal in `achieve`, the plan fails.
- `cancel` drops every matching goal, whoever asked for it. Reactions can't be dropped.
- A goal waits for the body before choosing if any untried plan whose trigger fits is exclusive.
- `wait until` goes on only if its condition holds at that intention's turn.

Delegating
- `cancel` and `drop` treat a delegated goal like any other.
- A plan's withdrawals are traced directly after the entry that abandons or drops it, which is their
  cause, and so before its subgoals are dropped. They're in the order delegated, and take no turn.
- The delegator isn't told how a goal ended, so it also withdraws one that's over. Nothing comes of
  that. `delegate all` is withdrawn by one message to `all`.
- A plan that's waiting for subgoals that it started hasn't completed, so it can still withdraw.
  Nor has an interrupted errand that has yet to resume.

Priorities and interruptions
- A goal with no plan has its parent's priority, or 0. If it must have the body before choosing, it
  also counts the plan that it would get now, but not while its intention is interrupted. While it
  counts that plan, and has an untried one that would raise its priority, its conditions are tested
  in every tick, and a mistake in one stops the run then.
- An intention has the priority of the goal that it's working on, even if an outer plan has the
  body.
- `interrupts ada/1` is traced before the step, or just after an exclusive plan is chosen, and has a
  step's cause. Borrowing isn't interrupting, and of a lender and a borrower, only the borrower is
  interrupted.
- An interrupted intention needs the body until it resumes, whatever its next step. Its waits go on
  counting, but don't keep the run from resting. Subgoals that it started keep running, but can't
  borrow the body from it.
- Its errand is its outermost plan that had the body. Walking back and resuming are steps of the
  errand, and `why` names the latest interruption under each. Interrupted again before it resumes,
  it keeps the first place.
- If it knows of no way back, the errand fails as a `go` does, and the interruption is over.
- An interrupted goal can be dropped, and its plan can fail. Any handler waits for the intention to
  resume. Once the errand and its handler are over, so is the interruption, with no walk back and no
  entry.
- An interrupted errand is achieved when the last subgoal that it started ends, and the interruption
  is over. But if its intention would then go on with anything but a `go`, rule 12 wins: the errand
  stays open until it resumes, and is achieved in that turn.
- The ending says that an interrupted intention `has yet to resume its plan`, and names the goal
  that it's working on.

Being called away
- A `go`, `pick` or `put` lets a job be called away even if it failed or the robot was already
  there.
- The move that calls a job away has the priority of its intention, even on a walk back. While a
  job's top goal is between plans, any priority above 0 calls it away.
- The job keeps the first place that the robot was moved from. It forgets it when it takes a `go`,
  `pick` or `put`, resumes, or finds no way back, whichever of its intentions does so.
- An intention that has to go back for a `pick` or `put` takes the body, counts as interrupted, and
  sets out in the same turn. There's no interruption for `why` to name.
- An intention that was already interrupted when its job was called away keeps its own place.
- Being called away isn't traced, and holds up no other step.

Beliefs and messages
- A robot's message arrives in the next tick, and the operator's in the same one. `all` leaves out
  the sender. A robot keeps a note by `tell Me`.
- The order in which mail is sent is that of the trace. A robot's cancel catches what any robot asks
  in the same tick, but not what the operator asks in the tick that it arrives.
- A count or a blockage is as old as the sighting or the operator's word that it began with. Newer
  news wins. Within one tick a sighting wins, or else what the operator said later.
- Of two reports of an ordinary fact, the one that was first said later wins. One that loses, and
  contradicts the listener, is traced as `ignores old news`.
- A plan that can't pass a fact on fails with `it doesn't believe alarm` or
  `it doesn't believe not alarm`, even if it's telling the operator.
- A goal that a reaction gives its own robot by `ask Me` isn't part of the reaction, so what it
  tells is new word.
- Seeing what's already believed changes its supplier, and so does a newer report of it, such as a
  robot's new word. Neither is traced or triggers a plan, but for the new suppliers that README.md
  describes.
- A report from a new supplier is traced if a plan's trigger and `from` call for it, even if that
  plan's condition doesn't hold. The former supplier may be the robot's own sight.
- A report that was heard and forgotten is believed again, unless it's no newer than the robot's own
  last look. So a robot can ask for what it forgot, but two that pass a report on and forget it can
  do so forever.
- A robot sees a count of 0 for an item that the shelf once had, or that it believed was there.
- After a `pick` fails with `there are none here`, that robot's next look shows it the item's count,
  even 0. If the look wouldn't have shown it anyway, it comes after the other counts and before the
  blockages. It's an ordinary sighting, and no other robot sees anything new. A plan may reach for a
  number, and its count is then 0, since no shelf has one.
- The operator may be wrong. Nobody can tell `at` or `holding`, or deny a count.

Explanations
- A failed check, a wait that ran out and a goal that's given up cite the beliefs that their
  conditions considered or ran into. A choice cites its own plan's grounds, and then what ruled out
  the untried plans before it. An earlier failure is only named, by `after #N`, and `why` on that
  entry gives its beliefs.
- A `tell` that's new word cites no belief, so a chain of suppliers ends with its speaker.
- A plan that fails with `it doesn't believe` cites what the robot believes on that topic instead.
  With no such belief it says `knowing of no` and the fact, even if it was denying the fact.

The warehouse and the run
- Robots don't collide, and one can leave a blocked place. Of two that reach for the last item in
  one tick, the first that was declared gets it.
- A place, a robot or a goal that's never declared is refused before the run, wherever the language
  expects one. A name in a comparison, or among the values of a goal or an ordinary fact, isn't
  checked.
- Arithmetic on a name, ordering one, or a result outside 64 bits stops the run as a mistake in the
  program.
- The ending lists the counts and blockages that a robot wrongly believes, but not a way that it
  wrongly believes is clear.
- A run that's stopped by `--ticks` says so, and exits with 0.
