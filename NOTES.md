# Notes

## Open questions
- **Is a goal that one robot asks of another a subgoal?** Here it isn't. It's the other robot's own
  goal, so it outlives the goal that asked for it, and a plan withdraws it with `cancel`.
- **Is a plan with other values the same plan?** Here it is. A plan that failed at one shelf isn't
  tried at another for the same goal instance. To try again, a plan posts a new instance.

## Rules that must always hold
1. A robot chooses plans only from what it has seen or been told.
2. Dropping a goal drops all of its subgoals, and no other goal.
3. A failed plan isn't tried again for the same goal instance.
4. No runnable intention is starved.
5. Old news never replaces what a robot has seen since.
6. An explanation names the goals that really led to a step, and who really supplied each belief.
7. Robots never make or lose an item, and never enter a blocked place.
