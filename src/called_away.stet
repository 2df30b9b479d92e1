// A job is a top-level goal or a reaction, with all its subgoals. It may have let go of the body,
// or lent it, when more urgent work moves the robot. It's then called away, and has to go back
// before it picks or puts anything.
//
// This file has the whole rule, and no other touches `standings`. `id` may be any goal of the job.
part of robot

type Standing =
  | yet_to_act               // it has taken no physical step, so nothing can call it away
  | in_place                 // it goes on from wherever the robot is
  | called_away(from: Text)  // `from` is the first place that the robot was moved from

// Jobs that have yet to act aren't stored, so that a move doesn't have to look at a whole backlog.
fn Robot.standing(self, id: Int) -> Standing { @standings.get(@goals.root(id)) else :yet_to_act }

// The job is taking a `go`, `pick` or `put`. Even one that fails puts it in place.
fn Robot.note_physical_step(edit self, id: Int) { @standings[@goals.root(id)] = :in_place }

// The goal's intention has just moved the robot, which has yet to see where it is now.
fn Robot.call_others_away(edit self, id: Int) {
  priority = @priority(@active_goals[@intention(id)])
  if priority == 0 { return }
  own = @goals.root(id)
  for job, edit standing in @standings {
    // A top goal that's between plans has no priority to hold its place with.
    least = if @goals.goal(job).run is some(run) { @plans[run.plan].priority } else { 0 }
    if job != own and priority > least and standing is :in_place { standing = :called_away(@place) }
  }
}

// Where the job was called away from, or else where the robot is.
fn Robot.left_off(self, id: Int) -> Text {
  if @standing(id) is :called_away(place) { place } else { @place }
}

// Whether the goal is about to pick or put somewhere other than where its job left off.
fn Robot.must_go_back(self, id: Int) -> Bool {
  @goals.goal(id).run is some(run)
    and @next_statement(run)?.step is some(:pick(_) | :put(_))
    and @left_off(id) != @place
}

// Going back is like resuming from an interruption, and begins in this very turn.
fn Robot.start_back(edit self, id: Int, edit journal: Journal, act: fn(Action) -> Refusal?) {
  @take_body(id, edit journal)
  @interruptions[@intention(id)] = @new_interruption(id, :called_away)
  @resume(id, edit journal, act)
}

// One of the job's intentions has resumed, or found no way back.
fn Robot.end_call(edit self, id: Int) {
  if @standing(id) is :called_away(_) { @standings[@goals.root(id)] = :in_place }
}

// The goal is over. If it was a job's top goal, then so is the job.
fn Robot.forget_standing(edit self, id: Int) { @standings.swap_remove(id) }
