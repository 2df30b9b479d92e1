// Chooses a plan for one goal instance. All that it has to go on is the robot's beliefs.
import ./beliefs { Beliefs }
import ./conditions {
  Ground, Solution, add_hindrances, can_hold, is_held, justifies, rests_on, solve,
}
import ./facts { Fact, Value }
import ./plans { Plan, Priority, Trigger }

// Something that plans can be triggered by, and who it came from.
pub data Occasion { trigger: Trigger, fact: Fact, supplier: Value }

// A plan whose trigger fits, by its position among the robot's plans.
pub data Candidate { plan: Int, bindings: List<Value> }

pub data Choice { plan: Int, solution: Solution }

pub fn candidates(plans: [Plan], robot: Str, occasion: Occasion) -> List<Candidate> {
  var found = List<Candidate>()
  for position, plan in plans {
    if plan.trigger != occasion.trigger { continue }
    var bindings = plan.pattern.bind(occasion.fact, [:name(robot)]) else continue
    if not plan.supplier.accepts(occasion.supplier, edit bindings) { continue }
    found.push(Candidate { plan: position, bindings })
  }

  found
}

// A goal instance only chooses again after a failure, so every plan that it has tried has failed.
pub type Options { pub readonly candidates: List<Candidate>, pub readonly tried: List<Int> = [] }
  // No plan is tried twice.
  claim every plan in @tried { @tried.count(other => other == plan) == 1 }

pub fn Options.new(take candidates: List<Candidate>) -> Options { Options { candidates } }

pub fn Options.has_exclusive_left(self, plans: [Plan]) -> Bool {
  claim result == any candidate in @candidates {
    not @tried.has(candidate.plan) and plans.get(candidate.plan)?.is_exclusive == true
  }

  @candidates.any(
    candidate => plans[candidate.plan].is_exclusive and not @tried.has(candidate.plan)
  )
}

// Whether the plan is untried, and its condition holds.
pub spec fn Options.allows(self, candidate: Candidate, plans: [Plan], beliefs: Beliefs) -> Bool {
  not @tried.has(candidate.plan)
    and plans.get(candidate.plan) is some(plan)
    and can_hold(plan.condition.tests, beliefs, candidate.bindings)
}

// What "priority" means in the claims, for a goal that has yet to choose.
pub spec fn Options.rank(self, least: Int, plans: [Plan], beliefs: Beliefs) -> Int {
  claim result >= least

  must_have_body = any candidate in @candidates {
    not @tried.has(candidate.plan) and plans.get(candidate.plan)?.is_exclusive == true
  }

  first = @candidates.find_where(other => @allows(other, plans, beliefs)) else return least
  plan = plans.get(@candidates[first].plan) else return least
  if must_have_body { max(least, plan.priority) } else { least }
}

// The priority of a goal that has yet to choose. That's `least`, but if it must have the body
// first, it also counts the plan that `choose` would take now. A condition can have a mistake in
// it, so none is tested unless the answer might be more than `least`.
pub fn Options.priority(self, least: Priority, plans: [Plan], beliefs: Beliefs) -> Priority {
  claim if succeeds { result == @rank(least, plans, beliefs) }

  if @candidates.all(other => plans[other.plan].priority <= least or @tried.has(other.plan)) {
    return least
  }

  if not @has_exclusive_left(plans) { return least }
  for candidate in @candidates {
    if @tried.has(candidate.plan) { continue }
    plan = plans[candidate.plan]
    if solve(plan.condition, beliefs, candidate.bindings) is not none {
      return max(least, plan.priority)
    }
  }

  least
}

// Takes the first untried plan whose condition holds.
pub fn Options.choose(edit self, plans: [Plan], beliefs: Beliefs) -> Choice? {
  claim if succeeds and result is some(choice) {
    not (old @tried).has(choice.plan)
      and @tried == old @tried + [choice.plan]
      and rests_on(choice.solution.grounds, beliefs)
  }

  claim if succeeds and result is none { @tried == old @tried }
  claim @candidates == old @candidates

  // It chooses nothing only if no plan is allowed, and otherwise the first, for the right reasons.
  spec first = (old @candidates).find_where(other => (old self).allows(other, plans, beliefs))
  claim if succeeds { (result is none) == (first is none) }
  claim if succeeds and result is some(choice) and first is some(position) {
    Candidate { plan, bindings } = @candidates[position]
    Solution { grounds, bindings: found } = choice.solution
    choice.plan == plan and justifies(plans[plan].condition.tests, bindings, grounds, found)
  }

  for candidate in @candidates {
    if @tried.has(candidate.plan) { continue }
    solution = solve(plans[candidate.plan].condition, beliefs, candidate.bindings) else continue
    @tried.push(candidate.plan)
    return Choice { plan: candidate.plan, solution }
  }

  none
}

// Explains what `choose` has just returned: why that plan's condition holds, and then why those of
// the untried plans that it passed over don't.
pub fn Options.grounds(self, chosen: Choice?, plans: [Plan], beliefs: Beliefs) -> List<Ground> {
  spec own = chosen?.solution.grounds else []
  claim if succeeds {
    result.size >= own.size and result[..own.size] == own and rests_on(result[own.size..], beliefs)
  }

  var hindrances = Set<Ground>()
  for candidate in @candidates {
    invariant every ground in hindrances { is_held(ground, beliefs) }

    if candidate.plan == chosen?.plan { break }
    if @tried.has(candidate.plan) { continue }
    add_hindrances(edit hindrances, plans[candidate.plan].condition, beliefs, candidate.bindings)
  }

  reasons = chosen?.solution.grounds else []
  reasons + hindrances.keys().filter(ground => not reasons.has(ground))
}
