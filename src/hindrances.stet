// Explains a condition that doesn't hold, by following a search through it.
part of conditions

// Follows every attempt to pass the tests, and adds the beliefs that the attempt considered or ran
// into, or else the one that it lacked.
pub fn add_hindrances(
  edit cited: Set<Ground>,
  condition: Condition,
  beliefs: Beliefs,
  bindings: [Value],
) {
  claim every ground in cited { (old cited).has(ground) or is_held(ground, beliefs) }

  var search = Search { condition, beliefs, witness: Hindrances { beliefs } }
  _ = search.run(bindings)
  cited.add_all(search.witness.cited)
}

type Hindrances { beliefs: read Beliefs, cited: Set<Ground> = Set() }
  claim every ground in @cited { is_held(ground, @beliefs) }

Hindrances is Witness {
  fn observe(edit self, test: Test, attempt: Attempt, start: Size) fails Mistake {
    match test {
      :believed(pattern, _) =>
        @cite_considered(pattern.outline(attempt.bindings), start, attempt.tried)
      :not_believed(selector) => if start == 0 { @cite_match(selector.filter(attempt.bindings)) }
      :compare(_, _, _) => {}
    }
  }
}

// Cites the beliefs from `start` to `end` that concern what's wanted. If a test's first try finds
// none, it cites their lack.
fn Hindrances.cite_considered(edit self, wanted: Filter, start: Size, end: Size) {
  var has_considered = start > 0
  for position in start..end {
    belief = @beliefs.by_topic.value_at(position)
    if not (belief.is_true and wanted.concerns(belief.fact)) { continue }
    has_considered = true
    @cited.add(:belief(belief))
  }

  if not has_considered {
    @cited.add(absence(wanted, @beliefs) else panic("a filter concerns all that it matches"))
  }
}

// Cites the first belief that a negation runs into, if there is one.
fn Hindrances.cite_match(edit self, unwanted: Filter) {
  for _, belief in @beliefs.by_topic {
    if belief.is_true and unwanted.matches(belief.fact) {
      @cited.add(:belief(belief))
      return
    }
  }
}
