// Works out how far the best score would fall with each choice for a pair of fields.

part of depends

// The best total gains of the networks in which a child comes after another field. `linked` has the
// link, and counts the child's gain as if that were required. `unlinked` doesn't have it.
data Outcome { linked: Score, unlinked: Score }

type Costing {
  study: read Study,
  additions: Additions,
  // These are by child, and then by the other field.
  outcomes: List<List<Outcome>>,
  question: ProofOnly<Question>,
}
  claim @study.is_of(@question)
  claim @additions.rules == @study.rules and @additions.scoring() == @question.scoring()
  claim @outcomes.size == @study.rules.size
  claim every child, own in @outcomes { are_outcomes(own, child, @study.rules, @question) }

fn Costing.run(study: Study, question: ProofOnly<Question>) -> Costing {
  proved require study.is_of(question)
  claim identical(result.question, question)

  additions = Additions.measure(study.columns, study.rules, study.price)
  completions = Completions.run(study.search)
  outcomes = List.filled_by(study.rules.size, child => {
    around = completions.around(child)
    List.filled_by(study.rules.size, other => outcome(around, other, additions, question))
  })

  Costing { study, additions, outcomes, question }
}

fn outcome(
  around: Surroundings,
  other: Field,
  additions: Additions,
  question: ProofOnly<Question>,
) -> Outcome {
  spec rules = additions.rules

  proved require is_search_for(around.completions.search, rules, question)
  proved require additions.scoring() == question.scoring() and around.child < rules.size
  proved require additions.scoring().sample.weights.sum() == question.records.size
  claim is_outcome(result, around.child, other, rules, question)

  child = around.child
  with_link = additions.options(child, other)
  without = around.completions.search.candidates[child].filter(one => not one.parents.has(other))
  linked = around.best_total(with_link, after: other)
  unlinked = around.best_total(without, after: other)
  proof total_is_top(
    around.completions,
    rules,
    question,
    Placing { child, other, is_linked: true },
    with_link,
    linked,
  )
  proof total_is_top(
    around.completions,
    rules,
    question,
    Placing { child, other, is_linked: false },
    without,
    unlinked,
  )
  Outcome { linked, unlinked }
}

// Returns none if no network can have the link.
fn Costing.of_link(self, parent: Field, child: Field) -> F64? {
  claim if logs_rise_to(@question.records.size) {
    is_loss(result, Choice { first: parent, second: child, is_linked: true }, @question)
  }

  total = @outcomes[child][parent].linked
  proof link_is_placed(self, parent, child)
  if total == impossible { return none }

  // The link's own penalty comes last, since only that can be too large for a Score.
  rest = @study.search.full_total() - total - @additions.extra_fit(child, parent)
  @with_penalty(rest, parent, child)
}

// Adds the link's penalty to the rest of its cost.
fn Costing.with_penalty(self, rest: Score, parent: Field, child: Field) -> F64 {
  // Log-likelihoods are far smaller than this, so they can't make up for a penalty that overflows.
  require rest >= -(i128(1) << 125)
  claim reports(result, rest + @additions.penalty_added(child, parent))

  if @additions.extra_penalty(child, parent)?.checked_add(rest) is some(loss) {
    return score.to_float(loss)
  }

  family = Family { child, parents: @study.rules[child].required }
  parameters = parameters_added(@study.columns, family, parent)
  score.to_float(rest) + score.to_float(@study.price) * parameters
}

// Returns none if no network can keep them apart. Whichever comes first can't be the other's child,
// so only the later one's parents have to change.
fn Costing.of_apart(self, a: Field, b: Field) -> F64? {
  proved require a != b
  claim if logs_rise_to(@question.records.size) {
    is_loss(result, Choice { first: a, second: b, is_linked: false }, @question)
  }

  total = max(@outcomes[a][b].unlinked, @outcomes[b][a].unlinked)
  proof apart_is_placed(self, a, b)
  if total == impossible { none } else { score.to_float(@study.search.full_total() - total) }
}
