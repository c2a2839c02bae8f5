// Works out how far the best score would fall with each choice for a pair of fields.

part of depends

// The best total gains of the networks in which a child comes after another field. `linked` has the
// link, and counts the child's gain as if that were required. `unlinked` doesn't have it.
data Outcome { linked: Score, unlinked: Score }

type Costing {
  study: read Study,
  additions: Additions,
  // These are by child, and then by the other field.
  outcomes: List<List<Outcome>>,
}

fn Costing.run(study: Study) -> Costing {
  additions = Additions.measure(study.columns, study.rules, study.price)
  completions = Completions.run(study.search)
  outcomes = List.filled_by(study.rules.size, child => {
    around = completions.around(child)
    own = study.search.candidates[child]
    List.filled_by(study.rules.size, other => Outcome {
      linked: around.best_total(additions.options(child, other), after: other),
      unlinked: around.best_total(own.filter(one => not one.parents.has(other)), after: other),
    })
  })

  Costing { study, additions, outcomes }
}

// Returns none if no network can have the link.
fn Costing.of_link(self, parent: Field, child: Field) -> F64? {
  total = @outcomes[child][parent].linked
  if total == impossible { return none }

  // The link's own penalty comes last, since only that can be too large for a Score.
  rest = @study.search.full_total() - total - @additions.extra_fit(child, parent)
  if @additions.extra_penalty(child, parent)?.checked_add(rest) is some(loss) {
    return score.to_float(loss)
  }

  columns = @study.columns
  parameters = parameter_count(columns, Family { child, parents: @study.rules[child].required })
  extra_parameters = parameters * F64(columns.fields[parent].size - 1)
  score.to_float(rest) + score.to_float(@study.price) * extra_parameters
}

// Returns none if no network can keep them apart. Whichever comes first can't be the other's child,
// so only the later one's parents have to change.
fn Costing.of_apart(self, a: Field, b: Field) -> F64? {
  total = max(@outcomes[a][b].unlinked, @outcomes[b][a].unlinked)
  if total == impossible { none } else { score.to_float(@study.search.full_total() - total) }
}
