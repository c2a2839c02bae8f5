// Shows what requiring one more parent does to a field's sets of parents, and to its penalty.

part of candidates

proof fn stricter_rule_agrees(rule: ParentRule, parent: Field) {
  spec required = rule.required.plus(parent)

  claim every parents: FieldSet {
    (rule.allows(parents) and parents.has(parent))
      == (rule.allows(required) and ParentRule { ..rule, required }.allows(parents))
  }
}

// A set that wasn't offered, or that loses, does no better than the required parents alone.
proof fn offers_lose_nothing(
  tariff: Tariff,
  all: [Candidate],
  kept: [Candidate],
  child: Field,
  rule: ParentRule,
  scoring: Scoring,
) {
  spec most_repaid = -scoring.sample.fit(child, rule.required)

  require tariff.fits(scoring), most_repaid <= 1 << 126, rule.allows(rule.required)
  require rule.permitted.is_below(tariff.category_counts.size)
  require every set: FieldSet {
    if tariff.is_offered(set, child, rule, most_repaid) {
      any one in all { one.parents == set }
    }
  }

  require every one in all {
    one.gain == gain(child, one.parents, rule, scoring) and (one.gain < 0 or kept.has(one))
  }

  claim if logs_rise_to(scoring.sample.weights.sum()) { loses_nothing(kept, child, rule, scoring) }

  prove tariff.is_offered(rule.required, child, rule, most_repaid)
  prove every set: FieldSet {
    if logs_rise_to(scoring.sample.weights.sum())
        and rule.allows(set)
        and not tariff.is_offered(set, child, rule, most_repaid) {
      gain(child, set, rule, scoring) <= 0
    }
  } by {
    unoffered_gains_nothing(tariff, set, child, rule, scoring)
  }
}

// A parent with one category adds nothing to the penalty, and any other at least doubles it.
proof fn one_parent_adds(tariff: Tariff, child: Field, parents: FieldSet, parent: Field) {
  spec before = tariff.penalty(child, parents)
  spec after = tariff.penalty(child, parents.plus(parent))

  require tariff.is_valid()

  claim if parents.has(parent) or (tariff.category_counts.get(parent) else 1) == 1 {
    after == before
  } else {
    0 <= 2 * before <= after
  }

  penalty_grows(tariff, child, parents, parents.plus(parent))
}
