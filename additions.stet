// Scores each field's sets of parents as they'd be if one more parent were required.
//
// A field's candidates can't tell that, since they leave out the links that don't pay for
// themselves. There are several times as many of these sets, so they're listed for one link at a
// time, and only their likelihoods are kept.

part of candidates

internal type Additions { pub readonly rules: [ParentRule], scorer: Scorer }
  claim @rules.size == @scorer.tariff.category_counts.size
  claim every rule in @rules { rule.permitted.is_below(@rules.size) }

internal fn Additions.measure(columns: Columns, rules: [ParentRule], price: Score) -> Additions {
  proved require rules.size == columns.fields.size
  proved require every rule in rules { rule.is_valid(rules.size) }
  proved require price >= 0 and columns.weights.size > 0
  claim result.rules == rules and result.scoring() == Scoring { sample: columns.sample, price }

  stricter = rules.map(rule => stricter_rules(rule, rules.size))
  Additions { rules, scorer: Scorer.measure(columns, stricter, price) }
}

// Returns the rule with each further parent required, and with no further parent at all.
fn stricter_rules(rule: ParentRule, field_count: FieldCount) -> List<ParentRule> {
  proved require rule.is_valid(field_count)
  claim every stricter in result { stricter.is_valid(field_count) }

  var rules: List<ParentRule> = [ParentRule { ..rule, permitted: rule.required }]
  for parent in 0..field_count {
    if rule.also_requiring(parent) is some(stricter) { rules.push(stricter) }
  }

  rules
}

// Returns the sets that could be the child's best if this parent were required too. There are none
// if the child may not have it. Their gains are counted from the required parents and this one.
pub fn Additions.options(self, child: Field, parent: Field) -> List<Candidate> {
  claim are_options(result, child, parent, true, @rules[child], @scoring())
  claim if logs_rise_to(@scoring().sample.weights.sum()) {
    misses_no_option(result, child, parent, true, @rules[child], @scoring())
  }

  original = @rules[child]
  proof stricter_rule_agrees(original, parent)
  rule = original.also_requiring(parent) else return []
  all = @scorer.scored(child, rule)
  kept = all.filter(one => one.gain >= 0)
  proof offers_lose_nothing(@scorer.tariff, all, kept, child, rule, @scoring())
  kept
}

// Returns how much the parent adds to the child's log-likelihood, beside its required ones.
pub fn Additions.extra_fit(self, child: Field, parent: Field) -> Score {
  spec sample = @scoring().sample
  spec before = @rules[child].required

  claim result == sample.fit(child, before.plus(parent)) - sample.fit(child, before)

  required = @rules[child].required
  @scorer.likelihoods.of_family(Family { child, parents: required.plus(parent) })
    - @scorer.likelihoods.of_family(Family { child, parents: required })
}

// Returns how much it adds to the child's penalty, or none if that penalty overflows.
pub fn Additions.extra_penalty(self, child: Field, parent: Field) -> Score? {
  spec extra = @penalty_added(child, parent)

  claim if result is some(penalty) { 0 <= penalty == extra } else { extra >= 1 << 126 }

  required = @rules[child].required
  proof one_parent_adds(@scorer.tariff, child, required, parent)

  // These add nothing, even to a penalty that's too large to work out.
  if required.has(parent) or @scorer.tariff.category_counts[parent] == 1 { return 0 }
  more = try @scorer.tariff.family_penalty(child, required.plus(parent))
  more - (try @scorer.tariff.family_penalty(child, required))
}

pub spec fn Additions.scoring(self) -> Scoring { @scorer.scoring() }

// The parents that an option's gain is counted from.
pub spec fn least_parents(rule: ParentRule, other: Field, is_linked: Bool) -> FieldSet {
  if is_linked { rule.required.plus(other) } else { rule.required }
}

// The options are allowed and rightly scored. Either all of them have the other field, or none
// does.
pub spec fn are_options(
  options: [Candidate],
  child: Int,
  other: Field,
  is_linked: Bool,
  rule: ParentRule,
  scoring: Scoring,
) -> Bool {
  every one in options {
    rule.allows(one.parents)
      and one.parents.has(other) == is_linked
      and one.gain >= 0
      and one.gain
        == scoring.of_field(child, one.parents)
          - scoring.of_field(child, least_parents(rule, other, is_linked))
  }
}

// Every other set of that kind holds an option that does as well.
pub spec fn misses_no_option(
  options: [Candidate],
  child: Int,
  other: Field,
  is_linked: Bool,
  rule: ParentRule,
  scoring: Scoring,
) -> Bool {
  every parents: FieldSet {
    if rule.allows(parents) and parents.has(other) == is_linked {
      any one in options {
        one.parents.is_within(parents)
          and scoring.of_field(child, one.parents) >= scoring.of_field(child, parents)
      }
    }
  }
}

pub spec fn Additions.penalty_added(self, child: Field, parent: Field) -> Int {
  rule = @rules.get(child) else return 0
  @scorer.tariff.penalty(child, rule.required.plus(parent))
    - @scorer.tariff.penalty(child, rule.required)
}
