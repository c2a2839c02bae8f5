// Scores the sets of parents that a rule allows, apart from those that could never pay their way.

part of candidates

type Scorer { tariff: Tariff, likelihoods: Likelihoods }
  claim @tariff.fits(@scoring())

// Measures all that's needed to score each field under each of its rules. The records are read for
// all the fields together, since they need many of the same sets. The offers would take too much
// memory to keep, so `scored` lists them again.
fn Scorer.measure(columns: Columns, rules: [List<ParentRule>], price: Score) -> Scorer {
  proved require rules.size == columns.fields.size
  proved require every own in rules {
    every rule in own { rule.is_valid(rules.size) }
  }

  proved require price >= 0 and columns.weights.size > 0
  claim result.scoring() == Scoring { sample: columns.sample, price }
  claim result.tariff.category_counts.size == rules.size

  tariff = Tariff { price, category_counts: columns.fields.map(categories => categories.size) }
  var families = List<Family>()
  for child, own in rules {
    invariant every family in families { family.is_among(rules.size) }

    for rule in own { families.push(Family { child, parents: rule.required }) }
  }

  // The smallest sets decide which larger ones could pay.
  smallest = Likelihoods.measure(columns, families)
  for child, own in rules {
    var sets = Set<FieldSet>()
    for rule in own {
      invariant every set in sets { set.is_below(rules.size) }

      for offer in tariff.worth_scoring(child, rule, smallest) { sets.add(offer.parents) }
    }

    for parents in sets { families.push(Family { child, parents }) }
  }

  Scorer { tariff, likelihoods: Likelihoods.measure(columns, families) }
}

// Returns each set that's worth scoring, with its gain. The rule must be one that was measured.
fn Scorer.scored(self, child: Field, rule: ParentRule) -> List<Candidate> {
  spec most_repaid = -@likelihoods.sample.fit(child, rule.required)

  proved require rule.allows(rule.required)
  claim most_repaid <= 1 << 126
  claim every one in result {
    @tariff.is_offered(one.parents, child, rule, most_repaid)
      and one.gain == gain(child, one.parents, rule, @scoring())
  }

  claim every set: FieldSet {
    if @tariff.is_offered(set, child, rule, most_repaid) {
      any one in result { one.parents == set }
    }
  }

  base = @likelihoods.of_family(Family { child, parents: rule.required })
  @tariff.worth_scoring(child, rule, @likelihoods).map(offer => Candidate {
    parents: offer.parents,
    gain: @likelihoods.of_family(Family { child, parents: offer.parents }) - base - offer.surcharge,
  })
}

spec fn Scorer.scoring(self) -> Scoring {
  Scoring { sample: @likelihoods.sample, price: @tariff.price }
}

// A log-likelihood is at most 0, so more parents can only make up what the required ones lack.
fn Tariff.worth_scoring(
  self,
  child: Field,
  rule: ParentRule,
  measured: Likelihoods,
) -> List<Offer> {
  proved require @is_valid() and rule.allows(rule.required)
  claim @is_menu(result, child, rule, -measured.sample.fit(child, rule.required))
  claim every offer in result { offer.parents.is_within(rule.permitted) }

  @offers(child, rule, most_repaid: -measured.of_family(Family { child, parents: rule.required }))
}

data Tariff { price: Score, category_counts: List<Int> }

// A set of parents, and how much more penalty it pays than the required ones alone.
data Offer { parents: FieldSet, surcharge: Score }

// Lists the sets that the rule allows, apart from those whose surcharge is `most_repaid` or more.
// Adding a parent never lowers the surcharge, so those sets' supersets needn't be looked at.
fn Tariff.offers(self, child: Field, rule: ParentRule, most_repaid: Score) -> List<Offer> {
  // A log-likelihood is far below this, and so a penalty that overflows is never repaid.
  require most_repaid <= i128(1) << 126
  proved require @is_valid() and rule.allows(rule.required)
  claim @is_menu(result, child, rule, most_repaid)

  var offers: List<Offer> = [Offer { parents: rule.required, surcharge: 0 }]
  base = @family_penalty(child, rule.required) else {
    prove every set: FieldSet {
      if @is_offered(set, child, rule, most_repaid) { set == rule.required }
    } by {
      penalty_grows(self, child, rule.required, set)
    }

    return offers
  }

  for field in 0..field_set.capacity {
    invariant @are_priced(offers, child, rule, most_repaid)
    invariant @has_all_below(field, offers, child, rule, most_repaid)

    if rule.required.has(field) or not rule.permitted.has(field) { continue }
    spec earlier = offers
    for at in 0..offers.size {
      parents = offers[at].parents.plus(field)
      if rule.allows(parents)
          and @family_penalty(child, parents) is some(penalty)
          and penalty - base < most_repaid {
        offers.push(Offer { parents, surcharge: penalty - base })
      }
    }

    proof field_is_added(self, field, earlier, offers, child, rule, most_repaid)
  }

  offers
}

// Returns none if the penalty overflows. One more parent would then cost more than it could repay.
fn Tariff.family_penalty(self, child: Field, parents: FieldSet) -> Score? {
  proved require @is_valid()
  claim if result is some(penalty) {
    penalty == @penalty(child, parents)
  } else {
    @penalty(child, parents) > i128.max_value()
  }

  spec alone = @price * ((@category_counts.get(child) else 1) - 1)
  proof penalty_only_rises(alone, @category_counts, parents)
  var penalty = try @price.checked_mul(@category_counts[child] - 1)
  for field, count in @category_counts {
    invariant penalty == alone * combinations(@category_counts[..field], parents)

    prove alone * combinations(@category_counts[..field + 1], parents)
      == if field < field_set.capacity and parents.has(field) { penalty * count } else { penalty }
    if parents.has(field) { penalty = try penalty.checked_mul(count) }
  }

  penalty
}
