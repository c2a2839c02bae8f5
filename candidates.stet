// Scores each field's possible sets of parents, and discards those that a smaller set beats.

part additions, proofs/adding, proofs/discarding, proofs/pruning

import ./columns { Columns }
import ./exact { Sample, Scoring, combinations, log, logs_rise_to }
import ./field_set { Field, FieldSet }
import ./likelihood { Family, Likelihoods }
import ./score { Score }
import ./settings { ParentRule }

// The gain is how much better the field scores with these parents than with just its required ones.
// Unlike the score itself, it stays small however large a table the required parents make.
pub data Candidate { parents: FieldSet, gain: Score }

// Returns each field's candidates, best first. `price` is the penalty for each free parameter.
internal fn for_each_field(
  columns: Columns,
  rules: [ParentRule],
  price: Score,
) -> List<List<Candidate>> {
  spec scoring = Scoring { sample: columns.sample, price }

  proved require rules.size == columns.fields.size
  proved require every rule in rules {
    rule.allows(rule.required) and rule.permitted.is_below(rules.size)
  }

  proved require price >= 0 and columns.weights.size > 0
  claim result.size == rules.size
  claim every child, own in result { is_shortlist(own, child, rules[child], scoring) }
  claim if logs_rise_to(columns.weights.sum()) {
    every child, own in result { loses_nothing(own, child, rules[child], scoring) }
  }

  tariff = Tariff { price, category_counts: columns.fields.map(categories => categories.size) }
  smallest = List.filled_by(rules.size, child => Family { child, parents: rules[child].required })
  prove tariff.fits(scoring)
  baseline = Likelihoods.measure(columns, smallest)

  // A log-likelihood is at most 0, so more parents can only make up what the required ones lack.
  offers = List.filled_by(rules.size, child => {
    tariff.offers(child, rules[child], most_repaid: -baseline.of_family(smallest[child]))
  })

  // Only permitted fields are offered, and those are all in the table.
  prove every own in offers {
    every offer in own { offer.parents.is_below(rules.size) }
  }

  var families = List<Family>()
  for child, own in offers {
    invariant every family in families { family.is_among(rules.size) }

    for offer in own {
      // Without this, the proof needs a long search.
      invariant every family in families { family.is_among(rules.size) }

      families.push(Family { child, parents: offer.parents })
    }
  }

  likelihoods = Likelihoods.measure(columns, families)
  priced_by: ProofOnly<Tariff> = proof_only(tariff)
  List.filled_by(rules.size, child => {
    shortlist(child, rules[child], offers[child], likelihoods, priced_by)
  })
}

// The candidates are allowed, rightly scored, best first, and better than all their subsets.
pub spec fn is_shortlist(own: [Candidate], child: Int, rule: ParentRule, scoring: Scoring) -> Bool {
  is_ranked(own) and every candidate in own {
    rule.allows(candidate.parents)
      and candidate.gain == gain(child, candidate.parents, rule, scoring)
      and beats_its_subsets(child, candidate.parents, rule, scoring)
  }
}

pub spec fn is_ranked(own: [Candidate]) -> Bool {
  every j in 0..own.size {
    own[j].gain >= 0 and every i in 0..j { own[i].gain >= own[j].gain }
  }
}

pub spec fn gain(child: Int, parents: FieldSet, rule: ParentRule, scoring: Scoring) -> Int {
  scoring.of_field(child, parents) - scoring.of_field(child, rule.required)
}

pub spec fn beats_its_subsets(
  child: Int,
  parents: FieldSet,
  rule: ParentRule,
  scoring: Scoring,
) -> Bool {
  every fewer: FieldSet {
    if rule.allows(fewer) and fewer.is_within(parents) and fewer != parents {
      scoring.of_field(child, fewer) < scoring.of_field(child, parents)
    }
  }
}

// Every set that's allowed, whether or not it was scored, holds a candidate that does as well.
pub spec fn loses_nothing(
  own: [Candidate],
  child: Int,
  rule: ParentRule,
  scoring: Scoring,
) -> Bool {
  every parents: FieldSet {
    if rule.allows(parents) {
      any one in own {
        one.parents.is_within(parents) and one.gain >= gain(child, parents, rule, scoring)
      }
    }
  }
}

data Tariff { price: Score, category_counts: List<Int> }

// A set of parents, and how much more penalty it pays than the required ones alone.
data Offer { parents: FieldSet, surcharge: Score }

// Lists the sets that the rule allows, apart from those whose surcharge is `most_repaid` or more.
// Adding a parent never lowers the surcharge, so those sets' supersets needn't be looked at.
fn Tariff.offers(self, child: Field, rule: ParentRule, most_repaid: Score) -> List<Offer> {
  // A log-likelihood is far below this, and so a penalty that overflows is never repaid.
  require most_repaid <= i128(1) << 126
  proved require @is_valid() and rule.allows(rule.required)
  claim @is_menu(result, child, rule, most_repaid)

  var offers: List<Offer> = [Offer { parents: rule.required, surcharge: 0 }]
  base = @family_penalty(child, rule.required) else {
    prove every set: FieldSet {
      if @is_offered(set, child, rule, most_repaid) { set == rule.required }
    } by {
      penalty_grows(self, child, rule.required, set)
    }

    return offers
  }

  for field in 0..field_set.capacity {
    invariant @are_priced(offers, child, rule, most_repaid)
    invariant @has_all_below(field, offers, child, rule, most_repaid)

    if rule.required.has(field) or not rule.permitted.has(field) { continue }
    spec earlier = offers
    for at in 0..offers.size {
      parents = offers[at].parents.plus(field)
      if rule.allows(parents)
          and @family_penalty(child, parents) is some(penalty)
          and penalty - base < most_repaid {
        offers.push(Offer { parents, surcharge: penalty - base })
      }
    }

    proof field_is_added(self, field, earlier, offers, child, rule, most_repaid)
  }

  offers
}

// Returns none if the penalty overflows. One more parent would then cost more than it could repay.
fn Tariff.family_penalty(self, child: Field, parents: FieldSet) -> Score? {
  proved require @is_valid()
  claim if result is some(penalty) {
    penalty == @penalty(child, parents)
  } else {
    @penalty(child, parents) > i128.max_value()
  }

  spec alone = @price * ((@category_counts.get(child) else 1) - 1)
  proof penalty_only_rises(alone, @category_counts, parents)
  var penalty = try @price.checked_mul(@category_counts[child] - 1)
  for field, count in @category_counts {
    invariant penalty == alone * combinations(@category_counts[..field], parents)

    prove alone * combinations(@category_counts[..field + 1], parents)
      == if field < field_set.capacity and parents.has(field) { penalty * count } else { penalty }
    if parents.has(field) { penalty = try penalty.checked_mul(count) }
  }

  penalty
}

// Scores a field's offers, and keeps those that beat their subsets.
fn shortlist(
  child: Field,
  rule: ParentRule,
  offers: [Offer],
  likelihoods: Likelihoods,
  tariff: ProofOnly<Tariff>,
) -> List<Candidate> {
  spec scoring = Scoring { sample: likelihoods.sample, price: tariff.price }
  spec most_repaid = -scoring.sample.fit(child, rule.required)

  proved require tariff.fits(scoring)
  proved require rule.permitted.is_below(tariff.category_counts.size)
  proved require tariff.is_menu(offers, child, rule, most_repaid)
  claim is_shortlist(result, child, rule, scoring)
  claim if logs_rise_to(scoring.sample.weights.sum()) {
    loses_nothing(result, child, rule, scoring)
  }

  all = scored(child, rule.required, offers, likelihoods)
  prove every candidate in all {
    candidate.gain == gain(child, candidate.parents, rule, scoring)
  }

  proof menu_has_no_gaps(tariff, all, child, rule, most_repaid)
  kept = discard_beaten(all)

  // Every allowed subset of an offer was offered too, so a set that's kept has beaten them all.
  prove every candidate in kept {
    tariff.is_offered(candidate.parents, child, rule, most_repaid)
  }

  prove every candidate in kept {
    every fewer: FieldSet {
      if rule.allows(fewer) and fewer.is_within(candidate.parents) {
        tariff.is_offered(fewer, child, rule, most_repaid)
      }
    }
  } by {
    subsets_are_offered(tariff, fewer, candidate.parents, child, rule, most_repaid)
  }

  prove every candidate in kept { beats_its_subsets(child, candidate.parents, rule, scoring) }

  // A set that wasn't offered does no better than the required parents alone.
  prove every set: FieldSet {
    if logs_rise_to(scoring.sample.weights.sum())
        and rule.allows(set)
        and not tariff.is_offered(set, child, rule, most_repaid) {
      gain(child, set, rule, scoring) <= 0
    }
  } by {
    unoffered_gains_nothing(tariff, set, child, rule, scoring)
  }

  kept
}

fn scored(
  child: Field,
  required: FieldSet,
  offers: [Offer],
  likelihoods: Likelihoods,
) -> List<Candidate> {
  claim result.size == offers.size
  claim every at, candidate in result {
    candidate.parents == offers[at].parents
      and candidate.gain
        == likelihoods.sample.fit(child, candidate.parents)
          - likelihoods.sample.fit(child, required)
          - offers[at].surcharge
  }

  base = likelihoods.of_family(Family { child, parents: required })
  offers.map(offer => Candidate {
    parents: offer.parents,
    gain: likelihoods.of_family(Family { child, parents: offer.parents }) - base - offer.surcharge,
  })
}

// Keeps the candidates that score better than all their subsets, best first. A subset wins a tie.
fn discard_beaten(candidates: [Candidate]) -> List<Candidate> {
  proved require has_no_gaps(candidates)
  claim every candidate in result { candidates.has(candidate) }
  claim every j in 0..result.size {
    every i in 0..j { result[i].gain >= result[j].gain }
  }

  // Dropping parents from a set that's kept always worsens the score.
  claim every candidate in result {
    every other in candidates {
      if other.parents != candidate.parents and other.parents.is_within(candidate.parents) {
        other.gain < candidate.gain
      }
    }
  }

  // Nothing is lost: wherever a discarded set could be used, one that's kept does as well.
  claim every other in candidates { is_covered(other, result) }

  // For each set so far, the best gain of it and its subsets. So a set only has to be compared with
  // those that have one parent fewer.
  var best = Map<FieldSet, Score>()
  var kept = List<Candidate>()
  subsets_first = candidates.sorted_by(candidate => candidate.parents.bits)
  for at, candidate in subsets_first {
    invariant every i in 0..at { best.has(subsets_first[i].parents) }
    invariant every set, gain in best { is_top(gain, set, candidates, kept) }
    invariant every one in kept { candidates.has(one) and beats_subsets_in(one, candidates) }

    prove every one in candidates {
      if one.parents.bits < candidate.parents.bits { best.has(one.parents) }
    }

    parents = candidate.parents
    rival = parents.members().filter_map(parent => best.get(parents.minus(parent))).max()
    proof rival_is_top(rival, candidate, candidates, best, kept)
    if rival is some(gain) and gain >= candidate.gain {
      best[parents] = gain
    } else {
      best[parents] = candidate.gain
      kept.push(candidate)
    }
  }

  prove every other in candidates { best.has(other.parents) }
  prove every other in candidates { is_covered(other, kept) }
  kept.sorted_by(candidate => (-candidate.gain, candidate.parents.bits))
}

spec fn is_covered(candidate: Candidate, kept: [Candidate]) -> Bool {
  any one in kept {
    one.parents.is_within(candidate.parents) and one.gain >= candidate.gain
  }
}
