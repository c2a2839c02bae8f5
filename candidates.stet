// Scores each field's possible sets of parents, and discards those that a smaller set beats.

import ./field_set { Field, FieldSet }
import ./likelihood { Family, Likelihoods }
import ./records { Columns }
import ./score { Score }
import ./settings { ParentRule }

// The gain is how much better the field scores with these parents than with just its required ones.
// Unlike the score itself, it stays small however large a table the required parents make.
pub data Candidate { parents: FieldSet, gain: Score }

// Returns each field's candidates, best first. `price` is the penalty for each free parameter.
pub fn for_each_field(
  columns: Columns,
  rules: [ParentRule],
  price: Score,
) -> List<List<Candidate>> {
  proved require rules.size == columns.fields.size
  proved require every rule in rules {
    rule.allows(rule.required) and rule.permitted.is_below(rules.size)
  }

  claim result.size == rules.size
  claim every child, own in result {
    every candidate in own { rules[child].allows(candidate.parents) }
  }

  tariff = Tariff { price, category_counts: columns.fields.map(categories => categories.size) }
  smallest = List.filled_by(rules.size, child => Family { child, parents: rules[child].required })
  baseline = Likelihoods.measure(columns, smallest)

  // A log-likelihood is at most 0, so more parents can only make up what the required ones lack.
  offers = List.filled_by(rules.size, child => {
    tariff.offers(child, rules[child], most_repaid: -baseline.of_family(smallest[child]))
  })

  var families = List<Family>()
  for child, own in offers {
    for offer in own { families.push(Family { child, parents: offer.parents }) }
  }

  likelihoods = Likelihoods.measure(columns, families)
  List.filled_by(rules.size, child => {
    discard_beaten(scored(child, rules[child].required, offers[child], likelihoods))
  })
}

data Tariff { price: Score, category_counts: List<Int> }

// A set of parents, and how much more penalty it pays than the required ones alone.
data Offer { parents: FieldSet, surcharge: Score }

// Lists the sets that the rule allows, apart from those whose surcharge is `most_repaid` or more.
// Adding a parent never lowers the surcharge, so those sets' supersets needn't be looked at.
fn Tariff.offers(self, child: Field, rule: ParentRule, most_repaid: Score) -> List<Offer> {
  claim every offer in result { offer.parents == rule.required or rule.allows(offer.parents) }

  var offers: List<Offer> = [Offer { parents: rule.required, surcharge: 0 }]
  base = @family_penalty(child, rule.required) else return offers
  for field in rule.permitted.members() {
    if rule.required.has(field) { continue }
    for at in 0..offers.size {
      parents = offers[at].parents.plus(field)
      if rule.allows(parents)
          and @family_penalty(child, parents) is some(penalty)
          and penalty - base < most_repaid {
        offers.push(Offer { parents, surcharge: penalty - base })
      }
    }
  }

  offers
}

// Returns none if the penalty overflows. One more parent would then cost more than it could repay.
fn Tariff.family_penalty(self, child: Field, parents: FieldSet) -> Score? {
  var penalty = try @price.checked_mul(@category_counts[child] - 1)
  for field, count in @category_counts {
    if parents.has(field) { penalty = try penalty.checked_mul(count) }
  }

  penalty
}

fn scored(
  child: Field,
  required: FieldSet,
  offers: [Offer],
  likelihoods: Likelihoods,
) -> List<Candidate> {
  claim result.size == offers.size
  claim every at, candidate in result { candidate.parents == offers[at].parents }

  base = likelihoods.of_family(Family { child, parents: required })
  offers.map(offer => Candidate {
    parents: offer.parents,
    gain: likelihoods.of_family(Family { child, parents: offer.parents }) - base - offer.surcharge,
  })
}

// Keeps the candidates that score better than all their subsets, best first. A subset wins a tie.
fn discard_beaten(candidates: [Candidate]) -> List<Candidate> {
  claim every candidate in result { candidates.has(candidate) }

  // Dropping parents from a set that's kept always worsens the score.
  claim every candidate in result {
    every other in candidates {
      if other.parents != candidate.parents and other.parents.is_within(candidate.parents) {
        other.gain < candidate.gain
      }
    }
  }

  // Nothing is lost: wherever a discarded set could be used, one that's kept does as well.
  claim every other in candidates { is_covered(other, result) }

  ranked = candidates.sorted_by(candidate => (-candidate.gain, candidate.parents.bits))
  var kept = List<Candidate>()
  for at, candidate in ranked {
    invariant every one in kept { ranked[..at].has(one) }

    invariant every i in 0..at { is_covered(ranked[i], kept) }

    if not kept.any(better => better.parents.is_within(candidate.parents)) { kept.push(candidate) }
  }

  kept
}

spec fn is_covered(candidate: Candidate, kept: [Candidate]) -> Bool {
  any one in kept {
    one.parents.is_within(candidate.parents) and one.gain >= candidate.gain
  }
}
