// Scores each field's sets of parents as they'd be if one more parent were required.
//
// A field's candidates can't tell that, since they leave out the links that don't pay for
// themselves. There are several times as many of these sets, so they're listed for one link at a
// time, and only their likelihoods are kept.

part of candidates

internal type Additions { rules: [ParentRule], tariff: Tariff, likelihoods: Likelihoods }

internal fn Additions.measure(columns: Columns, rules: [ParentRule], price: Score) -> Additions {
  tariff = Tariff { price, category_counts: columns.fields.map(categories => categories.size) }
  var families = List<Family>()
  for child, rule in rules {
    families.push(Family { child, parents: rule.required })
    for parent in 0..rules.size {
      if rule.also_requiring(parent) is some(stricter) {
        families.push(Family { child, parents: stricter.required })
      }
    }
  }

  // The smallest sets decide which larger ones could pay.
  smallest = Additions { rules, tariff, likelihoods: Likelihoods.measure(columns, families) }
  for child in 0..rules.size {
    var sets = Set<FieldSet>()
    for parent in 0..rules.size {
      for offer in smallest.offers(child, parent) { sets.add(offer.parents) }
    }

    for parents in sets { families.push(Family { child, parents }) }
  }

  Additions { rules, tariff, likelihoods: Likelihoods.measure(columns, families) }
}

fn Additions.offers(self, child: Field, parent: Field) -> List<Offer> {
  rule = @rules[child].also_requiring(parent) else return []
  most_repaid = -@likelihoods.of_family(Family { child, parents: rule.required })
  @tariff.offers(child, rule, most_repaid)
}

// Returns the sets that could be the child's best if this parent were required too. There are none
// if the child may not have it. Their gains are counted from the required parents and this one.
pub fn Additions.options(self, child: Field, parent: Field) -> List<Candidate> {
  rule = @rules[child].also_requiring(parent) else return []
  scored(child, rule.required, @offers(child, parent), @likelihoods).filter(one => one.gain >= 0)
}

// Returns how much the parent adds to the child's log-likelihood, beside its required ones.
pub fn Additions.extra_fit(self, child: Field, parent: Field) -> Score {
  required = @rules[child].required
  @likelihoods.of_family(Family { child, parents: required.plus(parent) })
    - @likelihoods.of_family(Family { child, parents: required })
}

// Returns how much it adds to the child's penalty, or none if that penalty overflows.
pub fn Additions.extra_penalty(self, child: Field, parent: Field) -> Score? {
  required = @rules[child].required

  // These add nothing, even to a penalty that's too large to work out.
  if required.has(parent) or @tariff.category_counts[parent] == 1 { return 0 }
  more = try @tariff.family_penalty(child, required.plus(parent))
  more - (try @tariff.family_penalty(child, required))
}
