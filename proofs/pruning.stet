// Shows that the sets which are offered hold all their subsets, and that no other set could win.

part of candidates

spec fn Tariff.is_valid(self) -> Bool {
  @price >= 0 and every count in @category_counts { count >= 1 }
}

spec fn Tariff.fits(self, scoring: Scoring) -> Bool {
  @is_valid()
    and scoring.sample.is_valid()
    and @price == scoring.price
    and @category_counts == scoring.sample.category_counts
}

spec fn Tariff.penalty(self, child: Int, parents: FieldSet) -> Int {
  exact.penalty(@price, @category_counts, child, parents)
}

spec fn Tariff.is_offered(
  self,
  set: FieldSet,
  child: Int,
  rule: ParentRule,
  most_repaid: Int,
) -> Bool {
  rule.allows(set)
    and (set == rule.required
      or (@penalty(child, set) <= i128.max_value()
        and @penalty(child, set) - @penalty(child, rule.required) < most_repaid))
}

// These are just the sets that should be offered, each with its surcharge.
spec fn Tariff.is_menu(
  self,
  offers: [Offer],
  child: Int,
  rule: ParentRule,
  most_repaid: Int,
) -> Bool {
  most_repaid <= 1 << 126
    and rule.allows(rule.required)
    and @are_priced(offers, child, rule, most_repaid)
    and @has_all_below(field_set.capacity, offers, child, rule, most_repaid)
}

spec fn Tariff.are_priced(
  self,
  offers: [Offer],
  child: Int,
  rule: ParentRule,
  most_repaid: Int,
) -> Bool {
  every offer in offers {
    @is_offered(offer.parents, child, rule, most_repaid)
      and offer.surcharge == @penalty(child, offer.parents) - @penalty(child, rule.required)
  }
}

// No set is missing whose optional parents are all below `count`.
spec fn Tariff.has_all_below(
  self,
  count: Int,
  offers: [Offer],
  child: Int,
  rule: ParentRule,
  most_repaid: Int,
) -> Bool {
  every set: FieldSet {
    if @is_offered(set, child, rule, most_repaid) and has_options_below(count, set, rule) {
      any offer in offers { offer.parents == set }
    }
  }
}

spec fn has_options_below(count: Int, set: FieldSet, rule: ParentRule) -> Bool {
  every field in 0..field_set.capacity {
    field < count or rule.required.has(field) or not set.has(field)
  }
}

proof fn field_is_added(
  tariff: Tariff,
  field: Field,
  earlier: [Offer],
  offers: [Offer],
  child: Int,
  rule: ParentRule,
  most_repaid: Int,
) {
  require tariff.is_valid(), not rule.required.has(field), earlier.is_prefix_of(offers)
  require tariff.has_all_below(field, earlier, child, rule, most_repaid)
  require every smaller in earlier {
    grown = smaller.parents.plus(field)
    if tariff.is_offered(grown, child, rule, most_repaid) {
      any offer in offers { offer.parents == grown }
    }
  }

  claim tariff.has_all_below(field + 1, offers, child, rule, most_repaid)

  prove every set: FieldSet {
    if tariff.is_offered(set, child, rule, most_repaid)
        and has_options_below(field + 1, set, rule) {
      any offer in offers { offer.parents == set }
    }
  } by {
    if set.has(field) {
      spec fewer = set.minus(field)
      subsets_are_offered(tariff, fewer, set, child, rule, most_repaid)
      prove fewer.plus(field) == set
    }
  }
}

proof fn subsets_are_offered(
  tariff: Tariff,
  fewer: FieldSet,
  set: FieldSet,
  child: Int,
  rule: ParentRule,
  most_repaid: Int,
) {
  require tariff.is_valid(), tariff.is_offered(set, child, rule, most_repaid)
  require rule.allows(fewer), fewer.is_within(set)
  claim tariff.is_offered(fewer, child, rule, most_repaid)

  penalty_grows(tariff, child, fewer, set)
}

// More parents at least double the penalty, unless each of them has just one category.
proof fn penalty_grows(tariff: Tariff, child: Int, fewer: FieldSet, more: FieldSet) {
  require tariff.is_valid(), fewer.is_within(more)
  claim 0 <= tariff.penalty(child, fewer) <= tariff.penalty(child, more)
  claim 2 * tariff.penalty(child, fewer) <= tariff.penalty(child, more)
    or adds_constants(tariff.category_counts, fewer, more)

  combinations_grow(tariff.category_counts, fewer, more)
}

spec fn adds_constants(counts: [Int], fewer: FieldSet, more: FieldSet) -> Bool {
  every field in 0..min(counts.size, field_set.capacity) {
    if more.has(field) and not fewer.has(field) { counts[field] == 1 }
  }
}

proof fn combinations_grow(counts: [Int], fewer: FieldSet, more: FieldSet) {
  require fewer.is_within(more), every count in counts { count >= 1 }
  claim 1 <= combinations(counts, fewer) <= combinations(counts, more)
  claim 2 * combinations(counts, fewer) <= combinations(counts, more)
    or adds_constants(counts, fewer, more)

  if counts.size > 0 { combinations_grow(counts[..counts.size - 1], fewer, more) }
}

// So once a penalty has overflowed, the remaining fields can't bring it back.
proof fn penalty_only_rises(alone: Int, counts: [Int], set: FieldSet) {
  require alone >= 0, every count in counts { count >= 1 }
  claim every done in 0..=counts.size {
    alone <= alone * combinations(counts[..done], set) <= alone * combinations(counts, set)
  }
}

proof fn unoffered_gains_nothing(
  tariff: Tariff,
  set: FieldSet,
  child: Field,
  rule: ParentRule,
  scoring: Scoring,
) {
  spec sample = scoring.sample
  spec most_repaid = -sample.fit(child, rule.required)

  require tariff.fits(scoring), logs_rise_to(sample.weights.sum()), most_repaid <= 1 << 126
  require rule.allows(set), set.is_below(tariff.category_counts.size)
  require not tariff.is_offered(set, child, rule, most_repaid)

  claim gain(child, set, rule, scoring) <= 0

  penalty_grows(tariff, child, rule.required, set)
  if adds_constants(sample.category_counts, rule.required, set) {
    // Both of the concentrations that make up the likelihood stay the same.
    constants_change_nothing(sample, rule.required, set)
    constants_change_nothing(sample, rule.required.plus(child), set.plus(child))
  } else {
    finer_is_less_concentrated(sample, set, set.plus(child))
  }
}

proof fn constants_change_nothing(sample: Sample, fewer: FieldSet, more: FieldSet) {
  require sample.is_valid(), fewer.is_within(more)
  require every field in 0..field_set.capacity {
    if more.has(field) and not fewer.has(field) { sample.category_counts.get(field) == 1 }
  }

  claim sample.concentration(fewer) == sample.concentration(more)

  prove every row in 0..sample.weights.size {
    sample.count_alike(row, fewer) == sample.count_alike(row, more)
  } by {
    prove every other in 0..sample.weights.size {
      sample.agree(row, other, fewer) == sample.agree(row, other, more)
    }
  }
}

// This is why a log-likelihood is at most 0.
proof fn finer_is_less_concentrated(sample: Sample, fewer: FieldSet, more: FieldSet) {
  require sample.is_valid(), logs_rise_to(sample.weights.sum()), fewer.is_within(more)
  claim sample.concentration(more) <= sample.concentration(fewer)

  spec weights = sample.weights
  prove every row in 0..weights.size {
    weights[row] * log(sample.count_alike(row, more))
      <= weights[row] * log(sample.count_alike(row, fewer))
  } by {
    fewer_are_alike(sample, row, fewer, more)
    log_rises(sample.count_alike(row, more), sample.count_alike(row, fewer), weights.sum())
  }
}

proof fn fewer_are_alike(sample: Sample, row: Int, fewer: FieldSet, more: FieldSet) {
  require every weight in sample.weights { weight > 0 }
  require 0 <= row < sample.weights.size, fewer.is_within(more)
  claim 1 <= sample.count_alike(row, more) <= sample.count_alike(row, fewer) <= sample.weights.sum()

  spec rows = range_list(0, sample.weights.size)
  prove sample.agree(row, row, more)
  prove every other in rows {
    if sample.agree(row, other, more) { sample.agree(row, other, fewer) }
  }

  prove rows.map(other => sample.weights[other]) == sample.weights
  prove sample.count_alike(row, fewer) <= rows.sum(other => sample.weights[other])
}

proof fn log_rises(low: Int, high: Int, limit: Int) {
  require logs_rise_to(limit), 1 <= low <= high <= limit
  claim log(low) <= log(high)
  decreases high

  if low < high { log_rises(low, high - 1, limit) }
}
