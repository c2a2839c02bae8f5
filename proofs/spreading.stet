// Shows that passing each gain on to the larger sets, a field at a time, fills a table rightly.

part of best_gain

spec fn is_table(gains: [Score], candidates: [Candidate], low: FieldSet, high: FieldSet) -> Bool {
  gains.size == Int(low.bits) + 1 and every set: FieldSet {
    if set.without(low) == high { is_best_gain(gains[set.among(low).bits], candidates, set) }
  }
}

spec fn fits(one: Candidate, low: FieldSet, high: FieldSet, set: FieldSet) -> Bool {
  one.parents.without(low).is_within(high) and one.parents.among(low).is_within(set)
}

spec fn are_attained(
  gains: [Score],
  candidates: [Candidate],
  low: FieldSet,
  high: FieldSet,
) -> Bool {
  every set: FieldSet {
    if set.bits < gains.size and gains[set.bits] != impossible {
      any one in candidates { fits(one, low, high, set) and one.gain == gains[set.bits] }
    }
  }
}

// The set's entry allows for each candidate that fits it and only does without fields below
// `count`.
spec fn has_spread(
  gains: [Score],
  candidates: [Candidate],
  low: FieldSet,
  high: FieldSet,
  set: FieldSet,
  count: Int,
) -> Bool {
  every one in candidates {
    if set.is_within(low)
        and fits(one, low, high, set)
        and set.without(one.parents).is_below(count) {
      one.gain <= (gains.get(set.bits) else impossible)
    }
  }
}

proof fn spreading_starts(gains: [Score], candidates: [Candidate], low: FieldSet, high: FieldSet) {
  require gains.size == Int(low.bits) + 1
  require every one in candidates {
    if one.parents.without(low).is_within(high) { one.gain <= gains[one.parents.among(low).bits] }
  }

  claim every set: FieldSet { has_spread(gains, candidates, low, high, set, 0) }

  prove every set: FieldSet {
    every one in candidates {
      if set.is_within(low) and fits(one, low, high, set) and set.without(one.parents).is_below(0) {
        one.parents.among(low) == set
      }
    }
  } by {
    if set.is_within(low) and fits(one, low, high, set) and set.without(one.parents).is_below(0) {
      field_set.same_members(one.parents.among(low), set)
    }
  }
}

proof fn entry_is_spread(
  before: [Score],
  after: [Score],
  candidates: [Candidate],
  low: FieldSet,
  high: FieldSet,
  set: FieldSet,
  field: Field,
) {
  require set.bits < before.size, after.size == before.size
  require every at in 0..before.size { at == set.bits or after[at] == before[at] }
  require after[set.bits]
    == if set.has(field) {
      max(before[set.bits], before[set.minus(field).bits])
    } else {
      before[set.bits]
    }

  require are_attained(before, candidates, low, high)
  require has_spread(before, candidates, low, high, set, field)
  require has_spread(before, candidates, low, high, set.minus(field), field)

  claim are_attained(after, candidates, low, high)
  claim has_spread(after, candidates, low, high, set, field + 1)
}

proof fn spreading_ends(gains: [Score], candidates: [Candidate], low: FieldSet, high: FieldSet) {
  require gains.size == Int(low.bits) + 1, are_attained(gains, candidates, low, high)
  require every set: FieldSet {
    has_spread(gains, candidates, low, high, set, field_set.capacity)
  }

  claim is_table(gains, candidates, low, high)

  prove every set: FieldSet {
    if set.without(low) == high { is_best_gain(gains[set.among(low).bits], candidates, set) }
  } by {
    prove every one in candidates {
      if set.without(low) == high {
        fits(one, low, high, set.among(low)) == one.parents.is_within(set)
      }
    }
  }
}
