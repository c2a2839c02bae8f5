// Shows that passing each gain on to the larger sets, a field at a time, fills a table rightly.

part of best_gain

spec fn is_table<N: Notes>(
  bests: [Best<N>],
  candidates: [Candidate],
  notes: N,
  low: FieldSet,
  high: FieldSet,
) -> Bool {
  bests.size == Int(low.bits) + 1 and every set: FieldSet {
    if set.without(low) == high { bests[set.among(low).bits].is_of(candidates, notes, set) }
  }
}

spec fn Best.joins(self, a: Best<N>, b: Best<N>) -> Bool {
  @gain == max(a.gain, b.gain) and every mark: Int {
    N.has_mark(@note, mark)
      == ((a.gain == @gain and N.has_mark(a.note, mark))
        or (b.gain == @gain and N.has_mark(b.note, mark)))
  }
}

// The candidate gains less, or else as much, and then its marks are there.
spec fn Best.allows_for(self, one: Candidate, notes: N) -> Bool {
  one.gain <= @gain and every mark: Int {
    if one.gain == @gain and notes.gives_mark(one.parents, mark) { N.has_mark(@note, mark) }
  }
}

spec fn fits(one: Candidate, low: FieldSet, high: FieldSet, set: FieldSet) -> Bool {
  one.parents.without(low).is_within(high) and one.parents.among(low).is_within(set)
}

// The gain and each of the marks come from a candidate that fits.
spec fn Best.is_attained(
  self,
  candidates: [Candidate],
  notes: N,
  low: FieldSet,
  high: FieldSet,
  set: FieldSet,
) -> Bool {
  @gain == impossible
    or ((any one in candidates { fits(one, low, high, set) and one.gain == @gain })
      and every mark: Int {
        if N.has_mark(@note, mark) {
          any one in candidates {
            fits(one, low, high, set) and one.gain == @gain and notes.gives_mark(one.parents, mark)
          }
        }
      })
}

spec fn are_attained<N: Notes>(
  bests: [Best<N>],
  candidates: [Candidate],
  notes: N,
  low: FieldSet,
  high: FieldSet,
) -> Bool {
  every set: FieldSet {
    if set.bits < bests.size {
      bests[set.bits].is_attained(candidates, notes, low, high, set)
    }
  }
}

// Each candidate that may be used is allowed for at its own set.
spec fn are_placed<N: Notes>(
  bests: [Best<N>],
  candidates: [Candidate],
  notes: N,
  low: FieldSet,
  high: FieldSet,
) -> Bool {
  bests.size == Int(low.bits) + 1 and every one in candidates {
    if one.parents.without(low).is_within(high) {
      bests[one.parents.among(low).bits].allows_for(one, notes)
    }
  }
}

// The set's entry allows for each candidate that fits it and only does without fields below
// `count`.
spec fn has_spread<N: Notes>(
  bests: [Best<N>],
  candidates: [Candidate],
  notes: N,
  low: FieldSet,
  high: FieldSet,
  set: FieldSet,
  count: Int,
) -> Bool {
  every one in candidates {
    if set.is_within(low)
        and fits(one, low, high, set)
        and set.without(one.parents).is_below(count) {
      set.bits < bests.size and bests[set.bits].allows_for(one, notes)
    }
  }
}

proof fn spreading_starts<N: Notes>(
  bests: [Best<N>],
  candidates: [Candidate],
  notes: N,
  low: FieldSet,
  high: FieldSet,
) {
  require are_placed(bests, candidates, notes, low, high)
  claim every set: FieldSet { has_spread(bests, candidates, notes, low, high, set, 0) }

  prove every set: FieldSet {
    every one in candidates {
      if set.is_within(low) and fits(one, low, high, set) and set.without(one.parents).is_below(0) {
        one.parents.among(low) == set
      }
    }
  } by {
    if set.is_within(low) and fits(one, low, high, set) and set.without(one.parents).is_below(0) {
      field_set.same_members(one.parents.among(low), set)
    }
  }
}

proof fn entry_is_spread<N: Notes>(
  before: [Best<N>],
  after: [Best<N>],
  candidates: [Candidate],
  notes: N,
  low: FieldSet,
  high: FieldSet,
  set: FieldSet,
  field: Field,
) {
  require set.bits < before.size, after.size == before.size
  require every at in 0..before.size { at == set.bits or identical(after[at], before[at]) }
  require if set.has(field) {
    after[set.bits].joins(before[set.bits], before[set.minus(field).bits])
  } else {
    identical(after[set.bits], before[set.bits])
  }

  require are_attained(before, candidates, notes, low, high)
  require has_spread(before, candidates, notes, low, high, set, field)
  require has_spread(before, candidates, notes, low, high, set.minus(field), field)

  claim are_attained(after, candidates, notes, low, high)
  claim has_spread(after, candidates, notes, low, high, set, field + 1)
}

proof fn spreading_ends<N: Notes>(
  bests: [Best<N>],
  candidates: [Candidate],
  notes: N,
  low: FieldSet,
  high: FieldSet,
) {
  require bests.size == Int(low.bits) + 1, are_attained(bests, candidates, notes, low, high)
  require every set: FieldSet {
    has_spread(bests, candidates, notes, low, high, set, field_set.capacity)
  }

  claim is_table(bests, candidates, notes, low, high)

  prove every set: FieldSet {
    if set.without(low) == high { bests[set.among(low).bits].is_of(candidates, notes, set) }
  } by {
    prove every one in candidates {
      if set.without(low) == high {
        fits(one, low, high, set.among(low)) == one.parents.is_within(set)
      }
    }
  }
}
