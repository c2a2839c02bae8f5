// Shows that passing each gain on to the larger sets, a field at a time, fills a table rightly.

part of best_gain

spec fn is_table<S: Summarizer>(
  bests: [Best<S>],
  candidates: [Candidate],
  summarizer: S,
  low: FieldSet,
  high: FieldSet,
) -> Bool {
  bests.size == Int(low.bits) + 1 and every set: FieldSet {
    if set.without(low) == high {
      bests[set.among(low).bits].is_of(candidates, summarizer, set)
    }
  }
}

spec fn Best.joins(self, a: Best<S>, b: Best<S>) -> Bool {
  @gain == max(a.gain, b.gain) and every fact: Int {
    S.tells(@summary, fact)
      == ((a.gain == @gain and S.tells(a.summary, fact))
        or (b.gain == @gain and S.tells(b.summary, fact)))
  }
}

// The candidate gains less, or else as much, and then the summary tells its facts.
spec fn Best.allows_for(self, one: Candidate, summarizer: S) -> Bool {
  one.gain <= @gain and every fact: Int {
    if one.gain == @gain and summarizer.is_true_of(one.parents, fact) { S.tells(@summary, fact) }
  }
}

spec fn fits(one: Candidate, low: FieldSet, high: FieldSet, set: FieldSet) -> Bool {
  one.parents.without(low).is_within(high) and one.parents.among(low).is_within(set)
}

// The gain and each of the facts come from a candidate that fits.
spec fn Best.is_attained(
  self,
  candidates: [Candidate],
  summarizer: S,
  low: FieldSet,
  high: FieldSet,
  set: FieldSet,
) -> Bool {
  @gain == impossible
    or ((any one in candidates { fits(one, low, high, set) and one.gain == @gain })
      and every fact: Int {
        if S.tells(@summary, fact) {
          any one in candidates {
            fits(one, low, high, set)
              and one.gain == @gain
              and summarizer.is_true_of(one.parents, fact)
          }
        }
      })
}

spec fn are_attained<S: Summarizer>(
  bests: [Best<S>],
  candidates: [Candidate],
  summarizer: S,
  low: FieldSet,
  high: FieldSet,
) -> Bool {
  every set: FieldSet {
    if set.bits < bests.size {
      bests[set.bits].is_attained(candidates, summarizer, low, high, set)
    }
  }
}

// Each candidate that may be used is allowed for at its own set.
spec fn are_placed<S: Summarizer>(
  bests: [Best<S>],
  candidates: [Candidate],
  summarizer: S,
  low: FieldSet,
  high: FieldSet,
) -> Bool {
  bests.size == Int(low.bits) + 1 and every one in candidates {
    if one.parents.without(low).is_within(high) {
      bests[one.parents.among(low).bits].allows_for(one, summarizer)
    }
  }
}

// The set's entry allows for each candidate that fits it and only does without fields below
// `count`.
spec fn has_spread<S: Summarizer>(
  bests: [Best<S>],
  candidates: [Candidate],
  summarizer: S,
  low: FieldSet,
  high: FieldSet,
  set: FieldSet,
  count: Int,
) -> Bool {
  every one in candidates {
    if set.is_within(low)
        and fits(one, low, high, set)
        and set.without(one.parents).is_below(count) {
      set.bits < bests.size and bests[set.bits].allows_for(one, summarizer)
    }
  }
}

proof fn spreading_starts<S: Summarizer>(
  bests: [Best<S>],
  candidates: [Candidate],
  summarizer: S,
  low: FieldSet,
  high: FieldSet,
) {
  require are_placed(bests, candidates, summarizer, low, high)
  claim every set: FieldSet { has_spread(bests, candidates, summarizer, low, high, set, 0) }

  prove every set: FieldSet {
    every one in candidates {
      if set.is_within(low) and fits(one, low, high, set) and set.without(one.parents).is_below(0) {
        one.parents.among(low) == set
      }
    }
  } by {
    if set.is_within(low) and fits(one, low, high, set) and set.without(one.parents).is_below(0) {
      field_set.same_members(one.parents.among(low), set)
    }
  }
}

proof fn entry_is_spread<S: Summarizer>(
  before: [Best<S>],
  after: [Best<S>],
  candidates: [Candidate],
  summarizer: S,
  low: FieldSet,
  high: FieldSet,
  set: FieldSet,
  field: Field,
) {
  require set.bits < before.size, after.size == before.size
  require every at in 0..before.size { at == set.bits or identical(after[at], before[at]) }
  require if set.has(field) {
    after[set.bits].joins(before[set.bits], before[set.minus(field).bits])
  } else {
    identical(after[set.bits], before[set.bits])
  }

  require are_attained(before, candidates, summarizer, low, high)
  require has_spread(before, candidates, summarizer, low, high, set, field)
  require has_spread(before, candidates, summarizer, low, high, set.minus(field), field)

  claim are_attained(after, candidates, summarizer, low, high)
  claim has_spread(after, candidates, summarizer, low, high, set, field + 1)
}

proof fn spreading_ends<S: Summarizer>(
  bests: [Best<S>],
  candidates: [Candidate],
  summarizer: S,
  low: FieldSet,
  high: FieldSet,
) {
  require bests.size == Int(low.bits) + 1, are_attained(bests, candidates, summarizer, low, high)
  require every set: FieldSet {
    has_spread(bests, candidates, summarizer, low, high, set, field_set.capacity)
  }

  claim is_table(bests, candidates, summarizer, low, high)

  prove every set: FieldSet {
    if set.without(low) == high {
      bests[set.among(low).bits].is_of(candidates, summarizer, set)
    }
  } by {
    prove every one in candidates {
      if set.without(low) == high {
        fits(one, low, high, set.among(low)) == one.parents.is_within(set)
      }
    }
  }
}
