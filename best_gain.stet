// Finds the most that a field can gain from parents within a set, without a walk through its
// candidates for each set.

part proofs/spreading

import ./candidates { Candidate }
import ./field_set { Field, FieldCount, FieldSet }
import ./score { Score }

// Stands for a gain or a total where a required parent is missing. A real one is never negative,
// since the required parents alone gain 0.
pub const impossible: Score = -1

// A table for every set would take too much memory. This one is for the sets that differ only in
// the `low` fields, and is filled again when the others change. So ask in order, up or down.
pub type BestGains {
  pub readonly candidates: [Candidate],
  low: FieldSet,
  high: FieldSet,
  gains: List<Score>,
}
  claim is_table(@gains, @candidates, @low, @high)

// The table covers the first `width` fields.
pub fn BestGains.new(candidates: [Candidate], width: FieldCount) -> BestGains {
  claim result.candidates == candidates

  (low, high) = (FieldSet.matching(width, _ => true), FieldSet {})
  BestGains { candidates, low, high, gains: tabulate(candidates, low, high) }
}

// Returns the best gain of the candidates whose parents are all in the set.
pub inline fn BestGains.within(edit self, set: FieldSet) -> Score {
  claim @candidates == old @candidates
  claim is_best_gain(result, @candidates, set)

  high = set.without(@low)
  if high != @high {
    @gains = tabulate(@candidates, @low, high)
    @high = high
  }

  @gains[set.among(@low).bits]
}

// Returns the best gain for each subset of the `low` fields, when the `high` ones may be used too.
fn tabulate(candidates: [Candidate], low: FieldSet, high: FieldSet) -> List<Score> {
  claim is_table(result, candidates, low, high)

  var gains = List.filled(Int(low.bits) + 1, impossible)
  for candidate in candidates {
    if candidate.parents.without(low).is_within(high) {
      slot = candidate.parents.among(low).bits
      gains[slot] = max(gains[slot], candidate.gain)
    }
  }

  proof spreading_starts(gains, candidates, low, high)

  // Each gain is at its own set so far. These passes hand it on to the sets that hold that one.
  for field in 0..field_set.capacity {
    invariant gains.size == Int(low.bits) + 1 and are_attained(gains, candidates, low, high)
    invariant every set: FieldSet { has_spread(gains, candidates, low, high, set, field) }

    if not low.has(field) { continue }
    for bits in 0..gains.size {
      invariant every set: FieldSet { has_spread(gains, candidates, low, high, set, field) }
      invariant every set: FieldSet {
        if set.bits < bits { has_spread(gains, candidates, low, high, set, field + 1) }
      }

      set = FieldSet { bits: u32(bits) }
      spec before = gains
      if set.has(field) { gains[bits] = max(gains[bits], gains[set.minus(field).bits]) }
      proof entry_is_spread(before, gains, candidates, low, high, set, field)
    }
  }

  proof spreading_ends(gains, candidates, low, high)

  gains
}

// No candidate within the set gains more, and one gains just this, unless it's impossible.
pub spec fn is_best_gain(gain: Int, candidates: [Candidate], set: FieldSet) -> Bool {
  (every one in candidates { not one.parents.is_within(set) or one.gain <= gain })
    and (gain == impossible
      or any one in candidates { one.parents.is_within(set) and one.gain == gain })
}
