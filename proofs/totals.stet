// What the table of totals holds, and how the ways through it join up.

part of search

spec fn total_in(totals: [Score], set: FieldSet) -> Int { totals.get(set.bits) else impossible }

pub spec fn are_for(best_gains: [BestGains<NoSummary>], candidates: [List<Candidate>]) -> Bool {
  best_gains.size == candidates.size
    and every field, own in best_gains { own.candidates == candidates[field] }
}

// The set's other fields have a network, and they include these parents.
spec fn can_end(totals: [Score], set: FieldSet, last: Int, parents: FieldSet) -> Bool {
  0 <= last < field_set.capacity
    and set.has(last)
    and parents.is_within(set.minus(last))
    and total_in(totals, set.minus(last)) != impossible
}

// No way to end with a field below `count` gives the set more than this total.
spec fn is_unbeaten(
  total: Int,
  candidates: [List<Candidate>],
  totals: [Score],
  set: FieldSet,
  count: Int,
) -> Bool {
  every last, own in candidates {
    every candidate in own {
      if last < count and can_end(totals, set, last, candidate.parents) {
        total_in(totals, set.minus(last)) + candidate.gain <= total
      }
    }
  }
}

// Some way to end gives the set this total, unless it's impossible.
spec fn is_attained(
  total: Int,
  candidates: [List<Candidate>],
  totals: [Score],
  set: FieldSet,
) -> Bool {
  total == impossible
    or (total >= 0 and any last, own in candidates {
      any candidate in own {
        can_end(totals, set, last, candidate.parents)
          and total_in(totals, set.minus(last)) + candidate.gain == total
      }
    })
}

// The first `count` totals are the right ones.
spec fn is_solved(candidates: [List<Candidate>], totals: [Score], count: Int) -> Bool {
  total_in(totals, FieldSet {}) == 0 and every set: FieldSet {
    if 0 < set.bits < count { is_right_for(set, candidates, totals) }
  }
}

spec fn is_right_for(set: FieldSet, candidates: [List<Candidate>], totals: [Score]) -> Bool {
  opaque

  is_unbeaten(total_in(totals, set), candidates, totals, set, candidates.size)
    and is_attained(total_in(totals, set), candidates, totals, set)
}

proof fn one_more_is_solved(
  candidates: [List<Candidate>],
  before: [Score],
  after: [Score],
  bits: Int,
) {
  require 0 < bits < before.size, bits < 1 << 32, after.size == before.size
  require every at in 0..bits { after[at] == before[at] }
  require is_solved(candidates, before, bits)
  require is_unbeaten(
    after[bits],
    candidates,
    before,
    FieldSet { bits: u32(bits) },
    candidates.size,
  )
  require is_attained(after[bits], candidates, before, FieldSet { bits: u32(bits) })
  claim is_solved(candidates, after, bits + 1)

  prove every set: FieldSet {
    if 0 < set.bits <= bits { is_right_for(set, candidates, after) }
  } by {
    prove every last in 0..field_set.capacity {
      if set.has(last) {
        total_in(after, set.minus(last)) == total_in(before, set.minus(last))
      }
    }

    unfold is_right_for(set, candidates, before)
    unfold is_right_for(set, candidates, after)
  }
}

// A set's total is at least what any of its fields can make of it by coming last.
pub proof fn total_is_unbeaten(search: Search, set: FieldSet, last: Field, candidate: Candidate) {
  require set.is_within(field_set.first(search.candidates.size)), set.has(last)
  require search.candidates[last].has(candidate), candidate.parents.is_within(set.minus(last))
  require search.total(set.minus(last)) >= 0
  claim search.total(set.minus(last)) + candidate.gain <= search.total(set)
}

pub proof fn step_goes_before(
  search: Search,
  step: Family,
  from: FieldSet,
  steps: [Family],
  to: FieldSet,
) {
  require search.is_ending(from, step), search.leads(from, steps, to)
  claim search.leads(from.minus(step.child), [step] + steps, to)
}

proof fn ways_join(
  search: Search,
  from: FieldSet,
  early: [Family],
  middle: FieldSet,
  late: [Family],
  to: FieldSet,
) {
  require search.leads(from, early, middle), search.leads(middle, late, to)
  claim search.leads(from, early + late, to)

  if late.last() is some(last) {
    ways_join(search, from, early, middle, late[..late.size - 1], to.minus(last.child))
  }
}
