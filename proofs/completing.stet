// What the table of completions holds.

part of surroundings

spec fn entry(totals: [Score], set: FieldSet) -> Int { totals.get(set.bits) else impossible }

// The set includes these parents, and the other fields can follow once this one has.
spec fn can_go_on(totals_after: [Score], set: FieldSet, next: Int, parents: FieldSet) -> Bool {
  0 <= next < field_set.capacity
    and not set.has(next)
    and parents.is_within(set)
    and entry(totals_after, set.plus(next)) != impossible
}

// No way to go on from the set gains more than this.
spec fn is_unbeaten(
  gain: Int,
  candidates: [List<Candidate>],
  totals_after: [Score],
  set: FieldSet,
) -> Bool {
  every next, own in candidates {
    every candidate in own {
      if can_go_on(totals_after, set, next, candidate.parents) {
        candidate.gain + entry(totals_after, set.plus(next)) <= gain
      }
    }
  }
}

// Some way to go on gains just this, unless it's impossible.
spec fn is_attained(
  gain: Int,
  candidates: [List<Candidate>],
  totals_after: [Score],
  set: FieldSet,
) -> Bool {
  gain == impossible
    or (gain >= 0 and any next, own in candidates {
      any candidate in own {
        can_go_on(totals_after, set, next, candidate.parents)
          and candidate.gain + entry(totals_after, set.plus(next)) == gain
      }
    })
}

// The completions from `start` up are the right ones.
spec fn is_completed(candidates: [List<Candidate>], totals_after: [Score], start: Int) -> Bool {
  candidates.size <= field_set.capacity
    and totals_after.size == 1 << candidates.size
    and totals_after[totals_after.size - 1] == 0
    and every set: FieldSet {
      if start <= set.bits < totals_after.size - 1 { is_right_for(set, candidates, totals_after) }
    }
}

spec fn is_right_for(set: FieldSet, candidates: [List<Candidate>], totals_after: [Score]) -> Bool {
  opaque

  is_unbeaten(entry(totals_after, set), candidates, totals_after, set)
    and is_attained(entry(totals_after, set), candidates, totals_after, set)
}

proof fn one_more_is_completed(
  candidates: [List<Candidate>],
  before: [Score],
  after: [Score],
  bits: Int,
) {
  require 0 <= bits < before.size - 1, bits < 1 << 32, after.size == before.size
  require every at in bits + 1..after.size { after[at] == before[at] }
  require is_completed(candidates, before, bits + 1)
  require is_unbeaten(after[bits], candidates, before, FieldSet { bits: u32(bits) })
  require is_attained(after[bits], candidates, before, FieldSet { bits: u32(bits) })
  claim is_completed(candidates, after, bits)

  prove every set: FieldSet {
    if bits <= set.bits < after.size - 1 { is_right_for(set, candidates, after) }
  } by {
    prove every next in 0..field_set.capacity {
      if not set.has(next) {
        entry(after, set.plus(next)) == entry(before, set.plus(next))
      }
    }

    unfold is_right_for(set, candidates, before)
    unfold is_right_for(set, candidates, after)
  }
}

pub proof fn nothing_is_left(completions: Completions) {
  claim completions.total_after(field_set.first(completions.search.candidates.size)) == 0
}

// A set's completion is at least what any other field can make of it by coming next.
pub proof fn completion_is_unbeaten(
  completions: Completions,
  set: FieldSet,
  next: Field,
  candidate: Candidate,
) {
  spec candidates = completions.search.candidates

  require set.is_within(field_set.first(candidates.size)), next < candidates.size, not set.has(next)
  require candidates[next].has(candidate), candidate.parents.is_within(set)
  require completions.total_after(set.plus(next)) >= 0

  claim candidate.gain + completions.total_after(set.plus(next)) <= completions.total_after(set)

  prove set.bits < completions.totals_after.size - 1
}

// The field can come next in a best completion of the set.
pub spec fn Completions.is_step(self, set: FieldSet, next: Int, candidate: Candidate) -> Bool {
  can_go_on(@totals_after, set, next, candidate.parents)
    and candidate.gain + @total_after(set.plus(next)) == @total_after(set)
}

pub proof fn completion_is_attained(completions: Completions, set: FieldSet) {
  spec candidates = completions.search.candidates

  claim completions.total_after(set) >= impossible
  claim completions.total_after(set) == impossible
    or set == field_set.first(candidates.size)
    or any next, own in candidates {
      any candidate in own { completions.is_step(set, next, candidate) }
    }

  unfold is_right_for(set, candidates, completions.totals_after)
}
