// Finds the most that all the other fields can gain around one field, whatever parents it's given.
//
// Put a network's fields in order, with parents first. Those before the field gain at most the
// search's total for their set, and those after it at most that set's *completion*. So a second
// search, which runs backward, is enough to try every change to one field's parents.

part proofs/completing, proofs/surrounding

import ./best_gain { BestGains, NoSummary, impossible }
import ./candidates { Candidate, is_ranked }
import ./field_set { Field, FieldCount, FieldSet }
import ./score { Score }
import ./search { Search, are_for }

pub type Completions {
  pub readonly search: read Search,
  // For each set of fields, the best total gain of the other fields when they all come after it.
  totals_after: List<Score>,
}
  claim is_completed(@search.candidates, @totals_after, 0)

pub fn Completions.run(search: Search) -> Completions {
  claim result.search == search

  field_count = search.candidates.size
  var best_gains = search.candidates.map(own => BestGains.new(own, NoSummary {}, field_count))
  var totals_after = List.filled(search.totals.size, impossible)
  totals_after[totals_after.size - 1] = 0
  for bits in reverse 0..totals_after.size - 1 {
    // A set's supersets have higher indexes, so their completions are known by now.
    invariant is_completed(search.candidates, totals_after, bits)
      and are_for(best_gains, search.candidates)

    spec before = totals_after
    set = FieldSet { bits: u32(bits) }
    totals_after[bits] = best_completion(search.candidates, edit best_gains, totals_after, set)
    proof one_more_is_completed(search.candidates, before, totals_after, bits)
  }

  Completions { search, totals_after }
}

// Works out a set's completion from those of its supersets.
inline fn best_completion(
  candidates: [List<Candidate>],
  edit best_gains: [BestGains<NoSummary>],
  totals_after: [Score],
  set: FieldSet,
) -> Score {
  proved require every own in candidates { is_ranked(own) }
  proved require candidates.size <= field_set.capacity and are_for(best_gains, candidates)
  claim are_for(best_gains, candidates)
  claim is_unbeaten(result, candidates, totals_after, set)
  claim is_attained(result, candidates, totals_after, set)

  var best = impossible
  for next in 0..candidates.size {
    if set.has(next) { continue }
    after = totals_after[set.plus(next).bits]
    if after == impossible { continue }
    gain = best_gains[next].within(set).gain
    if gain != impossible { best = max(best, gain + after) }
  }

  best
}

pub type Surroundings {
  pub readonly completions: read Completions,
  pub readonly child: Field,
  // For each set of fields, the best total gain of all but the child, when at least those come
  // before the child.
  totals: List<Score>,
}
  claim @completions.is_passed_down(@child, @totals, 0)

pub fn Completions.around(self, child: Field) -> Surroundings {
  claim result.completions == self and result.child == child

  var totals = List.filled(@totals_after.size, impossible)
  for bits in reverse 0..totals.size {
    // A set's supersets have higher indexes, so they've passed their totals down by now.
    invariant @is_passed_down(child, totals, bits)

    set = FieldSet { bits: u32(bits) }
    if set.has(child) { continue }
    best = max(totals[bits], @total_around(set, child))
    if best == impossible { continue }

    spec before = totals
    pass_down(edit totals, set, best, @search.candidates.size)
    proof one_more_is_passed_down(self, child, before, totals, set, best)
  }

  Surroundings { completions: self, child, totals }
}

// Gives the set this total, and offers it to each set that has one field fewer.
inline fn pass_down(edit totals: [Score], set: FieldSet, total: Score, field_count: FieldCount) {
  claim has_passed_down(totals, old totals, set, total, field_count)

  totals[set.bits] = total
  for field in 0..field_count {
    fewer = set.minus(field).bits
    if totals[fewer] < total { totals[fewer] = total }
  }
}

// Returns the best total gain of all but the child, when just this set comes before it.
inline fn Completions.total_around(self, set: FieldSet, child: Field) -> Score {
  proved require not set.has(child)
  claim result == @around_total(set, child)

  (before, after) = (@search.totals[set.bits], @totals_after[set.plus(child).bits])
  if before == impossible or after == impossible { impossible } else { before + after }
}

// Returns the best total gain of a network in which the child has one of these sets of parents, and
// comes after another field. If this were `pub`, its `proved require` would have every importer
// prove the package's claims again.
internal fn Surroundings.best_total(self, options: [Candidate], after: Field) -> Score {
  proved require every option in options { option.gain >= 0 }
  claim @completions.is_best_around(result, @child, options, after)

  var best = impossible
  for at, option in options {
    // Without this, the proof needs a long search.
    invariant best >= impossible and @completions.is_best_around(best, @child, options[..at], after)

    others = @totals[option.parents.plus(after).bits]
    proof option_is_placed(self, option.parents, after)
    if others != impossible { best = max(best, others + option.gain) }
  }

  best
}

// The best total gain of the fields that come after the set, or -1 if they can't.
pub spec fn Completions.total_after(self, set: FieldSet) -> Int { entry(@totals_after, set) }

// What all but the child gain when just this set comes before it, or -1 if it can't.
pub spec fn Completions.around_total(self, set: FieldSet, child: Field) -> Int {
  (before, after) = (@search.total(set), @total_after(set.plus(child)))
  if set.has(child) or before == impossible or after == impossible {
    impossible
  } else {
    before + after
  }
}

// The child could have these parents, with just this set before it.
pub spec fn Completions.has_room(
  self,
  set: FieldSet,
  child: Field,
  parents: FieldSet,
  after: Field,
) -> Bool {
  parents.is_within(set) and set.has(after) and @around_total(set, child) >= 0
}

// No option gives more in any place, and one gives just this total, unless it's impossible.
pub spec fn Completions.is_best_around(
  self,
  total: Int,
  child: Field,
  options: [Candidate],
  after: Field,
) -> Bool {
  (every option in options {
    every set: FieldSet {
      if @has_room(set, child, option.parents, after) {
        @around_total(set, child) + option.gain <= total
      }
    }
  })
    and (total == impossible or any option in options {
      any set: FieldSet {
        @has_room(set, child, option.parents, after)
          and @around_total(set, child) + option.gain == total
      }
    })
}
