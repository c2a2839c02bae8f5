// Finds the most that all the other fields can gain around one field, whatever parents it's given.
//
// Put a network's fields in order, with parents first. Those before the field gain at most the
// search's total for their set, and those after it at most that set's *completion*. So a second
// search, which runs backward, is enough to try every change to one field's parents.

import ./best_gain { BestGains, impossible }
import ./candidates { Candidate }
import ./field_set { Field, FieldSet }
import ./score { Score }
import ./search { Search }

pub type Completions {
  search: read Search,
  // For each set of fields, the best total gain of the other fields when they all come after it.
  gains: List<Score>,
}

pub fn Completions.run(search: Search) -> Completions {
  width = search.candidates.size
  var best_gains = search.candidates.map(own => BestGains.new(own, width: width / 2))
  var gains = List.filled(search.totals.size, impossible)
  gains[gains.size - 1] = 0
  for bits in reverse 0..gains.size - 1 {
    gains[bits] = best_completion(edit best_gains, gains, FieldSet { bits: u32(bits) })
  }

  Completions { search, gains }
}

// Works out a set's completion from those of its supersets.
inline fn best_completion(edit best_gains: [BestGains], gains: [Score], set: FieldSet) -> Score {
  var best = impossible
  for next in 0..best_gains.size {
    if set.has(next) { continue }
    after = gains[set.plus(next).bits]
    if after == impossible { continue }
    gain = best_gains[next].within(set)
    if gain != impossible { best = max(best, gain + after) }
  }

  best
}

pub type Surroundings {
  // For each set of fields, the best total gain of all but the child, when at least those come
  // before the child.
  totals: List<Score>,
}

pub fn Completions.around(self, child: Field) -> Surroundings {
  var totals = List.filled(@gains.size, impossible)
  for bits in reverse 0..totals.size {
    set = FieldSet { bits: u32(bits) }
    if set.has(child) { continue }
    best = max(totals[bits], @total_around(set, child))
    if best == impossible { continue }

    // A set's subsets have lower indexes, so they get this before their turn comes.
    totals[bits] = best
    for field in 0..@search.candidates.size {
      fewer = set.minus(field).bits
      if totals[fewer] < best { totals[fewer] = best }
    }
  }

  Surroundings { totals }
}

// Returns the best total gain of all but the child, when just this set comes before it.
inline fn Completions.total_around(self, set: FieldSet, child: Field) -> Score {
  (before, after) = (@search.totals[set.bits], @gains[set.plus(child).bits])
  if before == impossible or after == impossible { impossible } else { before + after }
}

// Returns the best total gain of a network in which the child has one of these sets of parents, and
// comes after another field.
pub fn Surroundings.best_total(self, options: [Candidate], after: Field) -> Score {
  var best = impossible
  for option in options {
    others = @totals[option.parents.plus(after).bits]
    if others != impossible { best = max(best, others + option.gain) }
  }

  best
}
