// Finds the best loop-free choice of candidates, by dynamic programming over subsets of the fields.
//
// A network with no cycle has a field that's nobody's parent. So the best network on a set of
// fields is, for one of them, the best network on the others plus that field's best parents among
// them.

part proofs/retracing, proofs/totals

import ./best_gain { AnyParents, BestGains, NoSummary, Summarizer, impossible }
import ./candidates { Candidate, is_ranked }
import ./field_set { Field, FieldSet }
import ./score { Score }
import ./likelihood { Family }
import ./ties { Ties, with_gain }

pub type Search {
  // Each field's candidates, best first.
  pub readonly candidates: List<List<Candidate>>,
  // For each set of fields, the best total gain of a network on just those.
  pub readonly totals: List<Score>,
}
  claim @candidates.size <= field_set.capacity and @totals.size == 1 << @candidates.size
  claim every own in @candidates { is_ranked(own) }
  claim is_solved(@candidates, @totals, @totals.size)

internal fn Search.run(take candidates: List<List<Candidate>>) -> Search {
  require candidates.size <= field_set.capacity
  proved require every own in candidates { is_ranked(own) }
  claim result.candidates == candidates

  var best_gains = candidates.map(own => BestGains.new(own, NoSummary {}, candidates.size))
  var totals = List.filled(1 << candidates.size, impossible)
  totals[0] = 0
  for bits in 1..totals.size {
    // A set's subsets have lower indexes, so their totals are known by now.
    invariant is_solved(candidates, totals, bits) and are_for(best_gains, candidates)

    spec before = totals
    totals[bits] = best_total(candidates, edit best_gains, totals, FieldSet { bits: u32(bits) })
    proof one_more_is_solved(candidates, before, totals, bits)
  }

  Search { candidates, totals }
}

// Works out a set's total from those of its subsets.
inline fn best_total(
  candidates: [List<Candidate>],
  edit best_gains: [BestGains<NoSummary>],
  totals: [Score],
  set: FieldSet,
) -> Score {
  proved require every own in candidates { is_ranked(own) }
  proved require candidates.size <= field_set.capacity and are_for(best_gains, candidates)
  claim are_for(best_gains, candidates)
  claim is_unbeaten(result, candidates, totals, set, candidates.size)
  claim is_attained(result, candidates, totals, set)

  var best = impossible
  for last in 0..candidates.size {
    if not set.has(last) { continue }
    others = set.minus(last)
    before = totals[others.bits]
    if before == impossible { continue }
    gain = best_gains[last].within(others).gain
    if gain != impossible { best = max(best, before + gain) }
  }

  best
}

// Returns the usual best network, with each field after its parents. The required links must have
// no cycle.
pub fn Search.best_network(self) -> List<Family> {
  claim every family in result { is_candidate(family, @candidates) }
  claim every field in 0..@candidates.size {
    any family in result { family.child == field }
  }

  claim is_arranged(result)
  claim @is_best(result)

  families = @best_network_where((_, _) => true)
  proof way_is_arranged(self, families, @all_fields())
  families
}

// Returns a best network, by ending each set with the first of its `best_endings` that's accepted.
// The usual network and the one that follows preferences both come from here, so they break ties
// alike. `accepts` must allow some ending of each set on the way.
internal fn Search.best_network_where(
  self,
  accepts: pure fn(FieldSet, Family) -> Bool,
) -> List<Family> {
  spec all = field_set.first(@candidates.size)

  claim @is_best(result)
  claim every at, family in result { accepts(fields_before(result[at + 1..], all), family) }

  // This is built from the end, and `left` has the fields that will come before all of it.
  var families = List<Family>(), left = @all_fields()
  while left != FieldSet {} {
    // These families complete a best network on the fields that are left to a best one on all.
    invariant @leads(left, families, all) and left == fields_before(families, all)
    invariant every at, family in families {
      accepts(fields_before(families[at + 1..], all), family)
    }

    decreases left.bits

    endings = @best_endings(left)
    family = endings.first_where(ending => accepts(left, ending))
      else panic("a best network on a set has an ending that's accepted")
    proof step_goes_before(self, family, left, families, all)
    families.insert(0, family)
    left = left.minus(family.child)
  }

  families
}

// What the ways to the best total pass through.
pub data Ways {
  // For each field, every field that's its parent in at least one of the best networks.
  possible_parents: List<FieldSet>,
  // For each set of fields, whether it comes first in one of them.
  is_reached: List<Bool>,
}

// Retraces all the ways to the best total, where `best_network` follows one.
pub fn Search.retrace(self) -> Ways {
  claim result.possible_parents.size == @candidates.size
  claim every child, parents in result.possible_parents {
    every parent in 0..field_set.capacity { parents.has(parent) == @has_best_with(parent, child) }
  }

  field_count = @candidates.size
  var tied = @candidates.map(own => Ties.new(own, AnyParents {}, field_count))
  var possible = List.filled(field_count, FieldSet {})
  var is_reached = List.filled(@totals.size, false)
  is_reached[@all_fields().bits] = true
  proof retracing_starts(self)
  for bits in reverse 0..@totals.size {
    invariant @is_retraced(possible, is_reached, bits) and @are_ties(tied)

    if not is_reached[bits] { continue }
    set = FieldSet { bits: u32(bits) }
    for child in 0..field_count {
      invariant @is_retraced(possible, is_reached, bits + 1)
        and is_reached[bits]
        and @are_ties(tied)
      invariant every family: Family {
        if family.child < child and @is_ending(set, family) {
          is_noted(family, set, possible, is_reached)
        }
      }

      parents = @sum_up_endings(set, child, edit tied[child]) else continue
      spec (was_possible, was_reached) = (possible, is_reached)
      possible[child].bits |= parents.bits
      is_reached[set.minus(child).bits] = true
      proof endings_are_noted(
        self, set, child, parents, was_possible, was_reached, possible, is_reached,
      )
    }
  }

  proof retracing_finds_all(self, possible, is_reached)
  Ways { possible_parents: possible, is_reached }
}

// Sums up the child's families that can come last in a best network on this set, if it has any.
// `tied` is the child's.
internal inline fn Search.sum_up_endings<S: Summarizer>(
  self,
  set: FieldSet,
  child: Field,
  edit tied: Ties<S>,
) -> S.Summary? {
  spec summarizer = (old tied).table.summarizer

  proved require child < @candidates.size and set.bits < @totals.size
  proved require tied.table.candidates == @candidates[child]
  claim tied.is_for(@candidates[child], summarizer)
  claim @are_endings(result, set, child, summarizer)

  gain = try @gain_to_end(set, child)
  tied.within(set.minus(child), gain)
}

// Returns every family that can come last in a best network on this set, in the order that breaks
// ties. Later fields are first, so that earlier ones tend to be the parents, and a field's families
// are in the order of its candidates. There can be thousands, so a pass over many sets should use
// `sum_up_endings`.
internal fn Search.best_endings(self, set: FieldSet) -> List<Family> {
  claim every family in result {
    is_candidate(family, @candidates)
      and set.has(family.child)
      and family.parents.is_within(set.minus(family.child))
  }

  claim every family in result { @is_ending(set, family) }
  claim every family: Family {
    if @is_ending(set, family) { result.has(family) }
  }

  var endings = List<Family>()
  for child, own in reverse @candidates {
    gain = @gain_to_end(set, child) else continue
    others = set.minus(child)
    tied = with_gain(own, gain)
    for at, candidate in tied {
      invariant every family: Family {
        if family.child > child and @is_ending(set, family) { endings.has(family) }
      }

      invariant every done in tied[..at] {
        if done.parents.is_within(others) { endings.has(Family { child, parents: done.parents }) }
      }

      if candidate.parents.is_within(others) {
        endings.push(Family { child, parents: candidate.parents })
      }
    }
  }

  endings
}

// Returns what the child must gain from the set's other fields, to come last in a best network on
// the set. It's none if the child isn't in the set, or the others have no network without it.
inline fn Search.gain_to_end(self, set: FieldSet, child: Field) -> Score? {
  if not set.has(child) { return none }
  before = @totals[set.minus(child).bits]
  if before == impossible { none } else { @totals[set.bits] - before }
}

// Returns the best total gain of a network on all the fields.
pub fn Search.full_total(self) -> Score {
  claim result == @total(field_set.first(@candidates.size))

  @totals[@all_fields().bits]
}

internal fn Search.all_fields(self) -> FieldSet {
  claim result == field_set.first(@candidates.size)

  FieldSet.matching(@candidates.size, _ => true)
}

pub spec fn is_candidate(family: Family, candidates: [List<Candidate>]) -> Bool {
  family.child < candidates.size
    and any candidate in candidates[family.child] { candidate.parents == family.parents }
}

// No field comes twice, and each comes after all its parents.
pub spec fn is_arranged(families: [Family]) -> Bool {
  (every j in 0..families.size {
    every i in 0..j { families[i].child != families[j].child }
  })
    and every at, family in families {
      every parent in 0..field_set.capacity {
        if family.parents.has(parent) {
          any i in 0..at { families[i].child == parent }
        }
      }
    }
}

// The best total gain of a network on just these fields, or -1 if there's no such network.
pub spec fn Search.total(self, set: FieldSet) -> Int { total_in(@totals, set) }

// The family can come last in a best network on this set.
pub spec fn Search.is_ending(self, set: FieldSet, family: Family) -> Bool {
  family.child < @candidates.size
    and can_end(@totals, set, family.child, family.parents)
    and any candidate in @candidates[family.child] {
      candidate.parents == family.parents
        and @total(set.minus(family.child)) + candidate.gain == @total(set)
    }
}

// There's a summary just if the child can come last in a best network on this set. It tells just
// the facts that are true of parents that the child can then have.
pub spec fn Search.are_endings<S: Summarizer>(
  self,
  joined: S.Summary?,
  set: FieldSet,
  child: Field,
  summarizer: S,
) -> Bool {
  summary = joined
    else return every parents: FieldSet { not @is_ending(set, Family { child, parents }) }
  (any parents: FieldSet { @is_ending(set, Family { child, parents }) }) and every fact: Int {
    S.tells(summary, fact) == any parents: FieldSet {
      @is_ending(set, Family { child, parents }) and summarizer.is_true_of(parents, fact)
    }
  }
}

// Adding these families in order turns a best network on one set into a best one on the other.
pub spec fn Search.leads(self, from: FieldSet, steps: [Family], to: FieldSet) -> Bool {
  last = steps.last() else return from == to
  @is_ending(to, last) and @leads(from, steps[..steps.size - 1], to.minus(last.child))
}

// The set's fields, apart from the children of these last families.
pub spec fn fields_before(last: [Family], set: FieldSet) -> FieldSet {
  first = last.first() else return set
  fields_before(last[1..], set).minus(first.child)
}

pub spec fn Search.is_best(self, families: [Family]) -> Bool {
  @leads(FieldSet {}, families, field_set.first(@candidates.size))
}

// Some best network has this link.
pub spec fn Search.has_best_with(self, parent: Int, child: Int) -> Bool {
  any families: List<Family> { @is_best(families) and has_parent(families, child, parent) }
}

pub spec fn has_parent(families: [Family], child: Int, parent: Int) -> Bool {
  0 <= parent < field_set.capacity
    and any family in families { family.child == child and family.parents.has(parent) }
}
