// Finds the most that a field can gain from parents within a set, and sums up the candidates that
// tie for it, without a walk through them for each set.

part proofs/spreading

import ./candidates { Candidate }
import ./field_set { Field, FieldCount, FieldSet }
import ./score { Score }

// Stands for a gain or a total where a required parent is missing. A real one is never negative,
// since the required parents alone gain 0.
pub const impossible: Score = -1

// What to note of the candidates that tie for the best gain. A candidate's note may be joined in
// more than once, and in any order.
pub trait Notes: Plain {
  type Note: Plain

  // To a proof, a note is a set of marks.
  spec has_mark(note: Self.Note, mark: Int) -> Bool
  spec gives_mark(self, parents: FieldSet, mark: Int) -> Bool

  of(self, parents: FieldSet) -> Self.Note
    claim every mark: Int { Self.has_mark(result, mark) == @gives_mark(parents, mark) }

  join(a: Self.Note, b: Self.Note) -> Self.Note
    claim every mark: Int {
      Self.has_mark(result, mark) == (Self.has_mark(a, mark) or Self.has_mark(b, mark))
    }
}

// Notes every field that's a parent in any of the tied candidates.
pub data AnyParents {}

pub AnyParents is Notes {
  Note = FieldSet
  fn of(self, parents: FieldSet) -> FieldSet { parents }
  fn join(a: FieldSet, b: FieldSet) -> FieldSet { a.with_all(b) }

  spec fn has_mark(note: FieldSet, mark: Int) -> Bool {
    0 <= mark < field_set.capacity and note.has(mark)
  }

  spec fn gives_mark(self, parents: FieldSet, mark: Int) -> Bool {
    0 <= mark < field_set.capacity and parents.has(mark)
  }
}

// For when only the gain is wanted.
pub data NoNotes {}

pub NoNotes is Notes {
  Note = ()
  fn of(self, _parents: FieldSet) -> () { () }
  fn join(_a: (), _b: ()) -> () { () }
  spec fn has_mark(_note: (), _mark: Int) -> Bool { false }
  spec fn gives_mark(self, _parents: FieldSet, _mark: Int) -> Bool { false }
}

// The best gain of some candidates, and the joined notes of those that have it.
pub data Best<N: Notes> { gain: Score, note: N.Note }

inline fn Best.join(self, other: Best<N>) -> Best<N> {
  claim result.joins(self, other)

  higher = if @gain > other.gain { @note } else { other.note }
  note = if @gain == other.gain { N.join(@note, other.note) } else { higher }
  Best { gain: max(@gain, other.gain), note }
}

// A table for every set would take too much memory. This one is for one block of sets, which differ
// only in the `low` fields. Each move to another block empties it, so ask in order, up or down.
pub type BestGains<N: Notes> {
  pub readonly candidates: [Candidate],
  pub readonly notes: N,
  low: FieldSet,
  // The other fields that the block's sets have.
  high: FieldSet,
  // This is empty until one of the block's sets is asked for.
  bests: List<Best<N>>,
}
  claim @bests.is_empty() or is_table(@bests, @candidates, @notes, @low, @high)

pub fn BestGains.new(candidates: [Candidate], notes: N, field_count: FieldCount) -> BestGains<N> {
  claim result.candidates == candidates and identical(result.notes, notes)

  // With half the fields in it, the table is both small and seldom filled.
  low = FieldSet.matching(field_count / 2, _ => true)
  BestGains { candidates, notes, low, high: FieldSet {}, bests: [] }
}

// Returns the best of the candidates whose parents are all in the set.
pub inline fn BestGains.within(edit self, set: FieldSet) -> Best<N> {
  claim @candidates == old @candidates and identical(@notes, old @notes)
  claim result.is_of(@candidates, @notes, set)

  _ = @move_to(set)
  if @bests.is_empty() { @bests = tabulate(@candidates, @notes, @low, @high) }
  @bests[set.among(@low).bits]
}

// Moves to the set's block, without filling the table. Returns false if it was there already.
pub inline fn BestGains.move_to(edit self, set: FieldSet) -> Bool {
  claim @candidates == old @candidates and identical(@notes, old @notes)
  claim @high == set.without(@low)

  high = set.without(@low)
  if high == @high { return false }
  @bests.clear()
  @high = high
  true
}

// Filling it looks at each candidate, and then joins half of the entries for each low field.
pub fn BestGains.steps_to_fill(self) -> Int {
  @candidates.size + (Int(@low.bits) + 1) / 2 * @low.size()
}

// Returns the best for each subset of the `low` fields, when the `high` ones may be used too.
fn tabulate<N: Notes>(
  candidates: [Candidate],
  notes: N,
  low: FieldSet,
  high: FieldSet,
) -> List<Best<N>> {
  claim is_table(result, candidates, notes, low, high)

  nothing = Best<N> { gain: impossible, note: notes.of(FieldSet {}) }
  var bests = List.filled(Int(low.bits) + 1, nothing)
  for candidate in candidates {
    if candidate.parents.without(low).is_within(high) {
      slot = candidate.parents.among(low).bits
      bests[slot] =
        bests[slot].join(Best { gain: candidate.gain, note: notes.of(candidate.parents) })
    }
  }

  proof spreading_starts(bests, candidates, notes, low, high)

  // Each gain is at its own set so far. These passes hand it on to the sets that hold that one.
  for field in 0..field_set.capacity {
    invariant every set: FieldSet { has_spread(bests, candidates, notes, low, high, set, field) }

    if not low.has(field) { continue }
    for bits in 0..bests.size {
      invariant bests.size == Int(low.bits) + 1
        and are_attained(bests, candidates, notes, low, high)
      invariant every set: FieldSet { has_spread(bests, candidates, notes, low, high, set, field) }
      invariant every set: FieldSet {
        if set.bits < bits {
          has_spread(bests, candidates, notes, low, high, set, field + 1)
        }
      }

      set = FieldSet { bits: u32(bits) }
      spec before = bests
      if set.has(field) { bests[bits] = bests[bits].join(bests[set.minus(field).bits]) }
      proof entry_is_spread(before, bests, candidates, notes, low, high, set, field)
    }
  }

  proof spreading_ends(bests, candidates, notes, low, high)

  bests
}

// The note has just the marks of the candidates within the set that have this gain.
pub spec fn is_note_of<N: Notes>(
  note: N.Note,
  gain: Int,
  candidates: [Candidate],
  notes: N,
  set: FieldSet,
) -> Bool {
  opaque

  every mark: Int {
    N.has_mark(note, mark) == any one in candidates {
      one.parents.is_within(set) and one.gain == gain and notes.gives_mark(one.parents, mark)
    }
  }
}

spec fn Best.is_of(self, candidates: [Candidate], notes: N, set: FieldSet) -> Bool {
  is_best_gain(@gain, candidates, set)
    and (@gain == impossible or is_note_of(@note, @gain, candidates, notes, set))
}

// No candidate within the set gains more, and one gains just this, unless it's impossible.
pub spec fn is_best_gain(gain: Int, candidates: [Candidate], set: FieldSet) -> Bool {
  (every one in candidates { not one.parents.is_within(set) or one.gain <= gain })
    and (gain == impossible
      or any one in candidates { one.parents.is_within(set) and one.gain == gain })
}
