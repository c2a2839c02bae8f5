// Finds the most that a field can gain from parents within a set, and sums up the candidates that
// tie for it, without a walk through them for each set.

part proofs/spreading

import ./candidates { Candidate }
import ./field_set { Field, FieldCount, FieldSet }
import ./score { Score }

// Stands for a gain or a total where a required parent is missing. A real one is never negative,
// since the required parents alone gain 0.
pub const impossible: Score = -1

// Thousands of candidates can tie for the best gain, which is too many to list for every set. But
// no caller needs the list. Finding the unsettled links needs just the union of their parents
// (`AnyParents`), and following preferences needs just their least regret (`Wish`). A Summarizer
// says how to make such a summary of one candidate's parents, and how to join two. A candidate may
// be joined in more than once, and in any order.
pub trait Summarizer: Plain {
  type Summary: Plain

  // These are for the proofs, which show that a summary tells a fact just if it's true of one of
  // the tied candidates. A fact is a number, and each Summarizer says what it stands for.
  spec tells(summary: Self.Summary, fact: Int) -> Bool
  spec is_true_of(self, parents: FieldSet, fact: Int) -> Bool

  of(self, parents: FieldSet) -> Self.Summary
    claim every fact: Int { Self.tells(result, fact) == @is_true_of(parents, fact) }

  join(a: Self.Summary, b: Self.Summary) -> Self.Summary
    claim every fact: Int {
      Self.tells(result, fact) == (Self.tells(a, fact) or Self.tells(b, fact))
    }
}

// Collects every field that's a parent in any of the tied candidates.
pub data AnyParents {}

pub AnyParents is Summarizer {
  Summary = FieldSet
  fn of(self, parents: FieldSet) -> FieldSet { parents }
  fn join(a: FieldSet, b: FieldSet) -> FieldSet { a.with_all(b) }

  // A fact is the position of a field, and says that it's a parent.
  spec fn tells(summary: FieldSet, fact: Int) -> Bool {
    0 <= fact < field_set.capacity and summary.has(fact)
  }

  spec fn is_true_of(self, parents: FieldSet, fact: Int) -> Bool {
    0 <= fact < field_set.capacity and parents.has(fact)
  }
}

// For when only the gain is wanted.
pub data NoSummary {}

pub NoSummary is Summarizer {
  Summary = ()
  fn of(self, _parents: FieldSet) -> () { () }
  fn join(_a: (), _b: ()) -> () { () }
  spec fn tells(_note: (), _mark: Int) -> Bool { false }
  spec fn is_true_of(self, _parents: FieldSet, _mark: Int) -> Bool { false }
}

// The best gain of some candidates, and the summary of those that have it.
pub data Best<S: Summarizer> { gain: Score, summary: S.Summary }

inline fn Best.join(self, other: Best<S>) -> Best<S> {
  claim result.joins(self, other)

  higher = if @gain > other.gain { @summary } else { other.summary }
  summary = if @gain == other.gain { S.join(@summary, other.summary) } else { higher }
  Best { gain: max(@gain, other.gain), summary }
}

// A table for every set would take too much memory. This one is for one block of sets, which differ
// only in the `low` fields. Each move to another block empties it, so ask in order, up or down.
pub type BestGains<S: Summarizer> {
  pub readonly candidates: [Candidate],
  pub readonly summarizer: S,
  low: FieldSet,
  // The other fields that the block's sets have.
  high: FieldSet,
  // This is empty until one of the block's sets is asked for.
  bests: List<Best<S>>,
}
  claim @bests.is_empty() or is_table(@bests, @candidates, @summarizer, @low, @high)

pub fn BestGains.new(
  candidates: [Candidate],
  summarizer: S,
  field_count: FieldCount,
) -> BestGains<S> {
  claim result.candidates == candidates and identical(result.summarizer, summarizer)

  // With half the fields in it, the table is both small and seldom filled.
  low = FieldSet.matching(field_count / 2, _ => true)
  BestGains { candidates, summarizer, low, high: FieldSet {}, bests: [] }
}

// Returns the best of the candidates whose parents are all in the set.
pub inline fn BestGains.within(edit self, set: FieldSet) -> Best<S> {
  claim @candidates == old @candidates and identical(@summarizer, old @summarizer)
  claim result.is_of(@candidates, @summarizer, set)

  if set.without(@low) != @high or @bests.is_empty() { @fill_for(set) }
  @bests[set.among(@low).bits]
}

fn BestGains.fill_for(edit self, set: FieldSet) {
  claim @candidates == old @candidates and identical(@summarizer, old @summarizer)
  claim @high == set.without(@low) and not @bests.is_empty()

  _ = @move_to(set)
  @bests = tabulate(@candidates, @summarizer, @low, @high)
}

// Moves to the set's block, without filling the table. Returns false if it was there already.
pub inline fn BestGains.move_to(edit self, set: FieldSet) -> Bool {
  claim @candidates == old @candidates and identical(@summarizer, old @summarizer)
  claim @high == set.without(@low)

  high = set.without(@low)
  if high == @high { return false }
  @bests.clear()
  @high = high
  true
}

// Filling it looks at each candidate, and then joins half of the entries for each low field.
pub fn BestGains.steps_to_fill(self) -> Int {
  @candidates.size + (Int(@low.bits) + 1) / 2 * @low.size()
}

// Returns the best for each subset of the `low` fields, when the `high` ones may be used too.
fn tabulate<S: Summarizer>(
  candidates: [Candidate],
  summarizer: S,
  low: FieldSet,
  high: FieldSet,
) -> List<Best<S>> {
  claim is_table(result, candidates, summarizer, low, high)

  nothing = Best<S> { gain: impossible, summary: summarizer.of(FieldSet {}) }
  var bests = List.filled(Int(low.bits) + 1, nothing)
  for candidate in candidates {
    if candidate.parents.without(low).is_within(high) {
      slot = candidate.parents.among(low).bits
      bests[slot] =
        bests[slot].join(Best { gain: candidate.gain, summary: summarizer.of(candidate.parents) })
    }
  }

  proof spreading_starts(bests, candidates, summarizer, low, high)

  // Each gain is at its own set so far. These passes hand it on to the sets that hold that one.
  for field in 0..field_set.capacity {
    invariant every set: FieldSet {
      has_spread(bests, candidates, summarizer, low, high, set, field)
    }

    if not low.has(field) { continue }

    // The sets below this index don't have the field.
    for bits in (1 << field)..bests.size {
      invariant bests.size == Int(low.bits) + 1
        and are_attained(bests, candidates, summarizer, low, high)
      invariant every set: FieldSet {
        has_spread(bests, candidates, summarizer, low, high, set, field)
      }

      invariant every set: FieldSet {
        if set.bits < bits {
          has_spread(bests, candidates, summarizer, low, high, set, field + 1)
        }
      }

      set = FieldSet { bits: u32(bits) }
      spec before = bests
      if set.has(field) { bests[bits] = bests[bits].join(bests[set.minus(field).bits]) }
      proof entry_is_spread(before, bests, candidates, summarizer, low, high, set, field)
    }
  }

  proof spreading_ends(bests, candidates, summarizer, low, high)

  bests
}

// The summary tells just the facts that are true of the candidates within the set that have this
// gain.
pub spec fn is_summary_of<S: Summarizer>(
  summary: S.Summary,
  gain: Int,
  candidates: [Candidate],
  summarizer: S,
  set: FieldSet,
) -> Bool {
  opaque

  every fact: Int {
    S.tells(summary, fact) == any one in candidates {
      one.parents.is_within(set) and one.gain == gain and summarizer.is_true_of(one.parents, fact)
    }
  }
}

spec fn Best.is_of(self, candidates: [Candidate], summarizer: S, set: FieldSet) -> Bool {
  is_best_gain(@gain, candidates, set)
    and (@gain == impossible or is_summary_of(@summary, @gain, candidates, summarizer, set))
}

// No candidate within the set gains more, and one gains just this, unless it's impossible.
pub spec fn is_best_gain(gain: Int, candidates: [Candidate], set: FieldSet) -> Bool {
  (every one in candidates { not one.parents.is_within(set) or one.gain <= gain })
    and (gain == impossible
      or any one in candidates { one.parents.is_within(set) and one.gain == gain })
}
