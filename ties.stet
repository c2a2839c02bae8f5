// Sums up a field's candidates that tie within a set, however many of them there are.

import ./best_gain { BestGains, Summarizer, impossible, is_summary_of }
import ./candidates { Candidate, is_ranked }
import ./field_set { FieldCount, FieldSet }
import ./score { Score }

// Most ties are between a few candidates, and a walk through those is quickest. But thousands can
// tie in every set. So once the walks have taken as many steps as filling the table would, the
// table answers for the rest of its block of sets. Ask in order, up or down.
pub type Ties<S: Summarizer> {
  pub readonly table: BestGains<S>,
  // The steps that the walks may still take in the table's block.
  steps_left: Int,
}
  claim is_ranked(@table.candidates)

internal fn Ties.new(candidates: [Candidate], summarizer: S, field_count: FieldCount) -> Ties<S> {
  proved require is_ranked(candidates)
  claim result.is_for(candidates, summarizer)

  table = BestGains.new(candidates, summarizer, field_count)
  Ties { steps_left: table.steps_to_fill(), table }
}

// Sums up the candidates within the set that have this gain, if there are any. No candidate within
// the set may gain more.
internal inline fn Ties.within(edit self, set: FieldSet, gain: Score) -> S.Summary? {
  spec candidates = (old @table).candidates
  spec summarizer = (old @table).summarizer

  proved require every one in candidates { not one.parents.is_within(set) or one.gain <= gain }
  claim @is_for(candidates, summarizer)
  claim sums_up(result, gain, candidates, summarizer, set)

  if @table.move_to(set) { @steps_left = @table.steps_to_fill() }
  if @steps_left < 0 {
    best = @table.within(set)
    return if best.gain == gain and gain != impossible { best.summary } else { none }
  }

  tied = with_gain(@table.candidates, gain)
  @steps_left -= tied.size
  walk(tied, @table.summarizer, set)
}

// Sums up the candidates that are within the set, if there are any.
inline fn walk<S: Summarizer>(tied: [Candidate], summarizer: S, set: FieldSet) -> S.Summary? {
  claim is_joined(result, tied, summarizer, set)

  var joined: S.Summary? = none
  for one in tied {
    if one.parents.is_within(set) {
      summary = summarizer.of(one.parents)
      joined = S.join(summary, joined else summary)
    }
  }

  joined
}

// Returns the candidates that gain just this much. They're ranked, so these are side by side.
internal fn with_gain(own: [Candidate], gain: Score) -> [Candidate] {
  proved require is_ranked(own)
  claim every one in result { one.gain == gain and own.has(one) }
  claim every one in own { one.gain != gain or result.has(one) }

  rest = own[own.partition_point(one => one.gain > gain)..]
  rest[..rest.partition_point(one => one.gain == gain)]
}

pub spec fn Ties.is_for(self, candidates: [Candidate], summarizer: S) -> Bool {
  @table.candidates == candidates and identical(@table.summarizer, summarizer)
}

// There's a summary just if some candidate within the set has this gain, and it's that of all such.
pub spec fn sums_up<S: Summarizer>(
  joined: S.Summary?,
  gain: Int,
  candidates: [Candidate],
  summarizer: S,
  set: FieldSet,
) -> Bool {
  if joined is some(summary) {
    is_summary_of(summary, gain, candidates, summarizer, set)
      and any one in candidates { one.parents.is_within(set) and one.gain == gain }
  } else {
    every one in candidates { not one.parents.is_within(set) or one.gain != gain }
  }
}

spec fn is_joined<S: Summarizer>(
  joined: S.Summary?,
  tied: [Candidate],
  summarizer: S,
  set: FieldSet,
) -> Bool {
  summary = joined else return every one in tied { not one.parents.is_within(set) }
  (any one in tied { one.parents.is_within(set) }) and every fact: Int {
    S.tells(summary, fact) == any one in tied {
      one.parents.is_within(set) and summarizer.is_true_of(one.parents, fact)
    }
  }
}
