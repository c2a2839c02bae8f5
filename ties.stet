// Sums up a field's candidates that tie within a set, however many of them there are.

import ./best_gain { BestGains, Notes, impossible, is_note_of }
import ./candidates { Candidate, is_ranked }
import ./field_set { FieldCount, FieldSet }
import ./score { Score }

// Most ties are between a few candidates, and a walk through those is quickest. But thousands can
// tie in every set. So once the walks have taken as many steps as filling the table would, the
// table answers for the rest of its block of sets. Ask in order, up or down.
pub type Ties<N: Notes> {
  pub readonly table: BestGains<N>,
  // The steps that the walks may still take in the table's block.
  steps_left: Int,
}
  claim is_ranked(@table.candidates)

internal fn Ties.new(candidates: [Candidate], notes: N, field_count: FieldCount) -> Ties<N> {
  proved require is_ranked(candidates)
  claim result.is_for(candidates, notes)

  table = BestGains.new(candidates, notes, field_count)
  Ties { steps_left: table.steps_to_fill(), table }
}

// Joins the notes of the candidates within the set that have this gain, if there are any. No
// candidate within the set may gain more.
internal inline fn Ties.within(edit self, set: FieldSet, gain: Score) -> N.Note? {
  spec candidates = (old @table).candidates
  spec notes = (old @table).notes

  proved require every one in candidates { not one.parents.is_within(set) or one.gain <= gain }
  claim @is_for(candidates, notes)
  claim sums_up(result, gain, candidates, notes, set)

  if @table.move_to(set) { @steps_left = @table.steps_to_fill() }
  if @steps_left < 0 {
    best = @table.within(set)
    return if best.gain == gain and gain != impossible { best.note } else { none }
  }

  tied = with_gain(@table.candidates, gain)
  @steps_left -= tied.size
  walk(tied, @table.notes, set)
}

// Joins the notes of the candidates that are within the set, if there are any.
inline fn walk<N: Notes>(tied: [Candidate], notes: N, set: FieldSet) -> N.Note? {
  claim is_joined(result, tied, notes, set)

  var joined: N.Note? = none
  for one in tied {
    if one.parents.is_within(set) {
      note = notes.of(one.parents)
      joined = N.join(note, joined else note)
    }
  }

  joined
}

// Returns the candidates that gain just this much. They're ranked, so these are side by side.
internal fn with_gain(own: [Candidate], gain: Score) -> [Candidate] {
  proved require is_ranked(own)
  claim every one in result { one.gain == gain and own.has(one) }
  claim every one in own { one.gain != gain or result.has(one) }

  rest = own[own.partition_point(one => one.gain > gain)..]
  rest[..rest.partition_point(one => one.gain == gain)]
}

pub spec fn Ties.is_for(self, candidates: [Candidate], notes: N) -> Bool {
  @table.candidates == candidates and identical(@table.notes, notes)
}

// There's a note just if some candidate within the set has this gain, and it's that of all such.
pub spec fn sums_up<N: Notes>(
  joined: N.Note?,
  gain: Int,
  candidates: [Candidate],
  notes: N,
  set: FieldSet,
) -> Bool {
  if joined is some(note) {
    is_note_of(note, gain, candidates, notes, set)
      and any one in candidates { one.parents.is_within(set) and one.gain == gain }
  } else {
    every one in candidates { not one.parents.is_within(set) or one.gain != gain }
  }
}

spec fn is_joined<N: Notes>(joined: N.Note?, tied: [Candidate], notes: N, set: FieldSet) -> Bool {
  note = joined else return every one in tied { not one.parents.is_within(set) }
  (any one in tied { one.parents.is_within(set) }) and every mark: Int {
    N.has_mark(note, mark) == any one in tied {
      one.parents.is_within(set) and notes.gives_mark(one.parents, mark)
    }
  }
}
