import ./made_up { SmallFieldCount, SmallGain, SmallSet, candidate }

test "the best gain is the one that a walk finds, in whatever order the sets are asked for" (
  listed: List<(SmallSet, u8)>,
  asked: List<SmallSet>,
  field_count: SmallFieldCount,
) {
  candidates = listed.map(((bits, gain)) => candidate(bits, gain))
  var gains = BestGains.new(candidates, NoSummary {}, field_count)
  for bits in asked {
    set = FieldSet { bits }
    usable = candidates.filter(one => one.parents.is_within(set))
    expect gains.within(set).gain == (usable.map(one => one.gain).max() else impossible)
  }
}

test "just the candidates that tie for the best gain are summed up" (
  listed: List<(SmallSet, SmallGain)>,
  asked: List<SmallSet>,
  field_count: SmallFieldCount,
) {
  candidates = listed.map(((bits, gain)) => candidate(bits, gain))
  var gains = BestGains.new(candidates, AnyParents {}, field_count)
  for bits in asked {
    set = FieldSet { bits }
    best = gains.within(set)
    tied = candidates.filter(one => one.parents.is_within(set) and one.gain == best.gain)
    expect best.summary == FieldSet.matching(6, field => tied.any(one => one.parents.has(field)))
  }
}
