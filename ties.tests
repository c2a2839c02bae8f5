import ./best_gain { AnyParents }
import ./made_up { SmallFieldCount, SmallGain, SmallSet, candidate }

// Each set is asked for many times over, so that the walks run out and the table takes over.
test "the walks and the table both find the parents of the candidates that tie" (
  listed: List<(SmallSet, SmallGain)>,
  asked: List<SmallSet>,
  field_count: SmallFieldCount,
) {
  candidates = listed.map(((bits, gain)) => candidate(bits, gain)).sorted_by(one => -one.gain)
  var tied = Ties.new(candidates, AnyParents {}, field_count)
  for bits in asked {
    set = FieldSet { bits }
    usable = candidates.filter(one => one.parents.is_within(set))
    top = usable.first()?.gain else impossible
    best = usable.filter(one => one.gain == top)
    parents = FieldSet.matching(6, field => best.any(one => one.parents.has(field)))
    for _ in 0..20 {
      expect tied.within(set, top) == if best.is_empty() { none } else { parents }
      expect tied.within(set, top + 1) is none
    }
  }
}
