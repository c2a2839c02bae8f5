// Shows that a set's subsets are all accounted for by those that have just one parent fewer.

part of candidates

// A set has one gain, and its listed subsets can be reached by dropping one parent at a time.
spec fn has_no_gaps(candidates: [Candidate]) -> Bool {
  every one in candidates {
    every other in candidates {
      if other.parents == one.parents {
        other.gain == one.gain
      } else if other.parents.is_within(one.parents) {
        every parent in 0..field_set.capacity {
          if one.parents.has(parent) and not other.parents.has(parent) {
            any next in candidates { next.parents == one.parents.minus(parent) }
          }
        }
      } else {
        true
      }
    }
  }
}

spec fn is_top(gain: Int, set: FieldSet, candidates: [Candidate], kept: [Candidate]) -> Bool {
  (every one in candidates { not one.parents.is_within(set) or one.gain <= gain })
    and any one in kept { one.parents.is_within(set) and one.gain == gain }
}

spec fn beats_subsets_in(one: Candidate, candidates: [Candidate]) -> Bool {
  every other in candidates {
    if other.parents != one.parents and other.parents.is_within(one.parents) {
      other.gain < one.gain
    }
  }
}

proof fn menu_has_no_gaps(
  tariff: Tariff,
  all: [Candidate],
  child: Int,
  rule: ParentRule,
  most_repaid: Int,
) {
  require tariff.is_valid()
  require every one in all { tariff.is_offered(one.parents, child, rule, most_repaid) }
  require every one in all {
    every other in all { other.parents != one.parents or other.gain == one.gain }
  }

  require every set: FieldSet {
    if tariff.is_offered(set, child, rule, most_repaid) {
      any one in all { one.parents == set }
    }
  }

  claim has_no_gaps(all)

  prove every one in all {
    every parent in 0..field_set.capacity {
      if not rule.required.has(parent) {
        tariff.is_offered(one.parents.minus(parent), child, rule, most_repaid)
      }
    }
  } by {
    if not rule.required.has(parent) {
      subsets_are_offered(tariff, one.parents.minus(parent), one.parents, child, rule, most_repaid)
    }
  }
}

proof fn rival_is_top(
  rival: Score?,
  candidate: Candidate,
  candidates: [Candidate],
  best: Map<FieldSet, Score>,
  kept: [Candidate],
) {
  spec parents = candidate.parents

  require has_no_gaps(candidates), candidates.has(candidate)
  require every one in candidates {
    if one.parents.bits < parents.bits { best.has(one.parents) }
  }

  require every set, gain in best { is_top(gain, set, candidates, kept) }
  require every parent in parents.members() {
    if best.get(parents.minus(parent)) is some(gain) { rival is some(top) and gain <= top }
  }

  require if rival is some(top) {
    any parent in parents.members() { best.get(parents.minus(parent)) == top }
  }

  claim every other in candidates {
    if other.parents != parents and other.parents.is_within(parents) {
      rival is some(top) and other.gain <= top
    }
  }

  claim if rival is some(top) {
    any one in kept { one.parents.is_within(parents) and one.gain == top }
  }

  prove every other in candidates {
    if other.parents != parents and other.parents.is_within(parents) {
      rival is some(top) and other.gain <= top
    }
  } by {
    if other.parents != parents and other.parents.is_within(parents) {
      prove every parent in 0..field_set.capacity {
        if parents.has(parent) and not other.parents.has(parent) {
          parents.minus(parent).bits < parents.bits
            and best.has(parents.minus(parent))
            and other.parents.is_within(parents.minus(parent))
        }
      }
    }
  }
}
