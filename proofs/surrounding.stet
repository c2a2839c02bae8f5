// Shows that passing each total down, a field at a time, gives each set the best of its supersets'.

part of surroundings

// The sets from `start` up have had their turn.
spec fn Completions.is_passed_down(self, child: Field, totals: [Score], start: Int) -> Bool {
  totals.size == @totals_after.size
    and (every set: FieldSet {
      entry(totals, set) >= impossible
        and (entry(totals, set) == impossible or @comes_from_above(entry(totals, set), set, child))
    })
    and every set: FieldSet {
      if start <= set.bits < totals.size and not set.has(child) {
        @around_total(set, child) <= entry(totals, set)
          and every field in 0..@search.candidates.size {
            entry(totals, set) <= entry(totals, set.minus(field))
          }
      }
    }
}

spec fn Completions.comes_from_above(self, total: Int, set: FieldSet, child: Field) -> Bool {
  opaque

  any more: FieldSet { set.is_within(more) and @around_total(more, child) == total }
}

// The set has the total, and so has each without one of the first `count` fields, or a better one.
spec fn has_passed_down(
  after: [Score],
  before: [Score],
  set: FieldSet,
  total: Int,
  count: FieldCount,
) -> Bool {
  after.size == before.size
    and entry(after, set) == total
    and (every field in 0..count { total <= entry(after, set.minus(field)) })
    and every other: FieldSet {
      other == set
        or entry(after, other) == entry(before, other)
        or (other.is_within(set) and entry(before, other) < total and entry(after, other) == total)
    }
}

proof fn one_more_is_passed_down(
  completions: Completions,
  child: Field,
  before: [Score],
  after: [Score],
  set: FieldSet,
  total: Int,
) {
  require completions.is_passed_down(child, before, set.bits + 1), set.bits < before.size
  require total == max(entry(before, set), completions.around_total(set, child)),
    total != impossible
  require has_passed_down(after, before, set, total, completions.search.candidates.size)
  claim completions.is_passed_down(child, after, set.bits)

  prove every fewer: FieldSet {
    if fewer.is_within(set) { completions.comes_from_above(total, fewer, child) }
  }
}

// The table has the best of the places where the child could have these parents.
proof fn option_is_placed(around: Surroundings, parents: FieldSet, after: Field) {
  spec completions = around.completions
  spec child = around.child
  spec total = entry(around.totals, parents.plus(after))

  claim total >= impossible
  claim every set: FieldSet {
    if completions.has_room(set, child, parents, after) {
      completions.around_total(set, child) <= total
    }
  }

  claim total == impossible or any set: FieldSet {
    completions.has_room(set, child, parents, after)
      and completions.around_total(set, child) == total
  }

  unfold completions.comes_from_above(total, parents.plus(after), child)
  prove every set: FieldSet {
    if completions.has_room(set, child, parents, after) { entry(around.totals, set) <= total }
  } by {
    subset_does_as_well(
      completions,
      child,
      around.totals,
      parents.plus(after),
      set,
      field_set.capacity,
    )
  }
}

// The sets differ only in the fields below `count`.
proof fn subset_does_as_well(
  completions: Completions,
  child: Field,
  totals: [Score],
  set: FieldSet,
  more: FieldSet,
  count: FieldCount,
) {
  require completions.is_passed_down(child, totals, 0), more.bits < totals.size, not more.has(child)
  require set.is_within(more), more.without(set).is_below(count)
  claim entry(totals, more) <= entry(totals, set)
  decreases count

  if count == 0 {
    field_set.same_members(set, more)
  } else if more.has(count - 1) and not set.has(count - 1) {
    prove count - 1 < completions.search.candidates.size
    subset_does_as_well(completions, child, totals, set, more.minus(count - 1), count - 1)
  } else {
    subset_does_as_well(completions, child, totals, set, more, count - 1)
  }
}
