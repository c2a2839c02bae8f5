// Shows that splitting groups a field at a time measures what exact.stet defines.

part of likelihood

// Two rows share a group just if they agree on the set's fields.
spec fn Grouping.is_by(self, set: FieldSet, sample: Sample) -> Bool {
  @has_sizes(sample.weights) and every row, group in @group_of {
    every other, other_group in @group_of {
      (group == other_group) == sample.agree(row, other, set)
    }
  }
}

// Two rows share a group just if they did before, and have the same value in the field.
spec fn Grouping.splits(self, coarser: Grouping, field: Int, sample: Sample) -> Bool {
  @has_sizes(sample.weights) and is_split(@numbers(), coarser.group_of, field, sample)
}

spec fn Grouping.numbers(self) -> [Int] { @group_of.map(group => Int(group)) }

spec fn Grouping.has_sizes(self, weights: [Int]) -> Bool {
  is_tallied(@numbers(), @group_of, @sizes, weights)
}

// While groups are being split, `placed` has each row's new group, or -1 if it has none yet.
spec fn is_tallied(placed: [Int], group_of: [u32], sizes: [Int], weights: [Int]) -> Bool {
  placed.size == weights.size
    and group_of.size == weights.size
    and (every row, group in placed {
      group == -1 or (group == group_of[row] and group < sizes.size)
    })
    and every group, size in sizes { size == weight_of(group, placed, weights) }
}

spec fn weight_of(group: Int, placed: [Int], weights: [Int]) -> Int {
  require placed.size == weights.size

  range_list(0, weights.size).sum(row => if placed[row] == group { weights[row] } else { 0 })
}

spec fn is_split(placed: [Int], coarser: [u32], field: Int, sample: Sample) -> Bool {
  placed.size == coarser.size and every row, group in placed {
    every other, other_group in placed {
      if group >= 0 and other_group >= 0 {
        (group == other_group)
          == (coarser[row] == coarser[other]
            and sample.value(row, field) == sample.value(other, field))
      }
    }
  }
}

proof fn row_is_tallied(
  placed: [Int],
  before: Grouping,
  after: Grouping,
  row: Int,
  weights: [Int],
) {
  spec group = after.group_of[row]

  require is_tallied(placed, before.group_of, before.sizes, weights)
  require 0 <= row < placed.size, placed[row] == -1, after.group_of.size == placed.size
  require every other, same in after.group_of { other == row or same == before.group_of[other] }
  require group < after.sizes.size, before.sizes.size <= after.sizes.size
  require every at, size in after.sizes {
    size == (before.sizes.get(at) else 0) + if at == group { weights[row] } else { 0 }
  }

  claim is_tallied(placed.with_item_at(row, group), after.group_of, after.sizes, weights)

  prove every at, size in after.sizes {
    size == weight_of(at, placed.with_item_at(row, group), weights)
  } by {
    weight_after_placing(at, placed, weights, row, group)
  }
}

proof fn weight_after_placing(asked: Int, placed: [Int], weights: [Int], row: Int, group: Int) {
  require placed.size == weights.size, 0 <= row < placed.size, placed[row] != asked
  claim weight_of(asked, placed.with_item_at(row, group), weights)
    == weight_of(asked, placed, weights) + if asked == group { weights[row] } else { 0 }
}

proof fn all_rows_agree(whole: Grouping, sample: Sample) {
  require whole.group_of.size == sample.weights.size, every group in whole.group_of { group == 0 }
  require whole.sizes.size == 1, whole.sizes[0] == sample.weights.sum()
  claim whole.is_by(FieldSet {}, sample)
}

// A sum over the groups is the same as one over the rows.
proof fn groups_add_up(grouping: Grouping, set: FieldSet, sample: Sample) {
  require grouping.is_by(set, sample)
  claim grouping.sizes.sum(size => size * log(size)) == sample.concentration(set)

  spec rows = range_list(0, sample.weights.size)
  spec groups = range_list(0, grouping.sizes.size)
  spec placed = grouping.numbers()
  spec weights = sample.weights
  spec sizes = grouping.sizes
  prove every row in rows { sample.count_alike(row, set) == sizes[placed[row]] } by {
    sum_same(
      rows,
      other => if sample.agree(row, other, set) { weights[other] } else { 0 },
      other => if placed[other] == placed[row] { weights[other] } else { 0 },
    )
  }

  prove every row in rows {
    weights[row] * log(sample.count_alike(row, set))
      == groups.sum(group => grouping.term(row, group, weights))
  } by {
    sum_differs_at(groups, placed[row], group => grouping.term(row, group, weights), _ => 0)
  }

  prove every group in groups {
    sizes[group] * log(sizes[group]) == rows.sum(row => grouping.term(row, group, weights))
  } by {
    sum_scaled(
      rows,
      log(sizes[group]),
      row => if placed[row] == group { weights[row] } else { 0 },
      row => grouping.term(row, group, weights),
    )
  }

  sum_by_rows_or_columns(
    rows,
    groups,
    (row, group) => grouping.term(row, group, weights),
    row => groups.sum(group => grouping.term(row, group, weights)),
    group => rows.sum(row => grouping.term(row, group, weights)),
  )
  prove rows.sum(row => groups.sum(group => grouping.term(row, group, weights)))
    == sample.concentration(set)
}

// What a row adds to a group's share of the concentration.
spec fn Grouping.term(self, row: Int, group: Int, weights: [Int]) -> Int {
  if @numbers().get(row) == group {
    (weights.get(row) else 0) * log(@sizes.get(group) else 0)
  } else {
    0
  }
}

spec fn is_ascending(sets: [FieldSet]) -> Bool {
  every j in 0..sets.size {
    every i in 0..j { sets[i].bits <= sets[j].bits }
  }
}

// The set has the shared fields, which are all from `count` up, and no others but some below that.
spec fn adds_below(set: FieldSet, shared: FieldSet, count: Int) -> Bool {
  every field in 0..field_set.capacity { shared.has(field) == (field >= count and set.has(field)) }
}

proof fn top_field_comes_last(sets: [FieldSet], shared: FieldSet, field: Field) {
  require is_ascending(sets), every set in sets { adds_below(set, shared, field + 1) }
  claim every j in 0..sets.size {
    every i in 0..j {
      if sets[i].has(field) { sets[j].has(field) }
    }
  } by {
    top_field_decides(sets[i], sets[j], field)
  }
}

proof fn top_field_decides(a: FieldSet, b: FieldSet, field: Field) {
  require every higher in 0..field_set.capacity {
    higher <= field or a.has(higher) == b.has(higher)
  }

  claim if a.has(field) and not b.has(field) { b.bits < a.bits }
}
