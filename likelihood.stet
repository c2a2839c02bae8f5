// Measures how well a set of parents predicts a field.
//
// Group the records by their values in a set of fields, and call the sum of n ln n over the groups'
// sizes the set's *concentration*. A field's log-likelihood is the concentration of its parents and
// itself, less that of its parents alone. So each set is measured once, for all that need it.

part proofs/grouping

import ./columns { Columns }
import ./exact { Sample, log }
import ./field_set { Field, FieldCount, FieldSet }
import ./score { Score }

pub data Family { child: Field, parents: FieldSet }

pub spec fn Family.is_among(self, field_count: Int) -> Bool {
  @child < field_count and @parents.is_below(field_count)
}

pub type Likelihoods {
  concentrations: Map<FieldSet, Score>,
  pub readonly sample: ProofOnly<Sample>,
}
  claim every set, measured in @concentrations { measured == @sample.concentration(set) }

internal fn Likelihoods.measure(columns: Columns, families: [Family]) -> Likelihoods {
  proved require every family in families { family.is_among(columns.fields.size) }
  claim result.sample == columns.sample

  var needed = Set<FieldSet>()
  for family in families {
    invariant every set in needed { set.is_below(columns.fields.size) }

    needed.add(family.parents)
    needed.add(family.parents.plus(family.child))
  }

  var likelihoods = Likelihoods { concentrations: Map(), sample: columns.sample }
  whole = Grouping {
    group_of: List.filled(columns.weights.size, 0),
    sizes: [columns.weights.sum()],
  }

  sets = needed.keys().sorted_by(set => set.bits)
  proof all_rows_agree(whole, columns.sample)
  likelihoods.measure_sets(columns, sets, columns.fields.size, whole, proof_only(FieldSet {}))
  likelihoods
}

// Returns the log-likelihood of a family that was measured.
pub fn Likelihoods.of_family(self, family: Family) -> Score {
  claim result == @sample.fit(family.child, family.parents)

  @concentration(family.parents.plus(family.child)) - @concentration(family.parents)
}

fn Likelihoods.concentration(self, set: FieldSet) -> Score {
  @concentrations.get(set) else panic("the family was measured")
}

// The sets are sorted, and differ only in the fields below `undecided`. The records are already
// grouped by the higher fields that the sets share, so each set costs about one pass over the rows.
fn Likelihoods.measure_sets(
  edit self,
  columns: Columns,
  sets: [FieldSet],
  undecided: FieldCount,
  grouping: Grouping,
  shared: ProofOnly<FieldSet>,
) {
  proved require @sample == columns.sample and undecided <= columns.fields.size
  proved require is_ascending(sets) and every set in sets { adds_below(set, shared, undecided) }
  proved require grouping.is_by(shared, columns.sample)
  claim @sample == old @sample
  decreases undecided

  if sets.is_empty() { return }
  if undecided == 0 {
    proof field_set.same_members(sets[0], shared)
    proof groups_add_up(grouping, shared, columns.sample)
    @concentrations[sets[0]] = concentration_of(grouping.sizes)
    return
  }

  field = undecided - 1
  proof top_field_comes_last(sets, shared, field)
  split = sets.partition_point(set => not set.has(field))
  @measure_sets(columns, sets[..split], field, grouping, shared)
  if split < sets.size {
    finer = grouping.split_by(columns, field)
    @measure_sets(columns, sets[split..], field, finer, proof_only(shared.plus(field)))
  }
}

fn concentration_of(sizes: [Int]) -> Score {
  claim result == sizes.sum(size => size * log(size))

  var total: Score = 0
  for at, size in sizes {
    invariant total == sizes[..at].sum(done => done * log(done))

    total += score.ln(size) * size
  }

  total
}

// The group of each row, and the number of records in each group.
type Grouping { group_of: List<u32>, sizes: List<Int> }

// Going through the rows a category at a time needs no table of groups by categories, so a field
// with a million categories costs no more memory than one with two.
fn Grouping.split_by(self, columns: Columns, field: Field) -> Grouping {
  proved require field < columns.fields.size and @group_of.size == columns.weights.size
  claim result.splits(self, field, columns.sample)

  var group_of = List.filled(@group_of.size, u32(0))

  // The new groups count from 1. For each old group, this has the last one that was split off it.
  var latest = List.filled(@sizes.size, u32(0))
  var sizes = List<Int>()
  spec sample = columns.sample

  // Each row's new group, or -1 until it has one.
  spec var placed = range_list(0, @group_of.size).map(_ => -1)
  for code, rows in columns.fields[field] {
    invariant is_tallied(placed, group_of, sizes, sample.weights)

    // The rows of the earlier categories are placed.
    invariant every row, group in placed { (group >= 0) == (sample.value(row, field) < code) }

    earlier = sizes.size
    for at, row in rows {
      invariant is_split(placed, @group_of, field, sample)
      invariant every other, group in placed {
        if sample.value(other, field) == code {
          if at == rows.size or other < rows[at] {
            group >= earlier
              and @group_of[other] < latest.size
              and latest[@group_of[other]] == group + 1
          } else {
            group == -1
          }
        } else if sample.value(other, field) < code {
          0 <= group < earlier
        } else {
          group == -1
        }
      }

      invariant every j in 0..latest.size {
        every i in 0..j { latest[i] <= earlier or latest[i] != latest[j] }
      }

      spec before = Grouping { group_of, sizes }
      edit group = latest[@group_of[row]]
      if group <= earlier {
        sizes.push(0)
        group = u32(sizes.size)
      }

      group_of[row] = group - 1
      sizes[group - 1] += columns.weights[row]
      proof row_is_tallied(placed, before, Grouping { group_of, sizes }, row, sample.weights)
      spec placed = placed.with_item_at(row, group_of[row])
    }
  }

  Grouping { group_of, sizes }
}
