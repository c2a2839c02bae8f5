// Measures how well a set of parents predicts a field.
//
// Group the records by their values in a set of fields, and call the sum of n ln n over the groups'
// sizes the set's *concentration*. A field's log-likelihood is the concentration of its parents and
// itself, less that of its parents alone. So each set is measured once, for all that need it.

import ./field_set { Field, FieldCount, FieldSet }
import ./records { Columns }
import ./score { Score }

pub data Family { child: Field, parents: FieldSet }

pub type Likelihoods { concentrations: Map<FieldSet, Score> }

pub fn Likelihoods.measure(columns: Columns, families: [Family]) -> Likelihoods {
  var needed = Set<FieldSet>()
  for family in families {
    needed.add(family.parents)
    needed.add(family.parents.plus(family.child))
  }

  var likelihoods = Likelihoods { concentrations: Map() }
  whole = Grouping {
    group_of: List.filled(columns.weights.size, 0),
    sizes: [columns.weights.sum()],
  }

  sets = needed.keys().sorted_by(set => set.bits)
  likelihoods.measure_sets(columns, sets, columns.fields.size, whole)
  likelihoods
}

// Returns the log-likelihood of a family that was measured.
pub fn Likelihoods.of_family(self, family: Family) -> Score {
  @concentration(family.parents.plus(family.child)) - @concentration(family.parents)
}

fn Likelihoods.concentration(self, set: FieldSet) -> Score {
  @concentrations.get(set) else panic("the family was measured")
}

// The sets are sorted, and differ only in the fields below `undecided`. The records are already
// grouped by the higher fields that the sets share, so each set costs about one pass over the rows.
fn Likelihoods.measure_sets(
  edit self,
  columns: Columns,
  sets: [FieldSet],
  undecided: FieldCount,
  grouping: Grouping,
) {
  decreases undecided

  if sets.is_empty() { return }
  if undecided == 0 {
    @concentrations[sets[0]] = grouping.sizes.sum(size => score.ln(size) * size)
    return
  }

  field = undecided - 1
  split = sets.partition_point(set => not set.has(field))
  @measure_sets(columns, sets[..split], field, grouping)
  if split < sets.size {
    finer = grouping.split_by(columns.fields[field], columns.weights)
    @measure_sets(columns, sets[split..], field, finer)
  }
}

// The group of each row, and the number of records in each group.
type Grouping { group_of: List<u32>, sizes: List<Int> }

// Going through the rows a category at a time needs no table of groups by categories, so a field
// with a million categories costs no more memory than one with two.
fn Grouping.split_by(self, categories: [List<u32>], weights: [Int]) -> Grouping {
  var group_of = List.filled(@group_of.size, u32(0))

  // The new groups count from 1. For each old group, this has the last one that was split off it.
  var latest = List.filled(@sizes.size, u32(0))
  var sizes = List<Int>()
  for rows in categories {
    earlier = sizes.size
    for row in rows {
      edit group = latest[@group_of[row]]
      if group <= earlier {
        sizes.push(0)
        group = u32(sizes.size)
      }

      group_of[row] = group - 1
      sizes[group - 1] += weights[row]
    }
  }

  Grouping { group_of, sizes }
}
