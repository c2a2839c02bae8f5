// A field's count table: how it's made from the records, and how it answers questions.

part proofs/counting

import ./records { Records }

// How often each category of a field was seen with each combination of its parents' categories.
// Combinations that were never seen have no cell. The cells are sorted by `given`, then `value`.
// Only this module can build or change a table, so its counts are always those of some records.
pub type CountTable {
  pub readonly field: Text,
  pub readonly parents: List<Text>,
  pub readonly cells: List<Cell>,
}
  claim @is_well_formed()

// `given` has one category for each of the table's parents, in their order.
pub data Cell { given: List<Text>, value: Text, count: Int }

// Counts a field's categories by those of its parents. Both are given by their positions.
internal fn CountTable.of(records: Records, field: Int, parents: [Int]) -> CountTable {
  claim result.cells.sum(cell => cell.count) == records.size
  claim 0 <= field < records.fields.size and result.field == records.fields[field]
  claim result.parents.size == parents.size
  claim every at, parent in parents {
    0 <= parent < records.fields.size and result.parents[at] == records.fields[parent]
  }

  counts = family_counts(records, field, parents)
  var cells = counts.entry_list().map(entry => Cell {
    given: List.filled_by(parents.size, at => category_of(records, parents[at], entry.key.0[at])),
    value: category_of(records, field, entry.key.1),
    count: entry.value,
  })

  proof cells_differ(records, field, parents, counts, cells)
  sort_cells(edit cells)
  CountTable {
    field: records.fields[field],
    parents: parents.map(parent => records.fields[parent]),
    cells,
  }
}

fn sort_cells(edit cells: List<Cell>) {
  claim is_permutation(cells, old cells)
  claim if (old cells).all_distinct(cell => (cell.given, cell.value)) { is_rising(cells) }

  cells.sort_by(cell => (cell.given[..], cell.value[..]))
  prove every j in 0..cells.size {
    every i in 0..j {
      (cells[i].given[..], cells[i].value[..]) <= (cells[j].given[..], cells[j].value[..])
    }
  }
}

// Counts the records by the codes of the parents and the code of the field.
fn family_counts(records: Records, field: Int, parents: [Int]) -> Map<(List<u32>, u32), Int> {
  claim result.values().sum() == records.size
  claim every key, count in result { count > 0 and key.0.size == parents.size }

  var counts = Map<(List<u32>, u32), Int>()
  for at in 0..records.counts.size {
    invariant counts.values().sum() == records.counts.values()[..at].sum()

    codes = records.counts.key_at(at)
    key = (parents.map(parent => codes[parent]), codes[field])
    counts.get_or_insert(key, 0) += records.counts.value_at(at)
  }

  counts
}

fn category_of(records: Records, field: Int, code: u32) -> Text {
  records.categories[field].key_at(code)
}

pub type CountError = not_a_parent(NotAParent) | repeated_parent(Text)

// `name` was given to the table of `field`, which has only these parents.
pub data NotAParent { name: Text, field: Text, parents: List<Text> }

pub CountError is Shown {
  fn text(self) -> Text {
    match self {
      :not_a_parent(NotAParent { name, field, parents }) => {
        listed = if parents.is_empty() { "no parents" } else { "only {parents.join(", ")}" }
        "{name} isn't a parent of {field}, which has {listed}"
      }
      :repeated_parent(name) => "{name} is given more than once"
    }
  }
}

// Returns the number of records that have this value and all that's given. `given` pairs a parent's
// name with a category, as in `[("lawn", "wet")]`, in any order. A parent that's left out may have
// any category. It fails at the first name that isn't a parent, or else at one that's repeated.
pub fn CountTable.count(self, value: Str, given: [(Text, Text)] = []) -> Int fails CountError {
  claim succeeds == @can_answer(given)
  claim if succeeds {
    result == @cells.sum(cell => if @is_asked_for(cell, value, given) { cell.count } else { 0 })
  }

  wanted = @wanted_categories(given)
  prove every cell in @cells {
    cell.matches(value, wanted) == @is_asked_for(cell, value, given)
  }

  if wanted.all(category => category is not none) {
    categories = wanted.filter_map(category => category)
    prove every cell in @cells {
      if cell.given.size == @parents.size {
        (cell.given == categories and cell.value == value) == cell.matches(value, wanted)
      }
    }

    @count_in_cell(value, categories)
  } else {
    @count_across_cells(value, wanted)
  }
}

// Returns the category that's given for each parent, in the parents' order.
fn CountTable.wanted_categories(self, given: [(Text, Text)]) -> List<Text?> fails CountError {
  claim succeeds == @can_answer(given)
  claim if succeeds {
    result.size == @parents.size and every at, parent in @parents {
      (every pair in given {
        if pair.0 == parent { result[at] == pair.1 }
      }) and (result[at] is none or any pair in given { pair.0 == parent })
    }
  }

  if given.first_where(((name, _)) => not @parents.has(name)) is some((name, _)) {
    fail :not_a_parent(NotAParent { name, field: @field, parents: @parents })
  }

  for at, (name, _) in given {
    if given[..at].any(((earlier, _)) => earlier == name) { fail :repeated_parent(name) }
  }

  @parents.map(parent => given.first_where(((name, _)) => name == parent)?.1)
}

fn CountTable.count_in_cell(self, value: Str, given: [Text]) -> Int {
  claim result == @cells.sum(cell => count_if(cell, value, given))

  at = @cells.partition_point(cell => (cell.given[..], cell.value[..]) < (given, value))
  prove every other, cell in @cells { other == at or count_if(cell, value, given) == 0 }

  if @cells.get(at) is some(cell) and cell.given == given and cell.value == value {
    cell.count
  } else {
    0
  }
}

fn CountTable.count_across_cells(self, value: Str, wanted: [Text?]) -> Int {
  claim result == @cells.sum(cell => if cell.matches(value, wanted) { cell.count } else { 0 })

  var total = 0
  for at, cell in @cells {
    // The total can't overflow, since it's part of the whole table's.
    invariant 0 <= total <= @cells[..at].sum(other => other.count)

    if cell.matches(value, wanted) { total += cell.count }
  }

  total
}

fn Cell.matches(self, value: Str, wanted: [Text?]) -> Bool {
  claim result
    == (@value == value
      and every at, category in wanted { category is none or @given.get(at) == category })

  if @value != value { return false }
  for at, category in wanted {
    if category is not none and @given.get(at) != category { return false }
  }

  true
}

pub fn CountTable.total(self) -> Int { @cells.sum(cell => cell.count) }
