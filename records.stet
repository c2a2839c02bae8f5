// A table of categorical records, and the count tables that are made from it.

part proofs/counting

import ./exact { Sample }

// Equal records are stored once, with a count, since a search reads them many times over.
pub type Records {
  pub readonly fields: List<Text>,
  pub readonly size: Size,
  // For each field, its categories in the order that they were met. A code is a position here.
  categories: List<Map<Text, ()>>,
  counts: Map<List<u32>, Int>,
}
  claim @size == @counts.values().sum()
  claim every _, count in @counts { count > 0 }
  claim @categories.size == @fields.size
  claim every codes, _ in @counts {
    codes.size == @categories.size and every field, code in codes { code < @categories[field].size }
  }
  claim every j in 0..@fields.size {
    every i in 0..j { @fields[i] != @fields[j] }
  }

pub type RecordsError = repeated_field(Text) | wrong_size(WrongSize)

// The record's number counts from 1.
pub data WrongSize { record: Size, values: Size, fields: Size }

pub RecordsError is Shown {
  fn text(self) -> Text {
    match self {
      :repeated_field(name) => "two fields are named {name}"
      :wrong_size(WrongSize { record, values, fields }) =>
        "record {record} has {values.with_noun("value")} for {fields.with_noun("field")}"
    }
  }
}

// How often each category of a field was seen with each combination of its parents' categories.
// Combinations that were never seen have no cell. The cells are sorted by `given`, then `value`.
// Only this module can build or change a table, so its counts are always those of some records.
pub type CountTable {
  pub readonly field: Text,
  pub readonly parents: List<Text>,
  pub readonly cells: List<Cell>,
}
  claim @is_well_formed()

// `given` has one category for each of the table's parents, in their order.
pub data Cell { given: List<Text>, value: Text, count: Int }

pub type CountError = not_a_parent(NotAParent) | repeated_parent(Text)

// `name` was given to the table of `field`, which has only these parents.
pub data NotAParent { name: Text, field: Text, parents: List<Text> }

pub CountError is Shown {
  fn text(self) -> Text {
    match self {
      :not_a_parent(NotAParent { name, field, parents }) => {
        listed = if parents.is_empty() { "no parents" } else { "only {parents.join(", ")}" }
        "{name} isn't a parent of {field}, which has {listed}"
      }
      :repeated_parent(name) => "{name} is given more than once"
    }
  }
}

// Returns the number of records that have this value and all that's given. `given` pairs a parent's
// name with a category, as in `[("lawn", "wet")]`, in any order. A parent that's left out may have
// any category. It fails at the first name that isn't a parent, or else at one that's repeated.
pub fn CountTable.count(self, value: Str, given: [(Text, Text)] = []) -> Int fails CountError {
  claim succeeds == @can_answer(given)
  claim if succeeds {
    result == @cells.sum(cell => if @is_asked_for(cell, value, given) { cell.count } else { 0 })
  }

  wanted = @wanted_categories(given)
  prove every cell in @cells {
    cell.matches(value, wanted) == @is_asked_for(cell, value, given)
  }

  if wanted.all(category => category is not none) {
    categories = wanted.filter_map(category => category)
    prove categories.size == wanted.size
      and every at, category in categories { wanted[at] == category }
    prove every cell in @cells {
      if cell.given.size == @parents.size {
        (cell.given == categories and cell.value == value) == cell.matches(value, wanted)
      }
    }

    @count_in_cell(value, categories)
  } else {
    @count_across_cells(value, wanted)
  }
}

// Returns the category that's given for each parent, in the parents' order.
fn CountTable.wanted_categories(self, given: [(Text, Text)]) -> List<Text?> fails CountError {
  claim succeeds == @can_answer(given)
  claim if succeeds {
    result.size == @parents.size and every at, parent in @parents {
      (every pair in given {
        if pair.0 == parent { result[at] == pair.1 }
      }) and (result[at] is none or any pair in given { pair.0 == parent })
    }
  }

  if given.first_where(((name, _)) => not @parents.has(name)) is some((name, _)) {
    fail :not_a_parent(NotAParent { name, field: @field, parents: @parents })
  }

  for at, (name, _) in given {
    if given[..at].any(((earlier, _)) => earlier == name) { fail :repeated_parent(name) }
  }

  @parents.map(parent => given.first_where(((name, _)) => name == parent)?.1)
}

fn CountTable.count_in_cell(self, value: Str, given: [Text]) -> Int {
  claim result == @cells.sum(cell => count_if(cell, value, given))

  at = @cells.partition_point(cell => (cell.given[..], cell.value[..]) < (given, value))
  prove every other, cell in @cells { other == at or count_if(cell, value, given) == 0 }

  if @cells.get(at) is some(cell) and cell.given == given and cell.value == value {
    cell.count
  } else {
    0
  }
}

fn CountTable.count_across_cells(self, value: Str, wanted: [Text?]) -> Int {
  claim result == @cells.sum(cell => if cell.matches(value, wanted) { cell.count } else { 0 })

  var total = 0
  for at, cell in @cells {
    invariant total
      == @cells[..at].sum(other => if other.matches(value, wanted) { other.count } else { 0 })
    invariant 0 <= total <= @cells[..at].sum(other => other.count)

    prove total + cell.count <= Int.max_value() by {
      sum_join(@cells[..at + 1], @cells[at + 1..], other => other.count)
    }

    if cell.matches(value, wanted) { total += cell.count }
  }

  total
}

fn Cell.matches(self, value: Str, wanted: [Text?]) -> Bool {
  claim result
    == (@value == value
      and every at, category in wanted { category is none or @given.get(at) == category })

  if @value != value { return false }
  for at, category in wanted {
    if category is not none and @given.get(at) != category { return false }
  }

  true
}

pub fn CountTable.total(self) -> Int { @cells.sum(cell => cell.count) }

// Returns a table with these fields and no records yet.
pub fn Records.new(fields: [Text]) -> Records fails RecordsError {
  claim if succeeds { result.fields == fields and result.size == 0 }
  claim if succeeds {
    every known in result.categories { known.size == 0 }
  }

  for at, field in fields {
    if fields[..at].has(field) { fail :repeated_field(field) }
  }

  Records { fields, size: 0, categories: fields.map(_ => Map<Text, ()>()), counts: Map() }
}

pub fn Records.of(fields: [Text], rows: [List<Text>]) -> Records fails RecordsError {
  claim if succeeds { result.fields == fields and result.size == rows.size }

  var records = Records.new(fields)
  for row in rows { records.add(row) }
  records
}

// Adds a record, which has one value for each field. Every distinct text is a category, even "".
pub fn Records.add(edit self, record: [Text]) fails RecordsError {
  claim fails == (record.size != @fields.size)
  claim if succeeds { @size == old @size + 1 } else { identical(self, old self) }
  claim @fields == old @fields
  claim if succeeds { @has_added(record, old self) }

  if record.size != @fields.size {
    fail :wrong_size(WrongSize { record: @size + 1, values: record.size, fields: @fields.size })
  }

  var codes = List<u32>()
  for field, value in record {
    invariant codes.size == field and @categories.size == @fields.size
    invariant every at, code in codes { code < @categories[at].size }
    invariant every at, known in @categories {
      if at < field {
        has_met(known, record[at], (old @categories)[at]) and known.key_at(codes[at]) == record[at]
      } else {
        identical(known, (old @categories)[at])
      }
    }

    invariant every at, known in @categories { known.size >= (old @categories)[at].size }

    codes.push(u32(@categories[field].position_or_insert(value, ())))
  }

  @counts.increment(codes)
  @size += 1
}

// The row that spells this record counts one more, and the other rows and their codes are as
// before.
spec fn Records.has_added(self, record: [Text], before: Records) -> Bool {
  record.size == @categories.size
    and record.size == before.categories.size
    and (every field, known in @categories {
      has_met(known, record[field], before.categories[field])
    })
    and any codes, _ in @counts {
      (every field, code in codes { @categories[field].key_at(code) == record[field] })
        and @counts.get(codes) == (before.counts.get(codes) else 0) + 1
        and every other: List<u32> {
          other == codes or @counts.get(other) == before.counts.get(other)
        }
    }
}

// The categories are the earlier ones, and then this value if it's new.
spec fn has_met(known: Map<Text, ()>, value: Text, earlier: Map<Text, ()>) -> Bool {
  known.size == earlier.size + Int(not earlier.has(value))
    and known.has(value)
    and every code in 0..earlier.size { known.key_at(code) == earlier.key_at(code) }
}

internal fn Records.count_table(self, field: Int, parents: [Int]) -> CountTable {
  claim result.cells.sum(cell => cell.count) == @size
  claim 0 <= field < @fields.size and result.field == @fields[field]
  claim result.parents.size == parents.size
  claim every at, parent in parents {
    0 <= parent < @fields.size and result.parents[at] == @fields[parent]
  }

  counts = @family_counts(field, parents)
  var cells = counts.entry_list().map(entry => Cell {
    given: List.filled_by(parents.size, at => @category(parents[at], entry.key.0[at])),
    value: @category(field, entry.key.1),
    count: entry.value,
  })

  proof cells_differ(self, field, parents, counts, cells)
  sort_cells(edit cells)
  CountTable { field: @fields[field], parents: parents.map(parent => @fields[parent]), cells }
}

fn sort_cells(edit cells: List<Cell>) {
  claim is_permutation(cells, old cells)
  claim if (old cells).all_distinct(cell => (cell.given, cell.value)) { is_rising(cells) }

  cells.sort_by(cell => (cell.given[..], cell.value[..]))
  prove every j in 0..cells.size {
    every i in 0..j {
      (cells[i].given[..], cells[i].value[..]) <= (cells[j].given[..], cells[j].value[..])
    }
  }
}

// Counts the records by the codes of the parents and the code of the field.
fn Records.family_counts(self, field: Int, parents: [Int]) -> Map<(List<u32>, u32), Int> {
  claim result.values().sum() == @size
  claim every key, count in result { count > 0 and key.0.size == parents.size }

  var counts = Map<(List<u32>, u32), Int>()
  for at in 0..@counts.size {
    invariant counts.values().sum() == @counts.values()[..at].sum()

    codes = @counts.key_at(at)
    key = (parents.map(parent => codes[parent]), codes[field])
    counts.get_or_insert(key, 0) += @counts.value_at(at)
  }

  counts
}

fn Records.category(self, field: Int, code: u32) -> Text { @categories[field].key_at(code) }

// The records by column. A row stands for all the records that are equal to it, and its weight is
// their number. For each field and each of its categories, `fields` lists the rows that have it.
internal type Columns {
  pub readonly weights: List<Int>,
  pub readonly fields: List<List<List<u32>>>,
  pub readonly sample: ProofOnly<Sample>,
}
  claim @weights == @sample.weights and @sample.is_valid()
  claim @fields.size == @sample.category_counts.size
  claim every field, categories in @fields {
    categories.size == @sample.category_counts[field]
      and lists_rows(categories, @sample, field, @weights.size)
  }

// Each of the first `count` rows is listed once, under its own category.
internal spec fn lists_rows(
  categories: [List<u32>],
  sample: Sample,
  field: Int,
  count: Int,
) -> Bool {
  (every code, rows in categories {
    (every row in rows { row < count and sample.value(row, field) == code })
      and every j in 0..rows.size {
        every i in 0..j { rows[i] < rows[j] }
      }
  })
    and every row in 0..count {
      code = sample.value(row, field)
      0 <= code < categories.size and any listed in categories[code] { listed == row }
    }
}

// The records as the claims about scores see them.
internal spec fn Records.sample(self) -> Sample {
  Sample {
    rows: @counts.entry_list().map(entry => entry.key),
    weights: @counts.entry_list().map(entry => entry.value),
    category_counts: @categories.map(categories => categories.size),
  }
}

internal fn Records.columns(self) -> Columns {
  claim result.sample == @sample() and result.weights.sum() == @size
  claim result.fields.size == @fields.size

  spec sample = @sample()
  var fields = @categories.map(categories => List.filled(categories.size, List<u32>()))
  for row in 0..@counts.size {
    invariant every field, categories in fields {
      categories.size == @categories[field].size and lists_rows(categories, sample, field, row)
    }

    for field, code in @counts.key_at(row) {
      invariant every other, categories in fields {
        categories.size == @categories[other].size
          and lists_rows(categories, sample, other, if other < field { row + 1 } else { row })
      }

      spec before = fields[field]
      fields[field][code].push(u32(row))
      proof row_is_listed(before, fields[field], sample, field, u32(row))
    }
  }

  Columns { weights: @counts.values(), fields, sample: proof_only(sample) }
}

proof fn row_is_listed(
  before: [List<u32>],
  after: [List<u32>],
  sample: Sample,
  field: Int,
  row: u32,
) {
  spec code = sample.value(row, field)

  require lists_rows(before, sample, field, row), 0 <= code < before.size, after.size == before.size
  require after[code] == before[code] + [row]
  require every other, rows in after { other == code or rows == before[other] }

  claim lists_rows(after, sample, field, row + 1)
}
