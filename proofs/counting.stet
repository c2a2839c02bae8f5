// What a question to a count table means, and why the cells answer it.

part of count_table

// Each name is a parent's, and none is repeated.
pub spec fn CountTable.can_answer(self, given: [(Text, Text)]) -> Bool {
  every j in 0..given.size {
    @parents.has(given[j].0) and every i in 0..j { given[i].0 != given[j].0 }
  }
}

// The cell has this value, and has each given category under the parent that it's given for.
pub spec fn CountTable.is_asked_for(self, cell: Cell, value: Str, given: [(Text, Text)]) -> Bool {
  cell.value == value and every pair in given {
    every at, parent in @parents {
      if parent == pair.0 { cell.given.get(at) == pair.1 }
    }
  }
}

// Each cell has a category for each parent, and the cells are sorted, with no two alike. Their
// counts are positive, and their total fits an Int.
pub spec fn CountTable.is_well_formed(self) -> Bool {
  (every cell in @cells { cell.given.size == @parents.size and cell.count > 0 })
    and @cells.sum(cell => cell.count) <= Int.max_value()
    and is_rising(@cells)
}

spec fn is_rising(cells: [Cell]) -> Bool {
  every j in 0..cells.size {
    every i in 0..j {
      (cells[i].given[..], cells[i].value[..]) < (cells[j].given[..], cells[j].value[..])
    }
  }
}

spec fn count_if(cell: Cell, value: Str, given: [Text]) -> Int {
  if cell.given == given and cell.value == value { cell.count } else { 0 }
}

// The cell's texts are the categories that have these codes.
spec fn spells(
  records: Records,
  field: Int,
  parents: [Int],
  key: (List<u32>, u32),
  cell: Cell,
) -> Bool {
  has_category(records, field, key.1, cell.value)
    and key.0.size == parents.size
    and cell.given.size == parents.size
    and every at, parent in parents { has_category(records, parent, key.0[at], cell.given[at]) }
}

spec fn has_category(records: Records, field: Int, code: u32, category: Text) -> Bool {
  0 <= field < records.categories.size
    and code < records.categories[field].size
    and records.categories[field].key_at(code) == category
}

// Different codes stand for different texts.
proof fn cells_differ(
  records: Records,
  field: Int,
  parents: [Int],
  counts: Map<(List<u32>, u32), Int>,
  cells: [Cell],
) {
  require cells.size == counts.size
  require every at, cell in cells { spells(records, field, parents, counts.key_at(at), cell) }
  claim cells.all_distinct(cell => (cell.given, cell.value))

  prove every j in 0..cells.size {
    every i in 0..j {
      cells[i].given != cells[j].given or cells[i].value != cells[j].value
    }
  } by {
    prove every at in 0..parents.size {
      if cells[i].given[at] == cells[j].given[at] {
        counts.key_at(i).0[at] == counts.key_at(j).0[at]
      }
    } by {
      codes_differ(records.categories[parents[at]], counts.key_at(i).0[at], counts.key_at(j).0[at])
    }

    codes_differ(records.categories[field], counts.key_at(i).1, counts.key_at(j).1)
  }
}

proof fn codes_differ(known: Map<Text, ()>, a: u32, b: u32) {
  require a < known.size, b < known.size
  claim if known.key_at(a) == known.key_at(b) { a == b }
}
