// Shows that the columns list each row once, under its own category.

part of columns

// Each of the first `count` rows is listed once, under its own category.
internal spec fn lists_rows(
  categories: [List<u32>],
  sample: Sample,
  field: Int,
  count: Int,
) -> Bool {
  (every code, rows in categories {
    (every row in rows { row < count and sample.value(row, field) == code })
      and every j in 0..rows.size {
        every i in 0..j { rows[i] < rows[j] }
      }
  })
    and every row in 0..count {
      code = sample.value(row, field)
      0 <= code < categories.size and any listed in categories[code] { listed == row }
    }
}

proof fn row_is_listed(
  before: [List<u32>],
  after: [List<u32>],
  sample: Sample,
  field: Int,
  row: u32,
) {
  spec code = sample.value(row, field)

  require lists_rows(before, sample, field, row), 0 <= code < before.size, after.size == before.size
  require after[code] == before[code] + [row]
  require every other, rows in after { other == code or rows == before[other] }

  claim lists_rows(after, sample, field, row + 1)
}
