// Stores a table of categorical records.

import ./exact { Sample }

// Equal records are stored once, with a count, since a search reads them many times over.
pub type Records {
  pub readonly fields: List<Text>,
  pub readonly size: Size,
  // For each field, its categories in the order that they were met. A code is a position here.
  internal readonly categories: List<Map<Text, ()>>,
  // Each distinct record, as the codes of its values, and the number of times that it was added.
  internal readonly counts: Map<List<u32>, Int>,
}
  claim @size == @counts.values().sum()
  claim every _, count in @counts { count > 0 }
  claim @categories.size == @fields.size
  claim every codes, _ in @counts {
    codes.size == @categories.size and every field, code in codes { code < @categories[field].size }
  }
  claim every j in 0..@fields.size {
    every i in 0..j { @fields[i] != @fields[j] }
  }

pub type RecordsError = repeated_field(Text) | wrong_size(WrongSize)

// The record's number counts from 1.
pub data WrongSize { record: Size, values: Size, fields: Size }

pub RecordsError is Shown {
  fn text(self) -> Text {
    match self {
      :repeated_field(name) => "two fields are named {name}"
      :wrong_size(WrongSize { record, values, fields }) =>
        "record {record} has {values.with_noun("value")} for {fields.with_noun("field")}"
    }
  }
}

// Returns a table with these fields and no records yet.
pub fn Records.new(fields: [Text]) -> Records fails RecordsError {
  claim if succeeds { result.fields == fields and result.size == 0 }
  claim if succeeds {
    every known in result.categories { known.size == 0 }
  }

  for at, field in fields {
    if fields[..at].has(field) { fail :repeated_field(field) }
  }

  Records { fields, size: 0, categories: fields.map(_ => Map<Text, ()>()), counts: Map() }
}

pub fn Records.of(fields: [Text], rows: [List<Text>]) -> Records fails RecordsError {
  claim if succeeds { result.fields == fields and result.size == rows.size }

  var records = Records.new(fields)
  for row in rows { records.add(row) }
  records
}

// Adds a record, which has one value for each field. Every distinct text is a category, even "".
pub fn Records.add(edit self, record: [Text]) fails RecordsError {
  claim fails == (record.size != @fields.size)
  claim if succeeds { @size == old @size + 1 } else { identical(self, old self) }
  claim @fields == old @fields
  claim if succeeds { @has_added(record, old self) }

  if record.size != @fields.size {
    fail :wrong_size(WrongSize { record: @size + 1, values: record.size, fields: @fields.size })
  }

  var codes = List<u32>()
  for field, value in record {
    invariant codes.size == field and @categories.size == @fields.size
    invariant every at, code in codes { code < @categories[at].size }
    invariant every at, known in @categories {
      if at < field {
        has_met(known, record[at], (old @categories)[at]) and known.key_at(codes[at]) == record[at]
      } else {
        identical(known, (old @categories)[at])
      }
    }

    invariant every at, known in @categories { known.size >= (old @categories)[at].size }

    codes.push(u32(@categories[field].position_or_insert(value, ())))
  }

  @counts.increment(codes)
  @size += 1
}

// The row that spells this record counts one more, and the other rows and their codes are as
// before.
spec fn Records.has_added(self, record: [Text], before: Records) -> Bool {
  record.size == @categories.size
    and record.size == before.categories.size
    and (every field, known in @categories {
      has_met(known, record[field], before.categories[field])
    })
    and any codes, _ in @counts {
      (every field, code in codes { @categories[field].key_at(code) == record[field] })
        and @counts.get(codes) == (before.counts.get(codes) else 0) + 1
        and every other: List<u32> {
          other == codes or @counts.get(other) == before.counts.get(other)
        }
    }
}

// The categories are the earlier ones, and then this value if it's new.
spec fn has_met(known: Map<Text, ()>, value: Text, earlier: Map<Text, ()>) -> Bool {
  known.size == earlier.size + Int(not earlier.has(value))
    and known.has(value)
    and every code in 0..earlier.size { known.key_at(code) == earlier.key_at(code) }
}

// The records as the claims about scores see them.
internal spec fn Records.sample(self) -> Sample {
  Sample {
    rows: @counts.entry_list().map(entry => entry.key),
    weights: @counts.entry_list().map(entry => entry.value),
    category_counts: @categories.map(categories => categories.size),
  }
}
