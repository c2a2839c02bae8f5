// Rearranges the records by column, which is how likelihood.stet reads them.

part proofs/listing

import ./exact { Sample }
import ./records { Records }

// A row stands for all the records that are equal to it, and its weight is their number. For each
// field and each of its categories, `fields` lists the rows that have it.
internal type Columns {
  pub readonly weights: List<Int>,
  pub readonly fields: List<List<List<u32>>>,
  pub readonly sample: ProofOnly<Sample>,
}
  claim @weights == @sample.weights and @sample.is_valid()
  claim @fields.size == @sample.category_counts.size
  claim every field, categories in @fields {
    categories.size == @sample.category_counts[field]
      and lists_rows(categories, @sample, field, @weights.size)
  }

internal fn Columns.of(records: Records) -> Columns {
  claim result.sample == records.sample() and result.weights.sum() == records.size
  claim result.fields.size == records.fields.size

  spec sample = records.sample()
  var fields = records.categories.map(categories => List.filled(categories.size, List<u32>()))
  for row in 0..records.counts.size {
    invariant every field, categories in fields {
      categories.size == records.categories[field].size
        and lists_rows(categories, sample, field, row)
    }

    for field, code in records.counts.key_at(row) {
      invariant every other, categories in fields {
        categories.size == records.categories[other].size
          and lists_rows(categories, sample, other, if other < field { row + 1 } else { row })
      }

      spec before = fields[field]
      fields[field][code].push(u32(row))
      proof row_is_listed(before, fields[field], sample, field, u32(row))
    }
  }

  Columns { weights: records.counts.values(), fields, sample: proof_only(sample) }
}
