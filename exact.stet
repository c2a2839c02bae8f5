// What a score is. The claims are stated in these terms, which are never run.

import ./field_set { FieldSet }
import ./score { Score }

// The distinct records, with a number for each category. A row's weight is how often it was added.
pub spec data Sample { rows: List<List<u32>>, weights: List<Int>, category_counts: List<Int> }

pub spec fn Sample.is_valid(self) -> Bool {
  (every weight in @weights { weight > 0 }) and every row in 0..@weights.size {
    every field, count in @category_counts { 0 <= @value(row, field) < count }
  }
}

// The price is the penalty for each free parameter.
pub spec data Scoring { sample: Sample, price: Int }

pub spec fn Scoring.of_field(self, child: Int, parents: FieldSet) -> Int {
  opaque

  @sample.fit(child, parents) - penalty(@price, @sample.category_counts, child, parents)
}

// A field has (categories - 1) free parameters for each combination of its parents' categories.
pub spec fn penalty(price: Int, category_counts: [Int], child: Int, parents: FieldSet) -> Int {
  opaque

  price * ((category_counts.get(child) else 1) - 1) * combinations(category_counts, parents)
}

pub spec fn combinations(category_counts: [Int], set: FieldSet) -> Int {
  count = category_counts.last() else return 1
  field = category_counts.size - 1
  earlier = combinations(category_counts[..field], set)
  if field < field_set.capacity and set.has(field) { earlier * count } else { earlier }
}

// The log-likelihood of a field's values, when each is predicted from its parents' values.
pub spec fn Sample.fit(self, child: Int, parents: FieldSet) -> Int {
  if 0 <= child < field_set.capacity {
    @concentration(parents.plus(child)) - @concentration(parents)
  } else {
    0
  }
}

// For each record, this adds the logarithm of the number that agree with it on these fields.
pub spec fn Sample.concentration(self, set: FieldSet) -> Int {
  opaque

  range_list(0, @weights.size).sum(row => @weights[row] * log(@count_alike(row, set)))
}

pub spec fn Sample.count_alike(self, row: Int, set: FieldSet) -> Int {
  range_list(0, @weights.size)
    .sum(other => if @agree(row, other, set) { @weights[other] } else { 0 })
}

pub spec fn Sample.agree(self, row: Int, other: Int, set: FieldSet) -> Bool {
  every field in 0..field_set.capacity {
    if set.has(field) { @value(row, field) == @value(other, field) }
  }
}

pub spec fn Sample.value(self, row: Int, field: Int) -> Int {
  if 0 <= row < @rows.size and 0 <= field < @rows[row].size { @rows[row][field] } else { 0 }
}

// The package's own logarithm, in fixed point. That it's close to the real one is only tested.
pub spec fn log(n: Int) -> Int {
  opaque

  if 1 <= n <= Int.max_value() { returned_ln(n) else 0 } else { 0 }
}

// The prover can't see into a float's logarithm, so the claims that need this have it as a
// condition.
pub spec fn logs_rise_to(limit: Int) -> Bool {
  every n in 1..limit { log(n) <= log(n + 1) }
}

// To a proof, this is none if the call panics.
fn returned_ln(n: Int) -> Score? {
  if n >= 1 { score.ln(n) } else { none }
}
