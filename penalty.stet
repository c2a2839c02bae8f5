// What a network pays for its complexity.

import ./columns { Columns }
import ./exact { log }
import ./field_set { Field }
import ./likelihood { Family }
import ./score { Score }

// The price of each free parameter, in units of log-likelihood. For BIC that's half the natural
// logarithm of the number of records, and for AIC it's 1.
pub type Penalty = bic | aic | per_parameter(F64)

pub type Price = Score where it >= 0

// Returns none for a price that's negative, not a number, or 2^63 or more.
internal fn Penalty.price(self, record_count: Int) -> Price? {
  require record_count >= 1
  claim if result is some(price) { price == @exact_price(record_count) }

  match self {
    :bic => score.ln(record_count) / 2
    :aic => score.one
    :per_parameter(price) => if price >= 0.0 { score.from_float(price) } else { none }
  }
}

// Returns the family's number of free parameters. This is a float, since required parents can push
// it past any integer. So it's only for what's reported, and the search uses Tariff's exact prices.
internal fn parameter_count(columns: Columns, family: Family) -> F64 {
  var count = F64(columns.fields[family.child].size - 1)
  for parent in family.parents.members() { count *= F64(columns.fields[parent].size) }
  count
}

// Returns how many more it would have with this parent too.
internal fn parameters_added(columns: Columns, family: Family, parent: Field) -> F64 {
  parameter_count(columns, family) * F64(columns.fields[parent].size - 1)
}

internal spec fn Penalty.exact_price(self, record_count: Int) -> Int {
  match self {
    :bic => log(record_count) / 2
    :aic => 1 << 48
    :per_parameter(price) => score.from_float(price) else 0
  }
}

expect Penalty.bic.price(49) == score.ln(7) and Penalty.aic.price(49) == score.one
expect Penalty.per_parameter(0.5).price(49) == score.one / 2
expect Penalty.per_parameter(each(-1e-300, F64.nan(), F64.infinity())).price(49) is none
