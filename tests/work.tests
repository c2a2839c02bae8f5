// The work should follow from a table's size, and not from what depends on what. In a test, CPU
// time is a count of calls and loop passes, so these limits mean the same on every machine.

import depends { Penalty, Records, Settings }
import random
import ./helpers { learn_within }

// How often a field shows its source's value, in tenths. Otherwise it's noise.
type Fidelity = Int where 0 <= it <= 10

// The source is a hidden cause, the first field or the one just before.
type Source = hidden | first | previous
type Price = bic | aic | nothing
type Limit = Int where 0 <= it <= 12

// The hardest tables of 13 fields need between half and two thirds of this.
const budget = 300ms

fn records_from(columns: [(Source, Fidelity)]) -> Records {
  var records = Records.new(List.filled_by(columns.size, field => "f{field}")), rng = random.new(1)
  for _ in 0..200 {
    cause = rng.below(2)
    var values = List<Int>()
    for (source, fidelity) in columns {
      value = match source {
        :hidden => cause
        :first => values.first() else cause
        :previous => values.last() else cause
      }

      values.push(if rng.below(10) < fidelity { value } else { rng.below(2) })
    }

    records.add(values.map(value => "{value}"))
  }

  records
}

fn learn_in_time(columns: [(Source, Fidelity); 13], max_parents: Size, penalty: Penalty) {
  network = learn_within(budget, records_from(columns), Settings { max_parents, penalty })
  expect network.tables.size == columns.size
}

test "no pattern of dependencies makes for much more work" (
  columns: [(Source, Fidelity); 13],
  limit: Limit,
  price: Price,
) {
  learn_in_time(columns, limit, match price {
    :bic => :bic
    :aic => :aic
    :nothing => :per_parameter(0.0)
  })
}

test "the work stays within budget with no penalty and no limit, when most sets are kept" {
  column = (each(Source.all), each(0, 6, 10))
  learn_in_time([column; 13], 12, :per_parameter(0.0))
}
