import depends { Problem, Records, Settings, learn }
import ./helpers { chain, collider, garden, link, parity, records_of }

test "a field that only bears on another through a third isn't linked to it" {
  network = learn(chain(), Settings { max_parents: each(1, 2, 99) })
  expect network.links() == [link("a", "b"), link("b", "c")]
  expect network.has_link("a", "b") and not network.has_link("b", "a")
  expect network.table_of("c")?.count("1", given: [("b", "0")]) == 10
  expect network.table_of("d") is none

  fit = 200.0 * (F64(0.5).ln() + 2.0 * (0.9 * F64(0.9).ln() + 0.1 * F64(0.1).ln()))
  expect (network.score - (fit - 5.0 * F64(200).ln() / 2.0)).abs() < 1e-9
}

test "two causes of one effect both point at it" {
  expect learn(collider(), Settings { max_parents: 2 }).links() == [link("a", "c"), link("b", "c")]
}

test "parents that only matter together are found" {
  expect learn(parity(), Settings { max_parents: 2 }).links() == [link("a", "c"), link("b", "c")]
  expect learn(parity(), Settings { max_parents: 1 }).links() == []
}

test "a required link stays, though the data is against it" {
  network = learn(collider(), Settings { max_parents: 2, required: [link("b", "a")] })
  expect network.has_link("b", "a")
  expect network.score < learn(collider(), Settings { max_parents: 2 }).score
}

test "a link that's forbidden one way may be used the other way" {
  network = learn(chain(), Settings { max_parents: 2, forbidden: [link("a", "b")] })
  expect network.links() == [link("b", "a"), link("b", "c")]
}

test "a field's own limit replaces the general one, whether it's higher or lower" {
  higher = Settings { max_parents: 0, parent_limits: Map.of_pairs([("c", 2)]) }
  expect learn(collider(), higher).links() == [link("a", "c"), link("b", "c")]

  lower = Settings { max_parents: 2, parent_limits: Map.of_pairs([("c", 0)]) }
  expect learn(chain(), lower).links() == [link("c", "b"), link("b", "a")]
}

test "a higher penalty buys fewer links" {
  weak = records_of("ab", [("00", 29), ("01", 21), ("10", 21), ("11", 29)])
  expect learn(weak, Settings { max_parents: 1, penalty: :aic }).links() == [link("a", "b")]
  expect learn(weak, Settings { max_parents: 1, penalty: :bic }).links() == []
  expect learn(chain(), Settings { max_parents: 2, penalty: :per_parameter(9e18) }).links() == []
}

test "even with no penalty, a parent that adds nothing is dropped" {
  rows = [("00x", 15), ("01x", 39), ("10x", 35), ("11x", 91)]
  free = Settings { max_parents: 2, penalty: :per_parameter(0.0) }
  expect learn(records_of("abc", rows), free).links() == []
}

// Together a and b gain c 16 ln 2, and its 8 further parameters cost 2 ln 2 each. Alone they gain
// nothing.
test "parents that together only break even are dropped" {
  rows = [("000", 4), ("110", 2), ("220", 2), ("011", 2), ("101", 2), ("021", 2), ("201", 2)]
  records = records_of("abc", rows)
  settings = Settings { max_parents: 0, parent_limits: Map.of_pairs([("c", 2)]) }
  expect learn(records, settings).links() == []

  cheaper = Settings { ..settings, penalty: :per_parameter(1.386) }
  expect learn(records, cheaper).links() == [link("a", "c"), link("b", "c")]
}

test "one record, or no fields, gives a network with no links" {
  network = learn(each(records_of("ab", [("xy", 1)]), records_of("", [("", 3)])), Settings {
    max_parents: 2,
  })

  expect network.links() == [] and network.score == 0.0
}

test "there has to be a record, and a penalty that makes sense" {
  expect learn(records_of("ab", []), Settings { max_parents: 1 }) fails :no_records
  settings = Settings { max_parents: 1, penalty: :per_parameter(each(-1.0, F64.nan(), 1e19)) }
  expect learn(chain(), settings) fails :invalid_penalty
}

test "a mistake in the settings is reported before a lack of records, and that before the penalty" {
  settings = Settings { max_parents: 2, penalty: :per_parameter(-1.0) }
  expect learn(garden(0), settings) fails :no_records

  misspelled = Settings { ..settings, required: [link("rain", "sun")] }
  expect learn(garden(0), misspelled) fails :unknown_field("sun")
}

test "a pair that's preferred both ways is reported before a cycle, and a cycle before a limit" {
  settings = Settings { max_parents: 0, required: [link("rain", "lawn"), link("lawn", "rain")] }
  expect learn(garden(20), settings) fails Problem.required_cycle(["lawn", "rain"])

  both = Settings { ..settings, preferred: [link("lawn", "shoes"), link("shoes", "lawn")] }
  expect learn(garden(20), both) fails Problem.preferred_both_ways(link("lawn", "shoes"))
}

test "records that are added later change the next network, and not one that was learned" {
  var records = records_of("ab", [("00", 10), ("01", 10), ("10", 10), ("11", 10)])
  earlier = learn(records, Settings { max_parents: 2 })
  for _ in 0..40 {
    records.add(["0", "0"])
    records.add(["1", "1"])
  }

  expect earlier.links() == [] and earlier.tables.map(counts => counts.total()) == [40, 40]
  expect learn(records, Settings { max_parents: 2 }).links() == [link("a", "b")]
}

test "required parents may have more combinations than any integer holds" {
  fields = List.filled_by(12, field => "f{field}")
  records = Records.of(fields, List.filled_by(500, row => List.filled(12, "{row}")))
  required = fields[1..].map(field => link(field, "f0"))
  network = learn(records, Settings { max_parents: 11, required })
  expect network.links() == required
  expect network.tables.all(counts => counts.total() == 500)
  expect network.score.is_finite() and network.score < -1e32
}

// The last field is the parity of five others, so no smaller set of them says anything about it.
test "a field gets as many parents as it needs, up to its limit" {
  rows = List.filled_by(32, bits => bits.to_radix(2, 5)).map(row => "{row}{row.count("1") % 2}")
  records = records_of("abcdef", rows.map(row => (row[..], 10)))
  causes = ["a", "b", "c", "d", "e"].map(cause => link(cause, "f"))
  expect learn(records, Settings { max_parents: each(5, 99) }).links() == causes
  expect learn(records, Settings { max_parents: 4 }).links() == []
}

// The fields are checked first, so a table that isn't too wide gets as far as having no records.
test "a table may have 24 fields, or up to 32 on request" {
  (settings, widest) =
    each((Settings { max_parents: 1 }, 24), (Settings { max_parents: 1, max_fields: 32 }, 32))

  fields = List.filled_by(widest + 1, field => "f{field}")
  expect learn(Records.new(fields[..widest]), settings) fails :no_records
  expect learn(Records.new(fields), settings) fails Problem.too_many_fields(widest + 1)
}
