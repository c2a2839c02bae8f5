import depends { Cost, InvalidMargin, PairError, Records, Report, Settings, learn_with_report }
import ./helpers { a_or_b, chain, garden, link, places, records_of }

// A 0 is exact, and other costs are rounded to four places.
fn shown(cost: Cost) -> Text {
  if cost == :loss(0.0) { "0" } else { "{cost}" }
}

fn costs(report: Report) -> List<Text> {
  report.pairs.map(pair => {
    all = [pair.first_to_second, pair.second_to_first, pair.apart]
    "{pair.first} and {pair.second}: {all.map(cost => shown(cost)).join(", ")}"
  })
}

fn verdicts(report: Report, margin: F64? = none) -> List<Text> {
  report.pairs.map(pair => if margin is some(given) {
    "{pair.verdict(given)}"
  } else {
    "{pair.verdict()}"
  })
}

test "the garden's links could run either way, and its ends are apart" {
  report = learn_with_report(garden(20), Settings { max_parents: 2 })
  expect costs(report) == [
    "rain and lawn: 0, 0, 17.2609",
    "rain and shoes: 4.7875, 4.7875, 0",
    "lawn and shoes: 0, 0, 17.2609",
  ]

  expect report.pairs.map(pair => pair.verdict()) == [:either_way, :firmly_apart, :either_way]
}

test "a table with one field, or none, has no pairs" {
  records = each(records_of("a", [("0", 2), ("1", 1)]), records_of("", [("", 3)]))
  expect learn_with_report(records, Settings { max_parents: 2 }).pairs == []
}

test "a dozen records leave every pair in doubt" {
  report = learn_with_report(garden(2), Settings { max_parents: 2 })
  expect costs(report) == [
    "rain and lawn: 0, 0, 0.8505",
    "rain and shoes: 1.7261, 1.7261, 0",
    "lawn and shoes: 0, 0, 0.8505",
  ]

  expect verdicts(report) == ["doubtful", "doubtful", "doubtful"]
  expect verdicts(report, margin: 1.0) == ["doubtful", "firmly apart", "doubtful"]
  expect verdicts(report, margin: each(0.0, -0.0)) == ["either way", "firmly apart", "either way"]
}

test "a required link rules out its pair's other choices" {
  required = link("rain", "lawn")
  report = learn_with_report(garden(20), Settings { max_parents: 2, required: [required] })
  expect report.pairs[0].first_to_second == :loss(0.0)
  expect report.pairs[0].second_to_first == :ruled_out(:required_cycle(["lawn", "rain"]))
  expect report.pairs[0].apart == :ruled_out(:required_and_forbidden(required))
  expect costs(report)[2] == "lawn and shoes: 0, 4.7875, 17.2609"

  expect report.pairs[2].verdict() == :firm_arrow(link("lawn", "shoes"))
  expect report.pairs[2].verdict(margin: 5.0) == :either_way
  expect report.pairs[0].verdict(each(0.0, 3.0, 1e300, F64.infinity())) == :firm_arrow(required)
}

test "a link that would close a longer cycle is ruled out" {
  settings = Settings { max_parents: 2, required: [link("rain", "lawn"), link("lawn", "shoes")] }
  cycle = "ruled out (the required links form a cycle through lawn, shoes, rain)"
  expect costs(learn_with_report(garden(20), settings))[1] == "rain and shoes: 4.7875, {cycle}, 0"
}

test "limits and forbidden links rule choices out, and a settled link can still be in doubt" {
  report = learn_with_report(garden(20), Settings {
    max_parents: 1,
    parent_limits: Map.of_pairs([("rain", 0)]),
    forbidden: [link("lawn", "shoes")],
  })

  limit = "ruled out (rain has more required parents than its limit)"
  expect costs(report) == [
    "rain and lawn: 0, {limit}, 0",
    "rain and shoes: 0, {limit}, 1.2753",
    "lawn and shoes: ruled out (lawn -> shoes is both required and forbidden), 0, 0",
  ]

  expect report.network.unsettled == []
  expect verdicts(report) == ["doubtful", "doubtful", "doubtful"]
  expect verdicts(report, margin: 0.0) == ["doubtful", "firm arrow rain -> shoes", "doubtful"]
}

test "two causes settle their links, but only by a little" {
  report = learn_with_report(a_or_b(), Settings { max_parents: 2 })
  expect report.network.links() == [link("a", "c"), link("b", "c")]
  expect report.network.unsettled == []
  expect costs(report)
    == ["a and b: 2.1910, 2.1910, 0", "a and c: 0, 2.1910, 17.2609", "b and c: 0, 2.1910, 17.2609"]

  expect verdicts(report)[1..] == ["either way", "either way"]
  expect verdicts(report, margin: 2.0)[1..] == ["firm arrow a -> c", "firm arrow b -> c"]
}

test "with one parent each, a link has to take another's place" {
  expect costs(learn_with_report(a_or_b(), Settings { max_parents: 1 }))
    == ["a and b: 17.2609, 17.2609, 0", "a and c: 0, 0, 15.0699", "b and c: 0, 0, 15.0699"]
}

test "a link between independent fields costs just its penalty" {
  records = records_of("ab", [("00", 10), ("01", 10), ("10", 10), ("11", 10)])
  pair = learn_with_report(records, Settings { max_parents: 2, penalty: :aic }).pairs[0]
  expect pair.first_to_second == :loss(1.0) and pair.second_to_first == :loss(1.0)
  expect pair.apart == :loss(0.0)
  expect pair.verdict(margin: 1.0) == :doubtful and pair.verdict(margin: 0.5) == :firmly_apart
}

test "a link that could never pay for itself has its true cost" {
  records = Records.of(["a", "id"], List.filled_by(100, id => ["{id % 2}", "{id}"].list()))
  report = learn_with_report(records, Settings { max_parents: 2 })
  expect report.network.links() == [] and costs(report) == ["a and id: 158.6412, 158.6412, 0"]
}

test "with no penalty, a settled link's reverse may cost 0" {
  records = records_of("acb", [("000", 1), ("011", 1), ("110", 1), ("111", 1)])
  settings = Settings { max_parents: 2, required: [link("a", "c")], penalty: :per_parameter(0.0) }
  report = learn_with_report(records, settings)
  expect costs(report)[1..] == ["a and b: 0, 0, 0", "c and b: 0, 0, 1.3863"]
  expect report.network.links() == [link("a", "c"), link("a", "b"), link("c", "b")]
  expect report.network.unsettled == [link("c", "b")]
  expect report.pairs[1].verdict() == :doubtful
}

test "a firm arrow may point from the later field to the earlier" {
  settings = Settings { max_parents: 2, required: [link("shoes", "lawn")] }
  expect verdicts(learn_with_report(garden(20), settings))
    == ["firm arrow lawn -> rain", "firmly apart", "firm arrow shoes -> lawn"]
}

test "the margin is 3 unless another is given" {
  records = records_of("ab", [("00", 1), ("01", 1), ("10", 1), ("11", 1)])
  (price, verdict) = each((3.0, "doubtful"), (3.000001, "firmly apart"))
  report = learn_with_report(records, Settings { max_parents: 1, penalty: :per_parameter(price) })
  expect verdicts(report) == [verdict]
}

test "a parameter that's priced at 0.1 costs a hair more than a margin of 0.1" {
  records = records_of("ab", [("00", 10), ("01", 10), ("10", 10), ("11", 10)])
  report = learn_with_report(records, Settings { max_parents: 2, penalty: :per_parameter(0.1) })
  expect verdicts(report, margin: 0.1) == ["firmly apart"]
  expect verdicts(report, margin: 0.1000001) == ["doubtful"]
}

test "a margin can't be negative or not a number" {
  pair = learn_with_report(garden(20), Settings { max_parents: 2 }).pairs[0]
  expect pair.verdict(each(-1.0, -1e-300, -F64.infinity(), F64.nan())) fails InvalidMargin { .. }
  expect "{InvalidMargin { margin: -1.0 }}" == "the margin has to be at least 0, and not -1"
}

test "a pair is found by its names, and faces the way that it's asked for" {
  settings = Settings { max_parents: 2, required: [link("rain", "lawn")] }
  report = learn_with_report(garden(20), settings)
  expect report.pair("lawn", "shoes") == report.pairs[2]

  pair = report.pair("shoes", "lawn")
  expect pair.first == "shoes" and pair.second == "lawn"
  expect shown(pair.first_to_second) == "4.7875" and shown(pair.second_to_first) == "0"
  expect shown(pair.apart) == "17.2609" and pair.verdict() == :firm_arrow(link("lawn", "shoes"))
}

test "a name that's unknown, or given twice, is refused" {
  report = learn_with_report(garden(20), Settings { max_parents: 2 })
  expect report.pair(each("rain", "Lawn"), "Lawn") fails :unknown_field("Lawn")
  expect report.pair("Rain", each("lawn", "Lawn")) fails :unknown_field("Rain")
  expect report.pair("rain", "rain") fails :same_field("rain")

  lone = learn_with_report(records_of("a", [("0", 1)]), Settings { max_parents: 2 })
  expect lone.pair("a", "a") fails :same_field("a")
  expect lone.pair("a", "b") fails :unknown_field("b")
}

expect "{PairError.unknown_field("Lawn")}" == "no field is named Lawn"
expect "{PairError.same_field("rain")}" == "rain can't be paired with itself"

test "the report fails as learning does" {
  settings = Settings { max_parents: 1 }
  expect learn_with_report(records_of("ab", []), settings) fails :no_records
  expect learn_with_report(chain(), Settings {
    ..settings,
    penalty: :per_parameter(-1.0),
  }) fails :invalid_penalty

  expect learn_with_report(chain(), Settings { ..settings, max_fields: 2 }) fails :too_many_fields(
    3
  )
  expect learn_with_report(chain(), Settings {
    ..settings,
    required: [link("a", "x")],
  }) fails :unknown_field("x")
}

fn is_near(cost: Cost, expected: F64) -> Bool {
  cost is :loss(amount) and (amount / expected - 1.0).abs() < 1e-14
}

// f0 has 499 * 500^10 parameters, so f11 would add 499 times as many.
test "a cost may be too large for any integer, and a constant parent is still free" {
  fields = List.filled_by(13, field => "f{field}")
  records = Records.of(fields, List.filled_by(500, row => List.filled(12, "{row}") + ["same"]))
  required = fields[1..11].map(field => link(field, "f0"))
  pairs = learn_with_report(records, Settings { max_parents: 11, required, penalty: :aic }).pairs
  expect is_near(pairs[10].second_to_first, 499.0 * 499.0 * F64(500).powi(10))
  expect pairs[11].second_to_first == :loss(0.0)
}

// These costs are on both sides of 2^79, which is the most that a Score holds.
test "a cost at a vast price is right, even if it's too large for any integer" {
  (price, size) = (each(1e18, 9e18), each(2, 259, 260, 261, 777, 778, 779))
  records = Records.of(["a", "b"], List.filled_by(size, id => ["{id}", "{id}"].list()))
  report = learn_with_report(records, Settings { max_parents: 1, penalty: :per_parameter(price) })
  expect is_near(report.pairs[0].first_to_second, price * F64((size - 1) * (size - 1)))
}

test "fields with many categories can be firmly apart, though one decides the other" {
  report = learn_with_report(places(10_000), Settings { max_parents: 3 })
  expect report.network.links() == [] and verdicts(report) == ["firmly apart"]
  expect costs(report) == ["city and country: 5784.7844, 5784.7844, 0"]
}

test "a lower penalty, fewer categories or more records bring out such a link" {
  (records, settings) = each(
    (places(10_000), Settings { max_parents: 3, penalty: :aic }),
    (places(10_000, areas: 5), Settings { max_parents: 3 }),
    (places(20_000), Settings { max_parents: 3 }),
  )

  report = learn_with_report(records, settings)
  expect report.network.links() == [link("city", "country")] and verdicts(report) == ["either way"]
}

test "fields that are blank together are linked, unless those records are left out" {
  var records = records_of("ab", [("00", 250), ("01", 250), ("10", 250), ("11", 250)])
  expect learn_with_report(records, Settings { max_parents: 3 }).network.links() == []

  blank = each("", "unknown")
  for _ in 0..3 { records.add([blank, blank]) }
  report = learn_with_report(records, Settings { max_parents: 3 })
  expect report.network.links() == [link("a", "b")]
  expect report.pairs[0].apart is :loss(amount) and amount.to_fixed(3) == "6.610"
}
