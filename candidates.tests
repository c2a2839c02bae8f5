import ./made_up { candidate }
import ./records { Records }
import ./settings { Link, Settings }

test "a set is discarded if a subset beats it or ties with it" {
  all = [candidate(0, 0), candidate(1, 5), candidate(2, -1), candidate(3, 5), candidate(6, 7)]
  expect discard_beaten(all) == [candidate(6, 7), candidate(1, 5), candidate(0, 0)]
}

test "just the sets that beat all their subsets are kept" (gains: [i8; 16]) {
  all = List.filled_by(16, bits => candidate(u32(bits), gains[bits]))
  kept = discard_beaten(all)
  for one in all {
    subsets = all.filter(other => other != one and other.parents.is_within(one.parents))
    expect kept.has(one) == subsets.all(subset => subset.gain < one.gain)
  }
}

fn offered(tariff: Tariff, most_repaid: Score, required: u32, limit: Size) -> List<u32> {
  rule = ParentRule {
    required: FieldSet { bits: required },
    permitted: FieldSet { bits: 0b1110 },
    limit,
  }

  tariff.offers(0, rule, most_repaid).map(offer => offer.parents.bits).sorted()
}

test "sets are offered up to the limit, and always hold the required parents" {
  free = Tariff { price: 0, category_counts: [2, 2, 2, 2] }
  expect offered(free, score.one, 0, 2) == [0, 0b0010, 0b0100, 0b0110, 0b1000, 0b1010, 0b1100]
  expect offered(free, score.one, 0b0100, 2) == [0b0100, 0b0110, 0b1100]
}

test "a set that costs more than a perfect prediction would repay isn't offered" {
  // Ten records of two categories repay at most 6.93, and these surcharges are 1, 6, 7 and up.
  tariff = Tariff { price: score.one, category_counts: [2, 2, 7, 8] }
  expect offered(tariff, 10 * score.ln(2), 0, 3) == [0, 0b0010, 0b0100]
}

test "required parents are offered even if their penalty overflows" {
  tariff = Tariff { price: score.one, category_counts: [1 << 30].repeat(4) }
  expect offered(tariff, score.ln(1 << 30) * (1 << 40), 0b0110, 3) == [0b0110]
}

test "a copy of a field gains its whole entropy, less the penalty" {
  rows: List<List<Text>> = [["x", "x", "p"], ["y", "y", "p"], ["x", "x", "q"], ["y", "y", "q"]]
  records = Records.of(["a", "b", "c"], rows)
  rules = Settings { max_parents: 2 }.validate(records.fields)
  gain = 4 * score.ln(2) - score.one
  expect shortlists(Columns.of(records), rules, score.one) == [
    [candidate(0b010, gain), candidate(0, 0)].list(),
    [candidate(0b001, gain), candidate(0, 0)].list(),
    [candidate(0, 0)].list(),
  ]
}

// c is a xor b, and d never changes.
fn xor_records() -> Records {
  Records.of(
    ["a", "b", "c", "d"],
    [["0", "0", "0", "x"], ["0", "1", "1", "x"], ["1", "0", "1", "x"], ["1", "1", "0", "x"]],
  )
}

// Both parents together never make up for their surcharge of 3, but either is worth 2 beside the
// other.
test "once a parent is required, a set that was never offered can be the best" {
  records = xor_records()
  rules = Settings { max_parents: 2 }.validate(records.fields)
  expect shortlists(Columns.of(records), rules, score.one)[2] == [candidate(0, 0)]

  additions = Additions.measure(Columns.of(records), rules, score.one)
  gain = 4 * score.ln(2) - 2 * score.one
  expect additions.options(2, 0)
    == [candidate(0b0001, 0), candidate(0b0011, gain), candidate(0b1001, 0)]
  expect additions.extra_fit(2, 0) == 0 and additions.extra_penalty(2, 0) == score.one
}

test "a parent that's required already, or never changes, adds no penalty" {
  records = xor_records()
  settings = Settings { max_parents: 2, required: [Link { from: "a", to: "c" }] }
  additions = Additions.measure(Columns.of(records), settings.validate(records.fields), score.one)
  expect additions.extra_penalty(2, each(0, 3)) == 0
  expect additions.extra_fit(2, 1) == 4 * score.ln(2)
  expect additions.extra_penalty(2, 1) == 2 * score.one
}

test "there are no options with a parent that's forbidden or one too many" {
  records = xor_records()
  rules = each(
    Settings { max_parents: 2, forbidden: [Link { from: "a", to: "c" }] },
    Settings { max_parents: 1, required: [Link { from: "b", to: "c" }] },
  ).validate(records.fields)

  expect Additions.measure(Columns.of(records), rules, score.one).options(2, 0) == []
}
