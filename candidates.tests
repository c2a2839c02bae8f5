import ./records { Records }
import ./settings { Link, Settings }

fn candidate(bits: u32, gain: Score) -> Candidate { Candidate { parents: FieldSet { bits }, gain } }

test "a set is discarded if a subset beats it or ties with it" {
  all = [candidate(0, 0), candidate(1, 5), candidate(2, -1), candidate(3, 5), candidate(6, 7)]
  expect discard_beaten(all) == [candidate(6, 7), candidate(1, 5), candidate(0, 0)]
}

test "just the sets that beat all their subsets are kept" (gains: [i8; 16]) {
  all = List.filled_by(16, bits => candidate(u32(bits), gains[bits]))
  kept = discard_beaten(all)
  for one in all {
    subsets = all.filter(other => other != one and other.parents.is_within(one.parents))
    expect kept.has(one) == subsets.all(subset => subset.gain < one.gain)
  }
}

fn offered(tariff: Tariff, most_repaid: Score, required: u32, limit: Size) -> List<u32> {
  rule = ParentRule {
    required: FieldSet { bits: required },
    permitted: FieldSet { bits: 0b1110 },
    limit,
  }

  tariff.offers(0, rule, most_repaid).map(offer => offer.parents.bits).sorted()
}

test "sets are offered up to the limit, and always hold the required parents" {
  free = Tariff { price: 0, category_counts: [2, 2, 2, 2] }
  expect offered(free, score.one, 0, 2) == [0, 0b0010, 0b0100, 0b0110, 0b1000, 0b1010, 0b1100]
  expect offered(free, score.one, 0b0100, 2) == [0b0100, 0b0110, 0b1100]
}

test "a set that costs more than a perfect prediction would repay isn't offered" {
  // Ten records of two categories repay at most 6.93, and these surcharges are 1, 6, 7 and up.
  tariff = Tariff { price: score.one, category_counts: [2, 2, 7, 8] }
  expect offered(tariff, 10 * score.ln(2), 0, 3) == [0, 0b0010, 0b0100]
}

test "required parents are offered even if their penalty overflows" {
  tariff = Tariff { price: score.one, category_counts: [1 << 30].repeat(4) }
  expect offered(tariff, score.ln(1 << 30) * (1 << 40), 0b0110, 3) == [0b0110]
}

test "a copy of a field gains its whole entropy, less the penalty" {
  rows: List<List<Text>> = [["x", "x", "p"], ["y", "y", "p"], ["x", "x", "q"], ["y", "y", "q"]]
  records = Records.of(["a", "b", "c"], rows)
  rules = Settings { max_parents: 2 }.parent_rules(records.fields)
  gain = 4 * score.ln(2) - score.one
  expect for_each_field(records.columns(), rules, score.one) == [
    [candidate(0b010, gain), candidate(0, 0)].list(),
    [candidate(0b001, gain), candidate(0, 0)].list(),
    [candidate(0, 0)].list(),
  ]
}
