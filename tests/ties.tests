// However many sets of parents tie, a table should take little more work than one of random
// records. In a test, CPU time is a count of calls and loop passes, which is the same everywhere.

import depends { Penalty, Records, Settings }
import random
import sim
import tasks
import ./helpers { learn_within, link, reversed }

// Ways to fill a field that make for exact ties, if the table has only a few distinct rows.
// - An `indicator` is 1 in one row.
// - A `parity` is balanced, and follows from many sets of the other parities.
// - A `scattered` field is random, so most sets of such fields tell the rows apart.
// - A `twin` is the same as every other twin.
type Pattern = indicator | parity | scattered | twin

const fields: List<Text> = List.filled_by(14, field => "f{field}")

fn records_from(edit rng: random.Rng, patterns: [Pattern], row_count: Int, copies: Int) -> Records {
  var records = Records.new(fields)
  for row in 0..row_count {
    values = List.filled_by(fields.size, field => match patterns[field] {
      :indicator => Int(row == field)
      :parity => (row & (field + 1)).count_ones() % 2
      :scattered => rng.below(4)
      :twin => row % 2
    })

    for _ in 0..copies { records.add(values.map(value => "{value}")) }
  }

  records
}

// Returns a little less than the work that learning takes.
fn measure_work(records: Records, settings: Settings) -> Duration {
  var too_little = 5ms
  loop {
    _ = learn_within(too_little * 5 / 4, records, settings) catch tasks.StopReport(_) {
      too_little = too_little * 5 / 4
      continue
    }

    return too_little
  }
}

// Up to two fields break the pattern, and a required link rules out some of the ties.
fn check_tied_table(
  edit rng: random.Rng,
  pattern: Pattern,
  usual: Duration,
  take settings: Settings,
) {
  var patterns = List.filled(fields.size, pattern)
  for _ in 0..rng.below(3) { patterns[rng.below(fields.size)] = Pattern.all[rng.below(4)] }
  records = records_from(edit rng, patterns, [8, 14, 16][rng.below(3)], copies: 100)
  if rng.chance(0.3) {
    settings.required = [link(fields[rng.between(1, 13)], fields[0])]
  }

  unsettled = learn_within(usual * 5, records, settings).unsettled
  settings.preferred = unsettled.map(one => reversed(one))
  turned = learn_within(usual * 10, records, settings).unsettled
  expect unsettled.is_empty() or turned != unsettled
}

test "ties make for at most five times the work, or ten times with preferences" {
  set_time_limit(120s)
  sim.allow_panics(100)
  max_parents = each(3, 5)
  settings = Settings { max_parents, penalty: each(Penalty.bic, Penalty.per_parameter(0.0)) }

  var rng = random.new(max_parents)
  like = records_from(edit rng, List.filled(fields.size, Pattern.scattered), 100, copies: 16)
  usual = measure_work(like, settings)
  for pattern in Pattern.all {
    for _ in 0..5 { check_tied_table(edit rng, pattern, usual, settings) }
  }
}
