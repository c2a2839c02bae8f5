// Puts random questions to the tables of random networks, and counts the records themselves to
// check each answer. The questions are drawn without looking at which parents were learned.

import depends { CountError, CountTable, NotAParent, Records, learn }
import random
import ./cases { Case, random_case }

// Usually this is the record's own value. The others sort before, among and after the categories.
fn random_value(edit rng: random.Rng, own: Text) -> Text {
  if rng.chance(0.8) { own } else { ["", "0", "0.5", "1", "2", "9"][rng.below(6)] }
}

fn check_question(edit rng: random.Rng, case: Case, counts: CountTable) {
  record = case.rows[rng.below(case.rows.size)]
  value = random_value(edit rng, case.value_of(record, counts.field))
  var given = case.fields.filter(_ => rng.chance(0.6)).map(field => {
    (field, random_value(edit rng, case.value_of(record, field)))
  })

  rng.shuffle(edit given)
  if given.first_where(((field, _)) => not counts.parents.has(field)) is some((name, _)) {
    refusal = NotAParent { name, field: counts.field, parents: counts.parents }
    expect counts.count(value, given) fails CountError.not_a_parent(refusal)
  }

  given.retain(((field, _)) => counts.parents.has(field))
  matching = case.rows.count(row => {
    case.value_of(row, counts.field) == value
      and given.all(((field, category)) => case.value_of(row, field) == category)
  })

  expect counts.count(value, given) == matching
}

fn check_questions(seed: Int) {
  case = random_case(seed, widths: [1, 2, 3, 4, 5], limits: [0, 1, 2, 4], knowledge: [0.0])
  network = learn(Records.of(case.fields, case.rows), case.settings)
  var rng = random.new(seed)
  for counts in network.tables {
    for _ in 0..40 { check_question(edit rng, case, counts) }
  }
}

test "a count is the number of records that match, whichever parents were learned" (seed: Int) {
  check_questions(seed)
}
