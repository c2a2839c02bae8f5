// Puts questions to the count tables of learned networks.

import depends { CountTable, Link, Records, Settings, learn }

fn garden_rows() -> List<List<Text>> {
  days: List<List<Text>> = [
    ["yes", "wet", "muddy"],
    ["yes", "wet", "clean"],
    ["no", "wet", "muddy"],
    ["no", "wet", "clean"],
    ["no", "dry", "clean"],
    ["no", "dry", "clean"],
  ]

  days.flat_map(day => List.filled(20, day))
}

// The records of the README's example.
fn garden() -> Records { Records.of(["rain", "lawn", "shoes"], garden_rows()) }

fn learned_table(records: Records, field: Str, required: [Link] = []) -> CountTable {
  network = learn(records, Settings { max_parents: 2, required })
  network.table_of(field) else panic("every field has a table")
}

test "a category that was never seen counts 0, and not what the next cell does" {
  shoes = learned_table(garden(), "shoes")
  expect shoes.count("clean", given: ["damp"]) == 0
  expect shoes.count("soaked", given: ["wet"]) == 0
}
