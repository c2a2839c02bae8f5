// Puts questions to the count tables of learned networks.

import depends { CountTable, Link, Records, Settings, learn }

fn garden_rows() -> List<List<Text>> {
  days: List<List<Text>> = [
    ["yes", "wet", "muddy"],
    ["yes", "wet", "clean"],
    ["no", "wet", "muddy"],
    ["no", "wet", "clean"],
    ["no", "dry", "clean"],
    ["no", "dry", "clean"],
  ]

  days.flat_map(day => List.filled(20, day))
}

// The records of the README's example.
fn garden() -> Records { Records.of(["rain", "lawn", "shoes"], garden_rows()) }

fn learned_table(records: Records, field: Str, required: [Link] = []) -> CountTable {
  network = learn(records, Settings { max_parents: 2, required })
  network.table_of(field) else panic("every field has a table")
}

test "a category that was never seen counts 0, and not what the next cell does" {
  shoes = learned_table(garden(), "shoes")
  expect shoes.count("clean", given: ["damp"]) == 0
  expect shoes.count("soaked", given: ["wet"]) == 0
}

// 40 records have muddy shoes and a wet lawn, but here the shoes depend on the rain.
test "a value for another field isn't taken for the parent's" {
  days: List<List<Text>> = [["yes", "wet", "muddy"], ["no", "wet", "clean"], ["no", "dry", "clean"]]
  records = Records.of(["rain", "lawn", "shoes"], days.flat_map(day => List.filled(40, day)))
  shoes = learned_table(records, "shoes")
  expect shoes.parents == ["rain"]
  expect shoes.count("muddy", given: ["wet"]) == 40
}

test "a question about a parent that wasn't learned doesn't stop the caller" {
  records = Records.of(["shoes", "lawn", "rain"], garden_rows().map(row => row.reversed()))
  shoes = learned_table(records, "shoes")
  expect shoes.parents == []
  expect shoes.count("muddy", given: ["wet"]) == 40
}
