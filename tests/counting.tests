// Puts questions to the count tables of learned networks.

import depends { CountError, CountTable, Link, NotAParent, Records, Settings, learn }
import tasks
import ./helpers { garden, garden_rows, link, places }

fn learned_table(records: Records, field: Str, required: [Link] = []) -> CountTable {
  network = learn(records, Settings { max_parents: 2, required })
  network.table_of(field) else panic("every field has a table")
}

fn not_a_parent_of_shoes(name: Text, parents: [Text]) -> CountError {
  :not_a_parent(NotAParent { name, field: "shoes", parents })
}

test "a parent is given by name, or left out" {
  shoes = learned_table(garden(20), "shoes")
  expect shoes.parents == ["lawn"]
  expect shoes.count("muddy", given: [("lawn", "wet")]) == 40
  expect shoes.count("muddy", given: [("lawn", "dry")]) == 0
  expect shoes.count("muddy") == 40 and shoes.count("clean") == 80
}

test "a copy of the cells can be sorted, and the table counts as before" {
  rain = learned_table(garden(20), "rain")
  var cells = copy rain.cells
  cells.sort_by(cell => cell.count)
  expect cells.map(cell => "{cell.value} {cell.count}") == ["yes 40", "no 80"]
  expect rain.count("yes") == 40 and rain.count("no") == 80
}

test "any of the parents may be given, in any order" {
  shoes = learned_table(garden(20), "shoes", [link("rain", "shoes"), link("lawn", "shoes")])
  expect shoes.count("clean", given: [("rain", "no"), ("lawn", "wet")]) == 20
  expect shoes.count("clean", given: [("lawn", "wet"), ("rain", "no")]) == 20
  expect shoes.count("clean", given: [("lawn", "wet")]) == 40
  expect shoes.count("clean", given: [("rain", "no")]) == 60
  expect shoes.count("clean", given: [("rain", "yes"), ("lawn", "dry")]) == 0
}

test "a category that was never seen counts 0, and not what the next cell does" {
  shoes = learned_table(garden(20), "shoes", each(List<Link>(), [
    link("rain", "shoes"),
    link("lawn", "shoes"),
  ]))
  expect shoes.count("clean", given: [("lawn", "damp")]) == 0
  expect shoes.count("soaked", given: [("lawn", "wet")]) == 0
  expect shoes.count("dusty", given: [("lawn", "wet")]) == 0
}

test "the empty text is a category, and doesn't stand for any" {
  rows = List<List<Text>>.filled(3, ["", "x"]) + [["p", "x"], ["p", "y"], ["p", "y"]]
  b = learned_table(Records.of(["a", "b"], rows), "b", [link("a", "b")])
  expect b.count("x", given: [("a", "")]) == 3
  expect b.count("x", given: [("a", "p")]) == 1
  expect b.count("x") == 4
}

// 40 records have muddy shoes and a wet lawn, but here the shoes depend on the rain.
test "a value for another field isn't taken for the parent's" {
  days: List<List<Text>> = [["yes", "wet", "muddy"], ["no", "wet", "clean"], ["no", "dry", "clean"]]
  records = Records.of(["rain", "lawn", "shoes"], days.flat_map(day => List.filled(40, day)))
  shoes = learned_table(records, "shoes")
  expect shoes.parents == ["rain"]
  expect shoes.count("muddy", given: [("lawn", "wet")]) fails not_a_parent_of_shoes("lawn", [
    "rain",
  ])
  expect shoes.count("muddy", given: [("rain", "yes")]) == 40
}

test "a question about a parent that wasn't learned doesn't stop the caller" {
  records = Records.of(["shoes", "lawn", "rain"], garden_rows(20).map(row => row.reversed()))
  shoes = learned_table(records, "shoes")
  expect shoes.parents == []
  expect shoes.count("muddy", given: [("lawn", "wet")]) fails not_a_parent_of_shoes("lawn", [])
  expect learned_table(records, "lawn").count("wet", given: [("shoes", "muddy")]) == 40
}

test "the first name that isn't a parent is refused, whatever else is given" {
  shoes = learned_table(garden(20), "shoes")
  refusals: List<(List<(Text, Text)>, Text)> = [
    ([("Lawn", "wet")], "Lawn"),
    ([("shoes", "muddy")], "shoes"),
    ([("lawn", "damp"), ("rain", "yes"), ("sun", "out")], "rain"),
    ([("sun", "out"), ("rain", "yes")], "sun"),
    ([("lawn", "wet"), ("lawn", "wet"), ("sun", "out")], "sun"),
  ]

  for (given, name) in refusals {
    expect shoes.count(each("muddy", "soaked"), given) fails not_a_parent_of_shoes(name, ["lawn"])
  }
}

test "a parent can't be given twice, even with the same category" {
  shoes = learned_table(garden(20), "shoes", [link("rain", "shoes"), link("lawn", "shoes")])
  again = ("lawn", each("wet", "dry", "damp"))
  expect shoes.count("muddy", given: [("lawn", "wet"), again]) fails :repeated_parent("lawn")
  expect shoes.count("muddy", given: [
    again,
    ("rain", "no"),
    ("lawn", "wet"),
  ]) fails :repeated_parent("lawn")
}

test "a count that's refused says what's wrong" {
  expect "{not_a_parent_of_shoes("sun", ["rain", "lawn"])}"
    == "sun isn't a parent of shoes, which has only rain, lawn"
  expect "{not_a_parent_of_shoes("sun", [])}" == "sun isn't a parent of shoes, which has no parents"
  expect "{CountError.repeated_parent("lawn")}" == "lawn is given more than once"
}

// In a test, CPU time is a count of calls and loop passes, so this limit holds on any machine.
test "a count that names every parent doesn't read all the cells" {
  rows = List<List<Text>>.filled_by(20_000, code => ["{code % 2}", "{code % 3}", "{code}"])
  required = each(List<Link>(), [link("a", "c"), link("b", "c")])
  network = learn(Records.of(["a", "b", "c"], rows), Settings {
    max_parents: 2,
    required,
    penalty: :per_parameter(9.0),
  })

  counts = network.table_of("c") else panic("every field has a table")
  expect counts.parents.size == required.size and counts.cells.size == 20_000

  given: List<(Text, Text)> = if required.is_empty() { [] } else { [("b", "1"), ("a", "0")] }
  found = tasks.isolated(limits: tasks.Limits { cpu: :total(1ms) }, () => {
    List.filled_by(600, code => counts.count("{code}", given)).sum()
  })

  expect found == if required.is_empty() { 600 } else { 100 }
}

test "texts that differ only in case or spacing are categories of their own, sorted by bytes" {
  values: List<Text> = ["wet", "Wet", "wet ", "10", "9", "é", "wet"]
  network =
    learn(Records.of(["a"], values.map(value => [value].list())), Settings { max_parents: 2 })

  expect network.tables[0].cells.map(cell => "{cell.value}: {cell.count}")
    == ["10: 1", "9: 1", "Wet: 1", "wet: 2", "wet : 1", "é: 1"]
  expect network.score.to_fixed(3) == "-17.100"
}

test "a table has cells only for the combinations that were seen, however many could be" {
  network = learn(places(10_000), Settings { max_parents: 2, required: [link("city", "country")] })
  expect network.score.to_fixed(3) == "-99030.270"

  country = network.table_of("country") else panic("every field has a table")
  expect country.cells.size == 200
  expect country.count("1", given: [("city", "7")]) == 50
  expect country.count("2", given: [("city", "7")]) == 0
  expect country.count("1") == 200
}
