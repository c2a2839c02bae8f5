fn weather() -> Records {
  Records.of(
    ["sky", "street"],
    [["rain", "wet"], ["clear", "dry"], ["rain", "wet"], ["clear", "wet"], ["", "dry"]],
  )
}

test "a count table lists what was seen, in order" {
  expect weather().count_table(1, [0]) == CountTable {
    field: "street",
    parents: ["sky"],
    cells: [
      Cell { given: [""], value: "dry", count: 1 },
      Cell { given: ["clear"], value: "dry", count: 1 },
      Cell { given: ["clear"], value: "wet", count: 1 },
      Cell { given: ["rain"], value: "wet", count: 2 },
    ],
  }
}

test "a field with no parents is counted by itself" {
  counts = weather().count_table(1, [])
  expect counts.count("wet") == 3 and counts.count("dry") == 2 and counts.count("icy") == 0
}

test "two fields can't share a name" {
  expect Records.new(["a", "b", "a"]) fails :repeated_field("a")
  expect "{RecordsError.repeated_field("a")}" == "two fields are named a"
}

test "a record of the wrong size is refused, and changes nothing" {
  var records = weather()
  problem = WrongSize { record: 6, values: 1, fields: 2 }
  expect records.add(["fog"]) fails RecordsError.wrong_size(problem)
  expect records == weather()
  expect "{RecordsError.wrong_size(problem)}" == "record 6 has 1 value for 2 fields"
}

test "of several rows of the wrong size, the first is reported" {
  rows: List<List<Text>> = [["0", "0"], ["0", "1"], ["0", "1", "2"], ["0"]]
  problem = WrongSize { record: 3, values: 3, fields: 2 }
  expect Records.of(["a", "b"], rows) fails RecordsError.wrong_size(problem)
  expect "{RecordsError.wrong_size(problem)}" == "record 3 has 3 values for 2 fields"
}

type Color = red | green | blue

test "each cell counts the records that match it" (colors: List<(Color, Color, Color)>) {
  rows = colors.map(((a, b, c)) => [a, b, c].map(color => "{color.name}"))
  counts = Records.of(["a", "b", "c"], rows).count_table(1, [2, 0])
  expect counts.total() == rows.size
  for row in rows {
    given: List<(Text, Text)> = [("a", row[0]), ("c", row[2])]
    expect counts.count(row[1], given) == rows.count(other => other == row)
  }
}

test "each cell has its own count, even with more categories than 16 bits can number" {
  width = 70_000
  var records = Records.new(["a", "b"])
  for code in 0..width {
    for _ in 0..=code % 3 { records.add(["a{code}", "b{code}"]) }
  }

  counts = records.count_table(1, [0])
  expect counts.cells.size == width
  for code in 0..width {
    expect counts.count("b{code}", given: [("a", "a{code}")]) == code % 3 + 1
  }
}
