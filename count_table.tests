fn weather() -> Records {
  Records.of(
    ["sky", "street"],
    [["rain", "wet"], ["clear", "dry"], ["rain", "wet"], ["clear", "wet"], ["", "dry"]],
  )
}

test "a count table lists what was seen, in order" {
  expect CountTable.of(weather(), 1, [0]) == CountTable {
    field: "street",
    parents: ["sky"],
    cells: [
      Cell { given: [""], value: "dry", count: 1 },
      Cell { given: ["clear"], value: "dry", count: 1 },
      Cell { given: ["clear"], value: "wet", count: 1 },
      Cell { given: ["rain"], value: "wet", count: 2 },
    ],
  }
}

test "a field with no parents is counted by itself" {
  counts = CountTable.of(weather(), 1, [])
  expect counts.count("wet") == 3 and counts.count("dry") == 2 and counts.count("icy") == 0
}

type Color = red | green | blue

test "each cell counts the records that match it" (colors: List<(Color, Color, Color)>) {
  rows = colors.map(((a, b, c)) => [a, b, c].map(color => "{color.name}"))
  counts = CountTable.of(Records.of(["a", "b", "c"], rows), 1, [2, 0])
  expect counts.total() == rows.size
  for row in rows {
    given: List<(Text, Text)> = [("a", row[0]), ("c", row[2])]
    expect counts.count(row[1], given) == rows.count(other => other == row)
  }
}

test "each cell has its own count, even with more categories than 16 bits can number" {
  category_count = 70_000
  var records = Records.new(["a", "b"])
  for code in 0..category_count {
    for _ in 0..=code % 3 { records.add(["a{code}", "b{code}"]) }
  }

  counts = CountTable.of(records, 1, [0])
  expect counts.cells.size == category_count
  for code in 0..category_count {
    expect counts.count("b{code}", given: [("a", "a{code}")]) == code % 3 + 1
  }
}
