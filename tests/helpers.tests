import depends { Link, Records }

pub fn link(from: Str, to: Str) -> Link { Link { from, to } }

// Each character of `fields` names a field. A row has a character for each, and a number of copies.
pub fn records_of(fields: Str, rows: [(Str, Int)]) -> Records {
  var records = Records.new(letters(fields))
  for (row, copies) in rows {
    for _ in 0..copies { records.add(letters(row)) }
  }

  records
}

fn letters(text: Str) -> List<Text> { text.char_list().map(letter => "{letter}") }

// With 20 copies of each row, these are the README's records.
pub fn garden(copies: Int) -> Records {
  var records = Records.new(["rain", "lawn", "shoes"])
  for _ in 0..copies {
    records.add(["yes", "wet", "muddy"])
    records.add(["yes", "wet", "clean"])
    records.add(["no", "wet", "muddy"])
    records.add(["no", "wet", "clean"])
    records.add(["no", "dry", "clean"])
    records.add(["no", "dry", "clean"])
  }

  records
}

// b agrees with a nine times in ten, and so does c with b.
pub fn chain() -> Records {
  records_of("abc", [
    ("000", 81),
    ("001", 9),
    ("011", 9),
    ("010", 1),
    ("111", 81),
    ("110", 9),
    ("100", 9),
    ("101", 1),
  ])
}

// a and b are independent, and c is usually 1 if either of them is.
pub fn collider() -> Records {
  records_of("abc", [
    ("000", 90),
    ("001", 10),
    ("011", 90),
    ("010", 10),
    ("101", 90),
    ("100", 10),
    ("111", 90),
    ("110", 10),
  ])
}
