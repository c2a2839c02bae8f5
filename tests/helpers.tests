// Small tables and shorthands that the tests share.

import depends { Link, Network, Records, Settings, learn }
import tasks

pub fn link(from: Str, to: Str) -> Link { Link { from, to } }

pub fn reversed(one: Link) -> Link { link(one.to, one.from) }

// In a test, CPU time is a count of calls and loop passes, so a limit holds on any machine.
pub fn learn_within(work: Duration, records: Records, settings: Settings) -> Network {
  tasks.isolated(limits: tasks.Limits { cpu: :total(work) }, () => learn(records, settings))
}

// Each character of `fields` names a field. A row has a character for each, and a number of copies.
pub fn records_of(fields: Str, rows: [(Str, Int)]) -> Records {
  var records = Records.new(letters(fields))
  for (row, copies) in rows {
    for _ in 0..copies { records.add(letters(row)) }
  }

  records
}

fn letters(text: Str) -> List<Text> { text.char_list().map(letter => "{letter}") }

// With 20 copies of each row, these are the README's records.
pub fn garden(copies: Int) -> Records { Records.of(["rain", "lawn", "shoes"], garden_rows(copies)) }

pub fn garden_rows(copies: Int) -> List<List<Text>> {
  days: List<List<Text>> = [
    ["yes", "wet", "muddy"],
    ["yes", "wet", "clean"],
    ["no", "wet", "muddy"],
    ["no", "wet", "clean"],
    ["no", "dry", "clean"],
    ["no", "dry", "clean"],
  ]

  days.flat_map(day => List.filled(copies, day))
}

// b agrees with a nine times in ten, and so does c with b.
pub fn chain() -> Records {
  records_of("abc", [
    ("000", 81),
    ("001", 9),
    ("011", 9),
    ("010", 1),
    ("111", 81),
    ("110", 9),
    ("100", 9),
    ("101", 1),
  ])
}

// a and b are independent, and c is usually 1 if either of them is.
pub fn collider() -> Records {
  records_of("abc", [
    ("000", 90),
    ("001", 10),
    ("011", 90),
    ("010", 10),
    ("101", 90),
    ("100", 10),
    ("111", 90),
    ("110", 10),
  ])
}

// Any of these fields follows from the other two, which are independent.
pub fn parity() -> Records {
  records_of("abc", [("000", 20), ("011", 20), ("101", 20), ("110", 20)])
}

// a and b are independent, and c is 1 just if either of them is.
pub fn a_or_b() -> Records {
  records_of("abc", [("000", 20), ("011", 20), ("101", 20), ("111", 20)])
}

// Each of 200 cities is in one of 50 countries. The countries are merged into `areas`.
pub fn places(record_count: Int, areas: Int = 50) -> Records {
  Records.of(["city", "country"], List.filled_by(record_count, record => {
    ["{record % 200}", "{record % 200 / 4 % areas}"].list()
  }))
}
