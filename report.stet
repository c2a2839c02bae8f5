// Tells how far to trust each link of a network, and each gap in it.

part of depends

pub type Report {
  pub readonly network: Network,
  // Each pair once: the first field with the second, the first with the third, and so on.
  pub readonly pairs: List<Pair>,
  // A table with one field has no pair to name it.
  fields: List<Text>,
}

// Two fields, and what each of their three choices costs.
pub type Pair {
  pub readonly first: Text,
  pub readonly second: Text,
  pub readonly first_to_second: Cost,
  pub readonly second_to_first: Cost,
  pub readonly apart: Cost,
}

// A loss is how far the best score would fall if the choice were added to the settings. If `learn`
// would refuse those settings, the choice is ruled out by the problem that it would fail with.
pub type Cost = loss(F64) | ruled_out(Problem)

pub Cost is Shown {
  fn text(self) -> Text {
    match self {
      :loss(amount) => amount.to_fixed(4)
      :ruled_out(problem) => "ruled out ({problem})"
    }
  }
}

pub type PairError = unknown_field(Text) | same_field(Text)

pub PairError is Shown {
  fn text(self) -> Text {
    match self {
      :unknown_field(name) => "no field is named {name}"
      :same_field(name) => "{name} can't be paired with itself"
    }
  }
}

// Returns the pair with its fields in the order that's asked for, so `first_to_second` is always
// the cost of first -> second.
pub fn Report.pair(self, first: Str, second: Str) -> Pair fails PairError {
  if not @fields.has(first) { fail :unknown_field(first) }
  if not @fields.has(second) { fail :unknown_field(second) }
  if first == second { fail :same_field(first) }

  for pair in @pairs {
    if pair.first == first and pair.second == second { return pair }
    if pair.first == second and pair.second == first { return pair.turned() }
  }

  panic("every pair of fields is listed")
}

fn Pair.turned(self) -> Pair {
  Pair {
    first: @second,
    second: @first,
    first_to_second: @second_to_first,
    second_to_first: @first_to_second,
    apart: @apart,
  }
}

// Returns the network that `learn` would, with the costs for every pair of fields. It fails just as
// `learn` would.
pub fn learn_with_report(records: Records, settings: Settings) -> Report fails Problem {
  study = Study.run(records, settings)
  network = study.network(records)
  costing = Costing.run(study)

  var pairs = List<Pair>()
  for first in 0..records.fields.size {
    for second in first + 1..records.fields.size {
      pairs.push(costing.of_pair(first, second, records.fields, settings))
    }
  }

  Report { network, pairs, fields: records.fields }
}

fn Costing.of_pair(self, a: Field, b: Field, fields: [Text], settings: Settings) -> Pair {
  (first, second) = (fields[a], fields[b])
  (forward, backward) = (Link { from: first, to: second }, Link { from: second, to: first })
  Pair {
    first,
    second,
    first_to_second: cost(@of_link(a, b), fields, settings, required: [forward]),
    second_to_first: cost(@of_link(b, a), fields, settings, required: [backward]),
    apart: cost(@of_apart(a, b), fields, settings, forbidden: [forward, backward]),
  }
}

// A choice has no loss if no network can follow it. Adding its links to the settings then says why.
fn cost(
  loss: F64?,
  fields: [Text],
  settings: Settings,
  required: List<Link> = [],
  forbidden: List<Link> = [],
) -> Cost {
  if loss is some(amount) { return :loss(amount) }
  stricter = Settings {
    ..settings,
    required: settings.required + required,
    forbidden: settings.forbidden + forbidden,
  }

  _ = stricter.parent_rules(fields) catch problem { return :ruled_out(problem) }
  panic("settings that no network can follow are refused")
}
