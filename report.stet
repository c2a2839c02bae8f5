// Tells how far to trust each link of a network, and each gap in it.

part of depends

pub type Report {
  pub readonly network: Network,
  // Each pair once: the first field with the second, the first with the third, and so on.
  pub readonly pairs: List<Pair>,
}

// Two fields, and what each of their three choices costs.
pub type Pair {
  pub readonly first: Text,
  pub readonly second: Text,
  pub readonly first_to_second: Cost,
  pub readonly second_to_first: Cost,
  pub readonly apart: Cost,
}

// A loss is how far the best score would fall if the choice were added to the settings. If `learn`
// would refuse those settings, the choice is ruled out by the problem that it would fail with.
pub type Cost = loss(F64) | ruled_out(Problem)

pub Cost is Shown {
  fn text(self) -> Text {
    match self {
      :loss(amount) => amount.to_fixed(4)
      :ruled_out(problem) => "ruled out ({problem})"
    }
  }
}

// Returns the network that `learn` would, with the costs for every pair of fields. It fails just as
// `learn` would.
pub fn learn_with_report(records: Records, settings: Settings) -> Report fails Problem {
  study = Study.run(records, settings)
  network = study.network(records)
  costing = Costing.run(study)

  var pairs = List<Pair>()
  for first in 0..records.fields.size {
    for second in first + 1..records.fields.size {
      pairs.push(costing.pair(first, second, records.fields, settings))
    }
  }

  Report { network, pairs }
}

fn Costing.pair(self, a: Field, b: Field, fields: [Text], settings: Settings) -> Pair {
  (first, second) = (fields[a], fields[b])
  (forward, backward) = (Link { from: first, to: second }, Link { from: second, to: first })
  Pair {
    first,
    second,
    first_to_second: cost(@of_link(a, b), fields, settings, required: [forward]),
    second_to_first: cost(@of_link(b, a), fields, settings, required: [backward]),
    apart: cost(@of_apart(a, b), fields, settings, forbidden: [forward, backward]),
  }
}

// A choice has no loss if no network can follow it. Adding its links to the settings then says why.
fn cost(
  loss: F64?,
  fields: [Text],
  settings: Settings,
  required: List<Link> = [],
  forbidden: List<Link> = [],
) -> Cost {
  if loss is some(amount) { return :loss(amount) }
  stricter = Settings {
    ..settings,
    required: settings.required + required,
    forbidden: settings.forbidden + forbidden,
  }

  _ = stricter.parent_rules(fields) catch problem { return :ruled_out(problem) }
  panic("settings that no network can follow are refused")
}
