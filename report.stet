// Tells how far to trust each link of a network, and each gap in it.

part of depends

pub type Report {
  pub readonly network: Network,
  // Each pair once: the first field with the second, the first with the third, and so on.
  pub readonly pairs: List<Pair>,
  // A table with one field has no pair to name it.
  fields: List<Text>,
}
  claim lists_pairs(@pairs, @fields, @fields.size, 0)

// Two fields, and what each of their three choices costs.
pub type Pair {
  pub readonly first: Text,
  pub readonly second: Text,
  pub readonly first_to_second: Cost,
  pub readonly second_to_first: Cost,
  pub readonly apart: Cost,
}

// A loss is how far the best score would fall if the choice were added to the settings. If `learn`
// would refuse those settings, the choice is ruled out by the problem that it would fail with.
pub type Cost = loss(F64) | ruled_out(Problem)

pub Cost is Shown {
  fn text(self) -> Text {
    match self {
      :loss(amount) => amount.to_fixed(4)
      :ruled_out(problem) => "ruled out ({problem})"
    }
  }
}

pub type PairError = unknown_field(Text) | same_field(Text)

pub PairError is Shown {
  fn text(self) -> Text {
    match self {
      :unknown_field(name) => "no field is named {name}"
      :same_field(name) => "{name} can't be paired with itself"
    }
  }
}

// Returns the pair with its fields in the order that's asked for, so `first_to_second` is always
// the cost of first -> second.
pub fn Report.pair(self, first: Str, second: Str) -> Pair fails PairError {
  claim succeeds == (@has_field(first) and @has_field(second) and first != second)
  claim if succeeds { result.first == first and result.second == second }
  claim if succeeds {
    any listed in @pairs { is_same_pair(result, listed) }
  }

  if not @fields.has(first) { fail :unknown_field(first) }
  if not @fields.has(second) { fail :unknown_field(second) }
  if first == second { fail :same_field(first) }

  for pair in @pairs {
    if pair.first == first and pair.second == second { return pair }
    if pair.first == second and pair.second == first { return pair.turned() }
  }

  panic("every pair of fields is listed")
}

fn Pair.turned(self) -> Pair {
  Pair {
    first: @second,
    second: @first,
    first_to_second: @second_to_first,
    second_to_first: @first_to_second,
    apart: @apart,
  }
}

// Returns the network that `learn` would, with the costs for every pair of fields. It fails just as
// `learn` would.
pub fn learn_with_report(records: Records, settings: Settings) -> Report fails Problem {
  spec question = Question { records, settings }

  claim succeeds == (learn(records, settings) returns _)
  claim if succeeds { identical(result.network, learn(records, settings)) }
  claim if succeeds {
    every name: Text { result.has_field(name) == records.fields.has(name) }
  }

  claim if succeeds {
    lists_pairs(result.pairs, records.fields, records.fields.size, 0)
  }

  claim if succeeds and logs_rise_to(records.size) {
    every pair in result.pairs { has_true_costs(pair, question) }
  }

  // The report never tells against the network: what that does with a pair costs nothing.
  claim if succeeds and logs_rise_to(records.size) {
    every pair in result.pairs { reports_no_loss(pair.chosen_by(result.network)) }
  }

  study = Study.run(records, settings)
  network = study.network(records)
  costing = Costing.run(study, proof_only(question))

  var pairs = List<Pair>()
  for first in 0..records.fields.size {
    invariant every pair in pairs { is_priced(pair, question) }

    for second in first + 1..records.fields.size {
      invariant lists_pairs(pairs, records.fields, first, second)

      pairs.push(costing.of_pair(first, second, records.fields, settings))
    }
  }

  proof pairs_are_right(study, question, network, study.families, pairs)
  Report { network, pairs, fields: records.fields }
}

fn Costing.of_pair(self, a: Field, b: Field, fields: [Text], settings: Settings) -> Pair {
  proved require a != b and fields == @question.records.fields
  claim result.first == fields[a] and result.second == fields[b]
  claim is_priced(result, @question)

  (first, second) = (fields[a], fields[b])
  (forward, backward) = (Link { from: first, to: second }, Link { from: second, to: first })
  Pair {
    first,
    second,
    first_to_second: cost(@of_link(a, b), fields, settings, required: [forward]),
    second_to_first: cost(@of_link(b, a), fields, settings, required: [backward]),
    apart: cost(@of_apart(a, b), fields, settings, forbidden: [forward, backward]),
  }
}

// A choice has no loss if no network can follow it. Adding its links to the settings then says why.
fn cost(
  loss: F64?,
  fields: [Text],
  settings: Settings,
  required: List<Link> = [],
  forbidden: List<Link> = [],
) -> Cost {
  claim identical(result.amount(), loss)

  if loss is some(amount) { return :loss(amount) }
  stricter = Settings {
    ..settings,
    required: settings.required + required,
    forbidden: settings.forbidden + forbidden,
  }

  _ = stricter.validate(fields) catch problem { return :ruled_out(problem) }
  panic("settings that no network can follow are refused")
}

// Each cost is the one that's found by adding its choice to the settings.
spec fn has_true_costs(pair: Pair, question: Question) -> Bool {
  opaque

  forward = Link { from: pair.first, to: pair.second }
  backward = Link { from: pair.second, to: pair.first }
  question.is_cost(pair.first_to_second.amount(), [forward], [])
    and question.is_cost(pair.second_to_first.amount(), [backward], [])
    and question.is_cost(pair.apart.amount(), [], [forward, backward])
}

spec fn Cost.amount(self) -> F64? {
  if self is :loss(amount) { amount } else { none }
}

// Every pair of fields is there, up to the one at these positions.
spec fn lists_pairs(pairs: [Pair], fields: [Text], first: Int, second: Int) -> Bool {
  every b in 0..fields.size {
    every a in 0..b {
      if a < first or (a == first and b < second) {
        any pair in pairs { pair.first == fields[a] and pair.second == fields[b] }
      }
    }
  }
}

spec fn Report.has_field(self, name: Str) -> Bool { @fields.has(name) }

// They have the same fields, in either order, and each link has the same cost in both.
spec fn is_same_pair(one: Pair, other: Pair) -> Bool {
  identical(one, other)
    or (one.first == other.second
      and one.second == other.first
      and identical(one.first_to_second, other.second_to_first)
      and identical(one.second_to_first, other.first_to_second)
      and identical(one.apart, other.apart))
}

spec fn Pair.chosen_by(self, network: Network) -> Cost {
  if network.has_link(@first, @second) {
    @first_to_second
  } else if network.has_link(@second, @first) {
    @second_to_first
  } else {
    @apart
  }
}

spec fn reports_no_loss(cost: Cost) -> Bool { cost is :loss(amount) and reports(amount, 0) }
