// Compares the package with a plain search through every graph on a few fields. The model is
// written from the spec, uses floats, and shares no code with the package.

import depends { Cost, Link, Network, Records, Settings, learn, learn_with_report }
import ./cases { Case, check_tables, random_case, tolerance }
import ./helpers { link, reversed }

fn small_case(seed: Int) -> Case {
  random_case(seed, widths: [1, 2, 3, 4, 4, 4], limits: [0, 1, 2, 2, 3, 3], knowledge: [
    0.0, 0.05, 0.15,
  ])
}

// Every set of links that has no link in both directions.
fn all_graphs(fields: [Text]) -> List<List<Link>> {
  var graphs: List<List<Link>> = [[]]
  for at, b in fields {
    for a in fields[..at] {
      graphs = graphs.flat_map(links => [links, links + [link(a, b)], links + [link(b, a)]])
    }
  }

  graphs
}

fn field_score(case: Case, field: Text, parents: [Text]) -> F64 {
  var fit = 0.0
  margins = case.tally(parents)
  for values, count in case.tally(parents + [field]) {
    fit += F64(count) * (F64(count) / F64(margins[values[..parents.size]])).ln()
  }

  var parameters = case.tally([field]).size - 1
  for parent in parents { parameters *= case.tally([parent]).size }
  fit - case.price() * F64(parameters)
}

type Model { case: Case, known: Map<(Text, List<Text>), F64> = Map() }

fn Model.score(edit self, links: [Link]) -> F64 {
  var total = 0.0
  for field in @case.fields {
    parents = links.filter(one => one.to == field).map(one => one.from)
    total += @known.get_or_insert_by((field, parents), () => field_score(@case, field, parents))
  }

  total
}

// Every allowed graph that has only some of these links scores worse.
fn Model.needs_every_link(edit self, links: [Link], allowed: [List<Link>]) -> Bool {
  score = @score(links)
  allowed.all(fewer => {
    is_part = fewer.size < links.size and fewer.all(one => links.has(one))
    not is_part or @score(fewer) < score - tolerance
  })
}

fn check_against_model(case: Case) {
  allowed = all_graphs(case.fields).filter(links => case.allows(links))
  network = learn(Records.of(case.fields, case.rows), case.settings) catch _ {
    expect allowed.is_empty()
    return
  }

  var model = Model { case }
  best = allowed.map(links => model.score(links)).max() else panic("some graph is allowed")
  expect case.allows(network.links())
  expect (model.score(network.links()) - best).abs() < tolerance
  expect (network.score - best).abs() < tolerance
  expect model.needs_every_link(network.links(), allowed)
  check_tables(case, network)

  answers = allowed.filter(links => {
    model.score(links) > best - tolerance and model.needs_every_link(links, allowed)
  })

  expect network.unsettled
    == network.links().filter(one => answers.any(links => links.has(reversed(one))))
  check_preferences(case, network, answers)
}

// No right answer comes closer to the preferences, as NOTES.md ranks them.
fn check_preferences(case: Case, network: Network, answers: [List<Link>]) {
  usual = learn(Records.of(case.fields, case.rows), Settings { ..case.settings, preferred: [] })
  preferred = case.settings.preferred
  expect shortfall(network.links(), preferred, usual, answers)
    == answers.map(links => shortfall(links, preferred, usual, answers)).min()
  if not usual.unsettled.any(one => preferred.has(reversed(one))) { expect network == usual }
}

fn shortfall(
  links: [Link],
  preferred: [Link],
  usual: Network,
  answers: [List<Link>],
) -> (Int, Int, Int, Int) {
  unsettled = links.filter(one => answers.any(other => other.has(reversed(one))))
  wanted = preferred.filter(one => usual.unsettled.has(one) or usual.unsettled.has(reversed(one)))
  added = links.filter(one => not usual.links().has(one) and not usual.links().has(reversed(one)))
  changed = usual.links().filter(one => not links.has(one))
  (
    unsettled.count(one => preferred.has(reversed(one))),
    wanted.count(one => not links.has(one)),
    added.size + changed.count(one => not usual.unsettled.has(one)),
    changed.size,
  )
}

test "the network is as good as any that a plain search finds" (seed: Int) {
  set_time_limit(120s)
  check_against_model(small_case(seed))
}

test "on 400 fixed cases, the network is as good as any that a plain search finds" {
  set_time_limit(120s)
  for seed in 0..400 { check_against_model(small_case(seed)) }
}

test "preferences give a best network, and no other best one follows them better" (seed: Int) {
  set_time_limit(120s)
  check_against_model(small_case(seed).with_preferences(seed))
}

test "on 400 fixed cases, preferences give the best network that follows them most closely" {
  set_time_limit(120s)
  for seed in 0..400 { check_against_model(small_case(seed).with_preferences(seed)) }
}

// Few cases have a settled link that the other preferences make a choice about. This one does.
test "preferring a settled link's own direction gives it no more weight" {
  check_against_model(small_case(6610).with_preferences(6610))
}

test "the order of the records makes no difference" (seed: Int) {
  case = small_case(seed)
  settings = Settings { ..case.settings, required: [] }
  expect learn(Records.of(case.fields, case.rows), settings)
    == learn(Records.of(case.fields, case.rows.reversed()), settings)
}

// `scores` are those of the allowed graphs that make the choice.
fn check_cost(cost: Cost, scores: [F64], best: F64) {
  if scores.max() is some(top) {
    expect cost is :loss(amount) and (amount - (best - top)).abs() < tolerance
  } else {
    expect cost is :ruled_out(_)
  }
}

fn check_report_against_model(case: Case) {
  var model = Model { case }
  allowed = all_graphs(case.fields).filter(links => case.allows(links))
  scored = allowed.map(links => (links, model.score(links)))
  report = learn_with_report(Records.of(case.fields, case.rows), case.settings) catch _ {
    expect allowed.is_empty()
    return
  }

  best = scored.map(graph => graph.1).max() else panic("some graph is allowed")
  expect report.pairs.size == case.fields.size * (case.fields.size - 1) / 2
  for pair in report.pairs {
    (forward, backward) = (link(pair.first, pair.second), link(pair.second, pair.first))
    for (cost, shape) in [
      (pair.first_to_second, (true, false)),
      (pair.second_to_first, (false, true)),
      (pair.apart, (false, false)),
    ] {
      matching = scored.filter(((links, _)) => (links.has(forward), links.has(backward)) == shape)
      check_cost(cost, matching.map(graph => graph.1), best)
    }
  }
}

test "a choice costs what the best graph that makes it loses, unless there's no such graph" (
  seed: Int,
) {
  set_time_limit(120s)
  check_report_against_model(small_case(seed))
}

test "on 400 fixed cases, a choice costs what the best graph that makes it loses" {
  set_time_limit(120s)
  for seed in 0..400 { check_report_against_model(small_case(seed)) }
}
