// Compares the package with a plain search through every graph on a few fields. The model is
// written from the spec, uses floats, and shares no code with the package.

import depends { Link, Network, Records, Settings, learn }
import random
import ./helpers { link }

// Scores this close are a tie.
const tolerance = 1e-9

data Case { fields: List<Text>, rows: List<List<Text>>, settings: Settings }

// Each field is noise, a constant, or a sum of some others that's more or less noisy. There are few
// records, so ties are common.
fn random_rows(edit rng: random.Rng, width: Int) -> List<List<Text>> {
  var rows = List.filled(rng.between(1, 40), List.filled(width, 0))
  var order = List.filled_by(width, field => field)
  rng.shuffle(edit order)
  for at, field in order {
    causes = order[..at].filter(_ => rng.chance(0.5))
    categories = [1, 2, 2, 2, 2, 3, 3, 5][rng.below(8)]
    noise = if causes.is_empty() { 1.0 } else { [0.0, 0.1, 0.4][rng.below(3)] }
    for edit row in rows {
      total = causes.sum(cause => row[cause])
      row[field] = if rng.chance(noise) { rng.below(categories) } else { total % categories }
    }
  }

  rows.map(row => row.map(value => "{value}"))
}

fn random_case(seed: Int) -> Case {
  var rng = random.new(seed)
  fields = List.filled_by([1, 2, 3, 4, 4, 4][rng.below(6)], field => "f{field}")
  var settings = Settings { max_parents: [0, 1, 2, 2, 3, 3][rng.below(6)] }
  settings.penalty = match rng.below(5) {
    0 => :aic
    1 => :per_parameter(0.0)
    2 => :per_parameter(0.25)
    else => :bic
  }

  knowledge = [0.0, 0.05, 0.15][rng.below(3)]
  for to in fields {
    if rng.chance(knowledge) { settings.parent_limits[to] = rng.below(4) }
    for from in fields {
      if from != to and rng.chance(knowledge) { settings.required.push(link(from, to)) }
      if rng.chance(knowledge) { settings.forbidden.push(link(from, to)) }
    }
  }

  Case { fields, rows: random_rows(edit rng, fields.size), settings }
}

// Every set of links that has no link in both directions.
fn all_graphs(fields: [Text]) -> List<List<Link>> {
  var graphs: List<List<Link>> = [[]]
  for at, b in fields {
    for a in fields[..at] {
      graphs = graphs.flat_map(links => [links, links + [link(a, b)], links + [link(b, a)]])
    }
  }

  graphs
}

fn has_cycle(links: [Link]) -> Bool {
  // A link that no other leads to can't be on a cycle.
  rest = links.filter(one => links.any(other => other.to == one.from))
  if rest.size == links.size { not links.is_empty() } else { has_cycle(rest) }
}

fn Case.allows(self, links: [Link]) -> Bool {
  @settings.required.all(one => links.has(one))
    and not @settings.forbidden.any(one => links.has(one))
    and @fields.all(field => {
      links.count(one => one.to == field)
        <= (@settings.parent_limits.get(field) else @settings.max_parents)
    })
    and not has_cycle(links)
}

fn Case.values(self, row: [Text], fields: [Text]) -> List<Text> {
  fields.map(field => row[@fields.find(field) else panic("it's a field")])
}

fn Case.tally(self, fields: [Text]) -> Map<List<Text>, Int> {
  var counts = Map<List<Text>, Int>()
  for row in @rows { counts.increment(@values(row, fields)) }
  counts
}

fn Case.field_score(self, field: Text, parents: [Text]) -> F64 {
  var fit = 0.0
  margins = @tally(parents)
  for values, count in @tally(parents + [field]) {
    fit += F64(count) * (F64(count) / F64(margins[values[..parents.size]])).ln()
  }

  var parameters = @tally([field]).size - 1
  for parent in parents { parameters *= @tally([parent]).size }
  price = match @settings.penalty {
    :bic => F64(@rows.size).ln() / 2.0
    :aic => 1.0
    :per_parameter(given) => given
  }

  fit - price * F64(parameters)
}

type Model { case: Case, known: Map<(Text, List<Text>), F64> = Map() }

fn Model.score(edit self, links: [Link]) -> F64 {
  var total = 0.0
  for field in @case.fields {
    parents = links.filter(one => one.to == field).map(one => one.from)
    total += @known.get_or_insert_by((field, parents), () => @case.field_score(field, parents))
  }

  total
}

fn Model.needs_every_link(edit self, links: [Link]) -> Bool {
  score = @score(links)
  links.all(one => {
    @case.settings.required.has(one)
      or @score(links.filter(other => other != one)) < score - tolerance
  })
}

fn check_tables(case: Case, network: Network) {
  expect network.tables.map(counts => counts.field).sorted() == case.fields
  for counts in network.tables {
    tally = case.tally(counts.parents + [counts.field])
    expect counts.total() == case.rows.size and counts.cells.size == tally.size
    expect Map.of(counts.cells, cell => (cell.given + [cell.value], cell.count)) == tally
  }
}

fn check_against_model(case: Case) {
  allowed = all_graphs(case.fields).filter(links => case.allows(links))
  network = learn(Records.of(case.fields, case.rows), case.settings) catch _ {
    expect allowed.is_empty()
    return
  }

  var model = Model { case }
  best = allowed.map(links => model.score(links)).max() else panic("some graph is allowed")
  expect case.allows(network.links())
  expect (model.score(network.links()) - best).abs() < tolerance
  expect (network.score - best).abs() < tolerance
  expect model.needs_every_link(network.links())
  check_tables(case, network)

  answers = allowed.filter(links => {
    model.score(links) > best - tolerance and model.needs_every_link(links)
  })

  expect network.unsettled
    == network.links().filter(one => answers.any(links => links.has(link(one.to, one.from))))
}

test "the network is as good as any that a plain search finds" (seed: Int) {
  set_time_limit(120s)
  check_against_model(random_case(seed))
}

test "the same, on a fixed run of cases" {
  set_time_limit(120s)
  for seed in 0..400 { check_against_model(random_case(seed)) }
}

test "the order of the records makes no difference" (seed: Int) {
  case = random_case(seed)
  settings = Settings { ..case.settings, required: [] }
  expect learn(Records.of(case.fields, case.rows), settings)
    == learn(Records.of(case.fields, case.rows.reversed()), settings)
}
