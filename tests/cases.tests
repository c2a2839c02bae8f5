// Random tables and settings for the models to solve, and what the spec allows of an answer.

import depends { Link, Network, Settings }
import random
import ./helpers { link }

// Scores this close are a tie.
pub const tolerance = 1e-9

pub data Case { fields: List<Text>, rows: List<List<Text>>, settings: Settings }

// Each field is noise, a constant, or a sum of some others that's more or less noisy. There are few
// records, so ties are common.
fn random_rows(edit rng: random.Rng, width: Int) -> List<List<Text>> {
  var rows = List.filled(rng.between(1, 40), List.filled(width, 0))
  var order = List.filled_by(width, field => field)
  rng.shuffle(edit order)
  for at, field in order {
    causes = order[..at].filter(_ => rng.chance(0.5))
    categories = [1, 2, 2, 2, 2, 3, 3, 5][rng.below(8)]
    noise = if causes.is_empty() { 1.0 } else { [0.0, 0.1, 0.4][rng.below(3)] }
    for edit row in rows {
      total = causes.sum(cause => row[cause])
      row[field] = if rng.chance(noise) { rng.below(categories) } else { total % categories }
    }
  }

  rows.map(row => row.map(value => "{value}"))
}

// Draws a number of fields, a limit on parents, and the chance of each instruction from these
// lists.
pub fn random_case(seed: Int, widths: [Int], limits: [Size], knowledge: [F64]) -> Case {
  var rng = random.new(seed)
  fields = List.filled_by(widths[rng.below(widths.size)], field => "f{field}")
  var settings = Settings { max_parents: limits[rng.below(limits.size)] }
  settings.penalty = match rng.below(5) {
    0 => :aic
    1 => :per_parameter(0.0)
    2 => :per_parameter(0.25)
    else => :bic
  }

  chance = knowledge[rng.below(knowledge.size)]
  for to in fields {
    if rng.chance(chance) { settings.parent_limits[to] = rng.below(4) }
    for from in fields {
      if from != to and rng.chance(chance) { settings.required.push(link(from, to)) }
      if rng.chance(chance) { settings.forbidden.push(link(from, to)) }
    }
  }

  Case { fields, rows: random_rows(edit rng, fields.size), settings }
}

// Prefers a direction for a few of the pairs, or for most or all, with no care for cycles.
pub fn Case.with_preferences(self, seed: Int) -> Case {
  var rng = random.new(~seed), preferred = List<Link>()
  chance = [0.2, 0.6, 1.0][rng.below(3)]
  for at, a in @fields {
    for b in @fields[..=at] {
      if rng.chance(chance) {
        preferred.push(if rng.chance(0.7) { link(a, b) } else { link(b, a) })
      }
    }
  }

  Case { ..self, settings: Settings { ..@settings, preferred } }
}

fn has_cycle(links: [Link]) -> Bool {
  // A link that no other leads to can't be on a cycle.
  rest = links.filter(one => links.any(other => other.to == one.from))
  if rest.size == links.size { not links.is_empty() } else { has_cycle(rest) }
}

pub fn Case.allows(self, links: [Link]) -> Bool {
  @settings.required.all(one => links.has(one))
    and not @settings.forbidden.any(one => links.has(one))
    and @fields.all(field => {
      links.count(one => one.to == field)
        <= (@settings.parent_limits.get(field) else @settings.max_parents)
    })
    and not has_cycle(links)
}

pub fn Case.value_of(self, row: [Text], field: Text) -> Text {
  row[@fields.find(field) else panic("it's a field")]
}

pub fn Case.tally(self, fields: [Text]) -> Map<List<Text>, Int> {
  var counts = Map<List<Text>, Int>()
  for row in @rows { counts.increment(fields.map(field => @value_of(row, field))) }
  counts
}

pub fn Case.price(self) -> F64 {
  match @settings.penalty {
    :bic => F64(@rows.size).ln() / 2.0
    :aic => 1.0
    :per_parameter(given) => given
  }
}

pub fn check_tables(case: Case, network: Network) {
  expect network.tables.map(counts => counts.field).sorted() == case.fields.sorted()
  for counts in network.tables {
    tally = case.tally(counts.parents + [counts.field])
    expect counts.total() == case.rows.size and counts.cells.size == tally.size
    expect Map.of(counts.cells, cell => (cell.given + [cell.value], cell.count)) == tally
  }
}
