// Compares the package with a model on up to a dozen fields, where there are too many graphs to
// try. The model scores every set of parents, in floats. It finds the unsettled links by solving
// the case again with each link reversed. A set of fields is an Int, with a bit for each.

import depends { Link, Records, learn }
import ./cases { Case, check_tables, random_case, tolerance }
import ./helpers { link }

const ruled_out = -F64.infinity()

fn members(set: Int) -> List<Int> {
  var found = List<Int>(), field = 0
  while set >> field > 0 {
    if has(set, field) { found.push(field) }
    field += 1
  }

  found
}

fn has(set: Int, field: Int) -> Bool { (set >> field) & 1 == 1 }

fn without(set: Int, field: Int) -> Int { set & ~(1 << field) }

fn position(case: Case, field: Text) -> Int { case.fields.find(field) else panic("it's a field") }

fn parents_in(case: Case, links: [Link], child: Int) -> Int {
  List.filled_by(case.fields.size, field => field).sum(field => {
    Int(links.has(link(case.fields[field], case.fields[child]))) << field
  })
}

// For each set of fields, the log-likelihood of the records' values in those fields.
fn joint_fits(case: Case) -> List<F64> {
  // A row has four bits for each field, so a mask picks out its values in a set.
  packed = case.rows.map(row => {
    var bits = 0
    for field, value in row {
      bits += (value.to_int() else panic("it's a digit")) << (4 * field)
    }

    bits
  })

  List.filled_by(1 << case.fields.size, set => {
    mask = members(set).sum(field => 0xf << (4 * field))
    var counts = Map<Int, Int>()
    for row in packed { counts.increment(row & mask) }
    counts.values().sum(count => F64(count) * (F64(count) / F64(packed.size)).ln())
  })
}

// A field's score with each set of parents, unless the settings rule that set out.
fn field_scores(case: Case, fits: [F64], child: Int) -> List<F64> {
  required = parents_in(case, case.settings.required, child)
  barred = parents_in(case, case.settings.forbidden, child) | (1 << child)
  limit = case.settings.parent_limits.get(case.fields[child]) else case.settings.max_parents
  categories = case.fields.map(field => case.tally([field]).size)
  List.filled_by(fits.size, set => {
    if set & required != required or set & barred != 0 { return ruled_out }
    parents = members(set)
    if parents.size > limit { return ruled_out }
    var parameters = categories[child] - 1
    for parent in parents { parameters *= categories[parent] }
    fits[set | (1 << child)] - fits[set] - case.price() * F64(parameters)
  })
}

// For each set of fields, the best score of any of its subsets.
fn best_within(scores: [F64]) -> List<F64> {
  var best = copy scores, bit = 1
  while bit < best.size {
    for set in 0..best.size {
      if set & bit != 0 { best[set] = max(best[set], best[set - bit]) }
    }

    bit *= 2
  }

  best
}

// The best score of any order of the fields, when each takes its parents from those before it.
fn best_total(within: [List<F64>]) -> F64 {
  var totals = List.filled(1 << within.size, ruled_out)
  totals[0] = 0.0
  for set in 0..totals.size {
    for next, own in within {
      if has(set, next) { continue }
      grown = set | (1 << next)
      totals[grown] = max(totals[grown], totals[set] + own[set])
    }
  }

  totals[totals.size - 1]
}

// Every smaller set of parents that's allowed scores worse.
fn is_lean(set: Int, scores: [F64], within: [F64]) -> Bool {
  scores[set] > ruled_out
    and members(set).all(parent => within[without(set, parent)] < scores[set] - tolerance)
}

fn check_against_model(case: Case) {
  fits = joint_fits(case)
  scores = List.filled_by(case.fields.size, child => field_scores(case, fits, child))
  within = scores.map(own => best_within(own))
  best = best_total(within)
  network = learn(Records.of(case.fields, case.rows), case.settings) catch _ {
    expect best == ruled_out
    return
  }

  links = network.links()
  expect case.allows(links)
  check_tables(case, network)

  var total = 0.0
  for child, own in scores {
    parents = parents_in(case, links, child)
    expect is_lean(parents, own, within[child])
    total += own[parents]
  }

  expect (total - best).abs() < tolerance and (network.score - best).abs() < tolerance
  expect network.unsettled == links.filter(one => {
    (child, parent) = (position(case, one.from), position(case, one.to))
    var reversed = copy within
    reversed[child] = best_within(List.filled_by(fits.size, set => {
      is_usable = has(set, parent) and is_lean(set, scores[child], within[child])
      if is_usable { scores[child][set] } else { ruled_out }
    }))

    best_total(reversed) > best - tolerance
  })
}

fn wide_case(seed: Int, widths: [Int]) -> Case {
  random_case(seed, widths, limits: [1, 2, 3, 4, 5, 11], knowledge: [0.0, 0.02, 0.05])
}

test "on five to nine fields, the network and its unsettled links are the model's" (seed: Int) {
  set_time_limit(120s)
  check_against_model(wide_case(seed, [5, 6, 7, 8, 9]))
}

test "with preferences, the network and its unsettled links are the wide model's" (seed: Int) {
  set_time_limit(120s)
  check_against_model(wide_case(seed, [5, 6, 7, 8, 9]).with_preferences(seed))
}

test "on 40 fixed cases with a dozen fields, the network and its unsettled links are the model's" {
  set_time_limit(120s)
  check_against_model(wide_case(each(0..40), [12]))
}
