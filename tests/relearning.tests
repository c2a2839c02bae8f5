// Checks a report the slow way, by adding each choice to the settings and learning again.

import depends { Cost, Network, Problem, Records, Report, Settings, learn, learn_with_report }
import ./cases { Case, random_case, tolerance }
import ./helpers { link }

fn check_cost(cost: Cost, records: Records, stricter: Settings, network: Network) {
  again = learn(records, stricter) catch problem {
    expect cost == :ruled_out(problem)
    return
  }

  lost = network.score - again.score
  if lost < tolerance {
    expect cost == :loss(0.0)
  } else {
    expect cost is :loss(amount) and (amount - lost).abs() < tolerance
  }
}

fn check_pair(report: Report, a: Text, b: Text, records: Records, settings: Settings) {
  (pair, network) = (report.pair(a, b), report.network)
  required = settings.required + [link(a, b)]
  check_cost(pair.first_to_second, records, Settings { ..settings, required }, network)
  forbidden = settings.forbidden + [link(a, b), link(b, a)]
  check_cost(pair.apart, records, Settings { ..settings, forbidden }, network)

  // The network's own choices cost nothing, and nor does reversing an unsettled link.
  if network.has_link(a, b) or network.unsettled.has(link(b, a)) {
    expect pair.first_to_second == :loss(0.0)
  }

  if not network.has_link(a, b) and not network.has_link(b, a) { expect pair.apart == :loss(0.0) }
  for margin in [0.0, 3.0] {
    expect pair.verdict(margin) == report.pair(b, a).verdict(margin)
  }
}

fn check_by_learning_again(case: Case) {
  records = Records.of(case.fields, case.rows)
  report = learn_with_report(records, case.settings) catch problem {
    expect refusal(records, case.settings) == problem
    return
  }

  expect report.network == learn(records, case.settings)

  var order = List<(Text, Text)>()
  for at, a in case.fields {
    for b in case.fields[at + 1..] {
      order.push((a, b))
      check_pair(report, a, b, records, case.settings)
      check_pair(report, b, a, records, case.settings)
    }
  }

  expect report.pairs.map(pair => (pair.first, pair.second)) == order
}

fn refusal(records: Records, settings: Settings) -> Problem? {
  _ = learn(records, settings) catch problem { return problem }
  none
}

fn case_of(seed: Int, widths: [Int]) -> Case {
  random_case(seed, widths, limits: [1, 2, 3, 4, 9], knowledge: [0.0, 0.03, 0.08])
}

test "each cost is what learning again loses, and each refusal is the one that it gives" (
  seed: Int,
) {
  set_time_limit(120s)
  check_by_learning_again(case_of(seed, [2, 3, 4, 5, 6, 7]))
}

test "on 12 fixed cases with ten fields, each cost and refusal is that of learning again" {
  set_time_limit(120s)
  check_by_learning_again(case_of(each(0..12), [10]))
}
