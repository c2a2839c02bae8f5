// Times tables in which many sets of parents tie, each against a like table of random records.

import depends { Network, Problem, Records, Settings }
import random
import ./helpers { reversed }

fn table_of(field_count: Int, record_count: Int, record: fn(Int) -> List<Int>) -> Records {
  var records = Records.new(List.filled_by(field_count, field => "f{field}"))
  for at in 0..record_count { records.add(record(at).map(value => "{value}")) }
  records
}

// Each record has a 1 in just the field that's chosen for it.
fn indicators(field_count: Int, choose: fn(Int) -> Int) -> Records {
  table_of(field_count, 420 * field_count, at => {
    chosen = choose(at)
    List.filled_by(field_count, field => Int(field == chosen))
  })
}

// A Plackett-Burman design, with 100 records of each run.
fn experiment(prime: Int) -> Records {
  squares = List.filled_by(prime - 1, at => (at + 1) * (at + 1) % prime)
  table_of(prime, 100 * (prime + 1), at => {
    run = at / 100
    List.filled_by(prime, field => Int(run == prime or squares.has((field - run).floor_mod(prime))))
  })
}

fn random_records(field_count: Int, record_count: Int, categories: Int) -> Records {
  var rng = random.new(7)
  table_of(field_count, record_count, _ => List.filled_by(field_count, _ => rng.below(categories)))
}

fn timed(run: fn() -> Network fails Problem) -> (Duration, Network) {
  start = Clock.monotonic()
  network = run()
  (Clock.monotonic() - start, network)
}

// Other scripts run beside this one, so a pair of times is only too far apart if three in a row
// are.
fn run_within(
  factor: Int,
  tied: Records,
  like: Records,
  run: fn(Records) -> Network fails Problem,
) -> Network {
  for _ in 0..3 {
    (usual, _) = timed(() => run(like))
    (taken, network) = timed(() => run(tied))
    Console.print("{tied.size} records of {tied.fields.size} fields: {taken}, against {usual}")
    if taken <= usual * factor { return network }
  }

  panic("the table with ties took over {factor} times as long as its like table")
}

// Returns the usual network, and the one with its first unsettled link preferred the other way.
fn check_times(tied: Records, like: Records, settings: Settings) -> (Network, Network) {
  usual = check_learning(5, tied, like, settings)
  preferred = reversed(usual.unsettled[0])
  turned = check_learning(10, tied, like, Settings { ..settings, preferred: [preferred] })
  if not turned.unsettled.has(preferred) { panic("{preferred} wasn't followed") }
  (usual, turned)
}

fn check_learning(factor: Int, tied: Records, like: Records, settings: Settings) -> Network {
  network = run_within(factor, tied, like, records => depends.learn(records, settings))
  reported = run_within(factor, tied, like, records => {
    depends.learn_with_report(records, settings).network
  })

  if reported != network { panic("the report has the links {reported.links()}") }
  network
}

pub fn check_indicators(field_count: Int) -> (Network, Network) {
  var rng = random.new(7)
  like = indicators(field_count, _ => rng.below(field_count))
  check_times(indicators(field_count, at => at % field_count), like, Settings { max_parents: 3 })
}

pub fn check_experiment(prime: Int) -> (Network, Network) {
  like = random_records(prime, 100 * (prime + 1), categories: 2)
  check_times(experiment(prime), like, Settings { max_parents: 3 })
}

pub fn check_few_records(field_count: Int, record_count: Int, max_parents: Size) {
  _ = check_times(
    random_records(field_count, record_count, categories: 4),
    random_records(field_count, 10_000, categories: 4),
    Settings { max_parents, penalty: :per_parameter(0.0) },
  )
}

fn check_answer(network: Network, score: Str, link_count: Int) {
  links = network.links()
  if network.score.to_fixed(3) != score { panic("the score is {network.score}") }
  if links.size != link_count { panic("the links are {links}") }
  if network.unsettled != links { panic("the unsettled links are {network.unsettled}") }
}

fn main() {
  (usual, turned) = check_indicators(20)
  check_answer(usual, "-32735.981", 54)
  check_answer(turned, "-32735.981", 54)
  if not usual.has_link("f0", "f1") or not turned.has_link("f1", "f0") {
    panic("f0 and f1 are linked the wrong way")
  }

  check_answer(check_experiment(19).0, "-16011.748", 50)
  check_few_records(20, 10, max_parents: 3)
}
