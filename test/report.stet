// Times the report against learning alone, at the sizes where it may take ten times as long.

import depends { Link, Settings }
import ./helpers { chain }

// The chain's first link is required, which makes a firm arrow of each link after it.
pub fn check_chain(field_count: Int, record_count: Int) {
  source = chain(field_count, categories: 3, fidelity: 0.6)
  (records, links) = (source.sample(record_count, seed: 4), source.links())
  settings = Settings { max_parents: 3, required: [links[0]] }

  start = Clock.monotonic()
  network = depends.learn(records, settings)
  learned = Clock.monotonic()
  report = depends.learn_with_report(records, settings)
  (learning, reporting) = (learned - start, Clock.monotonic() - learned)
  if reporting > learning * 10 {
    panic("the report took {reporting}, and learning {learning}")
  }

  if report.network != network { panic("the report has the links {report.network.links()}") }
  for pair in report.pairs {
    link = Link { from: pair.first, to: pair.second }
    if pair.verdict() != if links.has(link) { :firm_arrow(link) } else { :firmly_apart } {
      panic("{pair.first} and {pair.second} are {pair.verdict()}")
    }
  }
}

fn main() {
  check_chain(13, 1_000_000)
  check_chain(20, 10_000)
}
