// Learns known networks from a long table and from wide ones.

import depends { Settings }
import ./helpers { Source, chain, reversed }

// From the third on, a field usually has the higher of two earlier fields' values.
fn true_parents(field: Int) -> List<Int> {
  if field < 2 { [] } else { [(field - 1) / 2, field - 1] }
}

fn check_recovery(field_count: Int, record_count: Int) {
  source = Source {
    parents: List.filled_by(field_count, true_parents),
    categories: 3,
    fidelity: 0.6,
  }

  records = source.sample(record_count, seed: 1)
  fields = records.fields
  network = depends.learn(records, Settings { max_parents: 3 })
  for field, name in fields {
    counts = network.table_of(name) else panic("{name} has no table")
    if counts.total() != record_count { panic("{name}'s table adds up to {counts.total()}") }
    if counts.parents != true_parents(field).map(parent => fields[parent]) {
      panic("{name} has the parents {counts.parents}")
    }
  }
}

// A chain could run either way, unless the direction of an earlier link is known.
fn check_chain(field_count: Int, known: Int) {
  source = chain(field_count, categories: 2, fidelity: 0.7)
  (records, links) = (source.sample(5_000, seed: 2), source.links())
  network = depends.learn(records, Settings { max_parents: 2, required: [links[known]] })
  if network.links() != links { panic("the chain has the links {network.links()}") }
  if network.unsettled != links[..known] { panic("the chain leaves {network.unsettled} unsettled") }

  // Preferring the whole chain backward turns just the links that were unsettled.
  preferred = links.map(reversed)
  turned = depends.learn(records, Settings { max_parents: 2, required: [links[known]], preferred })
  if turned.links() != preferred[..known].reversed() + links[known..] {
    panic("the turned chain has the links {turned.links()}")
  }
}

fn main() {
  check_recovery(12, 1_000_000)
  check_recovery(24, 10_000)
  check_chain(22, 19)
}
