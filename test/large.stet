// Learns known networks from a long table and from wide ones.

import depends { Link, Records, Settings }
import random

// From the third on, a field usually has the higher of two earlier fields' values.
fn true_parents(field: Int) -> List<Int> {
  if field < 2 { [] } else { [(field - 1) / 2, field - 1] }
}

fn check_recovery(field_count: Int, record_count: Int) {
  fields = List.filled_by(field_count, field => "f{field}")
  var records = Records.new(fields), rng = random.new(1)
  for _ in 0..record_count {
    var values = List<Int>()
    for field in 0..field_count {
      highest = true_parents(field).map(parent => values[parent]).max()
      values.push(if highest is some(value) and rng.chance(0.6) { value } else { rng.below(3) })
    }

    records.add(values.map(value => "{value}"))
  }

  network = depends.learn(records, Settings { max_parents: 3 })
  for field, name in fields {
    counts = network.table_of(name) else panic("{name} has no table")
    if counts.total() != record_count { panic("{name}'s table adds up to {counts.total()}") }
    if counts.parents != true_parents(field).map(parent => fields[parent]) {
      panic("{name} has the parents {counts.parents}")
    }
  }
}

// Each field usually copies the one before it. Such a chain could run either way, unless the
// direction of an earlier link is known.
fn check_chain(field_count: Int, known: Int) {
  fields = List.filled_by(field_count, field => "f{field}")
  var records = Records.new(fields), rng = random.new(2)
  for _ in 0..5_000 {
    var values: List<Int> = [rng.below(2)]
    for at in 1..field_count {
      values.push(if rng.chance(0.7) { values[at - 1] } else { rng.below(2) })
    }

    records.add(values.map(value => "{value}"))
  }

  chain = List.filled_by(field_count - 1, at => Link { from: fields[at], to: fields[at + 1] })
  network = depends.learn(records, Settings { max_parents: 2, required: [chain[known]] })
  if network.links() != chain { panic("the chain has the links {network.links()}") }
  if network.unsettled != chain[..known] { panic("the chain leaves {network.unsettled} unsettled") }

  // Preferring the whole chain backward turns just the links that were unsettled.
  preferred = chain.map(link => Link { from: link.to, to: link.from })
  turned = depends.learn(records, Settings { max_parents: 2, required: [chain[known]], preferred })
  if turned.links() != preferred[..known].reversed() + chain[known..] {
    panic("the turned chain has the links {turned.links()}")
  }
}

fn main() {
  check_recovery(12, 1_000_000)
  check_recovery(24, 10_000)
  check_chain(22, 19)
}
