// Learns known networks from a long table and from wide ones.

import depends { Link, Network, Records, Settings }
import random
import tasks

// From the third on, a field usually has the higher of two earlier fields' values.
fn true_parents(field: Int) -> List<Int> {
  if field < 2 { [] } else { [(field - 1) / 2, field - 1] }
}

fn check_recovery(field_count: Int, record_count: Int) {
  fields = List.filled_by(field_count, field => "f{field}")
  var records = Records.new(fields), rng = random.new(1)
  for _ in 0..record_count {
    var values = List<Int>()
    for field in 0..field_count {
      highest = true_parents(field).map(parent => values[parent]).max()
      values.push(if highest is some(value) and rng.chance(0.6) { value } else { rng.below(3) })
    }

    records.add(values.map(value => "{value}"))
  }

  network = depends.learn(records, Settings { max_parents: 3 })
  for field, name in fields {
    counts = network.table_of(name) else panic("{name} has no table")
    if counts.total() != record_count { panic("{name}'s table adds up to {counts.total()}") }
    if counts.parents != true_parents(field).map(parent => fields[parent]) {
      panic("{name} has the parents {counts.parents}")
    }
  }
}

// Each field usually copies the one before it. Such a chain could run either way, unless the
// direction of an earlier link is known.
fn check_chain(field_count: Int, known: Int) {
  fields = List.filled_by(field_count, field => "f{field}")
  var records = Records.new(fields), rng = random.new(2)
  for _ in 0..5_000 {
    var values: List<Int> = [rng.below(2)]
    for at in 1..field_count {
      values.push(if rng.chance(0.7) { values[at - 1] } else { rng.below(2) })
    }

    records.add(values.map(value => "{value}"))
  }

  chain = List.filled_by(field_count - 1, at => Link { from: fields[at], to: fields[at + 1] })
  network = depends.learn(records, Settings { max_parents: 2, required: [chain[known]] })
  if network.links() != chain { panic("the chain has the links {network.links()}") }
  if network.unsettled != chain[..known] { panic("the chain leaves {network.unsettled} unsettled") }
}

// The first field is a coin toss, and each of the others usually copies it.
fn hub(field_count: Int) -> Records {
  var records = Records.new(List.filled_by(field_count, field => "f{field}")), rng = random.new(3)
  for _ in 0..10_000 {
    toss = rng.below(2)
    records.add(List.filled_by(field_count, field => {
      "{if field == 0 or rng.chance(0.6) { toss } else { rng.below(2) }}"
    }))
  }

  records
}

fn learn_within(cpu_time: Duration, records: Records, settings: Settings) -> Network {
  tasks.isolated(limits: tasks.Limits { cpu: :total(cpu_time) }, () => {
    depends.learn(records, settings)
  })
}

// Any three fields hint at the hub, so each field has many candidates. And the fields can come in
// any order, so there are many best networks to retrace. This takes about 8 s.
fn check_hub() {
  records = hub(24)
  network = learn_within(60s, records, Settings { max_parents: 3 })
  spokes = records.fields[1..].map(to => Link { from: "f0", to })
  if network.links() != spokes { panic("the hub has the links {network.links()}") }
  if network.unsettled != spokes { panic("the hub leaves {network.unsettled} unsettled") }
}

// With no penalty, hardly a set of parents can be discarded. This takes about 3 s.
fn check_no_penalty() {
  network = learn_within(30s, hub(17), Settings { max_parents: 16, penalty: :per_parameter(0.0) })
  if network.links().size != 17 * 16 / 2 { panic("no penalty gives the links {network.links()}") }
}

fn main() {
  check_recovery(12, 1_000_000)
  check_recovery(24, 10_000)
  check_chain(22, 19)
  check_hub()
  check_no_penalty()
}
