// Learns wide tables in which each field has many candidates, in limited time. The limits leave
// room for a slow machine, and for a script's build, which is three times as slow as
// `stet build`'s.

import depends { Link, Network, Records, Settings }
import random
import tasks

// The first field is a coin toss, and each of the others usually copies it.
pub fn hub(field_count: Int) -> Records {
  var records = Records.new(List.filled_by(field_count, field => "f{field}")), rng = random.new(3)
  for _ in 0..10_000 {
    toss = rng.below(2)
    records.add(List.filled_by(field_count, field => {
      "{if field == 0 or rng.chance(0.6) { toss } else { rng.below(2) }}"
    }))
  }

  records
}

pub fn learn_within(cpu_time: Duration, records: Records, settings: Settings) -> Network {
  tasks.isolated(limits: tasks.Limits { cpu: :total(cpu_time) }, () => {
    depends.learn(records, settings)
  })
}

// Any three fields hint at the hub, so each field has many candidates. And the fields can come in
// any order, so there are many best networks to retrace.
fn check_hub() {
  records = hub(24)
  network = learn_within(100s, records, Settings { max_parents: 3 })
  spokes = records.fields[1..].map(to => Link { from: "f0", to })
  if network.links() != spokes { panic("the hub has the links {network.links()}") }
  if network.unsettled != spokes { panic("the hub leaves {network.unsettled} unsettled") }
}

// With no penalty, hardly a set of parents can be discarded.
fn check_no_penalty() {
  network = learn_within(60s, hub(17), Settings { max_parents: 16, penalty: :per_parameter(0.0) })
  if network.links().size != 17 * 16 / 2 { panic("no penalty gives the links {network.links()}") }
}

fn main() {
  check_hub()
  check_no_penalty()
}
