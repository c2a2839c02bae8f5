// Learns wide tables in which each field has many candidates, in limited time.

import depends { Settings }
import ./helpers { hub, learn_within }

// Any three fields hint at the hub, so each field has many candidates. And the fields can come in
// any order, so there are many best networks to retrace.
fn check_hub() {
  source = hub(24)
  network = learn_within(100s, source.sample(10_000, seed: 3), Settings { max_parents: 3 })
  spokes = source.links()
  if network.links() != spokes { panic("the hub has the links {network.links()}") }
  if network.unsettled != spokes { panic("the hub leaves {network.unsettled} unsettled") }
}

// With no penalty, hardly a set of parents can be discarded.
fn check_no_penalty() {
  records = hub(17).sample(10_000, seed: 3)
  network = learn_within(60s, records, Settings { max_parents: 16, penalty: :per_parameter(0.0) })
  if network.links().size != 17 * 16 / 2 { panic("no penalty gives the links {network.links()}") }
}

fn main() {
  check_hub()
  check_no_penalty()
}
