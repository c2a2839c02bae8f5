// Follows preferences when the columns are shuffled, and when there are very many best networks.

import depends { Settings }
import random
import ./helpers { Source, hub, learn_within, reversed }

// The first seven fields make a tree, whose links are unsettled. The later ones have two parents.
fn true_parents(field: Int) -> List<Int> {
  if field == 0 { [] } else if field < 7 { [(field - 1) / 2] } else { [field - 7, field - 4] }
}

fn check_shuffled_columns() {
  source = Source { parents: List.filled_by(13, true_parents), categories: 2, fidelity: 0.6 }
  preferred = source.links()
  settings = Settings { max_parents: 3, preferred }
  var rng = random.new(5), were_backward = 0
  for _ in 0..60 {
    records = source.sample_with_shuffled_columns(edit rng, 2_000)
    usual = depends.learn(records, Settings { max_parents: 3 })
    were_backward += usual.unsettled.count(link => preferred.has(reversed(link)))
    network = depends.learn(records, settings)
    if network.unsettled.any(link => preferred.has(reversed(link))) {
      panic("the unsettled links are {network.unsettled}")
    }
  }

  if were_backward < 60 { panic("only {were_backward} links needed turning") }
}

// The spokes can come in any order, and the choice has to go through them all. Each is preferred as
// the hub's parent, but the hub can only have one.
fn check_hub() {
  source = hub(22)
  (records, spokes) = (source.sample(10_000, seed: 3), source.links())
  preferred = spokes.map(reversed)
  network = learn_within(100s, records, Settings { max_parents: 3, preferred })
  if network.links() != preferred[..1] + spokes[1..] {
    panic("the hub has the links {network.links()}")
  }
}

fn main() {
  check_shuffled_columns()
  check_hub()
}
