// Follows preferences when the columns are shuffled, and when there are very many best networks.

import depends { Link, Records, Settings }
import random
import ./crowded { hub, learn_within }

// The first seven fields make a tree, whose links are unsettled. The later ones have two parents.
fn true_parents(field: Int) -> List<Int> {
  if field == 0 { [] } else if field < 7 { [(field - 1) / 2] } else { [field - 7, field - 4] }
}

// A field usually has the highest of its parents' values.
fn sample(edit rng: random.Rng) -> Records {
  var columns = List.filled_by(13, field => field)
  rng.shuffle(edit columns)
  var records = Records.new(columns.map(field => "f{field}"))
  for _ in 0..2_000 {
    var values = List<Int>()
    for field in 0..13 {
      highest = true_parents(field).map(parent => values[parent]).max()
      values.push(if highest is some(value) and rng.chance(0.6) { value } else { rng.below(2) })
    }

    records.add(columns.map(field => "{values[field]}"))
  }

  records
}

fn check_shuffled_columns() {
  preferred = List.filled_by(13, field => field).flat_map(field => {
    true_parents(field).map(parent => Link { from: "f{parent}", to: "f{field}" })
  })

  settings = Settings { max_parents: 3, preferred }
  var rng = random.new(5), were_backward = 0
  for _ in 0..60 {
    records = sample(edit rng)
    usual = depends.learn(records, Settings { max_parents: 3 })
    were_backward += usual.unsettled.count(link => is_backward(link, preferred))
    network = depends.learn(records, settings)
    if network.unsettled.any(link => is_backward(link, preferred)) {
      panic("the unsettled links are {network.unsettled}")
    }
  }

  if were_backward < 60 { panic("only {were_backward} links needed turning") }
}

fn is_backward(link: Link, preferred: [Link]) -> Bool {
  preferred.has(Link { from: link.to, to: link.from })
}

// The spokes can come in any order, and the choice has to go through them all. Each is preferred as
// the hub's parent, but the hub can only have one.
fn check_hub() {
  records = hub(22)
  spokes = records.fields[1..].map(to => Link { from: "f0", to })
  preferred = spokes.map(link => Link { from: link.to, to: link.from })
  network = learn_within(100s, records, Settings { max_parents: 3, preferred })
  if network.links() != preferred[..1] + spokes[1..] {
    panic("the hub has the links {network.links()}")
  }
}

fn main() {
  check_shuffled_columns()
  check_hub()
}
