// Draws records from known networks, and limits the time of learning, for the scripts here.

import depends { Link, Network, Records, Settings }
import random
import tasks

// A network to draw records from. The fields are f0, f1 and so on, each after its parents. With the
// chance `fidelity`, a field has the highest of its parents' values. Otherwise it's random.
pub data Source { parents: List<List<Int>>, categories: Int, fidelity: F64 }

// Each field usually copies the one before it.
pub fn chain(field_count: Int, categories: Int, fidelity: F64) -> Source {
  parents =
    List<List<Int>>.filled_by(field_count, field => if field == 0 { [] } else { [field - 1] })
  Source { parents, categories, fidelity }
}

// The first field is a coin toss, and each of the others usually copies it.
pub fn hub(field_count: Int) -> Source {
  parents = List<List<Int>>.filled_by(field_count, field => if field == 0 { [] } else { [0] })
  Source { parents, categories: 2, fidelity: 0.6 }
}

// Returns the links in the order of their children.
pub fn Source.links(self) -> List<Link> {
  @in_order().flat_map(field => {
    @parents[field].map(parent => Link { from: "f{parent}", to: "f{field}" })
  })
}

pub fn Source.sample(self, record_count: Int, seed: Int) -> Records {
  var rng = random.new(seed)
  @draw(edit rng, record_count, columns: @in_order())
}

pub fn Source.sample_with_shuffled_columns(
  self,
  edit rng: random.Rng,
  record_count: Int,
) -> Records {
  var columns = @in_order()
  rng.shuffle(edit columns)
  @draw(edit rng, record_count, columns)
}

fn Source.in_order(self) -> List<Int> { List.filled_by(@parents.size, field => field) }

fn Source.draw(self, edit rng: random.Rng, record_count: Int, columns: [Int]) -> Records {
  var records = Records.new(columns.map(field => "f{field}"))
  for _ in 0..record_count {
    var values = List<Int>()
    for own in @parents {
      highest = own.map(parent => values[parent]).max()
      values.push(
        if highest is some(value) and rng.chance(@fidelity) {
          value
        } else {
          rng.below(@categories)
        }
      )
    }

    records.add(columns.map(field => "{values[field]}"))
  }

  records
}

pub fn reversed(link: Link) -> Link { Link { from: link.to, to: link.from } }

// A limit should leave room for a slow machine, and for a script's build, which is three times as
// slow as `stet build`'s.
pub fn learn_within(cpu_time: Duration, records: Records, settings: Settings) -> Network {
  tasks.isolated(limits: tasks.Limits { cpu: :total(cpu_time) }, () => {
    depends.learn(records, settings)
  })
}
