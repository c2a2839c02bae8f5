// Prints what depends on what in a CSV file whose first row names the fields. With no file, it uses
// 400 made-up days in a garden.

import csv
import depends { Network, Records, Settings }
import io

const garden: Str = embed "garden.csv"

fn read_records(text: Str) -> Records {
  var reader = csv.named_reader(text, ',')
  var records = Records.new(reader.names)
  while reader.next() { records.add(reader.row) }
  records
}

fn print_network(network: Network) {
  Console.print("Score: {network.score.to_fixed(2)}")
  for link in network.links() {
    Console.print(if network.unsettled.has(link) { "{link} (or the other way)" } else { "{link}" })
  }

  for counts in network.tables {
    Console.print("\n{counts.field}")
    for cell in counts.cells {
      given = List.filled_by(cell.given.size, at => "{counts.parents[at]} is {cell.given[at]}")
      condition = if given.is_empty() { "" } else { " when {given.join(" and ")}" }
      Console.print("  {cell.count} {cell.value}{condition}")
    }
  }
}

fn main() -> u8 {
  records = match Env.args() {
    [] => read_records(garden)
    [path] => read_records(io.read_text("{path}"))
    else => {
      Log.line("usage: demo [FILE.csv]")
      return 2
    }
  }

  print_network(depends.learn(records, Settings { max_parents: 3 }))
  0
}
