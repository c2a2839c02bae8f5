// Prints what depends on what in a CSV file whose first row names the fields. With no file, it uses
// 400 made-up days in a garden.

import csv
import depends { Network, Records, Report, Settings }
import io

const garden: Str = embed "garden.csv"

fn read_records(text: Str) -> Records {
  var reader = csv.named_reader(text, ',')
  var records = Records.new(reader.names)
  while reader.next() { records.add(reader.row) }
  records
}

// Describes each link, and then each link that only just missed.
fn link_lines(report: Report) -> List<Text> {
  network = report.network
  var lines = List<Text>()
  for link in network.links() {
    pair = report.pair(link.from, link.to)
    lines.push(if network.unsettled.has(link) { "{link} (or the other way)" } else { "{link}" })
    lines.push(
      "  {pair.verdict()}. Cost to reverse: {pair.second_to_first}, to keep apart: {pair.apart}"
    )
  }

  missed = report.pairs.filter(pair => {
    is_linked =
      network.has_link(pair.first, pair.second) or network.has_link(pair.second, pair.first)
    not is_linked and pair.verdict() == :doubtful
  })

  lines.push("Doubtful pairs with no link: {missed.size}")
  for pair in missed {
    (a, b) = (pair.first, pair.second)
    lines.push("  {a} -> {b} costs {pair.first_to_second}, and {b} -> {a} {pair.second_to_first}")
  }

  lines
}

fn print_tables(network: Network) {
  for counts in network.tables {
    Console.print("\n{counts.field}")
    for cell in counts.cells {
      given = List.filled_by(cell.given.size, at => "{counts.parents[at]} is {cell.given[at]}")
      condition = if given.is_empty() { "" } else { " when {given.join(" and ")}" }
      Console.print("  {cell.count} {cell.value}{condition}")
    }
  }
}

fn main() -> u8 {
  records = match Env.args() {
    [] => read_records(garden)
    [path] => read_records(io.read_text("{path}"))
    else => {
      Log.line("usage: demo [FILE.csv]")
      return 2
    }
  }

  report = depends.learn_with_report(records, Settings { max_parents: 3 })
  Console.print("Score: {report.network.score.to_fixed(2)}")
  for line in link_lines(report) { Console.print(line) }
  print_tables(report.network)
  0
}
