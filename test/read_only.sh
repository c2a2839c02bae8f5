#!/bin/sh
# A program that could make a table count wrongly has to be refused when it's compiled.
set -eu

package=$PWD
project=$(mktemp -d)
trap 'rm -rf "$project"' EXIT
cd "$project"

stet new . tool empty
stet add "$package" local/depends
rm -f src/*.tests

# Writes a program that does this with `rain`, its own copy of the garden's table, and then counts.
write_program() {
  cat > src/main.stet <<END
import local/depends { Records, Settings, learn }

fn main() {
  var records = Records.new(["rain", "lawn"])
  for _ in 0..40 {
    records.add(["yes", "wet"])
    records.add(["no", "wet"])
    records.add(["no", "dry"])
  }

  network = learn(records, Settings { max_parents: 2 })
  var rain = copy (network.table_of("rain") else panic("every field has a table"))
  $1
  Console.print("{rain.count("yes")} {rain.count("no")}")
}
END
}

expect_refused() {
  write_program "$1"
  if stet run src/main.stet > printed 2>&1 || ! grep -q "readonly" printed; then
    echo "not refused as read-only: $1"
    cat printed
    exit 1
  fi
}

expect_refused 'rain.cells.sort_by(cell => cell.count)'
