#!/bin/sh
# A program that could make a table count wrongly has to be refused when it's compiled.
set -eu

. test/importing_project.sh

# Writes a program that does this with `rain`, its own copy of the garden's table, and then counts.
write_program() {
  cat > src/main.stet <<END
import local/depends { Cell, CountTable, Records, Settings, learn }

fn main() {
  var records = Records.new(["rain", "lawn"])
  for _ in 0..40 {
    records.add(["yes", "wet"])
    records.add(["no", "wet"])
    records.add(["no", "dry"])
  }

  network = learn(records, Settings { max_parents: 2 })
  var rain = copy (network.table_of("rain") else panic("every field has a table"))
  $1
  Console.print("{rain.count("yes")} {rain.count("no")}")
}
END
}

expect_refused() {
  write_program "$1"
  if stet run src/main.stet > printed 2>&1 || ! grep -q "error: private-field" printed; then
    echo "not refused for writing a private field: $1"
    cat printed
    exit 1
  fi
}

expect_refused 'rain.cells.sort_by(cell => cell.count)'

# These keep the cells in order, so the package's claims alone wouldn't notice them.
expect_refused 'rain.cells[0].count = 1'
expect_refused 'for edit cell in rain.cells { cell.value += "!" }'
expect_refused 'rain.cells.clear()'
expect_refused 'rain.parents.reverse()'
expect_refused 'rain.field = "lawn"'
expect_refused 'rain = CountTable { ..rain, cells: rain.cells[1..] }'
expect_refused 'rain = CountTable { field: "rain", parents: [], cells: [] }'

write_program 'var cells: List<Cell> = copy rain.cells
  cells.sort_by(cell => cell.count)
  for cell in cells { Console.print("{cell.value} {cell.count}") }'
stet run src/main.stet > printed
printf 'yes 40\nno 80\n40 80\n' | diff - printed
