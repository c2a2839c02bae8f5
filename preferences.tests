import ./made_up { candidate, family }

fn set(bits: u32) -> FieldSet { FieldSet { bits } }

// With 2 -> 1, the usual 1 -> 0 and 0 -> 2 would make a cycle. It's as good to drop the first,
// which is settled, as to reverse the second.
test "an unsettled link is reversed sooner than a settled one is lost" {
  search = Search.run([
    [candidate(0b110, 3), candidate(0b010, 1), candidate(0, 0)],
    [candidate(0b100, 2), candidate(0, 0)],
    [candidate(0b011, 4), candidate(0b001, 3), candidate(0, 0)],
  ])

  expect search.best_network() == [family(1, 0), family(0, 0b010), family(2, 0b011)]
  expect closest_network(search, search.retrace(), [set(0), set(0b100), set(0)])
    == [family(2, 0), family(1, 0b100), family(0, 0b110)]
}
