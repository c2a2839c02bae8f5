import ./made_up { candidate, family }

test "the weakest link of a tempting cycle is left out" {
  candidates: List<List<Candidate>> = [
    [candidate(0b100, 5), candidate(0, 0)],
    [candidate(0b001, 3), candidate(0, 0)],
    [candidate(0b010, 4), candidate(0, 0)],
  ]

  expect Search.run(candidates).best_network() == [family(1, 0), family(2, 0b010), family(0, 0b100)]
}

test "the best single candidate gives way to two that are better together" {
  candidates: List<List<Candidate>> = [
    [candidate(0b110, 5), candidate(0, 0)],
    [candidate(0b001, 3), candidate(0, 0)],
    [candidate(0b001, 3), candidate(0, 0)],
  ]

  expect Search.run(candidates).best_network() == [family(0, 0), family(1, 0b001), family(2, 0b001)]
}

test "a required parent comes first, whatever the reverse would gain" {
  candidates: List<List<Candidate>> = [[candidate(0b10, 0)], [candidate(0b01, 9), candidate(0, 0)]]
  expect Search.run(candidates).best_network() == [family(1, 0), family(0, 0b10)]
}

test "on a tie, the earlier field is the parent" {
  candidates: List<List<Candidate>> = [
    [candidate(0b10, 9), candidate(0, 0)],
    [candidate(0b01, 9), candidate(0, 0)],
  ]

  expect Search.run(candidates).best_network() == [family(0, 0), family(1, 0b01)]
}

expect Search.run([]).best_network() == []
