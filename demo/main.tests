test "the garden's made-up causes are found, and the day of the week stands apart" {
  network = depends.learn(read_records(garden), Settings { max_parents: 3 })
  links = network.links().map(link => "{link}")
  expect links == ["season -> rain", "rain -> lawn", "sprinkler -> lawn", "lawn -> shoes"]
  expect network.unsettled == network.links()[..1]
}
