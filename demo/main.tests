test "the garden's made-up causes are found, and the day of the week stands apart" {
  network = depends.learn(read_records(garden), Settings { max_parents: 3 })
  links = network.links().map(link => "{link}")
  expect links == ["season -> rain", "rain -> lawn", "sprinkler -> lawn", "lawn -> shoes"]
  expect network.unsettled == network.links()[..1]
}

// These are the README's six rows, with the fields in another order.
fn small_garden(copies: Int) -> Records {
  rows = "muddy,wet,yes\nclean,wet,yes\nmuddy,wet,no\nclean,wet,no\nclean,dry,no\nclean,dry,no\n"
  read_records("shoes,lawn,rain\n" + rows.repeat(copies))
}

test "each link has its verdict, and the costs of reversing it and of doing without" {
  settings = Settings { max_parents: 2, required: [depends.Link { from: "rain", to: "lawn" }] }
  lines = link_lines(depends.learn_with_report(small_garden(20), settings))
  expect lines[2..] == [
    "lawn -> shoes",
    "  firm arrow lawn -> shoes. Cost to reverse: 4.7875, to keep apart: 17.2609",
    "Doubtful pairs with no link: 0",
  ]
}

test "a doubtful pair is listed at the end only if it has no link" {
  expect link_lines(depends.learn_with_report(small_garden(2), Settings { max_parents: 2 })) == [
    "shoes -> lawn (or the other way)",
    "  doubtful. Cost to reverse: 0.0000, to keep apart: 0.8505",
    "lawn -> rain (or the other way)",
    "  doubtful. Cost to reverse: 0.0000, to keep apart: 0.8505",
    "Doubtful pairs with no link: 1",
    "  shoes -> rain costs 1.7261, and rain -> shoes 1.7261",
  ]
}
