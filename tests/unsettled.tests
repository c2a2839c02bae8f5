import depends { Settings, learn }
import ./helpers { chain, collider, link, parity, records_of }

test "a chain could run either way" {
  network = learn(chain(), Settings { max_parents: 2 })
  expect network.unsettled == [link("a", "b"), link("b", "c")]
}

test "two independent causes settle their links, and the link that follows them" {
  expect learn(collider(), Settings { max_parents: 2 }).unsettled == []

  // c is 1 if either a or b is, and d usually agrees with c.
  rows = [("0000", 90), ("0001", 10), ("0111", 90), ("0110", 10)].list()
    + [("1011", 90), ("1010", 10), ("1111", 90), ("1110", 10)]
  network = learn(records_of("abcd", rows), Settings { max_parents: 3 })
  expect network.links() == [link("a", "c"), link("b", "c"), link("c", "d")]
  expect network.unsettled == []
}

test "knowing the start of a chain settles the rest" {
  settings = each(
    Settings { max_parents: 2, required: [link("a", "b")] },
    Settings { max_parents: 2, forbidden: [link("b", "a")] },
    Settings { max_parents: 2, parent_limits: Map.of_pairs([("a", 0)]) },
  )

  network = learn(chain(), settings)
  expect network.links() == [link("a", "b"), link("b", "c")] and network.unsettled == []
}

test "knowing the end of a chain leaves the start open" {
  network = learn(chain(), Settings { max_parents: 2, required: [link("b", "c")] })
  expect network.unsettled == [link("a", "b")]
}

// Going by the shape of the network alone, these links would look settled.
test "if any field follows from the other two, no direction is settled" {
  expect learn(parity(), Settings { max_parents: 2 }).unsettled == [link("a", "c"), link("b", "c")]
}
