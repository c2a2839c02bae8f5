import depends { Link, Network, Records, Settings, learn, learn_with_report }
import ./helpers { garden, link, records_of }

fn preferring(preferred: [Link]) -> Settings { Settings { max_parents: 2, preferred } }

fn count(network: Network, field: Str, value: Str, given: [(Text, Text)] = []) -> Int? {
  (try network.table_of(field)).count(value, given)
}

test "an unsettled link points the preferred way, and its tables follow" {
  var records = Records.new(["smoker", "age"])
  for _ in 0..10 {
    for _ in 0..3 {
      records.add(["yes", "old"])
      records.add(["no", "young"])
    }

    records.add(["no", "old"])
    records.add(["yes", "young"])
  }

  expect learn(records, preferring([])).links() == [link("smoker", "age")]

  network = learn(records, preferring([link("age", "smoker")]))
  expect network.links() == [link("age", "smoker")] and network.unsettled == network.links()
  expect network.table_of("age")?.parents.size == 0
  expect count(network, "smoker", "yes", given: [("age", "old")]) == 30
}

test "the garden may start from its lawn" {
  preferred: List<Link> = [link("lawn", "rain"), link("lawn", "shoes")]
  network = learn(garden(20), preferring(preferred))
  expect network.links() == preferred and network.unsettled == preferred
  expect count(network, "rain", "yes", given: [("lawn", "wet")]) == 40
  expect network.table_of("lawn")?.parents.size == 0 and count(network, "lawn", "wet") == 80
}

test "a repeated preference is harmless, and a report has the same network and its old costs" {
  preferred: List<Link> = [link("shoes", "lawn"), link("lawn", "rain")]
  network = learn(garden(20), preferring(preferred + preferred))
  expect network.links() == preferred and network.unsettled == preferred

  report = learn_with_report(garden(20), preferring(preferred + preferred))
  expect report.network == network
  expect report.pairs == learn_with_report(garden(20), preferring([])).pairs

  pair = report.pair("rain", "lawn")
  expect pair.first_to_second == :loss(0.0) and pair.second_to_first == :loss(0.0)
  expect "{pair.apart}" == "17.2609" and pair.verdict() == :either_way
}

test "a preference does nothing to a pair with no link, or to a field and itself" {
  network = learn(garden(20), preferring([link("shoes", "rain"), link("rain", "rain")]))
  expect network == learn(garden(20), preferring([]))
  expect network.links() == [link("rain", "lawn"), link("lawn", "shoes")]
  expect network.unsettled == network.links()
}

test "a preference does nothing to a link that the data settles" {
  records = records_of("abc", [("000", 20), ("011", 20), ("101", 20), ("111", 20)])
  network = learn(records, preferring([link("c", "a")]))
  expect network.links() == [link("a", "c"), link("b", "c")] and network.unsettled == []
}

test "nor to one that other instructions settle" {
  settings = preferring([link("lawn", "rain"), link("shoes", "lawn")])
  network = learn(
    garden(20),
    each(
      Settings { ..settings, required: [link("rain", "lawn")] },
      Settings { ..settings, forbidden: [link("lawn", "rain")] },
    ),
  )

  expect network.links() == [link("rain", "lawn"), link("lawn", "shoes")]
  expect network.unsettled == []
}

test "an unknown name fails, and so does preferring both directions" {
  misspelled = preferring([link("Lawn", "rain")])
  expect learn(garden(20), misspelled) fails :unknown_field("Lawn")
  expect learn_with_report(garden(20), misspelled) fails :unknown_field("Lawn")

  both = preferring([link("rain", "lawn"), link("lawn", "rain")])
  expect learn(garden(20), both) fails :preferred_both_ways(Link { from: "rain", to: "lawn" })
  expect learn_with_report(garden(20), both) fails :preferred_both_ways(Link {
    from: "rain",
    to: "lawn",
  })
}
