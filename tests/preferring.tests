import depends { Link, Network, Records, Settings, learn, learn_with_report }
import ./cases { Case, random_case }
import ./helpers { a_or_b, chain, garden, link, parity, records_of, reversed }

fn preferring(preferred: [Link]) -> Settings { Settings { max_parents: 2, preferred } }

fn count(network: Network, field: Str, value: Str, given: [(Text, Text)] = []) -> Int? {
  (try network.table_of(field)).count(value, given)
}

test "an unsettled link points the preferred way, and its tables follow" {
  var records = Records.new(["smoker", "age"])
  for _ in 0..10 {
    for _ in 0..3 {
      records.add(["yes", "old"])
      records.add(["no", "young"])
    }

    records.add(["no", "old"])
    records.add(["yes", "young"])
  }

  expect learn(records, preferring([])).links() == [link("smoker", "age")]

  network = learn(records, preferring([link("age", "smoker")]))
  expect network.links() == [link("age", "smoker")] and network.unsettled == network.links()
  expect network.table_of("age")?.parents.size == 0
  expect count(network, "smoker", "yes", given: [("age", "old")]) == 30
}

test "the garden may start from its lawn" {
  preferred: List<Link> = [link("lawn", "rain"), link("lawn", "shoes")]
  network = learn(garden(20), preferring(preferred))
  expect network.links() == preferred and network.unsettled == preferred
  expect count(network, "rain", "yes", given: [("lawn", "wet")]) == 40
  expect network.table_of("lawn")?.parents.size == 0 and count(network, "lawn", "wet") == 80
}

test "a repeated preference is harmless, and a report has the same network and its old costs" {
  preferred: List<Link> = [link("shoes", "lawn"), link("lawn", "rain")]
  network = learn(garden(20), preferring(preferred + preferred))
  expect network.links() == preferred and network.unsettled == preferred

  report = learn_with_report(garden(20), preferring(preferred + preferred))
  expect report.network == network
  expect report.pairs == learn_with_report(garden(20), preferring([])).pairs

  pair = report.pair("rain", "lawn")
  expect pair.first_to_second == :loss(0.0) and pair.second_to_first == :loss(0.0)
  expect "{pair.apart}" == "17.2609" and pair.verdict() == :either_way
}

test "a preference does nothing to a pair with no link, or to a field and itself" {
  network = learn(garden(20), preferring([link("shoes", "rain"), link("rain", "rain")]))
  expect network == learn(garden(20), preferring([]))
  expect network.links() == [link("rain", "lawn"), link("lawn", "shoes")]
  expect network.unsettled == network.links()
}

test "a preference does nothing to a link that the data settles" {
  network = learn(a_or_b(), preferring([link("c", "a")]))
  expect network.links() == [link("a", "c"), link("b", "c")] and network.unsettled == []
}

test "a preference does nothing to a link that other instructions settle" {
  settings = preferring([link("lawn", "rain"), link("shoes", "lawn")])
  network = learn(
    garden(20),
    each(
      Settings { ..settings, required: [link("rain", "lawn")] },
      Settings { ..settings, forbidden: [link("lawn", "rain")] },
    ),
  )

  expect network.links() == [link("rain", "lawn"), link("lawn", "shoes")]
  expect network.unsettled == []
}

test "a preference does nothing to a link that a limit settles, and the report rules it out" {
  preferred: List<Link> = [link("rain", "lawn"), link("shoes", "lawn")]
  settings = Settings { ..preferring(preferred), parent_limits: Map.of_pairs([("lawn", 0)]) }
  network = learn(garden(20), settings)
  expect network.links() == [link("lawn", "rain"), link("lawn", "shoes")]
  expect network.unsettled == []

  report = learn_with_report(garden(20), settings)
  for one in preferred {
    pair = report.pair(one.from, one.to)
    expect pair.verdict() == :firm_arrow(reversed(one))
    expect pair.first_to_second == :ruled_out(:too_many_required("lawn"))
  }
}

test "an unknown name fails, and so does preferring both directions" {
  misspelled = preferring([link("Lawn", "rain")])
  expect learn(garden(20), misspelled) fails :unknown_field("Lawn")
  expect learn_with_report(garden(20), misspelled) fails :unknown_field("Lawn")

  both = preferring([link("rain", "lawn"), link("lawn", "rain")])
  expect learn(garden(20), both) fails :preferred_both_ways(Link { from: "rain", to: "lawn" })
  expect learn_with_report(garden(20), both) fails :preferred_both_ways(Link {
    from: "rain",
    to: "lawn",
  })
}

test "a link with no preference turns only if it has to" {
  expect learn(chain(), preferring([link("b", "a")])).links() == [link("b", "a"), link("b", "c")]
  expect learn(chain(), preferring([link("c", "b")])).links() == [link("c", "b"), link("b", "a")]
}

test "of two preferences that would score worse together, one gives way" {
  preferred: List<Link> = [link("rain", "lawn"), link("shoes", "lawn")]
  network = learn(garden(20), preferring(each(preferred, preferred.reversed())))
  expect network == learn(garden(20), preferring([]))
}

test "a preference that gives way may leave its pair with no link" {
  preferred: List<Link> = [link("b", "a"), link("c", "a")]
  network = learn(records_of("abc", [("000", 20), ("111", 20)]), preferring(preferred))
  expect network.links() == [link("b", "a"), link("b", "c")]
  expect network.unsettled == network.links()
  expect preferred.filter(one => not network.has_link(one.from, one.to)) == [link("c", "a")]
}

test "of the many best networks on four copies of a field, the order of the fields picks one" {
  records = records_of("abcd", [("0000", 20), ("1111", 20)])
  usual = learn(records, preferring([]))
  expect usual.links() == [link("a", "b"), link("a", "c"), link("a", "d")]

  turned = learn(records, preferring([link("d", "a"), link("c", "b")]))
  expect turned.links() == [link("d", "a"), link("a", "b"), link("a", "c")]
  for network in [usual, turned] {
    expect network.unsettled == network.links() and network.score.to_fixed(3) == "-40.637"
  }
}

// Each field agrees with the one before it three times in four.
fn chain_of_four() -> Records {
  rows = List.filled_by(16, bits => bits.to_radix(2, 4))
  records_of("abcd", rows.map(row => {
    (row[..], 5 * 3.pow(Int(row[0] == row[1]) + Int(row[1] == row[2]) + Int(row[2] == row[3])))
  }))
}

test "one preference gives way to two, however often it's repeated" {
  two: List<Link> = [link("d", "c"), link("c", "b")]
  network = learn(chain_of_four(), preferring(List.filled(each(1, 3), link("a", "b")) + two))
  expect network.links() == two + [link("b", "a")]
}

test "preferences that form a cycle don't make one" {
  rows = [("000", 90), ("001", 10), ("010", 10), ("100", 10), ("111", 90), ("110", 10)].list()
    + [("101", 10), ("011", 10)]
  cycle: List<Link> = [link("b", "a"), link("a", "c"), link("c", "b")]
  network = learn(records_of("abc", rows), preferring(cycle))
  expect network.links().size == 3 and cycle.count(one => network.links().has(one)) == 2
}

test "a link is turned even if another has to move for it" {
  network = learn(parity(), preferring([link("c", "a")]))
  expect network.links() == [link("b", "a"), link("c", "a")]
  expect network.unsettled == network.links()
}

test "a settled link is dropped if there's no other way to follow a preference" {
  settings = Settings { max_parents: 2, forbidden: [link("c", "b")] }
  usual = learn(parity(), settings)
  expect usual.links() == [link("a", "c"), link("b", "c")] and usual.unsettled == [link("a", "c")]

  turned = learn(parity(), Settings { ..settings, preferred: [link("c", "a")] })
  expect turned.links() == [link("b", "a"), link("c", "a")] and turned.score == usual.score
}

test "a preference doesn't add a link, even one that an equally good network has" {
  expect learn(parity(), preferring([link("a", "b")])) == learn(parity(), preferring([]))
}

test "a link that's added for one preference doesn't point against another" {
  network = learn(parity(), preferring([link("c", "a"), link("a", "b")]))
  expect network.links() == [link("a", "b"), link("c", "b")]
}

// b is a copy of a, so either could be the parent of d, which is 1 if a or c is.
test "a settled link stays, though an equally good network does without it" {
  records = records_of("abcd", [("0000", 20), ("0011", 20), ("1101", 20), ("1111", 20)])
  usual = learn(records, preferring([]))
  expect usual.links() == [link("a", "b"), link("a", "d"), link("c", "d")]
  expect usual.unsettled == [link("a", "b")]
  expect learn(records, preferring([each(link("d", "a"), link("b", "d"))])) == usual

  turned = learn(records, preferring([link("b", "a")]))
  expect turned.links() == [link("b", "a"), link("a", "d"), link("c", "d")]
}

// Its settings have no required links, so that they can always be followed.
fn case_of(seed: Int) -> Case {
  case = random_case(seed, widths: [4, 6, 8], limits: [1, 2, 3, 7], knowledge: [0.0, 0.05])
  Case { ..case, settings: Settings { ..case.settings, required: [] } }
}

test "any one unsettled link can be turned, and preferring any other pair changes nothing" (
  seed: Int,
) {
  set_time_limit(120s)
  case = case_of(seed)
  records = Records.of(case.fields, case.rows)
  usual = learn(records, case.settings)
  for from in case.fields {
    for to in case.fields {
      network = learn(records, Settings { ..case.settings, preferred: [link(from, to)] })
      if usual.unsettled.has(link(to, from)) {
        expect network.unsettled.has(link(from, to))
      } else {
        expect network == usual
      }
    }
  }
}

test "no settled link is reversed, and no cost changes, whatever is preferred" (seed: Int) {
  set_time_limit(120s)
  case = case_of(seed)
  (records, settings) = (Records.of(case.fields, case.rows), case.with_preferences(seed).settings)
  (usual, report) =
    (learn_with_report(records, case.settings), learn_with_report(records, settings))
  expect report.pairs == usual.pairs and report.network == learn(records, settings)
  for one in usual.network.links() {
    expect usual.network.unsettled.has(one) or not report.network.has_link(one.to, one.from)
  }
}

test "the order and number of the preferences don't matter, nor do those that find no link" (
  seed: Int,
) {
  set_time_limit(120s)
  case = case_of(seed).with_preferences(seed)
  (records, preferred) = (Records.of(case.fields, case.rows), case.settings.preferred)
  network = learn(records, case.settings)
  again = preferred.reversed() + preferred.first_items(3)
  expect learn(records, Settings { ..case.settings, preferred: again }) == network

  usual = learn(records, Settings { ..case.settings, preferred: [] })
  unsettled = usual.unsettled + network.unsettled
  var more = copy preferred
  for at, a in case.fields {
    for b in case.fields[..at] {
      if not (unsettled + preferred).any(one => one == link(a, b) or one == link(b, a)) {
        more.push(link(a, b))
      }
    }
  }

  expect learn(records, Settings { ..case.settings, preferred: more }) == network
}
