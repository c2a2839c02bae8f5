import ./tests/helpers { link }

const fields: List<Text> = ["a", "b", "c", "d"]

fn requiring(required: List<Link>) -> Settings { Settings { max_parents: 2, required } }

test "a rule holds a field's links and its limit" {
  rules = Settings {
    max_parents: 2,
    parent_limits: Map.of_pairs([("a", 0), ("b", 3)]),
    required: [link("a", "c"), link("a", "c")],
    forbidden: [link("b", "c"), link("d", "d")],
  }.validate(fields)

  expect rules.map(rule => Int(rule.limit)) == [0, 3, 2, 2]
  expect rules[2].required.members() == [0] and rules[2].permitted.members() == [0, 3]
  expect rules[1].required.members() == [] and rules[1].permitted.members() == [0, 2, 3]
}

test "a misspelled field is refused wherever it's named" {
  wrong = each(link("a", "x"), link("x", "a"))
  settings = each(
    requiring([wrong]),
    Settings { max_parents: 1, forbidden: [wrong] },
    Settings { max_parents: 1, preferred: [wrong] },
    Settings { max_parents: 1, parent_limits: Map.of_pairs([("x", 1)]) },
  )

  expect settings.validate(fields) fails :unknown_field("x")
}

test "a link can't be both required and forbidden" {
  settings = Settings { ..requiring([link("a", "b")]), forbidden: [link("b", "a"), link("a", "b")] }
  expect settings.validate(fields) fails :required_and_forbidden(Link { from: "a", to: "b" })
}

test "a pair can't be preferred both ways, whatever else is said of it" {
  preferred: List<Link> = [link("c", "c"), link("b", "a"), link("c", "d"), link("a", "b")]
  settings = Settings { ..requiring(each([], [link("a", "b")])), preferred }
  expect settings.validate(fields) fails :preferred_both_ways(Link { from: "b", to: "a" })
}

test "preferences rule nothing out, even if they repeat, form a cycle or oppose an instruction" {
  settings = Settings { ..requiring([link("b", "a")]), forbidden: [link("b", "c")] }
  cycle: List<Link> = [link("a", "b"), link("b", "c"), link("c", "a"), link("d", "d")]
  expect Settings { ..settings, preferred: cycle + cycle }.validate(fields)
    == settings.validate(fields)
}

test "required parents count toward the limit" {
  settings = requiring([link("a", "d"), link("b", "d"), link("c", "d")])
  expect settings.validate(fields) fails :too_many_required("d")
}

test "a cycle of required links is named, without the fields that only follow it" {
  settings = requiring([link("b", "a"), link("b", "c"), link("c", "d"), link("d", "b")])
  expect settings.validate(fields) fails :required_cycle(["c", "d", "b"])
  expect requiring([link("c", "c")]).validate(fields) fails :required_cycle(["c"])
}

test "a chain through every field is no cycle" {
  expect requiring([link("d", "c"), link("c", "b"), link("b", "a")]).validate(fields) succeeds
}

test "a table that's wider than max_fields is refused" {
  expect Settings { max_parents: 1, max_fields: 4 }.validate(fields) succeeds
  expect Settings { max_parents: 1, max_fields: 3 }.validate(fields) fails :too_many_fields(4)
}

test "each problem says what's wrong" {
  (problem, message) = each(
    (Problem.no_records, "there are no records to learn from"),
    (Problem.invalid_penalty, "the penalty has to be at least 0, and below 2^63"),
    (Problem.too_many_fields(25), "there are 25 fields, which is more than max_fields"),
    (Problem.unknown_field("x"), "no field is named x"),
    (Problem.required_and_forbidden(link("a", "b")), "a -> b is both required and forbidden"),
    (Problem.too_many_required("a"), "a has more required parents than its limit"),
    (Problem.required_cycle(["a", "b"]), "the required links form a cycle through a, b"),
    (Problem.preferred_both_ways(link("a", "b")), "both a -> b and b -> a are preferred"),
  )

  expect "{problem}" == message
}
