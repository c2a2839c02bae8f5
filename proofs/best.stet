// Shows that the networks which the search calls best are just the right answers to the question.

part of depends

// The search was run on the candidates for this question.
spec fn is_search_for(search: Search, rules: [ParentRule], question: Question) -> Bool {
  are_rules_of(rules, question)
    and search.candidates.size == rules.size
    and every child, own in search.candidates {
      candidates.is_shortlist(own, child, rules[child], question.scoring())
        and (not logs_rise_to(question.records.size)
          or candidates.loses_nothing(own, child, rules[child], question.scoring()))
    }
}

spec fn Study.is_of(self, question: Question) -> Bool {
  @is_as_wide_as(question.records)
    and is_search_for(@search, @rules, question)
    and @columns.sample == question.records.sample()
    and (every rule in @rules { rule.allows(rule.required) })
    and question.records.size > 0
    and @columns.weights.sum() == question.records.size
    and @price == question.scoring().price
}

// Its families are one of the search's best networks, and it knows the links of all of those.
spec fn Study.has_chosen(self) -> Bool {
  @search.is_best(@families)
    and search.is_arranged(@families)
    and (every family in @families { search.is_candidate(family, @search.candidates) })
    and (every field in 0..@search.candidates.size {
      any family in @families { family.child == field }
    })
    and @possible_parents.size == @search.candidates.size
    and every child, parents in @possible_parents {
      every parent in 0..field_set.capacity {
        parents.has(parent) == @search.has_best_with(parent, child)
      }
    }
}

// Its columns and its candidates have no field that the records lack.
spec fn Study.is_as_wide_as(self, records: Records) -> Bool {
  @columns.fields.size == records.fields.size
    and @search.candidates.size == records.fields.size
    and every own in @search.candidates {
      every candidate in own { candidate.parents.is_below(records.fields.size) }
    }
}

// The families make a network of just the set's fields.
spec fn is_network_on(families: [Family], set: FieldSet) -> Bool {
  opaque

  search.is_arranged(families) and every field in 0..field_set.capacity {
    set.has(field) == any family in families { family.child == field }
  }
}

// What the set's fields score with only their required parents. Gains are counted from here.
spec fn baseline(set: FieldSet, rules: [ParentRule], question: Question) -> Int {
  opaque

  require rules.size <= field_set.capacity

  range_list(0, field_set.capacity).sum(field => {
    if field < rules.size and set.has(field) {
      question.scoring().of_field(field, rules[field].required)
    } else {
      0
    }
  })
}

proof fn baseline_grows(
  set: FieldSet,
  last: field_set.Field,
  rules: [ParentRule],
  question: Question,
) {
  require set.has(last), last < rules.size <= field_set.capacity
  claim baseline(set, rules, question)
    == baseline(set.minus(last), rules, question)
      + question.scoring().of_field(last, rules[last].required)

  sum_differs_at(
    range_list(0, field_set.capacity),
    last,
    field => if field < rules.size and set.has(field) {
      question.scoring().of_field(field, rules[field].required)
    } else {
      0
    },
    field => if field < rules.size and set.minus(last).has(field) {
      question.scoring().of_field(field, rules[field].required)
    } else {
      0
    },
  )
}

proof fn nothing_scores_zero(
  search: Search,
  set: FieldSet,
  rules: [ParentRule],
  question: Question,
) {
  require rules.size <= field_set.capacity
  claim is_network_on([], set) == (set == FieldSet {})
  claim baseline(FieldSet {}, rules, question) == 0 and search.total(FieldSet {}) == 0
}

// A network is one on the other fields, and then a last family whose parents are among those.
proof fn network_splits(families: [Family], set: FieldSet) {
  require families.size > 0

  spec last = families[families.size - 1]
  spec earlier = families[..families.size - 1]
  spec others = set.minus(last.child)
  claim is_network_on(families, set)
    == (set.has(last.child) and last.parents.is_within(others) and is_network_on(earlier, others))

  unfold is_network_on(families, set)
  unfold is_network_on(earlier, others)
}

// A way through the table makes an allowed network, whose score is the total that it reaches.
proof fn way_is_network(
  search: Search,
  rules: [ParentRule],
  question: Question,
  steps: [Family],
  set: FieldSet,
) {
  require is_search_for(search, rules, question), search.leads(FieldSet {}, steps, set)
  claim is_network_on(steps, set)
  claim every family in steps {
    question.allows_family(family) and question.needs_its_parents(family)
  }

  claim question.score(steps) == baseline(set, rules, question) + search.total(set)

  if steps.last() is some(last) {
    way_is_network(search, rules, question, steps[..steps.size - 1], set.minus(last.child))
    network_splits(steps, set)
    baseline_grows(set, last.child, rules, question)
    needs_agree(rules, question, last)
  }
}

// No allowed network on a set of fields scores more than the set's total.
proof fn total_is_highest(
  search: Search,
  rules: [ParentRule],
  question: Question,
  rival: [Family],
  set: FieldSet,
) {
  require is_search_for(search, rules, question), logs_rise_to(question.records.size)
  require set.is_within(field_set.first(rules.size))
  require is_network_on(rival, set), every family in rival { question.allows_family(family) }
  claim search.total(set) >= 0
  claim question.score(rival) <= baseline(set, rules, question) + search.total(set)

  if rival.last() is some(last) {
    network_splits(rival, set)
    total_is_highest(search, rules, question, rival[..rival.size - 1], set.minus(last.child))
    baseline_grows(set, last.child, rules, question)
    family_is_matched(search, rules, question, last, set)
  } else {
    nothing_scores_zero(search, set, rules, question)
  }
}

// Whatever an allowed family would gain by coming last, some candidate gains as much.
proof fn family_is_matched(
  search: Search,
  rules: [ParentRule],
  question: Question,
  last: Family,
  set: FieldSet,
) {
  require is_search_for(search, rules, question), logs_rise_to(question.records.size)
  require set.is_within(field_set.first(rules.size)), question.allows_family(last)
  require set.has(last.child), last.parents.is_within(set.minus(last.child))

  spec before = search.total(set.minus(last.child))
  spec gain = candidates.gain(last.child, last.parents, rules[last.child], question.scoring())

  require before >= 0

  claim search.total(set) >= 0 and before + gain <= search.total(set)

  rule_agrees(rules, question, last)
  if search.candidates[last.child].first_where(
    one => one.parents.is_within(last.parents) and one.gain >= gain
  ) is some(one) {
    total_is_unbeaten(search, set, last.child, one)
  }
}

proof fn allowed_is_network(rules: [ParentRule], question: Question, families: [Family]) {
  require are_rules_of(rules, question)
  claim question.allows(families)
    == (is_network_on(families, field_set.first(rules.size))
      and every family in families { question.allows_family(family) })
}

proof fn best_is_right(
  search: Search,
  rules: [ParentRule],
  question: Question,
  families: [Family],
) {
  require is_search_for(search, rules, question), search.is_best(families)
  claim question.allows(families)
    and every family in families { question.needs_its_parents(family) }
  claim if logs_rise_to(question.records.size) { question.is_unbeaten(families) }

  spec all = field_set.first(rules.size)
  way_is_network(search, rules, question, families, all)
  allowed_is_network(rules, question, families)
  prove every rival: List<Family> {
    if logs_rise_to(question.records.size) and question.allows(rival) {
      question.score(rival) <= question.score(families)
    }
  } by {
    total_is_highest(search, rules, question, rival, all)
  }
}
