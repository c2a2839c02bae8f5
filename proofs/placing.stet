// Shows that a field's surroundings give the best score of the networks in which it follows
// another.

part of depends

// The child comes after the other field, which either is or isn't its parent.
data Placing { child: Field, other: Field, is_linked: Bool }

spec fn Placing.is_in(self, families: [Family]) -> Bool {
  any at, family in families {
    family.child == @child
      and family.parents.has(@other) == @is_linked
      and any i in 0..at { families[i].child == @other }
  }
}

// How much more the child scores with the parents that its options' gains are counted from.
spec fn Placing.head_start(self, rules: [ParentRule], question: Question) -> Int {
  rule = rules.get(@child) else return 0
  question.scoring().of_field(@child, candidates.least_parents(rule, @other, @is_linked))
    - question.scoring().of_field(@child, rule.required)
}

// Some allowed network with the placing has just this score.
spec fn Placing.can_score(self, score: Int, question: Question) -> Bool {
  opaque

  any families: List<Family> {
    question.allows(families) and @is_in(families) and question.score(families) == score
  }
}

// The total is that of the best allowed network with the placing, or impossible if there's none.
spec fn Placing.has_top(self, total: Int, rules: [ParentRule], question: Question) -> Bool {
  opaque

  require rules.size <= field_set.capacity

  top = baseline(field_set.first(rules.size), rules, question)
    + @head_start(rules, question)
    + total
  (total == impossible or (total >= 0 and @can_score(top, question)))
    and every rival: List<Family> {
      if question.allows(rival) and @is_in(rival) { total >= 0 and question.score(rival) <= top }
    }
}

spec fn is_outcome(
  outcome: Outcome,
  child: Int,
  other: Int,
  rules: [ParentRule],
  question: Question,
) -> Bool {
  if logs_rise_to(question.records.size)
      and 0 <= child < rules.size <= field_set.capacity
      and 0 <= other < rules.size {
    Placing { child, other, is_linked: true }.has_top(outcome.linked, rules, question)
      and Placing { child, other, is_linked: false }.has_top(outcome.unlinked, rules, question)
  } else {
    true
  }
}

spec fn are_outcomes(
  outcomes: [Outcome],
  child: Int,
  rules: [ParentRule],
  question: Question,
) -> Bool {
  outcomes.size == rules.size
    and every other, outcome in outcomes { is_outcome(outcome, child, other, rules, question) }
}

// The total was found by trying the right options for the child in its surroundings.
spec fn Placing.was_tried(
  self,
  completions: Completions,
  rules: [ParentRule],
  question: Question,
  options: [Candidate],
  total: Int,
) -> Bool {
  is_search_for(completions.search, rules, question)
    and @child < rules.size
    and completions.is_best_around(total, @child, options, @other)
    and candidates.are_options(
      options,
      @child,
      @other,
      @is_linked,
      rules[@child],
      question.scoring(),
    )
    and (not logs_rise_to(question.records.size)
      or candidates.misses_no_option(
        options,
        @child,
        @other,
        @is_linked,
        rules[@child],
        question.scoring(),
      ))
}

proof fn total_is_top(
  completions: Completions,
  rules: [ParentRule],
  question: Question,
  placing: Placing,
  options: [Candidate],
  total: Int,
) {
  require placing.was_tried(completions, rules, question, options, total)
  claim if logs_rise_to(question.records.size) { placing.has_top(total, rules, question) }

  spec all = field_set.first(rules.size)
  spec top = baseline(all, rules, question) + placing.head_start(rules, question) + total
  prove every rival: List<Family> {
    if logs_rise_to(question.records.size) and question.allows(rival) and placing.is_in(rival) {
      total >= 0 and question.score(rival) <= top
    }
  } by {
    placed_rival_is_matched(completions, rules, question, placing, options, total, rival, all)
  }

  prove every option in options {
    every set: FieldSet {
      if completions.has_room(set, placing.child, option.parents, placing.other)
          and completions.around_total(set, placing.child) + option.gain == total {
        placing.can_score(top, question)
      }
    }
  } by {
    option_makes_a_network(completions, rules, question, placing, option, set)
  }
}

// However a network with the placing is completed, it gains no more than the total.
proof fn placed_rival_is_matched(
  completions: Completions,
  rules: [ParentRule],
  question: Question,
  placing: Placing,
  options: [Candidate],
  total: Int,
  rival: [Family],
  set: FieldSet,
) {
  require placing.was_tried(completions, rules, question, options, total),
    logs_rise_to(question.records.size)
  require set.is_within(field_set.first(rules.size)), completions.total_after(set) >= 0
  require is_network_on(rival, set), placing.is_in(rival)
  require every family in rival { question.allows_family(family) }
  claim total >= 0
  claim question.score(rival) + completions.total_after(set)
    <= baseline(set, rules, question) + placing.head_start(rules, question) + total

  if rival.last() is some(last) {
    spec earlier = rival[..rival.size - 1]
    spec others = set.minus(last.child)
    network_splits(rival, set)
    baseline_grows(set, last.child, rules, question)
    prove others.plus(last.child) == set
    if placing.is_in(earlier) {
      next_family_is_matched(completions, rules, question, last, others)
      placed_rival_is_matched(
        completions, rules, question, placing, options, total, earlier, others,
      )
    } else {
      total_is_highest(completions.search, rules, question, earlier, others)
      placed_family_is_matched(completions, rules, question, placing, options, total, last, others)
    }
  }
}

proof fn placing_splits(placing: Placing, families: [Family], set: FieldSet) {
  require families.size > 0

  spec last = families[families.size - 1]
  spec earlier = families[..families.size - 1]

  require is_network_on(earlier, set.minus(last.child))

  claim placing.is_in(families)
    == (placing.is_in(earlier)
      or (last.child == placing.child
        and last.parents.has(placing.other) == placing.is_linked
        and set.minus(last.child).has(placing.other)))
}

// Whatever an allowed family would gain by coming next, some candidate gains as much.
proof fn next_family_is_matched(
  completions: Completions,
  rules: [ParentRule],
  question: Question,
  next: Family,
  set: FieldSet,
) {
  require is_search_for(completions.search, rules, question), logs_rise_to(question.records.size)
  require set.is_within(field_set.first(rules.size)), question.allows_family(next)
  require not set.has(next.child), next.parents.is_within(set)

  spec after = completions.total_after(set.plus(next.child))
  spec gain = candidates.gain(next.child, next.parents, rules[next.child], question.scoring())

  require after >= 0

  claim completions.total_after(set) >= 0 and gain + after <= completions.total_after(set)

  rule_agrees(rules, question, next)
  if completions.search.candidates[next.child].first_where(
    one => one.parents.is_within(next.parents) and one.gain >= gain
  ) is some(one) {
    surroundings.completion_is_unbeaten(completions, set, next.child, one)
  }
}

// And some option gains as much as the child's own family.
proof fn placed_family_is_matched(
  completions: Completions,
  rules: [ParentRule],
  question: Question,
  placing: Placing,
  options: [Candidate],
  total: Int,
  family: Family,
  set: FieldSet,
) {
  require placing.was_tried(completions, rules, question, options, total),
    logs_rise_to(question.records.size)
  require question.allows_family(family), family.child == placing.child
  require family.parents.has(placing.other) == placing.is_linked
  require family.parents.is_within(set), set.has(placing.other), not set.has(family.child)

  spec before = completions.search.total(set)
  spec after = completions.total_after(set.plus(family.child))
  spec gain = candidates.gain(family.child, family.parents, rules[family.child], question.scoring())

  require before >= 0, after >= 0

  claim total >= 0 and before + gain + after <= placing.head_start(rules, question) + total

  rule_agrees(rules, question, family)
  prove every one in options {
    if one.parents.is_within(family.parents) {
      completions.has_room(set, family.child, one.parents, placing.other)
    }
  }
}

// An option joins a best network on the set before it to a best completion.
proof fn option_makes_a_network(
  completions: Completions,
  rules: [ParentRule],
  question: Question,
  placing: Placing,
  option: Candidate,
  set: FieldSet,
) {
  spec child = placing.child

  require is_search_for(completions.search, rules, question), child < rules.size
  require candidates.are_options(
    [option],
    child,
    placing.other,
    placing.is_linked,
    rules[child],
    question.scoring(),
  )
  require completions.has_room(set, child, option.parents, placing.other)

  spec top = baseline(field_set.first(rules.size), rules, question)
    + placing.head_start(rules, question)
    + completions.around_total(set, child)
    + option.gain

  claim placing.can_score(top, question)

  spec family = Family { child, parents: option.parents }
  search.total_has_a_way(completions.search, set)
  rule_agrees(rules, question, family)
  prove every early: List<Family> {
    if completions.search.leads(FieldSet {}, early, set) { placing.can_score(top, question) }
  } by {
    search.way_is_short(completions.search, FieldSet {}, early, set)
    way_is_network(completions.search, rules, question, early, set)
    network_grows(rules, question, placing, early, set, family)
    surroundings.completion_is_attained(completions, set.plus(child))
    network_is_completed(completions, rules, question, placing, early + [family], set.plus(child))
  }
}

proof fn network_grows(
  rules: [ParentRule],
  question: Question,
  placing: Placing,
  early: [Family],
  set: FieldSet,
  next: Family,
) {
  require is_network_on(early, set), next.child < rules.size <= field_set.capacity
  require not set.has(next.child), next.parents.is_within(set)

  spec grown = set.plus(next.child)

  claim is_network_on(early + [next], grown) and grown.bits > set.bits
  claim question.score(early + [next]) - baseline(grown, rules, question)
    == question.score(early)
      - baseline(set, rules, question)
      + candidates.gain(next.child, next.parents, rules[next.child], question.scoring())
  claim placing.is_in(early + [next])
    == (placing.is_in(early)
      or (next.child == placing.child
        and next.parents.has(placing.other) == placing.is_linked
        and set.has(placing.other)))

  network_splits(early + [next], grown)
  placing_splits(placing, early + [next], grown)
  baseline_grows(grown, next.child, rules, question)
}

// A network on some of the fields can go on to gain that set's completion.
proof fn network_is_completed(
  completions: Completions,
  rules: [ParentRule],
  question: Question,
  placing: Placing,
  early: [Family],
  set: FieldSet,
) {
  require is_search_for(completions.search, rules, question), completions.total_after(set) >= 0
  require is_network_on(early, set), placing.is_in(early), early.size <= set.bits
  require every family in early { question.allows_family(family) }

  spec all = field_set.first(rules.size)
  spec top = question.score(early)
    - baseline(set, rules, question)
    + baseline(all, rules, question)
    + completions.total_after(set)

  claim placing.can_score(top, question)

  decreases (1 << 32) - Int(set.bits)

  if set == all {
    allowed_is_network(rules, question, early)
  } else {
    surroundings.completion_is_attained(completions, set)
    prove every next, own in completions.search.candidates {
      every candidate in own {
        if completions.is_step(set, next, candidate) { placing.can_score(top, question) }
      }
    } by {
      spec family = Family { child: next, parents: candidate.parents }
      rule_agrees(rules, question, family)
      network_grows(rules, question, placing, early, set, family)
      surroundings.completion_is_attained(completions, set.plus(next))
      network_is_completed(completions, rules, question, placing, early + [family], set.plus(next))
    }
  }
}
