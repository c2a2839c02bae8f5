// Shows that the best networks with each placing tell what a choice would cost in the settings.

part of depends

// The first field is a parent of the second, or else neither is a parent of the other.
data Choice { first: Field, second: Field, is_linked: Bool }

spec fn Choice.is_made_by(self, families: [Family]) -> Bool {
  if @is_linked {
    has_parent(families, @second, @first)
  } else {
    not has_parent(families, @second, @first) and not has_parent(families, @first, @second)
  }
}

// The best allowed network that makes the choice has this score.
spec fn Choice.has_top(self, top: Int, question: Question) -> Bool {
  (any families: List<Family> {
    question.allows(families) and @is_made_by(families) and question.score(families) == top
  })
    and every rival: List<Family> {
      if question.allows(rival) and @is_made_by(rival) { question.score(rival) <= top }
    }
}

spec fn Choice.is_ruled_out(self, question: Question) -> Bool {
  every rival: List<Family> { not (question.allows(rival) and @is_made_by(rival)) }
}

spec fn Choice.is_best_made_by(self, families: [Family], question: Question) -> Bool {
  question.allows(families) and @is_made_by(families) and every rival: List<Family> {
    if question.allows(rival) and @is_made_by(rival) {
      question.score(rival) <= question.score(families)
    }
  }
}

// The best allowed network that makes the choice scores this much less than the best of all.
spec fn Choice.costs(self, amount: F64, question: Question) -> Bool {
  opaque

  (any families: List<Family> { question.allows(families) and @is_made_by(families) })
    and every best: List<Family> {
      every again: List<Family> {
        if question.allows(best)
            and question.is_unbeaten(best)
            and @is_best_made_by(again, question) {
          reports(amount, question.score(best) - question.score(again))
        }
      }
    }
}

spec fn Choice.loses(self, loss: Int, question: Question) -> Bool {
  every amount: F64 {
    if reports(amount, loss) { @costs(amount, question) }
  }
}

spec fn is_loss(amount: F64?, choice: Choice, question: Question) -> Bool {
  if amount is some(float) { choice.costs(float, question) } else { choice.is_ruled_out(question) }
}

proof fn top_gives_loss(
  search: Search,
  rules: [ParentRule],
  question: Question,
  choice: Choice,
  top: Int,
) {
  require is_search_for(search, rules, question), logs_rise_to(question.records.size)
  require choice.has_top(top, question)

  spec all = field_set.first(rules.size)
  spec highest = baseline(all, rules, question) + search.total(all)

  claim choice.loses(highest - top, question)

  prove every best: List<Family> {
    if question.allows(best) and question.is_unbeaten(best) { question.score(best) == highest }
  } by {
    unbeaten_has_the_total(search, rules, question, best)
  }
}

proof fn unbeaten_has_the_total(
  searched: Search,
  rules: [ParentRule],
  question: Question,
  best: [Family],
) {
  require is_search_for(searched, rules, question), logs_rise_to(question.records.size)
  require question.allows(best), question.is_unbeaten(best)

  spec all = field_set.first(rules.size)
  spec highest = baseline(all, rules, question) + searched.total(all)

  claim question.score(best) == highest

  allowed_is_network(rules, question, best)
  total_is_highest(searched, rules, question, best, all)
  search.total_has_a_way(searched, all)
  prove every found: List<Family> {
    if searched.leads(FieldSet {}, found, all) { highest <= question.score(best) }
  } by {
    way_is_network(searched, rules, question, found, all)
  }
}

// Of two fields that are apart, one comes later.
proof fn apart_is_a_placing(a: Field, b: Field, families: [Family]) {
  require search.is_arranged(families), a != b
  require any family in families { family.child == a }
  require any family in families { family.child == b }
  claim Choice { first: a, second: b, is_linked: false }.is_made_by(families)
    == (Placing { child: a, other: b, is_linked: false }.is_in(families)
      or Placing { child: b, other: a, is_linked: false }.is_in(families))
}

proof fn link_is_placed(costing: Costing, parent: Field, child: Field) {
  spec study = costing.study
  spec question = costing.question

  require child < study.rules.size, parent < study.rules.size

  spec all = field_set.first(study.rules.size)
  spec choice = Choice { first: parent, second: child, is_linked: true }
  spec placing = Placing { child, other: parent, is_linked: true }
  spec total = costing.outcomes[child][parent].linked
  spec head_start = placing.head_start(study.rules, question)
  spec required = study.rules[child].required

  claim head_start
    == question.scoring().sample.fit(child, required.plus(parent))
      - question.scoring().sample.fit(child, required)
      - costing.additions.penalty_added(child, parent)
  claim if logs_rise_to(question.records.size) {
    if total == impossible {
      choice.is_ruled_out(question)
    } else {
      choice.loses(study.search.total(all) - total - head_start, question)
    }
  }

  if logs_rise_to(question.records.size) {
    spec top = baseline(all, study.rules, question) + head_start + total
    unfold placing.has_top(total, study.rules, question)
    unfold placing.can_score(top, question)
    prove every rival: List<Family> {
      if question.allows(rival) { choice.is_made_by(rival) == placing.is_in(rival) }
    }

    if total != impossible {
      top_gives_loss(study.search, study.rules, question, choice, top)
    }
  }
}

proof fn apart_is_placed(costing: Costing, a: Field, b: Field) {
  spec study = costing.study
  spec question = costing.question

  require a < study.rules.size, b < study.rules.size, a != b

  spec all = field_set.first(study.rules.size)
  spec choice = Choice { first: a, second: b, is_linked: false }
  spec a_later = costing.outcomes[a][b].unlinked
  spec b_later = costing.outcomes[b][a].unlinked
  spec total = max(a_later, b_later)

  claim if logs_rise_to(question.records.size) {
    if total == impossible {
      choice.is_ruled_out(question)
    } else {
      choice.loses(study.search.total(all) - total, question)
    }
  }

  if logs_rise_to(question.records.size) {
    spec base = baseline(all, study.rules, question)
    spec a_placed = Placing { child: a, other: b, is_linked: false }
    spec b_placed = Placing { child: b, other: a, is_linked: false }
    unfold a_placed.has_top(a_later, study.rules, question)
    unfold b_placed.has_top(b_later, study.rules, question)
    unfold a_placed.can_score(base + a_later, question)
    unfold b_placed.can_score(base + b_later, question)
    prove every rival: List<Family> {
      if question.allows(rival) {
        choice.is_made_by(rival) == (a_placed.is_in(rival) or b_placed.is_in(rival))
      }
    } by {
      apart_is_a_placing(a, b, rival)
    }

    if total != impossible {
      top_gives_loss(study.search, study.rules, question, choice, base + total)
    }
  }
}

// These are the links that put the choice in the settings.
spec fn Choice.is_spelled(self, required: [Link], forbidden: [Link], fields: [Text]) -> Bool {
  if @first >= fields.size or @second >= fields.size { return false }
  forward = Link { from: fields[@first], to: fields[@second] }
  backward = Link { from: fields[@second], to: fields[@first] }
  if @is_linked {
    required == [forward] and forbidden.size == 0
  } else {
    required.size == 0 and forbidden == [forward, backward]
  }
}

spec fn Choice.admits(self, family: Family) -> Bool {
  (family.child != @second or family.parents.has(@first) == @is_linked)
    and (@is_linked or family.child != @first or not family.parents.has(@second))
}

proof fn stricter_agrees(
  question: Question,
  stricter: Question,
  choice: Choice,
  required: [Link],
  forbidden: [Link],
  families: [Family],
) {
  require choice.is_spelled(required, forbidden, question.records.fields),
    stricter.adds_to(question, required, forbidden)
  claim stricter.allows(families) == (question.allows(families) and choice.is_made_by(families))
  claim stricter.score(families) == question.score(families)

  prove every family in families {
    stricter.allows_family(family) == (question.allows_family(family) and choice.admits(family))
  }
}

proof fn loss_is_cost(
  amount: F64?,
  question: Question,
  choice: Choice,
  required: [Link],
  forbidden: [Link],
) {
  require choice.is_spelled(required, forbidden, question.records.fields),
    is_loss(amount, choice, question)
  claim question.is_cost(amount, required, forbidden)

  prove every stricter: Question {
    if stricter.adds_to(question, required, forbidden) { question.falls_by(amount, stricter) }
  } by {
    prove every families: List<Family> {
      stricter.allows(families) == (question.allows(families) and choice.is_made_by(families))
        and stricter.score(families) == question.score(families)
    } by {
      stricter_agrees(question, stricter, choice, required, forbidden, families)
    }

    if amount is some(float) { unfold choice.costs(float, question) }
  }
}

// The pair is that of the fields at these positions, and has the loss of each of their choices.
spec fn has_losses(pair: Pair, a: Field, b: Field, question: Question) -> Bool {
  question.records.fields.get(a) == pair.first
    and question.records.fields.get(b) == pair.second
    and is_loss(
      pair.first_to_second.amount(),
      Choice { first: a, second: b, is_linked: true },
      question,
    )
    and is_loss(
      pair.second_to_first.amount(),
      Choice { first: b, second: a, is_linked: true },
      question,
    )
    and is_loss(pair.apart.amount(), Choice { first: a, second: b, is_linked: false }, question)
}

spec fn is_priced(pair: Pair, question: Question) -> Bool {
  opaque

  not logs_rise_to(question.records.size) or any a in 0..field_set.capacity {
    any b in 0..field_set.capacity { has_losses(pair, a, b, question) }
  }
}

proof fn losses_are_true_costs(pair: Pair, a: Field, b: Field, question: Question) {
  require has_losses(pair, a, b, question)
  claim has_true_costs(pair, question)

  spec forward = Link { from: pair.first, to: pair.second }
  spec backward = Link { from: pair.second, to: pair.first }
  loss_is_cost(
    pair.first_to_second.amount(),
    question,
    Choice { first: a, second: b, is_linked: true },
    [forward],
    [],
  )

  // The other direction is the same, with the fields swapped.
  loss_is_cost(
    pair.second_to_first.amount(),
    question,
    Choice { first: b, second: a, is_linked: true },
    [backward],
    [],
  )

  // Keeping them apart goes the same way.
  loss_is_cost(
    pair.apart.amount(),
    question,
    Choice { first: a, second: b, is_linked: false },
    [],
    [forward, backward],
  )
}

proof fn pairs_are_right(
  study: Study,
  question: Question,
  network: Network,
  found: List<Family>,
  pairs: [Pair],
) {
  require study.is_of(question), study.search.is_best(found), found.size <= Size.max_items()
  require has_tables_for(network, found, question.records.fields)
  require every pair in pairs { is_priced(pair, question) }
  claim if logs_rise_to(question.records.size) {
    every pair in pairs {
      has_true_costs(pair, question) and reports_no_loss(pair.chosen_by(network))
    }
  }

  best_is_right(study.search, study.rules, question, found)
  prove every pair in pairs {
    if logs_rise_to(question.records.size) {
      has_true_costs(pair, question) and reports_no_loss(pair.chosen_by(network))
    }
  } by {
    prove every a in 0..field_set.capacity {
      every b in 0..field_set.capacity {
        if has_losses(pair, a, b, question) {
          has_true_costs(pair, question) and reports_no_loss(pair.chosen_by(network))
        }
      }
    } by {
      losses_are_true_costs(pair, a, b, question)
      own_choice_is_free(question, network, found, pair, a, b)
    }
  }
}
