// Draws plain consequences from the definitions in question.stet, which a slip in those would
// break: each optional link pays, prior knowledge settles a link, the network's own choices cost
// nothing, and a lone preference is never opposed.

part of depends

proof fn each_link_pays(question: Question, families: [Family]) {
  require question.records.fields.size <= field_set.capacity
  require every family in families {
    question.allows_family(family) and question.needs_its_parents(family)
  }

  claim question.loses_by_any_drop(families)

  prove every at, family in families {
    every parent in 0..question.records.fields.size {
      if question.is_optional(family, parent) {
        question.score(families.with_item_at(at, Family {
          child: family.child,
          parents: family.parents.minus(parent),
        })) < question.score(families)
      }
    }
  } by {
    one_link_pays(question, family, parent)
  }
}

proof fn one_link_pays(question: Question, family: Family, parent: Field) {
  require question.allows_family(family), question.needs_its_parents(family)
  require question.is_optional(family, parent)
  claim question.scoring().of_field(family.child, family.parents.minus(parent))
    < question.scoring().of_field(family.child, family.parents)
}

proof fn knowledge_settles(question: Question) {
  require question.records.fields.size <= field_set.capacity
  claim every link: Link {
    if question.settings.required.has(link)
        or question.settings.forbidden.has(Link { from: link.to, to: link.from }) {
      not question.could_reverse(link)
    }
  }

  prove every families: List<Family> {
    every child, to in question.records.fields {
      every parent, from in question.records.fields {
        if question.allows(families) and has_parent(families, parent, child) {
          not question.settings.required.has(Link { from, to })
            and not question.settings.forbidden.has(Link { from: to, to: from })
        }
      }
    }
  }
}

proof fn own_choice_is_free(
  question: Question,
  network: Network,
  found: List<Family>,
  pair: Pair,
  a: Field,
  b: Field,
) {
  require question.allows(found), question.is_unbeaten(found), found.size <= Size.max_items()
  require has_tables_for(network, found, question.records.fields), has_losses(pair, a, b, question)
  claim reports_no_loss(pair.chosen_by(network))

  prove network.has_link(pair.first, pair.second) == has_parent(found, b, a)
  prove network.has_link(pair.second, pair.first) == has_parent(found, a, b)

  best_choice_is_free(
    question,
    found,
    Choice { first: a, second: b, is_linked: true },
    pair.first_to_second,
  )
  best_choice_is_free(
    question,
    found,
    Choice { first: b, second: a, is_linked: true },
    pair.second_to_first,
  )
  best_choice_is_free(question, found, Choice { first: a, second: b, is_linked: false }, pair.apart)
}

proof fn best_choice_is_free(question: Question, found: List<Family>, choice: Choice, cost: Cost) {
  require question.allows(found), question.is_unbeaten(found), found.size <= Size.max_items()
  require is_loss(cost.amount(), choice, question)
  claim if choice.is_made_by(found) { reports_no_loss(cost) }

  if cost is :loss(amount) and choice.is_made_by(found) { unfold choice.costs(amount, question) }
}

// If a lone preference is opposed, the right answer that reverses that link has none opposed.
proof fn lone_preference_wins(question: Question, found: List<Family>, link: Link) {
  require question.records.fields.size <= field_set.capacity
  require question.is_closest(found), question.settings.preferred.size == 1
  require question.settings.preferred.has(Link { from: link.to, to: link.from })
  claim not (question.could_reverse(link)
    and has_named_link(found, question.records.fields, link.from, link.to))

  spec fields = question.records.fields
  if question.could_reverse(link) and has_named_link(found, fields, link.from, link.to) {
    opposed_link_counts(question, found, link)
    prove every rival: List<Family> {
      if question.is_answer(rival) and has_named_link(rival, fields, link.to, link.from) {
        question.opposed_count(rival) == 0
      }
    } by {
      followed_counts_nothing(question, rival, link)
    }
  }
}

proof fn opposed_link_counts(question: Question, families: [Family], link: Link) {
  require question.settings.preferred.has(Link { from: link.to, to: link.from })
  require question.could_reverse(link)
  require has_named_link(families, question.records.fields, link.from, link.to)
  claim question.opposed_count(families) > 0

  spec fields = question.records.fields
  prove every family in families {
    every parent in 0..min(fields.size, field_set.capacity) {
      if family.parents.has(parent)
          and fields[parent] == link.from
          and fields.get(family.child) == link.to {
        question.opposed_parents(family) > 0
      }
    }
  } by {
    prove has_bit32(family.parents.bits, parent) and question.is_opposed(parent, family.child)
  }
}

proof fn followed_counts_nothing(question: Question, families: [Family], link: Link) {
  require question.settings.preferred.size == 1, search.is_arranged(families)
  require question.settings.preferred.has(Link { from: link.to, to: link.from })
  require has_named_link(families, question.records.fields, link.to, link.from)
  claim question.opposed_count(families) == 0

  prove every family in families {
    every parent in 0..field_set.capacity {
      not (family.parents.has(parent) and question.is_opposed(parent, family.child))
    }
  }
}
