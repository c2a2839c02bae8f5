// Shows that the search's best networks include every right answer, so no reversal is missed.

part of depends

// These are the network's links whose reverse is among the possible ones.
spec fn lists_reversible(
  links: [Link],
  fields: [Text],
  families: [Family],
  possible_parents: [FieldSet],
) -> Bool {
  (every link in links {
    any family in families {
      any parent in 0..field_set.capacity {
        is_reversible(family, parent, possible_parents)
          and is_named(link, parent, family.child, fields)
      }
    }
  })
    and every family in families {
      every parent in 0..field_set.capacity {
        if is_reversible(family, parent, possible_parents) {
          any link in links { is_named(link, parent, family.child, fields) }
        }
      }
    }
}

spec fn is_reversible(family: Family, parent: Field, possible_parents: [FieldSet]) -> Bool {
  family.parents.has(parent)
    and parent < possible_parents.size
    and possible_parents[parent].has(family.child)
}

spec fn is_named(link: Link, parent: Int, child: Int, fields: [Text]) -> Bool {
  0 <= parent < fields.size
    and 0 <= child < fields.size
    and link.from == fields[parent]
    and link.to == fields[child]
}

// A network that reaches the set's total, with no needless parent, is one of the ways through the
// table.
proof fn tie_is_a_way(
  search: Search,
  rules: [ParentRule],
  question: Question,
  rival: [Family],
  set: FieldSet,
) {
  require is_search_for(search, rules, question), logs_rise_to(question.records.size)
  require set.is_within(field_set.first(rules.size)), is_network_on(rival, set)
  require every family in rival {
    question.allows_family(family) and question.needs_its_parents(family)
  }

  require question.score(rival) >= baseline(set, rules, question) + search.total(set)
  claim search.leads(FieldSet {}, rival, set)

  if rival.last() is some(last) {
    spec earlier = rival[..rival.size - 1]
    spec others = set.minus(last.child)
    network_splits(rival, set)
    total_is_highest(search, rules, question, earlier, others)
    baseline_grows(set, last.child, rules, question)
    family_is_matched(search, rules, question, last, set)
    tie_is_a_way(search, rules, question, earlier, others)
    needed_is_candidate(search, rules, question, last)
  }
}

proof fn needed_is_candidate(
  search: Search,
  rules: [ParentRule],
  question: Question,
  family: Family,
) {
  require is_search_for(search, rules, question), logs_rise_to(question.records.size)
  require question.allows_family(family), question.needs_its_parents(family)
  claim any one in search.candidates[family.child] {
    one.parents == family.parents
      and one.gain
        == candidates.gain(family.child, family.parents, rules[family.child], question.scoring())
  }

  rule_agrees(rules, question, family)
  needs_agree(rules, question, family)
}

proof fn answers_are_the_best(
  search: Search,
  rules: [ParentRule],
  question: Question,
  found: List<Family>,
  rival: [Family],
) {
  require is_search_for(search, rules, question), logs_rise_to(question.records.size)
  require search.is_best(found), found.size <= Size.max_items()
  claim question.is_answer(rival) == search.is_best(rival)

  spec all = field_set.first(rules.size)
  if search.is_best(rival) { best_is_right(search, rules, question, rival) }
  if question.is_answer(rival) {
    way_is_network(search, rules, question, found, all)
    tie_is_a_way(search, rules, question, rival, all)
  }
}

proof fn reversal_is_possible(
  search: Search,
  rules: [ParentRule],
  question: Question,
  found: List<Family>,
  parent: Int,
  child: Int,
) {
  spec fields = question.records.fields

  require is_search_for(search, rules, question), logs_rise_to(question.records.size)
  require search.is_best(found), found.size <= Size.max_items()
  require 0 <= parent < fields.size, 0 <= child < fields.size

  claim question.could_reverse(Link { from: fields[parent], to: fields[child] })
    == search.has_best_with(child, parent)

  prove every rival: List<Family> { question.is_answer(rival) == search.is_best(rival) } by {
    answers_are_the_best(search, rules, question, found, rival)
  }
}

proof fn unsettled_is_right(
  search: Search,
  rules: [ParentRule],
  question: Question,
  found: List<Family>,
  tables: [CountTable],
  possible_parents: [FieldSet],
  unsettled: [Link],
) {
  spec fields = question.records.fields

  require is_search_for(search, rules, question),
    search.is_best(found),
    found.size <= Size.max_items()
  require tables.size == found.size,
    every at, counts in tables { is_named_for(counts, found[at], fields) }
  require possible_parents.size == fields.size,
    every child, parents in possible_parents {
      every parent in 0..field_set.capacity {
        parents.has(parent) == search.has_best_with(parent, child)
      }
    }

  require lists_reversible(unsettled, fields, found, possible_parents)

  claim if logs_rise_to(question.records.size) {
    every link: Link {
      unsettled.has(link)
        == ((any counts in tables { counts.field == link.to and counts.parents.has(link.from) })
          and question.could_reverse(link))
    }
  }

  if logs_rise_to(question.records.size) {
    prove every child in 0..fields.size {
      every parent in 0..fields.size {
        question.could_reverse(Link { from: fields[parent], to: fields[child] })
          == possible_parents[parent].has(child)
      }
    } by {
      reversal_is_possible(search, rules, question, found, parent, child)
    }
  }
}
