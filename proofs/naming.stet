// Carries what's known of fields by their positions over to their names.

part of depends

// The table has the family's names.
spec fn is_named_for(counts: CountTable, family: Family, fields: [Text]) -> Bool {
  family.child < fields.size
    and counts.field == fields[family.child]
    and counts.parents.size == family.parents.size()
    and (every name in counts.parents {
      any parent in 0..min(fields.size, field_set.capacity) {
        family.parents.has(parent) and fields[parent] == name
      }
    })
    and every parent in 0..field_set.capacity {
      if family.parents.has(parent) { parent < fields.size and counts.parents.has(fields[parent]) }
    }
}

spec fn follows(counts: CountTable, settings: Settings) -> Bool {
  counts.parents.size <= settings.parent_limit(counts.field)
    and (every link in settings.required {
      link.to != counts.field or counts.parents.has(link.from)
    })
    and every link in settings.forbidden {
      link.to != counts.field or not counts.parents.has(link.from)
    }
}

// A rule speaks of positions, and the settings speak of names.
proof fn rule_carries_over(
  counts: CountTable,
  family: Family,
  rule: ParentRule,
  settings: Settings,
  fields: [Text],
) {
  require fields.size <= field_set.capacity
  require is_named_for(counts, family, fields), rule.allows(family.parents)
  require settings.is_rule_for(fields, counts.field, rule)
  require every link in settings.required { fields.has(link.from) }
  claim follows(counts, settings)
}

// The tables lose nothing of the families that they were made from.
proof fn tables_give_families(question: Question, tables: [CountTable], families: [Family]) {
  require tables.size == families.size
  require every at, counts in tables { is_named_for(counts, families[at], question.records.fields) }
  claim question.families_of(tables) == families

  prove every at, counts in tables { question.family_of(counts) == families[at] } by {
    field_set.same_members(question.family_of(counts).parents, families[at].parents)
  }
}

// These are the rules that the question's settings give.
spec fn are_rules_of(rules: [ParentRule], question: Question) -> Bool {
  rules.size == question.records.fields.size
    and rules.size <= field_set.capacity
    and every child, rule in rules {
      question.settings.is_rule_for(question.records.fields, question.records.fields[child], rule)
    }
}

proof fn rule_agrees(rules: [ParentRule], question: Question, family: Family) {
  require are_rules_of(rules, question)
  claim question.allows_family(family)
    == (family.child < rules.size and rules[family.child].allows(family.parents))
}

proof fn needs_agree(rules: [ParentRule], question: Question, family: Family) {
  require are_rules_of(rules, question), family.child < rules.size
  claim question.needs_its_parents(family) == candidates.beats_its_subsets(
    family.child,
    family.parents,
    rules[family.child],
    question.scoring(),
  )

  prove every fewer: FieldSet {
    question.allows_family(Family { child: family.child, parents: fewer })
      == rules[family.child].allows(fewer)
  }
}

spec fn has_tables_for(network: Network, families: [Family], fields: [Text]) -> Bool {
  network.tables.size == families.size
    and every at, counts in network.tables { is_named_for(counts, families[at], fields) }
}

proof fn links_are_named(network: Network, families: [Family], fields: [Text]) {
  require has_tables_for(network, families, fields)
  claim every link: Link {
    network.has_link(link.from, link.to) == has_named_link(families, fields, link.from, link.to)
  }
}
