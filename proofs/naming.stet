// Carries what's known of fields by their positions over to their names.

part of depends

// The table has the family's names.
spec fn is_named_for(counts: CountTable, family: Family, fields: [Text]) -> Bool {
  family.child < fields.size
    and counts.field == fields[family.child]
    and counts.parents.size == family.parents.size()
    and (every name in counts.parents {
      any parent in 0..min(fields.size, field_set.capacity) {
        family.parents.has(parent) and fields[parent] == name
      }
    })
    and every parent in 0..field_set.capacity {
      if family.parents.has(parent) { parent < fields.size and counts.parents.has(fields[parent]) }
    }
}

spec fn follows(counts: CountTable, settings: Settings) -> Bool {
  counts.parents.size <= settings.parent_limit(counts.field)
    and (every link in settings.required {
      link.to != counts.field or counts.parents.has(link.from)
    })
    and every link in settings.forbidden {
      link.to != counts.field or not counts.parents.has(link.from)
    }
}

// A rule speaks of positions, and the settings speak of names.
proof fn rule_carries_over(
  counts: CountTable,
  family: Family,
  rule: ParentRule,
  settings: Settings,
  fields: [Text],
) {
  require fields.size <= field_set.capacity
  require is_named_for(counts, family, fields), rule.allows(family.parents)
  require settings.is_rule_for(fields, counts.field, rule)
  require every link in settings.required { fields.has(link.from) }
  claim follows(counts, settings)
}
