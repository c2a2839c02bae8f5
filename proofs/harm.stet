// Two consequences of the definitions in question.stet, which a slip in those would break.

part of depends

proof fn each_link_pays(question: Question, families: [Family]) {
  require question.records.fields.size <= field_set.capacity
  require every family in families {
    question.allows_family(family) and question.needs_its_parents(family)
  }

  claim question.loses_by_any_drop(families)

  prove every at, family in families {
    every parent in 0..question.records.fields.size {
      if question.is_optional(family, parent) {
        question.score(families.with_item_at(at, Family {
          child: family.child,
          parents: family.parents.minus(parent),
        })) < question.score(families)
      }
    }
  } by {
    one_link_pays(question, family, parent)
  }
}

proof fn one_link_pays(question: Question, family: Family, parent: Field) {
  require question.allows_family(family), question.needs_its_parents(family)
  require question.is_optional(family, parent)
  claim question.scoring().of_field(family.child, family.parents.minus(parent))
    < question.scoring().of_field(family.child, family.parents)
}

proof fn knowledge_settles(question: Question) {
  require question.records.fields.size <= field_set.capacity
  claim every link: Link {
    if question.settings.required.has(link)
        or question.settings.forbidden.has(Link { from: link.to, to: link.from }) {
      not question.could_reverse(link)
    }
  }

  prove every families: List<Family> {
    every child, to in question.records.fields {
      every parent, from in question.records.fields {
        if question.allows(families) and has_parent(families, parent, child) {
          not question.settings.required.has(Link { from, to })
            and not question.settings.forbidden.has(Link { from: to, to: from })
        }
      }
    }
  }
}
