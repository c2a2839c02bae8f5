// Shows that retracing the ways to the best total finds the links of every best network, and no
// other.

part of search

// The sets from `bits` up have been retraced.
spec fn Search.is_retraced(self, possible: [FieldSet], is_reached: [Bool], bits: Int) -> Bool {
  possible.size == @candidates.size
    and is_reached.size == @totals.size
    and is_reached.get(field_set.first(@candidates.size).bits) == true
    and (every set: FieldSet {
      if is_reached.get(set.bits) == true { @is_on_the_way(set) }
    })
    and (every child, parents in possible {
      every parent in 0..field_set.capacity {
        if parents.has(parent) { @has_best_with(parent, child) }
      }
    })
    and every set: FieldSet {
      every family: Family {
        if set.bits >= bits and is_reached.get(set.bits) == true and @is_ending(set, family) {
          is_noted(family, set, possible, is_reached)
        }
      }
    }
}

spec fn Search.are_ties(self, tied: [Ties<AnyParents>]) -> Bool {
  tied.size == @candidates.size
    and every field, own in tied { own.table.candidates == @candidates[field] }
}

// A best network on this set can be completed to a best one on all the fields.
spec fn Search.is_on_the_way(self, set: FieldSet) -> Bool {
  opaque

  any steps: List<Family> { @leads(set, steps, field_set.first(@candidates.size)) }
}

spec fn is_noted(ending: Family, set: FieldSet, possible: [FieldSet], is_reached: [Bool]) -> Bool {
  ending.child < possible.size
    and ending.parents.is_within(possible[ending.child])
    and is_reached.get(set.minus(ending.child).bits) == true
}

proof fn retracing_starts(search: Search) {
  claim search.is_on_the_way(field_set.first(search.candidates.size))

  way_shows_set(search, field_set.first(search.candidates.size), [])
}

proof fn way_shows_set(search: Search, set: FieldSet, steps: [Family]) {
  require search.leads(set, steps, field_set.first(search.candidates.size))
  claim search.is_on_the_way(set)

  way_is_short(search, set, steps, field_set.first(search.candidates.size))
}

// So a list has room for it.
pub proof fn way_is_short(search: Search, from: FieldSet, steps: [Family], to: FieldSet) {
  require search.leads(from, steps, to)
  claim from.bits + steps.size <= to.bits

  if steps.last() is some(last) {
    way_is_short(search, from, steps[..steps.size - 1], to.minus(last.child))
  }
}

// A way from the start has a candidate for each of the set's fields, after its parents'.
pub proof fn way_is_arranged(search: Search, steps: [Family], set: FieldSet) {
  require search.leads(FieldSet {}, steps, set)
  claim is_arranged(steps) and every family in steps { is_candidate(family, search.candidates) }
  claim every field in 0..field_set.capacity {
    set.has(field) == any family in steps { family.child == field }
  }

  if steps.last() is some(last) {
    way_is_arranged(search, steps[..steps.size - 1], set.minus(last.child))
  }
}

proof fn ending_is_in_a_best(search: Search, set: FieldSet, ending: Family) {
  require search.is_on_the_way(set), search.is_ending(set, ending)
  claim search.is_on_the_way(set.minus(ending.child))
  claim every parent in 0..field_set.capacity {
    if ending.parents.has(parent) { search.has_best_with(parent, ending.child) }
  }

  spec all = field_set.first(search.candidates.size)
  spec others = set.minus(ending.child)
  total_has_a_way(search, others)
  prove every late: List<Family> {
    if search.leads(set, late, all) { search.is_on_the_way(others) }
  } by {
    step_goes_before(search, ending, set, late, all)
    way_shows_set(search, others, [ending] + late)
  }

  prove every early: List<Family> {
    every late: List<Family> {
      if search.leads(FieldSet {}, early, others) and search.leads(set, late, all) {
        every parent in 0..field_set.capacity {
          if ending.parents.has(parent) { search.has_best_with(parent, ending.child) }
        }
      }
    }
  } by {
    ways_join(search, FieldSet {}, early, others, [ending] + late, all)
    way_shows_links(search, early + ([ending] + late), early.size)
  }
}

proof fn way_shows_links(search: Search, families: [Family], at: Int) {
  require search.is_best(families), 0 <= at < families.size
  claim every parent in 0..field_set.capacity {
    if families[at].parents.has(parent) { search.has_best_with(parent, families[at].child) }
  }

  way_is_short(search, FieldSet {}, families, field_set.first(search.candidates.size))
}

pub spec fn Search.has_way_to(self, set: FieldSet) -> Bool {
  any steps: List<Family> { @leads(FieldSet {}, steps, set) }
}

proof fn way_shows_total(search: Search, steps: [Family], set: FieldSet) {
  require search.leads(FieldSet {}, steps, set)
  claim search.has_way_to(set)

  way_is_short(search, FieldSet {}, steps, set)
}

// Each total but the impossible ones is that of a network.
pub proof fn total_has_a_way(search: Search, set: FieldSet) {
  require search.total(set) != impossible
  claim search.has_way_to(set)
  decreases set.bits

  if set.bits == 0 {
    way_shows_total(search, [], set)
  } else {
    unfold is_right_for(set, search.candidates, search.totals)
    prove every child, own in search.candidates {
      every candidate in own {
        if search.is_ending(set, Family { child, parents: candidate.parents }) {
          search.has_way_to(set)
        }
      }
    } by {
      total_has_a_way(search, set.minus(child))
      way_grows(search, set, Family { child, parents: candidate.parents })
    }
  }
}

proof fn way_grows(search: Search, set: FieldSet, ending: Family) {
  require search.is_ending(set, ending), search.has_way_to(set.minus(ending.child))
  claim search.has_way_to(set)

  prove every steps: List<Family> {
    if search.leads(FieldSet {}, steps, set.minus(ending.child)) { search.has_way_to(set) }
  } by {
    way_shows_total(search, steps + [ending], set)
  }
}

proof fn endings_are_noted(
  search: Search,
  set: FieldSet,
  child: Field,
  joined: FieldSet,
  was_possible: [FieldSet],
  was_reached: [Bool],
  possible: [FieldSet],
  is_reached: [Bool],
) {
  require search.is_retraced(was_possible, was_reached, set.bits + 1)
  require was_reached.get(set.bits) == true, search.are_endings(joined, set, child, AnyParents {})
  require child < was_possible.size, set.minus(child).bits < was_reached.size
  require is_reached == was_reached.with_item_at(set.minus(child).bits, true)
  require possible
    == was_possible.with_item_at(child, FieldSet { bits: was_possible[child].bits | joined.bits })

  claim search.is_retraced(possible, is_reached, set.bits + 1)
  claim every family: Family {
    if is_noted(family, set, was_possible, was_reached)
        or (family.child == child and search.is_ending(set, family)) {
      is_noted(family, set, possible, is_reached)
    }
  }

  prove every parents: FieldSet {
    if search.is_ending(set, Family { child, parents }) {
      search.is_on_the_way(set.minus(child)) and every parent in 0..field_set.capacity {
        if parents.has(parent) { search.has_best_with(parent, child) }
      }
    }
  } by {
    ending_is_in_a_best(search, set, Family { child, parents })
  }

  prove set.minus(child).bits < set.bits
}

proof fn retracing_finds_all(search: Search, possible: [FieldSet], is_reached: [Bool]) {
  require search.is_retraced(possible, is_reached, 0)
  claim every child, parents in possible {
    every parent in 0..field_set.capacity {
      if search.has_best_with(parent, child) { parents.has(parent) }
    }
  }

  prove every families: List<Family> {
    if search.is_best(families) {
      every family in families {
        family.child < possible.size and family.parents.is_within(possible[family.child])
      }
    }
  } by {
    way_is_noted(search, possible, is_reached, families, field_set.first(search.candidates.size))
  }
}

proof fn way_is_noted(
  search: Search,
  possible: [FieldSet],
  is_reached: [Bool],
  steps: [Family],
  set: FieldSet,
) {
  require search.is_retraced(possible, is_reached, 0)
  require search.leads(FieldSet {}, steps, set), is_reached.get(set.bits) == true
  claim every family in steps {
    family.child < possible.size and family.parents.is_within(possible[family.child])
  }

  if steps.last() is some(last) {
    way_is_noted(search, possible, is_reached, steps[..steps.size - 1], set.minus(last.child))
  }
}
