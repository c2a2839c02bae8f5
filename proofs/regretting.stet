// Shows that no best network has fewer opposed links than the least regret says.

part of preferences

// No best network on the set has fewer opposed links than this.
spec fn is_floor(count: Int, set: FieldSet, search: Search, wishes: [Wish]) -> Bool {
  opaque

  every steps: List<Family> {
    if search.leads(FieldSet {}, steps, set) { count <= opposed_in(steps, wishes) }
  }
}

spec fn opposed_in(families: [Family], wishes: [Wish]) -> Int {
  claim result >= 0

  families.sum(family => opposed_parents(family, wishes))
}

spec fn opposed_parents(family: Family, wishes: [Wish]) -> Int {
  claim result >= 0

  own = wishes.get(family.child) else return 0
  own.opposed_among(family.parents)
}

spec fn Wish.opposed_among(self, parents: FieldSet) -> Int {
  range_list(0, field_set.capacity).count(parent => has_bit32(parents.bits & @opposed.bits, parent))
}

spec fn are_floors(known: [Regret?], search: Search, wishes: [Wish]) -> Bool {
  every set: FieldSet {
    if set.bits < known.size and known[set.bits] is some(regret) {
      is_floor(regret.opposed, set, search, wishes)
    }
  }
}

spec fn are_ties(tied: [Ties<Wish>], search: Search, wishes: [Wish]) -> Bool {
  tied.size == wishes.size == search.candidates.size
    and every field, own in tied { own.is_for(search.candidates[field], wishes[field]) }
}

// No best network on the set that ends with this family has fewer opposed links than this.
spec fn is_floor_with(
  count: Int,
  ending: Family,
  set: FieldSet,
  search: Search,
  wishes: [Wish],
) -> Bool {
  is_floor(count - opposed_parents(ending, wishes), set.minus(ending.child), search, wishes)
}

proof fn child_gives_floor(
  before: Regret,
  last: Regret,
  total: Regret,
  set: FieldSet,
  child: Field,
  search: Search,
  wishes: [Wish],
) {
  require child < wishes.size, search.are_endings(last, set, child, wishes[child])
  require is_floor(before.opposed, set.minus(child), search, wishes)
  require total.opposed == before.opposed + last.opposed
  claim every ending: Family {
    if ending.child == child and search.is_ending(set, ending) {
      is_floor_with(total.opposed, ending, set, search, wishes)
    }
  }

  prove every parents: FieldSet {
    if search.is_ending(set, Family { child, parents }) {
      Wish.tells(last, wishes[child].opposed_among(parents))
    }
  }
}

proof fn floors_may_fall(set: FieldSet, search: Search, wishes: [Wish]) {
  claim every ending: Family {
    every count: u16 {
      every lower: u16 {
        if lower <= count and is_floor_with(count, ending, set, search, wishes) {
          is_floor_with(lower, ending, set, search, wishes)
        }
      }
    }
  }
}

proof fn endings_give_floor(count: Int, set: FieldSet, search: Search, wishes: [Wish]) {
  require set != FieldSet {}
  require every ending: Family {
    if search.is_ending(set, ending) { is_floor_with(count, ending, set, search, wishes) }
  }

  claim is_floor(count, set, search, wishes)

  prove every steps: List<Family> {
    if search.leads(FieldSet {}, steps, set) { count <= opposed_in(steps, wishes) }
  } by {
    spec last = steps[steps.size - 1]
    floor_holds(
      count - opposed_parents(last, wishes),
      set.minus(last.child),
      search,
      wishes,
      steps[..steps.size - 1],
    )
  }
}

proof fn floor_holds(count: Int, set: FieldSet, search: Search, wishes: [Wish], steps: [Family]) {
  require is_floor(count, set, search, wishes), search.leads(FieldSet {}, steps, set)
  claim count <= opposed_in(steps, wishes)

  way_is_short(search, FieldSet {}, steps, set)
}

proof fn nothing_is_opposed(families: [Family], wishes: [Wish]) {
  require every family in families {
    family.child < wishes.size and family.parents.among(wishes[family.child].opposed).bits == 0
  }

  claim opposed_in(families, wishes) == 0
}

proof fn counts_agree(
  families: [Family],
  wishes: [Wish],
  possible: [FieldSet],
  preferred: [FieldSet],
) {
  require are_wishes(wishes, possible, preferred)
  claim opposed_in(families, wishes) == opposed_count(families, possible, preferred)

  prove every family in families {
    opposed_parents(family, wishes) == opposed_links(family, possible, preferred)
  }
}

spec fn are_wishes(wishes: [Wish], possible: [FieldSet], preferred: [FieldSet]) -> Bool {
  wishes.size == possible.size and every child, own in wishes {
    every parent in 0..field_set.capacity {
      own.opposed.has(parent) == is_opposed(parent, child, possible, preferred)
    }
  }
}

// The family's opposed links are just those that the set has beyond its other fields.
spec fn Regrets.adds_up(self, set: FieldSet, ending: Family) -> Bool {
  @least_opposed(set.minus(ending.child)) + opposed_parents(ending, @wishes) == @least_opposed(set)
}

spec fn Regrets.least_opposed(self, set: FieldSet) -> Int {
  claim result >= 0

  if set.bits < @known.size and @known[set.bits] is some(regret) { regret.opposed } else { 0 }
}

// If each family keeps to the least regret of the set that it ends, so does the whole network.
proof fn endings_add_up(regrets: Regrets, steps: [Family], set: FieldSet) {
  require regrets.search.leads(FieldSet {}, steps, set)
  require every at, family in steps { regrets.adds_up(fields_before(steps[at + 1..], set), family) }
  claim opposed_in(steps, regrets.wishes) <= regrets.least_opposed(set)

  if steps.last() is some(last) {
    spec earlier = steps[..steps.size - 1]
    prove every at in 0..earlier.size {
      fields_before(earlier[at + 1..], set.minus(last.child)) == fields_before(steps[at + 1..], set)
    } by {
      last_comes_off(steps[at + 1..], set)
    }

    endings_add_up(regrets, earlier, set.minus(last.child))
  }
}

proof fn last_comes_off(steps: [Family], set: FieldSet) {
  require steps.size > 0
  claim fields_before(steps, set)
    == fields_before(steps[..steps.size - 1], set.minus(steps[steps.size - 1].child))

  if steps.size > 1 { last_comes_off(steps[1..], set) }
}
