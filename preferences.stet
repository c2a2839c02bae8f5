// Chooses, of the best networks, the one that comes closest to the preferred directions.
//
// Links can't be turned one at a time, since turning one may force others to turn, or to move. But
// each best network is a way through the search's table. So a second search, along just those ways,
// finds the one with the least regret, and can't lose any score.

part proofs/regretting

import ./best_gain { Summarizer }
import ./field_set { Field, FieldSet }
import ./likelihood { Family }
import ./search { Search, Ways, fields_before, way_is_short }
import ./ties { Ties }

// Counts what's unwelcome about some families. Each count outweighs all the later ones.
data Regret {
  // Unsettled links that point against a preference.
  opposed: u16 = 0,
  // Unsettled links of the usual network that have a preference, and don't end up pointing its way.
  missed: u16 = 0,
  // Links between fields that the usual network keeps apart, and settled links of it that are lost.
  upset: u16 = 0,
  // Links of the usual network that are reversed or lost.
  changed: u16 = 0,
}

Regret is Ordered

fn Regret.plus(self, other: Regret) -> Regret {
  Regret {
    opposed: @opposed + other.opposed,
    missed: @missed + other.missed,
    upset: @upset + other.upset,
    changed: @changed + other.changed,
  }
}

// What one field's parents are measured against.
data Wish {
  // The fields that it's preferred as a parent of, and is one of in some best network.
  opposed: FieldSet,
  // Its preferred parents that it has an unsettled link with in the usual network.
  wanted: FieldSet,
  // In the usual network: its parents, those whose links are settled, and its parents and children.
  usual: FieldSet,
  settled: FieldSet,
  linked: FieldSet,
}

fn Wish.regret(self, parents: FieldSet) -> Regret {
  Regret {
    opposed: u16(parents.among(@opposed).size()),
    missed: u16(@wanted.without(parents).size()),
    upset: u16(parents.without(@linked).size() + @settled.without(parents).size()),
    changed: u16(@usual.without(parents).size()),
  }
}

// Of the sets of parents that tie, only the least regret matters.
Wish is Summarizer {
  Summary = Regret
  fn of(self, parents: FieldSet) -> Regret { @regret(parents) }
  fn join(a: Regret, b: Regret) -> Regret { min(a, b) }

  // A fact is a number, and says that there are at most that many opposed links.
  spec fn tells(summary: Regret, fact: Int) -> Bool { summary.opposed <= fact }
  spec fn is_true_of(self, parents: FieldSet, fact: Int) -> Bool { @opposed_among(parents) <= fact }
}

// Returns a best network, with each field after its parents. For each field, `preferred` has the
// parents that the user would like it to have.
internal fn closest_network(search: Search, ways: Ways, preferred: [FieldSet]) -> List<Family> {
  proved require ways.possible_parents.size == preferred.size == search.candidates.size
  claim search.is_best(result)
  claim every rival: List<Family> {
    if search.is_best(rival) {
      opposed_count(result, ways.possible_parents, preferred)
        <= opposed_count(rival, ways.possible_parents, preferred)
    }
  }

  claim if preferred.all(own => own == FieldSet {}) { result == search.best_network() }

  possible = ways.possible_parents
  usual = search.best_network()
  parents = usual.sorted_by(family => family.child).map(family => family.parents)
  wishes = List.filled_by(possible.size, field => wish(field, parents, possible, preferred))
  prove every families: List<Family> {
    opposed_in(families, wishes) == opposed_count(families, possible, preferred)
  } by {
    counts_agree(families, wishes, possible, preferred)
  }

  prove if preferred.all(own => own == FieldSet {}) {
    every own in wishes { own.opposed == FieldSet {} }
  } by {
    prove every own in wishes { own.opposed == FieldSet {} } by {
      field_set.same_members(own.opposed, FieldSet {})
    }
  }

  if usual.all(family => family.parents.among(wishes[family.child].opposed) == FieldSet {}) {
    proof nothing_is_opposed(usual, wishes)
    return usual
  }

  Regrets.run(search, ways.is_reached, wishes).closest()
}

fn wish(field: Field, usual: [FieldSet], possible: [FieldSet], preferred: [FieldSet]) -> Wish {
  proved require field < possible.size
  claim every parent in 0..field_set.capacity {
    result.opposed.has(parent) == is_opposed(parent, field, possible, preferred)
  }

  possible_children = children(field, possible)
  linked = usual[field].with_all(children(field, usual))
  Wish {
    opposed: children(field, preferred).among(possible_children),
    wanted: preferred[field].among(linked).among(possible[field]).among(possible_children),
    usual: usual[field],
    settled: usual[field].without(possible_children),
    linked,
  }
}

fn children(field: Field, parents: [FieldSet]) -> FieldSet {
  FieldSet.matching(parents.size, child => parents[child].has(field))
}

type Regrets {
  search: read Search,
  wishes: [Wish],
  // For each set of fields that's reached, the least regret of a best network on it.
  known: List<Regret?>,
}
  claim are_floors(@known, @search, @wishes)

fn Regrets.run(search: Search, is_reached: [Bool], wishes: [Wish]) -> Regrets {
  proved require wishes.size == search.candidates.size
  claim result.search == search and result.wishes == wishes

  var tied = List.filled_by(wishes.size, child => {
    Ties.new(search.candidates[child], wishes[child], field_count: wishes.size)
  })

  var known = List<Regret?>.filled(search.totals.size, none)
  known[0] = Regret {}
  for bits in 1..known.size {
    // A set's subsets have lower indexes, so their regrets are known by now.
    invariant known.size == search.totals.size and are_floors(known, search, wishes)

    if not is_reached[bits] { continue }
    known[bits] = least_regret(search, wishes, edit tied, known, FieldSet { bits: u32(bits) })
  }

  Regrets { search, wishes, known }
}

// Works out a set's least regret from those of its subsets.
inline fn least_regret(
  search: Search,
  wishes: [Wish],
  edit tied: [Ties<Wish>],
  known: [Regret?],
  set: FieldSet,
) -> Regret {
  proved require 0 < set.bits < search.totals.size
  proved require are_floors(known, search, wishes) and are_ties(tied, search, wishes)
  claim are_ties(tied, search, wishes)
  claim is_floor(result.opposed, set, search, wishes)

  var least: Regret? = none
  for child in 0..wishes.size {
    invariant every ending: Family {
      if ending.child < child and search.is_ending(set, ending) {
        least is some(lowest) and is_floor_with(lowest.opposed, ending, set, search, wishes)
      }
    }

    last = search.sum_up_endings(set, child, edit tied[child]) else continue
    before = regret_of(set.minus(child), known)
    regret = before.plus(last)
    proof child_gives_floor(before, last, regret, set, child, search, wishes)
    least = min(regret, least else regret)
    proof floors_may_fall(set, search, wishes)
  }

  lowest = least else panic("a best network on a set has an ending")
  proof endings_give_floor(lowest.opposed, set, search, wishes)
  lowest
}

fn regret_of(set: FieldSet, known: [Regret?]) -> Regret {
  known[set.bits] else panic("a set that a best network starts with is reached")
}

// Returns a best network with the least regret.
fn Regrets.closest(self) -> List<Family> {
  spec all = field_set.first(@search.candidates.size)

  claim @search.is_best(result) and is_floor(opposed_in(result, @wishes), all, @search, @wishes)

  families = @search.best_network_where((set, ending) => @is_closest_ending(set, ending))
  proof endings_add_up(self, families, all)
  families
}

// Returns whether the set can end with this family and still have its least regret.
fn Regrets.is_closest_ending(self, set: FieldSet, ending: Family) -> Bool {
  claim if result { @adds_up(set, ending) }

  before = regret_of(set.minus(ending.child), @known)
  before.plus(@of_family(ending)) == regret_of(set, @known)
}

fn Regrets.of_family(self, family: Family) -> Regret {
  claim result.opposed == opposed_parents(family, @wishes)

  @wishes[family.child].regret(family.parents)
}

// The number of links that point against a preference, though some best network has them reversed.
pub spec fn opposed_count(families: [Family], possible: [FieldSet], preferred: [FieldSet]) -> Int {
  families.sum(family => opposed_links(family, possible, preferred))
}

pub spec fn opposed_links(family: Family, possible: [FieldSet], preferred: [FieldSet]) -> Int {
  range_list(0, field_set.capacity).count(parent => {
    has_bit32(family.parents.bits, parent) and is_opposed(parent, family.child, possible, preferred)
  })
}

pub spec fn is_opposed(
  parent: Int,
  child: Int,
  possible: [FieldSet],
  preferred: [FieldSet],
) -> Bool {
  0 <= child < possible.size
    and 0 <= parent < min(possible.size, preferred.size)
    and has_bit32(possible[parent].bits, child)
    and has_bit32(preferred[parent].bits, child)
}
