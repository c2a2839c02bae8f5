// Chooses, of the best networks, the one that comes closest to the preferred directions.
//
// Links can't be turned one at a time, since turning one may force others to turn, or to move. But
// each best network is a way through the search's table. So a second search, along just those ways,
// finds the one with the least regret, and can't lose any score.

import ./field_set { Field, FieldSet }
import ./likelihood { Family }
import ./search { Search }

// Counts what's unwelcome about some families. Each count outweighs all the later ones.
data Regret {
  // Unsettled links that point against a preference.
  opposed: u16 = 0,
  // Unsettled links of the usual network that have a preference, and don't end up pointing its way.
  missed: u16 = 0,
  // Links between fields that the usual network keeps apart, and settled links of it that are lost.
  upset: u16 = 0,
  // Links of the usual network that are reversed or lost.
  changed: u16 = 0,
}

Regret is Ordered

fn Regret.plus(self, other: Regret) -> Regret {
  Regret {
    opposed: @opposed + other.opposed,
    missed: @missed + other.missed,
    upset: @upset + other.upset,
    changed: @changed + other.changed,
  }
}

// What one field's parents are measured against.
data Wish {
  // The fields that it's preferred as a parent of, and is one of in some best network.
  opposed: FieldSet,
  // Its preferred parents that it has an unsettled link with in the usual network.
  wanted: FieldSet,
  // In the usual network: its parents, those whose links are settled, and its parents and children.
  usual: FieldSet,
  settled: FieldSet,
  linked: FieldSet,
}

fn Wish.regret(self, parents: FieldSet) -> Regret {
  Regret {
    opposed: u16(parents.among(@opposed).size()),
    missed: u16(@wanted.without(parents).size()),
    upset: u16(parents.without(@linked).size() + @settled.without(parents).size()),
    changed: u16(@usual.without(parents).size()),
  }
}

// Returns a best network, with each field after its parents. For each field, `possible` has its
// parents in any best network, and `preferred` those that the user would like it to have.
internal fn closest_network(
  search: Search,
  possible: [FieldSet],
  preferred: [FieldSet],
) -> List<Family> {
  claim search.is_best(result)

  usual = search.best_network()
  parents = usual.sorted_by(family => family.child).map(family => family.parents)
  wishes = List.filled_by(parents.size, field => wish(field, parents, possible, preferred))
  if usual.all(family => family.parents.among(wishes[family.child].opposed) == FieldSet {}) {
    return usual
  }

  var regrets = Regrets { search, wishes, known: List.filled(search.totals.size, none) }
  regrets.closest_on(search.all_fields())
}

fn wish(field: Field, usual: [FieldSet], possible: [FieldSet], preferred: [FieldSet]) -> Wish {
  possible_children = children(field, possible)
  linked = usual[field].with_all(children(field, usual))
  Wish {
    opposed: children(field, preferred).among(possible_children),
    wanted: preferred[field].among(linked).among(possible[field]).among(possible_children),
    usual: usual[field],
    settled: usual[field].without(possible_children),
    linked,
  }
}

fn children(field: Field, parents: [FieldSet]) -> FieldSet {
  FieldSet.matching(parents.size, child => parents[child].has(field))
}

type Regrets {
  search: read Search,
  wishes: [Wish],
  // For each set of fields that's been asked about, the least regret of a best network on it.
  known: List<Regret?>,
}

// Returns a best network on the set with the least regret. Ties go as they do in `best_network`.
fn Regrets.closest_on(edit self, set: FieldSet) -> List<Family> {
  claim @search == old @search
  claim @search.leads(FieldSet {}, result, set)
  decreases set.bits

  if set == FieldSet {} { return [] }
  least = @least(set)
  for ending in reverse @search.best_endings(set) {
    // allow(deep-input): each call has one field fewer, and there are at most 32.
    if @least_with(ending, set) == least { return @closest_on(set.minus(ending.child)) + [ending] }
  }

  panic("the least regret is that of some ending")
}

// Returns the least regret of a best network on the set.
fn Regrets.least(edit self, set: FieldSet) -> Regret {
  claim @search == old @search
  decreases 2 * set.bits

  if set == FieldSet {} { return Regret {} }
  if @known[set.bits] is some(regret) { return regret }

  // Going in reverse meets the sets in the order of the tables, which is easier on the cache.
  var least: Regret? = none
  for ending in reverse @search.best_endings(set) {
    regret = @least_with(ending, set)
    least = min(regret, least else regret)
  }

  @known[set.bits] = least
  least else panic("a best network on a set has an ending")
}

// Returns the least regret of a best network on the set that ends with this family.
fn Regrets.least_with(edit self, ending: Family, set: FieldSet) -> Regret {
  require set.has(ending.child)
  claim @search == old @search
  decreases 2 * set.bits - 1

  // allow(deep-input): each call has one field fewer, and there are at most 32.
  @least(set.minus(ending.child)).plus(@wishes[ending.child].regret(ending.parents))
}
