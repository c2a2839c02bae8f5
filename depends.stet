// Finds the loop-free network of dependencies that best explains a table of categorical records.
// DESIGN.md says how the work flows through the modules, and in which order to read them.

pub module

part costs
part report
part verdict
part proofs/best
part proofs/choosing
part proofs/consequences
part proofs/naming
part proofs/placing
part proofs/preferring
part proofs/unsettled

import ./best_gain { impossible }
import ./candidates { Additions, Candidate }
import ./columns { Columns }
import ./count_table
import ./exact { logs_rise_to }
import ./field_set { Field, FieldSet }
import ./likelihood { Family, Likelihoods }
import ./penalty { parameter_count, parameters_added }
import ./preferences
import ./question { Question, has_named_link, reports }
import ./records
import ./score { Score }
import ./search { Search, has_parent, total_is_unbeaten, way_is_arranged }
import ./settings { ParentRule }
import ./surroundings { Completions, Surroundings }

pub type Records = records.Records
pub type RecordsError = records.RecordsError
pub type WrongSize = records.WrongSize
pub type CountTable = count_table.CountTable
pub type Cell = count_table.Cell
pub type CountError = count_table.CountError
pub type NotAParent = count_table.NotAParent

pub type Settings = settings.Settings
pub type Link = settings.Link
pub type Penalty = penalty.Penalty
pub type FieldCount = field_set.FieldCount
pub type Problem = settings.Problem

pub type Network {
  // One table for each field, which comes after its parents' tables.
  pub readonly tables: List<CountTable>,
  // The links whose direction the data can't settle. For each, there's another answer that scores
  // just as well and has it reversed. They can't always all be reversed at once.
  pub readonly unsettled: List<Link>,
  // The natural logarithm of the records' likelihood, less the penalty. Higher is better.
  pub readonly score: F64,
}
  claim is_parents_first(@tables)

// Returns a network with the best score of all those that the settings allow. Its unsettled links
// point the preferred way, as far as they all can at once. It fails if there are no records, or if
// the settings don't fit the fields or contradict each other.
pub fn learn(records: Records, settings: Settings) -> Network fails Problem {
  spec question = Question { records, settings }

  claim if succeeds {
    every field in records.fields {
      any counts in result.tables { counts.field == field }
    }
  }

  claim if succeeds {
    every link in settings.required { result.has_link(link.from, link.to) }
  }

  claim if succeeds {
    every link in settings.forbidden { not result.has_link(link.from, link.to) }
  }

  claim if succeeds {
    every counts in result.tables {
      counts.parents.size <= (settings.parent_limits.get(counts.field) else settings.max_parents)
    }
  }

  claim if succeeds {
    every counts in result.tables { counts.cells.sum(cell => cell.count) == records.size }
  }

  // The claims below speak of families, which have just the links that the user sees.
  claim if succeeds {
    every link: Link {
      result.has_link(link.from, link.to)
        == has_named_link(question.families_of(result.tables), records.fields, link.from, link.to)
    }
  }

  // An optional parent is kept only if dropping it would worsen the score, alone or with others.
  claim if succeeds {
    question.loses_by_any_drop(question.families_of(result.tables))
  }

  claim if succeeds {
    every family in question.families_of(result.tables) { question.needs_its_parents(family) }
  }

  // The network is allowed, and no other that's allowed scores better.
  // - Scores are those of exact.stet. That `result.score` reports this one's is only tested.
  claim if succeeds { question.allows(question.families_of(result.tables)) }
  claim if succeeds and logs_rise_to(records.size) {
    question.is_unbeaten(question.families_of(result.tables))
  }

  // The unsettled links are just those of its links that some other right answer has reversed.
  claim if succeeds and logs_rise_to(records.size) {
    every link: Link {
      result.unsettled.has(link)
        == (result.has_link(link.from, link.to) and question.could_reverse(link))
    }
  }

  // A direction that the user has fixed is never called unsettled.
  claim if succeeds and logs_rise_to(records.size) {
    every link in result.unsettled {
      not settings.required.has(link)
        and not settings.forbidden.has(Link { from: link.to, to: link.from })
    }
  }

  // No other right answer has fewer unsettled links that point against a preference.
  claim if succeeds and logs_rise_to(records.size) {
    question.is_closest(question.families_of(result.tables))
  }

  // A preference that has no other to clash with is never left opposed.
  claim if succeeds and logs_rise_to(records.size) and settings.preferred.size == 1 {
    every link in result.unsettled {
      not settings.preferred.has(Link { from: link.to, to: link.from })
    }
  }

  study = Study.run(records, settings)
  network = study.network(records)

  spec (rules, search, tables) = (study.rules, study.search, network.tables)
  spec families = study.families
  prove every at, counts in tables { follows(counts, settings) } by {
    rule_carries_over(counts, families[at], rules[families[at].child], settings, records.fields)
  }

  proof tables_give_families(question, tables, families)
  proof best_is_right(search, rules, question, families)
  proof each_link_pays(question, families)
  proof unsettled_is_right(
    search, rules, question, families, tables, study.possible_parents, network.unsettled,
  )
  proof knowledge_settles(question)
  proof links_are_named(network, families, records.fields)
  prove every link in network.unsettled {
    if logs_rise_to(records.size) and settings.preferred.size == 1 {
      not settings.preferred.has(Link { from: link.to, to: link.from })
    }
  } by {
    if settings.preferred.has(Link { from: link.to, to: link.from }) {
      lone_preference_wins(question, families, link)
    }
  }

  network
}

// A finished search, what it was run on, and the one of its best networks that was chosen.
data Study {
  rules: List<ParentRule>,
  price: penalty.Price,
  columns: Columns,
  search: Search,
  possible_parents: List<FieldSet>,
  families: List<Family>,
}

fn Study.run(records: Records, settings: Settings) -> Study fails Problem {
  spec question = Question { records, settings }

  claim if succeeds { result.is_of(question) }
  claim if succeeds { result.has_chosen() }
  claim if succeeds and logs_rise_to(records.size) { question.is_closest(result.families) }

  rules = settings.validate(records.fields)
  if records.size == 0 { fail :no_records }
  price = settings.penalty.price(records.size) else fail :invalid_penalty

  columns = Columns.of(records)
  search = Search.run(candidates.shortlists(columns, rules, price))
  ways = search.retrace()
  preferred = settings.preferred_parents(records.fields)
  families = preferences.closest_network(search, ways, preferred)
  proof way_is_arranged(search, families, search.all_fields())
  study = Study { rules, price, columns, search, possible_parents: ways.possible_parents, families }
  proof choice_is_closest(study, question, preferred)
  study
}

fn Study.network(self, records: Records) -> Network {
  proved require @is_as_wide_as(records), @has_chosen()

  tables = count_tables(records, @families)
  unsettled = unsettled_links(records.fields, @families, @possible_parents)
  Network { tables, unsettled, score: total_score(@columns, @families, @price) }
}

fn count_tables(records: Records, families: [Family]) -> List<CountTable> {
  claim result.size == families.size
  claim every at, counts in result { is_named_for(counts, families[at], records.fields) }
  claim every counts in result { counts.cells.sum(cell => cell.count) == records.size }
  claim if search.is_arranged(families) { is_parents_first(result) }

  families.map(family => table_for(records, family))
}

fn table_for(records: Records, family: Family) -> CountTable {
  claim is_named_for(result, family, records.fields)
  claim result.cells.sum(cell => cell.count) == records.size

  CountTable.of(records, family.child, family.parents.members())
}

fn unsettled_links(fields: [Text], families: [Family], possible_parents: [FieldSet]) -> List<Link> {
  proved require possible_parents.size == fields.size
  proved require every family in families { family.is_among(fields.size) }
  claim lists_reversible(result, fields, families, possible_parents)

  families.flat_map(family => {
    reversible =
      family.parents.members().filter(parent => possible_parents[parent].has(family.child))
    reversible.map(parent => Link { from: fields[parent], to: fields[family.child] })
  })
}

fn total_score(columns: Columns, families: [Family], price: Score) -> F64 {
  proved require every family in families { family.is_among(columns.fields.size) }

  likelihoods = Likelihoods.measure(columns, families)
  parameters = families.sum(family => parameter_count(columns, family))
  fit = families.sum(family => likelihoods.of_family(family))
  score.to_float(fit) - score.to_float(price) * parameters
}

// Returns every link, in the order of the tables.
pub fn Network.links(self) -> List<Link> {
  claim every link in result { @has_link(link.from, link.to) }
  claim every counts in @tables {
    every from in counts.parents { result.has(Link { from, to: counts.field }) }
  }

  @tables.flat_map(counts => counts.parents.map(from => Link { from, to: counts.field }))
}

pub fn Network.has_link(self, from: Str, to: Str) -> Bool {
  claim result == any counts in @tables { counts.field == to and counts.parents.has(from) }

  @tables.any(counts => counts.field == to and counts.parents.has(from))
}

// Returns a field's count table, which also names its parents.
pub fn Network.table_of(self, field: Str) -> read CountTable? {
  @tables.first_where(counts => counts.field == field)
}

// No field has two tables, and each parent's table comes before its child's.
pub spec fn is_parents_first(tables: [CountTable]) -> Bool {
  (every j in 0..tables.size {
    every i in 0..j { tables[i].field != tables[j].field }
  })
    and every at, counts in tables {
      every parent in counts.parents {
        any i in 0..at { tables[i].field == parent }
      }
    }
}
