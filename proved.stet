// What follows from a Network's claims, in the words of someone who uses its links and tables.

import ./depends { CountTable, Link, Network, Records, Settings, learn }
import ./exact { logs_rise_to }
import ./likelihood { Family }
import ./question { Question }

// Following links never leads back to where it began.
pub proof fn has_no_cycle(network: Network, walk: [Text]) {
  require walk.size >= 2, is_walk(network, walk)
  claim walk[0] != walk[walk.size - 1]

  walk_moves_on(network, walk, walk.size - 1)
}

pub spec fn is_walk(network: Network, walk: [Text]) -> Bool {
  every step in 1..walk.size { network.has_link(walk[step - 1], walk[step]) }
}

proof fn walk_moves_on(network: Network, walk: [Text], steps: Int) {
  require 1 <= steps < walk.size, is_walk(network, walk)
  claim position(network, walk[0]) < position(network, walk[steps])
  decreases steps

  link_moves_on(network, walk[steps - 1], walk[steps])
  if steps > 1 { walk_moves_on(network, walk, steps - 1) }
}

proof fn link_moves_on(network: Network, from: Text, to: Text) {
  require network.has_link(from, to)
  claim position(network, from) < position(network, to)
}

spec fn position(network: Network, field: Text) -> Int {
  network.tables.find_where(counts => counts.field == field) else network.tables.size
}

// If a link is settled, no change to the preferences reverses it.
pub proof fn stays_settled(
  records: Records,
  settings: Settings,
  preferred: List<Link>,
  link: Link,
) {
  spec other = Settings { ..settings, preferred }

  require logs_rise_to(records.size)

  claim if learn(records, settings) returns before and learn(records, other) returns after {
    if before.has_link(link.from, link.to) and not before.unsettled.has(link) {
      not after.has_link(link.to, link.from)
    }
  }

  answers_ignore_preferences(Question { records, settings }, Question { records, settings: other })
}

proof fn answers_ignore_preferences(one: Question, other: Question) {
  require other.adds_to(one, [], [])
  claim every families: List<Family> { one.is_answer(families) == other.is_answer(families) }

  prove every family: Family { one.allows_family(family) == other.allows_family(family) }
  prove every family: Family {
    one.needs_its_parents(family) == other.needs_its_parents(family)
  }
}

// No question that's put to a table stops the program.
pub fn ask(counts: CountTable, value: Str, given: [(Text, Text)]) -> Int {
  claim never panics

  counts.count(value, given)
}
