// What `learn` is asked, and what makes an answer right. Like exact.stet, this is only for claims.
// A network is a list of families here, so that a claim can speak of those that weren't returned.

import ./count_table { CountTable }
import ./exact { Scoring }
import ./field_set { FieldSet }
import ./likelihood { Family }
import ./records { Records }
import ./score
import ./search { has_parent, is_arranged }
import ./settings { Link, Settings }

pub data Question { records: Records, settings: Settings }

pub spec fn Question.scoring(self) -> Scoring {
  Scoring { sample: @records.sample(), price: @settings.penalty.exact_price(@records.size) }
}

// The network that these tables describe.
pub spec fn Question.families_of(self, tables: [CountTable]) -> [Family] {
  tables.map(counts => @family_of(counts))
}

pub spec fn Question.family_of(self, counts: CountTable) -> Family {
  child = @records.fields.find_where(name => name == counts.field) else 0
  Family {
    child: if child < field_set.capacity { child } else { 0 },
    parents: set_of(counts.parents, @records.fields),
  }
}

// The positions that the names have among the fields.
pub spec fn set_of(names: [Text], fields: [Text]) -> FieldSet {
  claim every field in 0..field_set.capacity {
    result.has(field) == (field < fields.size and names.has(fields[field]))
  }

  name = fields.last() else return FieldSet {}
  field = fields.size - 1
  earlier = set_of(names, fields[..field])
  if field < field_set.capacity and names.has(name) { earlier.plus(field) } else { earlier }
}

// Some right answer has this link pointing the other way.
pub spec fn Question.could_reverse(self, link: Link) -> Bool {
  any families: List<Family> {
    @is_answer(families) and has_named_link(families, @records.fields, link.to, link.from)
  }
}

pub spec fn has_named_link(families: [Family], fields: [Text], from: Text, to: Text) -> Bool {
  any child, child_name in fields {
    any parent, parent_name in fields {
      parent_name == from and child_name == to and has_parent(families, child, parent)
    }
  }
}

pub spec fn Question.is_answer(self, families: [Family]) -> Bool {
  @allows(families)
    and @is_unbeaten(families)
    and every family in families { @needs_its_parents(family) }
}

// No network that the settings allow scores better.
pub spec fn Question.is_unbeaten(self, families: [Family]) -> Bool {
  every rival: List<Family> {
    if @allows(rival) { @score(rival) <= @score(families) }
  }
}

pub spec fn Question.score(self, families: [Family]) -> Int {
  families.sum(family => @scoring().of_field(family.child, family.parents))
}

// Each field comes once, after its parents, so that there's no cycle. Each keeps to the settings.
pub spec fn Question.allows(self, families: [Family]) -> Bool {
  is_arranged(families)
    and (every field in 0..@records.fields.size {
      any family in families { family.child == field }
    })
    and every family in families { @allows_family(family) }
}

// The field is within its limit, with every required parent and no forbidden one.
pub spec fn Question.allows_family(self, family: Family) -> Bool {
  family.is_among(@records.fields.size)
    and not family.parents.has(family.child)
    and family.parents.size()
      <= (@settings.parent_limits.get(@records.fields[family.child]) else @settings.max_parents)
    and every parent in 0..min(@records.fields.size, field_set.capacity) {
      link = Link { from: @records.fields[parent], to: @records.fields[family.child] }
      if family.parents.has(parent) {
        not @settings.forbidden.has(link)
      } else {
        not @settings.required.has(link)
      }
    }
}

// Dropping any of its optional parents, alone or together, would worsen the field's score.
pub spec fn Question.needs_its_parents(self, family: Family) -> Bool {
  every fewer: FieldSet {
    if fewer.is_within(family.parents)
        and fewer != family.parents
        and @allows_family(Family { child: family.child, parents: fewer }) {
      @scoring().of_field(family.child, fewer) < @scoring().of_field(family.child, family.parents)
    }
  }
}

// Taking out any one link that wasn't required lowers the whole network's score.
pub spec fn Question.loses_by_any_drop(self, families: [Family]) -> Bool {
  every at, family in families {
    every parent in 0..@records.fields.size {
      if @is_optional(family, parent) {
        dropped = Family { child: family.child, parents: family.parents.minus(parent) }
        @score(families.with_item_at(at, dropped)) < @score(families)
      }
    }
  }
}

pub spec fn Question.is_optional(self, family: Family, parent: Int) -> Bool {
  fields = @records.fields
  family.child < fields.size
    and 0 <= parent < min(fields.size, field_set.capacity)
    and family.parents.has(parent)
    and not @settings.required.has(Link { from: fields[parent], to: fields[family.child] })
}

// No right answer has fewer unsettled links that point against a preference.
pub spec fn Question.is_closest(self, families: [Family]) -> Bool {
  opaque

  every rival: List<Family> {
    if @is_answer(rival) { @opposed_count(families) <= @opposed_count(rival) }
  }
}

pub spec fn Question.opposed_count(self, families: [Family]) -> Int {
  families.sum(family => @opposed_parents(family))
}

pub spec fn Question.opposed_parents(self, family: Family) -> Int {
  range_list(0, field_set.capacity)
    .count(parent => has_bit32(family.parents.bits, parent) and @is_opposed(parent, family.child))
}

// This link would be unsettled, and the other direction is preferred.
pub spec fn Question.is_opposed(self, parent: Int, child: Int) -> Bool {
  opaque

  from = @records.fields.get(parent) else return false
  to = @records.fields.get(child) else return false
  @could_reverse(Link { from, to }) and @settings.preferred.has(Link { from: to, to: from })
}

// With these links added to the settings, the best score falls by this amount. There's no amount
// just when no network is allowed any more.
pub spec fn Question.is_cost(self, amount: F64?, required: [Link], forbidden: [Link]) -> Bool {
  every stricter: Question {
    if stricter.adds_to(self, required, forbidden) { @falls_by(amount, stricter) }
  }
}

pub spec fn Question.adds_to(self, other: Question, required: [Link], forbidden: [Link]) -> Bool {
  identical(@records, other.records)
    and @settings.max_parents == other.settings.max_parents
    and identical(@settings.parent_limits, other.settings.parent_limits)
    and identical(@settings.penalty, other.settings.penalty)
    and @settings.required == other.settings.required + required
    and @settings.forbidden == other.settings.forbidden + forbidden
}

pub spec fn Question.falls_by(self, amount: F64?, stricter: Question) -> Bool {
  if amount is some(float) {
    (any families: List<Family> { stricter.allows(families) }) and every best: List<Family> {
      every again: List<Family> {
        if @allows(best)
            and @is_unbeaten(best)
            and stricter.allows(again)
            and stricter.is_unbeaten(again) {
          @score(best) >= stricter.score(again)
            and reports(float, @score(best) - stricter.score(again))
        }
      }
    }
  } else {
    every families: List<Family> { not stricter.allows(families) }
  }
}

// The float is this loss, rounded. That's only tested of a loss from 2^77 up, which is about 1e23.
pub spec fn reports(float: F64, loss: Int) -> Bool {
  if i128.min_value() <= loss < 1 << 125 { identical(float, score.to_float(loss)) } else { true }
}
