// What the user asks of a network, and what that allows as each field's parents.

import ./field_set { Field, FieldCount, FieldSet }
import ./penalty { Penalty }

// `from` is a parent of `to`.
pub data Link { from: Text, to: Text }

pub Link is Shown {
  fn text(self) -> Text { "{@from} -> {@to}" }
}

internal fn Link.reversed(self) -> Link { Link { from: @to, to: @from } }

pub data Settings {
  // The most parents that a field may have, counting the required ones.
  max_parents: Size,
  // Limits for particular fields, which replace `max_parents` for them.
  parent_limits: Map<Text, Size> = Map(),
  required: List<Link> = [],
  // Each forbids one direction. To keep two fields apart, forbid both.
  forbidden: List<Link> = [],
  // Directions for the links that are unsettled. These only choose among the best networks.
  preferred: List<Link> = [],
  penalty: Penalty = :bic,
  // The search takes 17 bytes for each subset of the fields, which is 285 MB at 24 fields. This
  // limit keeps that from using up the machine's memory by surprise. Scoring the sets of parents
  // takes more, which grows with `max_parents`. A report takes 48 bytes for each subset, and
  // following preferences up to 27.
  max_fields: FieldCount = 24,
}

pub fn Settings.parent_limit(self, field: Str) -> Size {
  @parent_limits.get(field) else @max_parents
}

pub type Problem =
  | no_records
  | invalid_penalty
  | too_many_fields(Size)
  | unknown_field(Text)
  | required_and_forbidden(Link)
  | too_many_required(Text)
  // Each of these fields is a required parent of the next, and the last of the first.
  | required_cycle(List<Text>)
  | preferred_both_ways(Link)

pub Problem is Shown {
  fn text(self) -> Text {
    match self {
      :no_records => "there are no records to learn from"
      :invalid_penalty => "the penalty has to be at least 0, and below 2^63"
      :too_many_fields(count) => "there are {count} fields, which is more than max_fields"
      :unknown_field(name) => "no field is named {name}"
      :required_and_forbidden(link) => "{link} is both required and forbidden"
      :too_many_required(field) => "{field} has more required parents than its limit"
      :required_cycle(fields) => "the required links form a cycle through {fields.join(", ")}"
      :preferred_both_ways(link) => "both {link} and {link.reversed()} are preferred"
    }
  }
}

// Which sets of parents one field may have. The required ones are `permitted` too.
pub data ParentRule { required: FieldSet, permitted: FieldSet, limit: Size }

pub fn ParentRule.allows(self, parents: FieldSet) -> Bool {
  @required.is_within(parents) and parents.is_within(@permitted) and parents.size() <= @limit
}

// Some set of parents keeps the rule, and it permits only the table's fields.
pub spec fn ParentRule.is_valid(self, field_count: Int) -> Bool {
  @allows(@required) and @permitted.is_below(field_count)
}

// Returns none if the parent is forbidden, or would be one too many.
pub fn ParentRule.also_requiring(self, parent: Field) -> ParentRule? {
  required = @required.plus(parent)
  if @allows(required) { ParentRule { ..self, required } } else { none }
}

// Checks the table's width, every name, the preferences, and that some network can follow the rest.
// It fails at the first problem, and otherwise returns the rule for each field's parents.
internal fn Settings.validate(self, fields: [Text]) -> List<ParentRule> fails Problem {
  claim if succeeds {
    result.size == fields.size and fields.size <= field_set.capacity
  }

  claim if succeeds {
    every link in @required { fields.has(link.from) and fields.has(link.to) }
  }

  claim if succeeds {
    every child, rule in result {
      @is_rule_for(fields, fields[child], rule) and rule.allows(rule.required)
    }
  }

  if fields.size > @max_fields { fail :too_many_fields(fields.size) }
  @check_names(fields)
  if @required.first_where(link => @forbidden.has(link)) is some(link) {
    fail :required_and_forbidden(link)
  }

  if @required.first_where(link => link.from == link.to) is some(link) {
    fail :required_cycle([link.from])
  }

  if listed_both_ways(@preferred) is some(link) { fail :preferred_both_ways(link) }

  rules = fields.map(child => @parent_rule(fields, child))
  if required_cycle(rules) is some(cycle) {
    fail :required_cycle(cycle.map(field => fields[field]))
  }

  if rules.find_where(rule => rule.required.size() > rule.limit) is some(field) {
    fail :too_many_required(fields[field])
  }

  rules
}

// A misspelled name would otherwise leave an instruction with no effect.
fn Settings.check_names(self, fields: [Text]) fails Problem {
  claim if succeeds {
    every link in @required { fields.has(link.from) and fields.has(link.to) }
  }

  for link in @required { check_link(link, fields) }
  for link in @forbidden { check_link(link, fields) }
  for link in @preferred { check_link(link, fields) }
  for name, _ in @parent_limits { check_name(name, fields) }
}

fn check_link(link: Link, fields: [Text]) fails Problem {
  check_name(link.from, fields)
  check_name(link.to, fields)
}

fn check_name(name: Text, fields: [Text]) fails Problem {
  if not fields.has(name) { fail :unknown_field(name) }
}

// Returns the first link between two fields whose reverse is there too.
fn listed_both_ways(links: [Link]) -> Link? {
  listed = Set.of(links)
  links.first_where(link => link.from != link.to and listed.has(link.reversed()))
}

fn Settings.parent_rule(self, fields: [Text], child: Text) -> ParentRule {
  require fields.size <= field_set.capacity
  claim @is_rule_for(fields, child, result)

  ParentRule {
    required: linked_to(child, @required, fields),
    permitted: FieldSet.matching(fields.size, field => {
      fields[field] != child and not @forbidden.has(Link { from: fields[field], to: child })
    }),
    limit: @parent_limit(child),
  }
}

internal spec fn Settings.is_rule_for(self, fields: [Text], child: Text, rule: ParentRule) -> Bool {
  rule.limit == @parent_limit(child) and every field in 0..field_set.capacity {
    if field < fields.size {
      rule.required.has(field) == @required.has(Link { from: fields[field], to: child })
        and rule.permitted.has(field)
          == (fields[field] != child
            and not @forbidden.has(Link { from: fields[field], to: child }))
    } else {
      not rule.required.has(field) and not rule.permitted.has(field)
    }
  }
}

// Returns, for each field, the fields that are preferred as its parents.
internal fn Settings.preferred_parents(self, fields: [Text]) -> List<FieldSet> {
  require fields.size <= field_set.capacity
  claim @are_preferred(result, fields)

  fields.map(child => linked_to(child, @preferred, fields))
}

internal spec fn Settings.are_preferred(self, sets: [FieldSet], fields: [Text]) -> Bool {
  sets.size == fields.size and every child, parents in sets {
    every parent in 0..field_set.capacity {
      parents.has(parent)
        == (parent < fields.size
          and @preferred.has(Link { from: fields[parent], to: fields[child] }))
    }
  }
}

fn linked_to(child: Text, links: [Link], fields: [Text]) -> FieldSet {
  FieldSet.matching(fields.size, field => links.has(Link { from: fields[field], to: child }))
}

// Returns a cycle of required links, if there is one.
fn required_cycle(rules: [ParentRule]) -> List<Int>? {
  // Each round clears the fields whose required parents have all been cleared.
  var cleared = FieldSet {}
  for _ in rules {
    cleared = FieldSet.matching(rules.size, field => rules[field].required.is_within(cleared))
  }

  // Every field that's left has a parent that's left, so a walk from child to parent comes round.
  var field = try rules.find_where(rule => not rule.required.is_within(cleared))
  var walk = List<Int>()
  for _ in rules {
    walk.push(field)
    field = rules[field].required.members().first_where(parent => not cleared.has(parent))
      else panic("a field that's left has a parent that's left")
    if walk.find(field) is some(start) { return walk[start..].reversed() }
  }

  panic("a walk as long as the number of fields repeats one")
}
