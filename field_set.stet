// Sets of fields, by their positions.

// A set has one bit for each field. The search keeps a score for every set, so memory would run out
// long before more bits were of use.
pub const capacity = 32

pub type Field = Int where 0 <= it < capacity
pub type FieldCount = Int where 0 <= it <= capacity

// A set's bits are also its index in a table of all sets, where it comes after its subsets.
pub data FieldSet { bits: u32 = 0 }

// Returns the fields below `count` that pass the test.
pub fn FieldSet.matching(count: FieldCount, passes: fn(Field) -> Bool) -> FieldSet {
  claim every field in 0..capacity { result.has(field) == (field < count and passes(field)) }

  var set = FieldSet {}
  for field in 0..count {
    if passes(field) { set = set.plus(field) }
  }

  set
}

pub fn FieldSet.has(self, field: Field) -> Bool { (@bits >> field) & 1 == 1 }

pub fn FieldSet.plus(self, field: Field) -> FieldSet {
  claim every other in 0..capacity { result.has(other) == (other == field or @has(other)) }

  FieldSet { bits: @bits | (u32(1) << field) }
}

pub fn FieldSet.minus(self, field: Field) -> FieldSet {
  claim every other in 0..capacity { result.has(other) == (other != field and @has(other)) }

  FieldSet { bits: @bits & ~(u32(1) << field) }
}

pub fn FieldSet.among(self, other: FieldSet) -> FieldSet {
  claim every field in 0..capacity { result.has(field) == (@has(field) and other.has(field)) }
  claim result.bits <= other.bits

  FieldSet { bits: @bits & other.bits }
}

pub fn FieldSet.with_all(self, other: FieldSet) -> FieldSet {
  claim every field in 0..capacity { result.has(field) == (@has(field) or other.has(field)) }

  FieldSet { bits: @bits | other.bits }
}

pub fn FieldSet.without(self, other: FieldSet) -> FieldSet {
  claim every field in 0..capacity { result.has(field) == (@has(field) and not other.has(field)) }

  FieldSet { bits: @bits & ~other.bits }
}

pub fn FieldSet.is_within(self, outer: FieldSet) -> Bool {
  claim result == every field in 0..capacity { not @has(field) or outer.has(field) }
  claim if result { @bits <= outer.bits }

  @bits & ~outer.bits == 0
}

// Returns the fields in ascending order.
pub fn FieldSet.members(self) -> List<Int> {
  claim every field in result { 0 <= field < capacity and @has(field) }
  claim every field in 0..capacity { result.has(field) == @has(field) }
  claim result.size == @size()

  var fields = List<Int>()
  for field in 0..capacity {
    invariant fields.size == range_list(0, field).count(other => has_bit32(@bits, other))

    if @has(field) { fields.push(field) }
  }

  fields
}

pub fn FieldSet.size(self) -> Int {
  claim result == range_list(0, capacity).count(field => has_bit32(@bits, field))

  @bits.count_ones()
}

pub spec fn FieldSet.is_below(self, count: Int) -> Bool {
  every field in 0..capacity { field < count or not @has(field) }
}

// The set of all the fields below `count`.
pub spec fn first(count: FieldCount) -> FieldSet {
  claim every field in 0..capacity { result.has(field) == (field < count) }
  claim result.bits < 1 << count

  FieldSet { bits: u32((1 << count) - 1) }
}

pub proof fn same_members(a: FieldSet, b: FieldSet) {
  require every field in 0..capacity { a.has(field) == b.has(field) }
  claim a == b
}

test "a set agrees with a list of its members" (fields: List<Field>, other: Field) {
  set = FieldSet.matching(capacity, field => fields.has(field))
  var distinct = fields.map(field => Int(field)).sorted()
  distinct.dedup()
  expect set.members() == distinct and set.size() == distinct.size
  expect set.plus(other).has(other) and not set.minus(other).has(other)
  expect set.minus(other).is_within(set)
  alone = FieldSet {}.plus(other)
  expect set.without(alone) == set.minus(other) and set.with_all(alone) == set.plus(other)
  expect set.among(alone) == if set.has(other) { alone } else { FieldSet {} }
  expect set.plus(other).is_within(set) == fields.has(other)
}
