// Made-up candidates and families, for the tests of the modules that search among them. A set of
// parents is given by its bits, so 0b101 is the fields 0 and 2.

import ./candidates { Candidate }
import ./field_set { Field, FieldSet }
import ./likelihood { Family }
import ./score { Score }

// A set of up to six fields, and a gain that often ties with another.
pub type SmallSet = u32 where it < 64
pub type SmallGain = u8 where it < 3

// A table of best gains covers half the fields, so with these it covers none to all of a
// SmallSet's.
pub type SmallFieldCount = Int where 0 <= it <= 12

pub fn candidate(bits: u32, gain: Score) -> Candidate {
  Candidate { parents: FieldSet { bits }, gain }
}

pub fn family(child: Field, bits: u32) -> Family { Family { child, parents: FieldSet { bits } } }
