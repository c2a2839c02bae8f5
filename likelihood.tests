import ./records { Records }

fn records_of(rows: [[Int; 4]]) -> Records {
  Records.of(["a", "b", "c", "d"], rows.map(row => row.map(value => "{value}")))
}

fn family(child: Field, parents: [Int]) -> Family {
  Family { child, parents: FieldSet.matching(4, field => parents.has(field)) }
}

// The sum over the records of the logarithm of each one's chance, given its parents' values.
fn plain_likelihood(rows: [[Int; 4]], child: Int, parents: [Int]) -> F64 {
  rows.sum(row => {
    alike = rows.filter(other => parents.all(parent => other[parent] == row[parent]))
    (F64(alike.count(other => other[child] == row[child])) / F64(alike.size)).ln()
  })
}

type Digit = Int where 0 <= it <= 3

test "a family's likelihood is the plain one, whatever is measured with it" (
  first: [Digit; 4],
  rest: List<[Digit; 4]>,
  asked: List<(Digit, List<Digit>)>,
) {
  rows = ([first].list() + rest).map(row => [Int(row[0]), row[1], row[2], row[3]])
  families = asked.map(((child, others)) => {
    family(child, others.map(other => Int(other)).filter(other => other != child))
  })

  likelihoods = Likelihoods.measure(Columns.of(records_of(rows)), families)
  for each_family in families {
    plain = plain_likelihood(rows, each_family.child, each_family.parents.members())
    expect (score.to_float(likelihoods.of_family(each_family)) - plain).abs() < 1e-9
  }
}

test "a parent that's exactly independent of a field adds exactly nothing" {
  var rows = List<[Int; 4]>()
  for a, a_share in [3, 7, 11] {
    for b, b_share in [5, 13] { rows.grow_by(a_share * b_share, [a, b, 0, 0]) }
  }

  (alone, with_parent) = (family(0, []), family(0, [1]))
  likelihoods = Likelihoods.measure(Columns.of(records_of(rows)), [alone, with_parent])
  expect likelihoods.of_family(alone) == likelihoods.of_family(with_parent)
}
