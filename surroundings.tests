import ./made_up { candidate }

type Four = Field where it < 4
type SetOfFour = u32 where it < 16

test "a field's parents are worth less if they cost another field its own" {
  search = Search.run([
    [candidate(0b100, 5), candidate(0, 0)],
    [candidate(0b001, 3), candidate(0, 0)],
    [candidate(0b010, 4), candidate(0, 0)],
  ])

  around = Completions.run(search).around(1)
  expect around.best_total([candidate(0b001, 3)], after: 0) == 3 + 5
  expect around.best_total([candidate(0b001, 3), candidate(0, 0)], after: 2) == 3 + 5
  expect around.best_total([candidate(0, 0)], after: 2) == 5
  expect around.best_total([], after: 2) == impossible
}

test "a field can't come after one that requires it as a parent" {
  search = Search.run([[candidate(0b10, 0)], [candidate(0b01, 9), candidate(0, 0)]])
  expect Completions.run(search).around(1).best_total(search.candidates[1], after: 0) == impossible
}

fn orders(fields: [Int]) -> List<List<Int>> {
  if fields.is_empty() { return [[]] }
  fields.flat_map(last => orders(fields.filter(field => field != last)).map(rest => rest + [last]))
}

// Each field takes its best parents from those before it.
fn total_in_order(candidates: [List<Candidate>], order: [Int]) -> Score? {
  var total: Score = 0, earlier = FieldSet {}
  for field in order {
    usable = candidates[field].filter(one => one.parents.is_within(earlier))
    total += try usable.map(one => one.gain).max()
    earlier = earlier.plus(field)
  }

  total
}

fn ranked(listed: [(SetOfFour, u8)], child: Field) -> List<Candidate> {
  listed
    .map(((bits, gain)) => Candidate { parents: FieldSet { bits }.minus(child), gain })
    .sorted_by(one => -one.gain)
}

test "the best total is that of the best order of the fields" (
  listed: [List<(SetOfFour, u8)>; 4],
  offered: List<(SetOfFour, u8)>,
  child: Four,
  after: Four,
) {
  search = Search.run(List.filled_by(4, field => ranked(listed[field], field)))
  var changed = copy search.candidates
  changed[child] = ranked(offered, child)

  best = orders([0, 1, 2, 3])
    .filter(order => order[..order.find(child) else panic("it's a field")].has(after))
    .filter_map(order => total_in_order(changed, order))
    .max()

  expect Completions.run(search).around(child).best_total(changed[child], after)
    == (best else impossible)
}
