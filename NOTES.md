# Notes

## Open questions about the spec
- **Is "a limit on parents per field" one number, or one for each field?** Both are offered:
  `max_parents` covers every field, and `parent_limits` replaces it for the fields that it names.
- **Which score?** The spec only asks for a penalty for complexity. The default is BIC.
- **When can't the data settle a direction?** Here, when another network that keeps all the rules
  below has the same best score and has the link reversed. So prior knowledge can settle a link, and
  its neighbors too. That leaves the next two questions.
- **Should a reversal that scores only a little worse count as unsettled?** Today it doesn't. Records
  drawn from a chain of four fields can't truly settle any direction, yet some link was called
  settled in 19% of samples of 30 records, 11% of 100, 1% of 300 and none of 1,000. The alternative
  is a setting for the margin that a direction has to win by.
- **Should a reversal count if it only ties by keeping parents that just break even?** Today it
  doesn't, since that network breaks rule 4. Take the fields a, c and b, where c is "a or b" and each
  pair of a and b comes once. With no penalty and a -> c required, a -> b is called settled, though
  requiring b -> a scores the same. In 40,000 small random cases, this only came up with no penalty.
  The alternative is to count every network with the best score, which with no penalty leaves nearly
  every link unsettled.
- **Should `learn` refuse a search that's too large?** Today only `max_fields` is checked. A high
  parent limit on a wide table can take minutes and gigabytes, and 32 fields need over 70 GB. The
  alternative is a setting for the most parent sets to score, and a `Problem` for exceeding it.
- **Should a table's `count` fail, and not panic, when `given` has the wrong size?** The parents are
  learned, so a call that suits one set of records can panic on the next. Today the caller has to
  look at `parents` first. The alternative is to take the parents' values by name.

## Rules that must always hold
1. No field depends on itself, directly or through others.
2. Every link that I require is there, no link that I forbid is, and no field has more parents than
   I allow.
3. Each count table adds up exactly to the number of records.
4. A parent that I didn't require is there only if dropping it would worsen the score, whether it's
   dropped alone or with others that I didn't require.
5. No network that follows my instructions scores better than the one I get.
6. I'm told of every link that could as well point the other way, and of no other.

## Other rules
- Every distinct text is a category, even an empty one. Nothing is trimmed or treated as missing.
- A field's categories are the ones seen in the records. It has (categories - 1) free parameters for
  each combination of its parents' categories, whether or not that combination was seen.
- Equal likelihoods tie exactly. Logarithms of primes and the penalty are rounded to about 14 decimal
  places, so scores that differ by less than about 1e-13 for each record may be ranked either way.
- Of several best networks, the order of the fields decides which is returned, and earlier fields
  tend to be the parents. The order of the records makes no difference.
- Each unsettled link can be reversed in some best network, but they can't always all be at once,
  and that network may differ in other links too. A required link is never unsettled.
- A table's parents are in the order of the fields, and its cells are sorted by their texts' bytes.
- Repeating a link is harmless, and so is forbidding a link from a field to itself. Requiring one is
  refused as a cycle.
- A table's `count` takes one `given` value for each parent, and panics on any other number.
