# Notes

## Open questions about the spec
- **Is "a limit on parents per field" one number, or one for each field?** Both are offered:
  `max_parents` covers every field, and `parent_limits` replaces it for the fields that it names.
- **Which score?** The spec only asks for a penalty for complexity. The default is BIC.
- **When can't the data settle a direction?** Here, when another network that keeps all the rules
  below has the same best score and has the link reversed. So prior knowledge can settle a link, and
  its neighbors too. A reversal that scores only a little worse still counts as settled. So does one
  that only ties by keeping parents which together just break even, since that breaks rule 4.

## Rules that must always hold
1. No field depends on itself, directly or through others.
2. Every link that I require is there, no link that I forbid is, and no field has more parents than
   I allow.
3. Each count table adds up exactly to the number of records.
4. A parent that I didn't require is there only if dropping it would worsen the score, whether it's
   dropped alone or with others that I didn't require.
5. No network that follows my instructions scores better than the one I get.
6. I'm told of every link that could as well point the other way, and of no other.

## Other rules
- Every distinct text is a category, even an empty one. Nothing is trimmed or treated as missing.
- A field's categories are the ones seen in the records. It has (categories - 1) free parameters for
  each combination of its parents' categories, whether or not that combination was seen.
- Equal likelihoods tie exactly. Logarithms of primes and the penalty are rounded to about 14 decimal
  places, so scores that differ by less than about 1e-13 for each record may be ranked either way.
- Of several best networks, the order of the fields decides which is returned, and earlier fields
  tend to be the parents. The order of the records makes no difference.
- Each unsettled link can be reversed in some best network, but they can't always all be at once,
  and that network may differ in other links too. A required link is never unsettled.
- A table's parents are in the order of the fields, and its cells are sorted by their texts' bytes.
- Repeating a link is harmless, and so is forbidding a link from a field to itself. Requiring one is
  refused as a cycle.
- A table's `count` takes one `given` value for each parent, and panics on any other number.
