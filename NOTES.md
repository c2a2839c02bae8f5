# Notes

## Open questions about the spec
None.

## Rules that must always hold
1. No field depends on itself, directly or through others.
2. Every link that I require is there, no link that I forbid is, and no field has more parents than
   I allow.
3. Each count table adds up exactly to the number of records.
4. A parent that I didn't require is there only if dropping it would worsen the score, whether it's
   dropped alone or with others that I didn't require.
5. No network that follows my instructions scores better than the one I get.
6. I'm told of every link that could as well point the other way, and of no other.
7. Any count that a table gives me is exactly the number of my records that match what I asked,
   whichever parents were learned, and whatever I've done with the table.
8. No question that I put to a count table stops my program.
9. Each cost in a report is exactly the score that I'd lose by adding that choice and learning
   again.
10. A choice is ruled out just when no network could follow it together with my instructions.
11. Asking for the report never changes the network that I get.
12. Following a preference may add or drop other links at the same score, even a settled one, but it
    never reverses a link that the data or my other instructions settle.
13. Preferences only choose among the networks that keep rules 1 to 5. Of those, none has fewer
    unsettled links that point against my preferences than the one I get. So when preferences clash,
    the call succeeds and goes against as few as it can. The order of the list plays no part.
14. With no preferences, or none that one of its unsettled links points against, I get the network
    that the order of the fields picks.
15. Preferences never change a report's costs or verdicts.

## Other rules
- There's a general limit on parents, and limits for particular fields. BIC is the default penalty.
- A link is unsettled when another network that keeps rules 1 to 5 ties exactly and has it reversed.
  A report's margin plays no part. A reversal that ties only by keeping parents that just break even
  doesn't count, since that network breaks rule 4, but it does cost 0. Prior knowledge can settle a
  link, and its neighbors too.
- `max_fields` is the only limit on the size of a search. README.md says what a large one costs.
- Every distinct text is a category, even an empty one. Nothing is trimmed or treated as missing.
- A field's categories are the ones seen in the records. It has (categories - 1) free parameters for
  each combination of its parents' categories, whether or not that combination was seen.
- Equal likelihoods tie exactly. Logarithms of primes and the penalty are rounded to about 14 decimal
  places, so scores that differ by less than about 1e-13 for each record may be ranked either way.
- Of several best networks, the order of the fields picks the usual one, and earlier fields tend to
  be the parents. The order of the records makes no difference.
- Of the networks that keep rule 13, the one returned has the most of the usual one's unsettled
  links pointing the preferred way. Next it has the fewest new links and lost settled ones, and next
  it keeps the most of the usual links as they were. The order of the fields decides the rest.
- Preferring both directions fails even for a pair that's settled or has no link. The problem holds
  whichever of the two is listed first.
- Each unsettled link can be reversed in some best network, but they can't always all be at once,
  and that network may differ in other links too. A required link is never unsettled.
- A table's parents are in the order of the fields, and its cells are sorted by their texts' bytes.
- Repeating a link is harmless, and so is forbidding a link from a field to itself. Requiring one is
  refused as a cycle.
- `count` refuses a parent that's named twice, even with the same category. If it's also given a name
  that isn't a parent, it reports that one.
- The margin is given when a verdict is asked for, so the call that makes the report can't fail over
  it. An infinite margin is allowed.
- A cost is worked out exactly and then rounded to a float, and that float is what's compared with
  the margin. So with a penalty of 0.1, which is itself rounded, one parameter costs a hair over
  0.1.
- A cost above about 1e23, which takes a vast penalty or table of required parents, may be worked
  out in floats, and is right to about 14 digits.
- A pair that's looked up has its fields in the order that they were asked for. If a name is unknown
  and also given twice, the error is that it's unknown. Of two unknown names, it gives the first.
