# Notes

## Open questions about the spec
None.

## Rules that must always hold
1. No field depends on itself, directly or through others.
2. Every link that I require is there, no link that I forbid is, and no field has more parents than
   I allow.
3. Each count table adds up exactly to the number of records.
4. A parent that I didn't require is there only if dropping it would worsen the score, whether it's
   dropped alone or with others that I didn't require.
5. No network that follows my instructions scores better than the one I get.
6. I'm told of every link that could as well point the other way, and of no other.
7. No question that I put to a count table stops my program. Any count that it gives is exactly the
   number of my records that match, whichever parents were learned and whatever I've done with it.
8. In a report, a choice is ruled out just when no network could follow both it and my instructions.
   Any other costs exactly the score that I'd lose by adding it and learning again.
9. Asking for the report never changes the network that I get.
10. Preferences only choose among the networks that keep rules 1 to 5, so they never change a cost
    or a verdict. They may add or drop a link, even a settled one, but never reverse a settled one.
    I get the network that the order of the fields picks, unless one of its unsettled links points
    against a preference. Then I get one with as few such links as any has, even if my preferences
    clash, and in whatever order I list them.

## Other rules
- A link is unsettled when another network that keeps rules 1 to 5 ties exactly and has it reversed.
  That network may differ in other links too, and unsettled links can't always all be reversed at
  once. A reversal that ties only by keeping parents that just break even breaks rule 4, so it
  doesn't count, though it does cost 0.
- A field's categories are the ones seen in the records. It has (categories - 1) free parameters for
  each combination of its parents' categories.
- Equal likelihoods tie exactly. Logarithms of primes and the penalty are rounded to about 14 decimal
  places, so scores that differ by less than about 1e-13 for each record may be ranked either way.
- In the usual network, which is the one that the order of the fields picks, earlier fields tend to
  be the parents. The order of the records makes no difference.
- Of the networks that keep rule 10, the one returned has the most of the usual one's unsettled
  links pointing the preferred way. Next it has the fewest new links and lost settled ones, and next
  it keeps the most of the usual links as they were. The order of the fields decides the rest.
- A pair loses its link if that costs nothing and leaves fewer links against my preferences.
- Preferring both directions fails even for a pair that's settled or has no link. The problem holds
  whichever of the two is listed first.
- It's harmless to repeat a link, to forbid or prefer one from a field to itself, or to prefer one
  that the other settings rule out. Requiring a link from a field to itself is refused as a cycle.
- If several things are wrong, the first of these is reported: too many fields, an unknown name, a
  link that's both required and forbidden, a field that's required as its own parent, a pair that's
  preferred both ways, a cycle of required links, too many required parents, no records, and an
  invalid penalty.
- A table's parents are in the order of the fields, and its cells are sorted by their texts' bytes.
- `count` refuses a parent that's named twice, even with the same category. If it's also given names
  that aren't parents, it reports the first of those.
- A cost is worked out exactly and then rounded to a float, and that float is what's compared with
  the margin, which may be infinite. So with a penalty of 0.1, which is itself rounded, one
  parameter costs a hair over 0.1.
- A cost above about 1e23, which takes a vast penalty or table of required parents, may be worked
  out in floats, and is right to about 14 digits.
- If `report.pair` is given an unknown name twice, the error is that it's unknown. Of two unknown
  names, it gives the first.
