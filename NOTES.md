# Notes

## Open questions about the spec
- **Is "a limit on parents per field" one number, or one for each field?** Both are offered:
  `max_parents` covers every field, and `parent_limits` replaces it for the fields that it names.
- **Which score?** The spec only asks for a penalty for complexity. The default is BIC.
- **When can't the data settle a direction?** Here, when another network that keeps all the rules
  below has the same best score and has the link reversed. So prior knowledge can settle a link, and
  its neighbors too. A reversal that scores only a little worse still counts as settled.

## Rules that must always hold
1. No field depends on itself, directly or through others.
2. Every link that I require is there, no link that I forbid is, and no field has more parents than
   I allow.
3. Each count table adds up exactly to the number of records.
4. A parent that I didn't require is there only if dropping it would worsen the score.
5. No network that follows my instructions scores better than the one I get.
6. I'm told of every link that could as well point the other way, and of no other.
