# Reviews

## 2027-01-09, at 9992595
### What I tried
All of it ran through a program that imports the package, built with `stet build`.
- 10,000 random tables of up to five fields, against a model of my own that tries every graph. Most
  were made to tie (copies, parities, a handful of rows). They had odd names and categories, limits,
  required and forbidden links, and five penalties, and each ran with and without preferences. The
  networks, scores, unsettled links, counts, costs and verdicts all agreed, as did which were refused.
- No fields, no records, one record, 60 million records, a column of 200,000 ids, twelve required
  parents of about 2,400 categories each, and penalties at both ends of their range. The demo got
  empty, ragged and cut-off files. Nothing panicked.
- Times on 13 to 24 fields, for chains, copies, noise, very few records and indicator columns.

I found no wrong answer, and one bug of speed.

### Bug: evenly filled indicator columns take minutes to learn
- **Input:** 420 days of hourly records, with the hour as 24 indicator ("one-hot") columns. That is,
  the fields are f0 to f23, and record r of 10,080 has "1" in field r % 24 and "0" in the others.
  The settings are `Settings { max_parents: 3 }`.
- **Right answer:** a network in seconds. README.md gives 5 to 17 s for 24 fields, 10,000 records
  and three parents, and only warns of higher limits and wider tables. The same table with each
  record's hour drawn at random takes 15 s.
- **What it did:** `learn` took about 10 minutes (542 s of CPU time). With f1 -> f0 preferred, it
  took 23 minutes (1,331 s), against 13 s with random hours.

Smaller tables of this kind, with 420 records for each field, show it too:

| Fields | Settings | CPU time |
|-|-|-|
| 20 | Three parents | 16 to 23 s, against 0.6 s with random hours |
| 20 | Three parents, f1 -> f0 preferred | 50 s |
| 22 | Three parents | 100 s |
| 24 | Two parents | 104 s |

README.md also says that the work on 13 fields stays within one budget, "whatever depends on what".
Thirteen such columns, with 195 records, six parents and no penalty, exceed tests/work.tests' budget.

### For the owner to decide
These are deliberate, and follow from the two open questions in NOTES.md. Each could surprise a user.
1. **A preference can remove a settled link.** Take the fields a, b and c, with 20 records each of
   (0, 0, 0), (0, 1, 1), (1, 0, 1) and (1, 1, 0), two parents, and c -> b forbidden. The links are
   a -> c, unsettled, and b -> c, settled. Prefer c -> a, and they're c -> a and b -> a. So b -> c
   is gone, and b -> a is new and settled. The ticket says that a preference "does nothing to a
   settled link, or to a pair with no link". Should a preference give way here?
2. **A preference can remove the very link that it's about, and leave no sign.** Take a, b and c,
   with 20 records each of (0, 0, 0) and (1, 1, 1). The links are a -> b and a -> c, both unsettled.
   Prefer b -> a and c -> a, and they're b -> a and b -> c. README.md says to find the preferences
   that gave way by their reverses in `unsettled`, but a -> c isn't there. Should the result list
   the preferences that weren't followed?
3. **Preferences that clash raise no problem.** In the garden, with rain -> lawn and shoes -> lawn
   preferred, the call succeeds with lawn -> shoes, though the ticket says that an unsettled link
   "points my way". The order of the columns picks the loser. Should the order of the list?
