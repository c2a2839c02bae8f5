# Reviews

## 2027-01-09, at 9992595
### What I tried
All of it ran through a program that imports the package, built with `stet build`.
- 10,000 random tables of up to five fields, against a model of my own that tries every graph. Most
  were made to tie (copies, parities, a handful of rows). They had odd names and categories, limits,
  required and forbidden links, and five penalties, and each ran with and without preferences. The
  networks, scores, unsettled links, counts, costs and verdicts all agreed, as did which were refused.
- No fields, no records, one record, 60 million records, a column of 200,000 ids, twelve required
  parents of about 2,400 categories each, and penalties at both ends of their range. The demo got
  empty, ragged and cut-off files. Nothing panicked.
- Times on 13 to 24 fields, for chains, copies, noise, very few records and indicator columns.

I found no wrong answer, and one bug of speed.

### Bug: evenly filled indicator columns take minutes to learn
- **Input:** 420 days of hourly records, with the hour as 24 indicator ("one-hot") columns. That is,
  the fields are f0 to f23, and record r of 10,080 has "1" in field r % 24 and "0" in the others.
  The settings are `Settings { max_parents: 3 }`.
- **Right answer:** a network in seconds. README.md gives 5 to 17 s for 24 fields, 10,000 records
  and three parents, and only warns of higher limits and wider tables. The same table with each
  record's hour drawn at random takes 15 s.
- **What it did:** `learn` took about 10 minutes (542 s of CPU time). With f1 -> f0 preferred, it
  took 23 minutes (1,331 s), against 13 s with random hours.

Smaller tables of this kind, with 420 records for each field, show it too:

| Fields | Settings | CPU time |
|-|-|-|
| 20 | Three parents | 16 to 23 s, against 0.6 s with random hours |
| 20 | Three parents, f1 -> f0 preferred | 50 s |
| 22 | Three parents | 100 s |
| 24 | Two parents | 104 s |

README.md also says that the work on 13 fields stays within one budget, "whatever depends on what".
Thirteen such columns, with 195 records, six parents and no penalty, exceed tests/work.tests' budget.

### For the owner to decide
These are deliberate, and follow from the two open questions in NOTES.md. Each could surprise a user.
1. **A preference can remove a settled link.** Take the fields a, b and c, with 20 records each of
   (0, 0, 0), (0, 1, 1), (1, 0, 1) and (1, 1, 0), two parents, and c -> b forbidden. The links are
   a -> c, unsettled, and b -> c, settled. Prefer c -> a, and they're c -> a and b -> a. So b -> c
   is gone, and b -> a is new and settled. The ticket says that a preference "does nothing to a
   settled link, or to a pair with no link". Should a preference give way here?
2. **A preference can remove the very link that it's about, and leave no sign.** Take a, b and c,
   with 20 records each of (0, 0, 0) and (1, 1, 1). The links are a -> b and a -> c, both unsettled.
   Prefer b -> a and c -> a, and they're b -> a and b -> c. README.md says to find the preferences
   that gave way by their reverses in `unsettled`, but a -> c isn't there. Should the result list
   the preferences that weren't followed?
3. **Preferences that clash raise no problem.** In the garden, with rain -> lawn and shoes -> lawn
   preferred, the call succeeds with lawn -> shoes, though the ticket says that an unsettled link
   "points my way". The order of the columns picks the loser. Should the order of the list?

## 2027-01-09, at 6eaf67a
### What I tried
I looked where the review above didn't, again through a program that imports the package.
- 3,000 tables of six to nine fields, most made to tie, against a model of my own with exact ties.
  Scores, cells and the costs of five pairs in each agreed. In all but the 25 with too many to list,
  I listed every best network. The unsettled links agreed, and the preferences' choice kept the
  whole order of priorities in NOTES.md. Shuffling the records or the lists of links changed
  nothing. With no preferences, every answer was the same as before the ticket (at 47d442c).
- 106 samples from known networks of 10 to 26 fields. The unsettled links were those that Meek's
  rules leave open. Preferring them brought back the same network after the columns were shuffled,
  and the costs that I checked by learning again were right.
- The times of learning, preferences and the report on about 25 kinds of table, of 12 to 24 fields:
  ids, constants, hierarchies, rare flags, designed experiments, long forbidden lists, no penalty.
- `stet release` of the package and of an importer, and the demo on CSV files with a byte order
  mark, quotes, blank lines, unnamed columns and Latin-1, and through a pipe.

I found no wrong answer, and one bug of speed. It's like the open one above, but needs no indicator
columns, so try a fix for that one on these tables too.

### Bug: a few records with no penalty, or a balanced experiment, take minutes to learn
- **Input:** 24 fields and 30 records, each value drawn at random from four. The settings are
  `Settings { max_parents: 5, penalty: :per_parameter(0.0) }`.
- **Right answer:** a network in seconds. README.md gives up to 25 s for 24 fields, five parents and
  10,000 records, and only warns of having no penalty when there's no limit on parents either. With
  10,000 such records and these same settings, it takes 33 s.
- **What it did:** `learn` took 18 minutes (1,088 s of CPU time).

It also shows with three parents, and with the default penalty:

| Table | Settings | CPU time |
|-|-|-|
| 10 such records | Three parents, no penalty | 230 s, against 7 s for 10,000 records, or 6 s with a penalty of 0.01 |
| The experiment below | Three parents, BIC | 76 s, against 5 s for as many random records |
| The same | The same, with f1 -> f0 preferred | 144 s |

The experiment is the 24-run Plackett-Burman design, with 100 records of each run and the fields f0
to f22. In run r, from 0 to 22, field i is "1" if i - r is a nonzero square modulo 23, and otherwise
"0". The last run is all "1".

### For the owner to decide
NOTES.md states the rule behind each of these, so they're deliberate. README.md warns of none.
1. **Sorting a table's cells makes `count` answer 0, with no warning.** `cells` is public. Copy the
   garden's table of rain, and sort it for display by `rain.cells.sort_by(cell => cell.count)`. Now
   `rain.count("yes")` and `rain.count("no")` are both 0, where the cells still say 40 and 80.
   Should `cells` be read-only, as a network's tables are?
2. **Fields with many categories are called "firmly apart" even if one decides the other.** Take
   10,000 records in which city is r % 200 and country is city / 4. With BIC there's no link, either
   direction costs 5,785, and README.md reads that verdict as "There's no direct link". The same
   goes for two identical columns of 50 categories in 1,000 records. The penalty charges for
   combinations that were never seen. Should README.md warn of that?
3. **A few blank records make a link between unrelated fields.** Take a and b, with 250 records of
   each pair of 0 and 1, and add three records in which both are empty. That gives a -> b, and the
   report says that they're linked (keeping them apart costs 6.6). Empty text is a category, so
   fields that go missing together look dependent. Should README.md warn of that?
