# depends: what depends on what

This Stet package finds which fields of a table bear directly on which others. You give it records
whose values are categories, such as "wet" or "dry". It returns the loop-free network of links (a
Bayesian network) that best explains them, after a penalty for complexity. The search is exact, and
suits tables of up to about 24 fields.

## Learn a network
Add the package with `stet add DIR local/depends`, where DIR is this folder. This program learns
from 120 days in a garden. Save it as src/main.stet, and run it with `stet run src/main.stet`.

```stet
import local/depends { Records, Settings, learn }

fn main() {
  var records = Records.new(["rain", "lawn", "shoes"])
  for _ in 0..20 {
    records.add(["yes", "wet", "muddy"])
    records.add(["yes", "wet", "clean"])
    records.add(["no", "wet", "muddy"])
    records.add(["no", "wet", "clean"])
    records.add(["no", "dry", "clean"])
    records.add(["no", "dry", "clean"])
  }

  network = learn(records, Settings { max_parents: 2 })
  Console.print("{network.links()}")  // [rain -> lawn, lawn -> shoes]
  Console.print("{network.unsettled.size} unsettled")  // 2 unsettled
}
```

Each link points from a *parent* to the field that depends on it. Here the rain bears on the shoes
only through the lawn. Both links are *unsettled*, which means that another network scores exactly
as well with the link reversed. A link shows statistical dependence, which needn't be a cause.

To try a CSV file of your own, run `stet run demo/main.stet -- FILE.csv` in this folder.

## Two ways to be misled
**Fields that go missing together look dependent.** Every distinct text is a category, even an empty
one or "unknown", and nothing is trimmed. Just three blank records can link two unrelated fields of
1,000 records. Leave incomplete records out or fill in their real values, and leave out a field
that's often blank. To see whether a link rests on blanks, learn with and without those records.

**A strong link can be missed between fields with many categories.** The penalty charges for every
combination of categories, even those that never occur. In 10,000 records of 200 cities and their 50
countries, the city decides the country, yet they get no link, and a report calls them "firmly
apart". That only means that a link wouldn't repay its penalty. Merge categories, use more records,
require the link, or try a lower penalty such as `:aic`, which lets in more chance links too.

## Settings
| Setting | Meaning |
|-|-|
| `max_parents` | The most parents that a field may have, counting required ones |
| `parent_limits` | A Map of limits for particular fields, which replace `max_parents` for them |
| `required`, `forbidden` | Lists of `Link { from, to }`. To keep two fields apart, forbid both directions |
| `preferred` | A list of the directions that unsettled links should have |
| `penalty` | The price of each free parameter: `:bic` (the default), `:aic` or `:per_parameter(2.5)` |
| `max_fields` | The widest table to accept: 24 by default, and at most 32 |

Knowing one direction can settle others. In the garden, requiring rain -> lawn settles both links.

`learn` fails with a `Problem` if there are no records, a name or the penalty is invalid, the table
is too wide, a pair is preferred both ways, or no network could follow the settings.

## The network and its count tables
| Of a `Network` | Meaning |
|-|-|
| `links()`, `has_link(from, to)` | Its links |
| `unsettled` | The links whose direction the data can't settle |
| `score` | The log-likelihood of the records (in natural logarithms), less the penalty |
| `tables`, `table_of(field)` | Each field's count table, which has its `parents`, its `total()`, and `cells` for the combinations that were seen |

A table's `count` returns the number of records that match. For the garden's shoes,
`count("muddy", given: [("lawn", "wet")])` is 40. You may give any of the parents, in any order, and
what was never seen counts 0. The call fails with a `CountError` if a name is repeated or isn't a
parent. Be ready for that, since other records may give the field other parents.

Tables are read-only. To show the cells in another order, sort a copy, as in
`counts.cells.sorted_by(cell => cell.count)`.

## Preferred directions
The order of your fields picks an unsettled link's direction, unless you list one in `preferred`.
The link then points your way, the count tables follow it, and it's still listed as unsettled.
Preferences only choose among the best networks, so they never cost any score. Turning one link may
turn, add or drop others, but never reverses a settled one.

A preference isn't followed if its pair is settled the other way or has no link, or if it gives way
to others that it clashes with. To find those, ask the network whether it has each link:

```stet
import local/depends { Link, Records, Settings, learn }

fn main() {
  var records = Records.new(["a", "b", "c"])
  for _ in 0..20 {
    records.add(["0", "0", "0"])
    records.add(["1", "1", "1"])
  }

  preferred: List<Link> = [Link { from: "b", to: "a" }, Link { from: "c", to: "a" }]
  network = learn(records, Settings { max_parents: 2, preferred })
  Console.print("{network.links()}")  // [b -> a, b -> c]

  not_followed = preferred.filter(link => not network.has_link(link.from, link.to))
  Console.print("{not_followed}")  // [c -> a]
}
```

## How far to trust each link
Only an exact tie makes a link unsettled, so with few records a direction can look settled by
chance. `learn_with_report` shows by how much it won. It takes what `learn` takes, and returns the
same `network`, with all the `pairs` of fields in order.

```stet
import local/depends { Records, Settings, learn_with_report }

fn main() {
  var records = Records.new(["rain", "lawn"])
  for _ in 0..40 {
    records.add(["yes", "wet"])
    records.add(["no", "wet"])
    records.add(["no", "dry"])
  }

  report = learn_with_report(records, Settings { max_parents: 2 })
  pair = report.pair("rain", "lawn")
  Console.print("{pair.first_to_second}, {pair.second_to_first}")  // 0.0000, 0.0000
  Console.print("{pair.apart}")  // 18.5362
  Console.print("{pair.verdict()}")  // either way
  Console.print("{pair.verdict(margin: 20.0)}")  // doubtful
}
```

A pair has a `Cost` for each of its three choices. `:loss(amount)` is how far the best score would
fall if you added that choice to the settings and learned again. `:ruled_out(problem)` means that
`learn` would refuse those settings. A choice is *close* if its loss is at most the margin, which is
3 unless you give another.

| `Verdict` | What's close | How to read it |
|-|-|-|
| `:firm_arrow(link)` | One direction | The fields are linked, and this way round |
| `:either_way` | Both directions | They're linked, but don't rely on the direction |
| `:doubtful` | Apart, and a direction or both | The link is weak, or only just missed |
| `:firmly_apart` | Apart | A link wouldn't repay its penalty, though the fields may be related |

A cost isn't a probability, and it depends on your penalty. A verdict can be firm just because your
settings rule out the other choices. And unrelated fields can be doubtful if a link's penalty is
below the margin, as it is with BIC for two-valued fields and up to 400 records.

`report.pair` takes the names in either order, and fails with a `PairError` if one is unknown or
given twice. `verdict` fails with `InvalidMargin` if the margin is negative or not a number.

## Time and memory
| Fields | Records | Limit on parents | `learn` | `learn_with_report` |
|-|-|-|-|-|
| 12 | 10,000 | 3 | up to 0.04 s | up to 0.2 s |
| 12 | a million | 3 | up to 2 s | a few seconds |
| 24 | 10,000 | 3 | 5 to 17 s, 280 MB | 13 to 29 s, 810 MB |
| 24 | 10,000 | 5 | up to 25 s, 350 MB | up to a minute, 870 MB |
| 24 | 10,000 | none | up to 4.5 minutes, 2.7 GB | 11 minutes, 2.7 GB |

- Each further field about doubles the time and memory, and 32 fields need over 70 GB. `max_fields`
  is the only limit on a search, and running out of memory ends the program.
- With no limit on parents and no penalty either, 20 fields take a minute.
- Tables in which many sets of parents tie, such as balanced experiments, are within these times.
- Preferences cost next to nothing unless a link has to be turned. On 24 fields with three parents
  each, that adds 10% to 130% to the time of learning, and up to 170 MB.
- A `count` that names every parent finds its cell by bisection. Any other reads all the cells.

## What's proved
These hold for any number of fields, whenever `learn` or `learn_with_report` returns. The proofs
don't show that it does return, or how soon. Indexes and overflow are checked at run time.
- The network has no cycle, and each field has one table, which comes after its parents' tables.
- It has every required link and no forbidden one, and no field has more parents than its limit.
- Each count table adds up exactly to the number of records.
- Dropping a parent that wasn't required would worsen the score, alone or with others.
- `count` never panics. It fails just when a name isn't a parent or is repeated, and otherwise
  returns the total of the cells that match.
- A report has the network that `learn` returns, and the two calls fail on the same inputs. It lists
  every pair, and a lookup of two different fields gives their costs the way round that you asked.
- `verdict` fails just for an invalid margin, and only gives a firm arrow if that direction is the
  one choice that's close.

**The rest are proved on one condition, which is itself only tested:** that the package's logarithm
never falls from one whole number to the next, up to the number of records. A *best network* here
follows the settings, has the best score, and has no optional parents that it could do without.
- No network that follows the settings scores better than the one you get.
- A link is listed as unsettled just when some best network has it reversed. One that's required, or
  whose reverse is forbidden, never is.
- No preference reverses a settled link, and no best network has fewer unsettled links that point
  against your preferences. If you list just one, no unsettled link points against it.
- A choice is ruled out just when no network could follow both it and the settings. Any other costs
  exactly the score that you'd lose by it, which is 0 for the network's own choices.

These rules use the package's own fixed-point score of the stored records, which exact.stet defines.
`Records.add` is proved to count its record and no other.

## What's only tested
- The logarithm rises at every step up to a million, and at random steps up to four billion. It and
  a custom penalty are close to the real numbers.
- The floats are right: `network.score`, each cost once it's rounded, and any cost above about 1e23.
- `Records.of` stores its rows, each cell has the right count, and `table_of` finds its table.
- Valid settings are only refused if no network could follow them. Each failure, and each choice
  that's ruled out, gives the right reason.
- The defaults, the order of the results, and the choice among several best networks are as
  described, and nothing is listed twice.
- A preference turns a link sooner than dropping it, and changes as little else as it can. It never
  changes a report's costs or verdicts.
- Costs are rightly compared with the margin, each pair gets the right verdict, and reversing an
  unsettled link costs 0.
- Programs that edit or build a count table don't compile, and the examples above run as shown.
- On sample tables of up to 24 fields, the work stays within fixed limits. Ties make for at most five
  times the work of a random table, or ten times with preferences, and a report takes at most ten
  times as long as learning.

Two slow models check the networks, their scores and their tables. One tries every graph on up to
four fields, and checks preferences and costs too. The other tries every set of parents on up to
twelve.

To work on the package, start with DESIGN.md. NOTES.md has the finer rules.
