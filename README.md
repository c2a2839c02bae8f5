# depends: what depends on what

A Stet package that finds the loop-free network of dependencies (a Bayesian network) that best
explains a table of categorical records. You give it the records, a limit on parents, and any links
that you require or forbid. It returns the network, a count table for each field, and the links
whose direction the data can't settle, and can report how far to trust each link. The search is
exact, and it reads no file or clock.

Add it with `stet add DIR local/depends`, where DIR is this folder. Then:

```stet
import local/depends { Link, Records, Settings, learn }

fn main() {
  var records = Records.new(["rain", "lawn", "shoes"])
  for _ in 0..20 {
    records.add(["yes", "wet", "muddy"])
    records.add(["yes", "wet", "clean"])
    records.add(["no", "wet", "muddy"])
    records.add(["no", "wet", "clean"])
    records.add(["no", "dry", "clean"])
    records.add(["no", "dry", "clean"])
  }

  network = learn(records, Settings { max_parents: 2 })
  Console.print(network.links().map(link => "{link}").join(", "))  // rain -> lawn, lawn -> shoes
  Console.print("{network.unsettled.size} unsettled")  // 2 unsettled

  // Knowing one direction can settle others.
  informed = learn(records, Settings { max_parents: 2, required: [Link { from: "rain", to: "lawn" }] })
  Console.print("{informed.unsettled.size} unsettled")  // 0 unsettled

  // Preferring one turns a link that's unsettled, and leaves it listed as that.
  turned = learn(records, Settings { max_parents: 2, preferred: [Link { from: "lawn", to: "rain" }] })
  Console.print(turned.unsettled.map(link => "{link}").join(", "))  // lawn -> rain, lawn -> shoes

  // The parents are learned, so on other records lawn may not be one, and then `count` fails.
  shoes = informed.table_of("shoes") else panic("every field has a table")
  muddy = shoes.count("muddy", given: [("lawn", "wet")]) catch problem {
    Log.line("{problem}")
    return
  }

  Console.print("{muddy} of {shoes.total()}")  // 40 of 120
}
```

demo/main.stet does this for a CSV file, and prints the report that's described below. Build it with
`stet build demo/main.stet -o tmp/demo`, and run `tmp/demo demo/garden.csv`.

| Setting | Meaning |
|-|-|
| `max_parents` | The most parents that a field may have, counting required ones |
| `parent_limits` | A Map of limits for particular fields, which replace `max_parents` for them |
| `required`, `forbidden` | Lists of `Link { from, to }`. To keep two fields apart, forbid both directions |
| `preferred` | A list of Links: the directions that unsettled links should have. None by default |
| `penalty` | The price of each free parameter: `:bic` (the default), `:aic` or `:per_parameter(2.5)` |
| `max_fields` | The widest table to accept: 24 by default, and at most 32 |

| Of a `Network` | Meaning |
|-|-|
| `links()`, `has_link(from, to)` | Its links, from parent to child |
| `unsettled` | The links that some other answer, with just as good a score, has reversed |
| `tables`, `table_of(field)` | Each field's `parents`, and `cells` for the combinations that were seen |
| `score` | The log-likelihood of the records (in natural logarithms), less the penalty |

`learn` fails with a `Problem` that says what's wrong if there are no records, a name or the penalty
is invalid, the table is too wide, a pair is preferred both ways, or no network could follow the
settings. A link shows statistical dependence, which needn't be a cause. Only an exact tie makes a
link unsettled, so with few records a direction can look settled by chance. The report shows by how
much it won.

**Empty text is a category like any other, so fields that go missing together look dependent.** Just
three records in which both are blank can link two unrelated fields of 1,000 records. Writing
"unknown" in the gaps changes nothing. Unless being missing is what you're studying, leave
incomplete records out or fill in their real values, and leave out a field that's often blank. To
see whether a link rests on blanks, learn with and without those records.

A table's `count(value, given)` returns the number of records that have the value and all that's
given. `given` pairs parents' names with categories, in any order, and a parent that's left out may
have any category. What was never seen counts 0. Naming every parent finds one cell by bisection,
and naming fewer reads all the cells. It fails with a `CountError`:
- `:not_a_parent(NotAParent { name, field, parents })` for the first name that isn't one of the
  table's parents, such as a misspelled one or the table's own field
- `:repeated_parent(name)` if a parent is named twice

A table is read-only, and a program that edits or builds one doesn't compile. To show its cells in
another order, sort a copy of them, as in `counts.cells.sorted_by(cell => cell.count)`.

With up to three parents each, a dozen fields take up to 0.04 s for 10,000 records, and 2 s for a
million (12 s with no limit on parents). Each further field about doubles the search's time and
memory: with 10,000 records, 24 fields take 5 to 17 s and 280 MB, or up to about 25 s and 350 MB
with five parents each. That includes tables in which many sets of parents tie, such as evenly
filled indicator columns, a balanced experiment, or a few records with no penalty. Those take up to
three times as long as a like table of random records.

On a wide table, a high limit costs far more, since so many parent sets have to be scored. With no
limit, 24 fields take up to about 4.5 minutes and 2.7 GB, and with no penalty either, 20 fields take
a minute. 32 fields need over 70 GB. `max_fields` only limits the width, and not the work, and
running out of memory ends the program.

## Preferred directions
Where the data can't settle a link, the order of your columns picks its direction, unless you list
one in `preferred`. The link then points your way, the count tables follow it, and it's still in
`unsettled`. Preferences only choose among the best networks, so they never cost any score.
- A preference does nothing if its own pair is settled or has no link. It's harmless to prefer a
  link that's forbidden, the reverse of a required one, a link from a field to itself, or one twice.
- Other unsettled links turn only if they have to. Above, preferring shoes -> lawn gives
  lawn -> rain too. Now and then, a link can only be turned by adding or dropping others, as when
  any of three fields follows from the other two. That's done too, if there's no other way. Even a
  settled link may be dropped, though it's never reversed. And a pair loses its link, if that costs
  nothing and leaves fewer links against your preferences.
- Preferences can clash. Above, either rain -> lawn or shoes -> lawn can be had, but the two
  together score worse. You then get a network with as few unsettled links against your preferences
  as possible, and the order of the columns breaks a tie. The order of the list plays no part.
- An unknown name fails with `:unknown_field(name)`, and preferring both directions between two
  fields with `:preferred_both_ways(link)`.
- A report has the same network. Its costs and verdicts are as they'd be with no preferences.

To find every preference that wasn't followed, ask the network whether it has each link. One that it
lacks may have lost a clash, or be for a pair that's settled the other way or has no link.

```stet
import local/depends { Link, Records, Settings, learn }

fn main() {
  var records = Records.new(["a", "b", "c"])
  for _ in 0..20 {
    records.add(["0", "0", "0"])
    records.add(["1", "1", "1"])
  }

  preferred: List<Link> = [Link { from: "b", to: "a" }, Link { from: "c", to: "a" }]
  network = learn(records, Settings { max_parents: 2, preferred })
  Console.print("{network.links()}")  // [b -> a, b -> c]

  not_followed = preferred.filter(link => not network.has_link(link.from, link.to))
  Console.print("{not_followed}")  // [c -> a]
}
```

Preferences cost next to no time unless a link has to be turned. Then there's one more pass over the
best networks, however many preferences you list. With 10,000 records and three parents each, that
took up to 0.03 s on 13 fields. On 24 it added a tenth to the time for a chain, half for a table
whose fields all depend on one or are mostly unrelated, and 90% to 130% for one with many ties, as
when all are copies of one. It also takes up to 170 MB more. Like the search, that doubles with each
further field.

## How far to trust each link
`learn_with_report` takes what `learn` takes, and fails just as it does. It returns a `Report` with
the same `network`, and with `pairs`: the first field with the second, the first with the third, and
so on.

```stet
import local/depends { Link, Records, Settings, learn_with_report }

fn main() {
  var records = Records.new(["rain", "lawn", "shoes"])
  for _ in 0..20 {
    records.add(["yes", "wet", "muddy"])
    records.add(["yes", "wet", "clean"])
    records.add(["no", "wet", "muddy"])
    records.add(["no", "wet", "clean"])
    records.add(["no", "dry", "clean"])
    records.add(["no", "dry", "clean"])
  }

  known = Link { from: "rain", to: "lawn" }
  report = learn_with_report(records, Settings { max_parents: 2, required: [known] })
  verdicts = report.pairs.map(pair => "{pair.verdict()}").join(", ")
  Console.print(verdicts)  // firm arrow rain -> lawn, firmly apart, firm arrow lawn -> shoes

  // The pair comes as it's asked for, so here `first_to_second` is shoes -> lawn.
  pair = report.pair("shoes", "lawn") catch problem {
    Log.line("{problem}")
    return
  }

  Console.print("{pair.first_to_second}, {pair.second_to_first}")  // 4.7875, 0.0000
  if pair.apart is :loss(amount) { Console.print(amount.to_fixed(1)) }  // 17.3

  // Another margin needs no new search.
  Console.print("{pair.verdict(margin: 5.0)}")  // either way
}
```

A `Pair` has the names `first` and `second`, and a `Cost` for each of its three choices:
`first_to_second`, `second_to_first` and `apart`.
- `:loss(amount)` is how far the best score would fall if you required that link, or forbade both
  directions, and learned again. The rest of the network may rearrange itself. It's never negative,
  and it's exactly 0 for the network's own choices and for a tie.
- `:ruled_out(problem)` means that `learn` would refuse those settings, with that `Problem`.

A choice is *close* if its cost is at most the margin, which is 3 unless you give `verdict` another.
One that's ruled out is never close.

| `Verdict` | What's close | How to read it |
|-|-|-|
| `:firm_arrow(link)` | One direction | The fields are linked, and this way round |
| `:either_way` | Both directions | They're linked, but don't rely on the direction |
| `:doubtful` | Apart, and a direction or both | A weak link, or one that only just missed |
| `:firmly_apart` | Apart | A link wouldn't repay its penalty. The fields may still be related |

A cost isn't a probability. It's a gap between the scores of two networks, which depends on your
penalty, and it takes no account of the other networks that come near. A verdict can be firm just
because your settings rule the other choices out. And if a link's penalty is less than the margin,
even unrelated fields can be doubtful: with BIC, a lone link between two-valued fields costs less
than 3 for up to 400 records.

**"Firmly apart" only means that a link doesn't repay its penalty, and that can hide a strong link
between fields with many categories.** The penalty charges for every combination of categories, even
those that never occur. In 10,000 records of 200 cities and their 50 countries, the city decides the
country, yet with BIC the two are firmly apart. If you have such fields:
- Learn again with a lower penalty, such as `:aic`, which links those two. It lets more chance links
  in, too.
- Merge the categories into fewer, or use more records.
- Put a link that you know of in `required`. Its count table then shows how the fields go together.

`verdict` fails with `InvalidMargin` if the margin is negative or not a number. `report.pair` fails
with a `PairError`, which is `:unknown_field(name)`, or `:same_field(name)` for a name given twice.

With three parents each, the report takes up to five times as long as learning alone: a few seconds
for a million records of 13 fields, and 1 to 2 s for 10,000 of 20. With 10,000 records, 24 fields
take 13 to 29 s and 810 MB, or up to about a minute and 870 MB with five parents each. With no limit
on parents, they took 11 minutes and 2.7 GB. Preferences add as many seconds as they do to learning.
On a wider table, allow three times the memory that learning needs.

## What's proved
These hold for any number of fields. The proofs don't show that `learn` or `learn_with_report`
returns, or how soon: either could still refuse or panic.

Whenever `learn` returns a network:
- Following its links never leads back to the start. Each field has one table, after its parents'.
- It has every required link and no forbidden one, and no field has more parents than its limit.
- Each count table adds up exactly to the number of records that were added.
- Dropping a parent that wasn't required would worsen the score, alone or with others.
- No call of `count` on one of its tables panics. It fails just when a name isn't a parent or is
  repeated, and otherwise returns the total of the cells that match what was asked. That each cell
  has the right count is only tested.

Whenever `learn_with_report` returns a report:
- Its network is the very one that `learn` returns. The two calls fail on the same inputs.
- Every pair of fields is listed. A lookup fails just for a name that's unknown or given twice, and
  otherwise gives that pair's costs, the way round that you asked for.
- `verdict` fails just for a margin that's negative or not a number. It only gives a firm arrow if
  that direction is the one choice that's close. Comparing a cost with the margin is only tested.

The rest are proved on one condition, which is itself only tested: that the package's logarithm
never falls from one whole number to the next, up to the number of records. A *best network* here is
one that follows the settings, has the best score, and would score worse if it lost one or more of the
parents that you didn't require.
- No other network that follows the settings scores better than the one you get.
- A link is listed as unsettled just when some best network has it reversed.
- A link that's required, or whose reverse is forbidden, is never called unsettled.
- A settled link is never reversed, whatever you prefer. It can still be dropped, if a best network
  does without it.
- No best network has fewer unsettled links that point against your preferences. If you list just
  one preference, no unsettled link points against it. Dropping the link would meet this rule too:
  that it's turned where it can be is only tested.
- In a report, a choice is ruled out just when no network could follow both it and the settings.
- Any other choice costs exactly the score that you'd lose by adding it to the settings. That's
  never negative, and is 0 for the network's own choices. Turning it into a float is only tested,
  and so is any cost above about 1e23.

The score in these rules is worked out from the stored records, and `Records.add` is proved to count
its record and no other. The score uses the package's own fixed-point logarithm, and its rounding of
a custom penalty. That those are close to the real numbers is only tested. exact.stet defines the
score, and question.stet a best network (`is_answer`).

## What's only tested
- The logarithm is close to the real one. It rises at every step up to a million, and at random
  steps up to four billion.
- `network.score`, which is a float, is the score of the network that's returned.
- Each cell has the right count, so that `count` gives the number of records that match. Random
  questions are checked against the records themselves.
- Which `CountError` a question gets, and that one that names every parent is quick.
- `table_of` finds what it's asked for.
- Valid settings are only refused if no network could follow them, and each refusal gives its reason.
- `Records.of` stores the rows that it's given. Only their number is proved.
- The defaults, the order of the results, that they list nothing twice, and which of several best
  networks is returned.
- With no preference to act on, the network is the one that the order of the fields picks. Otherwise
  a link is turned sooner than dropped, and as little else changes as possible.
- Preferences leave a report's costs and verdicts as they were. They're refused just for an unknown
  name, or a pair that's listed both ways.
- The work of learning stays within one budget on 13 fields that are noisy copies of each other or
  of a hidden cause.
- On tables of 14 fields that are drawn to be full of ties, it's at most five times that of a random
  table, or ten times with preferences. A script holds the times of learning and of reports to that
  on 19 and 20 fields, and slow/widest_ties.stet does on 23 and 24.
- A report that fails, and a choice that's ruled out, give the same `Problem` as `learn` would.
- Which choices are close, the other three verdicts, and that no firm arrow is missed.
- Which `PairError` a lookup gets, and that reversing an unsettled link costs 0.

Two models that use floats check the score, the cells, the refusals and the proved rules about the
network. One tries every graph on up to four fields, and the other every set of parents on up to
twelve. A script also recovers known networks from a million records of 12 fields and from 10,000
of 24, and checks the unsettled links of a chain of 22. A second limits the time that two crowded
tables take, and a third runs the examples above. A fourth checks that programs which edit or build
a table are refused.

The choice that preferences make is checked against every graph on up to four fields. A script tries
them on 60 samples of 13 shuffled columns, and limits the time that they take on 22 crowded fields.

The report's costs are checked against every graph on up to four fields, and by learning again with
each choice on up to ten. A script checks that it takes at most ten times as long as learning, on a
million records of 13 fields and on 10,000 of 20. slow/widest_report.stet does that for 24 fields.

Indexes and overflow are checked at run time.
