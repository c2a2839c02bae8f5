# How the code fits together

## The flow of the work
`Study.run` in depends.stet is the whole search in a dozen lines, so start there. Then read the
modules in the order that the work passes through them. `stet doc FILE --code` prints a file without
its proofs. They all build on field_set.stet, where a set of fields is a word of bits, and
score.stet, whose fixed-point scores tie exactly.

| Step | Read | What it does |
|-|-|-|
| 1. Take the input | records.stet | Stores each distinct record once, with a count |
| | settings.stet, penalty.stet | Check the settings, and turn them into a rule for each field and a price for each parameter |
| 2. Score sets of parents | columns.stet, likelihood.stet | Measure how well a set of parents predicts a field |
| | scorer.stet | Scores the sets that could repay their penalty |
| | candidates.stet | Keeps those that beat all their subsets, as the field's *candidates* |
| 3. Search | search.stet | Finds the best total for every set of fields, and walks back from the last to a best network |
| | best_gain.stet | Looks up a field's best candidate within a set |
| 4. Deal with ties | `Search.retrace`, ties.stet | Go back along every way to the best total, to find the unsettled links |
| | preferences.stet | Searches those ways for the network that's closest to the preferences |
| 5. Answer | count_table.stet | Builds the count tables, and answers `count` |
| 6. Report, if asked | additions.stet | Scores a field's sets again with one more parent required |
| | surroundings.stet | Finds the most that the other fields can gain around that one |
| | costs.stet, report.stet, verdict.stet | Turn those into each pair's costs and verdict |

A *family* is a field with its parents. Its *gain* is how much better it scores than with just its
required parents. An *ending* of a set is a family that can come last in a best network on that set.

## The claims and proofs
exact.stet defines the score, and question.stet a right answer. Neither is ever run. The main claims
are on `learn` and `learn_with_report`, and proved.stet has those that span several calls. Each file
in proofs/ is a part of the module that it names at its top, and holds that module's lemmas.

## The tests
Before a change lands, run `stet prove --thorough`, and then `stet test --thorough --scripts`.

| Where | What's there |
|-|-|
| NAME.tests | The tests of one module. made_up.tests has their shared candidates and families |
| tests/ | Tests of the package as a user calls it. helpers.tests has the shared tables, and cases.tests the random ones |
| tests/model.tests, tests/wide.tests | The two models. Keep them apart from the code, and from each other |
| test/ | Scripts that run large tables, or programs that import the package. They share helpers.stet and importing_project.sh |
| slow/ | The timing scripts at their widest. They take minutes, so run them by hand. Use `stet build`, since `stet run` is several times slower |
