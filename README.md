# patchy
This Stet package estimates the total of something rare and patchy, such as orchids in a meadow, corroded panels or corrupted records, without measuring everything.

You divide the ground into *units*, such as plots or records. A survey draws a random starting sample of them, and asks you to measure each. A unit that meets your threshold is a *hit*, and the survey asks for its neighbors too, until each *patch* of hits is enclosed. Big patches are easier to hit, so they're given less weight, which keeps the total unbiased. This is adaptive cluster sampling with the Horvitz-Thompson estimator (Thompson, 1990 and 1991).

## Run a survey
In an empty folder, make a project with `stet new . tool empty`, and add this package with `stet add PATH local/patchy`. Save this program as src/main.stet, and run it with `stet run src/main.stet`.

```stet
import local/patchy { Layout, Plan, Survey }
import random

// Your own measurement goes here. These records have 20 bad stretches, and 3000 errors in all.
fn errors_in(record: Int) -> F64 { if record % 5000 < 50 { 3.0 } else { 0.0 } }

fn main() {
  var rng = random.new(7)  // Give each real survey a fresh seed.
  plan = Plan { threshold: 1.0, budget: 4000 }
  var survey = Survey.draw(Layout.line(100_000), 2000, plan, n => rng.below(n))
  survey.run(errors_in)

  match survey.outcome() {
    :complete(found) => Console.print("{found.total.round()} ± {found.standard_error.round()}")
    :incomplete(shortfall) => Console.print("{shortfall.unmeasured.size} or more left to measure")
  }
}
```

It prints the estimated total and its standard error:

    2831 ± 492

This package's own folder has a demo, `stet run demo/main.stet`, which surveys a meadow and draws a map of it. It ends with:

    Visited 80 of 288 plots, starting with those in brackets.
    About 143 orchids, with a standard error of 39.
    The meadow really has 123.

### Describe the units
Units are numbered from 0, and a layout says which are neighbors.

- `Layout.line(count, reach = 1)` puts them in a row, where those at most `reach` apart are neighbors.
- `Layout.grid(columns, rows, contact = :sides)` numbers its cells `row * columns + column`. Pass `:sides_or_corners` to add the diagonals.
- `Layout.from_pairs(count, pairs)` makes any layout from its pairs of neighbors.
- `Layout.from_lists(neighbors)` takes each unit's list of neighbors. The lists have to be mutual.

### Start
A `Plan` has a `threshold`, which is the least value of a hit. Its optional `budget` is the most units to request, and has to cover the starting sample.

`Survey.draw(layout, size, plan, random_below)` draws at least 2 different units, or else the whole population. Your `random_below(n)` has to give a fair number from 0 to n - 1. If you already have a simple random sample, use `Survey.from_sample(layout, units, plan)`. A bad layout, plan or random number is refused with a reason.

### Measure
`survey.run(measure)` calls your function on each unit that's needed, beginning with the starting sample. A value is any finite F64.

To go a step at a time, call `request()` for the next unit, and `record(unit, value)` once it's measured. Several units can be out at once, and come back in any order. `awaited()` lists them in the order of their requests, and `value_of(unit)` and `is_hit(unit)` say what came back.

If your function fails or gives a value that isn't finite, `run` fails. **Calling `run` again doesn't retry that unit.** It stays awaited until you `record` its value.

### Read the result
`survey.outcome()` gives one of two cases.

- `:complete` has the `total`, its `standard_error` and the `clusters` that were counted. A cluster is a patch, or a starting unit that isn't a hit.
- `:incomplete` lists the `unmeasured` units. Once the starting sample is measured, it also has a `provisional` estimate, which may be biased either way.

If the budget ran out, call `raise_budget_to(budget)` and go on. Drawing again until a survey completes is biased, since it favors samples that miss the big patches.

A result of 0 ± 0 doesn't show that there's nothing to find, since you get it whenever every starting unit is 0. The standard error is also rough when only a few patches were hit.

## Correct a value
Recording a unit twice is refused. To mend a slip, call `survey.correct(unit, value)` at any point, and then run the survey again, since there may be more to measure. A correction uses none of your budget. You can make any number, in any order, and the finished survey gives the clusters and figures that it would have had with no slip.

If a unit stops being a hit, others may be *cut off*. A unit is cut off when it isn't a starting unit, and no chain of hits leads from the starting sample to one of its neighbors. It then isn't requested or counted, even if it's a hit, since that would bias the total. If it was already requested, it stays charged to your budget, and you can still record or correct its value. If something leads to it again, it counts as any other unit does.

## Use strata
If some ground is likelier to have finds, split the units into *strata* and sample each at its own rate. Patches are still followed across the boundaries.

```stet
import local/patchy { Layout, Plan, Strata, StratifiedSurvey }
import random

// A transect of 10,000 plots has wet ground at both ends, where most of its 700 plants grow.
fn plants_in(plot: Int) -> F64 {
  spacing = if plot < 1000 or plot >= 9000 { 100 } else { 1000 }
  if (plot + 2) % spacing < 5 { 5.0 } else { 0.0 }
}

fn main() {
  var rng = random.new(7)
  layout = Layout.line(10_000)
  wet_and_dry = Strata.from_ranges(layout, [[(0, 999), (9000, 9999)], [(1000, 8999)]])
  plan = Plan { threshold: 1.0, budget: 1500 }
  var survey = StratifiedSurvey.draw(layout, wet_and_dry, [400, 500], plan, n => rng.below(n))
  survey.run(plants_in)

  :complete(found) = survey.outcome() else return Console.print("The budget ran out.")
  for (name, figure) in [("all", found.whole), ("wet", found.strata[0]), ("dry", found.strata[1])] {
    mark = if figure.is_fallback { ", a fallback" } else { "" }
    Console.print("{name}: {figure.total.round()} ± {figure.standard_error.round()}{mark}")
  }
}
```

It prints:

    all: 582 ± 110
    wet: 473 ± 75
    dry: 109 ± 78

Strata are numbered from 0, and work with any layout. One needn't be connected, and may be empty, which gives it a figure of 0 ± 0. `Strata.from_ranges` takes each stratum's ranges, which include both ends, and `Strata.from_list(layout, count, by_unit)` takes each unit's stratum. You can read them back by `sizes` and `stratum_of(unit)`.

A `StratifiedSurvey` has the same calls as a `Survey`, with these differences:

- `draw` and `from_sample` take the strata after the layout. Each stratum has its own sample of at least 2 units, or else all of them, but they share one budget.
- The fields `plan`, `starting_sample` and `request_count` are methods.
- An estimate has a `Figure` for the `whole`, and one for each of the `strata`. A stratum's figure counts only its own units' values, so the totals add up to the whole, apart from rounding.

When patches cross boundaries, a figure's estimated variance can be negative. That figure has `is_fallback` set, and its standard error leaves out the terms for pairs of different clusters. The total is unaffected, and there's nothing to redo, but say that it's a fallback when you report it. It tends to be too large, and can be far too large where many units have similar values other than 0.

## What's proved
The proofs cover which units are requested, which values are kept and which clusters are found, with or without strata. **The totals and standard errors are only tested.**

- **Layouts and strata** are just as you described them, and neighbors are mutual. A layout is refused only for a unit that doesn't exist, a one-way list or too many cells. Strata are refused exactly when a unit is left out, is covered twice or isn't in the layout, and the refusal names such a unit.
- **A plan is accepted** exactly when its sample sizes and budget follow the rules above, its threshold is a number, and any strata have as many units as the layout. An earlier sample's units also have to be different and in the layout. `draw` checks the plan before it uses a random number, and draws as many different units as you asked for. A refusal over a stratum's sample size names a stratum with that fault.
- **Requests** never repeat a unit, exceed the budget or ask for a unit that's cut off, and the starting sample comes first. They stop exactly when the budget is spent or every unit that's needed has been requested. Raising the budget never lowers it, and changes nothing else. `awaited` lists just the requested units that have no value.
- **Values** are accepted exactly when they're finite, and are for an awaited unit in `record` or a recorded one in `correct`. The unit then has that value, and is a hit exactly if it meets the threshold. Only a correction changes a value, and it changes no other value, request or budget. A refusal changes nothing, and a refused correction names the unit.
- **`run`** measures each unit that it requests once, and records that answer for it. It goes on until the requests stop, unless your measuring fails or gives a value that isn't finite.
- **A result** is incomplete exactly when a unit that isn't cut off has no value, and it lists just those units. It has a provisional estimate once the starting sample is measured, unless the arithmetic reports an overflow.
- **Clusters** hold each starting unit and each hit that isn't cut off exactly once, and no other unit. Each is one starting unit below the threshold, or a whole patch of the hits so far that has a starting unit. Its total is the sum of its values, rounded once, and it's split correctly among the strata.
- **`draw`, `run`, `correct` and the search for clusters** always end, and never panic. For other calls, the rules hold whenever the call doesn't panic.

No proof limits time or memory. `draw` and `run` are proved for the closures in proved.stet, which give any series of answers and can fail at any point. Your own closure may still panic, never return or give unfair numbers. To have a rule proved with it, put a claim on your function that makes the call.

## What's only tested
- **The figures are unbiased.** Over every possible sample of many small populations, the whole and each stratum average to their true totals, and their estimated variances to the true ones. Large cases are compared with exact fractions, and fallbacks with the textbook's sums. A single stratum gives the same sample and figures as none.
- **A complete survey gives figures,** unless one overflows. Without strata, the exact variance is never negative in any population of up to 30 units, or in generated ones of up to 2^56 units with samples of up to 40 or clusters of up to 8.
- **A corrected survey gives the figures that it would have had with no slip.** Requests, answers, corrections and budget raises in any order are also compared with a slow model.
- **The draw is fair,** over every sequence of random numbers for up to 7 units.
- **Other refusals give the right reason,** a unit stays awaited if its measuring fails, and `awaited` keeps its order.
- **Large surveys are practical.** The scripts in test/ run millions of units, 10,000 strata and 5000 surveys of one layout.

## Limits
### Numbers
- A layout has at most 2^56 units.
- If a figure overflows an F64, a complete result fails, and an incomplete one has no provisional estimate.
- A standard error below about 1e-7 of the total may be mostly rounding, and may show as 0. With a patch of a million units, that starts at 1e-5.
- Every variance is checked as it's worked out. One that's negative only by rounding gives a standard error of 0, and the limit for that is 1e-13 of its positive terms for each unit of the largest cluster. A lower one gives a fallback. Without strata `outcome` would panic instead, but no input is known to do that.

### Constants
**A layout of over 20,000 pairs, or strata of over 10,000 ranges, can't be a `const`, and has to be made at run time.** Lists of neighbors count as their pairs, and in a list of strata, each stretch of units in one stratum is a range. Lines and grids of any size can be constants.

Make a large layout or strata once, since surveys share them. 5000 surveys of 500 units take about 0.25 s with two million pairs, and about a second with a million ranges. Smaller ones are copied for each survey, which takes up to about 15 µs and 640 KB.

### Time and memory
- **`outcome` goes over the whole survey each time,** so don't call it after every unit of a large one. `awaited` only takes time for the units that are out.
- Memory depends on the units that are needed or were requested, and not on the size of the population. Two million take about a second and 150 to 300 MB.
- A budget doesn't limit memory, since an incomplete result lists every unit that's needed. With a `reach` of 5 million, one hit takes about 550 MB even with a budget of 10.
- Time grows with the number of hits times the neighbors of each. 10,000 hits with a `reach` of 10,000 take 1 to 2 s, and 40,000 with a `reach` of 40,000 take about 25 s. For a long reach, group the records into blocks, and make each block a unit.
- A correction that takes away a hit follows every patch again, in about 0.4 s for two million units. One that makes a hit looks through its neighbors and any patch that it leads back to, and any other takes a few lookups.
- Strata cost time and memory for each range, whatever its size. 10,000 strata with 200,000 starting units and a patch across every boundary take about 0.3 s. Time grows as the square of the number of differently shaped clusters that reach into any one stratum, where a shape is the number of units in each stratum. 20,000 such clusters take about 2.5 s.
