# patchy
A Stet package that estimates the total of something rare and patchy, such as orchids in a meadow, corroded panels or corrupted records. It draws a random starting sample. Then it asks you to measure the neighbors of every *hit*, which is a unit that meets your threshold, until each patch is enclosed. Big patches are easier to hit, so each is weighted by the inverse of its chance, which keeps the total unbiased. This is adaptive cluster sampling with the Horvitz-Thompson estimator (Thompson, 1990), with or without strata (Thompson, 1991).

## Start here
Add this folder to your project with `stet add PATH local/patchy`.

```stet
import local/patchy { Layout, Plan, Survey }
import random

// Your own measurement goes here. These records have 20 bad stretches, and 3000 errors in all.
fn errors_in(record: Int) -> F64 { if record % 5000 < 50 { 3.0 } else { 0.0 } }

fn main() {
  var rng = random.new(7)  // Give each real survey a fresh seed.
  plan = Plan { threshold: 1.0, budget: 4000 }
  var survey = Survey.draw(Layout.line(100_000), 2000, plan, n => rng.below(n))
  survey.run(errors_in)

  match survey.outcome() {
    :complete(found) => Console.print("{found.total.round()} ± {found.standard_error.round()}")
    :incomplete(shortfall) => Console.print("{shortfall.unmeasured.size} or more left to measure")
  }
}
```

demo/main.stet surveys a meadow, and draws a map of the plots that it visited. Build it with `stet build demo/main.stet -o tmp/demo`. `tmp/demo 41` uses a seed that runs out of budget, and `tmp/demo` ends with:

    Visited 80 of 288 plots, starting with those in brackets.
    About 143 orchids, with a standard error of 39.
    The meadow really has 123.

## Calls
Units are numbered from 0, and a value is any finite F64.

| Call | What it does |
|-|-|
| `Layout.line(count, reach = 1)` | Units in a row. Those at most `reach` apart are neighbors. |
| `Layout.grid(columns, rows, contact = :sides)` | Cells numbered `row * columns + column`. `:sides_or_corners` adds the diagonals. |
| `Layout.from_pairs(count, pairs)` | Any layout, from its pairs of neighbors. |
| `Layout.from_lists(neighbors)` | Any layout, from each unit's list of neighbors. The lists have to be mutual. |
| `Plan { threshold, budget }` | A hit has a value of at least `threshold`. The optional `budget` is the most units to request, counting the starting sample, which it has to cover. |
| `Survey.draw(layout, size, plan, random_below)` | Draws `size` different units: at least 2, or else the whole population. `random_below(n)` gives a fair number from 0 to n - 1. |
| `Survey.from_sample(layout, units, plan)` | Starts from a simple random sample that you drew earlier. |
| `survey.run(measure)` | Calls `measure` on each unit that's needed, the starting sample first. If that fails, so does `run`, and the unit is awaited until you `record` it. |
| `survey.request()`, `survey.record(unit, value)` | Do the same a step at a time. Several units can be out at once, and come back in any order. |
| `survey.correct(unit, value)` | Replaces a value that was mistyped. Recording a unit twice is refused. |
| `survey.awaited()`, `value_of(unit)`, `is_hit(unit)` | Say what's still out, in the order of the requests, and what came back. |
| `survey.raise_budget_to(budget)` | Lets a survey that ran out go on. |
| `survey.outcome()` | Gives `:complete` with the `total`, `standard_error` and `clusters`, or `:incomplete` with the `unmeasured` units and a `provisional` estimate. If a figure overflows an F64, a complete result fails, and an incomplete one has no provisional estimate. |

## Strata
If some ground is likelier to have finds, split the units into strata and sample each at its own rate. Patches are still followed across the boundaries, and you get a figure for the whole and for each stratum.

```stet
import local/patchy { Layout, Plan, Strata, StratifiedSurvey }
import random

// A transect of 10,000 plots has wet ground at both ends, where most of its 700 plants grow.
fn plants_in(plot: Int) -> F64 {
  spacing = if plot < 1000 or plot >= 9000 { 100 } else { 1000 }
  if (plot + 2) % spacing < 5 { 5.0 } else { 0.0 }
}

fn main() {
  var rng = random.new(7)
  layout = Layout.line(10_000)
  wet_and_dry = Strata.from_ranges(layout, [[(0, 999), (9000, 9999)], [(1000, 8999)]])
  plan = Plan { threshold: 1.0, budget: 1500 }
  var survey = StratifiedSurvey.draw(layout, wet_and_dry, [400, 500], plan, n => rng.below(n))
  survey.run(plants_in)

  :complete(found) = survey.outcome() else return Console.print("The budget ran out.")
  for (name, figure) in [("all", found.whole), ("wet", found.strata[0]), ("dry", found.strata[1])] {
    mark = if figure.is_fallback { ", a fallback" } else { "" }
    Console.print("{name}: {figure.total.round()} ± {figure.standard_error.round()}{mark}")
  }
}
```

That prints:

    all: 582 ± 110
    wet: 473 ± 75
    dry: 109 ± 78

Strata are numbered from 0, and work with any layout. One needn't be connected, and may be empty.

| Call | What it does |
|-|-|
| `Strata.from_ranges(layout, ranges)` | Takes each stratum's ranges, in any order. A range is `(first, last)`, and includes both. |
| `Strata.from_list(layout, count, by_unit)` | Takes the number of strata, and each unit's stratum. Both calls refuse a unit that's in no stratum, is covered twice or isn't in the layout, and name it. |
| `strata.sizes`, `strata.stratum_of(unit)` | Say how many units each stratum has, and where a unit is. |
| `StratifiedSurvey.draw(layout, strata, sizes, plan, random_below)` | Draws a simple random sample from each stratum, with one size for each: at least 2, or else all of its units. A refusal names the stratum. The plan's budget is for the whole survey. |
| `StratifiedSurvey.from_sample(layout, strata, units, plan)` | Starts from such a sample that you drew earlier. |
| `run`, `request`, `record`, `correct`, `awaited`, `value_of`, `is_hit`, `raise_budget_to` | Work as on a `Survey`. Its fields are the methods `plan()`, `starting_sample()` and `request_count()` here. |
| `survey.outcome()` | Works as on a `Survey`, but an estimate has `whole`, `strata` and `clusters`. The whole and each stratum get a `Figure`, with a `total`, a `standard_error` and `is_fallback`. |

A stratum's figure counts only its own units' values, wherever their patch was entered. The strata's totals add up to the whole, apart from rounding, and an empty stratum gives 0 ± 0.

### A fallback
A standard error is the root of an estimated variance. That estimate is right on average, but once patches cross boundaries it can come out negative for a particular sample. The figure then has `is_fallback` set, and its standard error leaves out the terms for pairs of different clusters. It's the root of the sum, over the clusters, of the chance of being missed times the square of the weighted total.

The total is unaffected, and there's nothing to redo. Treat a fallback as rough, and say that it's one when you report it. It tends to be too large, and can be far too large where many units have similar values other than 0. The whole and each stratum are marked separately. A variance that's negative only by rounding gives a standard error of 0, and isn't a fallback.

## Correcting a value
You can correct a recorded value at any point, with or without strata, and as often as you like. That isn't a request, and uses none of your budget.

```stet
import local/patchy { Layout, Plan, Survey }

fn report(survey: Survey) {
  :complete(found) = survey.outcome() else return Console.print("There's more to measure.")
  Console.print("{found.total.to_fixed(2)} ± {found.standard_error.to_fixed(2)}")
}

fn main() {
  sheet = [0.0, 0.0, 0.0, 60.0, 4.0, 0.0, 0.0, 0.0, 0.0, 0.0]  // The 60 should be a 6.
  var survey = Survey.from_sample(Layout.line(10), [0, 3, 7], Plan { threshold: 1.0 })
  survey.run(unit => sheet[unit])
  report(survey)  // 120.00 ± 81.98

  survey.correct(3, 6.0)
  survey.run(unit => sheet[unit])  // A correction can leave more to measure.
  report(survey)  // 18.75 ± 12.81
}
```

A correction is refused only if the unit has no value (`:not_recorded`) or the new one isn't finite (`:not_finite`). That `CorrectionError` names the unit, and changes nothing.

If the unit becomes a hit, its neighbors are needed, so a complete survey may be incomplete again. If it stops being a hit, other units may be *cut off*. A unit is cut off when it isn't a starting unit, and no chain of hits leads from the starting sample to one of its neighbors. If unit 3 above was really 0, correcting it would cut off units 2, 4 and 5, and give 0 ± 0.

- A unit that's cut off is in no cluster or figure, even if it's a hit, since counting it would bias the total. It isn't requested, causes no request, and never makes a result incomplete.
- It keeps any value that it has, which you can still correct, and is still a hit if that meets the threshold. It stays charged to your budget if it was requested. If it's out, it stays awaited, and you can record it.
- If a later value or correction leads to it again, it counts as any other unit does, and isn't requested a second time.

So make your corrections in any order, and go on with the same survey. Once the values are right and it's complete, you get the clusters and figures that you'd have had with no slip.

## Time and memory
- **Memory** depends on the units that a survey *needs*, which are the starting sample and every neighbor of a hit, and not on the size of the population. It also keeps those that were requested and then cut off. A complete survey requests all that it needs, and two million take about a second and 150 to 300 MB.
- **A budget limits the measuring, and not the memory,** since an incomplete result lists every unit that's needed. On a line with a `reach` of 5 million, one hit needs up to 10 million units, and takes about 550 MB even with a budget of 10.
- **Time** grows with the number of hits times the neighbors that each has. 10,000 hits with a `reach` of 10,000 take 1 to 2 s, and 40,000 with a `reach` of 40,000 take about 25 s. For a long reach, group the records into blocks, and make each block a unit.
- **A correction** that stops a unit from being a hit follows every patch again, which takes about 0.4 s for two million units. One that makes a hit looks through its neighbors, and through any patch that it leads back to. Any other is a few lookups.
- **`awaited()`** takes time only for the units that are out, so you can call it at every step.
- **Surveys share a large layout or strata,** so make those once. 5000 surveys of 500 units take about 0.25 s on a layout of two million pairs, and about a second with strata of a million ranges. A layout of up to 20,000 pairs, or strata of up to 10,000 ranges, is copied instead, which takes up to about 15 µs and 640 KB. In a list, each stretch of units in one stratum is a range. Only those that are copied, and lines and grids of any size, can be kept in a `const`.
- **Strata** cost time and memory for each range, whatever its size. 10,000 strata with 200,000 starting units and a patch across every boundary take about 0.3 s. Time grows as the square of the number of differently shaped clusters that reach into any one stratum, where a shape is the number of units in each stratum. 20,000 take about 2.5 s, as when one stratum lies between 10,000 others and a patch crosses each boundary.

## Reading the result
- A provisional estimate may be biased either way. Raise the budget and finish the survey. Drawing again until one completes is biased too, since it favors samples that miss the big patches.
- If every starting unit is 0, the result is 0 ± 0. That doesn't show that there's nothing to find. The standard error is also rough when only a few patches were hit.
- A standard error that's tiny beside the total may be mostly rounding, and may even show as 0. That starts at about 1e-7 of the total, or 1e-5 with a patch of a million units.

## What's proved
The proofs cover which units are requested, which values are kept and which clusters are found. The totals and standard errors are only tested.

- **Layouts.** Neighbors are always mutual. A line, a grid, and a layout from pairs or lists have just the neighbors that you described. One is refused only for a unit that doesn't exist, a one-way list or more than 2^56 cells.
- **Starting.** `from_sample` succeeds exactly when the sample's units are different and in the layout, there are at least 2 or else all of them, the budget covers them, and the threshold is a number. `draw` judges a plan the same way, before it asks for any random number, and starts from as many different units as you asked for.
- **Requests.** No unit is requested twice, and the requests never exceed the budget. The starting sample comes first, and any other unit is the neighbor of a hit that isn't cut off when it's requested. So a unit that's cut off is never requested. `request` gives none exactly when the budget is spent or every unit that's needed so far has been requested.
- **Values.** `record` accepts exactly a finite value for an awaited unit, and only `correct` ever changes that value. The unit is then a hit exactly if it meets the threshold. Raising the budget never lowers it, and changes nothing else.
- **Corrections.** `correct` accepts exactly a finite value for a recorded unit. The unit then has that value, and is a hit exactly if it meets the threshold. No other value changes, and nor do the requests or the budget. A refusal names the unit and changes nothing, and a correction to the same value changes nothing. After any corrections, the units that are needed are exactly those that aren't cut off, and the other rules here still hold.
- **What's out.** `awaited` lists each unit that was requested and has no value, once, even if it's cut off.
- **`run`** measures each unit that it requests once, and records that answer for that unit. Unless your measuring fails or gives a value that isn't finite, it stops only when `request` would give none.
- **Results.** `outcome` gives an incomplete result exactly when a unit that isn't cut off hasn't been measured. It lists just those units. It has a provisional estimate once the starting sample is measured, unless the arithmetic reports an overflow.
- **Clusters.** Every starting unit, and every hit that isn't cut off, is in exactly one of an estimate's clusters, and no other unit is in any. So a bordering unit is in one only if it was in the starting sample. A cluster is either one starting unit below the threshold, or one whole connected patch of the hits found so far, with a starting unit in it. Its total is the sum of its values, rounded once.
- **Ending.** `draw`, `run`, `correct` and the search for clusters always end, and never panic, with or without strata.
- **Describing strata.** Each unit is in just the stratum that you described, and `sizes` counts them. A list or ranges are accepted exactly when they put every unit of the layout in a stratum once, and cover no other unit. A refusal names a unit that has the fault it gives.
- **Starting with strata.** A plan is accepted exactly when the strata have as many units as the layout, each has a sample size of at least 2 or else all of its units, the budget covers their sum, and the threshold is a number. An earlier sample's units also have to be different and in the layout. `draw` judges the plan before it asks for any random number, and gives each stratum as many different starting units as you asked for. A refusal over a sample size names a stratum that has that fault.
- **Going on with strata.** The rules above for requests, values, corrections, what's out, results and clusters hold for a `StratifiedSurvey` too. Its `run` only measures the unit that it has just requested, and records that answer for it. A cluster's units and values are split correctly among the strata.

### Where the proofs stop
- **At your closures.** Stet proves `draw` and `run` only for the closures that this project passes them. Those in proved.stet give any series of answers, and can fail at any point. Your own closure isn't looked at, so it may still panic, never return, or give numbers that aren't fair. To have a rule proved with it, put a claim on your function that makes the call.
- **At the figures.** Nothing about the weights, an estimated total, a standard error or a fallback is proved, for the whole or for a stratum. So it's only tested that each cluster counts once toward the total, that a stratum's figure counts just its own units' values, and that a complete survey gives figures at all.
- **At panics.** Only the calls under Ending are proved never to panic. For the others, such as making a layout or strata, `from_sample` and `outcome`, the rules hold whenever the call doesn't panic.
- **At time and memory.** No proof limits either, or rules out running out of memory.

## What's only tested
- **The arithmetic.** Over every possible starting sample of many small populations, the estimates average to the true total, and the squared standard errors to the true variance. Large cases are compared with exact fractions, and test/large.stet surveys millions of units. That an overflow is only reported for a figure that's too large is also just tested.
- **The arithmetic with strata.** Over every possible sample of many small populations, the whole and each stratum average to their true totals. Each standard error or fallback matches the textbook's sums, whose variances average to the true ones. A single stratum gives the same sample and figures as none, and test/many_strata.stet surveys 10,000 strata.
- **That a corrected survey gives the figures that it would have without the slip.** That's tried for any one slip in every arrangement of hits on a small grid, and for many slips that are corrected in any order, with and without strata. test/corrections.stet corrects surveys of millions of units.
- **That a survey doesn't pay for all of a large layout or strata, and that `awaited` is quick.** test/many_surveys.stet times 5000 surveys, and keeps 30, for each way of making them. test/awaited.stet times `awaited` through a survey of 200,000 units.
- **That the exact variance is never negative without strata,** whatever the values. That's worked out in exact integers for every population of up to 30 units, and for generated ones of up to 2^56 units, with either samples of up to 40 or clusters of up to 8 units. The rounding error is compared with exact fractions where the variance's terms cancel the most, from tiny samples to those that leave out one unit.
- **The fairness of the draw,** over every sequence of random numbers for up to 7 units, with and without strata.
- Which reason a `LayoutError`, a `PlanError`, a `RecordError` or a `CorrectionError` gives, that a unit stays awaited if measuring it fails, and that `awaited` is in the order of the requests.

Surveys whose requests, answers, corrections and budget raises come in any order are also compared with a slow model, with and without strata.

## What's checked on every call
- Plans, neighbor lists, random numbers and values are checked as they come in, and a bad one fails with a reason.
- Rounding can leave a variance slightly negative, and that gives a standard error of 0. One that's negative by more than rounding gives a fallback. Without strata, `outcome` would panic instead, but no input is known to do that. The limit is 1e-13 of the variance's positive terms, for each unit of the largest cluster.
