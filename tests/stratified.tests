import random
import patchy {
  BadRandomNumber, Figure, Layout, Overflow, Plan, PlanError, RecordError, SampleSizeError, Strata,
  StrataError, StratifiedEstimate, StratifiedShortfall, StratifiedSurvey, Survey, Unit,
}
import ./helpers { requests_of, zeros_but }

const ten = Layout.line(10)
const plan = Plan { threshold: 1.0 }

// The patch of units 3 and 4 lies across the boundary of these strata.
const across: List<F64> = [0.0, 0.0, 0.0, 6.0, 4.0, 0.0, 0.0, 0.0, 0.0, 0.0]

fn two_strata() -> Strata { Strata.from_ranges(ten, [[(0, 3)], [(4, 9)]]) }

fn start_from(sample: [Unit], budget: Size? = none) -> StratifiedSurvey {
  StratifiedSurvey.from_sample(ten, two_strata(), sample, Plan { ..plan, budget })
}

// Reads the result of a survey that should be complete, with nothing left to request.
fn estimate_of(take survey: StratifiedSurvey) -> StratifiedEstimate {
  expect survey.request() is none
  :complete(found) = survey.outcome() else panic("it should be complete")
  found
}

fn finish(take survey: StratifiedSurvey, values: [F64]) -> StratifiedEstimate {
  survey.run(unit => values[unit])
  estimate_of(survey)
}

fn shown(figure: Figure, places: Int) -> Text {
  mark = if figure.is_fallback { ", a fallback" } else { "" }
  "{figure.total.to_fixed(places)} ± {figure.standard_error.to_fixed(places)}{mark}"
}

// The whole's figure, and then each stratum's.
fn figures_of(found: StratifiedEstimate, places: Int = 4) -> List<Text> {
  [shown(found.whole, places)] + found.strata.map(figure => shown(figure, places))
}

const across_figures: List<Text> = ["15.0000 ± 8.6603", "9.0000 ± 5.1962", "6.0000 ± 3.4641"]

test "the starting sample is requested first, and then a patch is followed across a boundary" {
  var survey = start_from([0, 3, 7, 9])
  expect requests_of(edit survey, across) == [0, 3, 7, 9, 2, 4, 5] and survey.request_count() == 7
  expect survey.starting_sample() == [0, 3, 7, 9] and survey.sample_sizes == [2, 2]
  expect survey.is_hit(4) and not survey.is_hit(5) and survey.value_of(4) == 4.0
}

test "a patch across a boundary gives the same figures from either side" {
  expect figures_of(finish(start_from([0, 3, 7, 9]), across)) == across_figures
  expect figures_of(finish(start_from([0, 1, 4, 9]), across)) == across_figures
}

test "a patch that reaches into a stratum that's measured whole can't be missed" {
  expect figures_of(finish(start_from([0, 1, 2, 3, 7, 9]), across))
    == ["10.0000 ± 0.0000", "6.0000 ± 0.0000", "4.0000 ± 0.0000"]
}

test "a budget that ends at a boundary gives provisional figures, until it's raised" {
  var survey = start_from([0, 3, 7, 9], budget: 4)
  expect survey.outcome()
    == :incomplete(StratifiedShortfall { unmeasured: [0, 3, 7, 9], provisional: none })

  survey.run(unit => across[unit])
  :incomplete(shortfall) = survey.outcome() else panic("the patch is open")
  expect shortfall.unmeasured == [2, 4]
  expect figures_of(shortfall.provisional else panic("the starting sample is measured"))
    == ["12.0000 ± 8.4853", "12.0000 ± 8.4853", "0.0000 ± 0.0000"]

  survey.raise_budget_to(7)
  expect survey.plan().budget == 7 and figures_of(finish(survey, across)) == across_figures
}

test "a measurement that isn't a number stops a run, and running again doesn't retry it" {
  var survey = start_from([0, 3, 7, 9])
  values = zeros_but([(3, F64.nan()), (4, 4.0)])
  expect survey.run(unit => values[unit]) fails RecordError.not_finite(3)
  expect requests_of(edit survey, values) == [7, 9]
  expect requests_of(edit survey, values).is_empty() and survey.awaited() == [3]
  expect survey.outcome() == :incomplete(StratifiedShortfall { unmeasured: [3], provisional: none })

  survey.record(3, 6.0)
  expect requests_of(edit survey, values) == [2, 4, 5]
  expect figures_of(estimate_of(survey)) == across_figures
}

test "a correction joins two patches across a boundary" {
  var survey = start_from([0, 3, 5, 9])
  survey.run(unit => if unit == 3 { 6.0 } else if unit == 5 { 2.0 } else { 0.0 })
  expect survey.request_count() == 7 and [2, 4, 6].all(unit => survey.value_of(unit) == 0.0)
  expect figures_of(estimate_of(survey))
    == ["18.0000 ± 9.7980", "12.0000 ± 8.4853", "6.0000 ± 4.8990"]

  survey.correct(4, 4.0)
  expect survey.value_of(4) == 4.0 and survey.request() is none
  found = estimate_of(survey)
  expect found.clusters.any(cluster => cluster.units == [3, 4, 5])
  expect figures_of(found) == ["15.0000 ± 6.7082", "7.5000 ± 3.3541", "7.5000 ± 3.3541"]
}

test "a patch is cut off, and then reached from its other side" {
  var survey = start_from([0, 3, 7, 9])
  values = [0.0, 0.0, 0.0, 6.0, 4.0, 2.0, 0.0, 0.0, 0.0, 3.0]
  survey.run(unit => values[unit])
  expect survey.request_count() == 9 and shown(estimate_of(survey).whole, 4) == "24.0000 ± 7.7736"

  for (unit, value) in [(3, 0.0), (6, 1.0)] {
    survey.correct(unit, value)
    expect survey.request() is none
    expect figures_of(estimate_of(survey))
      == ["9.0000 ± 7.3485", "0.0000 ± 0.0000", "9.0000 ± 7.3485"]
  }

  survey.correct(7, 2.0)
  expect survey.request() is none and survey.request_count() == 9
  found = estimate_of(survey)
  expect found.clusters.any(cluster => cluster.units == [7, 6, 5, 4])
  expect figures_of(found) == ["18.6429 ± 5.5920", "0.0000 ± 0.0000", "18.6429 ± 5.5920"]
}

test "a correction is refused for the same reasons as without strata" {
  var survey = start_from([0, 3, 7, 9])
  expect survey.correct(3, 1.0) fails :not_recorded(3)
  survey.run(unit => across[unit])
  expect survey.correct(3, F64.nan()) fails :not_finite(3)
  expect figures_of(estimate_of(survey)) == across_figures
}

test "without hits it's ordinary stratified sampling, and an empty stratum gives 0" {
  strata = Strata.from_ranges(ten, [[(0, 3)], [], [(4, 9)]])
  var survey = StratifiedSurvey.from_sample(ten, strata, [0, 1, 5, 9], Plan { threshold: 10.0 })
  values = [1.0, 3.0, 0.0, 0.0, 0.0, 2.0, 0.0, 0.0, 0.0, 4.0]
  survey.run(unit => values[unit])
  expect survey.request_count() == 4
  expect figures_of(finish(survey, values))
    == ["26.0000 ± 5.6569", "8.0000 ± 2.8284", "0.0000 ± 0.0000", "18.0000 ± 4.8990"]
}

test "strata can be a habitat map" {
  grid = Layout.grid(4, 3)
  strata = Strata.from_list(grid, 2, List.filled_by(12, cell => cell % 4 / 2))
  survey = StratifiedSurvey.from_sample(grid, strata, [1, 8, 3, 6, 11], Plan { threshold: 2.0 })
  expect figures_of(finish(survey, [0.0, 5.0, 3.0, 0.0, 0.0, 0.0, 2.0, 0.0, 1.0, 0.0, 0.0, 7.0]))
    == ["28.5385 ± 9.6245", "8.7692 ± 3.0560", "19.7692 ± 9.4327"]
}

const awkward: List<F64> = [3.0, 0.0, 3.0, 0.0, 1.0, 4.0, 0.0, 0.0]

const awkward_figures: List<Text> = [
  "21.2500 ± 8.6783, a fallback",
  "16.2500 ± 8.2348, a fallback",
  "5.0000 ± 2.2361",
]

fn start_awkward() -> StratifiedSurvey {
  line = Layout.line(8)
  strata = Strata.from_ranges(line, [[(0, 4)], [(5, 7)]])
  StratifiedSurvey.from_sample(line, strata, [0, 2, 5, 6], plan)
}

test "a negative variance gives a fallback, for the whole and each stratum separately" {
  expect figures_of(finish(start_awkward(), awkward)) == awkward_figures
}

test "a fallback goes and comes back with a correction" {
  var survey = start_awkward()
  survey.run(unit => awkward[unit])
  survey.correct(2, 0.0)
  expect figures_of(estimate_of(survey))
    == ["13.7500 ± 5.9424", "8.7500 ± 5.7282", "5.0000 ± 2.2361"]
  survey.correct(2, 3.0)
  expect figures_of(estimate_of(survey)) == awkward_figures
}

// The third stratum adds exactly 0 to the variance, so the whole's is still -4.6875.
test "a vast, even stratum doesn't make a negative variance look like rounding" {
  line = Layout.line(1 << 40)
  strata = Strata.from_ranges(line, [[(0, 4)], [(5, 7)], [(8, (1 << 40) - 1)]])
  var survey = StratifiedSurvey.from_sample(line, strata, [0, 2, 5, 6, 100, 200], plan)
  survey.run(unit => if unit < 8 { awkward[unit] } else { 0.5 })
  found = estimate_of(survey)
  expect found.whole.is_fallback and found.whole.standard_error > 1e11
  expect found.strata[2].standard_error == 0.0 and not found.strata[2].is_fallback
}

test "a variance that's only negative by rounding isn't a fallback" {
  line = Layout.line(each(1_000_000_000, 1 << 56))
  size = each(2, 3, 7)
  strata = Strata.from_ranges(line, [[(0, 1)], [(2, line.unit_count - 1)]])
  var survey = StratifiedSurvey.from_sample(line, strata, [0, 1, 100, 200, 300], plan)
  survey.run(unit => if unit >= 100 and unit % 100 < size { 3.0 } else { 0.0 })
  found = estimate_of(survey)
  for figure in [found.whole, found.strata[1]] {
    expect not figure.is_fallback and figure.standard_error <= 1e-7 * figure.total
  }
}

test "a stratum of tiny values keeps its figure beside one of huge values" {
  survey = StratifiedSurvey.from_sample(ten, two_strata(), [0, 1, 5, 9], Plan { threshold: 1e305 })
  found = finish(survey, [1e300, 3e300, 0.0, 0.0, 0.0, 2e-300, 0.0, 0.0, 0.0, 4e-300])
  expect (found.strata[0].standard_error / 1e300).is_near(8.0.sqrt(), 1e-12)
  expect (found.strata[1].total / 1e-300).is_near(18.0, 1e-12)
  expect (found.strata[1].standard_error / 1e-300).is_near(24.0.sqrt(), 1e-12)
}

test "a stratum's figure that overflows fails a complete result, but not an incomplete one" {
  strata = Strata.from_list(Layout.line(5), 2, [0, 0, 1, 1, 1])
  tight = Plan { threshold: -F64.infinity(), budget: 4 }
  var survey = StratifiedSurvey.from_sample(Layout.line(5), strata, [0, 1, 2, 3], tight)
  values = [1e308, 1e308, -1e308, -1e308, 0.0]
  survey.run(unit => values[unit])
  expect survey.outcome() == :incomplete(StratifiedShortfall { unmeasured: [4], provisional: none })
  survey.raise_budget_to(none)
  expect finish(survey, values) fails Overflow {}
}

test "an earlier sample is refused if it doesn't suit a stratum, the layout or the plan" {
  expect start_from([0, 5, 6, 7]) fails SampleSizeError.too_small(0)
  expect start_from([0]) fails SampleSizeError.too_small(0)
  expect start_from([0, 1]) fails SampleSizeError.too_small(1)
  expect start_from([0, 1, 5, 10]) fails PlanError.no_such_unit(10)
  expect start_from([0, 1, 5, 5]) fails PlanError.repeated_unit(5)
  expect start_from([0, 1, 5, 6], budget: 3) fails PlanError.budget_too_small
}

test "strata are refused for a layout with more or fewer units than theirs" {
  expect StratifiedSurvey.from_sample(
    Layout.line(11),
    two_strata(),
    [0, 1, 5, 6],
    plan,
  ) fails StrataError.in_no_stratum(10)
  expect StratifiedSurvey.from_sample(
    Layout.line(9),
    two_strata(),
    [0, 1, 5, 6],
    plan,
  ) fails StrataError.not_in_layout(9)
}

// Any use of a random number would fail with a different error.
fn draw_without_numbers(sizes: [Size], take given: Plan = plan) -> StratifiedSurvey {
  StratifiedSurvey.draw(ten, two_strata(), sizes, given, _ => -1)
}

test "a plan is refused before any random number is used" {
  expect draw_without_numbers([2, 1]) fails SampleSizeError.too_small(1)
  expect draw_without_numbers([5, 2]) fails SampleSizeError.too_large(0)
  expect draw_without_numbers([2, 1 << 56]) fails SampleSizeError.too_large(1)
  expect draw_without_numbers([4]) fails SampleSizeError.wrong_count(2, 1)
  expect draw_without_numbers([2, 2, 0]) fails SampleSizeError.wrong_count(2, 3)
  expect draw_without_numbers([2, 2], Plan { ..plan, budget: 3 }) fails PlanError.budget_too_small
  expect draw_without_numbers([2, 2], Plan {
    threshold: F64.nan(),
  }) fails PlanError.threshold_is_nan

  expect StratifiedSurvey.draw(
    Layout.line(11),
    two_strata(),
    [2, 2],
    plan,
    _ => -1,
  ) fails StrataError.in_no_stratum(10)
  expect draw_without_numbers([2, 2]) fails BadRandomNumber { .. }
}

test "a stratum of one unit takes a size of 1, and an empty one a size of 0" {
  strata = Strata.from_ranges(ten, [[(0, 8)], [(9, 9)], []])
  expect StratifiedSurvey.draw(ten, strata, [2, 1, 0], plan, _ => 0).starting_sample() == [0, 8, 9]
  expect StratifiedSurvey.draw(
    ten,
    strata,
    [2, 0, 0],
    plan,
    _ => 0,
  ) fails SampleSizeError.too_small(1)
  expect StratifiedSurvey.draw(
    ten,
    strata,
    [2, 1, 1],
    plan,
    _ => 0,
  ) fails SampleSizeError.too_large(2)
}

test "an empty population gives 0" {
  strata = Strata.from_ranges(Layout.line(0), [[]])
  survey = StratifiedSurvey.draw(Layout.line(0), strata, [0], plan, _ => -1)
  expect figures_of(estimate_of(survey), 0) == ["0 ± 0", "0 ± 0"]
}

test "a trillion records cost no more than ten" {
  count = 1_000_000_000_000
  line = Layout.line(count)
  strata = Strata.from_ranges(line, [[(0, 999), (count - 1000, count - 1)], [(1000, count - 1001)]])
  var survey = StratifiedSurvey.from_sample(line, strata, [998, 5000, 6000, count - 1], plan)
  survey.run(unit => if 998 <= unit <= 1001 { 5.0 } else { 0.0 })
  expect survey.request_count() == 9
  expect figures_of(estimate_of(survey), 2)
    == ["10002.50 ± 9992.50", "5001.25 ± 4996.25", "5001.25 ± 4996.25"]

  var rng = random.new(1)
  drawn = StratifiedSurvey.draw(line, strata, [100, 100], plan, n => rng.below(n))
  expect drawn.starting_sample().size == 200
  expect drawn.starting_sample().count(unit => unit < 1000 or unit >= count - 1000) == 100
}

type SampleSize = Int where 2 <= it <= 30

test "a single stratum gives the same sample and figures as no strata" (
  seed: u32,
  size: SampleSize,
  values: [i8; 30],
) {
  grid = Layout.grid(6, 5)
  var rng = random.new(seed), same_rng = random.new(seed)
  var plain = Survey.draw(grid, size, plan, n => rng.below(n))
  plain.run(unit => F64(values[unit]) / 7.0)
  :complete(expected) = plain.outcome() else panic("there's no budget to run out")

  strata = Strata.from_ranges(grid, [[(20, 29), (0, 6), (7, 19)]])
  survey = StratifiedSurvey.draw(grid, strata, [size], plan, n => same_rng.below(n))
  expect survey.starting_sample() == plain.starting_sample
  whole = Figure {
    total: expected.total,
    standard_error: expected.standard_error,
    is_fallback: false,
  }

  expect finish(survey, values.map(value => F64(value) / 7.0))
    == StratifiedEstimate { whole, strata: [whole], clusters: expected.clusters }
}
