import random
import ./tests/helpers { requests_of }

// Units 1 to 3 and unit 6 are the patches.
const records: List<F64> = [0.0, 5.0, 9.0, 7.0, 4.0, 0.0, 8.0, 1.0, 0.0, 2.0]

fn survey_of_records(sample: [Unit], budget: Size? = none) -> Survey {
  Survey.from_sample(Layout.line(records.size), sample, Plan { threshold: 5.0, budget })
}

test "without a hit, only the starting sample is requested" {
  var survey = survey_of_records([4, 9, 0])
  expect requests_of(edit survey, records) == [4, 9, 0]
}

test "a value that equals the threshold is a hit, and its patch is followed to its border" {
  var survey = survey_of_records([1, 9])
  expect requests_of(edit survey, records) == [1, 9, 0, 2, 3, 4]
}

test "a patch that's hit twice is requested once" {
  var survey = survey_of_records([3, 1, 4])
  expect requests_of(edit survey, records) == [3, 1, 4, 2, 0]
}

test "several units can be awaited, and recorded in any order" {
  var survey = survey_of_records([9, 6])
  expect survey.request() == 9 and survey.request() == 6 and survey.request() is none
  survey.record(6, 8.0)
  expect survey.request() == 5
  expect survey.awaited() == [9, 5]
  expect survey.value_of(6) == 8.0 and survey.value_of(9) is none
}

test "requests stop at the budget, and go on when it's raised" {
  var survey = survey_of_records([1, 9], budget: 3)
  expect requests_of(edit survey, records) == [1, 9, 0]
  survey.raise_budget_to(1)
  expect survey.plan.budget == 3 and survey.request() is none
  survey.raise_budget_to(4)
  expect requests_of(edit survey, records) == [2]
  survey.raise_budget_to(none)
  survey.raise_budget_to(5)
  expect requests_of(edit survey, records) == [3, 4]
}

test "a value is refused unless it's awaited and finite" {
  var survey = survey_of_records([1, 9])
  expect survey.request() == 1
  expect survey.record(9, 2.0) fails :not_requested(9)
  expect survey.record(-1, 2.0) fails :not_requested(-1)
  expect survey.record(1, each(F64.nan(), F64.infinity())) fails :not_finite(1)
  survey.record(1, 5.0)
  expect survey.record(1, 6.0) fails :already_recorded(1)
  expect survey.value_of(1) == 5.0
}

data ProbeBroke {}

test "a unit whose measuring failed stays awaited, and isn't requested again" {
  var survey = survey_of_records([9, 6, 0])
  expect survey.run(unit => if unit == 6 {
    fail ProbeBroke {}
  } else {
    records[unit]
  }) fails ProbeBroke {}

  expect requests_of(edit survey, records) == [0]
  expect survey.awaited() == [6]
  survey.record(6, 8.0)
  expect requests_of(edit survey, records) == [5, 7]
}

test "a plan that can't give an estimate is refused" {
  expect survey_of_records([1]) fails PlanError.sample_too_small
  expect survey_of_records([1, 10]) fails PlanError.no_such_unit(10)
  expect survey_of_records([1, 2, 1]) fails PlanError.repeated_unit(1)
  expect survey_of_records([1, 2, 3], budget: 2) fails PlanError.budget_too_small
  expect Survey.draw(
    Layout.line(3),
    4,
    Plan { threshold: 1.0 },
    _ => 0,
  ) fails PlanError.sample_too_large
  expect Survey.draw(
    Layout.line(3),
    2,
    Plan { threshold: F64.nan() },
    _ => 0,
  ) fails PlanError.threshold_is_nan
}

test "a plan is refused before any of its sample is drawn, however large that is" {
  layout = Layout.line(1 << 56)
  over_budget = Plan { threshold: 1.0, budget: 10 }
  expect Survey.draw(layout, 1 << 40, over_budget, _ => -1) fails PlanError.budget_too_small
}

test "the sample that's drawn is requested first" (seed: u32) {
  var rng = random.new(seed)
  var survey = Survey.draw(Layout.line(10), 4, Plan { threshold: 5.0 }, n => rng.below(n))
  requests = requests_of(edit survey, records)
  expect requests[..4] == survey.starting_sample
}

fn outcome_of_records(sample: [Unit], budget: Size? = none) -> Outcome {
  var survey = survey_of_records(sample, budget)
  survey.run(unit => records[unit])
  survey.outcome()
}

test "a bordering unit that wasn't in the starting sample doesn't count" {
  :complete(found) = outcome_of_records([2, 8]) else panic("it should be complete")
  expect found.clusters
    == [Cluster { units: [2, 1, 3], total: 21.0 }, Cluster { units: [8], total: 0.0 }]

  // Of the 45 possible samples, 24 hit the patch.
  expect found.total.is_near(21.0 * 45.0 / 24.0, 1e-12)
}

test "a bordering unit that was in the starting sample counts by itself" {
  :complete(found) = outcome_of_records([2, 4]) else panic("it should be complete")
  expect found.clusters[1] == Cluster { units: [4], total: 4.0 }
  expect found.total.is_near(21.0 * 45.0 / 24.0 + 4.0 * 45.0 / 9.0, 1e-12)
}

test "a patch's total doesn't lose a small value among large ones" {
  values = [1e17, 1.0, -1e17]
  var survey = Survey.from_sample(Layout.line(3), [0, 1], Plan { threshold: -F64.infinity() })
  survey.run(unit => values[unit])
  :complete(found) = survey.outcome() else panic("it should be complete")
  expect found.clusters == [Cluster { units: [0, 1, 2], total: 1.0 }]
}

test "a budget that's just enough gives a complete result, and one less doesn't" {
  :complete(found) = outcome_of_records([1, 9], budget: 6) else panic("it should be complete")
  expect outcome_of_records([1, 9], budget: 5)
    == :incomplete(Shortfall { unmeasured: [4], provisional: found })
}

test "a provisional estimate has the part of an open patch that was measured" {
  :incomplete(shortfall) = outcome_of_records([1, 8], budget: 4) else panic("a patch is open")
  expect shortfall.unmeasured == [3]
  found = shortfall.provisional else panic("the starting sample is measured")
  expect found.total.is_near(14.0 * 45.0 / 17.0, 1e-12)
}

test "an open patch is reported even if its provisional estimate overflows" {
  values = [1e308, 1.0, 1.0, 1.0, 0.0, 0.0]
  var survey = Survey.from_sample(Layout.line(6), [0, 5], Plan { threshold: 1.0, budget: 2 })
  survey.run(unit => values[unit])
  expect survey.outcome() == :incomplete(Shortfall { unmeasured: [1], provisional: none })

  // The whole patch is hit by 14 of the 15 possible samples, so its weight is far smaller.
  survey.raise_budget_to(none)
  survey.run(unit => values[unit])
  :complete(found) = survey.outcome() else panic("it should be complete")
  expect (found.total / 1e308).is_near(15.0 / 14.0, 1e-12)
}

test "a complete result fails if its total overflows" {
  var survey = survey_of_records([0, 9])
  survey.run(_ => -1e308)
  expect survey.outcome() fails Overflow {}
}

test "there's no estimate until the starting sample is measured" {
  var survey = survey_of_records([9, 0])
  expect survey.request() == 9 and survey.request() == 0
  survey.record(0, 0.0)
  expect survey.outcome() == :incomplete(Shortfall { unmeasured: [9], provisional: none })
}

test "a population too small for two starting units can be measured whole" {
  size = each(0, 1)
  var survey = Survey.draw(Layout.line(size), size, Plan { threshold: 1.0 }, _ => 0)
  survey.run(_ => 3.0)
  :complete(found) = survey.outcome() else panic("it should be complete")
  expect found.total == 3.0 * F64(size) and found.standard_error == 0.0
}
