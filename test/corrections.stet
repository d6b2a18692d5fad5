// Corrects values in surveys of millions of units. Each correction should take about as long as
// asking for the result does, or less.
import patchy { Layout, Plan, Survey, Unit }

fn correct(name: Str, edit survey: Survey, unit: Unit, value: F64) {
  began = Clock.monotonic()
  survey.correct(unit, value)
  Console.print("{name}: corrected to {value} in {Clock.monotonic() - began}")
}

fn expect_total(survey: Survey, total: F64) {
  began = Clock.monotonic()
  :complete(found) = survey.outcome() else panic("it should be complete")
  Console.print("  {found.total} in {Clock.monotonic() - began}")
  if not found.total.is_near(total, 1e-3) { panic("the total is off") }
}

fn check_vast_patch() {
  var survey = Survey.from_sample(Layout.grid(2000, 1000), [0, 1], Plan { threshold: 1.0 })
  survey.run(_ => 1.0)
  for value in [60.0, 0.0, 1.0] {
    correct("one vast patch", edit survey, 1_001_000, value)
    expect_total(survey, 2e6 - 1.0 + value)
  }
}

// One correction cuts off a patch of two million units, and the next leads back to all of it.
fn check_vast_cut() {
  layout = Layout.line(2_000_002)
  var survey = Survey.from_sample(layout, [0, 2_000_001], Plan { threshold: 1.0 })
  survey.run(unit => if unit < 2_000_000 { 1.0 } else { 0.0 })
  for value in [0.0, 1.0] {
    correct("a vast patch behind one hit", edit survey, 0, value)
    expect_total(survey, 2e6 * value)
  }
}

// The budget limits the requests, but the result still lists every other neighbor of the hit.
fn expect_long_reach_is_open(survey: Survey) {
  :incomplete(shortfall) = survey.outcome() else panic("the patch should be open")
  if survey.request_count != 10 { panic("the budget should be spent") }
  if shortfall.unmeasured.size != 5_000_005 - 8 { panic("the list of neighbors is off") }
}

// A hit has queued 5 million neighbors, and the budget has only let 8 of them be measured.
fn check_long_reach() {
  began = Clock.monotonic()
  layout = Layout.line(100_000_000, reach: 5_000_000)
  var survey = Survey.from_sample(layout, [5, 99_000_000], Plan { threshold: 1.0, budget: 10 })
  survey.run(unit => if unit == 5 { 1.0 } else { 0.0 })
  expect_long_reach_is_open(survey)
  Console.print("a long reach: {survey.request_count} units in {Clock.monotonic() - began}")

  correct("a long reach", edit survey, 5, 0.0)
  expect_total(survey, 0.0)
  correct("a long reach", edit survey, 5, 1.0)
  expect_long_reach_is_open(survey)
}

fn check_large_sample() {
  sample = List.filled_by(1_000_000, at => at * 1_000_000)
  var survey = Survey.from_sample(Layout.line(1_000_000_000_000), sample, Plan { threshold: 1.0 })
  survey.run(unit => if unit % 100_000_000 == 0 { 1.0 } else { 0.0 })
  correct("a million starting units", edit survey, 0, 0.0)
  expect_total(survey, 9999e6)
}

fn main() {
  check_vast_patch()
  check_vast_cut()
  check_long_reach()
  check_large_sample()
}
