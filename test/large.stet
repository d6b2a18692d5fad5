// Runs surveys that are far larger than the tests', in each direction that could make one slow.
import patchy { Estimate, Layout, Plan, Survey, Unit }
import random

fn check(name: Str, layout: Layout, sample_size: Size, true_total: F64, measure: fn(Unit) -> F64) {
  began = Clock.monotonic()
  var rng = random.new(1)
  var survey = Survey.draw(layout, sample_size, Plan { threshold: 1.0 }, n => rng.below(n))
  survey.run(measure)
  :complete(found) = survey.outcome() else panic("there's no budget to run out")
  Console.print("{name}: {survey.request_count} units in {Clock.monotonic() - began}")
  Console.print("  {found.total} ± {found.standard_error}, and really {true_total}")
  if not found.total.is_near(true_total, 4.0 * found.standard_error) { panic("the total is off") }
  if found.standard_error > 0.05 * true_total { panic("the standard error is too large") }
}

// The budget limits the requests, but the result still lists every neighbor of the hit.
fn check_long_reach() {
  began = Clock.monotonic()
  layout = Layout.line(100_000_000, reach: 5_000_000)
  var survey = Survey.from_sample(layout, [5, 99_000_000], Plan { threshold: 1.0, budget: 10 })
  survey.run(unit => if unit == 5 { 1.0 } else { 0.0 })
  :incomplete(shortfall) = survey.outcome() else panic("the patch is open")
  Console.print("a long reach: {survey.request_count} units in {Clock.monotonic() - began}")
  if survey.request_count != 10 { panic("the budget should be spent") }
  if shortfall.unmeasured.size != 5_000_005 - 8 { panic("the list of neighbors is off") }
}

fn main() {
  check_long_reach()
  check("one vast patch", Layout.grid(2000, 1000), 2, 2e6, _ => 1.0)
  check("a trillion records", Layout.line(1_000_000_000_000), 1_000_000, 5e9, unit => {
    if unit % 1000 < 5 { 1.0 } else { 0.0 }
  })

  // The patches lie between square numbers, so no two are the same size.
  check("patches of every size", Layout.line(1500 * 1500), 5000, 1500.0 * 1499.0, unit => {
    if unit.isqrt().pow(2) == unit { 0.0 } else { 1.0 }
  })
}
