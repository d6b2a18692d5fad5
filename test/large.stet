// Runs surveys that are far larger than the tests', in each direction that could make one slow.
import patchy { Estimate, Layout, Plan, Survey, Unit }
import random

fn check(name: Str, layout: Layout, sample_size: Size, true_total: F64, measure: fn(Unit) -> F64) {
  began = Clock.monotonic()
  var rng = random.new(1)
  var survey = Survey.draw(layout, sample_size, Plan { threshold: 1.0 }, n => rng.below(n))
  survey.run(measure)
  :complete(found) = survey.outcome() else panic("there's no budget to run out")
  Console.print("{name}: {survey.request_count} units in {Clock.monotonic() - began}")
  Console.print("  {found.total} ± {found.standard_error}, and really {true_total}")
  if not found.total.is_near(true_total, 4.0 * found.standard_error) { panic("the total is off") }
  if found.standard_error > 0.05 * true_total { panic("the standard error is too large") }
}

fn main() {
  check("one vast patch", Layout.grid(2000, 1000), 2, 2e6, _ => 1.0)
  check("a trillion records", Layout.line(1_000_000_000_000), 1_000_000, 5e9, unit => {
    if unit % 1000 < 5 { 1.0 } else { 0.0 }
  })

  // The patches lie between square numbers, so no two are the same size.
  check("patches of every size", Layout.line(1500 * 1500), 5000, 1500.0 * 1499.0, unit => {
    if unit.isqrt().pow(2) == unit { 0.0 } else { 1.0 }
  })
}
