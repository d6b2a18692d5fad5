// Runs surveys of 10,000 strata with 200,000 starting units, in each arrangement that could make
// one slow.
import patchy { Figure, Layout, Plan, Strata, StratifiedEstimate, StratifiedSurvey, Unit }
import random

const count = 10_000
const plan = Plan { threshold: 1.0 }

fn finish(edit survey: StratifiedSurvey, measure: fn(Unit) -> F64) -> StratifiedEstimate {
  survey.run(measure)
  :complete(found) = survey.outcome() else panic("there's no budget to run out")
  added_up = found.strata.sum(figure => figure.total)
  if not added_up.is_near(found.whole.total, 1e-9 * added_up) { panic("the strata don't add up") }
  found
}

fn report(name: Str, began: MonotonicTime, survey: StratifiedSurvey, found: StratifiedEstimate) {
  Console.print("{name}: {survey.request_count()} units in {Clock.monotonic() - began}")
  Console.print("  {found.whole.total} ± {found.whole.standard_error}")
}

fn blocks(layout: Layout, size: Size) -> Strata {
  Strata.from_ranges(layout, List.filled_by(count, at => [(at * size, (at + 1) * size - 1)]))
}

fn check_known_figures() {
  began = Clock.monotonic()
  line = Layout.line(count * 1000)
  sample = List.filled_by(200_000, at => at * 50)
  var survey = StratifiedSurvey.from_sample(line, blocks(line, 1000), sample, plan)
  found = finish(edit survey, unit => if (unit + 25) % 1000 < 50 { 1.0 } else { 0.0 })
  report("a patch across each boundary", began, survey, found)
  if survey.request_count() != 709_974 { panic("the requests are off") }
  if found.whole.total.to_fixed(2) != "780823.94" { panic("the total is off") }
  if found.whole.standard_error.to_fixed(2) != "4627.57" { panic("the standard error is off") }
  if found.whole.is_fallback { panic("the variance isn't negative") }
}

fn check(name: Str, layout: Layout, strata: Strata, sizes: [Size], measure: fn(Unit) -> F64) {
  var true_total = 0.0
  for unit in 0..layout.unit_count { true_total += measure(unit) }

  began = Clock.monotonic()
  var rng = random.new(1)
  var survey = StratifiedSurvey.draw(layout, strata, sizes, plan, n => rng.below(n))
  found = finish(edit survey, measure)
  report(name, began, survey, found)
  Figure { total, standard_error, .. } = found.whole
  if not total.is_near(true_total, 4.0 * standard_error + 1e-6) { panic("the total is off") }
  if standard_error > 0.05 * true_total { panic("the standard error is too large") }
}

// Stratum 0 lies between all of the others, so every two patches share it.
fn check_islands() {
  line = Layout.line((count - 1) * 200)
  by_unit = List.filled_by(line.unit_count, unit => {
    if 50 <= unit % 200 < 150 { 1 + unit / 200 } else { 0 }
  })

  sizes = List.filled_by(count, at => Size(if at == 0 { 100_000 } else { 10 }))
  check("islands in one sea", line, Strata.from_list(line, count, by_unit), sizes, unit => {
    if 35 <= unit % 200 < 55 + unit / 200 % 9 or 135 <= unit % 200 < 160 + unit / 200 % 7 {
      1.0
    } else {
      0.0
    }
  })
}

fn main() {
  check_known_figures()
  check_islands()

  sizes = List.filled(count, Size(20))
  grid = Layout.grid(count, 200)
  columns = Strata.from_list(grid, count, List.filled_by(grid.unit_count, cell => cell % count))

  // The bands lie between rows whose numbers are square, so no two are the same size.
  check("bands through every stratum", grid, columns, sizes, cell => {
    row = cell / count
    if row.isqrt().pow(2) == row { 0.0 } else { 1.0 }
  })

  check("scattered patches on a map", grid, columns, sizes, cell => {
    if cell * cell % 1_000_003 % 5 < 2 { 1.0 } else { 0.0 }
  })
}
