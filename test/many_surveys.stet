// Surveys one layout 5000 times, as you would to choose a sample size. Each survey needs about 510
// of its million units, and shouldn't pay for the rest, however the layout or its strata were made.
import patchy { Layout, Plan, Strata, StratifiedSurvey, Survey, Unit }
import random
import unix { Process }

const side = 1000
const plan = Plan { threshold: 1.0 }

// The surveys take about a second. This leaves room for a slow or busy machine.
const time_limit = 15s

fn value_in(cell: Unit) -> F64 {
  if cell % 100 < 3 and cell / side % 100 < 3 { 2.0 } else { 0.0 }
}

fn grid_from_pairs() -> Layout {
  var pairs = List<(Unit, Unit)>()
  for cell in 0..side * side {
    if cell % side > 0 { pairs.push((cell - 1, cell)) }
    if cell >= side { pairs.push((cell - side, cell)) }
  }

  Layout.from_pairs(side * side, pairs)
}

fn peak_memory() -> Int {
  :ok(_, _, bytes) = Process.resource_usage() else panic("the peak memory should be known")
  bytes
}

fn keep_many<T: Owned, E>(name: Str, start: fn(edit random.Rng) -> T fails E) {
  var rng = random.new(1)
  var kept: List<T> = [start(edit rng)]
  for_one = peak_memory()
  while kept.size < 30 { kept.push(start(edit rng)) }
  for_all = peak_memory()
  Console.print("{name}: {for_one >> 20} MB keeping one, {for_all >> 20} MB keeping {kept.size}")
  if for_all > for_one + for_one / 10 { panic("the surveys take too much memory") }
}

// Returns each survey's total and standard error.
fn repeat<E>(name: Str, survey: fn(edit random.Rng) -> (F64, F64) fails E) -> List<(F64, F64)> {
  began = Clock.monotonic()
  var rng = random.new(1), figures = List<(F64, F64)>()
  for _ in 0..5000 {
    if Clock.monotonic() - began > time_limit { panic("the surveys are too slow") }
    figures.push(survey(edit rng))
  }

  Console.print("{name}: {figures.size} surveys in {Clock.monotonic() - began}")
  figures
}

fn survey_layout(name: Str, layout: Layout) -> List<(F64, F64)> {
  keep_many(name, (edit rng) => Survey.draw(layout, 500, plan, n => rng.below(n)))
  repeat(name, (edit rng) => {
    var survey = Survey.draw(layout, 500, plan, n => rng.below(n))
    survey.run(value_in)
    :complete(found) = survey.outcome() else panic("there's no budget to run out")
    (found.total, found.standard_error)
  })
}

fn survey_strata(name: Str, layout: Layout, strata: Strata) -> List<(F64, F64)> {
  keep_many(name, (edit rng) => {
    StratifiedSurvey.draw(layout, strata, [250, 250], plan, n => rng.below(n))
  })

  repeat(name, (edit rng) => {
    var survey = StratifiedSurvey.draw(layout, strata, [250, 250], plan, n => rng.below(n))
    survey.run(value_in)
    :complete(found) = survey.outcome() else panic("there's no budget to run out")
    (found.whole.total, found.whole.standard_error)
  })
}

fn expect_same(figures: [(F64, F64)], expected: [(F64, F64)]) {
  if figures != expected { panic("the figures differ") }
}

fn main() {
  grid = Layout.grid(side, side)
  listed = Strata.from_list(grid, 2, List.filled_by(grid.unit_count, cell => cell % 2))
  stratified = survey_strata("strata from a list", grid, listed)
  plain = survey_layout("the built-in grid", grid)

  paired = grid_from_pairs()
  expect_same(survey_layout("from pairs", paired), plain)

  ranges = List.filled_by(2, stratum => {
    List.filled_by(grid.unit_count / 2, at => (2 * at + stratum, 2 * at + stratum))
  })

  ranged = Strata.from_ranges(paired, ranges)
  expect_same(survey_strata("strata from ranges, of pairs", paired, ranged), stratified)

  lists = List.filled_by(grid.unit_count, cell => grid.neighbors(cell))
  expect_same(survey_layout("from lists", Layout.from_lists(lists)), plain)
}
