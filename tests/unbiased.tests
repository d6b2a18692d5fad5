// Surveys small populations from every possible starting sample. This needs none of the estimator's
// formulas: the estimates have to average to the true total, and their squared standard errors to
// the true variance.
import patchy { Layout, Plan, Strata, StratifiedSurvey, Survey, Unit }

fn samples_of(unit_count: Size, size: Size) -> List<List<Unit>> {
  if size == 0 { return [List<Unit>()] }
  var samples = List<List<Unit>>()
  for last in size - 1..unit_count {
    for earlier in samples_of(last, size - 1) { samples.push(earlier + [last]) }
  }

  samples
}

fn expect_unbiased(layout: Layout, values: [F64], threshold: F64, sample_size: Size) {
  true_total = values.sum()
  samples = samples_of(layout.unit_count, sample_size)
  share = 1.0 / F64(samples.size)
  var mean = 0.0, true_variance = 0.0, mean_reported_variance = 0.0
  for sample in samples {
    var survey = Survey.from_sample(layout, sample, Plan { threshold })
    survey.run(unit => values[unit])
    :complete(found) = survey.outcome() else panic("there's no budget to run out")
    mean += share * found.total
    true_variance += share * (found.total - true_total).powi(2)
    mean_reported_variance += share * found.standard_error.powi(2)
  }

  expect mean.is_near(true_total, 1e-9)
  expect mean_reported_variance.is_near(true_variance, 1e-10 * (1.0 + true_variance))
}

test "a line whose bordering unit has a value" {
  expect_unbiased(Layout.line(5), [1.0, 0.0, 2.0, 10.0, 1000.0], 5.0, each(2..=5))
}

test "a grid whose patches share bordering units, or touch at a corner" {
  rows: List<List<F64>> = [[9.0, 4.0, 1.0, 7.0], [0.0, 2.0, 0.0, 3.0], [5.0, 1.0, 30.0, 2.0]]
  layout = Layout.grid(4, 3, each(:sides, :sides_or_corners))
  expect_unbiased(layout, rows.flat_map(row => row), 3.0, each(2..=12))
}

// Some values are negative, and many equal the threshold.
type Value = Int where -3 <= it <= 6
type SmallUnit = Int where 0 <= it < 7

test "any seven units, with any neighbors" (
  values: [Value; 7],
  pairs: List<(SmallUnit, SmallUnit)>,
  threshold: Value,
) {
  layout = Layout.from_pairs(7, pairs.map(((a, b)) => (Int(a), Int(b))))
  for sample_size in 2..=7 {
    expect_unbiased(layout, values.map(value => F64(value)), F64(threshold), sample_size)
  }
}

test "over all sequences of random numbers, a survey starts from every sample equally often" {
  size = each(2..=6)
  var times_drawn = Map<List<Unit>, Int>(), sequence = 0
  loop {
    // The digits of `sequence`, in a mixed radix, are the random numbers. Any that are left over
    // show that the sequences have begun to repeat.
    var digits = sequence
    survey = Survey.draw(Layout.grid(3, 2), size, Plan { threshold: 1.0 }, limit => {
      digit = digits % limit
      digits /= limit
      digit
    })

    if digits > 0 { break }
    times_drawn.increment(survey.starting_sample.sorted())
    sequence += 1
  }

  samples = samples_of(6, size)
  expect samples.all(sample => (times_drawn.get(sample) else 0) * samples.size == sequence)
}

// Every sample that has the given number of units from each stratum.
fn stratified_samples_of(by_unit: [Int], sizes: [Size]) -> List<List<Unit>> {
  samples_of(by_unit.size, sizes.sum()).filter(sample => {
    sizes
      == List.filled_by(sizes.size, stratum => Size(sample.count(unit => by_unit[unit] == stratum)))
  })
}

test "over all sequences of random numbers, every stratified sample comes up equally often" {
  by_unit = [2, 0, 0, 2, 0, 2, 2]
  sizes: List<Size> = [each(2, 3), 0, each(2, 3, 4)]
  layout = Layout.line(by_unit.size)
  strata = Strata.from_list(layout, 3, by_unit)
  var times_drawn = Map<List<Unit>, Int>(), sequence = 0
  loop {
    var digits = sequence
    survey = StratifiedSurvey.draw(layout, strata, sizes, Plan { threshold: 1.0 }, limit => {
      digit = digits % limit
      digits /= limit
      digit
    })

    if digits > 0 { break }
    times_drawn.increment(survey.starting_sample().sorted())
    sequence += 1
  }

  samples = stratified_samples_of(by_unit, sizes)
  expect times_drawn.size == samples.size
  expect samples.all(sample => (times_drawn.get(sample) else 0) * samples.size == sequence)
}
