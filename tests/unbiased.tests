// Surveys small populations from every possible starting sample. This needs none of the estimator's
// formulas: the estimates have to average to the true total, and their squared standard errors to
// the true variance.
import patchy { Cluster, Figure, Layout, Plan, Strata, StratifiedSurvey, Survey, Unit }
import ./helpers { count_every_draw }

fn samples_of(unit_count: Size, size: Size) -> List<List<Unit>> {
  if size == 0 { return [List<Unit>()] }
  var samples = List<List<Unit>>()
  for last in size - 1..unit_count {
    for earlier in samples_of(last, size - 1) { samples.push(earlier + [last]) }
  }

  samples
}

fn expect_unbiased(layout: Layout, values: [F64], threshold: F64, sample_size: Size) {
  true_total = values.sum()
  samples = samples_of(layout.unit_count, sample_size)
  share = 1.0 / F64(samples.size)
  var mean = 0.0, true_variance = 0.0, mean_reported_variance = 0.0
  for sample in samples {
    var survey = Survey.from_sample(layout, sample, Plan { threshold })
    survey.run(unit => values[unit])
    :complete(found) = survey.outcome() else panic("there's no budget to run out")
    mean += share * found.total
    true_variance += share * (found.total - true_total).powi(2)
    mean_reported_variance += share * found.standard_error.powi(2)
  }

  expect mean.is_near(true_total, 1e-9)
  expect mean_reported_variance.is_near(true_variance, 1e-10 * (1.0 + true_variance))
}

test "a line whose bordering unit has a value" {
  expect_unbiased(Layout.line(5), [1.0, 0.0, 2.0, 10.0, 1000.0], 5.0, each(2..=5))
}

test "a grid whose patches share bordering units, or touch at a corner" {
  rows: List<List<F64>> = [[9.0, 4.0, 1.0, 7.0], [0.0, 2.0, 0.0, 3.0], [5.0, 1.0, 30.0, 2.0]]
  layout = Layout.grid(4, 3, each(:sides, :sides_or_corners))
  expect_unbiased(layout, rows.flat_map(row => row), 3.0, each(2..=12))
}

// Some values are negative, and many equal the threshold.
type Value = Int where -3 <= it <= 6
type SmallUnit = Int where 0 <= it < 7

test "any seven units, with any neighbors" (
  values: [Value; 7],
  pairs: List<(SmallUnit, SmallUnit)>,
  threshold: Value,
) {
  layout = Layout.from_pairs(7, pairs.map(((a, b)) => (Int(a), Int(b))))
  for sample_size in 2..=7 {
    expect_unbiased(layout, values.map(value => F64(value)), F64(threshold), sample_size)
  }
}

fn expect_equally_often(times_drawn: Map<List<Unit>, Int>, samples: [List<Unit>]) {
  draw_count = times_drawn.values().sum()
  expect times_drawn.size == samples.size
  expect samples.all(sample => (times_drawn.get(sample) else 0) * samples.size == draw_count)
}

test "over all sequences of random numbers, a survey starts from every sample equally often" {
  size = each(2..=6)
  plan = Plan { threshold: 1.0 }
  times_drawn = count_every_draw((edit dice) => {
    Survey.draw(Layout.grid(3, 2), size, plan, n => dice.below(n)).starting_sample
  })

  expect_equally_often(times_drawn, samples_of(6, size))
}

// Every sample that has the given number of units from each stratum.
fn stratified_samples_of(by_unit: [Int], sizes: [Size]) -> List<List<Unit>> {
  samples_of(by_unit.size, sizes.sum()).filter(sample => {
    sizes
      == List.filled_by(sizes.size, stratum => Size(sample.count(unit => by_unit[unit] == stratum)))
  })
}

test "over all sequences of random numbers, every stratified sample comes up equally often" {
  by_unit = [2, 0, 0, 2, 0, 2, 2]
  sizes: List<Size> = [each(2, 3), 0, each(2, 3, 4)]
  layout = Layout.line(by_unit.size)
  strata = Strata.from_list(layout, 3, by_unit)
  plan = Plan { threshold: 1.0 }
  times_drawn = count_every_draw((edit dice) => {
    survey = StratifiedSurvey.draw(layout, strata, sizes, plan, n => dice.below(n))
    copy survey.starting_sample()
  })

  expect_equally_often(times_drawn, stratified_samples_of(by_unit, sizes))
}

// The textbook's sums, with each chance found by counting samples. A fallback hides the estimate of
// the variance that it replaces, so this supplies that.
type Textbook { variance: F64, own_terms: F64 }

fn Textbook.new(clusters: [Cluster], values: [F64], samples: [List<Unit>]) -> Textbook {
  var variance = 0.0, own_terms = 0.0
  weighted = clusters.map(cluster => {
    cluster.units.sum(unit => values[unit]) / chance_of_hitting(cluster, cluster, samples)
  })

  for i, a in clusters {
    for j, b in clusters {
      if_independent = chance_of_hitting(a, a, samples) * chance_of_hitting(b, b, samples)
      term = (1.0 - if_independent / chance_of_hitting(a, b, samples)) * weighted[i] * weighted[j]
      variance += term
      if i == j { own_terms += term }
    }
  }

  Textbook { variance, own_terms }
}

fn chance_of_hitting(a: Cluster, b: Cluster, samples: [List<Unit>]) -> F64 {
  hitting = samples.count(sample => {
    sample.any(unit => a.units.has(unit)) and sample.any(unit => b.units.has(unit))
  })

  F64(hitting) / F64(samples.size)
}

// The averages over all samples, for the whole or for one stratum.
type Averages { total: F64 = 0.0, variance: F64 = 0.0, fallback_count: Int = 0 }

// Takes each sample's clusters and figure, and the values that the figure should count.
fn expect_unbiased_figures(
  results: [(List<Cluster>, Figure)],
  values: [F64],
  samples: [List<Unit>],
) -> Averages {
  share = 1.0 / F64(samples.size)
  var averages = Averages {}, true_variance = 0.0
  for (clusters, figure) in results {
    textbook = Textbook.new(clusters, values, samples)
    expect figure.is_fallback == (textbook.variance < -1e-9)
    expected = if figure.is_fallback { textbook.own_terms } else { textbook.variance }
    expect figure.standard_error.powi(2).is_near(expected, 1e-9)

    averages.total += share * figure.total
    averages.variance += share * textbook.variance
    if figure.is_fallback { averages.fallback_count += 1 }
    true_variance += share * (figure.total - values.sum()).powi(2)
  }

  expect averages.total.is_near(values.sum(), 1e-9)
  expect averages.variance.is_near(true_variance, 1e-9)
  averages
}

// Returns the averages for the whole, and then for each stratum.
fn expect_unbiased_by_stratum(
  layout: Layout,
  values: [F64],
  threshold: F64,
  by_unit: [Int],
  sizes: [Size],
) -> List<Averages> {
  strata = Strata.from_list(layout, sizes.size, by_unit)
  samples = stratified_samples_of(by_unit, sizes)
  estimates = samples.map(sample => {
    var survey = StratifiedSurvey.from_sample(layout, strata, sample, Plan { threshold })
    survey.run(unit => values[unit])
    :complete(found) = survey.outcome() else panic("there's no budget to run out")
    expect found.strata.sum(figure => figure.total).is_near(found.whole.total, 1e-9)
    found
  })

  wholes = estimates.map(found => (copy found.clusters, found.whole))
  var averages: List<Averages> = [expect_unbiased_figures(wholes, values, samples)]
  for stratum in 0..sizes.size {
    results = estimates.map(found => (copy found.clusters, found.strata[stratum]))
    own = List.filled_by(values.size, unit => if by_unit[unit] == stratum {
      values[unit]
    } else {
      0.0
    })

    averages.push(expect_unbiased_figures(results, own, samples))
  }

  averages
}

test "a habitat map, from all 300 of its samples" {
  values = [0.0, 5.0, 3.0, 0.0, 0.0, 0.0, 2.0, 0.0, 1.0, 0.0, 0.0, 7.0]
  by_unit = List.filled_by(12, cell => cell % 4 / 2)
  expect stratified_samples_of(by_unit, [2, 3]).size == 300
  averages = expect_unbiased_by_stratum(Layout.grid(4, 3), values, 2.0, by_unit, [2, 3])
  for at, (total, variance) in [(18.0, 55.0), (6.0, 72.0 / 13.0), (12.0, 617.0 / 13.0)] {
    expect averages[at].total.is_near(total, 1e-9) and averages[at].variance.is_near(variance, 1e-9)
    expect averages[at].fallback_count == 0
  }
}

test "a line where some samples give a fallback" {
  values = [3.0, 0.0, 3.0, 0.0, 1.0, 4.0, 0.0, 0.0]
  by_unit = [0, 0, 0, 0, 0, 1, 1, 1]
  expect expect_unbiased_by_stratum(Layout.line(8), values, 1.0, by_unit, [2, 2])[0].fallback_count
    > 0
}

test "patches that share several strata, and have the same number of units in each" {
  // The strata are the columns, and the patches lie along every other row.
  rows: List<List<F64>> = [[4.0, 2.0], [0.0, 1.0], [3.0, 9.0], [1.0, 0.0], [5.0, 2.0], [0.0, 7.0]]
  by_unit = List.filled_by(12, cell => cell % 2)
  sizes: List<Size> = [2, each(2, 3)]
  _ = expect_unbiased_by_stratum(Layout.grid(2, 6), rows.flat_map(row => row), 2.0, by_unit, sizes)
}

type StratifiedUnit = Int where 0 <= it < 9
type SmallStratum = Int where 0 <= it < 3
type FewPairs = List<(StratifiedUnit, StratifiedUnit)> where it.size <= 12

test "any nine units, with any neighbors, strata and sample sizes" (
  values: [Value; 9],
  pairs: FewPairs,
  threshold: Value,
  strata: [SmallStratum; 9],
  extra_sizes: [SmallStratum; 3],
) {
  layout = Layout.from_pairs(9, pairs.map(((a, b)) => (Int(a), Int(b))))
  by_unit = strata.map(stratum => Int(stratum))
  sizes = List.filled_by(3, stratum => {
    Size(min(2 + extra_sizes[stratum], by_unit.count(own => own == stratum)))
  })

  _ = expect_unbiased_by_stratum(
    layout,
    values.map(value => F64(value)),
    F64(threshold),
    by_unit,
    sizes,
  )
}
