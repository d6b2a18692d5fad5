import big { Integer }
import sim
import tasks

// Takes each cluster's size and total. Which units it has makes no difference.
fn estimate_of(unit_count: Size, sample_size: Size, found: [(Int, F64)]) -> Estimate {
  clusters = found.map(((size, total)) => Cluster { units: List.filled(size, 0), total })
  from_clusters(clusters, unit_count, sample_size)
}

// The weighted totals of all clusters of one size, in a survey without strata.
type SizeGroup { size: Size, count: Size, sum: F64, squared_deviations: F64 }

fn SizeGroup.new(size: Size, weighted: [F64]) -> SizeGroup {
  Sums { sum, squared_deviations } = Sums.new(weighted)
  SizeGroup { size, count: weighted.size, sum, squared_deviations }
}

fn variance_of(by_size: [SizeGroup], chances: Chances) -> Variance {
  groups = by_size.map(group => {
    sums = Sums { sum: group.sum, squared_deviations: group.squared_deviations }
    chance = Chance.from_log(chances.log_of_missing(group.size))
    part = GroupPart { stratum: 0, size: group.size, sums }
    Group { count: group.count, chance, whole: sums, parts: [part] }
  })

  Variances.new(groups, [chances]).whole
}

fn Estimate.matches(self, total: F64, standard_error: F64) -> Bool {
  @total.is_near(total, 1e-10 * total.abs())
    and @standard_error.is_near(standard_error, 1e-10 * standard_error)
}

test "it matches the textbook formulas, as worked out in exact fractions" {
  expect estimate_of(400, 10, [(6, 36.0), (11, 107.0)])
    .matches(689.2710879066891, 422.61191614948854)

  sparse = estimate_of(1_000_000_000_000_000, 4, [(1, 1.0), (2, 30.0), (2, 50.0), (1000, 9000.0)])
  expect sparse.matches(1.2500000000003386e16, 5057996968498085.0)

  dense = estimate_of(1_000_000, 3, [(1, 1.0), (300_000, 5e5), (400_000, 9e5)])
  expect dense.matches(2242326.3812357103, 316512.7179965762)
}

// With N = 9 and n = 2, the usual N * sqrt((1 - n / N) * s² / n) is this, for values that are 2
// apart.
const error_of_two_apart = 63.0.sqrt()

test "single units give the usual estimate for a simple random sample, at any scale" {
  scale = each(1.0, -1.0, 1e-300, 1e300)
  estimate = estimate_of(9, 2, [(1, scale), (1, 3.0 * scale)])
  expect estimate.matches(18.0 * scale, error_of_two_apart * scale.abs())
}

test "a small spread isn't lost beside a large mean" {
  estimate = estimate_of(9, 2, [(1, 1e9), (1, 1e9 + 2.0)])
  expect estimate.standard_error.is_near(error_of_two_apart, 1e-5)
}

test "a sample of all but one unit keeps the standard error's digits" {
  found: List<(Int, F64)> = List.filled(99_997, (1, 1.0)) + [(2, 2.0)]
  estimate = estimate_of(100_000, 99_999, found)
  expect (estimate.standard_error / 0.004472158315399832).is_near(1.0, 1e-9)
}

// The same survey as above, but with too many clusters to list. Its variance is about 2 / N.
test "a sample of all but one of 300 million units doesn't have a negative variance" {
  unit_count = 300_000_000
  ones = unit_count - 3
  groups = [
    SizeGroup { size: 1, count: ones, sum: F64(ones), squared_deviations: 0.0 },
    SizeGroup.new(2, [2.0]),
  ]

  computed = variance_of(groups, Chances.new(unit_count, unit_count - 1, 2)).value()
  expect (computed * F64(unit_count)).is_near(2.0, 1e-4)
}

test "what can't be missed has no error" {
  expect estimate_of(0, 0, []).matches(0.0, 0.0)
  expect estimate_of(1, 1, [(1, 4.0)]).matches(4.0, 0.0)
  expect estimate_of(4, 4, [(1, 1.0), (1, 2.0), (2, 20.0)]).matches(23.0, 0.0)
  expect estimate_of(50, 2, [(50, 300.0)]).matches(300.0, 0.0)
}

test "finding nothing gives 0" {
  expect estimate_of(50, 2, [(1, 0.0), (1, 0.0)]).matches(0.0, 0.0)
}

test "an answer that's too large fails" {
  expect estimate_of(50, 2, [(1, 1e308), (1, 0.0)]) fails Overflow {}
  expect estimate_of(50, 2, [(1, 1e308), (1, -1e308)]) fails Overflow {}
  expect estimate_of(50, 2, [(2, F64.infinity())]) fails Overflow {}
}

test "only a variance that's negative by rounding is floored" {
  expect floored(1e-20, 1e-13) == 1e-20 and floored(-1e-13, 1e-13) == 0.0
  expect floored(each(-2e-13, F64.nan()), 1e-13) is none
}

// No survey gets here, since a sample of 2 can't hit 3 clusters.
test "a variance that's really negative isn't reported as a standard error of 0" {
  sim.allow_panics(1)
  impossible: List<(Int, F64)> = List.filled(3, (2, 3.0))
  expect tasks.isolated(() => estimate_of(1000, 2, impossible)) fails tasks.StopReport { .. }
}

test "equal patches in a huge population have almost no error, though rounding makes it negative" {
  size = each(2, 3, 7)
  estimate = estimate_of(each(1_000_000_000, 1 << 56), 3, List.filled(3, (size, 3.0)))
  expect estimate.standard_error <= 1e-7 * estimate.total
}

// Exact counts of the ordered samples, and of those that miss either or both of two clusters.
type Misses { all: Integer, first: Integer, second: Integer, both: Integer }

fn ordered_samples(unit_count: Int, sample_size: Int) -> Integer {
  var count = Integer.from_int(1)
  for drawn in 0..sample_size { count = count.mul_int(max(unit_count - drawn, 0)) }
  count
}

fn Misses.new(unit_count: Int, sample_size: Int, a: Int, b: Int) -> Misses {
  Misses {
    all: ordered_samples(unit_count, sample_size),
    first: ordered_samples(unit_count - a, sample_size),
    second: ordered_samples(unit_count - b, sample_size),
    both: ordered_samples(unit_count - a - b, sample_size),
  }
}

// The numerator and denominator of the two clusters' factor in the variance.
fn Misses.pair_factor(self) -> (Integer, Integer) {
  hit_both = @all.sub(@first).sub(@second).add(@both)
  (@both.mul(@all).sub(@first.mul(@second)), hit_both.mul(@all))
}

// Say that two clusters have weighted totals x and y, chances p and q of being missed, and a pair
// factor f. If (n - 1)² f² <= p q, then their term 2 f x y is at least -(p x² + q y²) / (n - 1). A
// sample of n gives each cluster at most n - 1 partners, so the pairs can't outweigh the clusters'
// own terms. So if every pair passes, no totals can make the exact variance negative.
fn Misses.expect_pair_is_outweighed(self, sample_size: Int) {
  (numerator, denominator) = @pair_factor()
  pair = numerator.mul_int(sample_size - 1).mul(@all).pow(2)
  expect pair.compare(@first.mul(@second).mul(denominator.pow(2))) <= 0
}

test "the exact variance is never negative, in any population of up to 30 units" {
  unit_count = each(2..=30)
  for sample_size in 2..=unit_count {
    for a in 1..unit_count {
      for b in 1..=min(a, unit_count - a) {
        Misses.new(unit_count, sample_size, a, b).expect_pair_is_outweighed(sample_size)
      }
    }
  }
}

type SampleSize = Int where 2 <= it <= 40
type Magnitude = Int where 0 <= it <= 54

// Generated numbers are mostly small or huge, so this picks one of a chosen magnitude.
fn number_near(magnitude: Magnitude, bits: u64) -> Int {
  (1 << magnitude) + Int(bits % u64(1 << magnitude))
}

test "the exact variance is never negative, in populations of any size" (
  sample_size: SampleSize,
  magnitudes: [Magnitude; 3],
  bits: [u64; 3],
) {
  a = number_near(magnitudes[0], bits[0])
  b = number_near(magnitudes[1], bits[1])
  others = number_near(magnitudes[2], bits[2]) - 1
  unit_count = max(a + b + others, sample_size)
  Misses.new(unit_count, sample_size, a, b).expect_pair_is_outweighed(sample_size)
}

fn ratio(numerator: Integer, denominator: Integer) -> F64 {
  numerator.divide_to_float(denominator) else panic("the chances and factors are small numbers")
}

fn Misses.rounded_pair_factor(self) -> F64 {
  (numerator, denominator) = @pair_factor()
  ratio(numerator, denominator)
}

// Works out the variance for a sample whose units each hit a different cluster. The totals are
// those that make the terms cancel the most, and the textbook's sum over exact factors is the
// judge.
fn expect_rounding_is_within_limit(unit_count: Size, sizes: [Size]) {
  sample_size = sizes.size
  all = ordered_samples(unit_count, sample_size)
  missed = sizes.map(size => ratio(ordered_samples(unit_count - size, sample_size), all))
  weighted = missed.map(chance => if chance > 0.0 { 1.0 / chance.sqrt() } else { 1.0 })
  var terms = List<F64>(), weighted_by_size = Map<Size, List<F64>>()
  for at, size in sizes {
    weighted_by_size.get_or_insert(size, []).push(weighted[at])
    terms.push(missed[at] * weighted[at] * weighted[at])
    for other in 0..at {
      factor = Misses.new(unit_count, sample_size, size, sizes[other]).rounded_pair_factor()
      terms.push(2.0 * factor * weighted[at] * weighted[other])
    }
  }

  chances = Chances.new(unit_count, sample_size, sizes.max() else 0)
  groups = weighted_by_size.map((size, values) => SizeGroup.new(size, values))
  computed = variance_of(groups, chances)
  limit = computed.rounding_limit()

  // Single units with equal totals have a variance of exactly 0, which the judge's rounding hides.
  if sizes.all(size => size == 1) {
    expect 0.0 <= computed.value() < 1e-28 and limit < 1e-28
    return
  }

  // The limit has room to spare, and is still a tiny share of the terms, which are each about 1.
  expect computed.value().is_near(math.exact_sum(terms), limit / 10.0)
  expect limit < 1e-6
}

type ClusterMagnitude = Int where 0 <= it <= 10
type MoreClusters = List<(ClusterMagnitude, u64)> where 1 <= it.size <= 8

test "rounding stays within its limit where the terms cancel" (
  first: (ClusterMagnitude, u64),
  more: MoreClusters,
  others: (Magnitude, u64),
) {
  sizes: List<Size> =
    ([first] + more).map(((magnitude, bits)) => Size(number_near(magnitude, bits)))
  expect_rounding_is_within_limit(sizes.sum() + number_near(others.0, others.1) - 1, sizes)
}

test "rounding stays within its limit for a patch of a million units" {
  unit_count = each(1_000_100, 3_000_000, 1_000_000_000_000, 1 << 56)
  expect_rounding_is_within_limit(unit_count, [1_000_000, each(1, 7)])
}

// Counts the ways to place the clusters' units, and not the samples. That gives the same chances,
// and is quick for small clusters, however large the sample is.
fn Misses.by_placing(unit_count: Int, sample_size: Int, a: Int, b: Int) -> Misses {
  unsampled = unit_count - sample_size
  Misses {
    all: ordered_samples(unit_count, a + b),
    first: ordered_samples(unsampled, a).mul(ordered_samples(unit_count - a, b)),
    second: ordered_samples(unsampled, b).mul(ordered_samples(unit_count - b, a)),
    both: ordered_samples(unsampled, a + b),
  }
}

type SmallSize = Int where 1 <= it <= 4
type CountMagnitude = Int where 0 <= it <= 50

// The sample has one unit from each of many clusters of two sizes, and it may have their others.
test "rounding stays within its limit, whatever share of the population is sampled" (
  sizes: [SmallSize; 2],
  magnitudes: [CountMagnitude; 3],
  bits: [u64; 3],
  are_clusters_sampled_whole: Bool,
) {
  a = sizes[0]
  b = sizes[0] + sizes[1]
  counts = [number_near(magnitudes[0], bits[0]) + 1, number_near(magnitudes[1], bits[1]) + 1]
  in_clusters = a * counts[0] + b * counts[1]
  unit_count = in_clusters + number_near(magnitudes[2], bits[2])
  sample_size = if are_clusters_sampled_whole { in_clusters } else { counts.sum() }

  // As above, the totals are those that make the terms cancel the most.
  var groups = List<SizeGroup>(), terms = List<F64>()
  for at, size in [a, b] {
    count = counts[at]
    misses = Misses.by_placing(unit_count, sample_size, size, size)
    missed = ratio(misses.first, misses.all)
    weighted = if missed > 0.0 { 1.0 / missed.sqrt() } else { 1.0 }
    sum = F64(count) * weighted
    groups.push(SizeGroup { size, count, sum, squared_deviations: 0.0 })
    terms.push((missed + F64(count - 1) * misses.rounded_pair_factor()) * sum * weighted)
  }

  between = Misses.by_placing(unit_count, sample_size, a, b)
  between.expect_pair_is_outweighed(sample_size)
  terms.push(2.0 * between.rounded_pair_factor() * groups[0].sum * groups[1].sum)

  chances = Chances.new(unit_count, sample_size, b)
  computed = variance_of(groups, chances)
  limit = computed.rounding_limit()
  expect computed.value().is_near(math.exact_sum(terms), limit / 4.0)
  expect limit < 1e-12 * F64(counts.sum())
}

test "rounding stays within its limit for a sample of single units" {
  expect_rounding_is_within_limit(each(7, 1000, 1 << 56), List.filled(each(2..=7), Size(1)))
}
