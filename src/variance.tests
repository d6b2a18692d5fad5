import big { Integer }

// The `count` clusters that have `size` units each, in a survey without strata.
fn group_of(size: Size, count: Size, sums: Sums, chances: Chances) -> Group {
  chance = Chance.from_log(chances.log_of_missing(size))
  Group { count, chance, whole: sums, parts: [GroupPart { stratum: 0, size, sums }] }
}

// For clusters that are too many to list, and all have the same weighted total.
fn equal_sums(count: Size, weighted: F64) -> Sums {
  Sums { sum: F64(count) * weighted, squared_deviations: 0.0 }
}

// Every unit holds 1, and two of them make a patch. The variance is about 2 / N.
test "a sample of all but one of 300 million units doesn't have a negative variance" {
  unit_count = 300_000_000
  ones = unit_count - 3
  chances = Chances.new(unit_count, unit_count - 1, 2)
  singles = group_of(1, ones, equal_sums(ones, 1.0), chances)
  patch = group_of(2, 1, Sums.new([2.0]), chances)
  computed = Variances.new([singles, patch], [chances]).whole
  expect (computed.value() * F64(unit_count)).is_near(2.0, 1e-4)
}

// Exact counts of the ordered samples, and of those that miss either or both of two clusters.
type Misses { all: Integer, first: Integer, second: Integer, both: Integer }

fn ordered_samples(unit_count: Int, sample_size: Int) -> Integer {
  var count = Integer.from_int(1)
  for drawn in 0..sample_size { count = count.mul_int(max(unit_count - drawn, 0)) }
  count
}

fn Misses.new(unit_count: Int, sample_size: Int, a: Int, b: Int) -> Misses {
  Misses {
    all: ordered_samples(unit_count, sample_size),
    first: ordered_samples(unit_count - a, sample_size),
    second: ordered_samples(unit_count - b, sample_size),
    both: ordered_samples(unit_count - a - b, sample_size),
  }
}

// The numerator and denominator of the two clusters' factor in the variance.
fn Misses.pair_factor(self) -> (Integer, Integer) {
  hit_both = @all.sub(@first).sub(@second).add(@both)
  (@both.mul(@all).sub(@first.mul(@second)), hit_both.mul(@all))
}

// Say that two clusters have weighted totals x and y, chances p and q of being missed, and a pair
// factor f. If (n - 1)² f² <= p q, then their term 2 f x y is at least -(p x² + q y²) / (n - 1). A
// sample of n gives each cluster at most n - 1 partners, so the pairs can't outweigh the clusters'
// own terms. So if every pair passes, no totals can make the exact variance negative.
fn Misses.expect_pair_is_outweighed(self, sample_size: Int) {
  (numerator, denominator) = @pair_factor()
  pair = numerator.mul_int(sample_size - 1).mul(@all).pow(2)
  expect pair.compare(@first.mul(@second).mul(denominator.pow(2))) <= 0
}

test "the exact variance is never negative, in any population of up to 30 units" {
  unit_count = each(2..=30)
  for sample_size in 2..=unit_count {
    for a in 1..unit_count {
      for b in 1..=min(a, unit_count - a) {
        Misses.new(unit_count, sample_size, a, b).expect_pair_is_outweighed(sample_size)
      }
    }
  }
}

type SampleSize = Int where 2 <= it <= 40
type Magnitude = Int where 0 <= it <= 54

// Generated numbers are mostly small or huge, so this picks one of a chosen magnitude.
fn number_near(magnitude: Magnitude, bits: u64) -> Int {
  (1 << magnitude) + Int(bits % u64(1 << magnitude))
}

test "the exact variance is never negative, in populations of any size" (
  sample_size: SampleSize,
  magnitudes: [Magnitude; 3],
  bits: [u64; 3],
) {
  a = number_near(magnitudes[0], bits[0])
  b = number_near(magnitudes[1], bits[1])
  others = number_near(magnitudes[2], bits[2]) - 1
  unit_count = max(a + b + others, sample_size)
  Misses.new(unit_count, sample_size, a, b).expect_pair_is_outweighed(sample_size)
}

fn ratio(numerator: Integer, denominator: Integer) -> F64 {
  numerator.divide_to_float(denominator) else panic("the chances and factors are small numbers")
}

fn Misses.rounded_pair_factor(self) -> F64 {
  (numerator, denominator) = @pair_factor()
  ratio(numerator, denominator)
}

// Works out the variance for a sample whose units each hit a different cluster. The totals are
// those that make the terms cancel the most, and the textbook's sum over exact factors is the
// judge.
fn expect_rounding_is_within_limit(unit_count: Size, sizes: [Size]) {
  sample_size = sizes.size
  all = ordered_samples(unit_count, sample_size)
  missed = sizes.map(size => ratio(ordered_samples(unit_count - size, sample_size), all))
  weighted = missed.map(chance => if chance > 0.0 { 1.0 / chance.sqrt() } else { 1.0 })
  var terms = List<F64>(), weighted_by_size = Map<Size, List<F64>>()
  for at, size in sizes {
    weighted_by_size.get_or_insert(size, []).push(weighted[at])
    terms.push(missed[at] * weighted[at] * weighted[at])
    for other in 0..at {
      factor = Misses.new(unit_count, sample_size, size, sizes[other]).rounded_pair_factor()
      terms.push(2.0 * factor * weighted[at] * weighted[other])
    }
  }

  chances = Chances.new(unit_count, sample_size, sizes.max() else 0)
  groups =
    weighted_by_size.map((size, values) => group_of(size, values.size, Sums.new(values), chances))
  computed = Variances.new(groups, [chances]).whole
  limit = computed.rounding_limit()

  // Single units with equal totals have a variance of exactly 0, which the judge's rounding hides.
  if sizes.all(size => size == 1) {
    expect 0.0 <= computed.value() < 1e-28 and limit < 1e-28
    return
  }

  // The limit has room to spare, and is still a tiny share of the terms, which are each about 1.
  expect computed.value().is_near(math.exact_sum(terms), limit / 10.0)
  expect limit < 1e-6
}

type ClusterMagnitude = Int where 0 <= it <= 10
type MoreClusters = List<(ClusterMagnitude, u64)> where 1 <= it.size <= 8

test "rounding stays within its limit where the terms cancel" (
  first: (ClusterMagnitude, u64),
  more: MoreClusters,
  others: (Magnitude, u64),
) {
  sizes: List<Size> =
    ([first] + more).map(((magnitude, bits)) => Size(number_near(magnitude, bits)))
  expect_rounding_is_within_limit(sizes.sum() + number_near(others.0, others.1) - 1, sizes)
}

test "rounding stays within its limit for a patch of a million units" {
  unit_count = each(1_000_100, 3_000_000, 1_000_000_000_000, 1 << 56)
  expect_rounding_is_within_limit(unit_count, [1_000_000, each(1, 7)])
}

// Counts the ways to place the clusters' units, and not the samples. That gives the same chances,
// and is quick for small clusters, however large the sample is.
fn Misses.by_placing(unit_count: Int, sample_size: Int, a: Int, b: Int) -> Misses {
  unsampled = unit_count - sample_size
  Misses {
    all: ordered_samples(unit_count, a + b),
    first: ordered_samples(unsampled, a).mul(ordered_samples(unit_count - a, b)),
    second: ordered_samples(unsampled, b).mul(ordered_samples(unit_count - b, a)),
    both: ordered_samples(unsampled, a + b),
  }
}

type SmallSize = Int where 1 <= it <= 4
type CountMagnitude = Int where 0 <= it <= 50

// The sample has one unit from each of many clusters of two sizes, and it may have their others.
test "rounding stays within its limit, whatever share of the population is sampled" (
  sizes: [SmallSize; 2],
  magnitudes: [CountMagnitude; 3],
  bits: [u64; 3],
  are_clusters_sampled_whole: Bool,
) {
  a = sizes[0]
  b = sizes[0] + sizes[1]
  counts = [number_near(magnitudes[0], bits[0]) + 1, number_near(magnitudes[1], bits[1]) + 1]
  in_clusters = a * counts[0] + b * counts[1]
  unit_count = in_clusters + number_near(magnitudes[2], bits[2])
  sample_size = if are_clusters_sampled_whole { in_clusters } else { counts.sum() }

  // As above, the totals are those that make the terms cancel the most.
  chances = Chances.new(unit_count, sample_size, b)
  var groups = List<Group>(), terms = List<F64>()
  for at, size in [a, b] {
    count = counts[at]
    misses = Misses.by_placing(unit_count, sample_size, size, size)
    missed = ratio(misses.first, misses.all)
    weighted = if missed > 0.0 { 1.0 / missed.sqrt() } else { 1.0 }
    sums = equal_sums(count, weighted)
    groups.push(group_of(size, count, sums, chances))
    terms.push((missed + F64(count - 1) * misses.rounded_pair_factor()) * sums.sum * weighted)
  }

  between = Misses.by_placing(unit_count, sample_size, a, b)
  between.expect_pair_is_outweighed(sample_size)
  terms.push(2.0 * between.rounded_pair_factor() * groups[0].whole.sum * groups[1].whole.sum)

  computed = Variances.new(groups, [chances]).whole
  limit = computed.rounding_limit()
  expect computed.value().is_near(math.exact_sum(terms), limit / 4.0)
  expect limit < 1e-12 * F64(counts.sum())
}

test "rounding stays within its limit for a sample of single units" {
  expect_rounding_is_within_limit(each(7, 1000, 1 << 56), List.filled(each(2..=7), Size(1)))
}
