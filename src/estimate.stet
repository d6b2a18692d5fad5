// The Horvitz-Thompson estimate of a total, and its standard error. The formulas are from
// S. K. Thompson, "Adaptive Cluster Sampling", JASA 85 (1990).

import math
import ./chances { Chances }
import ./layout { Unit }

// Units that count together: a patch of hits, or a starting unit that's below the threshold.
pub data Cluster { units: List<Unit>, total: F64 }

pub data Estimate { total: F64, standard_error: F64, clusters: List<Cluster> }

pub data Overflow {}

pub Overflow is Shown {
  fn text(self) -> Text { "a total or its standard error is too large for an F64" }
}

// Weights each cluster by the inverse of the chance that the starting sample would hit it.
pub fn from_clusters(take clusters: List<Cluster>, unit_count: Size, sample_size: Size) -> Estimate
    fails Overflow {
  if clusters.any(cluster => not cluster.total.is_finite()) { fail Overflow {} }

  // Only an empty population has no clusters.
  largest_size = clusters.map(cluster => cluster.units.size).max()
    else return Estimate { total: 0.0, standard_error: 0.0, clusters }

  chances = Chances.new(unit_count, sample_size, largest_size)
  exponent = largest_exponent(clusters)
  var weighted_by_size = Map<Size, List<F64>>()
  for cluster in clusters {
    // Scaling by a power of two keeps the variance's squares from overflowing or vanishing.
    weighted = cluster.total.ldexp(-exponent) / chances.of_hitting(cluster.units.size)
    weighted_by_size.get_or_insert(cluster.units.size, []).push(weighted)
  }

  groups = weighted_by_size.map((size, weighted) => SizeGroup.new(size, weighted))
  total = math.exact_sum(groups.map(group => group.sum)).ldexp(exponent)
  squared_error = floored(variance(groups, chances, sample_size), rounding_limit(groups, chances))
    else panic("a variance is never negative by more than rounding")
  standard_error = squared_error.sqrt().ldexp(exponent)
  if not total.is_finite() or not standard_error.is_finite() { fail Overflow {} }
  Estimate { total, standard_error, clusters }
}

fn largest_exponent(clusters: [Cluster]) -> Int {
  var largest = 0.0
  for cluster in clusters { largest = max(largest, cluster.total.abs()) }
  largest.frexp().1
}

// Sums up the weighted totals of all clusters of one size. Those share their chances, so the
// variance takes a step for each pair of sizes, and not for each pair of clusters.
type SizeGroup { size: Size, count: Size, sum: F64, squared_deviations: F64 }

fn SizeGroup.new(size: Size, weighted: [F64]) -> SizeGroup {
  sum = math.exact_sum(weighted)
  mean = sum / F64(weighted.size)
  squared_deviations = math.sum_of(weighted, x => (x - mean) * (x - mean))
  SizeGroup { size, count: weighted.size, sum, squared_deviations }
}

// The variance adds up the product of every two weighted totals, times a factor. For a cluster with
// itself, that's its chance of being missed. For two different clusters, it's this.
fn pair_factor(chances: Chances, a: Size, b: Size) -> F64 {
  chances.covariance(a, b) / chances.of_hitting_both(a, b)
}

fn variance(groups: [SizeGroup], chances: Chances, sample_size: Size) -> F64 {
  var sum = math.ExactSum.new()
  for at, group in groups {
    sum.add(group.own_variance(chances, sample_size))
    for other in groups[..at] {
      sum.add(2.0 * group.sum * other.sum * pair_factor(chances, group.size, other.size))
    }
  }

  sum.value()
}

// The most that rounding should move the variance by. Its negative terms can cancel its positive
// ones, so the error is a share of those. The share grows with the largest cluster, whose chances
// take a step for each of its units.
fn rounding_limit(groups: [SizeGroup], chances: Chances) -> F64 {
  var positive_terms = 0.0, largest_size = 0
  for group in groups {
    squares = group.squared_deviations + group.sum * group.sum / F64(group.count)
    positive_terms += chances.of_missing(group.size) * squares
    largest_size = max(largest_size, group.size)
  }

  lost_to_underflow = 1e-290
  1e-13 * F64(largest_size) * positive_terms + lost_to_underflow
}

// Rounding can leave a variance that's near 0 slightly negative. Anything lower would be a bug,
// which mustn't be reported as a standard error of 0, so it gives none.
fn floored(computed: F64, rounding: F64) -> F64? {
  if computed >= 0.0 { computed } else if computed >= -rounding { 0.0 } else { none }
}

// The terms of the variance whose clusters are both in this group.
fn SizeGroup.own_variance(self, chances: Chances, sample_size: Size) -> F64 {
  own_factor = chances.of_missing(@size)
  if @count == 1 { return own_factor * @sum * @sum }

  factor = pair_factor(chances, @size, @size)
  from_spread = (own_factor - factor) * @squared_deviations

  // If every cluster is a single unit, the other part is exactly 0. Working it out would leave a
  // rounding error, which could swamp a spread that's small beside the mean.
  if @size == 1 and @count == sample_size { return from_spread }
  from_spread + (own_factor + F64(@count - 1) * factor) * @sum * @sum / F64(@count)
}
