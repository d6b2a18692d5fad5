// The Horvitz-Thompson estimate of a total, and its standard error. The formulas are from
// S. K. Thompson, "Adaptive Cluster Sampling", JASA 85 (1990), and "Stratified Adaptive Cluster
// Sampling", Biometrika 78 (1991).

import math
import ./chances { Chance, Chances }
import ./layout { Unit }
import ./strata { Stratum }
import ./variance { Group, GroupPart, Sums, Variance, Variances }

// Units that count together: a patch of hits, or a starting unit that's below the threshold.
pub data Cluster { units: List<Unit>, total: F64 }

pub data Estimate { total: F64, standard_error: F64, clusters: List<Cluster> }

pub data Figure {
  total: F64,
  standard_error: F64,

  // The estimated variance was negative, so the standard error leaves out the terms for pairs of
  // different clusters. The total is unaffected.
  is_fallback: Bool,
}

// The figure for a stratum counts only the values of its own units.
pub data StratifiedEstimate { whole: Figure, strata: List<Figure>, clusters: List<Cluster> }

// How many of a cluster's units are in one stratum, and the sum of their values.
pub data Part { stratum: Stratum, size: Size, total: F64 }

pub data Overflow {}

pub Overflow is Shown {
  fn text(self) -> Text { "a total or its standard error is too large for an F64" }
}

// The totals of the clusters that have the same number of units in each stratum.
type Alike { totals: List<F64>, parts: List<AlikePart> }
type AlikePart { stratum: Stratum, size: Size, totals: List<F64> = [] }

// Estimates from a simple random sample, which is the same as having one stratum.
pub fn from_clusters(take clusters: List<Cluster>, unit_count: Size, sample_size: Size) -> Estimate
    fails Overflow {
  var totals_by_size = Map<Size, List<F64>>()
  for cluster in clusters {
    totals_by_size.get_or_insert(cluster.units.size, []).push(cluster.total)
  }

  // Only the whole's figure is wanted, so the parts are spared their totals.
  var found = List<Alike>()
  for size, edit totals in totals_by_size {
    found.push(Alike { totals: replace(edit totals, []), parts: [AlikePart { stratum: 0, size }] })
  }

  whole = Weighted.new(found, [unit_count], [sample_size]).whole_figure()
  if whole.is_fallback {
    panic("one stratum's variance is never negative by more than rounding")
  }

  Estimate { total: whole.total, standard_error: whole.standard_error, clusters }
}

// Takes each cluster's parts, in the order of their strata, and each stratum's numbers of units and
// of starting units.
pub fn from_parts(
  take clusters: List<Cluster>,
  parts: [List<Part>],
  unit_counts: [Size],
  sample_sizes: [Size],
) -> StratifiedEstimate fails Overflow {
  var found = Map<List<(Stratum, Size)>, Alike>()
  for at, cluster in clusters {
    shape = parts[at].map(part => (part.stratum, part.size))
    edit alike = found.get_or_insert_by(shape, () => {
      Alike { totals: [], parts: shape.map(((stratum, size)) => AlikePart { stratum, size }) }
    })

    alike.totals.push(cluster.total)
    for place, part in parts[at] { alike.parts[place].totals.push(part.total) }
  }

  weighted = Weighted.new(found.values(), unit_counts, sample_sizes)
  StratifiedEstimate {
    whole: weighted.whole_figure(),
    strata: weighted.stratum_figures(),
    clusters,
  }
}

type Weighted { whole: Tally, strata: List<Tally>, variances: Variances }

// Weights each cluster by the inverse of the chance that the starting sample would hit it.
fn Weighted.new(found: [Alike], unit_counts: [Size], sample_sizes: [Size]) -> Weighted
    fails Overflow {
  var whole = Tally {}, strata = List.filled(unit_counts.size, Tally {})
  var largest_sizes = List.filled(unit_counts.size, Size(0))
  for alike in found {
    whole.make_room_for(alike.totals)
    for part in alike.parts {
      strata[part.stratum].make_room_for(part.totals)
      largest_sizes[part.stratum] = max(largest_sizes[part.stratum], part.size)
    }
  }

  chances = List.filled_by(unit_counts.size, stratum => {
    Chances.new(unit_counts[stratum], sample_sizes[stratum], largest_sizes[stratum])
  })

  groups = found.map(alike => {
    logs = alike.parts.sum(part => chances[part.stratum].log_of_missing(part.size))
    chance = Chance.from_log(logs)
    parts = alike.parts.map(part => {
      sums = strata[part.stratum].add(part.totals, chance)
      GroupPart { stratum: part.stratum, size: part.size, sums }
    })

    Group { count: alike.totals.size, chance, whole: whole.add(alike.totals, chance), parts }
  })

  Weighted { whole, strata, variances: Variances.new(groups, chances) }
}

fn Weighted.whole_figure(self) -> Figure fails Overflow { @whole.figure(@variances.whole) }

fn Weighted.stratum_figures(self) -> List<Figure> fails Overflow {
  List.filled_by(@strata.size, stratum => @strata[stratum].figure(@variances.strata[stratum]))
}

// The weighted total of the whole, or of one stratum. It's scaled by a power of two, which keeps
// the variance's squares from overflowing or vanishing.
type Tally { largest: F64 = 0.0, scaled_total: math.ExactSum = math.ExactSum.new() }

// This sets the scale, so it has to see all of the totals before any is added.
fn Tally.make_room_for(edit self, totals: [F64]) fails Overflow {
  for total in totals {
    if not total.is_finite() { fail Overflow {} }
    @largest = max(@largest, total.abs())
  }
}

fn Tally.exponent(self) -> Int { @largest.frexp().1 }

fn Tally.add(edit self, totals: [F64], chance: Chance) -> Sums {
  exponent = @exponent()
  sums = Sums.new(totals.map(total => total.ldexp(-exponent) / chance.of_hitting))
  @scaled_total.add(sums.sum)
  sums
}

fn Tally.figure(self, variance: Variance) -> Figure fails Overflow {
  unbiased = floored(variance.value(), variance.rounding_limit())
  total = @scaled_total.value().ldexp(@exponent())
  standard_error = (unbiased else variance.own_terms).sqrt().ldexp(@exponent())
  if not total.is_finite() or not standard_error.is_finite() { fail Overflow {} }
  Figure { total, standard_error, is_fallback: unbiased is none }
}

// Rounding can leave a variance that's near 0 slightly negative. Anything lower mustn't be reported
// as a standard error of 0, so it gives none.
fn floored(computed: F64, rounding: F64) -> F64? {
  if computed >= 0.0 { computed } else if computed >= -rounding { 0.0 } else { none }
}
