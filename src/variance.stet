// The unbiased estimate of the variance of a Horvitz-Thompson total.
//
// It adds up the product of every two clusters' weighted totals, times a factor. For a cluster with
// itself, that's its chance of being missed. For two different clusters it's `pair_factor`, which
// is 0 unless they share a stratum.

import math
import ./chances { Chance, Chances, joint_dependence }
import ./strata { Stratum }

// The clusters that have the same number of units in each stratum. Those share their chances, so
// the variance takes a step for each pair of groups, and not for each pair of clusters.
pub data Group { count: Size, chance: Chance, whole: Sums, parts: List<GroupPart> }

// Each of a group's clusters has `size` units in this stratum.
pub data GroupPart { stratum: Stratum, size: Size, sums: Sums }

// Sums up the weighted totals of a group's clusters, or of their parts in one stratum.
pub data Sums { sum: F64, squared_deviations: F64 }

pub fn Sums.new(weighted: [F64]) -> Sums {
  sum = math.exact_sum(weighted)
  mean = sum / F64(weighted.size)
  Sums { sum, squared_deviations: math.sum_of(weighted, x => (x - mean) * (x - mean)) }
}

pub type Variance {
  terms: math.ExactSum = math.ExactSum.new(),

  // The sum of the terms for each cluster with itself, which is never negative.
  pub readonly own_terms: F64 = 0.0,

  // The same, less what's known to cancel exactly, and so is never worked out or rounded.
  rounded_terms: F64 = 0.0,

  // The most units that any of its clusters has.
  largest_size: Size = 0,
}

pub fn Variance.value(self) -> F64 { @terms.value() }

// The most that rounding should move the variance by. Its negative terms can cancel its positive
// ones, so the error is a share of those. The share grows with the largest cluster, whose chances
// take a step for each of its units.
pub fn Variance.rounding_limit(self) -> F64 {
  lost_to_underflow = 1e-290
  1e-13 * F64(@largest_size) * @rounded_terms + lost_to_underflow
}

pub data Variances { whole: Variance, strata: List<Variance> }

// Takes each stratum's chances.
pub fn Variances.new(groups: [Group], chances: [Chances]) -> Variances {
  var variances = Variances { whole: Variance {}, strata: List.filled(chances.size, Variance {}) }
  for group in groups {
    within = Within.new(group, chances)
    variances.whole.add_within(within, group.whole)
    for part in group.parts { variances.strata[part.stratum].add_within(within, part.sums) }
  }

  variances.add_between(groups, chances)
  variances
}

fn pair_factor(a: Chance, b: Chance, dependence: F64) -> F64 {
  a.covariance(b, dependence) / a.of_hitting_both(b, dependence)
}

// What decides the terms whose clusters are both in one group.
type Within {
  count: Size,
  size: Size,
  own_factor: F64,
  pair_factor: F64,
  is_plain_sample: Bool,  // The clusters are single units, and make up their stratum's sample.
}

fn Within.new(group: Group, chances: [Chances]) -> Within {
  var size = 0, dependence = 0.0
  for part in group.parts {
    size += part.size
    dependence =
      joint_dependence(dependence, chances[part.stratum].dependence(part.size, part.size))
  }

  Within {
    count: group.count,
    size,
    own_factor: group.chance.of_missing,
    pair_factor: pair_factor(group.chance, group.chance, dependence),
    is_plain_sample: size == 1 and group.count == chances[group.parts[0].stratum].sample_size,
  }
}

fn Within.terms(self, sums: Sums) -> F64 {
  if @count == 1 { return @own_factor * sums.sum * sums.sum }

  from_spread = (@own_factor - @pair_factor) * sums.squared_deviations

  // For a plain sample, the other part is exactly 0. Working it out would leave a rounding error,
  // which could swamp a spread that's small beside the mean.
  if @is_plain_sample { return from_spread }
  from_spread + (@own_factor + F64(@count - 1) * @pair_factor) * sums.sum * sums.sum / F64(@count)
}

fn Variance.add_within(edit self, within: Within, sums: Sums) {
  @terms.add(within.terms(sums))
  squares = sums.squared_deviations + sums.sum * sums.sum / F64(within.count)
  @own_terms += within.own_factor * squares
  @rounded_terms += within.own_factor
    * if within.is_plain_sample { sums.squared_deviations } else { squares }
  @largest_size = max(@largest_size, within.size)
}

// A group's part in some stratum, and its sum there.
type Member { group: Int, sum: F64 }

// How an earlier group is tied to the one that's being added. The dependence builds up over the
// strata that they share, and is then used up to make the factor.
type Tie { dependence: F64?, factor: F64 }

// Adds the terms whose clusters are in different groups. Each group is paired with the earlier ones
// a stratum at a time, so those that share no stratum cost nothing, and a pair that shares many has
// its factor worked out once.
fn Variances.add_between(edit self, groups: [Group], chances: [Chances]) {
  var members_by_size = List.filled(chances.size, Map<Size, List<Member>>())
  var ties = List.filled(groups.size, Tie { dependence: none, factor: 0.0 })
  for at, group in groups {
    for part in group.parts {
      for size, members in members_by_size[part.stratum] {
        dependence = chances[part.stratum].dependence(part.size, size)
        for member in members {
          edit tie = ties[member.group]
          tie.dependence = joint_dependence(tie.dependence else 0.0, dependence)
        }
      }
    }

    for part in group.parts {
      for _, members in members_by_size[part.stratum] {
        for member in members {
          edit tie = ties[member.group]
          if tie.dependence.take() is some(dependence) {
            other = groups[member.group]
            tie.factor = pair_factor(group.chance, other.chance, dependence)
            @whole.terms.add(2.0 * group.whole.sum * other.whole.sum * tie.factor)
          }

          @strata[part.stratum].terms.add(2.0 * part.sums.sum * member.sum * tie.factor)
        }
      }

      joined = Member { group: at, sum: part.sums.sum }
      members_by_size[part.stratum].get_or_insert(part.size, []).push(joined)
    }
  }
}
