// The chances that a simple random sample hits or misses clusters of given sizes.
//
// A sample of n from N units misses m given units with chance C(N - m, n) / C(N, n), which is the
// product of 1 - n / (N - i) for each i below m. In a large population that's very nearly 1, and
// subtracting such chances would lose their digits. So each is kept as a logarithm in two parts:
// m * ln(1 - n / N), as if the units were missed independently, and a small correction.
//
// Each stratum has its own sample, and so its own Chances. The samples are independent, so the
// logarithms of a cluster's parts add up.

pub type Chances {
  pub readonly sample_size: Size,
  unsampled: Size,
  log_of_missing_one: F64,
  corrections: List<F64>,  // These are indexed by m.
}

// The other methods take cluster sizes from 1 to `largest_size`, so an empty stratum has no use for
// them.
pub fn Chances.new(unit_count: Size, sample_size: Size, largest_size: Size) -> Chances {
  require min(1, unit_count) <= sample_size <= unit_count

  unsampled = unit_count - sample_size
  sampled_odds = F64(sample_size) / F64(unsampled)
  var corrections: List<F64> = [0.0]
  for i in 0..min(2 * largest_size, unsampled) {
    corrections.push(corrections[i] + (-sampled_odds * F64(i) / F64(unit_count - i)).log1p())
  }

  // This starts from the smaller share, since rounding one that's near 1 loses the other's digits.
  log_of_missing_one = if sample_size <= unsampled {
    (-F64(sample_size) / F64(unit_count)).log1p()
  } else {
    (F64(unsampled) / F64(unit_count)).ln()
  }

  Chances { sample_size, unsampled, log_of_missing_one, corrections }
}

pub fn Chances.log_of_missing(self, size: Size) -> F64 {
  if size > @unsampled { return -F64.infinity() }
  F64(size) * @log_of_missing_one + @corrections[size]
}

// For two separate clusters, the chance of missing both is the product of their own chances, times
// 1 plus this. It's from -1 to 0.
pub fn Chances.dependence(self, a: Size, b: Size) -> F64 {
  if a + b > @unsampled { return -1.0 }
  (@corrections[a + b] - @corrections[a] - @corrections[b]).expm1()
}

// Combines two clusters' dependences from different strata. It's (1 + a) * (1 + b) - 1, in a form
// that keeps the digits of small ones.
pub fn joint_dependence(a: F64, b: F64) -> F64 { a + b * (1.0 + a) }

// One cluster's chances, over all strata.
pub data Chance { of_missing: F64, of_hitting: F64 }

pub fn Chance.from_log(log_of_missing: F64) -> Chance {
  Chance { of_missing: log_of_missing.exp(), of_hitting: -log_of_missing.expm1() }
}

// For two separate clusters, the chance of hitting both, less the product of their own chances.
pub fn Chance.covariance(self, other: Chance, dependence: F64) -> F64 {
  @of_missing * other.of_missing * dependence
}

pub fn Chance.of_hitting_both(self, other: Chance, dependence: F64) -> F64 {
  @of_hitting * other.of_hitting + @covariance(other, dependence)
}
