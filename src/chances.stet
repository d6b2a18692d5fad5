// The chances that a simple random sample hits or misses clusters of given sizes.
//
// A sample of n from N units misses m given units with chance C(N - m, n) / C(N, n), which is the
// product of 1 - n / (N - i) for each i below m. In a large population that's very nearly 1, and
// subtracting such chances would lose their digits. So each is kept as a logarithm in two parts:
// m * ln(1 - n / N), as if the units were missed independently, and a small correction.

pub type Chances {
  unsampled: Size,
  log_of_missing_one: F64,
  corrections: List<F64>,  // These are indexed by m.
}

// The other methods take cluster sizes from 1 to `largest_size`.
pub fn Chances.new(unit_count: Size, sample_size: Size, largest_size: Size) -> Chances {
  require 1 <= sample_size <= unit_count

  unsampled = unit_count - sample_size
  sampled_odds = F64(sample_size) / F64(unsampled)
  var corrections: List<F64> = [0.0]
  for i in 0..min(2 * largest_size, unsampled) {
    corrections.push(corrections[i] + (-sampled_odds * F64(i) / F64(unit_count - i)).log1p())
  }

  // This starts from the smaller share, since rounding one that's near 1 loses the other's digits.
  log_of_missing_one = if sample_size <= unsampled {
    (-F64(sample_size) / F64(unit_count)).log1p()
  } else {
    (F64(unsampled) / F64(unit_count)).ln()
  }

  Chances { unsampled, log_of_missing_one, corrections }
}

fn Chances.log_of_missing(self, size: Size) -> F64 {
  if size > @unsampled { return -F64.infinity() }
  F64(size) * @log_of_missing_one + @corrections[size]
}

pub fn Chances.of_missing(self, size: Size) -> F64 { @log_of_missing(size).exp() }

pub fn Chances.of_hitting(self, size: Size) -> F64 { -@log_of_missing(size).expm1() }

// For two separate clusters, the chance of hitting both, less the product of their own chances.
pub fn Chances.covariance(self, a: Size, b: Size) -> F64 {
  if_independent = @of_missing(a) * @of_missing(b)
  if a + b > @unsampled { return -if_independent }
  if_independent * (@corrections[a + b] - @corrections[a] - @corrections[b]).expm1()
}

pub fn Chances.of_hitting_both(self, a: Size, b: Size) -> F64 {
  @of_hitting(a) * @of_hitting(b) + @covariance(a, b)
}
