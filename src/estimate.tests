import sim
import tasks

// Takes each cluster's size and total. Which units it has makes no difference.
fn estimate_of(unit_count: Size, sample_size: Size, found: [(Int, F64)]) -> Estimate {
  clusters = found.map(((size, total)) => Cluster { units: List.filled(size, 0), total })
  from_clusters(clusters, unit_count, sample_size)
}

fn Estimate.matches(self, total: F64, standard_error: F64) -> Bool {
  @total.is_near(total, 1e-10 * total.abs())
    and @standard_error.is_near(standard_error, 1e-10 * standard_error)
}

test "it matches the textbook formulas, as worked out in exact fractions" {
  expect estimate_of(400, 10, [(6, 36.0), (11, 107.0)])
    .matches(689.2710879066891, 422.61191614948854)

  sparse = estimate_of(1_000_000_000_000_000, 4, [(1, 1.0), (2, 30.0), (2, 50.0), (1000, 9000.0)])
  expect sparse.matches(1.2500000000003386e16, 5057996968498085.0)

  dense = estimate_of(1_000_000, 3, [(1, 1.0), (300_000, 5e5), (400_000, 9e5)])
  expect dense.matches(2242326.3812357103, 316512.7179965762)
}

// With N = 9 and n = 2, the usual N * sqrt((1 - n / N) * s² / n) is this, for values that are 2
// apart.
const error_of_two_apart = 63.0.sqrt()

test "single units give the usual estimate for a simple random sample, at any scale" {
  scale = each(1.0, -1.0, 1e-300, 1e300)
  estimate = estimate_of(9, 2, [(1, scale), (1, 3.0 * scale)])
  expect estimate.matches(18.0 * scale, error_of_two_apart * scale.abs())
}

test "a small spread isn't lost beside a large mean" {
  estimate = estimate_of(9, 2, [(1, 1e9), (1, 1e9 + 2.0)])
  expect estimate.standard_error.is_near(error_of_two_apart, 1e-5)
}

test "a sample of all but one unit keeps the standard error's digits" {
  found: List<(Int, F64)> = List.filled(99_997, (1, 1.0)) + [(2, 2.0)]
  estimate = estimate_of(100_000, 99_999, found)
  expect (estimate.standard_error / 0.004472158315399832).is_near(1.0, 1e-9)
}

test "what can't be missed has no error" {
  expect estimate_of(0, 0, []).matches(0.0, 0.0)
  expect estimate_of(1, 1, [(1, 4.0)]).matches(4.0, 0.0)
  expect estimate_of(4, 4, [(1, 1.0), (1, 2.0), (2, 20.0)]).matches(23.0, 0.0)
  expect estimate_of(50, 2, [(50, 300.0)]).matches(300.0, 0.0)
}

test "finding nothing gives 0" {
  expect estimate_of(50, 2, [(1, 0.0), (1, 0.0)]).matches(0.0, 0.0)
}

test "an answer that's too large fails" {
  expect estimate_of(50, 2, [(1, 1e308), (1, 0.0)]) fails Overflow {}
  expect estimate_of(50, 2, [(1, 1e308), (1, -1e308)]) fails Overflow {}
  expect estimate_of(50, 2, [(2, F64.infinity())]) fails Overflow {}
}

test "only a variance that's negative by rounding is floored" {
  expect floored(1e-20, 1e-13) == 1e-20 and floored(-1e-13, 1e-13) == 0.0
  expect floored(each(-2e-13, F64.nan()), 1e-13) is none
}

// No survey gets here, since a sample of 2 can't hit 3 clusters.
test "a variance that's really negative isn't reported as a standard error of 0" {
  sim.allow_panics(1)
  impossible: List<(Int, F64)> = List.filled(3, (2, 3.0))
  expect tasks.isolated(() => estimate_of(1000, 2, impossible)) fails tasks.StopReport { .. }
}

test "equal patches in a huge population have almost no error, though rounding makes it negative" {
  size = each(2, 3, 7)
  estimate = estimate_of(each(1_000_000_000, 1 << 56), 3, List.filled(3, (size, 3.0)))
  expect estimate.standard_error <= 1e-7 * estimate.total
}
