fn Chances.of(self, size: Size) -> Chance { Chance.from_log(@log_of_missing(size)) }

fn Chances.of_hitting_both(self, a: Size, b: Size) -> F64 {
  @of(a).of_hitting_both(@of(b), @dependence(a, b))
}

test "the chances match a count of all samples" {
  unit_count = each(2..=8)
  for sample_size in 1..=unit_count {
    // Samples and clusters are sets of bits here.
    samples = List
      .filled_by(1 << unit_count, bits => bits)
      .filter(bits => u64(bits).count_ones() == sample_size)
    all = F64(samples.size)
    for a in 1..unit_count {
      for b in 1..=unit_count - a {
        chances = Chances.new(unit_count, sample_size, max(a, b))
        first = (1 << a) - 1
        second = ((1 << b) - 1) << a
        hit = F64(samples.count(bits => (bits & first) != 0)) / all
        both = F64(samples.count(bits => (bits & first) != 0 and (bits & second) != 0)) / all
        expect chances.of(a).of_hitting.is_near(hit, 1e-14)
        expect chances.of(a).of_missing.is_near(1.0 - hit, 1e-14)
        expect chances.of_hitting_both(a, b).is_near(both, 1e-14)
      }
    }
  }
}

test "tiny chances keep their digits" {
  chances = Chances.new(1_000_000_000_000_000, 2, 7)
  expect (chances.of(3).of_hitting / 6e-15).is_near(1.0, 1e-13)
  expect (chances.of_hitting_both(3, 7) / 42e-30).is_near(1.0, 1e-13)
}

test "dependences from two strata multiply, and tiny ones keep their digits" {
  expect joint_dependence(-0.5, -0.25) == -0.625 and joint_dependence(-1.0, -0.25) == -1.0
  expect joint_dependence(0.0, -1e-30) == -1e-30 and joint_dependence(-1e-30, -1e-30) == -2e-30
}
