import /tests/helpers { count_every_draw }

fn factorial(n: Int) -> Int {
  if n <= 1 { 1 } else { n * factorial(n - 1) }
}

test "over all sequences of random numbers, every sample comes up equally often" {
  count = each(0..=7)
  for size in 0..=count {
    times_drawn = count_every_draw((edit dice) => {
      without_replacement(count, size, n => dice.below(n)).keys()
    })

    sequence_count = factorial(count) / factorial(count - size)
    expect times_drawn.size == sequence_count / factorial(size)
    expect times_drawn.all((_, times) => times == factorial(size))
  }
}

test "a random number that's out of range is refused" {
  expect without_replacement(9, 1, limit => limit) fails BadRandomNumber { number: 9, limit: 9 }
  expect without_replacement(9, 1, _ => -1) fails BadRandomNumber { number: -1, limit: 9 }
}

test "a huge population can be sampled" {
  expect without_replacement(1 << 56, 2, _ => 7) == Set.of([7, (1 << 56) - 1])
}
