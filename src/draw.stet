// Draws a simple random sample from the caller's random numbers.

// The source of random numbers was asked for one below `limit`, and gave `number`.
pub data BadRandomNumber { number: Int, limit: Int }

pub BadRandomNumber is Shown {
  fn text(self) -> Text {
    "a random number had to be at least 0 and below {@limit}, but was {@number}"
  }
}

// Chooses `size` different numbers below `count`, by Floyd's algorithm. It calls `random_below`
// once for each, and needs no memory for those that it doesn't choose.
pub fn without_replacement<E>(
  count: Size,
  size: Size,
  random_below: fn(Int) -> Int fails E,
) -> Set<Int> fails E | BadRandomNumber {
  require size <= count

  claim if succeeds {
    result.size == size and every number in result { 0 <= number < count }
  }

  var chosen = Set<Int>()
  for highest in count - size..count {
    invariant chosen.size == highest - (count - size)
    invariant every earlier in chosen { 0 <= earlier < highest }

    limit = highest + 1
    number = random_below(limit)
    if not (0 <= number < limit) { fail BadRandomNumber { number, limit } }
    chosen.add(if chosen.has(number) { highest } else { number })
  }

  chosen
}
