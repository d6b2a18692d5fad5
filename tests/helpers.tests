// Helpers that several files of tests share.
import patchy { RecordError, StratifiedSurvey, Survey, Unit }

// Lets a helper run either kind of survey.
pub trait AnySurvey {
  run<E>(edit self, measure: fn(Unit) -> F64 fails E) fails E | RecordError
}

Survey is AnySurvey {
  fn run<E>(edit self, measure: fn(Unit) -> F64 fails E) { @run(measure) }
}

StratifiedSurvey is AnySurvey {
  fn run<E>(edit self, measure: fn(Unit) -> F64 fails E) { @run(measure) }
}

// Runs a survey, and returns the units that it asked for.
pub fn requests_of(edit survey: any AnySurvey, values: [F64]) -> List<Unit> {
  var requests = List<Unit>()
  survey.run(unit => {
    requests.push(unit)
    values[unit]
  })

  requests
}

// The values of `count` units, which are 0 apart from those that are given.
pub fn zeros_but(given: [(Unit, F64)], count: Size = 10) -> List<F64> {
  var values = List.filled(count, 0.0)
  for (unit, value) in given { values[unit] = value }
  values
}

pub const zeros = zeros_but([])

// One sequence of random numbers, which are the digits of a number in a mixed radix.
pub type Dice { digits: Int }

pub fn Dice.below(edit self, limit: Int) -> Int {
  digit = @digits % limit
  @digits /= limit
  digit
}

// Draws once from each possible sequence of random numbers, and counts how often each sample comes
// up, with its units in order.
pub fn count_every_draw(draw: fn(edit Dice) -> List<Unit>) -> Map<List<Unit>, Int> {
  var times_drawn = Map<List<Unit>, Int>(), sequence = 0
  loop {
    var dice = Dice { digits: sequence }
    sample = draw(edit dice)

    // Digits that are left over show that the sequences have begun to repeat.
    if dice.digits > 0 { return times_drawn }
    times_drawn.increment(sample.sorted())
    sequence += 1
  }
}
