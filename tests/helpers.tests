// Helpers that several files of tests share.
import patchy { RecordError, StratifiedSurvey, Survey, Unit }

// What a test can do with either kind of survey.
pub trait AnySurvey {
  run<E>(edit self, measure: fn(Unit) -> F64 fails E) fails E | RecordError
}

Survey is AnySurvey {
  fn run<E>(edit self, measure: fn(Unit) -> F64 fails E) { @run(measure) }
}

StratifiedSurvey is AnySurvey {
  fn run<E>(edit self, measure: fn(Unit) -> F64 fails E) { @run(measure) }
}

// Runs a survey, and returns the units that it asked for.
pub fn requests_of(edit survey: any AnySurvey, values: [F64]) -> List<Unit> {
  var requests = List<Unit>()
  survey.run(unit => {
    requests.push(unit)
    values[unit]
  })

  requests
}

// The values of `count` units, which are 0 apart from those that are given.
pub fn zeros_but(given: [(Unit, F64)], count: Size = 10) -> List<F64> {
  var values = List.filled(count, 0.0)
  for (unit, value) in given { values[unit] = value }
  values
}

pub const zeros = zeros_but([])
