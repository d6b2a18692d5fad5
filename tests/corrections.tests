import patchy { CorrectionError, Estimate, Layout, Overflow, Plan, RecordError, Survey, Unit }
import ./helpers { requests_of, zeros, zeros_but }

const ten = Layout.line(10)

fn start_from(sample: [Unit], threshold: F64 = 1.0, budget: Size? = none) -> Survey {
  Survey.from_sample(ten, sample, Plan { threshold, budget })
}

fn shown(found: Estimate, places: Int = 4) -> Text {
  "{found.total.to_fixed(places)} ± {found.standard_error.to_fixed(places)}"
}

fn result_of(survey: Survey) -> Text {
  match survey.outcome() {
    :complete(found) => shown(found)
    :incomplete(shortfall) => {
      so_far = shortfall.provisional.map(found => shown(found)) else "nothing"
      "needs {shortfall.unmeasured}, with {so_far} so far"
    }
  }
}

fn clusters_of(survey: Survey) -> List<List<Unit>> {
  :complete(found) = survey.outcome() else panic("it should be complete")
  found.clusters.map(cluster => copy cluster.units)
}

test "an extra zero is corrected, twice, and then another unit" {
  var survey = start_from([0, 3, 7])
  expect requests_of(edit survey, zeros_but([(3, 60.0), (4, 4.0)])) == [0, 3, 7, 2, 4, 5]
  expect result_of(survey) == "120.0000 ± 81.9756"
  for _ in 0..2 {
    survey.correct(3, 6.0)
    expect survey.value_of(3) == 6.0 and survey.request() is none
    expect result_of(survey) == "18.7500 ± 12.8087"
  }

  survey.correct(4, 9.0)
  expect result_of(survey) == "28.1250 ± 19.2130"
}

test "a value is corrected in a survey with no hits" {
  var survey = start_from([0, 1, 5, 9], threshold: 10.0)
  _ = requests_of(edit survey, zeros_but([(0, 1.0), (1, 3.0), (5, 2.0), (9, 4.0)]))
  expect result_of(survey) == "25.0000 ± 5.0000"
  survey.correct(9, 8.0)
  expect result_of(survey) == "35.0000 ± 12.0416"
}

test "a find that was written down as 0 reopens a complete survey" {
  var survey = start_from([0, 3, 7])
  expect requests_of(edit survey, zeros_but([(3, 6.0)])) == [0, 3, 7, 2, 4]
  expect result_of(survey) == "20.0000 ± 16.7332"
  survey.correct(4, 4.0)
  expect survey.is_hit(4) and result_of(survey) == "needs [5], with 18.7500 ± 12.8087 so far"
  expect requests_of(edit survey, zeros) == [5]
  expect result_of(survey) == "18.7500 ± 12.8087" and survey.request_count == 6
}

test "a correction is accepted when the budget is spent, and uses none of it" {
  var survey = start_from([0, 3, 7], budget: 5)
  _ = requests_of(edit survey, zeros_but([(3, 6.0)]))
  survey.correct(4, 4.0)
  expect survey.request_count == 5 and survey.request() is none
  expect result_of(survey) == "needs [5], with 18.7500 ± 12.8087 so far"
  survey.raise_budget_to(6)
  expect requests_of(edit survey, zeros) == [5]
  expect result_of(survey) == "18.7500 ± 12.8087" and survey.request_count == 6
}

test "a 7 that was a 1 stops being a hit" {
  var survey = start_from([2, 3, 4, 8], threshold: 5.0)
  _ = requests_of(edit survey, zeros_but([(3, 7.0), (8, 2.0)]))
  expect result_of(survey) == "22.5000 ± 12.7965"
  survey.correct(3, 1.0)
  expect not survey.is_hit(3) and result_of(survey) == "7.5000 ± 3.7081"
}

test "a correction is refused unless the unit has a value and the new one is finite" {
  var survey = start_from([0, 3, 7])
  expect survey.request() == 0 and survey.request() == 3
  survey.record(0, 0.0)
  for unit in [3, 7, 9, 10, -1] {
    expect survey.correct(unit, 1.0) fails CorrectionError.not_recorded(unit)
  }

  for value in [F64.infinity(), -F64.infinity(), F64.nan()] {
    expect survey.correct(0, value) fails CorrectionError.not_finite(0)
  }

  expect survey.record(0, 0.5) fails RecordError.already_recorded(0)
  expect survey.value_of(0) == 0.0
  survey.correct(0, 0.5)
  expect survey.value_of(0) == 0.5 and survey.awaited() == [3] and survey.request() == 7
}

test "the neighbors of a false hit aren't requested, unless another hit needs them" {
  var survey = start_from([3, 5], budget: 2)
  _ = requests_of(edit survey, zeros_but([(3, 6.0), (5, 2.0)]))
  survey.correct(3, 0.0)
  survey.raise_budget_to(none)
  expect requests_of(edit survey, zeros) == [4, 6]
}

test "the measured neighbors of a false hit don't count, and aren't requested again" {
  var survey = start_from([0, 3])
  _ = requests_of(edit survey, zeros_but([(3, 6.0), (4, 0.5)]))
  survey.correct(3, 0.0)
  expect result_of(survey) == "0.0000 ± 0.0000"
  expect survey.value_of(4) == 0.5 and survey.request_count == 4
  survey.correct(3, 1.0)
  expect survey.is_hit(3) and survey.request() is none
}

test "a patch splits in two if each half has a starting unit" {
  var survey = start_from([2, 6])
  _ = requests_of(edit survey, zeros_but([(2, 1.0), (3, 2.0), (4, 3.0), (5, 4.0), (6, 5.0)]))
  survey.correct(4, 0.5)
  expect clusters_of(survey) == [[2, 3], [6, 5]]
}

test "a hit that was found through a false one is kept if a later hit leads to it too" {
  ring = Layout.from_pairs(5, [(0, 1), (1, 2), (2, 3), (3, 4), (4, 0)])
  var survey = Survey.from_sample(ring, [0, 1], Plan { threshold: 1.0 })
  expect requests_of(edit survey, [1.0; 5]) == [0, 1, 4, 2, 3]
  survey.correct(1, 0.0)
  expect clusters_of(survey) == [[0, 4, 3, 2], [1]]
}

test "a hit that only a false one led to keeps its value, and doesn't count" {
  var survey = start_from([0, 3, 7])
  expect requests_of(edit survey, zeros_but([(3, 6.0), (4, 4.0)])) == [0, 3, 7, 2, 4, 5]
  expect result_of(survey) == "18.7500 ± 12.8087"

  survey.correct(3, 0.0)
  expect result_of(survey) == "0.0000 ± 0.0000" and clusters_of(survey) == [[0], [3], [7]]
  expect survey.value_of(4) == 4.0 and survey.is_hit(4) and survey.request_count == 6

  survey.correct(3, 6.0)
  expect survey.request() is none and result_of(survey) == "18.7500 ± 12.8087"
}

test "a value that went on the wrong line is moved, and counts once a patch reaches it" {
  var survey = start_from([3, 6])
  expect survey.request() == 3 and survey.request() == 6
  survey.record(3, 9.0)
  expect requests_of(edit survey, zeros) == [2, 4]

  survey.correct(3, 0.0)
  survey.correct(4, 9.0)
  expect survey.request() is none

  survey.record(6, 5.0)
  expect requests_of(edit survey, zeros_but([(5, 2.0)])) == [5, 7]
  expect result_of(survey) == "30.0000 ± 20.4939" and clusters_of(survey) == [[3], [6, 5, 4]]
}

test "a unit that's cut off while it's out stays awaited, and holds nothing up" {
  var survey = start_from([0, 3, 7])
  for unit in [0, 3, 7] {
    expect survey.request() == unit
    survey.record(unit, if unit == 3 { 6.0 } else { 0.0 })
  }

  expect survey.request() == 2
  survey.correct(3, 0.0)
  expect survey.awaited() == [2] and survey.request() is none
  expect result_of(survey) == "0.0000 ± 0.0000"

  survey.record(2, 5.0)
  expect survey.request() is none and result_of(survey) == "0.0000 ± 0.0000"

  survey.correct(3, 6.0)
  expect result_of(survey) == "needs [4, 1], with 20.6250 ± 14.0896 so far"
  expect requests_of(edit survey, zeros) == [4, 1]
  expect result_of(survey) == "20.6250 ± 14.0896"
}

test "a unit that's cut off stays charged to the budget, and its neighbors aren't requested" {
  var survey = start_from([6, 4], budget: 4)
  expect requests_of(edit survey, zeros_but([(4, 4.0), (6, 6.0), (7, 4.0)])) == [6, 4, 5, 7]

  survey.correct(6, 0.0)
  expect survey.request() is none
  expect result_of(survey) == "needs [3], with 20.0000 ± 17.8885 so far"

  survey.raise_budget_to(5)
  expect requests_of(edit survey, zeros_but([(4, 4.0), (7, 4.0)])) == [3]
  expect result_of(survey) == "20.0000 ± 17.8885"

  survey.raise_budget_to(none)
  expect survey.request() is none
}

test "two slips in a row are corrected in either order, and put back in either order" {
  var survey = start_from([0, 3, 7])
  values = zeros_but([(3, 6.0), (4, 4.0)])
  _ = requests_of(edit survey, values)
  for unit in each([3, 4], [4, 3]) { survey.correct(unit, 0.0) }
  expect survey.value_of(4) == 0.0 and result_of(survey) == "0.0000 ± 0.0000"
  for unit in each([3, 4], [4, 3]) { survey.correct(unit, values[unit]) }
  expect result_of(survey) == "18.7500 ± 12.8087" and survey.request_count == 6
}

test "a unit that's cut off before it's requested loses its turn" {
  var survey = start_from([2, 7])
  expect survey.request() == 2 and survey.request() == 7
  survey.record(2, 5.0)
  survey.record(7, 3.0)
  expect survey.outcome() is :incomplete(shortfall) and shortfall.unmeasured == [1, 3, 6, 8]

  survey.correct(2, 0.0)
  survey.correct(2, 5.0)
  expect requests_of(edit survey, zeros) == [6, 8, 1, 3]
  expect result_of(survey) == "40.0000 ± 8.9443"
}

test "a patch is cut at a corner, and joined by another way" {
  grid = Layout.grid(4, 4, :sides_or_corners)
  var survey = Survey.from_sample(grid, [0, 3], Plan { threshold: 1.0 })
  _ = requests_of(edit survey, zeros_but([(0, 2.0), (5, 3.0), (10, 4.0)], count: 16))
  expect result_of(survey) == "25.7143 ± 20.7315" and survey.request_count == 15

  for (unit, value) in [(5, 0.0), (6, 1.0)] {
    survey.correct(unit, value)
    expect result_of(survey) == "16.0000 ± 14.9666" and survey.request_count == 15
  }

  survey.correct(1, 1.0)
  expect clusters_of(survey) == [[0, 1, 6, 10], [3]]
  expect result_of(survey) == "17.7778 ± 13.1844" and survey.request_count == 15
}

test "a correction cures an overflow" {
  var survey = start_from([0, 3, 7])
  expect requests_of(edit survey, zeros_but([(3, 1e308)])) == [0, 3, 7, 2, 4]
  expect survey.outcome() fails Overflow {}
  survey.correct(3, 6.0)
  expect result_of(survey) == "20.0000 ± 16.7332"
}

test "a copy of a survey goes its own way, though the layout is shared" {
  line = Layout.from_pairs(30_001, List.filled_by(30_000, unit => (unit, unit + 1)))
  var original = Survey.from_sample(line, [0, 3, 7], Plan { threshold: 1.0 })
  _ = requests_of(edit original, zeros_but([(3, 6.0), (4, 4.0)]))

  var corrected = copy original
  corrected.correct(4, 0.0)
  expect corrected.outcome() is :complete(found) and shown(found, 2) == "60002.00 ± 59999.00"
  expect original.value_of(4) == 4.0
  expect original.outcome() is :complete(found) and shown(found, 2) == "50003.33 ± 49998.33"
}

test "each refusal's message names the unit" {
  errors: List<CorrectionError> = [:not_recorded(3), :not_finite(3)]
  expect errors.all(error => "{error}".contains("unit 3 "))
}

// This tries every arrangement of hits on a small grid, with a starting unit in each row. Getting
// just the fresh survey's result is what keeps a corrected one unbiased.
test "a survey with any one slip is corrected to give just what it would have without it" {
  grid = Layout.grid(3, 2)
  plan = Plan { threshold: 1.0 }
  sample = [each(0..3), each(3..6)]
  for hits in 0..64 {
    values = List.filled_by(6, unit => F64((hits >> unit) & 1) + F64(unit) / 8.0)
    var fresh = Survey.from_sample(grid, sample, plan)
    fresh.run(unit => values[unit])
    for slip in 0..6 {
      for wrong in [0.0, 60.0] {
        var survey = Survey.from_sample(grid, sample, plan)
        survey.run(unit => if unit == slip { wrong } else { values[unit] })
        if survey.value_of(slip) is none { continue }
        survey.correct(slip, values[slip])
        survey.run(unit => values[unit])
        expect survey.outcome() == fresh.outcome()
      }
    }
  }
}
