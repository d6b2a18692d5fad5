// A function that takes a closure is only proved for the closures that this project passes it. So
// these pass ones that can give any series of answers, and fail at any point: the answers come from
// a list, and they fail when it runs out. Users can't import this file.
import ./patchy { BadRandomNumber, Layout, Plan, Strata, StratifiedSurvey, Survey, Unit }

pub data OutOfAnswers {}

type Crew { answers: List<F64>, asked: List<Unit> = [] }

fn Crew.measure(edit self, unit: Unit) -> F64 {
  @asked.push(unit)
  @answers.get(@asked.size - 1) else fail OutOfAnswers {}
}

pub fn run_with_any_answers(edit survey: Survey, answers: [F64]) {
  // `run` measures each unit that it requests, once, and records that answer for that unit.
  claim before Crew.measure(_, unit) {
    last Survey.request returned some(requested) and requested == unit
  }

  claim before Crew.measure(crew, unit) { not crew.asked.has(unit) }
  claim Crew.measure.calls.size == survey.request_count - old survey.request_count
  claim before Survey.record(_, unit, value) {
    last Crew.measure(_, measured) returned answer and measured == unit and identical(answer, value)
  }

  // It only fails if the measuring does, or gives a value that isn't finite.
  claim if answers.all(answer => answer.is_finite()) { succeeds or fails OutOfAnswers {} }

  claim terminates
  claim never panics

  var crew = Crew { answers }
  survey.run(unit => crew.measure(unit))
}

pub fn run_stratified_with_any_answers(edit survey: StratifiedSurvey, answers: [F64]) {
  // With strata too, each measuring is of the unit just requested, and its answer is recorded.
  claim before Crew.measure(_, unit) {
    last Survey.request returned some(requested) and requested == unit
  }

  claim Crew.measure.calls.size == survey.request_count() - old survey.request_count()
  claim before Survey.record(_, unit, value) {
    last Crew.measure(_, measured) returned answer and measured == unit and identical(answer, value)
  }

  claim if answers.all(answer => answer.is_finite()) { succeeds or fails OutOfAnswers {} }

  claim terminates
  claim never panics

  var crew = Crew { answers }
  survey.run(unit => crew.measure(unit))
}

type Dice { numbers: List<Int>, used: Size = 0 }

fn Dice.roll(edit self) -> Int {
  number = @numbers.get(@used) else fail OutOfAnswers {}
  @used += 1
  number
}

pub fn draw_with_any_numbers(
  take layout: Layout,
  size: Size,
  plan: Plan,
  numbers: [Int],
) -> Survey {
  // No random number is spent on a plan that's going to be refused.
  claim before Dice.roll(_) { patchy.can_start(old layout, size, plan) }

  // A number is only refused for being out of range. The call also proves `draw`'s own claims.
  claim if fails BadRandomNumber { number, limit } { not (0 <= number < limit) }

  claim terminates
  claim never panics

  var dice = Dice { numbers }
  Survey.draw(layout, size, plan, _ => dice.roll())
}

pub fn draw_stratified_with_any_numbers(
  take layout: Layout,
  take strata: Strata,
  sizes: [Size],
  plan: Plan,
  numbers: [Int],
) -> StratifiedSurvey {
  claim before Dice.roll(_) {
    patchy.can_start_stratified(old layout, old strata, sizes, plan)
  }

  claim if fails BadRandomNumber { number, limit } { not (0 <= number < limit) }

  claim terminates
  claim never panics

  var dice = Dice { numbers }
  StratifiedSurvey.draw(layout, strata, sizes, plan, _ => dice.roll())
}
