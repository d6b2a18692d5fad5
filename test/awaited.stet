// Keeps 8 units out at once through a draw of 200,000, and asks what's awaited at each step. That
// shouldn't get slower as the survey grows.
import patchy { Layout, Plan, Strata, StratifiedSurvey, Survey, Unit }
import random

const layout = Layout.line(10_000_000)
const plan = Plan { threshold: 1.0 }

// A survey takes well under a second. This leaves room for a slow or busy machine.
const time_limit = 10s

type AnySurvey = plain(Survey) | stratified(StratifiedSurvey)

fn AnySurvey.awaited(self) -> List<Unit> {
  match self {
    :plain(survey) => survey.awaited()
    :stratified(survey) => survey.awaited()
  }
}

fn AnySurvey.request(edit self) -> Unit? {
  match edit self {
    :plain(survey) => survey.request()
    :stratified(survey) => survey.request()
  }
}

fn AnySurvey.record(edit self, unit: Unit, value: F64) {
  match edit self {
    :plain(survey) => survey.record(unit, value)
    :stratified(survey) => survey.record(unit, value)
  }
}

// Records the oldest unit that's out, apart from the first `held`, which are left until the end.
fn check(name: Str, take survey: AnySurvey, held: Size) {
  began = Clock.monotonic()
  var out = List<Unit>(), recorded = 0
  loop {
    if Clock.monotonic() - began > time_limit { panic("the survey is too slow") }
    if survey.awaited() != out { panic("the wrong units are awaited") }
    if out.size < 8 and survey.request() is some(unit) {
      out.push(unit)
    } else if out.is_empty() {
      break
    } else {
      survey.record(out.remove(if out.size > held { held } else { 0 }), 0.0)
      recorded += 1
    }
  }

  Console.print("{name}: {recorded} units in {Clock.monotonic() - began}")
  if recorded != 200_000 { panic("the survey should be finished") }
}

fn main() {
  var rng = random.new(1)
  halves = Strata.from_ranges(layout, [[(0, 4_999_999)], [(5_000_000, 9_999_999)]])
  for held in 0..2 {
    plain = Survey.draw(layout, 200_000, plan, n => rng.below(n))
    check("without strata, holding {held}", :plain(plain), held)
    stratified = StratifiedSurvey.draw(layout, halves, [100_000; 2], plan, n => rng.below(n))
    check("with strata, holding {held}", :stratified(stratified), held)
  }
}
