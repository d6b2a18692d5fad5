// Keeps 8 units out at once through a draw of 200,000, and asks what's awaited at each step. That
// shouldn't get slower as the survey grows.
import patchy { Layout, Plan, Survey, Unit }
import random

const layout = Layout.line(10_000_000)
const plan = Plan { threshold: 1.0 }

// A survey takes well under a second. This leaves room for a slow or busy machine.
const time_limit = 10s

fn check(name: Str, edit survey: Survey) {
  began = Clock.monotonic()
  var out = List<Unit>(), recorded = 0
  loop {
    if Clock.monotonic() - began > time_limit { panic("the survey is too slow") }
    if survey.awaited() != out { panic("the wrong units are awaited") }
    if out.size < 8 and survey.request() is some(unit) {
      out.push(unit)
    } else if out.is_empty() {
      break
    } else {
      survey.record(out.remove(0), 0.0)
      recorded += 1
    }
  }

  Console.print("{name}: {recorded} units in {Clock.monotonic() - began}")
  if recorded != 200_000 { panic("the survey should be finished") }
}

fn main() {
  var rng = random.new(1)
  var survey = Survey.draw(layout, 200_000, plan, n => rng.below(n))
  check("without strata", edit survey)
}
