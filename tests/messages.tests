// What a user reads when a call is refused.
import patchy { Layout, Plan, Strata, StratifiedSurvey, Survey }

const ten = Layout.line(10)
const plan = Plan { threshold: 1.0 }

fn message_of<T: Owned, E: Shown>(call: fn() -> T fails E) -> Text {
  _ = call() catch e { return "{e}" }
  panic("it should be refused")
}

test "a refused start says what's wrong with it" {
  expect message_of(() => Survey.from_sample(ten, [3, 3], plan))
    == "unit 3 is in the starting sample twice"
  expect message_of(() => Survey.from_sample(ten, [3, 10], plan)) == "the layout has no unit 10"
  expect message_of(() => Survey.from_sample(ten, [3, 4], Plan { ..plan, budget: 1 }))
    == "the budget doesn't cover the starting sample"
}

test "a refused value names its unit" {
  var survey = Survey.from_sample(ten, [3, 4], plan)
  expect message_of(() => survey.record(5, 0.0)) == "unit 5 hasn't been requested"
}

test "a one-way list names both units" {
  expect message_of(() => Layout.from_lists([[1], [0, 2], []]))
    == "unit 1 lists 2 as a neighbor, but 2 doesn't list 1"
}

test "strata that overlap name a unit" {
  expect message_of(() => Strata.from_ranges(ten, [[(0, 4)], [(4, 9)]]))
    == "unit 4 is in two ranges"
}

test "a sample that's too small names its stratum" {
  strata = Strata.from_ranges(ten, [[(0, 3)], [(4, 9)]])
  expect message_of(() => StratifiedSurvey.from_sample(ten, strata, [0, 1, 5], plan))
    == "stratum 1 needs at least 2 starting units, or all that it has"
}
