// A pattern has to list every field of a record, and a match every case. So these stop building if
// one is added, just as users' programs would.
import patchy {
  Cluster, Estimate, Layout, Plan, PlanError, RecordError, Shortfall, Strata, StratifiedSurvey,
  Survey,
}

test "a program that takes a result apart still builds" {
  var survey = Survey.from_sample(Layout.line(2), [0, 1], Plan { threshold: 5.0 })
  survey.run(_ => 1.0)
  match survey.outcome() {
    :complete(Estimate { total, standard_error: _, clusters: _ }) => expect total == 2.0
    :incomplete(Shortfall { unmeasured: _, provisional: _ }) => panic("it should be complete")
  }

  Plan { threshold: _, budget: _ } = survey.plan
  Cluster { units: _, total: _ } = Cluster { units: [0], total: 1.0 }
}

fn unit_in(error: PlanError) -> Int? {
  match error {
    :sample_too_small | :sample_too_large | :budget_too_small | :threshold_is_nan => none
    :no_such_unit(unit) | :repeated_unit(unit) => unit
  }
}

test "a program that matches every refusal still builds" { expect unit_in(:repeated_unit(3)) == 3 }

fn unit_not_recorded(error: RecordError) -> Int {
  match error {
    :not_requested(unit) | :already_recorded(unit) | :not_finite(unit) => unit
  }
}

test "a program that matches every refusal of a value still builds" {
  expect unit_not_recorded(:not_finite(3)) == 3
}

// A constant can't hold a Frozen, so these stop building if one is used at the sizes that README.md
// allows.
const chain = Layout.from_pairs(20_001, List.filled_by(20_000, unit => (unit, unit + 1)))

const speckled =
  Strata.from_list(Layout.grid(100, 100), 2, List.filled_by(10_000, cell => cell % 2))

const ring = Layout.from_lists([[1, 3], [0, 2], [1, 3], [2, 0]])
const halves = Strata.from_ranges(ring, [[(0, 1)], [(2, 3)]])
const unstarted = StratifiedSurvey.from_sample(ring, halves, [0, 1, 2, 3], Plan { threshold: 1.0 })

test "a program that keeps a layout, strata or a survey in a constant still builds" {
  expect chain.neighbors(1) == [0, 2] and speckled.sizes == [5000, 5000]
  expect unstarted.strata.sizes == [2, 2]
}
