// A pattern has to list every field of a record, and a match every case. So these stop building if
// one is added, just as users' programs would.
import patchy { Cluster, Estimate, Layout, Plan, PlanError, RecordError, Shortfall, Survey }

test "a program that takes a result apart still builds" {
  var survey = Survey.from_sample(Layout.line(2), [0, 1], Plan { threshold: 5.0 })
  survey.run(_ => 1.0)
  match survey.outcome() {
    :complete(Estimate { total, standard_error: _, clusters: _ }) => expect total == 2.0
    :incomplete(Shortfall { unmeasured: _, provisional: _ }) => panic("it should be complete")
  }

  Plan { threshold: _, budget: _ } = survey.plan
  Cluster { units: _, total: _ } = Cluster { units: [0], total: 1.0 }
}

fn unit_in(error: PlanError) -> Int? {
  match error {
    :sample_too_small | :sample_too_large | :budget_too_small | :threshold_is_nan => none
    :no_such_unit(unit) | :repeated_unit(unit) => unit
  }
}

test "a program that matches every refusal still builds" { expect unit_in(:repeated_unit(3)) == 3 }

fn unit_not_recorded(error: RecordError) -> Int {
  match error {
    :not_requested(unit) | :already_recorded(unit) | :not_finite(unit) => unit
  }
}

test "a program that matches every refusal of a value still builds" {
  expect unit_not_recorded(:not_finite(3)) == 3
}
