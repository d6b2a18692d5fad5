// Adaptive cluster sampling, which estimates the total of something rare and patchy.
//
// A survey asks for a random starting sample of units, and then for the neighbors of every hit,
// which is a unit whose value meets the threshold. The caller does the measuring.
//
// This file has the types that a caller passes in and gets back. The calls are in its parts:
// - src/survey.stet starts a survey, hands out its requests and records their values.
// - src/following.stet follows a find, which decides what else is needed.
// - src/corrections.stet replaces a value, and works out what that cuts off.
// - src/clusters.stet groups the units that count.
// - src/outcome.stet gives the result.
// - src/stratified.stet wraps a survey, to give it strata.

pub module

part src/survey, src/following, src/corrections, src/clusters, src/outcome, src/stratified
part proofs/following, proofs/clusters, proofs/sample_sizes

import math
import ./src/draw
import ./src/estimate
import ./src/layout as layouts
import ./src/strata as stratification

pub type Unit = layouts.Unit
pub type Layout = layouts.Layout
pub type Contact = layouts.Contact
pub type LayoutError = layouts.LayoutError
pub type BadRandomNumber = draw.BadRandomNumber
pub type Cluster = estimate.Cluster
pub type Estimate = estimate.Estimate
pub type Overflow = estimate.Overflow
pub type Stratum = stratification.Stratum
pub type Strata = stratification.Strata
pub type StrataError = stratification.StrataError
pub type Figure = estimate.Figure
pub type StratifiedEstimate = estimate.StratifiedEstimate

pub data Plan {
  threshold: F64,        // A unit is a hit if its value is at least this.
  budget: Size? = none,  // The most units to request, counting the starting sample.
}

// A result is complete once the starting sample is measured and every patch is enclosed.
pub type Outcome = complete(Estimate) | incomplete(Shortfall)

pub data Shortfall {
  // The units that are needed and have no value. Measuring them may lead to more.
  unmeasured: List<Unit>,

  // This treats each open patch as if it ended where the measuring did, so it may be biased either
  // way. It's none until the starting sample is measured, and while it's too large for an F64.
  provisional: Estimate?,
}

pub type PlanError =
  | sample_too_small
  | sample_too_large
  | budget_too_small
  | threshold_is_nan
  | no_such_unit(Unit)
  | repeated_unit(Unit)

pub PlanError is Shown {
  fn text(self) -> Text {
    match self {
      :sample_too_small => "a standard error needs a starting sample of at least 2 units"
      :sample_too_large => "the starting sample is larger than the population"
      :budget_too_small => "the budget doesn't cover the starting sample"
      :threshold_is_nan => "the threshold isn't a number"
      :no_such_unit(unit) => "the layout has no unit {unit}"
      :repeated_unit(unit) => "unit {unit} is in the starting sample twice"
    }
  }
}

pub type RecordError = not_requested(Unit) | already_recorded(Unit) | not_finite(Unit)

pub RecordError is Shown {
  fn text(self) -> Text {
    match self {
      :not_requested(unit) => "unit {unit} hasn't been requested"
      :already_recorded(unit) => "unit {unit} already has a value"
      :not_finite(unit) => "the value for unit {unit} isn't finite"
    }
  }
}

pub type CorrectionError = not_recorded(Unit) | not_finite(Unit)

pub CorrectionError is Shown {
  fn text(self) -> Text {
    match self {
      :not_recorded(unit) => "unit {unit} has no value to correct"
      :not_finite(unit) => "the value for unit {unit} isn't finite"
    }
  }
}
