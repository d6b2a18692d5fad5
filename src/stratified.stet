// A survey whose strata are each sampled at their own rate.
//
// It has types of its own because a new field or case in Survey's results or errors would stop
// programs that take those apart from building.

part of patchy

// Strata decide how the starting sample is drawn and how it's weighted, and nothing in between. So
// a Survey does the following of finds. It's private, since its own estimate would be biased.
pub type StratifiedSurvey {
  survey: Survey,
  pub readonly strata: Strata,
  pub readonly sample_sizes: List<Size>,  // How many starting units each stratum has.
}

// These are like Outcome and Shortfall.
pub type StratifiedOutcome = complete(StratifiedEstimate) | incomplete(StratifiedShortfall)
pub data StratifiedShortfall { unmeasured: List<Unit>, provisional: StratifiedEstimate? }

pub type SampleSizeError =
  | too_small(Stratum)
  | too_large(Stratum)
  | wrong_count(strata: Size, sizes: Size)

pub SampleSizeError is Shown {
  fn text(self) -> Text {
    match self {
      :too_small(stratum) => "stratum {stratum} needs at least 2 starting units, or all that it has"
      :too_large(stratum) => "the starting sample of stratum {stratum} is larger than the stratum"
      :wrong_count(strata, sizes) => "the number of sample sizes is {sizes}, and of strata {strata}"
    }
  }
}

// Starts a survey by drawing a simple random sample of the given size from each stratum in turn.
// `random_below(n)` has to return each of 0 to n - 1 with the same chance.
pub fn StratifiedSurvey.draw<E>(
  take layout: Layout,
  take strata: Strata,
  sample_sizes: [Size],
  plan: Plan,
  random_below: fn(Int) -> Int fails E,
) -> StratifiedSurvey fails E | StrataError | SampleSizeError | PlanError | BadRandomNumber {
  stratification.check_unit_count(layout, strata.unit_count)
  check_sample_sizes(strata, sample_sizes)
  plan.check(sample_sizes.sum(), layout.unit_count)

  var sample = List<Unit>()
  for stratum, size in sample_sizes {
    ranks = draw.without_replacement(strata.sizes[stratum], size, random_below)
    sample.extend(ranks.keys().map(rank => strata.unit_at(stratum, rank)))
  }

  StratifiedSurvey { survey: Survey.from_sample(layout, sample, plan), strata, sample_sizes }
}

// Starts a survey from a sample that was drawn earlier, with its units in any order. Unless each
// stratum had its own simple random sample, the estimate will be biased.
pub fn StratifiedSurvey.from_sample(
  take layout: Layout,
  take strata: Strata,
  sample: [Unit],
  plan: Plan,
) -> StratifiedSurvey fails StrataError | SampleSizeError | PlanError {
  stratification.check_unit_count(layout, strata.unit_count)

  var sample_sizes = List.filled(strata.sizes.size, Size(0))
  for unit in sample {
    if not layout.has(unit) { fail PlanError.no_such_unit(unit) }
    sample_sizes[strata.stratum_of(unit)] += 1
  }

  check_sample_sizes(strata, sample_sizes)
  StratifiedSurvey { survey: Survey.from_sample(layout, sample, plan), strata, sample_sizes }
}

fn check_sample_sizes(strata: Strata, sample_sizes: [Size]) fails SampleSizeError {
  if sample_sizes.size != strata.sizes.size {
    fail :wrong_count(strata: strata.sizes.size, sizes: sample_sizes.size)
  }

  for stratum, size in sample_sizes {
    if size < min(2, strata.sizes[stratum]) { fail :too_small(stratum) }
    if size > strata.sizes[stratum] { fail :too_large(stratum) }
  }
}

// Each of these does just what Survey's field or method of the same name does.

pub fn StratifiedSurvey.plan(self) -> Plan { @survey.plan }

pub fn StratifiedSurvey.starting_sample(self) -> [Unit] { @survey.starting_sample }

pub fn StratifiedSurvey.request_count(self) -> Size { @survey.request_count }

pub fn StratifiedSurvey.request(edit self) -> Unit? { @survey.request() }

pub fn StratifiedSurvey.record(edit self, unit: Unit, value: F64) fails RecordError {
  @survey.record(unit, value)
}

pub fn StratifiedSurvey.run<E>(edit self, measure: fn(Unit) -> F64 fails E) fails E | RecordError {
  @survey.run(measure)
}

pub fn StratifiedSurvey.raise_budget_to(edit self, budget: Size?) {
  @survey.raise_budget_to(budget)
}

pub fn StratifiedSurvey.awaited(self) -> List<Unit> { @survey.awaited() }

pub fn StratifiedSurvey.value_of(self, unit: Unit) -> F64? { @survey.value_of(unit) }

pub fn StratifiedSurvey.is_hit(self, unit: Unit) -> Bool { @survey.is_hit(unit) }

// What the values so far say about the whole and each stratum. The survey can go on afterward.
pub fn StratifiedSurvey.outcome(self) -> StratifiedOutcome fails Overflow {
  unmeasured = @survey.unmeasured()
  if not @survey.is_starting_sample_measured() {
    return :incomplete(StratifiedShortfall { unmeasured, provisional: none })
  }

  clusters = @survey.clusters()
  parts = clusters.map(cluster => @parts_of(cluster))
  found = estimate.from_parts(clusters, parts, @strata.sizes, @sample_sizes) catch e {
    if unmeasured.is_empty() { fail e }
    return :incomplete(StratifiedShortfall { unmeasured, provisional: none })
  }

  if unmeasured.is_empty() { return :complete(found) }
  :incomplete(StratifiedShortfall { unmeasured, provisional: found })
}

// Splits a cluster at the boundaries, and gives the parts in the order of their strata.
fn StratifiedSurvey.parts_of(self, cluster: Cluster) -> List<estimate.Part> {
  var values_by_stratum = Map<Stratum, List<F64>>()
  for unit in cluster.units {
    value = @value_of(unit) else panic("a cluster's units are all measured")
    values_by_stratum.get_or_insert(@strata.stratum_of(unit), []).push(value)
  }

  var parts = values_by_stratum.map((stratum, values) => {
    estimate.Part { stratum, size: values.size, total: math.exact_sum(values) }
  })

  parts.sort_by_int(part => part.stratum)
  parts
}
