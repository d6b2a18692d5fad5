// A survey whose strata are each sampled at their own rate.
//
// It has types of its own because a new field or case in Survey's results or errors would stop
// programs that take those apart from building.

part of patchy

// Strata decide how the starting sample is drawn and how it's weighted, and nothing in between. So
// a Survey does the following of finds. It's private, since its own estimate would be biased.
pub type StratifiedSurvey {
  survey: Survey,
  pub readonly strata: Strata,
  pub readonly sample_sizes: List<Size>,  // How many starting units each stratum has.
}
  claim @strata.unit_count == @survey.layout.unit_count and suit(@sample_sizes, @strata)
  claim every stratum, size in @sample_sizes {
    size == count_in_stratum(@survey.starting_sample, @strata, stratum)
  }

  // A request is never forgotten, and the survey keeps to the terms that it was given.
  claim every pub method {
    every unit: Unit {
      if (old @survey).was_requested(unit) { @survey.was_requested(unit) }
    }
  }
  claim every pub method {
    identical(@strata, old @strata)
      and identical(@survey.layout, old @survey.layout)
      and @survey.starting_sample == old @survey.starting_sample
  }
  claim every pub method except [raise_budget_to] { identical(@survey.plan, old @survey.plan) }

  // A value never changes by accident.
  claim every pub method except [correct] {
    every unit: Unit {
      if (old self).value_of(unit) is some(value) { identical(@value_of(unit), some(value)) }
    }
  }

// These are like Outcome and Shortfall.
pub type StratifiedOutcome = complete(StratifiedEstimate) | incomplete(StratifiedShortfall)
pub data StratifiedShortfall { unmeasured: List<Unit>, provisional: StratifiedEstimate? }

pub type SampleSizeError =
  | too_small(Stratum)
  | too_large(Stratum)
  | wrong_count(strata: Size, sizes: Size)

pub SampleSizeError is Shown {
  fn text(self) -> Text {
    match self {
      :too_small(stratum) => "stratum {stratum} needs at least 2 starting units, or all that it has"
      :too_large(stratum) => "the starting sample of stratum {stratum} is larger than the stratum"
      :wrong_count(strata, sizes) => "the number of sample sizes is {sizes}, and of strata {strata}"
    }
  }
}

// Starts a survey by drawing a simple random sample of the given size from each stratum in turn.
// `random_below(n)` has to return each of 0 to n - 1 with the same chance.
pub fn StratifiedSurvey.draw<E>(
  take layout: Layout,
  take strata: Strata,
  sample_sizes: [Size],
  plan: Plan,
  random_below: fn(Int) -> Int fails E,
) -> StratifiedSurvey fails E | StrataError | SampleSizeError | PlanError | BadRandomNumber {
  claim (fails StrataError(_) or fails SampleSizeError(_) or fails PlanError(_))
    == not can_start_stratified(old layout, old strata, sample_sizes, plan)
  claim if fails SampleSizeError(error) { error.is_true_of(sample_sizes, old strata) }
  claim if succeeds {
    result.sample_sizes == sample_sizes and result.is_new(old layout, old strata, plan)
  }

  stratification.check_unit_count(layout, strata.unit_count)
  check_sample_sizes(strata, sample_sizes)
  proof sizes_add_up(sample_sizes, strata.sizes)
  plan.check(sample_sizes.sum(), layout.unit_count)

  var sample = List<Unit>()
  for stratum, size in sample_sizes {
    invariant sample.size == sample_sizes[..stratum].sum() and has_no_repeats(sample)
    invariant every unit in sample { layout.has(unit) and strata.stratum_of(unit) < stratum }
    invariant every other, wanted in sample_sizes {
      count_in_stratum(sample, strata, other) == if other < stratum { wanted } else { 0 }
    }

    ranks = draw.without_replacement(strata.sizes[stratum], size, random_below)
    sample.extend(units_at(strata, stratum, ranks))
  }

  StratifiedSurvey { survey: Survey.from_sample(layout, sample, plan), strata, sample_sizes }
}

fn units_at(strata: Strata, stratum: Stratum, ranks: Set<Int>) -> List<Unit> {
  proved require 0 <= stratum < strata.sizes.size
  proved require every rank in ranks { 0 <= rank < strata.sizes[stratum] }

  claim result.size == ranks.size and has_no_repeats(result)
  claim every unit in result {
    0 <= unit < strata.unit_count and strata.stratum_of(unit) == stratum
  }

  claim every other: Stratum {
    count_in_stratum(result, strata, other) == if other == stratum { ranks.size } else { 0 }
  }

  ranks.keys().map(rank => strata.unit_at(stratum, rank))
}

// Starts a survey from a sample that was drawn earlier, with its units in any order. Unless each
// stratum had its own simple random sample, the estimate will be biased.
pub fn StratifiedSurvey.from_sample(
  take layout: Layout,
  take strata: Strata,
  sample: [Unit],
  plan: Plan,
) -> StratifiedSurvey fails StrataError | SampleSizeError | PlanError {
  spec counts = range_list(0, (old strata).sizes.size)
    .map(stratum => count_in_stratum(sample, old strata, stratum))

  claim succeeds
    == (can_start_stratified(old layout, old strata, counts, plan)
      and has_no_repeats(sample)
      and every unit in sample { (old layout).has(unit) })
  claim if fails SampleSizeError(error) { error.is_true_of(counts, old strata) }
  claim if succeeds {
    result.starting_sample() == sample and result.is_new(old layout, old strata, plan)
  }

  stratification.check_unit_count(layout, strata.unit_count)

  var sample_sizes = List.filled(strata.sizes.size, Size(0))
  for at, unit in sample {
    invariant sample_sizes.size == strata.sizes.size and sample_sizes.sum() == at
    invariant every stratum, size in sample_sizes {
      size == count_in_stratum(sample[..at], strata, stratum)
    }

    if not layout.has(unit) { fail PlanError.no_such_unit(unit) }
    sample_sizes[strata.stratum_of(unit)] += 1
  }

  prove sample_sizes == counts
  check_sample_sizes(strata, sample_sizes)
  proof sizes_add_up(sample_sizes, strata.sizes)
  StratifiedSurvey { survey: Survey.from_sample(layout, sample, plan), strata, sample_sizes }
}

fn check_sample_sizes(strata: Strata, sample_sizes: [Size]) fails SampleSizeError {
  claim succeeds == suit(sample_sizes, strata)
  claim if fails SampleSizeError(error) { error.is_true_of(sample_sizes, strata) }

  if sample_sizes.size != strata.sizes.size {
    fail :wrong_count(strata: strata.sizes.size, sizes: sample_sizes.size)
  }

  for stratum, size in sample_sizes {
    if size < min(2, strata.sizes[stratum]) { fail :too_small(stratum) }
    if size > strata.sizes[stratum] { fail :too_large(stratum) }
  }
}

// Each of these does just what Survey's field or method of the same name does.

pub fn StratifiedSurvey.plan(self) -> Plan { @survey.plan }

pub fn StratifiedSurvey.starting_sample(self) -> [Unit] { @survey.starting_sample }

pub fn StratifiedSurvey.request_count(self) -> Size { @survey.request_count }

pub fn StratifiedSurvey.request(edit self) -> Unit? {
  claim if result is some(unit) {
    (old @survey).needs(unit) and not (old @survey).was_requested(unit)
  }

  claim (result is none) == (old @survey).has_nothing_to_request()
  claim if old @request_count() < @starting_sample().size {
    result == @starting_sample()[old @request_count()]
  }

  claim every unit: Unit {
    @survey.was_requested(unit) == ((old @survey).was_requested(unit) or result == unit)
  }

  claim @request_count() == old @request_count() + if result is none { 0 } else { 1 }
  claim every unit: Unit { identical(@value_of(unit), (old self).value_of(unit)) }

  @survey.request()
}

pub fn StratifiedSurvey.record(edit self, unit: Unit, value: F64) fails RecordError {
  claim succeeds == ((old @survey).is_awaited(unit) and value.is_finite())
  claim if succeeds { @value_of(unit) == value } else { identical(self, old self) }
  claim if succeeds { @is_hit(unit) == (value >= @plan().threshold) }
  claim @request_count() == old @request_count()
  claim every other: Unit {
    @survey.was_requested(other) == (old @survey).was_requested(other)
  }

  claim every other: Unit {
    other == unit or identical(@value_of(other), (old self).value_of(other))
  }

  @survey.record(unit, value)
}

pub fn StratifiedSurvey.correct(edit self, unit: Unit, value: F64) fails CorrectionError {
  claim succeeds == (old @survey).can_correct(unit, value)
  claim if fails CorrectionError(error) { error.is_true_of(old @survey, unit, value) }
  claim if succeeds { @value_of(unit) == value } else { identical(self, old self) }
  claim if succeeds { @is_hit(unit) == (value >= @plan().threshold) }
  claim if (old self).value_of(unit) == value { identical(self, old self) }
  claim @request_count() == old @request_count()
  claim every other: Unit {
    @survey.was_requested(other) == (old @survey).was_requested(other)
  }

  claim every other: Unit {
    other == unit or identical(@value_of(other), (old self).value_of(other))
  }

  claim terminates
  claim never panics

  @survey.correct(unit, value)
}

pub fn StratifiedSurvey.run<E>(edit self, measure: fn(Unit) -> F64 fails E) fails E | RecordError {
  claim if succeeds { @survey.has_nothing_to_request() }
  claim if succeeds {
    every unit: Unit { @survey.is_awaited(unit) == (old @survey).is_awaited(unit) }
  }

  claim every unit: Unit {
    if (old @survey).was_requested(unit) { identical(@value_of(unit), (old self).value_of(unit)) }
  }

  @survey.run(measure)
}

pub fn StratifiedSurvey.raise_budget_to(edit self, budget: Size?) {
  claim if old @plan().budget is some(before) and budget is some(wanted) {
    @plan().budget == max(before, wanted)
  } else {
    @plan().budget is none
  }

  claim identical(@survey, Survey {
    ..old @survey,
    plan: Plan { ..old @plan(), budget: @plan().budget },
  })

  @survey.raise_budget_to(budget)
}

pub fn StratifiedSurvey.awaited(self) -> List<Unit> {
  claim has_no_repeats(result) and every unit: Unit { result.has(unit) == @survey.is_awaited(unit) }

  @survey.awaited()
}

pub fn StratifiedSurvey.value_of(self, unit: Unit) -> F64? { @survey.value_of(unit) }

pub fn StratifiedSurvey.is_hit(self, unit: Unit) -> Bool { @survey.is_hit(unit) }

// What the values so far say about the whole and each stratum. The survey can go on afterward.
pub fn StratifiedSurvey.outcome(self) -> StratifiedOutcome fails Overflow {
  claim if succeeds and result is :complete(found) { @survey.are_the_clusters(found.clusters) }
  claim if succeeds and result is :incomplete(shortfall) and shortfall.provisional is some(found) {
    @survey.are_the_clusters(found.clusters)
  }

  claim if succeeds and result is :incomplete(shortfall) {
    (shortfall.provisional is none)
      == (estimate.from_parts failed Overflow {}
        or any unit in @starting_sample() { @value_of(unit) is none })
  }

  claim if succeeds and result is :incomplete(shortfall) {
    has_no_repeats(shortfall.unmeasured) and every unit: Unit {
      shortfall.unmeasured.has(unit) == (@survey.needs(unit) and @value_of(unit) is none)
    }
  }

  // Whatever the values, a survey that still needs one is reported as incomplete.
  claim (succeeds and result is :incomplete(_))
    == any unit: Unit { @survey.needs(unit) and @value_of(unit) is none }

  findings = @survey.findings(clusters => {
    parts = @parts_of_each(clusters)
    estimate.from_parts(clusters, parts, @strata.sizes, @sample_sizes)
  })

  match take findings {
    :complete(found) => :complete(found)
    :incomplete(unmeasured, provisional) =>
      :incomplete(StratifiedShortfall { unmeasured, provisional })
  }
}

fn StratifiedSurvey.parts_of_each(self, clusters: [Cluster]) -> List<List<estimate.Part>> {
  proved require @survey.are_the_clusters(clusters)

  starting_strata = clusters.map(cluster => @strata.stratum_of(cluster.units[0]))
  List.filled_by(clusters.size, at => @parts_of(clusters[at], starting_strata[at]))
}

// Splits a cluster at the boundaries, and gives the parts in the order of their strata.
//
// It's given the first unit's stratum only for speed. With very many ranges, a search for a stratum
// mostly waits for memory, and most clusters have just that unit. In the caller's short loop the
// searches overlap, which makes a survey up to three times as fast.
fn StratifiedSurvey.parts_of(
  self,
  cluster: Cluster,
  starting_stratum: Stratum,
) -> List<estimate.Part> {
  proved require cluster.units.first() is some(start) and @strata.holds(starting_stratum, start)
  proved require every unit in cluster.units { @value_of(unit) is not none }

  claim every at in 1..result.size { result[at - 1].stratum < result[at].stratum }
  claim every unit in cluster.units {
    any part in result { @strata.holds(part.stratum, unit) }
  }

  claim every part in result {
    values = @values_in(cluster.units, part.stratum)
    part.size == values.size and identical(part.total, math.exact_sum(values))
  }

  var values_by_stratum = Map<Stratum, List<F64>>()
  for at, unit in cluster.units {
    invariant every earlier in cluster.units[..at] {
      any stratum, _ in values_by_stratum { @strata.holds(stratum, earlier) }
    }

    invariant every stratum: Stratum {
      identical(values_by_stratum.get(stratum) else [], @values_in(cluster.units[..at], stratum))
    }

    value = @value_of(unit) else panic("a cluster's units are all measured")
    own_stratum = if at == 0 { starting_stratum } else { @strata.stratum_of(unit) }
    values_by_stratum.get_or_insert(own_stratum, []).push(value)
  }

  var parts = values_by_stratum.map((stratum, values) => {
    estimate.Part { stratum, size: values.size, total: math.exact_sum(values) }
  })

  parts.sort_by_int(part => part.stratum)
  parts
}

// The claims above are written in terms of these definitions.

// Each stratum has a sample size, which is at least 2 or else all of its units.
pub spec fn suit(sample_sizes: [Int], strata: Strata) -> Bool {
  sample_sizes.size == strata.sizes.size and every stratum, size in sample_sizes {
    2 <= size <= strata.sizes[stratum] or size == strata.sizes[stratum]
  }
}

pub spec fn can_start_stratified(
  layout: Layout,
  strata: Strata,
  sample_sizes: [Int],
  plan: Plan,
) -> Bool {
  strata.unit_count == layout.unit_count
    and suit(sample_sizes, strata)
    and (if plan.budget is some(budget) { budget >= sample_sizes.sum() })
    and not plan.threshold.is_nan()
}

pub spec fn count_in_stratum(units: [Unit], strata: Strata, stratum: Stratum) -> Int {
  units.count(unit => strata.holds(stratum, unit))
}

pub spec fn SampleSizeError.is_true_of(self, sample_sizes: [Int], strata: Strata) -> Bool {
  match self {
    :too_small(at) => 0 <= at < min(sample_sizes.size, strata.sizes.size)
      and sample_sizes[at] < 2
      and sample_sizes[at] < strata.sizes[at]
    :too_large(at) =>
      0 <= at < min(sample_sizes.size, strata.sizes.size) and sample_sizes[at] > strata.sizes[at]
    :wrong_count(_, _) => sample_sizes.size != strata.sizes.size
  }
}

// The survey has these terms, and hasn't requested anything.
pub spec fn StratifiedSurvey.is_new(self, layout: Layout, strata: Strata, plan: Plan) -> Bool {
  identical(@survey.layout, layout)
    and identical(@strata, strata)
    and identical(@survey.plan, plan)
    and @survey.request_count == 0
}

spec fn StratifiedSurvey.values_in(self, units: [Unit], stratum: Stratum) -> [F64] {
  units.filter(unit => @strata.holds(stratum, unit)).map(unit => @value_of(unit) else 0.0)
}
