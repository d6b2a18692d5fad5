// A survey's state, and the calls that start it, make its requests and record their values.

part of patchy

// How far a unit's measuring has got. A queued unit is always needed, but one that's awaited or
// measured may have been cut off since it was requested.
type Status = queued | awaited | measured(F64)

pub type Survey {
  layout: Layout,
  pub readonly plan: Plan,
  pub readonly starting_sample: List<Unit>,
  pub readonly request_count: Size,

  // Each unit that's needed or was requested, in the order that it's requested.
  statuses: Map<Unit, Status>,

  // The units that are awaited, each with the number of requests that came before its own. This
  // repeats what `statuses` says, so that `awaited` doesn't have to look through every unit.
  awaited_turns: Map<Unit, Size> = Map(),

  // The units that were requested, and are now cut off. Any other that's cut off has no status.
  cut_off_requests: Set<Unit> = Set(),

  // The hits that count, in an order that shows how the starting sample leads to each.
  counted_hits: ProofOnly<List<Unit>> = proof_only([]),
}
  claim @request_count <= @statuses.size <= @layout.unit_count
  claim every at in 0..@statuses.size {
    (@statuses.value_at(at) is :queued) == (at >= @request_count)
  }
  claim every unit: Unit { @awaited_turns.has(unit) == @is_awaited(unit) }
  claim if @plan.budget is some(budget) {
    @request_count <= budget and @starting_sample.size <= budget
  }

  // The units that are needed are the starting sample and the neighbors of the hits that count. Any
  // other was requested before a correction cut it off.
  claim every at, unit in @starting_sample { @statuses.position(unit) == at }
  claim every unit: Unit {
    @needs(unit) == (@statuses.has(unit) and not @cut_off_requests.has(unit))
  }
  claim every unit: Unit {
    if @statuses.has(unit) { @layout.has(unit) }
  }
  claim every unit: Unit {
    if @cut_off_requests.has(unit) { @was_requested(unit) }
  }

  // Every hit that counts leads back to a starting unit.
  claim @spreads_from_sample(@counted_hits)
    and every unit: Unit { @counted_hits.has(unit) == @is_counted_hit(unit) }

  // A request is never forgotten, and the survey keeps to the terms that it was given.
  claim every pub method {
    every unit: Unit {
      if (old self).was_requested(unit) { @was_requested(unit) }
    }
  }
  claim every pub method {
    identical(@layout, old @layout) and @starting_sample == old @starting_sample
  }
  claim every pub method except [raise_budget_to] { identical(@plan, old @plan) }

  // A value never changes by accident.
  claim every pub method except [correct] {
    every unit: Unit {
      if (old self).value_of(unit) is some(value) { identical(@value_of(unit), some(value)) }
    }
  }

// Starts a survey by drawing `sample_size` different units. `random_below(n)` has to return each of
// 0 to n - 1 with the same chance.
pub fn Survey.draw<E>(
  take layout: Layout,
  sample_size: Size,
  plan: Plan,
  random_below: fn(Int) -> Int fails E,
) -> Survey fails E | PlanError | BadRandomNumber {
  claim (fails PlanError(_)) == not can_start(old layout, sample_size, plan)
  claim if succeeds {
    result.starting_sample.size == sample_size and result.request_count == 0
  }

  claim if succeeds {
    identical(result.plan, plan) and identical(result.layout, old layout)
  }

  if sample_size > layout.unit_count { fail PlanError.sample_too_large }
  plan.check(sample_size, layout.unit_count)
  sample = draw.without_replacement(layout.unit_count, sample_size, random_below)
  Survey.from_sample(layout, sample.keys(), plan)
}

// Starts a survey from a sample that was drawn earlier. Unless that was a simple random sample, the
// estimate will be biased.
pub fn Survey.from_sample(take layout: Layout, sample: [Unit], plan: Plan) -> Survey
    fails PlanError {
  claim succeeds
    == (can_start(old layout, sample.size, plan)
      and has_no_repeats(sample)
      and every unit in sample { (old layout).has(unit) })

  claim if succeeds {
    result.starting_sample == sample and result.request_count == 0
  }

  claim if succeeds {
    every unit: Unit {
      not result.was_requested(unit) and result.value_of(unit) is none
    }
  }

  claim if succeeds {
    identical(result.plan, plan) and identical(result.layout, old layout)
  }

  plan.check(sample.size, layout.unit_count)

  var statuses = Map<Unit, Status>()
  for at, unit in sample {
    invariant statuses.keys() == sample[..at]

    if not layout.has(unit) { fail :no_such_unit(unit) }
    if statuses.has(unit) { fail :repeated_unit(unit) }
    statuses[unit] = :queued
  }

  proof pigeonhole_in_range(sample, unit => unit, 0, layout.unit_count)
  Survey { layout, plan, starting_sample: sample, request_count: 0, statuses }
}

fn Plan.check(self, sample_size: Size, unit_count: Size) fails PlanError {
  if @threshold.is_nan() { fail :threshold_is_nan }
  if sample_size < min(2, unit_count) { fail :sample_too_small }
  if @budget is some(budget) and budget < sample_size { fail :budget_too_small }
}

// Returns the next unit to measure, and charges it to the budget. Several may be awaited at once.
// Returns none if the budget is spent, or if no more are needed until another value is recorded.
pub fn Survey.request(edit self) -> Unit? {
  claim if result is some(unit) {
    (old self).needs(unit) and not (old self).was_requested(unit) and @layout.has(unit)
  }

  claim (result is none) == (old self).has_nothing_to_request()

  // The starting sample comes first, so any budget covers it.
  claim if old @request_count < @starting_sample.size {
    result == @starting_sample[old @request_count]
  }

  claim every unit: Unit {
    @was_requested(unit) == ((old self).was_requested(unit) or result == unit)
  }

  claim @request_count == old @request_count + if result is none { 0 } else { 1 }
  claim every unit: Unit { identical(@value_of(unit), (old self).value_of(unit)) }

  if @request_count == @statuses.size or @plan.budget == @request_count { return none }
  unit = @statuses.key_at(@request_count)
  @statuses[unit] = :awaited
  @awaited_turns[unit] = @request_count
  @request_count += 1
  unit
}

// Records the value of a unit that was requested. If it's a hit that isn't cut off, its neighbors
// are needed too.
pub fn Survey.record(edit self, unit: Unit, value: F64) fails RecordError {
  claim succeeds
    == ((old self).was_requested(unit) and (old self).value_of(unit) is none and value.is_finite())
  claim if succeeds { @value_of(unit) == value } else { identical(self, old self) }
  claim if succeeds { @is_hit(unit) == (value >= @plan.threshold) }
  claim @request_count == old @request_count
  claim every other: Unit { @was_requested(other) == (old self).was_requested(other) }
  claim every other: Unit {
    other == unit or identical(@value_of(other), (old self).value_of(other))
  }

  match @statuses.get(unit) {
    none | some(:queued) => fail :not_requested(unit)
    some(:measured(_)) => fail :already_recorded(unit)
    some(:awaited) => {}
  }

  if not value.is_finite() { fail :not_finite(unit) }
  @set_value(unit, value)
}

// Requests, measures and records units until there's none to request. If it fails, the unit that it
// was on stays awaited, and only `record` can supply its value.
pub fn Survey.run<E>(edit self, measure: fn(Unit) -> F64 fails E) fails E | RecordError {
  claim if succeeds { @has_nothing_to_request() }

  // Each unit that it requests gets a value, and those that were already out are left alone.
  claim if succeeds {
    every unit: Unit { @is_awaited(unit) == (old self).is_awaited(unit) }
  }

  claim every unit: Unit {
    if (old self).was_requested(unit) { identical(@value_of(unit), (old self).value_of(unit)) }
  }

  while @request() is some(unit) {
    decreases @layout.unit_count - @request_count

    @record(unit, measure(unit))
  }
}

// Allows this many requests in all, or any number for none. It never lowers the budget.
pub fn Survey.raise_budget_to(edit self, budget: Size?) {
  claim if old @plan.budget is some(before) and budget is some(wanted) {
    @plan.budget == max(before, wanted)
  } else {
    @plan.budget is none
  }

  claim identical(@plan.threshold, old @plan.threshold)
  claim identical(@statuses, old @statuses) and @request_count == old @request_count

  current = @plan.budget else return
  @plan.budget = if budget is some(wanted) { max(current, wanted) } else { none }
}

// The units that have been requested and have no value yet, in the order of their requests.
pub fn Survey.awaited(self) -> List<Unit> {
  claim has_no_repeats(result) and every unit: Unit { result.has(unit) == @is_awaited(unit) }

  var entries = @awaited_turns.entry_list()
  entries.sort_by_int(entry => entry.value)
  entries.map(entry => entry.key)
}

pub fn Survey.value_of(self, unit: Unit) -> F64? {
  if @statuses.get(unit) is some(:measured(value)) { value } else { none }
}

// Whether a unit has been measured, and met the threshold. One that's cut off may still be a hit.
pub fn Survey.is_hit(self, unit: Unit) -> Bool {
  claim result == (@value_of(unit) is some(value) and value >= @plan.threshold)

  is_hit_in(@statuses, unit, @plan.threshold)
}

// `follow` asks this while a survey's claims don't hold, so it can't be a method.
fn is_hit_in(statuses: Map<Unit, Status>, unit: Unit, threshold: F64) -> Bool {
  statuses.get(unit) is some(:measured(value)) and meets(value, threshold)
}

// The claims write this test out for themselves, so that they'd catch a slip in it.
fn meets(value: F64, threshold: F64) -> Bool { value >= threshold }

// The claims above are written in terms of these definitions.

pub spec fn Survey.was_requested(self, unit: Unit) -> Bool {
  @statuses.get(unit) is some(:awaited | :measured(_))
}

pub spec fn Survey.is_awaited(self, unit: Unit) -> Bool {
  @was_requested(unit) and @value_of(unit) is none
}

// Either the budget is spent, or every unit that's needed so far has been requested.
pub spec fn Survey.has_nothing_to_request(self) -> Bool {
  @plan.budget == @request_count or every unit: Unit {
    if @needs(unit) { @was_requested(unit) }
  }
}

// Whether a starting sample of this size suits the layout and the plan.
pub spec fn can_start(layout: Layout, sample_size: Int, plan: Plan) -> Bool {
  (2 <= sample_size <= layout.unit_count or sample_size == layout.unit_count)
    and (plan.budget else sample_size) >= sample_size
    and not plan.threshold.is_nan()
}

spec fn has_no_repeats(units: [Unit]) -> Bool {
  every i in 0..units.size {
    every j in 0..i { units[i] != units[j] }
  }
}
