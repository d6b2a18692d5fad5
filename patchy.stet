// Adaptive cluster sampling, which estimates the total of something rare and patchy.
//
// A survey asks for a random starting sample of units, and then for the neighbors of every hit,
// which is a unit whose value meets the threshold. The caller does the measuring.

pub module

part src/corrections, src/stratified, proofs/clusters, proofs/corrections, proofs/sample_sizes

import math
import ./src/draw
import ./src/estimate
import ./src/layout as layouts
import ./src/strata as stratification

pub type Unit = layouts.Unit
pub type Layout = layouts.Layout
pub type Contact = layouts.Contact
pub type LayoutError = layouts.LayoutError
pub type BadRandomNumber = draw.BadRandomNumber
pub type Cluster = estimate.Cluster
pub type Estimate = estimate.Estimate
pub type Overflow = estimate.Overflow
pub type Stratum = stratification.Stratum
pub type Strata = stratification.Strata
pub type StrataError = stratification.StrataError
pub type Figure = estimate.Figure
pub type StratifiedEstimate = estimate.StratifiedEstimate

pub data Plan {
  threshold: F64,        // A unit is a hit if its value is at least this.
  budget: Size? = none,  // The most units to request, counting the starting sample.
}

// A result is complete once the starting sample is measured and every patch is enclosed.
pub type Outcome = complete(Estimate) | incomplete(Shortfall)

pub data Shortfall {
  // The units that are needed and have no value. Measuring them may lead to more.
  unmeasured: List<Unit>,

  // This treats each open patch as if it ended where the measuring did, so it may be biased either
  // way. It's none until the starting sample is measured, and while it's too large for an F64.
  provisional: Estimate?,
}

pub type PlanError =
  | sample_too_small
  | sample_too_large
  | budget_too_small
  | threshold_is_nan
  | no_such_unit(Unit)
  | repeated_unit(Unit)

pub PlanError is Shown {
  fn text(self) -> Text {
    match self {
      :sample_too_small => "a standard error needs a starting sample of at least 2 units"
      :sample_too_large => "the starting sample is larger than the population"
      :budget_too_small => "the budget doesn't cover the starting sample"
      :threshold_is_nan => "the threshold isn't a number"
      :no_such_unit(unit) => "the layout has no unit {unit}"
      :repeated_unit(unit) => "unit {unit} is in the starting sample twice"
    }
  }
}

pub type RecordError = not_requested(Unit) | already_recorded(Unit) | not_finite(Unit)

pub RecordError is Shown {
  fn text(self) -> Text {
    match self {
      :not_requested(unit) => "unit {unit} hasn't been requested"
      :already_recorded(unit) => "unit {unit} already has a value"
      :not_finite(unit) => "the value for unit {unit} isn't finite"
    }
  }
}

// How far a unit that the survey needs has got.
type Status = queued | awaited | measured(F64)

pub type Survey {
  layout: Layout,
  pub readonly plan: Plan,
  pub readonly starting_sample: List<Unit>,
  pub readonly request_count: Size,

  // Each unit that's needed or was requested, in the order that it's requested.
  statuses: Map<Unit, Status>,

  // The units that are awaited, each with the number of requests that came before its own.
  out: Map<Unit, Size> = Map(),

  // The units that were requested, but that a correction has cut off from the starting sample.
  cut_off: Set<Unit> = Set(),

  // The hits that count, in an order that shows how the starting sample leads to each.
  trail: ProofOnly<List<Unit>> = proof_only([]),
}
  claim @request_count <= @statuses.size <= @layout.unit_count
  claim every at in 0..@statuses.size {
    (@statuses.value_at(at) is :queued) == (at >= @request_count)
  }
  claim every unit: Unit { @out.has(unit) == @is_awaited(unit) }
  claim if @plan.budget is some(budget) {
    @request_count <= budget and @starting_sample.size <= budget
  }

  // The units that are needed are the starting sample and the neighbors of the hits that count. Any
  // other was requested before a correction cut it off.
  claim every at, unit in @starting_sample { @statuses.position(unit) == at }
  claim every unit: Unit {
    @needs(unit) == (@statuses.has(unit) and not @cut_off.has(unit))
  }
  claim every unit: Unit {
    if @statuses.has(unit) { @layout.has(unit) }
  }
  claim every unit: Unit {
    if @cut_off.has(unit) { @was_requested(unit) }
  }

  // Every hit that counts leads back to a starting unit.
  claim @is_trail(@trail) and every unit: Unit { @trail.has(unit) == @is_counted_hit(unit) }

  // A request is never forgotten, and the survey keeps to the terms that it was given.
  claim every pub method {
    every unit: Unit {
      if (old self).was_requested(unit) { @was_requested(unit) }
    }
  }
  claim every pub method {
    identical(@layout, old @layout) and @starting_sample == old @starting_sample
  }
  claim every pub method except [raise_budget_to] { identical(@plan, old @plan) }

  // A value never changes by accident.
  claim every pub method except [correct] {
    every unit: Unit {
      if (old self).value_of(unit) is some(value) { identical(@value_of(unit), some(value)) }
    }
  }

// Starts a survey by drawing `sample_size` different units. `random_below(n)` has to return each of
// 0 to n - 1 with the same chance.
pub fn Survey.draw<E>(
  take layout: Layout,
  sample_size: Size,
  plan: Plan,
  random_below: fn(Int) -> Int fails E,
) -> Survey fails E | PlanError | BadRandomNumber {
  claim (fails PlanError(_)) == not can_start(old layout, sample_size, plan)
  claim if succeeds {
    result.starting_sample.size == sample_size and result.request_count == 0
  }

  claim if succeeds {
    identical(result.plan, plan) and identical(result.layout, old layout)
  }

  if sample_size > layout.unit_count { fail PlanError.sample_too_large }
  plan.check(sample_size, layout.unit_count)
  sample = draw.without_replacement(layout.unit_count, sample_size, random_below)
  Survey.from_sample(layout, sample.keys(), plan)
}

// Starts a survey from a sample that was drawn earlier. Unless that was a simple random sample, the
// estimate will be biased.
pub fn Survey.from_sample(take layout: Layout, sample: [Unit], plan: Plan) -> Survey
    fails PlanError {
  claim succeeds
    == (can_start(old layout, sample.size, plan)
      and has_no_repeats(sample)
      and every unit in sample { (old layout).has(unit) })

  claim if succeeds {
    result.starting_sample == sample and result.request_count == 0
  }

  claim if succeeds {
    every unit: Unit {
      not result.was_requested(unit) and result.value_of(unit) is none
    }
  }

  claim if succeeds {
    identical(result.plan, plan) and identical(result.layout, old layout)
  }

  plan.check(sample.size, layout.unit_count)

  var statuses = Map<Unit, Status>()
  for at, unit in sample {
    invariant statuses.keys() == sample[..at]

    if not layout.has(unit) { fail :no_such_unit(unit) }
    if statuses.has(unit) { fail :repeated_unit(unit) }
    statuses[unit] = :queued
  }

  proof pigeonhole_in_range(sample, unit => unit, 0, layout.unit_count)
  Survey { layout, plan, starting_sample: sample, request_count: 0, statuses }
}

fn Plan.check(self, sample_size: Size, unit_count: Size) fails PlanError {
  if @threshold.is_nan() { fail :threshold_is_nan }
  if sample_size < min(2, unit_count) { fail :sample_too_small }
  if @budget is some(budget) and budget < sample_size { fail :budget_too_small }
}

// Returns the next unit to measure, and charges it to the budget. Several may be awaited at once.
// Returns none if the budget is spent, or if no more are needed until another value is recorded.
pub fn Survey.request(edit self) -> Unit? {
  claim if result is some(unit) {
    (old self).needs(unit) and not (old self).was_requested(unit) and @layout.has(unit)
  }

  claim (result is none) == (old self).has_nothing_to_request()

  // The starting sample comes first, so any budget covers it.
  claim if old @request_count < @starting_sample.size {
    result == @starting_sample[old @request_count]
  }

  claim every unit: Unit {
    @was_requested(unit) == ((old self).was_requested(unit) or result == unit)
  }

  claim @request_count == old @request_count + if result is none { 0 } else { 1 }
  claim every unit: Unit { identical(@value_of(unit), (old self).value_of(unit)) }

  if @request_count == @statuses.size or @plan.budget == @request_count { return none }
  unit = @statuses.key_at(@request_count)
  @statuses[unit] = :awaited
  @out[unit] = @request_count
  @request_count += 1
  unit
}

// Records the value of a unit that was requested. If it's a hit that isn't cut off, its neighbors
// are needed too.
pub fn Survey.record(edit self, unit: Unit, value: F64) fails RecordError {
  claim succeeds
    == ((old self).was_requested(unit) and (old self).value_of(unit) is none and value.is_finite())
  claim if succeeds { @value_of(unit) == value } else { identical(self, old self) }
  claim if succeeds { @is_hit(unit) == (value >= @plan.threshold) }
  claim @request_count == old @request_count
  claim every other: Unit { @was_requested(other) == (old self).was_requested(other) }
  claim every other: Unit {
    other == unit or identical(@value_of(other), (old self).value_of(other))
  }

  match @statuses.get(unit) {
    none | some(:queued) => fail :not_requested(unit)
    some(:measured(_)) => fail :already_recorded(unit)
    some(:awaited) => {}
  }

  if not value.is_finite() { fail :not_finite(unit) }
  @set_value(unit, value)
}

// Gives a unit a value that cuts nothing off, and follows it if that makes it a hit that counts.
fn Survey.set_value(edit self, unit: Unit, value: F64) {
  proved require @was_requested(unit)
  proved require not @is_counted_hit(unit) or value >= @plan.threshold

  claim identical(@value_of(unit), some(value))
  claim every other: Unit { @was_requested(other) == (old self).was_requested(other) }
  claim every other: Unit {
    other == unit or identical(@value_of(other), (old self).value_of(other))
  }

  spec before = self
  was_hit = @is_hit(unit)
  @statuses[unit] = :measured(value)
  @out.swap_remove(unit)
  if was_hit or not (value >= @plan.threshold) or @cut_off.has(unit) { return }

  hits = follow(unit, @layout, @plan.threshold, edit @statuses, edit @cut_off)
  proof before.trail_grows(hits)
  @trail = proof_only(@trail + hits)
  proof pigeonhole_in_range(@statuses.keys(), needed => needed, 0, @layout.unit_count)
}

// Queues a hit's new neighbors. Any that were cut off count again, and the hits among those are
// followed in turn. Returns the hits that it followed.
fn follow(
  hit: Unit,
  layout: Layout,
  threshold: F64,
  edit statuses: Map<Unit, Status>,
  edit cut_off: Set<Unit>,
) -> List<Unit> {
  proved require layout.has(hit)

  claim result.first() == hit and is_connected(layout, result)
  claim every unit in result { layout.has(unit) }
  claim only_queues(old statuses, statuses)
  claim every unit: Unit {
    statuses.has(unit) == ((old statuses).has(unit) or is_beside(layout, unit, result))
  }

  claim every unit: Unit {
    cut_off.has(unit) == ((old cut_off).has(unit) and not is_beside(layout, unit, result))
  }

  claim every unit: Unit {
    result.has(unit)
      == (unit == hit
        or ((old cut_off).has(unit)
          and not cut_off.has(unit)
          and meets(old statuses, unit, threshold)))
  }

  claim terminates
  claim never panics

  var hits: List<Unit> = [hit], explored = 0
  while explored < hits.size {
    decreases cut_off.size + hits.size - explored

    // The claims above hold of the hits so far, and of the neighbors of those that were explored.
    invariant explored <= hits.size and hits.first() == hit and is_connected(layout, hits)
    invariant every unit in hits { layout.has(unit) }
    invariant only_queues(old statuses, statuses)
    invariant every unit: Unit {
      statuses.has(unit) == ((old statuses).has(unit) or is_beside(layout, unit, hits[..explored]))
    }

    invariant every unit: Unit {
      cut_off.has(unit)
        == ((old cut_off).has(unit) and not is_beside(layout, unit, hits[..explored]))
    }

    invariant every unit: Unit {
      hits.has(unit)
        == (unit == hit
          or ((old cut_off).has(unit)
            and not cut_off.has(unit)
            and meets(old statuses, unit, threshold)))
    }

    neighbors = layout.neighbors(hits[explored])
    enqueue(edit statuses, neighbors)
    hits.append(take_back(edit cut_off, neighbors, statuses, threshold))
    explored += 1
  }

  hits
}

// Takes these units out of those that are cut off, and returns any hits that it took.
fn take_back(
  edit cut_off: Set<Unit>,
  units: [Unit],
  statuses: Map<Unit, Status>,
  threshold: F64,
) -> List<Unit> {
  claim cut_off.size + result.size <= old cut_off.size
  claim every unit: Unit {
    cut_off.has(unit) == ((old cut_off).has(unit) and not units.has(unit))
  }

  claim every unit: Unit {
    result.has(unit)
      == ((old cut_off).has(unit) and units.has(unit) and meets(statuses, unit, threshold))
  }

  var hits = List<Unit>()
  for unit in units {
    if cut_off.swap_remove(unit) and meets(statuses, unit, threshold) { hits.push(unit) }
  }

  hits
}

fn meets(statuses: Map<Unit, Status>, unit: Unit, threshold: F64) -> Bool {
  statuses.get(unit) is some(:measured(value)) and value >= threshold
}

// Queues the units that are new, behind those that are already known.
fn enqueue(edit statuses: Map<Unit, Status>, units: [Unit]) {
  claim only_queues(old statuses, statuses)
  claim every unit: Unit {
    statuses.has(unit) == ((old statuses).has(unit) or units.has(unit))
  }

  for unit in units {
    if not statuses.has(unit) { statuses[unit] = :queued }
  }
}

// Requests, measures and records units until there's none to request. If it fails, the unit that it
// was on stays awaited, and only `record` can supply its value.
pub fn Survey.run<E>(edit self, measure: fn(Unit) -> F64 fails E) fails E | RecordError {
  claim if succeeds { @has_nothing_to_request() }

  // Each unit that it requests gets a value, and those that were already out are left alone.
  claim if succeeds {
    every unit: Unit { @is_awaited(unit) == (old self).is_awaited(unit) }
  }

  claim every unit: Unit {
    if (old self).was_requested(unit) { identical(@value_of(unit), (old self).value_of(unit)) }
  }

  while @request() is some(unit) {
    decreases @layout.unit_count - @request_count

    @record(unit, measure(unit))
  }
}

// Allows this many requests in all, or any number for none. It never lowers the budget.
pub fn Survey.raise_budget_to(edit self, budget: Size?) {
  claim if old @plan.budget is some(before) and budget is some(wanted) {
    @plan.budget == max(before, wanted)
  } else {
    @plan.budget is none
  }

  claim identical(@plan.threshold, old @plan.threshold)
  claim identical(@statuses, old @statuses) and @request_count == old @request_count

  current = @plan.budget else return
  @plan.budget = if budget is some(wanted) { max(current, wanted) } else { none }
}

// The units that have been requested and have no value yet, in the order of their requests.
pub fn Survey.awaited(self) -> List<Unit> {
  claim has_no_repeats(result) and every unit: Unit { result.has(unit) == @is_awaited(unit) }

  var entries = @out.entry_list()
  entries.sort_by_int(entry => entry.value)
  entries.map(entry => entry.key)
}

pub fn Survey.value_of(self, unit: Unit) -> F64? {
  if @statuses.get(unit) is some(:measured(value)) { value } else { none }
}

// Whether a unit has been measured, and met the threshold. One that's cut off may still be a hit.
pub fn Survey.is_hit(self, unit: Unit) -> Bool {
  @value_of(unit) is some(value) and value >= @plan.threshold
}

// What the values so far say about the total. The survey can go on afterward.
pub fn Survey.outcome(self) -> Outcome fails Overflow {
  claim if succeeds and result is :complete(found) { @are_the_clusters(found.clusters) }
  claim if succeeds and result is :incomplete(shortfall) and shortfall.provisional is some(found) {
    @are_the_clusters(found.clusters)
  }

  claim if succeeds and result is :incomplete(shortfall) {
    (shortfall.provisional is none)
      == (estimate.from_clusters failed Overflow {}
        or any unit in @starting_sample { @value_of(unit) is none })
  }

  claim if succeeds and result is :incomplete(shortfall) {
    has_no_repeats(shortfall.unmeasured) and every unit: Unit {
      shortfall.unmeasured.has(unit) == (@needs(unit) and @value_of(unit) is none)
    }
  }

  // Whatever the values, a survey that still needs one is reported as incomplete.
  claim (succeeds and result is :incomplete(_))
    == any unit: Unit { @needs(unit) and @value_of(unit) is none }

  unmeasured = @unmeasured()
  if not @is_starting_sample_measured() {
    return :incomplete(Shortfall { unmeasured, provisional: none })
  }

  clusters = @clusters()
  found = estimate.from_clusters(clusters, @layout.unit_count, @starting_sample.size) catch e {
    if unmeasured.is_empty() { fail e }

    // The final figures may still fit, since a patch's weight falls as more of it is found.
    return :incomplete(Shortfall { unmeasured, provisional: none })
  }

  if unmeasured.is_empty() { return :complete(found) }
  :incomplete(Shortfall { unmeasured, provisional: found })
}

fn Survey.unmeasured(self) -> List<Unit> {
  @statuses.keys().filter(unit => @value_of(unit) is none and not @cut_off.has(unit))
}

fn Survey.is_starting_sample_measured(self) -> Bool {
  not @starting_sample.any(unit => @value_of(unit) is none)
}

// The clusters that the starting sample landed in. Any other bordering unit is left out, because
// its chance of being requested depends on patches that may not have been found.
fn Survey.clusters(self) -> List<Cluster> {
  proved require every unit in @starting_sample { @value_of(unit) is not none }

  claim @are_the_clusters(result)
  claim terminates
  claim never panics

  var clusters = List<Cluster>(), counted = Set<Unit>()
  for at, start in @starting_sample {
    invariant @may_count(clusters)
    invariant every cluster in clusters { @is_whole(cluster.units) and @has_its_total(cluster) }
    invariant every unit: Unit { counted.has(unit) == is_counted(clusters, unit) }
    invariant every unit in @starting_sample[..at] { counted.has(unit) }
    invariant @has_whole_patches(counted)

    if not counted.add(start) { continue }
    units: List<Unit> = if @is_hit(start) { @patch_around(start, edit counted) } else { [start] }
    prove if @is_hit(start) {
      every unit in units { @is_counted_hit(unit) }
    } by {
      @counts_chain(units, units.size)
    }

    prove every unit in units { @value_of(unit) is not none }
    values = units.map(unit => @value_of(unit) else panic("a cluster's units are all measured"))
    clusters.push(Cluster { units, total: math.exact_sum(values) })
  }

  proof @has_hits_of_trail(counted, @trail.size)
  clusters
}

// Returns `start` and the hits that are connected to it, and adds those to `counted`.
fn Survey.patch_around(self, start: Unit, edit counted: Set<Unit>) -> List<Unit> {
  proved require counted.has(start) and @is_hit(start)

  claim @are_new_hits(result, start, old counted, counted)
  claim result.first() == start and is_connected(@layout, result)
  claim every unit in result { @has_hits_around(unit, counted) }

  var patch: List<Unit> = [start], explored = 0
  while explored < patch.size {
    decreases @layout.unit_count - explored
    invariant @are_new_hits(patch, start, old counted, counted)
    invariant patch.first() == start and is_connected(@layout, patch)
    invariant explored <= patch.size
      and every unit in patch[..explored] { @has_hits_around(unit, counted) }

    proof pigeonhole_in_range(patch, unit => unit, 0, @layout.unit_count)
    spec before = patch
    neighbors = @layout.neighbors(patch[explored])
    for at, neighbor in neighbors {
      invariant before.is_prefix_of(patch)
      invariant every unit in before[..explored] { @has_hits_around(unit, counted) }
      invariant every other in neighbors[..at] { not @is_hit(other) or counted.has(other) }

      if @is_hit(neighbor) and counted.add(neighbor) { patch.push(neighbor) }
    }

    explored += 1
  }

  patch
}

// The claims above are written in terms of these definitions.

// `needs_all_but_the_cut_off` shows that this is true of just the units that aren't cut off.
pub spec fn Survey.needs(self, unit: Unit) -> Bool {
  @starting_sample.has(unit)
    or any hit: Unit { @is_counted_hit(hit) and @layout.borders(hit, unit) }
}

pub spec fn Survey.is_counted_hit(self, unit: Unit) -> Bool {
  @is_hit(unit) and not @cut_off.has(unit)
}

pub spec fn Survey.was_requested(self, unit: Unit) -> Bool {
  @statuses.get(unit) is some(:awaited | :measured(_))
}

pub spec fn Survey.is_awaited(self, unit: Unit) -> Bool {
  @was_requested(unit) and @value_of(unit) is none
}

// Either the budget is spent, or every unit that's needed so far has been requested.
pub spec fn Survey.has_nothing_to_request(self) -> Bool {
  @plan.budget == @request_count or every unit: Unit {
    if @needs(unit) { @was_requested(unit) }
  }
}

// Whether a starting sample of this size suits the layout and the plan.
pub spec fn can_start(layout: Layout, sample_size: Int, plan: Plan) -> Bool {
  (2 <= sample_size <= layout.unit_count or sample_size == layout.unit_count)
    and (plan.budget else sample_size) >= sample_size
    and not plan.threshold.is_nan()
}

// Every hit that counts and every starting unit is in just one cluster, and no other unit is in
// any.
pub spec fn Survey.are_the_clusters(self, clusters: [Cluster]) -> Bool {
  @may_count(clusters)
    and (every unit: Unit {
      if @is_counted_hit(unit) or @starting_sample.has(unit) { is_counted(clusters, unit) }
    })
    and every cluster in clusters { @is_whole(cluster.units) and @has_its_total(cluster) }
}

spec fn is_counted(clusters: [Cluster], unit: Unit) -> Bool {
  any cluster in clusters { cluster.units.has(unit) }
}

// A cluster begins with a starting unit. It's that unit alone if it's below the threshold, and
// otherwise the whole of its patch.
pub spec fn Survey.is_whole(self, units: [Unit]) -> Bool {
  start = units.first() else return false
  @starting_sample.has(start) and if @is_hit(start) { @is_patch(units) } else { units.size == 1 }
}

// The units are connected hits, and no other hit borders them.
pub spec fn Survey.is_patch(self, units: [Unit]) -> Bool {
  is_connected(@layout, units) and every unit in units {
    @is_hit(unit) and every other: Unit {
      if @is_hit(other) and @layout.borders(unit, other) { units.has(other) }
    }
  }
}

spec fn is_connected(layout: Layout, units: [Unit]) -> Bool {
  every at in 1..units.size {
    any earlier in 0..at { layout.borders(units[earlier], units[at]) }
  }
}

// Each of the cluster's units has a value, and its total is their sum, rounded once.
pub spec fn Survey.has_its_total(self, cluster: Cluster) -> Bool {
  (every unit in cluster.units { @value_of(unit) is not none })
    and identical(
      cluster.total,
      math.exact_sum(cluster.units.map(unit => @value_of(unit) else 0.0)),
    )
}

// An estimate has only starting units and hits that aren't cut off, and has none twice.
pub spec fn Survey.may_count(self, clusters: [Cluster]) -> Bool {
  every at, cluster in clusters {
    has_no_repeats(cluster.units) and every unit in cluster.units {
      (@is_counted_hit(unit) or @starting_sample.has(unit))
        and every earlier in 0..at { not clusters[earlier].units.has(unit) }
    }
  }
}

spec fn has_no_repeats(units: [Unit]) -> Bool {
  every i in 0..units.size {
    every j in 0..i { units[i] != units[j] }
  }
}
