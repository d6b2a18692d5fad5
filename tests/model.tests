// Takes a survey through any order of requests, answers, corrections and budget raises, as several
// crews would. After each step, it's compared with a slow model that's written from the spec.
import random
import patchy {
  CorrectionError, Estimate, Layout, Outcome, Overflow, Plan, RecordError, Shortfall, Strata,
  StratifiedEstimate, StratifiedOutcome, StratifiedSurvey, Survey, Unit,
}
import ./helpers { AnySurvey }

const side = 4
const cell_count = side * side
const cells = List.filled_by(cell_count, cell => cell)
const threshold = 2

type Cell = Int where 0 <= it < cell_count
type Value = Int where 0 <= it <= 3
type Step = request | answer(u8) | record(Cell) | correct(Cell, Value) | raise_budget | run

type Model {
  values: [Value; cell_count],
  starting: List<Int>,
  budget: Size,
  requested: List<Int> = [],
  measured: List<Int> = [],
}

fn touch(a: Int, b: Int) -> Bool {
  (a / side - b / side).abs() + (a % side - b % side).abs() == 1
}

fn Model.is_hit(self, cell: Int) -> Bool { @measured.has(cell) and @values[cell] >= threshold }

// The starting sample, and the hits that a chain of hits leads to from there.
fn Model.counted(self) -> List<Int> {
  reached = @starting.flat_map(cell => @cluster_of(cell))
  cells.filter(cell => reached.has(cell))
}

// Any other cell is cut off.
fn Model.needed(self) -> List<Int> {
  hits = @counted().filter(cell => @is_hit(cell))
  cells.filter(cell => @starting.has(cell) or hits.any(hit => touch(hit, cell)))
}

fn Model.awaited(self) -> List<Int> { @requested.filter(cell => not @measured.has(cell)) }

fn Model.may_request(self) -> List<Int> {
  @needed().filter(cell => @requested.size < @budget and not @requested.has(cell))
}

fn Model.request(edit self, cell: Int) {
  expect @may_request().has(cell)
  @requested.push(cell)
}

// The cell, and if it's a hit, every hit that a path of hits leads to.
fn Model.cluster_of(self, cell: Int) -> List<Int> {
  var found: List<Int> = [cell], size = 0
  while @is_hit(cell) and found.size > size {
    size = found.size
    found = cells.filter(other => {
      found.has(other) or (@is_hit(other) and found.any(near => touch(near, other)))
    })
  }

  found
}

fn Model.value_of(self, cell: Int) -> F64? {
  if @measured.has(cell) { F64(@values[cell]) } else { none }
}

fn Model.expect_outcome(self, outcome: Outcome) {
  unmeasured = @needed().filter(cell => not @measured.has(cell))
  expect (outcome is :complete(_)) == unmeasured.is_empty()
  estimate = match outcome {
    :complete(found) => some(found)
    :incomplete(shortfall) => {
      expect shortfall.unmeasured.sorted() == unmeasured
      shortfall.provisional
    }
  }

  expect (estimate is not none) == @starting.all(cell => @measured.has(cell))
  if estimate is some(found) {
    counted = found.clusters.flat_map(cluster => cluster.units).sorted()
    expect counted == @counted()
    for cluster in found.clusters {
      expect cluster.units.sorted() == @cluster_of(cluster.units[0])
      expect cluster.total == cluster.units.sum(cell => F64(@values[cell]))
    }
  }
}

// The other calls that the model covers, which both kinds of survey have.
trait Modeled: AnySurvey {
  request(edit self) -> Unit?
  record(edit self, unit: Unit, value: F64) fails RecordError
  correct(edit self, unit: Unit, value: F64) fails CorrectionError
  raise_budget_to(edit self, budget: Size)
  count_requests(self) -> Size
  awaited(self) -> List<Unit>
  value_of(self, unit: Unit) -> F64?
  is_hit(self, unit: Unit) -> Bool
  whole_outcome(self) -> Outcome fails Overflow
}

Survey is Modeled {
  fn request(edit self) -> Unit? { @request() }
  fn record(edit self, unit: Unit, value: F64) { @record(unit, value) }
  fn correct(edit self, unit: Unit, value: F64) { @correct(unit, value) }
  fn raise_budget_to(edit self, budget: Size) { @raise_budget_to(budget) }
  fn count_requests(self) -> Size { @request_count }
  fn awaited(self) -> List<Unit> { @awaited() }
  fn value_of(self, unit: Unit) -> F64? { @value_of(unit) }
  fn is_hit(self, unit: Unit) -> Bool { @is_hit(unit) }
  fn whole_outcome(self) -> Outcome { @outcome() }
}

StratifiedSurvey is Modeled {
  fn request(edit self) -> Unit? { @request() }
  fn record(edit self, unit: Unit, value: F64) { @record(unit, value) }
  fn correct(edit self, unit: Unit, value: F64) { @correct(unit, value) }
  fn raise_budget_to(edit self, budget: Size) { @raise_budget_to(budget) }
  fn count_requests(self) -> Size { @request_count() }
  fn awaited(self) -> List<Unit> { @awaited() }
  fn value_of(self, unit: Unit) -> F64? { @value_of(unit) }
  fn is_hit(self, unit: Unit) -> Bool { @is_hit(unit) }
  fn whole_outcome(self) -> Outcome { without_strata(@outcome()) }
}

fn whole_of(found: StratifiedEstimate) -> Estimate {
  whole = found.whole
  Estimate { total: whole.total, standard_error: whole.standard_error, clusters: found.clusters }
}

fn without_strata(outcome: StratifiedOutcome) -> Outcome {
  match outcome {
    :complete(found) => :complete(whole_of(found))
    :incomplete(shortfall) => {
      provisional = shortfall.provisional.map(whole_of)
      :incomplete(Shortfall { unmeasured: shortfall.unmeasured, provisional })
    }
  }
}

// Takes a step in a survey and in its model, and expects them to agree afterward.
fn take_step(edit survey: any Modeled, edit model: Model, step: Step) {
  awaited = model.awaited()
  match step {
    :request => match survey.request() {
      some(cell) => model.request(cell)
      none => expect model.may_request().is_empty()
    }
    :answer(pick) => if not awaited.is_empty() {
      take_step(edit survey, edit model, :record(awaited[Int(pick) % awaited.size]))
    }
    :record(cell) => if awaited.has(cell) {
      survey.record(cell, F64(model.values[cell]))
      model.measured.push(cell)
    } else if model.measured.has(cell) {
      expect survey.record(cell, 9.0) fails :already_recorded(_)
    } else {
      expect survey.record(cell, 9.0) fails :not_requested(_)
    }
    :correct(cell, value) => if model.measured.has(cell) {
      survey.correct(cell, F64(value))
      model.values[cell] = value
    } else {
      expect survey.correct(cell, F64(value)) fails CorrectionError.not_recorded(cell)
    }
    :raise_budget => {
      model.budget += 1
      survey.raise_budget_to(model.budget)
    }
    :run => {
      survey.run(cell => {
        model.request(cell)
        model.measured.push(cell)
        F64(model.values[cell])
      })

      expect model.may_request().is_empty()
    }
  }

  expect survey.count_requests() == model.requested.size and survey.awaited() == model.awaited()
  expect cells.all(cell => survey.value_of(cell) == model.value_of(cell))
  expect cells.all(cell => survey.is_hit(cell) == model.is_hit(cell))
  model.expect_outcome(survey.whole_outcome())
}

// The model allows the needed cells in any order, but strata mustn't change the order.
fn take_step_in_both(
  edit plain: Survey,
  edit stratified: StratifiedSurvey,
  edit model: Model,
  step: Step,
) {
  var twin = copy model
  take_step(edit plain, edit model, step)
  take_step(edit stratified, edit twin, step)
  expect twin == model
}

// Leaves out any starting cell that's repeated.
fn Model.new(values: [Value; cell_count], given: [Int], spare_budget: Size) -> Model {
  starting = Set.of(given).keys()
  Model { values, starting, budget: starting.size + spare_budget }
}

const grid = Layout.grid(side, side)
const halves = Strata.from_list(grid, 2, cells.map(cell => cell % side / 2))

fn Model.plan(self) -> Plan { Plan { threshold: F64(threshold), budget: @budget } }

fn Model.start_plain(self) -> Survey { Survey.from_sample(grid, @starting, @plan()) }

fn Model.start_stratified(self) -> StratifiedSurvey {
  StratifiedSurvey.from_sample(grid, halves, @starting, @plan())
}

test "a survey agrees with the model after every step" (
  values: [Value; cell_count],
  more_starting: List<Cell>,
  spare_budget: Cell,
  steps: List<Step>,
) {
  var model = Model.new(values, [5, 15] + more_starting.map(cell => Int(cell)), spare_budget)
  var survey = model.start_plain()
  for step in steps { take_step(edit survey, edit model, step) }
}

test "a survey with strata agrees with the model after every step" (
  values: [Value; cell_count],
  more_starting: List<Cell>,
  spare_budget: Cell,
  steps: List<Step>,
) {
  var model = Model.new(values, [5, 15, 0, 2] + more_starting.map(cell => Int(cell)), spare_budget)
  var plain = model.start_plain(), stratified = model.start_stratified()
  for step in steps {
    take_step_in_both(edit plain, edit stratified, edit model, step)
  }
}

fn any_values(edit rng: random.Rng) -> [Value; cell_count] {
  var values: [Value; cell_count] = [0; cell_count]
  for cell in cells { values[cell] = rng.below(4) }
  values
}

// Generated steps seldom cut off a cell that's out, or lead back to a hit. These do, since each is
// one that can be taken, and many are corrections.
fn Model.any_step(self, edit rng: random.Rng) -> Step {
  match rng.below(3) {
    0 => :request
    1 => :answer(u8(rng.below(256)))
    else => {
      cell = rng.choice(@measured) else return :request
      :correct(cell, rng.below(4))
    }
  }
}

// The steps that correct each value and record what's out, in any order, and then finish the
// survey. From now on, the model's crews make no slips.
fn put_right(edit model: Model, values: [Value; cell_count], edit rng: random.Rng) -> List<Step> {
  var steps = model.awaited().map(cell => Step.record(cell))
  for cell in cells {
    if model.measured.has(cell) {
      steps.push(:correct(cell, values[cell]))
    } else {
      model.values[cell] = values[cell]
    }
  }

  rng.shuffle(edit steps)
  steps + [:run] + List.filled(cell_count - model.budget, Step.raise_budget) + [:run]
}

type Budget = Int where 4 <= it <= cell_count

test "whatever the slips, putting them right gives the survey that had none" (
  seed: u32,
  budget: Budget,
) {
  var rng = random.new(seed)
  starting: List<Int> = [rng.below(2), 12, 2 + rng.below(2), 15]
  values = any_values(edit rng)
  var model = Model { values: any_values(edit rng), starting, budget }
  var plain = model.start_plain(), stratified = model.start_stratified()
  for _ in 0..80 {
    take_step_in_both(edit plain, edit stratified, edit model, model.any_step(edit rng))
  }

  for step in put_right(edit model, values, edit rng) {
    take_step_in_both(edit plain, edit stratified, edit model, step)
  }

  no_slips = Model { values, starting, budget: cell_count }
  var fresh = no_slips.start_plain(), fresh_stratified = no_slips.start_stratified()
  fresh.run(cell => F64(values[cell]))
  fresh_stratified.run(cell => F64(values[cell]))
  expect plain.outcome() is :complete(_) and plain.outcome() == fresh.outcome()
  expect stratified.outcome() == fresh_stratified.outcome()
}
