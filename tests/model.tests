// Takes a survey through any order of requests, answers, corrections and budget raises, as several
// crews would. After each step, it's compared with a slow model that's written from the spec.
import random
import patchy {
  CorrectionError, Estimate, Layout, Outcome, Plan, Shortfall, Strata, StratifiedEstimate,
  StratifiedOutcome, StratifiedSurvey, Survey,
}

const side = 4
const cell_count = side * side
const cells = List.filled_by(cell_count, cell => cell)
const threshold = 2

type Cell = Int where 0 <= it < cell_count
type Value = Int where 0 <= it <= 3
type Step = request | answer(u8) | record(Cell) | correct(Cell, Value) | raise_budget | run

type Model {
  values: [Value; cell_count],
  starting: List<Int>,
  budget: Size,
  requested: List<Int> = [],
  measured: List<Int> = [],
}

fn touch(a: Int, b: Int) -> Bool {
  (a / side - b / side).abs() + (a % side - b % side).abs() == 1
}

fn Model.is_hit(self, cell: Int) -> Bool { @measured.has(cell) and @values[cell] >= threshold }

// The starting sample, and the hits that a chain of hits leads to from there.
fn Model.counted(self) -> List<Int> {
  reached = @starting.flat_map(cell => @cluster_of(cell))
  cells.filter(cell => reached.has(cell))
}

// Any other cell is cut off.
fn Model.needed(self) -> List<Int> {
  hits = @counted().filter(cell => @is_hit(cell))
  cells.filter(cell => @starting.has(cell) or hits.any(hit => touch(hit, cell)))
}

fn Model.awaited(self) -> List<Int> { @requested.filter(cell => not @measured.has(cell)) }

fn Model.may_request(self) -> List<Int> {
  @needed().filter(cell => @requested.size < @budget and not @requested.has(cell))
}

fn Model.request(edit self, cell: Int) {
  expect @may_request().has(cell)
  @requested.push(cell)
}

// The cell, and if it's a hit, every hit that a path of hits leads to.
fn Model.cluster_of(self, cell: Int) -> List<Int> {
  var found: List<Int> = [cell], size = 0
  while @is_hit(cell) and found.size > size {
    size = found.size
    found = cells.filter(other => {
      found.has(other) or (@is_hit(other) and found.any(near => touch(near, other)))
    })
  }

  found
}

fn Model.value_of(self, cell: Int) -> F64? {
  if @measured.has(cell) { F64(@values[cell]) } else { none }
}

fn Model.expect_outcome(self, outcome: Outcome) {
  unmeasured = @needed().filter(cell => not @measured.has(cell))
  expect (outcome is :complete(_)) == unmeasured.is_empty()
  estimate = match outcome {
    :complete(found) => some(found)
    :incomplete(shortfall) => {
      expect shortfall.unmeasured.sorted() == unmeasured
      shortfall.provisional
    }
  }

  expect (estimate is not none) == @starting.all(cell => @measured.has(cell))
  if estimate is some(found) {
    counted = found.clusters.flat_map(cluster => cluster.units).sorted()
    expect counted == @counted()
    for cluster in found.clusters {
      expect cluster.units.sorted() == @cluster_of(cluster.units[0])
      expect cluster.total == cluster.units.sum(cell => F64(@values[cell]))
    }
  }
}

fn take_step(edit survey: Survey, edit model: Model, step: Step) {
  awaited = model.awaited()
  match step {
    :request => match survey.request() {
      some(cell) => model.request(cell)
      none => expect model.may_request().is_empty()
    }
    :answer(pick) => if not awaited.is_empty() {
      take_step(edit survey, edit model, :record(awaited[Int(pick) % awaited.size]))
    }
    :record(cell) => if awaited.has(cell) {
      survey.record(cell, F64(model.values[cell]))
      model.measured.push(cell)
    } else if model.measured.has(cell) {
      expect survey.record(cell, 9.0) fails :already_recorded(_)
    } else {
      expect survey.record(cell, 9.0) fails :not_requested(_)
    }
    :correct(cell, value) => if model.measured.has(cell) {
      survey.correct(cell, F64(value))
      model.values[cell] = value
    } else {
      expect survey.correct(cell, F64(value)) fails CorrectionError.not_recorded(cell)
    }
    :raise_budget => {
      model.budget += 1
      survey.raise_budget_to(model.budget)
    }
    :run => {
      survey.run(cell => {
        model.request(cell)
        model.measured.push(cell)
        F64(model.values[cell])
      })

      expect model.may_request().is_empty()
    }
  }
}

test "a survey agrees with the model after every step" (
  values: [Value; cell_count],
  more_starting: List<Cell>,
  spare_budget: Cell,
  steps: List<Step>,
) {
  var starting: List<Int> = [5, 15]
  for cell in more_starting { starting.push_unique(cell) }
  var model = Model { values, starting, budget: starting.size + spare_budget }
  plan = Plan { threshold: F64(threshold), budget: model.budget }
  var survey = Survey.from_sample(Layout.grid(side, side), starting, plan)
  for step in steps {
    take_step(edit survey, edit model, step)
    expect survey.request_count == model.requested.size and survey.awaited() == model.awaited()
    expect cells.all(cell => survey.value_of(cell) == model.value_of(cell))
    expect cells.all(cell => survey.is_hit(cell) == model.is_hit(cell))
    model.expect_outcome(survey.outcome())
  }
}

// Takes the step that the model has just taken. `awaited` is what was out before it.
fn follow_step(edit survey: StratifiedSurvey, model: Model, step: Step, awaited: [Int]) {
  match step {
    :request => {
      expected = model.requested.get(survey.request_count())
      expect survey.request() == expected
    }
    :answer(pick) => if not awaited.is_empty() {
      follow_step(edit survey, model, :record(awaited[Int(pick) % awaited.size]), awaited)
    }
    :record(cell) => if awaited.has(cell) {
      survey.record(cell, F64(model.values[cell]))
    } else {
      expect survey.record(cell, 9.0) fails :already_recorded(_) | :not_requested(_)
    }
    :correct(cell, value) => if model.measured.has(cell) {
      survey.correct(cell, F64(value))
    } else {
      expect survey.correct(cell, F64(value)) fails CorrectionError.not_recorded(cell)
    }
    :raise_budget => survey.raise_budget_to(model.budget)
    :run => survey.run(cell => F64(model.values[cell]))
  }
}

fn whole_of(found: StratifiedEstimate) -> Estimate {
  whole = found.whole
  Estimate { total: whole.total, standard_error: whole.standard_error, clusters: found.clusters }
}

fn without_strata(outcome: StratifiedOutcome) -> Outcome {
  match outcome {
    :complete(found) => :complete(whole_of(found))
    :incomplete(shortfall) => {
      provisional = shortfall.provisional.map(whole_of)
      :incomplete(Shortfall { unmeasured: shortfall.unmeasured, provisional })
    }
  }
}

fn take_step_in_both(
  edit plain: Survey,
  edit survey: StratifiedSurvey,
  edit model: Model,
  step: Step,
) {
  awaited = model.awaited()
  take_step(edit plain, edit model, step)
  follow_step(edit survey, model, step, awaited)
  expect survey.request_count() == model.requested.size and survey.awaited() == model.awaited()
  expect cells.all(cell => survey.value_of(cell) == model.value_of(cell))
  expect cells.all(cell => survey.is_hit(cell) == model.is_hit(cell))
  model.expect_outcome(without_strata(survey.outcome()))
}

test "a survey with strata agrees with the model after every step" (
  values: [Value; cell_count],
  more_starting: List<Cell>,
  spare_budget: Cell,
  steps: List<Step>,
) {
  var starting: List<Int> = [5, 15, 0, 2]
  for cell in more_starting { starting.push_unique(cell) }
  var model = Model { values, starting, budget: starting.size + spare_budget }
  plan = Plan { threshold: F64(threshold), budget: model.budget }
  grid = Layout.grid(side, side)
  halves = Strata.from_list(grid, 2, cells.map(cell => cell % side / 2))
  var plain = Survey.from_sample(grid, starting, plan)
  var survey = StratifiedSurvey.from_sample(grid, halves, starting, plan)
  for step in steps { take_step_in_both(edit plain, edit survey, edit model, step) }
}

fn any_values(edit rng: random.Rng) -> [Value; cell_count] {
  var values: [Value; cell_count] = [0; cell_count]
  for cell in cells { values[cell] = rng.below(4) }
  values
}

// Generated steps seldom cut off a cell that's out, or lead back to a hit. These do, since each is
// one that can be taken, and many are corrections.
fn Model.any_step(self, edit rng: random.Rng) -> Step {
  match rng.below(3) {
    0 => :request
    1 => :answer(u8(rng.below(256)))
    else => {
      cell = rng.choice(@measured) else return :request
      :correct(cell, rng.below(4))
    }
  }
}

// The steps that correct each value and record what's out, in any order, and then finish the
// survey. From now on, the model's crews make no slips.
fn put_right(edit model: Model, values: [Value; cell_count], edit rng: random.Rng) -> List<Step> {
  var steps = model.awaited().map(cell => Step.record(cell))
  for cell in cells {
    if model.measured.has(cell) {
      steps.push(:correct(cell, values[cell]))
    } else {
      model.values[cell] = values[cell]
    }
  }

  rng.shuffle(edit steps)
  steps + [:run] + List.filled(cell_count - model.budget, Step.raise_budget) + [:run]
}

type Budget = Int where 4 <= it <= cell_count

test "whatever the slips, putting them right gives the survey that had none" (
  seed: u32,
  budget: Budget,
) {
  var rng = random.new(seed)
  starting: List<Int> = [rng.below(2), 12, 2 + rng.below(2), 15]
  values = any_values(edit rng)
  var model = Model { values: any_values(edit rng), starting, budget }
  grid = Layout.grid(side, side)
  halves = Strata.from_list(grid, 2, cells.map(cell => cell % side / 2))
  plan = Plan { threshold: F64(threshold) }
  var plain = Survey.from_sample(grid, starting, Plan { ..plan, budget })
  var stratified = StratifiedSurvey.from_sample(grid, halves, starting, Plan { ..plan, budget })
  for _ in 0..80 {
    take_step_in_both(edit plain, edit stratified, edit model, model.any_step(edit rng))
  }

  for step in put_right(edit model, values, edit rng) {
    take_step_in_both(edit plain, edit stratified, edit model, step)
  }

  var fresh = Survey.from_sample(grid, starting, plan)
  fresh.run(cell => F64(values[cell]))
  expect plain.outcome() is :complete(_) and plain.outcome() == fresh.outcome()

  var fresh_stratified = StratifiedSurvey.from_sample(grid, halves, starting, plan)
  fresh_stratified.run(cell => F64(values[cell]))
  expect stratified.outcome() == fresh_stratified.outcome()
}
