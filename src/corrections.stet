// Correcting a value that was mistyped.
//
// A hit's weight supposes that it was found by following hits from the starting sample. Counting
// one that wasn't would bias the total, and every hit has to count. So no correction may leave a
// hit cut off from the starting sample.

part of patchy

// Each case begins with the unit that was to be corrected.
pub type CorrectionError =
  | not_recorded(Unit)
  | not_finite(Unit)
  | is_cut_off(Unit)
  | cuts_off_hit(unit: Unit, hit: Unit)
  | cuts_off_awaited(unit: Unit, awaited: Unit)

pub CorrectionError is Shown {
  fn text(self) -> Text {
    match self {
      :not_recorded(unit) => "unit {unit} has no value to correct"
      :not_finite(unit) => "the value for unit {unit} isn't finite"
      :is_cut_off(unit) => "unit {unit} can't become a hit, since no starting unit leads to it"
      :cuts_off_hit(unit, hit) =>
        "unit {unit} is a hit that's the only way to the hit at unit {hit}"
      :cuts_off_awaited(unit, awaited) =>
        "unit {unit} is a hit that's the only way to unit {awaited}, which has to be recorded first"
    }
  }
}

// Replaces a recorded value. If the unit becomes a hit, its neighbors are needed. If it stops being
// one, those that were only needed for its sake aren't requested.
pub fn Survey.correct(edit self, unit: Unit, value: F64) fails CorrectionError {
  if @value_of(unit) is none { fail :not_recorded(unit) }
  if not value.is_finite() { fail :not_finite(unit) }

  if @is_hit(unit) == (value >= @plan.threshold) {
    @statuses[unit] = :measured(value)
  } else if @is_hit(unit) {
    @lower_from_hit(unit, value)
  } else {
    @raise_to_hit(unit, value)
  }
}

fn Survey.raise_to_hit(edit self, unit: Unit, value: F64) fails CorrectionError {
  proved require @value_of(unit) is not none and not @is_hit(unit) and value >= @plan.threshold

  neighbors = @layout.neighbors(unit)
  if not @starting_sample.has(unit) and not neighbors.any(other => @is_hit(other)) {
    fail :is_cut_off(unit)
  }

  @statuses[unit] = :measured(value)
  enqueue(edit @statuses, neighbors)
  @trail = proof_only(@trail + [unit])
  proof pigeonhole_in_range(@statuses.keys(), needed => needed, 0, @layout.unit_count)
}

fn Survey.lower_from_hit(edit self, unit: Unit, value: F64) fails CorrectionError {
  proved require @is_hit(unit) and not (value >= @plan.threshold)

  (needed, hits) = @needed_without(unit)
  for other, status in @statuses {
    if needed.has(other) { continue }
    if @is_hit(other) { fail :cuts_off_hit(unit, other) }

    // It may come back as a hit, and `record` would have to accept that.
    if status is :awaited { fail :cuts_off_awaited(unit, other) }
  }

  @statuses[unit] = :measured(value)
  @statuses.retain((other, status) => status is not :queued or needed.has(other))
  @trail = proof_only(hits)
}

// The units that the starting sample would lead to if `lowered` weren't a hit, and the hits among
// them.
fn Survey.needed_without(self, lowered: Unit) -> (Set<Unit>, List<Unit>) {
  var needed = Set.of(@starting_sample)
  var hits = @starting_sample.filter(unit => unit != lowered and @is_hit(unit)), explored = 0
  while explored < hits.size {
    for neighbor in @layout.neighbors(hits[explored]) {
      if needed.add(neighbor) and neighbor != lowered and @is_hit(neighbor) { hits.push(neighbor) }
    }

    explored += 1
  }

  (needed, hits)
}
