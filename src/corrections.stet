// Correcting a value that was mistyped.
//
// A hit's weight supposes that it was found by following hits from the starting sample. Counting
// one that wasn't would bias the total, and every hit has to count. So no correction may leave a
// hit cut off from the starting sample.

part of patchy

// Each case begins with the unit that was to be corrected.
pub type CorrectionError =
  | not_recorded(Unit)
  | not_finite(Unit)
  | is_cut_off(Unit)
  | cuts_off_hit(unit: Unit, hit: Unit)
  | cuts_off_awaited(unit: Unit, awaited: Unit)

pub CorrectionError is Shown {
  fn text(self) -> Text {
    match self {
      :not_recorded(unit) => "unit {unit} has no value to correct"
      :not_finite(unit) => "the value for unit {unit} isn't finite"
      :is_cut_off(unit) => "unit {unit} can't become a hit, since no starting unit leads to it"
      :cuts_off_hit(unit, hit) =>
        "unit {unit} is a hit that's the only way to the hit at unit {hit}"
      :cuts_off_awaited(unit, awaited) =>
        "unit {unit} is a hit that's the only way to unit {awaited}, which has to be recorded first"
    }
  }
}

// Replaces a recorded value. If the unit becomes a hit, its neighbors are needed. If it stops being
// one, those that were only needed for its sake aren't requested.
pub fn Survey.correct(edit self, unit: Unit, value: F64) fails CorrectionError {
  claim succeeds == (old self).can_correct(unit, value)
  claim if fails CorrectionError(error) { error.is_true_of(old self, unit, value) }
  claim if succeeds { @value_of(unit) == value } else { identical(self, old self) }
  claim if succeeds { @is_hit(unit) == (value >= @plan.threshold) }
  claim if (old self).value_of(unit) == value { identical(self, old self) }
  claim @request_count == old @request_count
  claim every other: Unit { @was_requested(other) == (old self).was_requested(other) }
  claim every other: Unit {
    other == unit or identical(@value_of(other), (old self).value_of(other))
  }

  claim terminates
  claim never panics

  recorded = @value_of(unit) else fail :not_recorded(unit)
  if not value.is_finite() { fail :not_finite(unit) }
  if value == recorded { return }

  if @is_hit(unit) == (value >= @plan.threshold) {
    @statuses[unit] = :measured(value)
  } else if @is_hit(unit) {
    @lower_from_hit(unit, value)
  } else {
    @raise_to_hit(unit, value)
  }
}

fn Survey.raise_to_hit(edit self, unit: Unit, value: F64) fails CorrectionError {
  proved require @value_of(unit) is not none and not @is_hit(unit) and value >= @plan.threshold

  neighbors = @layout.neighbors(unit)
  if not @starting_sample.has(unit) and not neighbors.any(other => @is_hit(other)) {
    fail :is_cut_off(unit)
  }

  @statuses[unit] = :measured(value)
  enqueue(edit @statuses, neighbors)
  @trail = proof_only(@trail + [unit])
  proof pigeonhole_in_range(@statuses.keys(), needed => needed, 0, @layout.unit_count)
}

fn Survey.lower_from_hit(edit self, unit: Unit, value: F64) fails CorrectionError {
  proved require @is_hit(unit) and not (value >= @plan.threshold)

  claim succeeds == (old self).can_do_without(unit)
  claim if fails CorrectionError(error) { error.is_true_of(old self, unit, value) }
  claim if succeeds { identical(@value_of(unit), some(value)) } else { identical(self, old self) }
  claim every other: Unit { @was_requested(other) == (old self).was_requested(other) }
  claim every other: Unit {
    other == unit or identical(@value_of(other), (old self).value_of(other))
  }

  (needed, hits) = @needed_without(unit)
  for other, status in @statuses {
    invariant every done: Unit {
      if not _rest.has(done) and (@is_hit(done) or @is_awaited(done)) {
        done == unit or needed.has(done)
      }
    }

    if other == unit or needed.has(other) { continue }
    if @is_hit(other) { fail :cuts_off_hit(unit, other) }

    // It may come back as a hit, and `record` would have to accept that.
    if status is :awaited { fail :cuts_off_awaited(unit, other) }
  }

  prove every other: Unit { hits.has(other) == (@is_hit(other) and other != unit) }
  prove every other: Unit {
    if needed.has(other) { @statuses.has(other) }
  }

  @statuses[unit] = :measured(value)
  keep_queued(edit @statuses, needed, proof_only(max(@request_count, @starting_sample.size)))
  @trail = proof_only(hits)
  prove every other: Unit { hits.has(other) == @is_hit(other) }
  prove every other: Unit {
    if needed.has(other) { @statuses.has(other) }
  }
}

// Drops the queued units that aren't needed, and keeps the rest in order.
// The first `settled` units are all requested or needed, so they keep their places.
fn keep_queued(edit statuses: Map<Unit, Status>, needed: Set<Unit>, settled: ProofOnly<Int>) {
  proved require 0 <= settled <= statuses.size
  proved require every at in 0..settled {
    statuses.value_at(at) is not :queued or needed.has(statuses.key_at(at))
  }

  claim settled <= statuses.size <= old statuses.size
  claim every at in 0..settled { statuses.key_at(at) == (old statuses).key_at(at) }
  claim every at in 0..settled {
    identical(statuses.value_at(at), (old statuses).value_at(at))
  }

  claim every unit: Unit {
    identical(
      statuses.get(unit),
      if (old statuses).get(unit) is some(:queued) and not needed.has(unit) {
        none
      } else {
        (old statuses).get(unit)
      },
    )
  }

  spec entries = statuses.entry_list()
  prove identical(entries, entries[..settled] + entries[settled..])
  proof filter_join(
    entries[..settled],
    entries[settled..],
    entry => entry.value is not :queued or needed.has(entry.key),
  )
  proof filter_all(entries[..settled], entry => entry.value is not :queued or needed.has(entry.key))
  statuses.retain((unit, status) => status is not :queued or needed.has(unit))
}

// The units that the starting sample would lead to if `lowered` weren't a hit, and the hits among
// them.
fn Survey.needed_without(self, lowered: Unit) -> (Set<Unit>, List<Unit>) {
  claim @is_trail_without(result.1, lowered) and @is_needed_for(result.0, result.1)
  claim every unit: Unit {
    result.1.has(unit) == (result.0.has(unit) and @is_hit(unit) and unit != lowered)
  }

  claim every unit: Unit { result.0.has(unit) == @leads_to(unit, lowered) }

  var needed = Set.of(@starting_sample)
  var hits = @starting_sample.filter(unit => unit != lowered and @is_hit(unit)), explored = 0
  while explored < hits.size {
    decreases @layout.unit_count - explored
    invariant explored <= hits.size and has_no_repeats(hits) and @is_trail_without(hits, lowered)
    invariant @is_needed_for(needed, hits[..explored])
    invariant every unit: Unit {
      hits.has(unit) == (needed.has(unit) and @is_hit(unit) and unit != lowered)
    }

    proof pigeonhole_in_range(hits, unit => unit, 0, @layout.unit_count)
    spec before = hits
    spec needed_before = needed
    neighbors = @layout.neighbors(hits[explored])
    for at, neighbor in neighbors {
      invariant before.is_prefix_of(hits)
      invariant has_no_repeats(hits) and @is_trail_without(hits, lowered)
      invariant every unit: Unit {
        hits.has(unit) == (needed.has(unit) and @is_hit(unit) and unit != lowered)
      }

      invariant every unit: Unit {
        needed.has(unit) == (needed_before.has(unit) or neighbors[..at].has(unit))
      }

      if needed.add(neighbor) and neighbor != lowered and @is_hit(neighbor) { hits.push(neighbor) }
    }

    explored += 1
  }

  proof @is_all_that_is_led_to(needed, hits, lowered)
  (needed, hits)
}

// The claims above are written in terms of these definitions.

pub spec fn Survey.can_correct(self, unit: Unit, value: F64) -> Bool {
  @value_of(unit) is not none and value.is_finite()
}

// Without this hit, the starting sample still leads to every other, and to every unit that's out.
pub spec fn Survey.can_do_without(self, hit: Unit) -> Bool {
  every other: Unit {
    if other != hit and (@is_hit(other) or @is_awaited(other)) { @leads_to(other, hit) }
  }
}

// Whether a unit is in the starting sample, or a chain of hits other than `avoided` leads from
// there to one of its neighbors.
pub spec fn Survey.leads_to(self, unit: Unit, avoided: Unit) -> Bool {
  any hits: List<Unit> {
    @is_trail_without(hits, avoided) and @is_start_or_beside(unit, hits)
  }
}

spec fn Survey.is_trail_without(self, hits: [Unit], avoided: Unit) -> Bool {
  @is_trail(hits) and every hit in hits { @is_hit(hit) and hit != avoided }
}

spec fn Survey.is_start_or_beside(self, unit: Unit, hits: [Unit]) -> Bool {
  @starting_sample.has(unit) or any hit in hits { @layout.borders(hit, unit) }
}

spec fn Survey.is_needed_for(self, needed: Set<Unit>, hits: [Unit]) -> Bool {
  every unit: Unit { needed.has(unit) == @is_start_or_beside(unit, hits) }
}

// The error names this unit, and has the fault that it gives.
pub spec fn CorrectionError.is_true_of(self, survey: Survey, unit: Unit, value: F64) -> Bool {
  match self {
    :not_recorded(named) => named == unit and survey.value_of(unit) is none
    :not_finite(named) => named == unit and not value.is_finite()
    :is_cut_off(named) => named == unit and not survey.needs(unit)
    :cuts_off_hit(named, hit) =>
      named == unit and survey.is_hit(hit) and not survey.leads_to(hit, unit)
    :cuts_off_awaited(named, awaited) =>
      named == unit and survey.is_awaited(awaited) and not survey.leads_to(awaited, unit)
  }
}
