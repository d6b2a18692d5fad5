// Correcting a value that was mistyped.
//
// A hit's weight supposes that it was found by following hits from the starting sample. Counting
// one that wasn't would bias the total. So a unit that a correction cuts off from the starting
// sample keeps its value and its request, but plays no part until something leads to it again.

part of patchy

// Replaces a recorded value. If the unit becomes a hit, its neighbors are needed, unless it's cut
// off. If it stops being one, the units that only it led to are cut off.
pub fn Survey.correct(edit self, unit: Unit, value: F64) fails CorrectionError {
  claim succeeds == (old self).can_correct(unit, value)
  claim if fails CorrectionError(error) { error.is_true_of(old self, unit, value) }
  claim if succeeds { @value_of(unit) == value } else { identical(self, old self) }
  claim if succeeds { @is_hit(unit) == (value >= @plan.threshold) }
  claim if (old self).value_of(unit) == value { identical(self, old self) }
  claim @request_count == old @request_count
  claim every other: Unit { @was_requested(other) == (old self).was_requested(other) }
  claim every other: Unit {
    other == unit or identical(@value_of(other), (old self).value_of(other))
  }

  claim terminates
  claim never panics

  recorded = @value_of(unit) else fail :not_recorded(unit)
  if not value.is_finite() { fail :not_finite(unit) }
  if value == recorded { return }

  if @is_hit(unit) and not meets(value, @plan.threshold) and not @cut_off_requests.has(unit) {
    @lower_from_hit(unit, value)
  } else {
    @set_value(unit, value)
  }
}

fn Survey.lower_from_hit(edit self, unit: Unit, value: F64) {
  proved require @is_hit(unit) and not (value >= @plan.threshold)

  claim identical(@value_of(unit), some(value))
  claim every other: Unit { @was_requested(other) == (old self).was_requested(other) }
  claim every other: Unit {
    other == unit or identical(@value_of(other), (old self).value_of(other))
  }

  (needed, hits) = @needed_without(unit)
  prove every other: Unit {
    if needed.has(other) { @statuses.has(other) }
  }

  @statuses[unit] = :measured(value)
  keep_queued(edit @statuses, needed, proof_only(max(@request_count, @starting_sample.size)))
  @cut_off_requests = Set.of(@statuses.keys().filter(other => not needed.has(other)))
  @counted_hits = proof_only(hits)
  prove every other: Unit { hits.has(other) == @is_counted_hit(other) }
  prove every other: Unit {
    if needed.has(other) { @statuses.has(other) }
  }
}

// Drops the queued units that aren't needed, and keeps the rest in order.
// The first `settled` units are all requested or needed, so they keep their places.
fn keep_queued(edit statuses: Map<Unit, Status>, needed: Set<Unit>, settled: ProofOnly<Int>) {
  proved require 0 <= settled <= statuses.size
  proved require every at in 0..settled {
    statuses.value_at(at) is not :queued or needed.has(statuses.key_at(at))
  }

  claim settled <= statuses.size <= old statuses.size
  claim every at in 0..settled { statuses.key_at(at) == (old statuses).key_at(at) }
  claim every at in 0..settled {
    identical(statuses.value_at(at), (old statuses).value_at(at))
  }

  claim every unit: Unit {
    identical(
      statuses.get(unit),
      if (old statuses).get(unit) is some(:queued) and not needed.has(unit) {
        none
      } else {
        (old statuses).get(unit)
      },
    )
  }

  spec entries = statuses.entry_list()
  prove identical(entries, entries[..settled] + entries[settled..])
  proof filter_join(
    entries[..settled],
    entries[settled..],
    entry => entry.value is not :queued or needed.has(entry.key),
  )
  proof filter_all(entries[..settled], entry => entry.value is not :queued or needed.has(entry.key))
  statuses.retain((unit, status) => status is not :queued or needed.has(unit))
}

// The units that the starting sample would lead to if `lowered` weren't a hit, and the hits among
// them.
fn Survey.needed_without(self, lowered: Unit) -> (Set<Unit>, List<Unit>) {
  claim @is_chain_without(result.1, lowered) and @is_needed_for(result.0, result.1)
  claim every unit: Unit {
    result.1.has(unit) == (result.0.has(unit) and @is_hit(unit) and unit != lowered)
  }

  claim every unit: Unit {
    if result.0.has(unit) { @needs(unit) }
  }

  var needed = Set.of(@starting_sample)
  var hits = @starting_sample.filter(unit => unit != lowered and @is_hit(unit)), explored = 0
  while explored < hits.size {
    decreases @layout.unit_count - explored
    invariant explored <= hits.size and has_no_repeats(hits) and @is_chain_without(hits, lowered)
    invariant @is_needed_for(needed, hits[..explored])
    invariant every unit: Unit {
      hits.has(unit) == (needed.has(unit) and @is_hit(unit) and unit != lowered)
    }

    proof pigeonhole_in_range(hits, unit => unit, 0, @layout.unit_count)
    spec before = hits
    spec needed_before = needed
    neighbors = @layout.neighbors(hits[explored])
    for at, neighbor in neighbors {
      invariant before.is_prefix_of(hits)
      invariant has_no_repeats(hits) and @is_chain_without(hits, lowered)
      invariant every unit: Unit {
        hits.has(unit) == (needed.has(unit) and @is_hit(unit) and unit != lowered)
      }

      invariant every unit: Unit {
        needed.has(unit) == (needed_before.has(unit) or neighbors[..at].has(unit))
      }

      if needed.add(neighbor) and neighbor != lowered and @is_hit(neighbor) { hits.push(neighbor) }
    }

    explored += 1
  }

  (needed, hits)
}

// The claims above are written in terms of these definitions.

pub spec fn Survey.can_correct(self, unit: Unit, value: F64) -> Bool {
  @value_of(unit) is not none and value.is_finite()
}

// The units are a chain of hits that count, which doesn't go through `avoided`.
spec fn Survey.is_chain_without(self, hits: [Unit], avoided: Unit) -> Bool {
  @spreads_from_sample(hits) and every hit in hits { @is_counted_hit(hit) and hit != avoided }
}

spec fn Survey.is_needed_for(self, needed: Set<Unit>, hits: [Unit]) -> Bool {
  every unit: Unit { needed.has(unit) == @is_start_or_beside(unit, hits) }
}

// The error names this unit, and has the fault that it gives.
pub spec fn CorrectionError.is_true_of(self, survey: Survey, unit: Unit, value: F64) -> Bool {
  match self {
    :not_recorded(named) => named == unit and survey.value_of(unit) is none
    :not_finite(named) => named == unit and not value.is_finite()
  }
}
