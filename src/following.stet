// Following a find.
//
// A unit is *needed* if it's a starting unit, or a chain of hits leads from the starting sample to
// one of its neighbors. Every other unit is *cut off*, whether or not it was ever requested. A hit
// *counts* if it's needed, and only a correction can leave one that doesn't.
//
// Three functions walk from hit to hit. They're separate because each covers different ground, and
// marks what it has seen in a different place:
// - `follow` runs for every new hit, so it only visits what that hit adds. The survey's own state
//   shows what's been seen, and it only goes on through hits that were cut off.
// - `needed_without`, in corrections.stet, runs when a hit is lost. Another hit may still lead to
//   the same units, so it starts again from the whole sample, and collects bordering units too.
// - `patch_around`, in clusters.stet, runs for a result. It collects just the hits of one patch, in
//   an order that doesn't depend on how they were recorded or corrected.

part of patchy

// Gives a unit a value that cuts nothing off, and follows it if that makes it a hit that counts.
fn Survey.set_value(edit self, unit: Unit, value: F64) {
  proved require @was_requested(unit)
  proved require not @is_counted_hit(unit) or value >= @plan.threshold

  claim identical(@value_of(unit), some(value))
  claim every other: Unit { @was_requested(other) == (old self).was_requested(other) }
  claim every other: Unit {
    other == unit or identical(@value_of(other), (old self).value_of(other))
  }

  spec before = self
  was_hit = @is_hit(unit)
  @statuses[unit] = :measured(value)
  @awaited_turns.swap_remove(unit)
  if was_hit or not meets(value, @plan.threshold) or @cut_off_requests.has(unit) { return }

  hits = follow(unit, @layout, @plan.threshold, edit @statuses, edit @cut_off_requests)
  proof before.spreads_further(hits)
  @counted_hits = proof_only(@counted_hits + hits)
  proof pigeonhole_in_range(@statuses.keys(), needed => needed, 0, @layout.unit_count)
}

// Queues a hit's new neighbors. Any that were requested and then cut off are needed again, and the
// hits among those are followed in turn. Returns the hits that it followed.
fn follow(
  hit: Unit,
  layout: Layout,
  threshold: F64,
  edit statuses: Map<Unit, Status>,
  edit cut_off_requests: Set<Unit>,
) -> List<Unit> {
  proved require layout.has(hit)

  claim result.first() == hit and spreads_from_first(layout, result)
  claim every unit in result { layout.has(unit) }
  claim only_queues(old statuses, statuses)
  claim every unit: Unit {
    statuses.has(unit) == ((old statuses).has(unit) or is_beside(layout, unit, result))
  }

  claim every unit: Unit {
    cut_off_requests.has(unit)
      == ((old cut_off_requests).has(unit) and not is_beside(layout, unit, result))
  }

  claim every unit: Unit {
    result.has(unit)
      == (unit == hit
        or ((old cut_off_requests).has(unit)
          and not cut_off_requests.has(unit)
          and is_hit_in(old statuses, unit, threshold)))
  }

  claim terminates
  claim never panics

  var hits: List<Unit> = [hit], explored = 0
  while explored < hits.size {
    decreases cut_off_requests.size + hits.size - explored

    // The claims above hold of the hits so far, and of the neighbors of those that were explored.
    invariant explored <= hits.size and hits.first() == hit and spreads_from_first(layout, hits)
    invariant every unit in hits { layout.has(unit) }

    // Following only adds to the queue, so no request or value is lost.
    invariant only_queues(old statuses, statuses)
    invariant every unit: Unit {
      statuses.has(unit) == ((old statuses).has(unit) or is_beside(layout, unit, hits[..explored]))
    }

    invariant every unit: Unit {
      cut_off_requests.has(unit)
        == ((old cut_off_requests).has(unit) and not is_beside(layout, unit, hits[..explored]))
    }

    // The walk only goes on through hits that it has taken back.
    invariant every unit: Unit {
      hits.has(unit)
        == (unit == hit
          or ((old cut_off_requests).has(unit)
            and not cut_off_requests.has(unit)
            and is_hit_in(old statuses, unit, threshold)))
    }

    neighbors = layout.neighbors(hits[explored])
    enqueue(edit statuses, neighbors)
    hits.append(take_back(edit cut_off_requests, neighbors, statuses, threshold))
    explored += 1
  }

  hits
}

// Takes these units out of the requests that are cut off, and returns any hits that it took.
fn take_back(
  edit cut_off_requests: Set<Unit>,
  units: [Unit],
  statuses: Map<Unit, Status>,
  threshold: F64,
) -> List<Unit> {
  claim cut_off_requests.size + result.size <= old cut_off_requests.size
  claim every unit: Unit {
    cut_off_requests.has(unit) == ((old cut_off_requests).has(unit) and not units.has(unit))
  }

  claim every unit: Unit {
    result.has(unit)
      == ((old cut_off_requests).has(unit)
        and units.has(unit)
        and is_hit_in(statuses, unit, threshold))
  }

  var hits = List<Unit>()
  for unit in units {
    if cut_off_requests.swap_remove(unit) and is_hit_in(statuses, unit, threshold) {
      hits.push(unit)
    }
  }

  hits
}

// Queues the units that are new, behind those that are already known.
fn enqueue(edit statuses: Map<Unit, Status>, units: [Unit]) {
  claim only_queues(old statuses, statuses)
  claim every unit: Unit {
    statuses.has(unit) == ((old statuses).has(unit) or units.has(unit))
  }

  for unit in units {
    if not statuses.has(unit) { statuses[unit] = :queued }
  }
}

// The other claims speak of the units that a survey needs, and the hits that count. After any
// corrections, those are just the ones that the starting sample leads to.
pub proof fn Survey.needs_all_but_the_cut_off(self, unit: Unit) {
  claim @needs(unit) == not @is_cut_off(unit)
  claim @is_counted_hit(unit) == (@is_hit(unit) and not @is_cut_off(unit))

  @leads_to_the_needed(Chain { hits: @counted_hits }, unit)
  prove every chain: Chain {
    if @is_chain_of_hits(chain.hits) {
      every hit in chain.hits { @is_counted_hit(hit) }
    }
  } by {
    @counts_chain(chain.hits, chain.hits.size)
  }
}

// The claims above are written in terms of these definitions.

// `needs_all_but_the_cut_off` shows that this is true of just the units that aren't cut off.
pub spec fn Survey.needs(self, unit: Unit) -> Bool {
  @starting_sample.has(unit)
    or any hit: Unit { @is_counted_hit(hit) and @layout.borders(hit, unit) }
}

pub spec fn Survey.is_counted_hit(self, unit: Unit) -> Bool {
  @is_hit(unit) and not @cut_off_requests.has(unit)
}

// A unit isn't cut off if it's in the starting sample, or a chain of hits leads from there to one
// of its neighbors.
pub spec fn Survey.is_cut_off(self, unit: Unit) -> Bool {
  not any chain: Chain {
    @is_chain_of_hits(chain.hits) and @is_start_or_beside(unit, chain.hits)
  }
}

// `any hits: List<Unit>` would only cover lists that fit in a machine, and `counted_hits` has no
// such limit. Nor does a list in a spec type.
spec data Chain { hits: List<Unit> }

// The units spread from the starting sample, and are all hits.
spec fn Survey.is_chain_of_hits(self, hits: [Unit]) -> Bool {
  @spreads_from_sample(hits) and every hit in hits { @is_hit(hit) }
}

// Each unit is in the starting sample, or borders one that's ahead of it.
spec fn Survey.spreads_from_sample(self, units: [Unit]) -> Bool {
  every at, unit in units {
    @starting_sample.has(unit) or any earlier in 0..at { @layout.borders(units[earlier], unit) }
  }
}

// Each unit but the first borders one that's ahead of it, so they're all connected.
spec fn spreads_from_first(layout: Layout, units: [Unit]) -> Bool {
  every at in 1..units.size {
    any earlier in 0..at { layout.borders(units[earlier], units[at]) }
  }
}

spec fn Survey.is_start_or_beside(self, unit: Unit, hits: [Unit]) -> Bool {
  @starting_sample.has(unit) or is_beside(@layout, unit, hits)
}

spec fn is_beside(layout: Layout, unit: Unit, hits: [Unit]) -> Bool {
  any hit in hits { layout.borders(hit, unit) }
}

// Every unit keeps its place and its status, and any new one is queued.
spec fn only_queues(before: Map<Unit, Status>, after: Map<Unit, Status>) -> Bool {
  after.size >= before.size
    and (every at in 0..before.size { after.key_at(at) == before.key_at(at) })
    and (every at in 0..after.size {
      identical(after.value_at(at), if at < before.size { before.value_at(at) } else { :queued })
    })
    and every unit: Unit {
      identical(
        after.get(unit),
        if after.has(unit) and not before.has(unit) {
          some(Status.queued)
        } else {
          before.get(unit)
        },
      )
    }
}
