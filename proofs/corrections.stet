// What the proofs need to show that a search finds just the units that the starting sample leads
// to.

part of patchy

// Once a search has run out of hits, it has found everything that any other trail leads to.
proof fn Survey.is_all_that_is_led_to(self, needed: Set<Unit>, hits: List<Unit>, avoided: Unit) {
  require @is_trail_without(hits, avoided), @is_needed_for(needed, hits)
  require every unit: Unit {
    if needed.has(unit) and @is_hit(unit) and unit != avoided { hits.has(unit) }
  }

  claim every unit: Unit { needed.has(unit) == @leads_to(unit, avoided) }

  prove every trail: List<Unit> {
    if @is_trail_without(trail, avoided) {
      every hit in trail { hits.has(hit) }
    }
  } by {
    @has_trail(needed, hits, avoided, trail, trail.size)
  }
}

proof fn Survey.has_trail(
  self,
  needed: Set<Unit>,
  hits: [Unit],
  avoided: Unit,
  trail: [Unit],
  place: Int,
) {
  require place <= trail.size, @is_trail_without(trail, avoided), @is_needed_for(needed, hits)
  require every unit: Unit {
    if needed.has(unit) and @is_hit(unit) and unit != avoided { hits.has(unit) }
  }

  claim every at in 0..place { hits.has(trail[at]) }

  if place > 0 { @has_trail(needed, hits, avoided, trail, place - 1) }
}
