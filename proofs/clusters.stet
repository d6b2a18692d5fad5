// What the proofs need to show that a survey's clusters are its whole patches.

part of patchy

// The patch's units are different hits, which took what's counted from `before` to `after`.
spec fn Survey.are_new_hits(
  self,
  patch: [Unit],
  start: Unit,
  before: Set<Unit>,
  after: Set<Unit>,
) -> Bool {
  has_no_repeats(patch)
    and (every unit in patch { @is_hit(unit) and (unit == start or not before.has(unit)) })
    and every unit: Unit { after.has(unit) == (before.has(unit) or patch.has(unit)) }
}

spec fn Survey.has_hits_around(self, unit: Unit, counted: Set<Unit>) -> Bool {
  every other: Unit {
    if @is_hit(other) and @layout.borders(unit, other) { counted.has(other) }
  }
}

spec fn Survey.has_whole_patches(self, counted: Set<Unit>) -> Bool {
  every unit: Unit {
    if counted.has(unit) and @is_hit(unit) { @has_hits_around(unit, counted) }
  }
}

// Counting the whole patches of the starting sample counts every hit of the trail. That's by
// induction, since each is either a starting unit or borders a hit that's ahead of it.
proof fn Survey.has_hits_of_trail(self, counted: Set<Unit>, place: Int) {
  require place <= @trail.size
  require @has_whole_patches(counted), every unit in @starting_sample { counted.has(unit) }

  claim every at in 0..place { counted.has(@trail[at]) }

  if place > 0 { @has_hits_of_trail(counted, place - 1) }
}
