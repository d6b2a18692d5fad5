// What the proofs need to show that a survey's clusters are its whole patches.

part of patchy

// The patch's units are different hits, which took what's clustered from `before` to `after`.
spec fn Survey.are_new_hits(
  self,
  patch: [Unit],
  start: Unit,
  before: Set<Unit>,
  after: Set<Unit>,
) -> Bool {
  has_no_repeats(patch)
    and (every unit in patch { @is_hit(unit) and (unit == start or not before.has(unit)) })
    and every unit: Unit { after.has(unit) == (before.has(unit) or patch.has(unit)) }
}

spec fn Survey.has_hits_around(self, unit: Unit, clustered: Set<Unit>) -> Bool {
  every other: Unit {
    if @is_hit(other) and @layout.borders(unit, other) { clustered.has(other) }
  }
}

spec fn Survey.has_whole_patches(self, clustered: Set<Unit>) -> Bool {
  every unit: Unit {
    if clustered.has(unit) and @is_hit(unit) { @has_hits_around(unit, clustered) }
  }
}

// The whole patches of the starting sample take in every hit that counts. That's by induction,
// since each is either a starting unit or borders a hit that's ahead of it.
proof fn Survey.has_counted_hits(self, clustered: Set<Unit>, place: Int) {
  require place <= @counted_hits.size
  require @has_whole_patches(clustered), every unit in @starting_sample { clustered.has(unit) }

  claim every at in 0..place { clustered.has(@counted_hits[at]) }

  if place > 0 { @has_counted_hits(clustered, place - 1) }
}
