// What the proofs need to show that a survey needs just the units that the starting sample leads
// to.

part of patchy

// Each hit of a chain is a starting unit or borders one that's ahead of it, so they all count.
proof fn Survey.counts_chain(self, hits: [Unit], place: Int) {
  require place <= hits.size, @is_chain(hits)

  claim every at in 0..place { @is_counted_hit(hits[at]) }

  if place > 0 { @counts_chain(hits, place - 1) }
}
