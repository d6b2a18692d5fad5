// What the proofs need to show that a survey needs just the units that the starting sample leads
// to.

part of patchy

// Each hit of a chain is a starting unit or borders one that's ahead of it, so they all count.
proof fn Survey.counts_chain(self, hits: [Unit], place: Int) {
  require place <= hits.size, @is_chain_of_hits(hits)

  claim every at in 0..place { @is_counted_hit(hits[at]) }

  if place > 0 { @counts_chain(hits, place - 1) }
}

// The hits that count are a chain that leads to every unit that's needed.
proof fn Survey.leads_to_the_needed(self, chain: Chain, unit: Unit) {
  require chain.hits == @counted_hits

  claim if @needs(unit) { not @is_cut_off(unit) }

  prove @is_chain_of_hits(chain.hits)
}

// Connected units can go after the hits that count, if the first of them is needed.
proof fn Survey.spreads_further(self, hits: [Unit]) {
  require hits.size > 0, @needs(hits[0]), spreads_from_first(@layout, hits)

  claim @spreads_from_sample(@counted_hits + hits)
}
