// What the proofs need to show that a Strata's ranges say what was described.

part of strata

spec fn Range.has(self, unit: Int) -> Bool { @first <= unit < @end }

spec fn Range.is_from(self, listed: [List<(Unit, Unit)>], layout: Layout) -> Bool {
  0 <= @first < @end <= layout.unit_count
    and 0 <= @stratum < listed.size
    and any (first, last) in listed[@stratum] { first == @first and last == @end - 1 }
}

spec fn times_in(ranges: [Range], unit: Unit) -> Int { ranges.count(range => range.has(unit)) }

spec fn ranges_hold(ranges: [RankedRange], stratum: Stratum, unit: Int) -> Bool {
  any ranked in ranges { ranked.range.stratum == stratum and ranked.range.has(unit) }
}

spec fn count_in(ranges: [RankedRange], end: Int, stratum: Stratum) -> Int {
  if end <= 0 { return 0 }
  count_in(ranges, end - 1, stratum) + if ranges_hold(ranges, stratum, end - 1) { 1 } else { 0 }
}

// The ranges cover the units below `unit_count` in order, with no gap or overlap.
spec fn are_end_to_end(ranges: [RankedRange], unit_count: Int) -> Bool {
  unit_count == (if ranges.size == 0 { 0 } else { ranges[ranges.size - 1].range.end })
    and every at, ranked in ranges {
      0 <= ranked.range.first < ranked.range.end <= unit_count
        and ranked.range.first == (if at == 0 { 0 } else { ranges[at - 1].range.end })
        and every earlier in 0..at { ranges[earlier].range.end <= ranked.range.first }
    }
}

// Each of one stratum's ranges takes up the count where the last left off, and they end at `size`.
spec fn are_ranked(own: [RankedRange], size: Int) -> Bool {
  size == (if own.size == 0 { 0 } else { own[own.size - 1].end_rank() })
    and every at, ranked in own {
      ranked.rank == if at == 0 { 0 } else { own[at - 1].end_rank() }
    }
}

spec fn RankedRange.end_rank(self) -> Int { @rank + @range.end - @range.first }

// Over a stretch of units that are all in a stratum, or all out of it, the count is easily told.
proof fn count_over(ranges: [RankedRange], stratum: Stratum, first: Int, end: Int, is_held: Bool) {
  require 0 <= first <= end,
    every unit in first..end { ranges_hold(ranges, stratum, unit) == is_held }

  claim count_in(ranges, end, stratum)
    == count_in(ranges, first, stratum) + if is_held { end - first } else { 0 }

  if first < end { count_over(ranges, stratum, first, end - 1, is_held) }
}

// What a new last range does to each count.
proof fn counts_after(ranges: [RankedRange], added: RankedRange) {
  require 0 <= added.range.first <= added.range.end
  require every ranked in ranges { ranked.range.end <= added.range.first }

  claim every stratum: Stratum {
    every end in 0..=added.range.first {
      count_in(ranges + [added], end, stratum) == count_in(ranges, end, stratum)
    }
  }

  claim every stratum: Stratum {
    count_in(ranges + [added], added.range.end, stratum)
      == count_in(ranges + [added], added.range.first, stratum)
        + if stratum == added.range.stratum { added.range.end - added.range.first } else { 0 }
  } by {
    count_over(
      ranges + [added],
      stratum,
      added.range.first,
      added.range.end,
      stratum == added.range.stratum,
    )
  }
}
