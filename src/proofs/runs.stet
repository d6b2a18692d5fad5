// What the proofs need to show that a Strata's runs say what was described.

part of strata

spec fn Span.has(self, unit: Int) -> Bool { @first <= unit < @end }

spec fn Span.is_from(self, ranges: [List<(Unit, Unit)>], layout: Layout) -> Bool {
  0 <= @first < @end <= layout.unit_count
    and 0 <= @stratum < ranges.size
    and any range in ranges[@stratum] { range.0 == @first and range.1 == @end - 1 }
}

spec fn times_in(spans: [Span], unit: Unit) -> Int { spans.count(span => span.has(unit)) }

spec fn runs_hold(runs: [Run], stratum: Stratum, unit: Int) -> Bool {
  any run in runs { run.span.stratum == stratum and run.span.has(unit) }
}

spec fn count_in(runs: [Run], end: Int, stratum: Stratum) -> Int {
  if end <= 0 { return 0 }
  count_in(runs, end - 1, stratum) + if runs_hold(runs, stratum, end - 1) { 1 } else { 0 }
}

// The runs cover the units below `unit_count` in order, with no gap or overlap.
spec fn are_end_to_end(runs: [Run], unit_count: Int) -> Bool {
  unit_count == (if runs.size == 0 { 0 } else { runs[runs.size - 1].span.end })
    and every at, run in runs {
      0 <= run.span.first < run.span.end <= unit_count
        and run.span.first == (if at == 0 { 0 } else { runs[at - 1].span.end })
        and every earlier in 0..at { runs[earlier].span.end <= run.span.first }
    }
}

// Each of one stratum's runs takes up the count where the last left off, and they end at `size`.
spec fn are_ranked(own: [Run], size: Int) -> Bool {
  size == (if own.size == 0 { 0 } else { own[own.size - 1].end_rank() }) and every at, run in own {
    run.rank == if at == 0 { 0 } else { own[at - 1].end_rank() }
  }
}

spec fn Run.end_rank(self) -> Int { @rank + @span.end - @span.first }

// Over a stretch of units that are all in a stratum, or all out of it, the count is easily told.
proof fn count_over(runs: [Run], stratum: Stratum, first: Int, end: Int, is_held: Bool) {
  require 0 <= first <= end, every unit in first..end { runs_hold(runs, stratum, unit) == is_held }

  claim count_in(runs, end, stratum)
    == count_in(runs, first, stratum) + if is_held { end - first } else { 0 }

  if first < end { count_over(runs, stratum, first, end - 1, is_held) }
}

// What a new last run does to each count.
proof fn counts_after(runs: [Run], added: Run) {
  require 0 <= added.span.first <= added.span.end
  require every run in runs { run.span.end <= added.span.first }

  claim every stratum: Stratum {
    every end in 0..=added.span.first {
      count_in(runs + [added], end, stratum) == count_in(runs, end, stratum)
    }
  }

  claim every stratum: Stratum {
    count_in(runs + [added], added.span.end, stratum)
      == count_in(runs + [added], added.span.first, stratum)
        + if stratum == added.span.stratum { added.span.end - added.span.first } else { 0 }
  } by {
    count_over(
      runs + [added],
      stratum,
      added.span.first,
      added.span.end,
      stratum == added.span.stratum,
    )
  }
}
