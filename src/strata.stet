// Which stratum each unit of a layout is in.

part proofs/runs

import ./layout { Layout, Unit }
import ./sharing { Held, most_ranges_to_copy }

// Strata are numbered from 0.
pub type Stratum = Int

// The units from `first` up to but not including `end`, which are all in one stratum.
type Span { first: Unit, end: Size, stratum: Stratum }

// A span, and how many of its stratum's units come before it.
type Run { span: Span, rank: Size }

// The public fields repeat the index's, since a caller can't read a field from inside `held`. The
// index needs its own, which are running totals while it's built.
pub type Strata {
  pub readonly unit_count: Size,
  pub readonly sizes: List<Size>,  // How many units each stratum has.
  held: Held<Index, Index>,
}
  claim @unit_count == @index().unit_count and @sizes == @index().sizes
  claim if @held is :copied(index) { index.runs.size <= most_ranges_to_copy }

fn Strata.index(self) -> read Index {
  match @held {
    :copied(index) => index
    :shared(index) => index.value
  }
}

// Units are kept as runs, so the size of a range costs no time or memory.
type Index {
  unit_count: Size,
  sizes: List<Size>,
  runs: List<Run>,  // These are in the order of their units.
  runs_by_stratum: List<List<Run>>,
}
  claim @runs_by_stratum.size == @sizes.size and @sizes.sum() == @unit_count
  claim are_end_to_end(@runs, @unit_count)
  claim every run in @runs { 0 <= run.span.stratum < @sizes.size }
  claim every stratum, own in @runs_by_stratum {
    are_ranked(own, @sizes[stratum])
      and every run in own { run.span.stratum == stratum and @runs.has(run) }
  }
  claim every stratum, size in @sizes { size == count_in(@runs, @unit_count, stratum) }
  claim every run in @runs {
    run.rank == count_in(@runs, run.span.first, run.span.stratum)
  }

pub type StrataError = in_no_stratum(Unit) | covered_twice(Unit) | not_in_layout(Unit)

pub StrataError is Shown {
  fn text(self) -> Text {
    match self {
      :in_no_stratum(unit) => "unit {unit} is in no stratum"
      :covered_twice(unit) => "unit {unit} is in two ranges"
      :not_in_layout(unit) => "unit {unit} has a stratum, but isn't in the layout"
    }
  }
}

// Takes each unit's stratum, which is a number below `count`. The list alone couldn't show that the
// last strata are empty.
pub fn Strata.from_list(layout: Layout, count: Size, by_unit: [Stratum]) -> Strata
    fails StrataError {
  claim succeeds
    == (by_unit.size == layout.unit_count and every stratum in by_unit { 0 <= stratum < count })
  claim if succeeds {
    result.unit_count == layout.unit_count and result.sizes.size == count
  }

  claim if succeeds {
    every unit, stratum in by_unit { result.holds(stratum, unit) }
  }

  claim if fails StrataError(error) {
    match error {
      :in_no_stratum(unit) => layout.has(unit) and not (0 <= (by_unit.get(unit) else -1) < count)
      :covered_twice(_) => false
      :not_in_layout(unit) => not layout.has(unit) and 0 <= unit < by_unit.size
    }
  }

  check_unit_count(layout, by_unit.size)

  var index = Index.empty(count)
  for unit, stratum in by_unit {
    invariant index.sizes.size == count and index.unit_count <= unit
    invariant every earlier in 0..unit { 0 <= by_unit[earlier] < count }
    invariant every done in 0..index.unit_count { index.holds(by_unit[done], done) }
    invariant every open in index.unit_count..unit { by_unit.get(unit) == by_unit[open] }

    if not (0 <= stratum < count) { fail :in_no_stratum(unit) }
    if by_unit.get(unit + 1) != stratum { index.extend_to(unit + 1, stratum) }
  }

  Strata.of(index)
}

// Takes each stratum's ranges, in any order. A range is its first and its last unit.
pub fn Strata.from_ranges(layout: Layout, ranges: [List<(Unit, Unit)>]) -> Strata
    fails StrataError {
  claim if succeeds {
    every unit: Unit {
      times_covered(ranges, unit) == if layout.has(unit) { 1 } else { 0 }
    }
  }

  claim if succeeds {
    result.unit_count == layout.unit_count and result.sizes.size == ranges.size
  }

  claim if succeeds {
    every stratum: Stratum {
      every unit: Unit {
        if result.holds(stratum, unit) { is_listed(ranges, stratum, unit) }
      }
    }
  }

  claim if fails StrataError(error) {
    match error {
      :in_no_stratum(unit) => layout.has(unit) and times_covered(ranges, unit) == 0
      :covered_twice(unit) => times_covered(ranges, unit) >= 2
      :not_in_layout(unit) => not layout.has(unit) and times_covered(ranges, unit) >= 1
    }
  }

  var spans = spans_of(layout, ranges)
  spans.sort_by_int(span => span.first)

  var index = Index.empty(ranges.size)
  for at, span in spans {
    invariant every unit: Unit {
      times_in(spans[..at], unit) == if 0 <= unit < index.unit_count { 1 } else { 0 }
    }

    if span.first > index.unit_count { fail :in_no_stratum(index.unit_count) }
    if span.first < index.unit_count { fail :covered_twice(span.first) }
    index.extend_to(span.end, span.stratum)
  }

  check_unit_count(layout, index.unit_count)
  Strata.of(index)
}

// Makes a span of each range that has any units.
fn spans_of(layout: Layout, ranges: [List<(Unit, Unit)>]) -> List<Span> fails StrataError {
  claim if succeeds {
    every span in result { span.is_from(ranges, layout) }
  }

  claim if succeeds {
    every unit: Unit { times_in(result, unit) == times_covered(ranges, unit) }
  }

  claim if fails StrataError(error) {
    error is :not_in_layout(unit) and not layout.has(unit) and times_covered(ranges, unit) >= 1
  }

  var spans = List<Span>()
  for stratum, own in ranges {
    invariant every span in spans { span.is_from(ranges, layout) }

    for at, (first, last) in own {
      invariant every unit: Unit {
        times_in(spans, unit)
          == times_covered(ranges[..stratum], unit) + times_listed(own[..at], unit)
      }

      if last < first { continue }
      if not layout.has(first) { fail :not_in_layout(first) }
      if not layout.has(last) { fail :not_in_layout(layout.unit_count) }
      spans.push(Span { first, end: last + 1, stratum })
    }
  }

  spans
}

// Fails unless the units below `covered` are just those of the layout.
pub fn check_unit_count(layout: Layout, covered: Size) fails StrataError {
  if covered < layout.unit_count { fail :in_no_stratum(covered) }
  if covered > layout.unit_count { fail :not_in_layout(layout.unit_count) }
}

fn Strata.of(take index: Index) -> Strata {
  Strata {
    unit_count: index.unit_count,
    sizes: index.sizes,
    held: if index.runs.size > most_ranges_to_copy {
      :shared(Frozen.of(index))
    } else {
      :copied(index)
    },
  }
}

fn Index.empty(count: Size) -> Index {
  sizes = List.filled(count, Size(0))
  Index { unit_count: 0, sizes, runs: [], runs_by_stratum: List.filled(count, List<Run>()) }
}

// Puts the next units, up to but not including `end`, in a stratum.
fn Index.extend_to(edit self, end: Size, stratum: Stratum) {
  proved require end > @unit_count and 0 <= stratum < @sizes.size

  claim @unit_count == end and @sizes.size == old @sizes.size
  claim every other: Stratum {
    every unit: Unit {
      @holds(other, unit)
        == ((old self).holds(other, unit) or (other == stratum and old @unit_count <= unit < end))
    }
  }

  run = Run { span: Span { first: @unit_count, end, stratum }, rank: @sizes[stratum] }
  proof counts_after(@runs, run)
  @runs.push(run)
  @runs_by_stratum[stratum].push(run)
  @sizes[stratum] += end - @unit_count
  @unit_count = end
}

pub fn Strata.stratum_of(self, unit: Unit) -> Stratum {
  require 0 <= unit < @unit_count

  claim 0 <= result < @sizes.size
  claim every stratum: Stratum { @holds(stratum, unit) == (stratum == result) }

  runs = @index().runs
  runs[runs.partition_point(run => run.span.end <= unit)].span.stratum
}

// Counts through a stratum's units from 0, in the order of their numbers.
pub fn Strata.unit_at(self, stratum: Stratum, rank: Int) -> Unit {
  require 0 <= stratum < @sizes.size, 0 <= rank < @sizes[stratum]

  claim 0 <= result < @unit_count and @holds(stratum, result)
  claim @count_below(result, stratum) == rank

  index = @index()
  own = index.runs_by_stratum[stratum]
  run = own[own.partition_point(run => run.rank <= rank) - 1]
  proof count_over(index.runs, stratum, run.span.first, run.span.first + (rank - run.rank), true)
  run.span.first + (rank - run.rank)
}

// The claims above are written in terms of these definitions.

// Whether a unit is in a stratum.
pub spec fn Strata.holds(self, stratum: Stratum, unit: Unit) -> Bool {
  @index().holds(stratum, unit)
}

// How many of a stratum's units have numbers below `end`.
pub spec fn Strata.count_below(self, end: Int, stratum: Stratum) -> Int {
  count_in(@index().runs, end, stratum)
}

spec fn Index.holds(self, stratum: Stratum, unit: Unit) -> Bool { runs_hold(@runs, stratum, unit) }

spec fn times_covered(ranges: [List<(Unit, Unit)>], unit: Unit) -> Int {
  ranges.sum(own => times_listed(own, unit))
}

spec fn times_listed(own: [(Unit, Unit)], unit: Unit) -> Int {
  own.count(range => range.0 <= unit <= range.1)
}

spec fn is_listed(ranges: [List<(Unit, Unit)>], stratum: Stratum, unit: Unit) -> Bool {
  0 <= stratum < ranges.size and any range in ranges[stratum] { range.0 <= unit <= range.1 }
}
