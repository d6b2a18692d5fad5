// Which stratum each unit of a layout is in.

part proofs/ranges

import ./layout { Layout, Unit }
import ./sharing { Held, most_ranges_to_copy }

// Strata are numbered from 0.
pub type Stratum = Int

// The units from `first` up to but not including `end`, which are all in one stratum. A caller
// lists a range by its last unit instead.
type Range { first: Unit, end: Size, stratum: Stratum }

// A range, and how many of its stratum's units come before it.
type RankedRange { range: Range, rank: Size }

// The public fields repeat the index's, since a caller can't read a field from inside `held`. The
// index needs its own, which are running totals while it's built.
pub type Strata {
  pub readonly unit_count: Size,
  pub readonly sizes: List<Size>,  // How many units each stratum has.
  held: Held<Index, Index>,
}
  claim @unit_count == @index().unit_count and @sizes == @index().sizes
  claim if @held is :copied(index) { index.ranges.size <= most_ranges_to_copy }

fn Strata.index(self) -> read Index {
  match @held {
    :copied(index) => index
    :shared(index) => index.value
  }
}

// Units are kept as ranges, whose sizes cost no time or memory.
type Index {
  unit_count: Size,
  sizes: List<Size>,
  ranges: List<RankedRange>,  // These are in the order of their units.
  ranges_by_stratum: List<List<RankedRange>>,
}
  claim @ranges_by_stratum.size == @sizes.size and @sizes.sum() == @unit_count
  claim are_end_to_end(@ranges, @unit_count)
  claim every ranked in @ranges { 0 <= ranked.range.stratum < @sizes.size }
  claim every stratum, own in @ranges_by_stratum {
    are_ranked(own, @sizes[stratum])
      and every ranked in own { ranked.range.stratum == stratum and @ranges.has(ranked) }
  }
  claim every stratum, size in @sizes { size == count_in(@ranges, @unit_count, stratum) }
  claim every ranked in @ranges {
    ranked.rank == count_in(@ranges, ranked.range.first, ranked.range.stratum)
  }

pub type StrataError = in_no_stratum(Unit) | covered_twice(Unit) | not_in_layout(Unit)

pub StrataError is Shown {
  fn text(self) -> Text {
    match self {
      :in_no_stratum(unit) => "unit {unit} is in no stratum"
      :covered_twice(unit) => "unit {unit} is in two ranges"
      :not_in_layout(unit) => "unit {unit} has a stratum, but isn't in the layout"
    }
  }
}

// Takes each unit's stratum, which is a number below `count`. The list alone couldn't show that the
// last strata are empty.
pub fn Strata.from_list(layout: Layout, count: Size, by_unit: [Stratum]) -> Strata
    fails StrataError {
  claim succeeds
    == (by_unit.size == layout.unit_count and every stratum in by_unit { 0 <= stratum < count })
  claim if succeeds {
    result.unit_count == layout.unit_count and result.sizes.size == count
  }

  claim if succeeds {
    every unit, stratum in by_unit { result.holds(stratum, unit) }
  }

  claim if fails StrataError(error) {
    match error {
      :in_no_stratum(unit) => layout.has(unit) and not (0 <= (by_unit.get(unit) else -1) < count)
      :covered_twice(_) => false
      :not_in_layout(unit) => not layout.has(unit) and 0 <= unit < by_unit.size
    }
  }

  check_unit_count(layout, by_unit.size)

  var index = Index.empty(count)
  for unit, stratum in by_unit {
    invariant index.sizes.size == count and index.unit_count <= unit
    invariant every earlier in 0..unit { 0 <= by_unit[earlier] < count }
    invariant every done in 0..index.unit_count { index.holds(by_unit[done], done) }
    invariant every open in index.unit_count..unit { by_unit.get(unit) == by_unit[open] }

    if not (0 <= stratum < count) { fail :in_no_stratum(unit) }
    if by_unit.get(unit + 1) != stratum { index.extend_to(unit + 1, stratum) }
  }

  Strata.of(index)
}

// Takes each stratum's ranges, in any order. A range is its first and its last unit.
pub fn Strata.from_ranges(layout: Layout, ranges: [List<(Unit, Unit)>]) -> Strata
    fails StrataError {
  claim if succeeds {
    every unit: Unit {
      times_covered(ranges, unit) == if layout.has(unit) { 1 } else { 0 }
    }
  }

  claim if succeeds {
    result.unit_count == layout.unit_count and result.sizes.size == ranges.size
  }

  claim if succeeds {
    every stratum: Stratum {
      every unit: Unit {
        if result.holds(stratum, unit) { is_listed(ranges, stratum, unit) }
      }
    }
  }

  claim if fails StrataError(error) {
    match error {
      :in_no_stratum(unit) => layout.has(unit) and times_covered(ranges, unit) == 0
      :covered_twice(unit) => times_covered(ranges, unit) >= 2
      :not_in_layout(unit) => not layout.has(unit) and times_covered(ranges, unit) >= 1
    }
  }

  var in_order = ranges_of(layout, ranges)
  in_order.sort_by_int(range => range.first)

  var index = Index.empty(ranges.size)
  for at, range in in_order {
    invariant every unit: Unit {
      times_in(in_order[..at], unit) == if 0 <= unit < index.unit_count { 1 } else { 0 }
    }

    if range.first > index.unit_count { fail :in_no_stratum(index.unit_count) }
    if range.first < index.unit_count { fail :covered_twice(range.first) }
    index.extend_to(range.end, range.stratum)
  }

  check_unit_count(layout, index.unit_count)
  Strata.of(index)
}

// Makes a Range of each one that's listed and has any units.
fn ranges_of(layout: Layout, listed: [List<(Unit, Unit)>]) -> List<Range> fails StrataError {
  claim if succeeds {
    every range in result { range.is_from(listed, layout) }
  }

  claim if succeeds {
    every unit: Unit { times_in(result, unit) == times_covered(listed, unit) }
  }

  claim if fails StrataError(error) {
    error is :not_in_layout(unit) and not layout.has(unit) and times_covered(listed, unit) >= 1
  }

  var ranges = List<Range>()
  for stratum, own in listed {
    invariant every range in ranges { range.is_from(listed, layout) }

    for at, (first, last) in own {
      invariant every unit: Unit {
        times_in(ranges, unit)
          == times_covered(listed[..stratum], unit) + times_listed(own[..at], unit)
      }

      if last < first { continue }
      if not layout.has(first) { fail :not_in_layout(first) }
      if not layout.has(last) { fail :not_in_layout(layout.unit_count) }
      ranges.push(Range { first, end: last + 1, stratum })
    }
  }

  ranges
}

// Fails unless the units below `covered` are just those of the layout.
pub fn check_unit_count(layout: Layout, covered: Size) fails StrataError {
  if covered < layout.unit_count { fail :in_no_stratum(covered) }
  if covered > layout.unit_count { fail :not_in_layout(layout.unit_count) }
}

fn Strata.of(take index: Index) -> Strata {
  Strata {
    unit_count: index.unit_count,
    sizes: index.sizes,
    held: if index.ranges.size > most_ranges_to_copy {
      :shared(Frozen.of(index))
    } else {
      :copied(index)
    },
  }
}

fn Index.empty(count: Size) -> Index {
  sizes = List.filled(count, Size(0))
  Index {
    unit_count: 0,
    sizes,
    ranges: [],
    ranges_by_stratum: List.filled(count, List<RankedRange>()),
  }
}

// Puts the next units, up to but not including `end`, in a stratum.
fn Index.extend_to(edit self, end: Size, stratum: Stratum) {
  proved require end > @unit_count and 0 <= stratum < @sizes.size

  claim @unit_count == end and @sizes.size == old @sizes.size
  claim every other: Stratum {
    every unit: Unit {
      @holds(other, unit)
        == ((old self).holds(other, unit) or (other == stratum and old @unit_count <= unit < end))
    }
  }

  ranked = RankedRange { range: Range { first: @unit_count, end, stratum }, rank: @sizes[stratum] }
  proof counts_after(@ranges, ranked)
  @ranges.push(ranked)
  @ranges_by_stratum[stratum].push(ranked)
  @sizes[stratum] += end - @unit_count
  @unit_count = end
}

pub fn Strata.stratum_of(self, unit: Unit) -> Stratum {
  require 0 <= unit < @unit_count

  claim 0 <= result < @sizes.size
  claim every stratum: Stratum { @holds(stratum, unit) == (stratum == result) }

  ranges = @index().ranges
  ranges[ranges.partition_point(ranked => ranked.range.end <= unit)].range.stratum
}

// Counts through a stratum's units from 0, in the order of their numbers.
pub fn Strata.unit_at(self, stratum: Stratum, rank: Int) -> Unit {
  require 0 <= stratum < @sizes.size, 0 <= rank < @sizes[stratum]

  claim 0 <= result < @unit_count and @holds(stratum, result)
  claim @count_below(result, stratum) == rank

  index = @index()
  own = index.ranges_by_stratum[stratum]
  ranked = own[own.partition_point(ranked => ranked.rank <= rank) - 1]
  unit = ranked.range.first + (rank - ranked.rank)
  proof count_over(index.ranges, stratum, ranked.range.first, unit, true)
  unit
}

// The claims above are written in terms of these definitions.

// Whether a unit is in a stratum.
pub spec fn Strata.holds(self, stratum: Stratum, unit: Unit) -> Bool {
  @index().holds(stratum, unit)
}

// How many of a stratum's units have numbers below `end`.
pub spec fn Strata.count_below(self, end: Int, stratum: Stratum) -> Int {
  count_in(@index().ranges, end, stratum)
}

spec fn Index.holds(self, stratum: Stratum, unit: Unit) -> Bool {
  ranges_hold(@ranges, stratum, unit)
}

spec fn times_covered(listed: [List<(Unit, Unit)>], unit: Unit) -> Int {
  listed.sum(own => times_listed(own, unit))
}

spec fn times_listed(own: [(Unit, Unit)], unit: Unit) -> Int {
  own.count(range => range.0 <= unit <= range.1)
}

spec fn is_listed(listed: [List<(Unit, Unit)>], stratum: Stratum, unit: Unit) -> Bool {
  0 <= stratum < listed.size and any range in listed[stratum] { range.0 <= unit <= range.1 }
}
