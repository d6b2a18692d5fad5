// Which stratum each unit of a layout is in.

import ./layout { Layout, Unit }

// Strata are numbered from 0.
pub type Stratum = Int

// The units from `first` up to but not including `end`, which are all in one stratum.
type Run { first: Unit, end: Unit, stratum: Stratum }

// Where one of a stratum's runs begins. A unit's rank is how many of its stratum's come before it.
type Start { unit: Unit, rank: Size }

// Units are kept as runs, so the size of a range costs no time or memory.
pub type Strata {
  pub readonly unit_count: Size,
  pub readonly sizes: List<Size>,  // How many units each stratum has.
  runs: List<Run>,                 // These are in the order of their units.
  starts: List<List<Start>>,       // Each stratum's, in order.
}

pub type StrataError = in_no_stratum(Unit) | covered_twice(Unit) | not_in_layout(Unit)

pub StrataError is Shown {
  fn text(self) -> Text {
    match self {
      :in_no_stratum(unit) => "unit {unit} is in no stratum"
      :covered_twice(unit) => "unit {unit} is in two ranges"
      :not_in_layout(unit) => "unit {unit} has a stratum, but isn't in the layout"
    }
  }
}

// Takes each unit's stratum, which is a number below `count`. The list alone couldn't show that the
// last strata are empty.
pub fn Strata.from_list(layout: Layout, count: Size, by_unit: [Stratum]) -> Strata
    fails StrataError {
  check_unit_count(layout, by_unit.size)

  var strata = Strata.empty(count)
  for unit, stratum in by_unit {
    if not (0 <= stratum < count) { fail :in_no_stratum(unit) }
    if by_unit.get(unit + 1) != stratum { strata.extend_to(unit + 1, stratum) }
  }

  strata
}

// Takes each stratum's ranges, in any order. A range is its first and its last unit.
pub fn Strata.from_ranges(layout: Layout, ranges: [List<(Unit, Unit)>]) -> Strata
    fails StrataError {
  var runs = runs_of(layout, ranges)
  runs.sort_by_int(run => run.first)

  var strata = Strata.empty(ranges.size)
  for run in runs {
    if run.first > strata.unit_count { fail :in_no_stratum(strata.unit_count) }
    if run.first < strata.unit_count { fail :covered_twice(run.first) }
    strata.extend_to(run.end, run.stratum)
  }

  check_unit_count(layout, strata.unit_count)
  strata
}

// Makes a run of each range that has any units.
fn runs_of(layout: Layout, ranges: [List<(Unit, Unit)>]) -> List<Run> fails StrataError {
  var runs = List<Run>()
  for stratum, own_ranges in ranges {
    for (first, last) in own_ranges {
      if last < first { continue }
      if not layout.has(first) { fail :not_in_layout(first) }
      if not layout.has(last) { fail :not_in_layout(layout.unit_count) }
      runs.push(Run { first, end: last + 1, stratum })
    }
  }

  runs
}

// Fails unless the units below `covered` are just those of the layout.
pub fn check_unit_count(layout: Layout, covered: Size) fails StrataError {
  if covered < layout.unit_count { fail :in_no_stratum(covered) }
  if covered > layout.unit_count { fail :not_in_layout(layout.unit_count) }
}

fn Strata.empty(count: Size) -> Strata {
  Strata {
    unit_count: 0,
    sizes: List.filled(count, Size(0)),
    runs: [],
    starts: List.filled(count, List<Start>()),
  }
}

// Puts the next units, up to but not including `end`, in a stratum.
fn Strata.extend_to(edit self, end: Size, stratum: Stratum) {
  @runs.push(Run { first: @unit_count, end, stratum })
  @starts[stratum].push(Start { unit: @unit_count, rank: @sizes[stratum] })
  @sizes[stratum] += end - @unit_count
  @unit_count = end
}

pub fn Strata.stratum_of(self, unit: Unit) -> Stratum {
  require 0 <= unit < @unit_count

  @runs[@runs.partition_point(run => run.end <= unit)].stratum
}

// Counts through a stratum's units from 0, in the order of their numbers.
pub fn Strata.unit_at(self, stratum: Stratum, rank: Int) -> Unit {
  require 0 <= stratum < @sizes.size, 0 <= rank < @sizes[stratum]

  starts = @starts[stratum]
  start = starts[starts.partition_point(start => start.rank <= rank) - 1]
  start.unit + (rank - start.rank)
}
