const ten = Layout.line(10)

fn Strata.as_list(self) -> List<Stratum> { List.filled_by(@unit_count, unit => @stratum_of(unit)) }

test "a list gives each unit's stratum, and any stratum may be empty" {
  strata = Strata.from_list(Layout.grid(3, 2), 5, [1, 1, 3, 1, 3, 3])
  expect strata.as_list() == [1, 1, 3, 1, 3, 3] and strata.sizes == [0, 3, 0, 3, 0]
}

test "ranges include both ends, and come in any order" {
  strata = Strata.from_ranges(ten, [[(8, 9), (0, 2)], [], [(4, 7), (3, 3)]])
  expect strata.as_list() == [0, 0, 0, 2, 2, 2, 2, 2, 0, 0] and strata.sizes == [5, 0, 5]
}

test "a stratum's units are counted through in order" {
  strata = Strata.from_ranges(ten, [[(8, 9), (0, 2)], [], [(4, 7), (3, 3)]])
  expect List.filled_by(5, rank => strata.unit_at(0, rank)) == [0, 1, 2, 8, 9]
  expect List.filled_by(5, rank => strata.unit_at(2, rank)) == [3, 4, 5, 6, 7]
}

test "a range that ends before it begins has no units" {
  expect Strata.from_ranges(ten, [[(0, 9)], [(10, 9), (4, 3)]]).sizes == [10, 0]
}

test "an empty layout needs no strata" {
  expect Strata.from_ranges(Layout.line(0), []).sizes.is_empty()
  expect Strata.from_list(Layout.line(0), 0, []).sizes.is_empty()
}

test "ranges can cover a huge population" {
  strata = Strata.from_ranges(Layout.line(1 << 56), [[(5, (1 << 56) - 1)], [(0, 4)]])
  expect strata.sizes == [(1 << 56) - 5, 5] and strata.stratum_of(1 << 55) == 0
}

test "ranges are refused for a unit that's in no stratum, covered twice or not in the layout" {
  expect Strata.from_ranges(ten, [[(0, 3)], [(5, 9)]]) fails :in_no_stratum(4)
  expect Strata.from_ranges(ten, [[(0, 3)], [(4, 8)]]) fails :in_no_stratum(9)
  expect Strata.from_ranges(ten, [[(0, 4)], [(4, 9)]]) fails :covered_twice(4)
  expect Strata.from_ranges(ten, [[(0, 9), (2, 3)]]) fails :covered_twice(2)
  expect Strata.from_ranges(ten, [[(0, 3)], [(4, 10)]]) fails :not_in_layout(10)
  expect Strata.from_ranges(ten, [[(0, 9)], [(20, 30)]]) fails :not_in_layout(20)
  expect Strata.from_ranges(ten, [[(-1, 9)]]) fails :not_in_layout(-1)
  expect Strata.from_ranges(ten, [[(0, Int.max_value())]]) fails :not_in_layout(10)
}

test "a list is refused for a unit that's in no stratum or not in the layout" {
  expect Strata.from_list(ten, 1, List.filled(9, 0)) fails :in_no_stratum(9)
  expect Strata.from_list(ten, 1, List.filled(11, 0)) fails :not_in_layout(10)
  expect Strata.from_list(Layout.line(3), 2, [0, each(-1, 2), 1]) fails :in_no_stratum(1)
}

test "strata are the same whether they're shared or copied" {
  count = Size(most_ranges_to_copy + each(0, 1))
  by_unit = List.filled_by(count, unit => unit % 2)
  strata = Strata.from_list(Layout.line(count), 2, by_unit)
  expect (strata.held is :copied(_)) == (count <= most_ranges_to_copy)
  expect strata.as_list() == by_unit and strata.sizes == [count - count / 2, count / 2]
  for unit in 0..count { expect strata.unit_at(unit % 2, unit / 2) == unit }
}
