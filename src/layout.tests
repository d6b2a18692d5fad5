test "a line's neighbors are those within reach" {
  expect Layout.line(5).neighbors(0) == [1]
  expect Layout.line(5).neighbors(2) == [1, 3]
  expect Layout.line(5, reach: 2).neighbors(3) == [1, 2, 4]
  expect Layout.line(5, reach: 0).neighbors(3).is_empty()
  expect Layout.line(3, reach: 1 << 56).neighbors(1) == [0, 2]
}

test "a grid doesn't wrap around its edges" {
  expect Layout.grid(4, 3).neighbors(5) == [1, 4, 6, 9]
  expect Layout.grid(4, 3).neighbors(3) == [2, 7]
  expect Layout.grid(4, 3, :sides_or_corners).neighbors(8) == [4, 5, 9]
}

test "in every small grid, neighbors are the cells whose centers are close" {
  columns = each(1..6)
  contact = each(Contact.all)
  layout = Layout.grid(columns, each(0..6), contact)
  radius = if contact is :sides { 1.1 } else { 1.5 }
  cells = List.filled_by(layout.unit_count, cell => cell)
  for a in cells {
    expect layout.neighbors(a) == cells.filter(b => {
      0.0 < F64(a / columns - b / columns).hypot(F64(a % columns - b % columns)) < radius
    })
  }
}

test "a grid may be as large as its cells can be counted" {
  last = (1 << 56) - 1
  expect Layout.grid(1 << 28, 1 << 28).neighbors(last) == [last - (1 << 28), last - 1]
  expect Layout.grid(1 << 28, 1 << each(29, 56)) fails :too_many_cells
}

test "pairs link both ways, and repeats change nothing" {
  layout = Layout.from_pairs(4, [(0, 2), (2, 1), (2, 0), (3, 3)])
  expect layout.neighbors(0) == [2] and layout.neighbors(1) == [2]
  expect layout.neighbors(2) == [0, 1] and layout.neighbors(3).is_empty()
}

test "lists have to agree with each other" {
  expect Layout.from_lists([[0, 1, 1], [0], []]).neighbors(0) == [1]
  expect Layout.from_lists([[1], [0, 2], []]) fails :one_way(1, 2)
}

test "a neighbor has to exist" {
  expect Layout.from_pairs(2, [(0, 2)]) fails :no_such_unit(2)
  expect Layout.from_pairs(2, [(-1, 0)]) fails :no_such_unit(-1)
  expect Layout.from_lists([[1]]) fails :no_such_unit(1)
}

// A hub is paired with each other unit, from the last down.
test "neighbors come in the order of their pairs, whether those are copied or shared" {
  count = Size(most_pairs_to_copy + each(0, 1))
  spokes = List.filled_by(count, at => count - at)
  layout = Layout.from_pairs(count + 2, spokes.map(spoke => (0, spoke)))
  expect (layout.shape is :paired(:copied(_))) == (count <= most_pairs_to_copy)
  expect layout.neighbors(0) == spokes and layout.neighbors(count + 1).is_empty()
  expect spokes.all(spoke => layout.neighbors(spoke) == [0])
}
