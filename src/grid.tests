const small = Grid { width: 3, height: 2 }

expect [0, 25, 26, 701, 702].map(index => letters(Size(index))) == ["a", "z", "aa", "zz", "aaa"]

test "neighbors don't wrap around the edge" {
  expect small.neighbors(2) == [1, 5]
  expect small.neighbors(3) == [0, 4]
  expect Grid { width: 1, height: 3 }.neighbors(1) == [0, 2]
  expect Grid { width: 1, height: 1 }.neighbors(0).is_empty()
}

test "every cell's name reads back" {
  wide = Grid { width: 710, height: 2 }
  for cell in 0..wide.size() { expect wide.cell_named(wide.cell_name(cell)) == cell }
  expect small.cell_name(5) == "c2"
}

test "a name that's off the grid is refused" {
  name = each("", "a", "1", "a0", "a3", "d1", "A1", "a+1", "a1b", "é1", "zzzzzzzzzzzzzzzzzzzz1")
  expect small.cell_named(name) is none
}

test "a rectangle can be given by either pair of corners" {
  expect small.cells_in(Rectangle { corner: 1, opposite: 5 }) == [1, 2, 4, 5]
  expect small.cells_in(Rectangle { corner: 4, opposite: 2 }) == [1, 2, 4, 5]
}
