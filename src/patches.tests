test "cells that only meet at a corner are in different patches" {
  expect Patches.of(Grid { width: 2, height: 2 }, [7, 8, 8, 7]).owner == [0, 1, 2, 3]
}

test "a patch can surround another" {
  patches = Patches.of(Grid { width: 3, height: 3 }, [1, 1, 1, 1, 0, 1, 1, 1, 1])
  expect patches.cells.map(cells => cells.sorted()) == [[0, 1, 2, 3, 5, 6, 7, 8], [4]]
}

test "neighbors are in one patch just when they have the same label" (shaded: [Bool; 12]) {
  grid = Grid { width: 4, height: 3 }
  patches = Patches.of(grid, shaded.map(is_shaded => if is_shaded { 1 } else { 0 }))
  for cell in 0..12 {
    for other in grid.neighbors(cell) {
      expect (patches.owner[cell] == patches.owner[other]) == (shaded[cell] == shaded[other])
    }
  }

  expect patches.cells.all(cells => cells.min() == cells[0])
  expect patches.cells.map(cells => cells[0]).is_sorted()
}
