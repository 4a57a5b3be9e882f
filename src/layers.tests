import ./sketches { sketch }

test "a combination only removes a boundary that it saw" {
  split = sketch(0, [0, 0], "01.")
  unaware = Layers.of([split, sketch(1, [0, 0], "000")], 3)
  expect unaware.boundary_between(0, 1) == 0
  expect unaware.boundary_between(1, 2) is none
  expect unaware.top.map(shapes => shapes.size) == [2, 2, 1]

  aware = Layers.of([split, sketch(1, [1, 0], "000")], 3)
  expect aware.boundary_between(0, 1) is none
  expect aware.top[0] == [Shape { entry: 1, piece: 0 }]
}

test "a boundary outlasts later drawings on either side of it" {
  layers = Layers.of([sketch(0, [0], ".01."), sketch(0, [1], "00.."), sketch(0, [2], "..00")], 4)
  expect layers.boundary_between(1, 2) == 0
}

test "two foresters drew the same line, and a combination saw only one of them" {
  layers = Layers.of([sketch(0, [0, 0], "01"), sketch(1, [0, 0], "01"), sketch(0, [1, 0], "00")], 2)
  expect layers.boundary_between(0, 1) == 1
}
