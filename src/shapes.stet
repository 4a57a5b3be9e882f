// Answers plain questions about which cells a shape has.
import ./grid { Cell }
import ./layers { Layers, Shape }
import ./log { Drawing, Entry }

// The cells are just those that all of these shapes have.
pub spec fn is_common_ground(layers: Layers, shapes: [Shape], cells: [Cell]) -> Bool {
  every cell: Cell {
    cells.has(cell) == every shape in shapes { is_in(layers, shape, cell) }
  }
}

pub spec fn is_in(layers: Layers, shape: Shape, cell: Cell) -> Bool {
  shape.entry < layers.history.size and layers.history[shape.entry].piece_at(cell) == shape.piece
}

pub spec fn sizes_are_true(layers: Layers) -> Bool {
  every entry in layers.history {
    if entry.act is :drawing(drawing) { drawing.has_true_sizes() }
  }
}

pub fn drawing_of(layers: Layers, shape: Shape) -> read Drawing {
  :drawing(drawing) = layers.history[shape.entry].act else panic("only a drawing has shapes")
  drawing
}

fn covers(layers: Layers, shape: Shape, cell: Cell) -> Bool {
  layers.history[shape.entry].piece_at(cell) == shape.piece
}

pub fn covered_by_all(layers: Layers, shapes: [Shape], cell: Cell) -> Bool {
  claim result == every shape in shapes { is_in(layers, shape, cell) }

  shapes.all(shape => covers(layers, shape, cell))
}

// The piece has all of these cells, and is no larger.
pub spec fn is_piece(entry: Entry, piece: Size, cells: [Cell]) -> Bool {
  entry.act is :drawing(drawing)
    and drawing.piece_sizes.get(piece) == cells.size
    and every cell in cells { entry.piece_at(cell) == piece }
}

pub fn is_exactly(layers: Layers, shape: Shape, cells: [Cell]) -> Bool {
  proved require cells.all_distinct(cell => cell)
  claim result == is_piece(layers.history[shape.entry], shape.piece, cells)
  claim if result and sizes_are_true(layers) { is_common_ground(layers, [shape], cells) }

  drawing = drawing_of(layers, shape)
  if drawing.piece_sizes[shape.piece] != cells.size
      or not cells.all(cell => covers(layers, shape, cell)) {
    return false
  }

  proof fills_its_piece(drawing, shape.piece, cells)
  true
}

// If a list has some cells, and is no longer than they are, it has no others.
pub proof fn same_cells(cells: [Cell], listed: [Cell]) {
  require cells.all_distinct(cell => cell), every cell in cells { listed.has(cell) }
  claim if listed.size == cells.size {
    every cell in listed { cells.has(cell) }
  }

  pigeonhole(cells, cell => cell, listed)
}

proof fn fills_its_piece(drawing: Drawing, piece: Size, cells: [Cell]) {
  require cells.all_distinct(cell => cell), every cell in cells { drawing.piece.get(cell) == piece }
  require drawing.piece_sizes.get(piece) == cells.size
  claim if drawing.has_true_sizes() {
    every cell, its_piece in drawing.piece {
      if its_piece == piece { cells.has(cell) }
    }
  }

  same_cells(
    cells,
    drawing.piece.entry_list().filter(each => each.value == piece).map(each => each.key),
  )
}
