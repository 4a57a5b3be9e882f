// Measures how many cells some shapes have in common, for a caller that asks about many. What it
// remembers is about the shapes alone, so the order of the questions can't change an answer.
import ./grid { Cell }
import ./layers { Layers, Shape }
import ./log { Drawing }
import ./shapes { covered_by_all, drawing_of, is_common_ground, is_in, same_cells }

pub spec fn is_common_area(layers: Layers, shapes: [Shape], area: Size) -> Bool {
  any common: List<Cell> {
    is_common_ground(layers, shapes, common)
      and common.all_distinct(cell => cell)
      and common.size == area
  }
}

pub type CommonAreas {
  pub readonly layers: read Layers,

  // Two large pieces can cross in thousands of places, and would be read through for each.
  measured: Map<List<Shape>, Size>,

  // The cells of each piece of the drawings that were needed so far, by position in the history.
  // Without this, a drawing with many pieces would be read through once for each of them.
  piece_cells: Map<Size, List<List<Cell>>>,
}
  claim every shapes, area in @measured { is_common_area(@layers, shapes, area) }
  claim every entry, by_piece in @piece_cells {
    entry < @layers.history.size
      and @layers.history[entry].act is :drawing(drawing)
      and lists_pieces(drawing, by_piece)
  }

pub fn CommonAreas.of(layers: Layers) -> CommonAreas {
  claim identical(result.layers, layers)

  CommonAreas { layers, measured: Map(), piece_cells: Map() }
}

// An area that's no larger than the stand that asks won't be asked about again, so it isn't kept.
// `stand_size` makes no difference to the answer.
pub fn CommonAreas.measure(edit self, shapes: [Shape], stand_size: Size) -> Size {
  require shapes.size > 0
  claim is_common_area(@layers, shapes, result) and identical(@layers, old @layers)

  if @measured.get(shapes) is some(area) { return area }

  smallest = shapes.min_by(shape => drawing_of(@layers, shape).piece_sizes[shape.piece])
    else panic("there's a shape")
  if not @piece_cells.has(smallest.entry) {
    @piece_cells[smallest.entry] = cells_by_piece(drawing_of(@layers, smallest))
  }

  candidates = @piece_cells[smallest.entry][smallest.piece]
  others = shapes.filter(shape => shape != smallest)
  area = candidates.count(cell => covered_by_all(@layers, others, cell))
  spec common = candidates.filter(cell => covered_by_all(@layers, others, cell))
  prove every cell: Cell { candidates.has(cell) == is_in(@layers, smallest, cell) }
  prove shapes.has(smallest) and every shape in shapes { shape == smallest or others.has(shape) }
  prove every shape in others { shapes.has(shape) }
  prove every cell: Cell {
    common.has(cell)
      == (candidates.has(cell) and every shape in others { is_in(@layers, shape, cell) })
  }

  prove is_common_ground(@layers, shapes, common)
  prove common.all_distinct(cell => cell) and common.size == area
  if area > stand_size { @measured[shapes] = area }
  area
}

spec fn lists_pieces(drawing: Drawing, by_piece: [List<Cell>]) -> Bool {
  (every cell, piece in drawing.piece { piece < by_piece.size and by_piece[piece].has(cell) })
    and every piece, cells in by_piece {
      cells.all_distinct(cell => cell) and every cell in cells { drawing.piece.get(cell) == piece }
    }
}

fn cells_by_piece(drawing: Drawing) -> List<List<Cell>> {
  claim lists_pieces(drawing, result)

  var cells = List.filled(drawing.piece_sizes.size, List<Cell>())
  for cell, piece in drawing.piece {
    invariant every its_piece, listed in cells {
      listed.all_distinct(each => each)
        and every each in listed { not _rest.has(each) and drawing.piece.get(each) == its_piece }
    }

    cells[piece].push(cell)
  }

  cells
}

// Cells that lie in the common ground, and are as many as its area, are all of it.
pub proof fn fills_common_ground(layers: Layers, shapes: [Shape], cells: [Cell]) {
  require cells.all_distinct(cell => cell) and is_common_area(layers, shapes, cells.size)
  require every cell in cells {
    every shape in shapes { is_in(layers, shape, cell) }
  }

  claim is_common_ground(layers, shapes, cells)

  prove every common: List<Cell> {
    if is_common_ground(layers, shapes, common) and common.size == cells.size {
      is_common_ground(layers, shapes, cells)
    }
  } by {
    if is_common_ground(layers, shapes, common) { same_cells(cells, common) }
  }
}
