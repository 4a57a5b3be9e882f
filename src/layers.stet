// Lays every drawing over the map, and answers which cells a forester's boundary still separates.
import ./grid { Cell }
import ./log { Entry }

pub type History = List<Frozen<Entry>>

pub spec fn separates(entry: Entry, a: Cell, b: Cell) -> Bool {
  entry.piece_at(a) is some(side) and entry.piece_at(b) is some(other_side) and side != other_side
}

pub spec fn unites(entry: Entry, a: Cell, b: Cell) -> Bool {
  entry.piece_at(a) is not none and entry.piece_at(a) == entry.piece_at(b)
}

// Any split that separated the two cells was seen by someone who then drew them in one shape.
pub spec fn may_share_a_stand(history: [Frozen<Entry>], a: Cell, b: Cell) -> Bool {
  every split in history {
    if separates(split, a, b) {
      any later in history { later.saw(split) and unites(later, a, b) }
    }
  }
}

// A naming neither draws a boundary nor lifts one.
pub proof fn namings_change_no_boundary(history: History, other: History, a: Cell, b: Cell) {
  require only_adds_namings(history, other) and only_adds_namings(other, history)
  claim may_share_a_stand(history, a, b) == may_share_a_stand(other, a, b)
}

spec fn only_adds_namings(history: History, other: History) -> Bool {
  every entry in history {
    entry.act is :naming(_) or any same in other { identical(same, entry) }
  }
}

// One piece of one drawing. `entry` is a position in the history.
pub data Shape { entry: Size, piece: Size }

// The list has every shape that covers the cell, and no other.
pub spec fn are_shapes_over(history: [Frozen<Entry>], cell: Cell, shapes: [Shape]) -> Bool {
  (every shape in shapes {
    shape.entry < history.size and history[shape.entry].piece_at(cell) == shape.piece
  })
    and every at, entry in history {
      if entry.piece_at(cell) is some(piece) { shapes.has(Shape { entry: at, piece }) }
    }
}

// `top` is some of the shapes, and each of the rest was drawn over by one of those.
pub spec fn is_top_of(history: [Frozen<Entry>], shapes: [Shape], top: [Shape]) -> Bool {
  (every shape in top { shapes.has(shape) }) and every shape in shapes {
    top.has(shape) or any above in top { draws_over(history, above, shape) }
  }
}

spec fn draws_over(history: [Frozen<Entry>], above: Shape, below: Shape) -> Bool {
  above.entry < history.size
    and below.entry < history.size
    and history[above.entry].saw(history[below.entry])
}

pub type Layers {
  pub readonly history: History,
  pub readonly over: List<List<Shape>>,  // for each cell, all its shapes, the newest first
  // those that nobody has drawn over: several, if they compete
  pub readonly top: List<List<Shape>>,
}
  claim @top.size == @over.size
  claim every cell, shapes in @over { are_shapes_over(@history, cell, shapes) }
  claim every cell, shapes in @over { is_top_of(@history, shapes, @top[cell]) }

pub fn Layers.of(take history: History, cell_count: Size) -> Layers {
  claim identical(result.history, old history) and result.over.size == cell_count

  over = shapes_over_each_cell(history, cell_count)
  top = over.map(shapes => top_shapes(history, shapes))
  Layers { history, over, top }
}

fn shapes_over_each_cell(history: [Frozen<Entry>], cell_count: Size) -> List<List<Shape>> {
  claim result.size == cell_count
  claim every cell, shapes in result { are_shapes_over(history, cell, shapes) }

  var over = List.filled(cell_count, List<Shape>())
  for at in reverse 0..history.size {
    invariant every cell, shapes in over {
      every shape in shapes {
        shape.entry < history.size and history[shape.entry].piece_at(cell) == shape.piece
      }
    }

    invariant every cell, shapes in over {
      every done in at..history.size {
        if history[done].piece_at(cell) is some(piece) { shapes.has(Shape { entry: done, piece }) }
      }
    }

    if history[at].act is :drawing(drawing) { lay(drawing.piece, at, edit over) }
  }

  over
}

fn lay(pieces: Map<Cell, Size>, entry: Size, edit over: List<List<Shape>>) {
  claim over.size == (old over).size
  claim every cell, before in old over {
    over[cell]
      == if pieces.get(cell) is some(piece) { before + [Shape { entry, piece }] } else { before }
  }

  for cell, piece in pieces {
    invariant every other, before in old over {
      over[other]
        == if pieces.get(other) is some(laid) and not _rest.has(other) {
          before + [Shape { entry, piece: laid }]
        } else {
          before
        }
    }

    over[cell].push(Shape { entry, piece })
  }
}

fn top_shapes(history: [Frozen<Entry>], newest_first: [Shape]) -> List<Shape> {
  claim is_top_of(history, newest_first, result)

  var top = List<Shape>()
  for shape in newest_first {
    if not top.any(above => history[above.entry].saw(history[shape.entry])) { top.push(shape) }
  }

  top
}

// The position in the history of the newest split that still keeps these two cells apart.
pub fn Layers.boundary_between(self, a: Cell, b: Cell) -> Size? {
  require a < @over.size and b < @over.size
  claim (result is none) == may_share_a_stand(@history, a, b)

  for shape in @over[a] {
    split = @history[shape.entry]
    side = split.piece_at(b) else continue
    if side != shape.piece and not @were_united_after(split, a, b) { return shape.entry }
  }

  none
}

fn Layers.were_united_after(self, split: Entry, a: Cell, b: Cell) -> Bool {
  require a < @over.size
  claim result == any later in @history { later.saw(split) and unites(later, a, b) }

  @over[a].any(shape => {
    later = @history[shape.entry]
    later.saw(split) and later.piece_at(b) == shape.piece
  })
}

// Cells under the same top shapes are never kept apart, since those were drawn over every split
// between them.
pub proof fn same_top_may_share(layers: Layers, a: Cell, b: Cell) {
  require a < layers.top.size and b < layers.top.size and layers.top[a] == layers.top[b]
  claim may_share_a_stand(layers.history, a, b)
}
