// Sorts cells into kinds that a merge can treat alike. Cuts that were made and undone can leave
// each cell under shapes of its own, but most of those make no difference any more.
//
// Ground is contested if the merge may join it to other ground. A drawing or a piece is settled if
// someone who had seen it drew all of its contested ground in one shape. That shape lifts every
// boundary there that it saw, so it does all that the settled one did.
import ./grid { Cell }
import ./layers { Layers, Shape, may_share_a_stand, separates, unites }
import ./log { Entry }

// Contested cells of one kind are kept apart from the same contested cells.
pub spec fn are_kinds(history: [Frozen<Entry>], is_contested: [Bool], kinds: [Int]) -> Bool {
  kinds.size == is_contested.size and every a, kind in kinds {
    every alike, its_kind in kinds {
      every b in 0..kinds.size {
        if is_contested[a] and is_contested[alike] and is_contested[b] and kind == its_kind {
          may_share_a_stand(history, a, b) == may_share_a_stand(history, alike, b)
        }
      }
    }
  }
}

// Gives each cell a kind, which contested cells share if they only differ in what's settled.
pub fn kinds_of_cells(layers: Layers, is_contested: [Bool]) -> List<Int> {
  require is_contested.size == layers.over.size
  claim are_kinds(layers.history, is_contested, result)

  proxies = choose_proxies(layers, is_contested)
  unsettled = find_unsettled(layers, proxies.cells)
  kinds = kinds_by_past(layers, unsettled, proxies.cells)
  prove every a in proxies.cells {
    every alike in proxies.cells {
      every b in proxies.cells {
        if kinds[a] == kinds[alike] and may_share_a_stand(layers.history, a, b) {
          may_share_a_stand(layers.history, alike, b)
        }
      }
    }
  } by {
    alike_may_share(layers, proxies.cells, unsettled, a, alike, b)
  }

  prove every a in 0..is_contested.size {
    every b in 0..is_contested.size {
      if is_contested[a] and is_contested[b] {
        may_share_a_stand(layers.history, a, b)
          == may_share_a_stand(layers.history, proxies.for_cell[a], proxies.for_cell[b])
      }
    }
  } by {
    same_shapes_may_share(layers, a, proxies.for_cell[a], b, proxies.for_cell[b])
  }

  proxies.for_cell.map(proxy => kinds[proxy])
}

// Most cells are under just the same shapes as an earlier one, and needn't be looked at again. So
// the first contested cell under each list of shapes is a proxy for the others.
data Proxies {
  cells: List<Cell>,
  for_cell: List<Cell>,  // each cell's proxy, or the cell itself if it isn't contested
}

fn choose_proxies(layers: Layers, is_contested: [Bool]) -> Proxies {
  require is_contested.size == layers.over.size
  claim result.for_cell.size == is_contested.size
  claim every proxy in result.cells { proxy < is_contested.size }
  claim every cell, proxy in result.for_cell {
    proxy < is_contested.size
      and if is_contested[cell] {
        result.cells.has(proxy) and layers.over[proxy] == layers.over[cell]
      }
  }

  var by_shapes = Map<List<Shape>, Cell>(), for_cell = List<Cell>()
  for cell, shapes in layers.over {
    invariant for_cell.size == cell
    invariant every key, proxy in by_shapes { proxy < cell and layers.over[proxy] == key }
    invariant every done, proxy in for_cell {
      proxy < cell and if is_contested[done] { by_shapes.get(layers.over[done]) == proxy }
    }

    if not is_contested[cell] {
      for_cell.push(cell)
    } else if cell > 0 and is_contested[cell - 1] and layers.over[cell - 1] == shapes {
      for_cell.push(for_cell[cell - 1])  // This is quicker than looking them up.
    } else {
      for_cell.push(by_shapes.get_or_insert(shapes, cell))
    }
  }

  Proxies { cells: by_shapes.values(), for_cell }
}

// Gives these cells their kinds, in a list for the whole map. A kind is numbered by the first of
// them that has its past.
fn kinds_by_past(layers: Layers, unsettled: Unsettled, cells: [Cell]) -> List<Int> {
  claim result.size == layers.over.size
  claim every a in cells {
    every b in cells {
      if result.get(a) == result.get(b) { are_alike(layers, unsettled, a, b) }
    }
  }

  var by_past = Map<Past, Cell>(), kinds = List.filled(layers.over.size, 0)
  for at, cell in cells {
    invariant every past, kind in by_past {
      kind < layers.over.size and is_past(unsettled, layers.over[kind], past)
    }

    invariant every done in cells[..at] {
      done < kinds.size and 0 <= kinds[done] and are_alike(layers, unsettled, done, kinds[done])
    }

    past = past_of(unsettled, layers.over[cell])
    kind = by_past.get_or_insert(past, cell)
    proof same_past_is_alike(layers, unsettled, cell, kind, past)
    kinds[cell] = kind
  }

  kinds
}

// For each entry that's an unsettled drawing, its unsettled pieces.
type Unsettled = List<Set<Size>?>

fn is_unsettled(unsettled: Unsettled, shape: Shape) -> Bool {
  unsettled.get(shape.entry) is some(some(pieces)) and pieces.has(shape.piece)
}

// What an unsettled drawing leaves on a cell. `piece` is the cell's piece, unless that's settled.
data Trace { entry: Size, piece: Size? }

// The traces of all the unsettled drawings over a cell.
type Past = List<Trace>

fn past_of(unsettled: Unsettled, shapes: [Shape]) -> Past {
  claim is_past(unsettled, shapes, result)

  shapes.filter(shape => unsettled[shape.entry] is not none).map(shape => Trace {
    entry: shape.entry,
    piece: if is_unsettled(unsettled, shape) { shape.piece } else { none },
  })
}

spec fn is_past(unsettled: Unsettled, shapes: [Shape], past: Past) -> Bool {
  (every shape in shapes {
    if unsettled.get(shape.entry) is some(some(_)) {
      any trace in past { is_trace_of(unsettled, trace, shape) }
    }
  })
    and every trace in past {
      any shape in shapes { is_trace_of(unsettled, trace, shape) }
    }
}

spec fn is_trace_of(unsettled: Unsettled, trace: Trace, shape: Shape) -> Bool {
  trace.entry == shape.entry
    and if is_unsettled(unsettled, shape) {
      trace.piece == shape.piece
    } else {
      trace.piece is none
    }
}

// Each unsettled drawing or piece that has one of the two cells has the other too.
spec fn are_alike(layers: Layers, unsettled: Unsettled, a: Cell, b: Cell) -> Bool {
  every at, entry in layers.history {
    if unsettled.get(at) is some(some(pieces)) {
      (entry.piece_at(a) is none) == (entry.piece_at(b) is none)
        and (if entry.piece_at(a) is some(piece) and pieces.has(piece) {
          entry.piece_at(b) == piece
        })
        and (if entry.piece_at(b) is some(piece) and pieces.has(piece) {
          entry.piece_at(a) == piece
        })
    }
  }
}

// Someone who had seen the entry drew both cells in one shape, which is unsettled.
spec fn is_lifted(layers: Layers, unsettled: Unsettled, entry: Entry, a: Cell, b: Cell) -> Bool {
  any at, above in layers.history {
    above.saw_all_up_to(entry)
      and above.piece_at(a) is some(piece)
      and above.piece_at(b) == piece
      and is_unsettled(unsettled, Shape { entry: at, piece })
  }
}

// Each two of these cells that a settled drawing or piece has are together in a later shape.
spec fn is_rightly_settled(layers: Layers, cells: [Cell], unsettled: Unsettled, at: Size) -> Bool {
  every a in cells {
    every b in cells {
      if layers.history[at].piece_at(a) is some(piece)
          and layers.history[at].piece_at(b) is some(other_piece)
          and (unsettled[at] is none
            or (piece == other_piece and not is_unsettled(unsettled, Shape { entry: at, piece }))) {
        is_lifted(layers, unsettled, layers.history[at], a, b)
      }
    }
  }
}

// Takes these cells for all of the contested ground.
fn find_unsettled(layers: Layers, cells: [Cell]) -> Unsettled {
  proved require every cell in cells { cell < layers.over.size }
  claim result.size == layers.history.size
  claim every at in 0..result.size { is_rightly_settled(layers, cells, result, at) }

  grounds = cells_by_entry(layers, cells)
  var unsettled: Unsettled = List.filled(layers.history.size, none)
  for at, entry in reverse layers.history {
    invariant unsettled.size == layers.history.size
      and every left in 0..at { unsettled[left] is none }
    invariant every done in at..unsettled.size {
      is_rightly_settled(layers, cells, unsettled, done)
    }

    if not is_drawn_over(layers, unsettled, entry, grounds[at]) {
      unsettled[at] = unsettled_pieces(layers, unsettled, entry, grounds[at])
    }
  }

  unsettled
}

// Which of these cells each entry has drawn on.
fn cells_by_entry(layers: Layers, cells: [Cell]) -> List<List<Cell>> {
  claim result.size == layers.history.size
  claim every at, entry in layers.history {
    every cell in cells {
      if entry.piece_at(cell) is not none { result[at].has(cell) }
    }
  }

  var grounds = List.filled(layers.history.size, List<Cell>())
  for cell in cells {
    for count, shape in layers.over[cell] {
      invariant every laid in layers.over[cell][..count] { grounds[laid.entry].has(cell) }

      grounds[shape.entry].push(cell)
    }
  }

  grounds
}

fn unsettled_pieces(
  layers: Layers,
  unsettled: Unsettled,
  entry: Entry,
  ground: [Cell],
) -> Set<Size> {
  claim every a in ground {
    every b in ground {
      if entry.piece_at(a) is some(piece) and entry.piece_at(b) == piece and not result.has(piece) {
        is_lifted(layers, unsettled, entry, a, b)
      }
    }
  }

  var pieces = Set<Size>()
  by_piece = ground.group_by(cell => entry.piece_at(cell))
  prove every cell in ground {
    by_piece.get(entry.piece_at(cell)) is some(cells) and cells.has(cell)
  }

  for key, cells in by_piece {
    invariant every done, its_cells in by_piece {
      if not _rest.has(done) and done is some(piece) and not pieces.has(piece) {
        every a in its_cells {
          every b in its_cells { is_lifted(layers, unsettled, entry, a, b) }
        }
      }
    }

    // A piece that has all of the ground is known to be unsettled, since its drawing is.
    if key is some(piece)
        and (by_piece.size == 1 or not is_drawn_over(layers, unsettled, entry, cells)) {
      pieces.add(piece)
    }
  }

  pieces
}

// Whether an unsettled shape that saw the entry has all of these cells, if there are any.
fn is_drawn_over(layers: Layers, unsettled: Unsettled, entry: Entry, cells: [Cell]) -> Bool {
  claim if result {
    every a in cells {
      every b in cells { is_lifted(layers, unsettled, entry, a, b) }
    }
  }

  first = cells.first() else return true
  var later = layers.over[first].filter(
    shape => is_unsettled(unsettled, shape) and layers.history[shape.entry].saw(entry)
  )

  // A cell that one shape misses is often missed by the rest, so they're tried on that cell first.
  while later.first() is some(shape) {
    invariant every each in later { is_unsettled(unsettled, each) }

    missed = cells.first_where(cell => not layers.over[cell].has(shape))
      else return layers.history[shape.entry].saw_all_up_to(entry)
    later.retain(other => layers.over[missed].has(other))
  }

  false
}

proof fn same_past_is_alike(layers: Layers, unsettled: Unsettled, a: Cell, b: Cell, past: Past) {
  require a < layers.over.size and is_past(unsettled, layers.over[a], past)
  require b < layers.over.size and is_past(unsettled, layers.over[b], past)
  claim are_alike(layers, unsettled, a, b)
}

proof fn alike_may_share(
  layers: Layers,
  cells: [Cell],
  unsettled: Unsettled,
  a: Cell,
  alike: Cell,
  b: Cell,
) {
  require unsettled.size == layers.history.size and every cell in cells { cell < layers.over.size }
  require every at in 0..unsettled.size { is_rightly_settled(layers, cells, unsettled, at) }
  require cells.has(a) and cells.has(alike) and cells.has(b)
  claim if are_alike(layers, unsettled, a, alike) and may_share_a_stand(layers.history, a, b) {
    may_share_a_stand(layers.history, alike, b)
  }

  if are_alike(layers, unsettled, a, alike) and may_share_a_stand(layers.history, a, b) {
    // A shape that lifts a boundary is unsettled, or else is under one that is.
    prove every split in layers.history {
      every at, later in layers.history {
        if later.saw(split) and unites(later, a, b) {
          any above in layers.history { above.saw(split) and unites(above, alike, b) }
        }
      }
    } by {
      prove is_rightly_settled(layers, cells, unsettled, at)
    }

    prove every at, split in layers.history {
      if separates(split, alike, b) {
        any later in layers.history { later.saw(split) and unites(later, alike, b) }
      }
    } by {
      prove is_rightly_settled(layers, cells, unsettled, at)
      cases unsettled[at] is none
      cases separates(split, a, b)
    }
  }
}

proof fn same_shapes_may_share(layers: Layers, a: Cell, like_a: Cell, b: Cell, like_b: Cell) {
  require a < layers.over.size and layers.over.get(like_a) == layers.over[a]
  require b < layers.over.size and layers.over.get(like_b) == layers.over[b]
  claim may_share_a_stand(layers.history, a, b) == may_share_a_stand(layers.history, like_a, like_b)
}
