// Sorts cells into kinds that a merge can treat alike. Cuts that were made and undone can leave
// each cell under shapes of its own, but most of those make no difference any more.
//
// Ground is contested if the merge may join it to other ground. A drawing or a piece is settled if
// someone who had seen it drew all of its contested ground in one shape. That shape lifts every
// boundary there that it saw, so it does all that the settled one did.
import ./grid { Cell }
import ./layers { Layers, Shape, may_share_a_stand, separates, unites }
import ./log { Entry }

// Contested cells of one kind are kept apart from the same contested cells.
pub spec fn are_kinds(history: [Frozen<Entry>], contested: [Bool], kinds: [Int]) -> Bool {
  kinds.size == contested.size and every a, kind in kinds {
    every alike, its_kind in kinds {
      every b in 0..kinds.size {
        if contested[a] and contested[alike] and contested[b] and kind == its_kind {
          may_share_a_stand(history, a, b) == may_share_a_stand(history, alike, b)
        }
      }
    }
  }
}

// Gives each cell a kind, which contested cells share if they only differ in what's settled.
pub fn kinds_of_cells(layers: Layers, contested: [Bool]) -> List<Int> {
  require contested.size == layers.over.size
  claim are_kinds(layers.history, contested, result)

  // Most cells are under just the same shapes as an earlier one, and needn't be looked at again.
  (firsts, first_like) = first_under_same_shapes(layers, contested)
  unsettled = find_unsettled(layers, firsts)
  kind = first_with_same_past(layers, unsettled, firsts)
  prove every a in firsts {
    every alike in firsts {
      every b in firsts {
        if kind[a] == kind[alike] and may_share_a_stand(layers.history, a, b) {
          may_share_a_stand(layers.history, alike, b)
        }
      }
    }
  } by {
    alike_may_share(layers, firsts, unsettled, a, alike, b)
  }

  prove every a in 0..contested.size {
    every b in 0..contested.size {
      if contested[a] and contested[b] {
        may_share_a_stand(layers.history, a, b)
          == may_share_a_stand(layers.history, first_like[a], first_like[b])
      }
    }
  } by {
    same_shapes_may_share(layers, a, first_like[a], b, first_like[b])
  }

  first_like.map(first => kind[first])
}

// Returns the first contested cell under each list of shapes, and which of those each contested
// cell is like.
fn first_under_same_shapes(layers: Layers, contested: [Bool]) -> (List<Cell>, List<Cell>) {
  require contested.size == layers.over.size
  claim result.1.size == contested.size and every first in result.0 { first < contested.size }
  claim every cell, first in result.1 {
    first < contested.size
      and if contested[cell] {
        result.0.has(first) and layers.over[first] == layers.over[cell]
      }
  }

  var first_under = Map<List<Shape>, Cell>(), first_like = List<Cell>()
  for cell, shapes in layers.over {
    invariant first_like.size == cell
    invariant every key, first in first_under { first < cell and layers.over[first] == key }
    invariant every done, first in first_like {
      first < cell and if contested[done] { first_under.get(layers.over[done]) == first }
    }

    if not contested[cell] {
      first_like.push(cell)
    } else if cell > 0 and contested[cell - 1] and layers.over[cell - 1] == shapes {
      first_like.push(first_like[cell - 1])  // This is quicker than looking them up.
    } else {
      first_like.push(first_under.get_or_insert(shapes, cell))
    }
  }

  (first_under.values(), first_like)
}

// For each of these cells, the first of them that has the same past. The list is for the whole map.
fn first_with_same_past(layers: Layers, unsettled: Unsettled, cells: [Cell]) -> List<Int> {
  claim result.size == layers.over.size
  claim every a in cells {
    every b in cells {
      if result.get(a) == result.get(b) { are_alike(layers, unsettled, a, b) }
    }
  }

  var first_with = Map<Past, Cell>(), firsts = List.filled(layers.over.size, 0)
  for at, cell in cells {
    invariant every past, first in first_with {
      first < layers.over.size and is_past(unsettled, layers.over[first], past)
    }

    invariant every done in cells[..at] {
      done < firsts.size and 0 <= firsts[done] and are_alike(layers, unsettled, done, firsts[done])
    }

    past = past_of(unsettled, layers.over[cell])
    first = first_with.get_or_insert(past, cell)
    proof same_past_is_alike(layers, unsettled, cell, first, past)
    firsts[cell] = first
  }

  firsts
}

// For each entry that's an unsettled drawing, its unsettled pieces.
type Unsettled = List<Set<Size>?>

fn is_unsettled(unsettled: Unsettled, shape: Shape) -> Bool {
  unsettled.get(shape.entry) is some(some(pieces)) and pieces.has(shape.piece)
}

// The unsettled drawings over a cell, each with the cell's piece unless that's settled.
type Past = List<(Size, Size?)>

fn past_of(unsettled: Unsettled, shapes: [Shape]) -> Past {
  claim is_past(unsettled, shapes, result)

  shapes
    .filter(shape => unsettled[shape.entry] is not none)
    .map(shape => (shape.entry, if is_unsettled(unsettled, shape) { shape.piece } else { none }))
}

spec fn is_past(unsettled: Unsettled, shapes: [Shape], past: Past) -> Bool {
  (every shape in shapes {
    if unsettled.get(shape.entry) is some(some(_)) {
      any part in past { stands_for(unsettled, part, shape) }
    }
  })
    and every part in past {
      any shape in shapes { stands_for(unsettled, part, shape) }
    }
}

spec fn stands_for(unsettled: Unsettled, part: (Size, Size?), shape: Shape) -> Bool {
  part.0 == shape.entry
    and if is_unsettled(unsettled, shape) { part.1 == shape.piece } else { part.1 is none }
}

// Each unsettled drawing or piece that has one of the two cells has the other too.
spec fn are_alike(layers: Layers, unsettled: Unsettled, a: Cell, b: Cell) -> Bool {
  every at, entry in layers.history {
    if unsettled.get(at) is some(some(pieces)) {
      (entry.piece_at(a) is none) == (entry.piece_at(b) is none)
        and (if entry.piece_at(a) is some(piece) and pieces.has(piece) {
          entry.piece_at(b) == piece
        })
        and (if entry.piece_at(b) is some(piece) and pieces.has(piece) {
          entry.piece_at(a) == piece
        })
    }
  }
}

// Someone who had seen the entry drew both cells in one shape, which is unsettled.
spec fn is_lifted(layers: Layers, unsettled: Unsettled, entry: Entry, a: Cell, b: Cell) -> Bool {
  any at, above in layers.history {
    above.saw_all_up_to(entry)
      and above.piece_at(a) is some(piece)
      and above.piece_at(b) == piece
      and is_unsettled(unsettled, Shape { entry: at, piece })
  }
}

// Each two of these cells that a settled drawing or piece has are together in a later shape.
spec fn is_rightly_settled(layers: Layers, cells: [Cell], unsettled: Unsettled, at: Size) -> Bool {
  every a in cells {
    every b in cells {
      if layers.history[at].piece_at(a) is some(piece)
          and layers.history[at].piece_at(b) is some(other_piece)
          and (unsettled[at] is none
            or (piece == other_piece and not is_unsettled(unsettled, Shape { entry: at, piece }))) {
        is_lifted(layers, unsettled, layers.history[at], a, b)
      }
    }
  }
}

fn find_unsettled(layers: Layers, contested: [Cell]) -> Unsettled {
  proved require every cell in contested { cell < layers.over.size }
  claim result.size == layers.history.size
  claim every at in 0..result.size { is_rightly_settled(layers, contested, result, at) }

  grounds = cells_by_entry(layers, contested)
  var unsettled: Unsettled = List.filled(layers.history.size, none)
  for at, entry in reverse layers.history {
    invariant unsettled.size == layers.history.size
      and every left in 0..at { unsettled[left] is none }
    invariant every done in at..unsettled.size {
      is_rightly_settled(layers, contested, unsettled, done)
    }

    if not is_drawn_over(layers, unsettled, entry, grounds[at]) {
      unsettled[at] = unsettled_pieces(layers, unsettled, entry, grounds[at])
    }
  }

  unsettled
}

// Which of these cells each entry has drawn on.
fn cells_by_entry(layers: Layers, cells: [Cell]) -> List<List<Cell>> {
  claim result.size == layers.history.size
  claim every at, entry in layers.history {
    every cell in cells {
      if entry.piece_at(cell) is not none { result[at].has(cell) }
    }
  }

  var grounds = List.filled(layers.history.size, List<Cell>())
  for cell in cells {
    for count, shape in layers.over[cell] {
      invariant every laid in layers.over[cell][..count] { grounds[laid.entry].has(cell) }

      grounds[shape.entry].push(cell)
    }
  }

  grounds
}

fn unsettled_pieces(
  layers: Layers,
  unsettled: Unsettled,
  entry: Entry,
  ground: [Cell],
) -> Set<Size> {
  claim every a in ground {
    every b in ground {
      if entry.piece_at(a) is some(piece) and entry.piece_at(b) == piece and not result.has(piece) {
        is_lifted(layers, unsettled, entry, a, b)
      }
    }
  }

  var pieces = Set<Size>()
  by_piece = ground.group_by(cell => entry.piece_at(cell))
  prove every cell in ground {
    by_piece.get(entry.piece_at(cell)) is some(cells) and cells.has(cell)
  }

  for key, cells in by_piece {
    invariant every done, its_cells in by_piece {
      if not _rest.has(done) and done is some(piece) and not pieces.has(piece) {
        every a in its_cells {
          every b in its_cells { is_lifted(layers, unsettled, entry, a, b) }
        }
      }
    }

    // A piece that has all of the ground is known to be unsettled, since its drawing is.
    if key is some(piece)
        and (by_piece.size == 1 or not is_drawn_over(layers, unsettled, entry, cells)) {
      pieces.add(piece)
    }
  }

  pieces
}

// Whether an unsettled shape that saw the entry has all of these cells, if there are any.
fn is_drawn_over(layers: Layers, unsettled: Unsettled, entry: Entry, cells: [Cell]) -> Bool {
  claim if result {
    every a in cells {
      every b in cells { is_lifted(layers, unsettled, entry, a, b) }
    }
  }

  first = cells.first() else return true
  var later = layers.over[first].filter(
    shape => is_unsettled(unsettled, shape) and layers.history[shape.entry].saw(entry)
  )

  // A cell that one shape misses is often missed by the rest, so they're tried on that cell first.
  while later.first() is some(shape) {
    invariant every each in later { is_unsettled(unsettled, each) }

    missed = cells.first_where(cell => not layers.over[cell].has(shape))
      else return layers.history[shape.entry].saw_all_up_to(entry)
    later.retain(other => layers.over[missed].has(other))
  }

  false
}

proof fn same_past_is_alike(layers: Layers, unsettled: Unsettled, a: Cell, b: Cell, past: Past) {
  require a < layers.over.size and is_past(unsettled, layers.over[a], past)
  require b < layers.over.size and is_past(unsettled, layers.over[b], past)
  claim are_alike(layers, unsettled, a, b)
}

proof fn alike_may_share(
  layers: Layers,
  cells: [Cell],
  unsettled: Unsettled,
  a: Cell,
  alike: Cell,
  b: Cell,
) {
  require unsettled.size == layers.history.size and every cell in cells { cell < layers.over.size }
  require every at in 0..unsettled.size { is_rightly_settled(layers, cells, unsettled, at) }
  require cells.has(a) and cells.has(alike) and cells.has(b)
  claim if are_alike(layers, unsettled, a, alike) and may_share_a_stand(layers.history, a, b) {
    may_share_a_stand(layers.history, alike, b)
  }

  if are_alike(layers, unsettled, a, alike) and may_share_a_stand(layers.history, a, b) {
    // A shape that lifts a boundary is unsettled, or else is under one that is.
    prove every split in layers.history {
      every at, later in layers.history {
        if later.saw(split) and unites(later, a, b) {
          any above in layers.history { above.saw(split) and unites(above, alike, b) }
        }
      }
    } by {
      prove is_rightly_settled(layers, cells, unsettled, at)
    }

    prove every at, split in layers.history {
      if separates(split, alike, b) {
        any later in layers.history { later.saw(split) and unites(later, alike, b) }
      }
    } by {
      prove is_rightly_settled(layers, cells, unsettled, at)
      cases unsettled[at] is none
      cases separates(split, a, b)
    }
  }
}

proof fn same_shapes_may_share(layers: Layers, a: Cell, like_a: Cell, b: Cell, like_b: Cell) {
  require a < layers.over.size and layers.over.get(like_a) == layers.over[a]
  require b < layers.over.size and layers.over.get(like_b) == layers.over[b]
  claim may_share_a_stand(layers.history, a, b) == may_share_a_stand(layers.history, like_a, like_b)
}
