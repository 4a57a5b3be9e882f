// Compares two large groups of cells without going through every pair.
import ./grid { Cell }
import ./layers { Layers, may_share_a_stand, separates, unites }
import ./log { Entry }

// Those of `these` cells that a boundary keeps apart from any of `those`.
pub fn cells_kept_apart(layers: Layers, these: [Cell], those: [Cell]) -> Set<Cell> {
  claim every a in these {
    result.has(a) or every b in those { may_share_a_stand(layers.history, a, b) }
  }

  // Only a drawing that has cells of both groups can matter.
  drawings = drawings_over(layers, if these.size < those.size { these } else { those })
  Set.of(sift(layers.history, drawings, these, those))
}

// Positions in the history, the newest first.
fn drawings_over(layers: Layers, cells: [Cell]) -> List<Size> {
  claim every at in result { at < layers.history.size }
  claim every at, entry in layers.history {
    every cell in cells {
      if entry.piece_at(cell) is not none { result.has(at) }
    }
  }

  var drawings = Set<Size>()
  for done, cell in cells {
    for count, shape in layers.over[cell] {
      invariant every at in drawings { at < layers.history.size }
      invariant every at, entry in layers.history {
        every earlier in cells[..done] {
          if entry.piece_at(earlier) is not none { drawings.has(at) }
        }
      }

      invariant every laid in layers.over[cell][..count] { drawings.has(laid.entry) }

      drawings.add(shape.entry)
    }
  }

  drawings.keys().sorted_by(at => -at)
}

// Any of these drawings that separated the two cells was seen by someone who then united them.
spec fn are_all_lifted(history: [Frozen<Entry>], drawings: [Size], a: Cell, b: Cell) -> Bool {
  every at in drawings {
    if history.get(at) is some(split) and separates(split, a, b) {
      any later in history { later.saw(split) and unites(later, a, b) }
    }
  }
}

// The newest drawing decides about every pair of cells that it covers: either it keeps them apart,
// or it lifts all the boundaries that it saw. The other pairs are left to the older drawings.
// Returns those of `these` that some drawing keeps apart from any of `those`.
fn sift(
  history: [Frozen<Entry>],
  newest_first: [Size],
  these: [Cell],
  those: [Cell],
) -> List<Cell> {
  proved require every each in newest_first { each < history.size }
  claim every a in these {
    every b in those { result.has(a) or are_all_lifted(history, newest_first, a, b) }
  }

  if these.is_empty() or those.is_empty() { return [] }
  at = newest_first.find_where(
    each => has_any(history[each], these) and has_any(history[each], those)
  ) else return []
  drawing = history[newest_first[at]]
  older = newest_first[at + 1..]
  unseen = older.filter(each => not drawing.saw(history[each]))

  near = divide_by_cover(drawing, these)
  far = divide_by_cover(drawing, those)
  ByPiece { united, parted } = divide_by_piece(drawing, near.covered, far.covered)
  outside = sift(history, older, near.uncovered, those)
  across = sift(history, older, united, far.uncovered)
  inside = sift(history, unseen, united, far.covered)

  prove every a in these {
    every b in those {
      parted.has(a)
        or outside.has(a)
        or across.has(a)
        or inside.has(a)
        or are_all_lifted(history, newest_first, a, b)
    }
  } by {
    if not (parted.has(a) or outside.has(a) or across.has(a) or inside.has(a)) {
      if drawing.piece_at(a) is none {
        prove are_all_lifted(history, older, a, b)
      } else if drawing.piece_at(b) is none {
        prove united.has(a)
        prove are_all_lifted(history, older, a, b)  // This pair is one of `across`.
      } else {
        prove united.has(a) and far.covered.has(b)
        prove unites(drawing, a, b)  // So it lifts what it saw, and `inside` has the rest.
      }
    }
  }

  parted + outside + across + inside
}

data ByCover { covered: List<Cell>, uncovered: List<Cell> }

// Sorts cells by whether the drawing covers them.
fn divide_by_cover(drawing: Entry, cells: [Cell]) -> ByCover {
  claim every cell in cells {
    if drawing.piece_at(cell) is none {
      result.uncovered.has(cell)
    } else {
      result.covered.has(cell)
    }
  }

  ByCover {
    covered: cells.filter(cell => drawing.piece_at(cell) is not none),
    uncovered: cells.filter(cell => drawing.piece_at(cell) is none),
  }
}

data ByPiece { united: List<Cell>, parted: List<Cell> }

// Sorts `these` by whether the drawing has them in one piece with all of `those`.
fn divide_by_piece(drawing: Entry, these: [Cell], those: [Cell]) -> ByPiece {
  claim every a in these { result.united.has(a) or result.parted.has(a) }
  claim every a in result.united {
    every b in those { drawing.piece_at(a) == drawing.piece_at(b) }
  }

  piece = drawing.piece_at(those[0])
  if those.any(cell => drawing.piece_at(cell) != piece) {
    return ByPiece { united: [], parted: these }
  }

  ByPiece {
    united: these.filter(cell => drawing.piece_at(cell) == piece),
    parted: these.filter(cell => drawing.piece_at(cell) != piece),
  }
}

fn has_any(drawing: Entry, cells: [Cell]) -> Bool {
  cells.any(cell => drawing.piece_at(cell) is not none)
}
