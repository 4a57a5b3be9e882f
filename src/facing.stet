// Compares two large groups of cells without going through every pair.
import ./grid { Cell }
import ./layers { Layers }
import ./log { Entry }

// Those of `these` cells that a boundary keeps apart from any of `those`.
pub fn cells_kept_apart(layers: Layers, these: [Cell], those: [Cell]) -> Set<Cell> {
  // Only a drawing that has cells of both groups can matter.
  var drawings = Set<Size>()
  for cell in if these.size < those.size { these } else { those } {
    for shape in layers.over[cell] { drawings.add(shape.entry) }
  }

  var found = Set<Cell>()
  sift(layers.history, drawings.keys().sorted_by(at => -at), these, those, edit found)
  found
}

// The newest drawing decides about every pair of cells that it covers: either it keeps them apart,
// or it lifts all the boundaries that it saw. The other pairs are left to the older drawings.
fn sift(
  history: [Frozen<Entry>],
  newest_first: [Size],
  these: [Cell],
  those: [Cell],
  edit found: Set<Cell>,
) {
  if these.is_empty() or those.is_empty() { return }
  at = newest_first.find_where(
    each => has_any(history[each], these) and has_any(history[each], those)
  ) else return
  drawing = history[newest_first[at]]
  older = newest_first[at + 1..]

  covered = those.filter(cell => drawing.piece_at(cell) is not none)
  piece = drawing.piece_at(covered[0])
  is_one_piece = covered.all(cell => drawing.piece_at(cell) == piece)
  var outside = List<Cell>(), united = List<Cell>()
  for cell in these {
    its_piece = drawing.piece_at(cell)
    if its_piece is none {
      outside.push(cell)
    } else if is_one_piece and its_piece == piece {
      united.push(cell)
    } else {
      found.add(cell)
    }
  }

  sift(history, older, outside, those, edit found)
  sift(history, older, united, those.filter(cell => drawing.piece_at(cell) is none), edit found)
  sift(history, older.filter(each => not drawing.saw(history[each])), united, covered, edit found)
}

fn has_any(drawing: Entry, cells: [Cell]) -> Bool {
  cells.any(cell => drawing.piece_at(cell) is not none)
}
