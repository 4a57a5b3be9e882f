// Leaves out the drawings and pieces that can make no difference to a merge. Cuts that were made
// and undone can give each cell a past of its own, but without them a stand has only a few.
//
// Ground is contested if the merge may join it to other ground. A drawing or a piece is settled if
// someone who had seen it drew all of its contested ground in one shape. That shape lifts every
// boundary within it, including any that it had lifted itself.
import ./grid { Cell }
import ./layers { Layers, Shape, may_share_a_stand, separates, unites }
import ./log { Entry }

// Contested cells of one kind are kept apart from the same contested cells.
pub spec fn are_kinds(history: [Frozen<Entry>], contested: [Bool], kinds: [Int]) -> Bool {
  kinds.size == contested.size and every a, kind in kinds {
    every alike, its_kind in kinds {
      every b in 0..kinds.size {
        if contested[a] and contested[alike] and contested[b] and kind == its_kind {
          may_share_a_stand(history, a, b) == may_share_a_stand(history, alike, b)
        }
      }
    }
  }
}

// Gives each cell a kind, which contested cells share if they only differ in what's settled.
pub fn kinds_of_cells(layers: Layers, contested: [Bool]) -> List<Int> {
  require contested.size == layers.over.size
  claim are_kinds(layers.history, contested, result)

  // Most cells are under just the same shapes as an earlier one, and needn't be looked at again.
  (firsts, first_like) = first_under_same_shapes(layers, contested)
  unsettled = find_unsettled(layers, firsts)
  var first_with = Map<Past, Cell>(), kind = List.filled(contested.size, 0)
  for cell in firsts {
    kind[cell] = first_with.get_or_insert(past_of(unsettled, layers.over[cell]), cell)
  }

  first_like.map(first => kind[first])
}

// The first contested cell under each list of shapes, and which of those each contested cell is
// like.
fn first_under_same_shapes(layers: Layers, contested: [Bool]) -> (List<Cell>, List<Cell>) {
  var first_under = Map<List<Shape>, Cell>(), first_like = List<Cell>()
  for cell, shapes in layers.over {
    if not contested[cell] {
      first_like.push(cell)
    } else if cell > 0 and contested[cell - 1] and layers.over[cell - 1] == shapes {
      first_like.push(first_like[cell - 1])  // This is quicker than looking them up.
    } else {
      first_like.push(first_under.get_or_insert(shapes, cell))
    }
  }

  (first_under.values(), first_like)
}

// The unsettled drawings over a cell, each with the cell's piece unless that's settled.
type Past = List<(Size, Size?)>

// For each entry that's an unsettled drawing, its unsettled pieces.
type Unsettled = List<Set<Size>?>

fn is_unsettled(unsettled: Unsettled, shape: Shape) -> Bool {
  unsettled[shape.entry] is some(pieces) and pieces.has(shape.piece)
}

fn past_of(unsettled: Unsettled, shapes: [Shape]) -> Past {
  var past: Past = []
  for shape in shapes {
    if unsettled[shape.entry] is some(pieces) {
      past.push((shape.entry, if pieces.has(shape.piece) { shape.piece } else { none }))
    }
  }

  past
}

fn find_unsettled(layers: Layers, contested: [Cell]) -> Unsettled {
  var grounds = List.filled(layers.history.size, List<Cell>())
  for cell in contested {
    for shape in layers.over[cell] { grounds[shape.entry].push(cell) }
  }

  var unsettled: Unsettled = List.filled(layers.history.size, none)
  for at, entry in reverse layers.history {
    :drawing(drawing) = entry.act else continue
    ground = grounds[at]
    if is_drawn_over(layers, unsettled, entry, ground) { continue }

    var pieces = Set<Size>()
    for piece, cells in ground.group_by(cell => drawing.piece[cell]) {
      if not is_drawn_over(layers, unsettled, entry, cells) { pieces.add(piece) }
    }

    unsettled[at] = pieces
  }

  unsettled
}

// Whether an unsettled shape that saw the entry has all of these cells, if there are any.
fn is_drawn_over(layers: Layers, unsettled: Unsettled, entry: Entry, cells: [Cell]) -> Bool {
  first = cells.first() else return true
  var later = layers.over[first].filter(
    shape => is_unsettled(unsettled, shape) and layers.history[shape.entry].saw(entry)
  )

  // A cell that one shape misses is often missed by the rest, so they're tried on that cell first.
  while later.first() is some(shape) {
    missed = cells.first_where(cell => not layers.covers(shape, cell))
      else return layers.history[shape.entry].saw_all_up_to(entry)
    later.retain(other => layers.covers(other, missed))
  }

  false
}
