// Leaves out the drawings that can make no difference to a merge.
//
// Ground is contested if the merge may join it to other ground. A drawing is settled if someone who
// had seen it drew all of its contested ground in one shape. That shape lifts all of the drawing's
// boundaries there, and all that the drawing had lifted. Cuts that were made and undone can give
// each cell a past of its own, but without them a stand has only a few.
import ./grid { Cell }
import ./layers { Layers, Shape, may_share_a_stand }
import ./log { Entry }

// Contested cells that have the same past are kept apart from the same contested cells.
pub spec fn tell_enough(history: [Frozen<Entry>], contested: [Bool], pasts: [List<Shape>]) -> Bool {
  pasts.size == contested.size and every a, past in pasts {
    every alike, its_past in pasts {
      every b in 0..pasts.size {
        if contested[a] and contested[alike] and contested[b] and past == its_past {
          may_share_a_stand(history, a, b) == may_share_a_stand(history, alike, b)
        }
      }
    }
  }
}

// For each contested cell, its shapes from the drawings that aren't settled.
pub fn unsettled_pasts(layers: Layers, contested: [Bool]) -> List<List<Shape>> {
  require contested.size == layers.over.size
  claim tell_enough(layers.history, contested, result)

  is_open = unsettled_drawings(layers, contested)
  List.filled_by(contested.size, cell => {
    if contested[cell] { layers.over[cell].filter(shape => is_open[shape.entry]) } else { [] }
  })
}

// For each entry, whether it's a drawing with contested ground that isn't settled.
fn unsettled_drawings(layers: Layers, contested: [Bool]) -> List<Bool> {
  var is_open = List.filled(layers.history.size, false)
  for at, entry in reverse layers.history {
    :drawing(drawing) = entry.act else continue
    ground = drawing.piece.keys().filter(cell => contested[cell])
    first = ground.first() else continue
    later = layers.over[first].filter(
      shape => is_open[shape.entry] and layers.history[shape.entry].saw_all_up_to(entry)
    )
    is_open[at] = not any_covers(layers, later, ground)
  }

  is_open
}

// Whether one of the shapes has all of these cells. A cell that one shape misses is often missed by
// the rest, so they're tried on that cell first.
fn any_covers(layers: Layers, shapes: [Shape], cells: [Cell]) -> Bool {
  var left = copy shapes
  while left.first() is some(shape) {
    missed = cells.first_where(cell => not layers.covers(shape, cell)) else return true
    left.retain(other => layers.covers(other, missed))
  }

  false
}
