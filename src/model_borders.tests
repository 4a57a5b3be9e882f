// What the seasons' model expects when ground could join either side of a boundary.
import ./model { Model, View }

// `near` and `far` are the first two cells that face each other across it.
data Border { near: Int, far: Int, length: Int }

// A border only stays open if longer ones had already tied its two sides to ground that a boundary
// keeps apart. Together with `check_stands`, this leaves only one right map.
pub fn check_borders(model: Model, known: Set<Int>, view: View) {
  outlines = model.outlines(known)
  top = model.cells().map(
    cell => outlines.filter(outline => model.is_on_top(known, outline, cell)).map(each => each.name)
  )

  // A patch is connected ground that lies under the same shapes. It goes by its first cell.
  patch =
    model.cells().map(cell => model.reach(cell, (a, b) => top[a] == top[b]).keys().sorted()[0])

  var borders = Map<(Int, Int), Border>()
  for near in model.cells() {
    for far in near + 1..view.size {
      if model.touch(near, far)
          and patch[near] != patch[far]
          and top[near].any(n => top[far].has(n)) {
        borders.get_or_insert(sides(patch, near, far), Border { near, far, length: 0 }).length += 1
      }
    }
  }

  var closed = Set<(Int, Int)>()
  for border in borders.values().sorted_by(border => -border.length) {
    if view[border.near] == view[border.far] {
      closed.add(sides(patch, border.near, border.far))
      continue
    }

    tied = [border.near, border.far].map(
      start => model.reach(start, (a, b) => patch[a] == patch[b] or closed.has(sides(patch, a, b)))
    )
    expect tied[0].any(a => tied[1].any(b => model.has_boundary(known, a, b)))
  }
}

fn sides(patch: [Int], a: Int, b: Int) -> (Int, Int) {
  (min(patch[a], patch[b]), max(patch[a], patch[b]))
}
