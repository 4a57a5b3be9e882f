// Divides the grid into connected patches. Every map of stands is made here.
import ./grid { Cell, Grid }

// Each cell after the first touches an earlier one, so a path inside the patch leads from any cell
// to the first.
pub spec fn is_connected(grid: Grid, cells: [Cell]) -> Bool {
  cells.size > 0 and every i in 1..cells.size {
    any j in 0..i { grid.touches(cells[j], cells[i]) }
  }
}

// Each cell is listed by the patch that `owner` gives for it, and by no other, and only once.
pub spec fn is_partition(owner: [Int], cells: [List<Cell>]) -> Bool {
  (every cell, patch in owner { 0 <= patch < cells.size and cells[patch].has(cell) })
    and every patch, listed in cells { lists_only_its_own(owner, patch, listed) }
}

pub spec fn lists_only_its_own(owner: [Int], patch: Int, listed: [Cell]) -> Bool {
  every i, cell in listed {
    cell < owner.size and owner[cell] == patch and every j in 0..i { listed[j] != cell }
  }
}

// Patches are numbered in the order of their first cells, and each lists that cell first.
pub type Patches {
  pub readonly grid: Grid,
  pub readonly owner: List<Int>,         // the patch that each cell is in
  pub readonly cells: List<List<Cell>>,  // the cells of each patch
}
  // Every cell belongs to exactly one patch, and every patch is connected.
  claim @owner.size == @grid.width * @grid.height
  claim is_partition(@owner, @cells)
  claim every patch in @cells { is_connected(@grid, patch) }

// Counting cells patch by patch gives the same as counting them over the whole grid.
pub proof fn counts_add_up(patches: Patches, all: [Cell], passes: fn(Cell) -> Bool) {
  require all.size == patches.owner.size and every at, cell in all { cell == at }
  claim patches.cells.sum(cells => cells.count(passes)) == all.count(passes)

  counts_add_up_below(patches, all, all.size, passes)
}

spec fn count_below(cells: [Cell], end: Int, passes: fn(Cell) -> Bool) -> Int {
  cells.count(cell => cell < end and passes(cell))
}

// Each further cell adds to the count of just one patch.
proof fn counts_add_up_below(patches: Patches, all: [Cell], end: Int, passes: fn(Cell) -> Bool) {
  require all.size == patches.owner.size and every at, cell in all { cell == at }
  require 0 <= end <= all.size
  decreases end
  claim patches.cells.sum(cells => count_below(cells, end, passes)) == all[..end].count(passes)

  if end > 0 {
    last = all[end - 1]
    counts_add_up_below(patches, all, last, passes)
    prove every patch, cells in patches.cells {
      count_below(cells, end, passes)
        == count_below(cells, last, passes) + Int(patch == patches.owner[last] and passes(last))
    } by {
      if cells.find(last) is some(at) {
        count_differs_at(
          cells,
          at,
          cell => cell < end and passes(cell),
          cell => cell < last and passes(cell),
        )
      }
    }
  }
}

const unclaimed = -1

// Finds the largest connected patches whose cells all have the same label.
pub fn Patches.of(grid: Grid, labels: [Int]) -> Patches {
  require labels.size == grid.size()
  claim result.grid == grid
  claim every a in 0..labels.size {
    every b in 0..labels.size {
      if result.owner[a] == result.owner[b] { labels[a] == labels[b] }
    }
  }

  var owner = List.filled(labels.size, unclaimed), cells = List<List<Cell>>()
  for start in 0..labels.size {
    invariant every cell, patch in owner {
      patch == unclaimed or (0 <= patch < cells.size and cells[patch].has(cell))
    }

    invariant every patch, listed in cells { lists_only_its_own(owner, patch, listed) }
    invariant every patch in cells {
      every cell in patch { labels[cell] == labels[patch[0]] }
    }

    if owner[start] == unclaimed {
      cells.push(flood(grid, labels, start, cells.size, edit owner))
    }
  }

  Patches { grid, owner, cells }
}

// Gives `patch` all the unclaimed cells that can be reached from `start` without a change of label.
fn flood(grid: Grid, labels: [Int], start: Cell, patch: Size, edit owner: List<Int>) -> List<Cell> {
  require owner.size == labels.size == grid.size()
  require start < owner.size and owner[start] == unclaimed
  claim owner.size == labels.size
  claim is_connected(grid, result) and result[0] == start
  claim lists_only_its_own(owner, patch, result)
  claim every cell in result {
    labels[cell] == labels[start] and (old owner)[cell] == unclaimed
  }

  claim every cell in 0..owner.size { owner[cell] == (old owner)[cell] or result.has(cell) }

  var found: List<Cell> = [start], next: Size = 0
  owner[start] = patch
  while next < found.size {
    from = found[next]
    for neighbor in grid.neighbors(from) {
      invariant is_connected(grid, found) and found[0] == start
      invariant lists_only_its_own(owner, patch, found)
      invariant every cell in found {
        labels[cell] == labels[start] and (old owner)[cell] == unclaimed
      }

      invariant every cell in 0..owner.size { owner[cell] == (old owner)[cell] or found.has(cell) }

      if owner[neighbor] == unclaimed and labels[neighbor] == labels[start] {
        owner[neighbor] = patch
        found.push(neighbor)
      }
    }

    next += 1
  }

  found
}
