// Turns competing drawings into one map.
//
// First the drawings are intersected: an overlap is a patch whose cells are all under the same top
// shapes. Then overlaps that someone drew as one shape are joined again, unless that would put both
// sides of a boundary in one stand. Erasing lines alone wouldn't do, because the two sides of a
// line could still be joined around its end.
import ./facing { cells_kept_apart }
import ./grid { Cell }
import ./layers { Layers, Shape, may_share_a_stand, same_top_may_share }
import ./patches { Patches }
import ./settled { are_kinds, kinds_of_cells }

// The border between two overlaps, given by the first two cells that face each other across it.
data Seam { near: Cell, far: Cell, length: Size }

// A seam that stayed open because of a split, which is a position in the history.
pub data Refusal { near: Cell, far: Cell, split: Size }

pub data Merged { stands: Patches, refusals: List<Refusal> }

// No group has ground from both sides of a boundary.
pub spec fn keeps_boundaries(layers: Layers, group: [Int]) -> Bool {
  every a in 0..group.size {
    every b in 0..group.size {
      if group[a] == group[b] { may_share_a_stand(layers.history, a, b) }
    }
  }
}

pub fn merge(survey: Patches, layers: Layers) -> Merged {
  require layers.over.size == survey.owner.size
  claim result.stands.grid == survey.grid
  claim keeps_boundaries(layers, result.stands.owner)

  // One large group can have thousands of seams, so no step of the loop goes through its cells.
  overlaps = intersect(survey, layers)
  var group = copy overlaps.owner, members = copy overlaps.cells, refusals = List<Refusal>()
  borders = seams(overlaps, layers)
  contested = contested_cells(overlaps, borders)
  kinds = kinds_of_cells(layers, contested)
  var sampled = overlaps.cells.map(cells => samples(kinds, cells))
  for seam in borders {
    invariant lists_members(group, members) and sampled.size == members.size
    invariant every cell, id in group { has_sample_of(kinds, sampled[id], cell) }
    invariant every id in group {
      every sample in sampled[id] { group.get(sample) == id }
    }

    invariant every a, id in group {
      every b, other in group {
        if id == other { contested[a] == contested[b] }
      }
    }

    invariant keeps_boundaries(layers, group)

    near = group[seam.near]
    far = group[seam.far]
    if near == far { continue }

    if boundary_across(layers, sampled[near], sampled[far]) is some(split) {
      refusals.push(Refusal { near: seam.near, far: seam.far, split })
      continue
    }

    prove every a, id in group {
      every b, other in group {
        if id == near and other == far {
          may_share_a_stand(layers.history, a, b) and may_share_a_stand(layers.history, b, a)
        }
      }
    } by {
      if id == near and other == far {
        samples_stand_in(layers, contested, kinds, sampled[near], sampled[far], a, b)
      }
    }

    (larger, smaller) = if members[near].size < members[far].size {
      (far, near)
    } else {
      (near, far)
    }

    sampled[larger] = samples(kinds, sampled[near] + sampled[far])
    join(edit group, edit members, larger, smaller)
  }

  Merged { stands: Patches.of(survey.grid, group), refusals }
}

fn intersect(survey: Patches, layers: Layers) -> Patches {
  require layers.over.size == survey.owner.size
  claim result.grid == survey.grid
  claim keeps_boundaries(layers, result.owner)

  // A cell's label is the first cell that's like it. The survey only counts where nobody has drawn.
  var first_like = Map<(List<Shape>, Int?), Cell>(), labels = List<Int>()
  for cell, top in layers.top {
    invariant labels.size == cell
    invariant every key, first in first_like { first < cell and layers.top[first] == key.0 }
    invariant every done, first in labels {
      0 <= first < cell and layers.top[first] == layers.top[done]
    }

    surveyed: Int? = if top.is_empty() { survey.owner[cell] } else { none }
    labels.push(first_like.get_or_insert((top, surveyed), cell))
  }

  prove every a in 0..labels.size {
    every b in 0..labels.size {
      if labels[a] == labels[b] { may_share_a_stand(layers.history, a, b) }
    }
  } by {
    same_top_may_share(layers, a, b)
  }

  Patches.of(survey.grid, labels)
}

// The borders that run through some top shape, longest first, and then in the order of their cells.
// That order doesn't depend on the rest of the map, so an edit elsewhere can't change what's
// joined.
fn seams(overlaps: Patches, layers: Layers) -> List<Seam> {
  var found = Map<(Int, Int), Seam>()
  for near, here in overlaps.owner {
    for far in overlaps.grid.neighbors(near) {
      there = overlaps.owner[far]
      if near < far
          and here != there
          and layers.top[near].any(shape => layers.top[far].has(shape)) {
        sides = (min(here, there), max(here, there))
        found.get_or_insert(sides, Seam { near, far, length: 0 }).length += 1
      }
    }
  }

  found.values().sorted_by(seam => (-seam.length, seam.near, seam.far))
}

// For each cell, whether its overlap has a seam.
fn contested_cells(overlaps: Patches, borders: [Seam]) -> List<Bool> {
  claim result.size == overlaps.owner.size
  claim every seam in borders {
    result.get(seam.near) == true and result.get(seam.far) == true
  }

  claim every a, id in overlaps.owner {
    every b, other in overlaps.owner {
      if id == other { result[a] == result[b] }
    }
  }

  var has_seam = List.filled(overlaps.cells.size, false)
  for at, seam in borders {
    invariant every done in borders[..at] {
      done.near < overlaps.owner.size
        and done.far < overlaps.owner.size
        and has_seam[overlaps.owner[done.near]]
        and has_seam[overlaps.owner[done.far]]
    }

    has_seam[overlaps.owner[seam.near]] = true
    has_seam[overlaps.owner[seam.far]] = true
  }

  overlaps.owner.map(overlap => has_seam[overlap])
}

// Finds a split that keeps any of these cells apart from any of those. Reports name it, so it's
// always from the first such pair, going through `those` for each of `these` in turn.
fn boundary_across(layers: Layers, these: [Cell], those: [Cell]) -> Size? {
  claim if result is none {
    every a in these {
      every b in those { may_share_a_stand(layers.history, a, b) }
    }
  }

  // Most groups have one sample, and most boundaries show at the first.
  first = try these.first()
  if boundary_from(layers, first, those) is some(split) { return split }
  if these.size == 1 { return none }

  apart = cells_kept_apart(layers, these[1..], those)
  for near in these[1..] {
    if apart.has(near) and boundary_from(layers, near, those) is some(split) { return split }
  }

  none
}

fn boundary_from(layers: Layers, near: Cell, those: [Cell]) -> Size? {
  claim if result is none {
    every far in those { may_share_a_stand(layers.history, near, far) }
  }

  for far in those {
    if layers.boundary_between(near, far) is some(split) { return split }
  }

  none
}

// Cells of one kind are kept apart from the same cells, so one can stand for another.
spec fn has_sample_of(kinds: [Int], sampled: [Cell], cell: Cell) -> Bool {
  cell < kinds.size and any sample in sampled { kinds.get(sample) == kinds[cell] }
}

proof fn samples_stand_in(
  layers: Layers,
  contested: [Bool],
  kinds: [Int],
  these: [Cell],
  those: [Cell],
  a: Cell,
  b: Cell,
) {
  require are_kinds(layers.history, contested, kinds)
  require has_sample_of(kinds, these, a) and has_sample_of(kinds, those, b)
  require contested[a] and contested[b]
  require every sample in these { contested.get(sample) == true }
  require every sample in those { contested.get(sample) == true }
  require every near in these {
    every far in those { may_share_a_stand(layers.history, near, far) }
  }

  claim may_share_a_stand(layers.history, a, b) and may_share_a_stand(layers.history, b, a)

  prove every far in those { may_share_a_stand(layers.history, far, a) }
}

// The first of these cells of each kind, so that large stands needn't be compared cell by cell.
fn samples(kinds: [Int], cells: [Cell]) -> List<Cell> {
  claim every cell in cells { has_sample_of(kinds, result, cell) }
  claim every sample in result { cells.has(sample) }

  var met = Set<Int>(), found = List<Cell>()
  for cell in cells {
    invariant every sample in found { sample < kinds.size and cells.has(sample) }
    invariant every kind in met {
      any sample in found { kinds[sample] == kind }
    }

    if not met.has(kinds[cell]) {
      met.add(kinds[cell])
      found.push(cell)
    }
  }

  found
}

spec fn lists_members(group: [Int], members: [List<Cell>]) -> Bool {
  (every cell, id in group { 0 <= id < members.size and members[id].has(cell) })
    and every id, cells in members {
      every cell in cells { cell < group.size and group[cell] == id }
    }
}

fn join(edit group: List<Int>, edit members: List<List<Cell>>, kept: Int, absorbed: Int) {
  proved require lists_members(group, members)
  require 0 <= kept < members.size and 0 <= absorbed < members.size and kept != absorbed
  claim lists_members(group, members) and group.size == (old group).size
  claim every cell, id in old group {
    group[cell] == if id == absorbed { kept } else { id }
  }

  moved = replace(edit members[absorbed], [])
  for at, cell in moved {
    invariant every other, id in old group {
      group[other] == if moved[..at].has(other) { kept } else { id }
    }

    group[cell] = kept
  }

  members[kept].append(moved)
}
