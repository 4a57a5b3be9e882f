// Turns competing drawings into one map.
//
// First the drawings are intersected: an overlap is a patch whose cells are all under the same top
// shapes. Then overlaps that someone drew as one shape are joined again, unless that would put both
// sides of a boundary in one stand. Erasing lines alone wouldn't do, because the two sides of a
// line could still be joined around its end.
//
// So at each seam, the merge asks whether a boundary keeps any cell of one group apart from any
// cell of the other. Three short cuts, each built on the last, save it from trying every pair:
//
// 1. Kinds (src/settled.stet). Before any join, the contested cells, whose overlaps have a seam,
//    are sorted into kinds. Cells of one kind are kept apart from the same cells.
// 2. Samples (src/groups.stet). So a group keeps one cell of each kind that it has, and only these
//    samples are compared.
// 3. Sifting (src/facing.stet). Where two groups still have many samples, they're compared a
//    drawing at a time. That picks out the samples that a boundary affects, and only those are then
//    tried a pair at a time, to find the split to blame.
//
// None of them changes the answer. `plain_merge`, in src/merge.tests, does without all three.
import ./facing { cells_kept_apart }
import ./grid { Cell }
import ./groups { Groups, has_sample_of }
import ./layers { Layers, Shape, may_share_a_stand, same_top_may_share }
import ./patches { Patches }
import ./settled { are_kinds, kinds_of_cells }

// The border between two overlaps, given by the first two cells that face each other across it.
data Seam { near: Cell, far: Cell, length: Size }

// A seam that stayed open because of a split, which is a position in the history.
pub data Refusal { near: Cell, far: Cell, split: Size }

pub data Merged { stands: Patches, refusals: List<Refusal> }

// No group has ground from both sides of a boundary.
pub spec fn keeps_boundaries(layers: Layers, group: [Int]) -> Bool {
  every a in 0..group.size {
    every b in 0..group.size {
      if group[a] == group[b] { may_share_a_stand(layers.history, a, b) }
    }
  }
}

pub fn merge(survey: Patches, layers: Layers) -> Merged {
  require layers.over.size == survey.owner.size
  claim result.stands.grid == survey.grid
  claim keeps_boundaries(layers, result.stands.owner)

  overlaps = intersect(survey, layers)
  borders = seams(overlaps, layers)
  is_contested = flag_contested(overlaps, borders)
  var groups = Groups.of(overlaps, kinds_of_cells(layers, is_contested)), refusals = List<Refusal>()
  for seam in borders {
    // Samples only stand in for contested cells, and a seam only joins those.
    invariant are_kinds(layers.history, is_contested, groups.kinds)
    invariant every a, id in groups.owner {
      every b, other in groups.owner {
        if id == other { is_contested[a] == is_contested[b] }
      }
    }

    invariant keeps_boundaries(layers, groups.owner)

    near = groups.owner[seam.near]
    far = groups.owner[seam.far]
    if near == far { continue }

    if boundary_across(layers, groups.samples[near], groups.samples[far]) is some(split) {
      refusals.push(Refusal { near: seam.near, far: seam.far, split })
      continue
    }

    prove every a, id in groups.owner {
      every b, other in groups.owner {
        if id == near and other == far {
          may_share_a_stand(layers.history, a, b) and may_share_a_stand(layers.history, b, a)
        }
      }
    } by {
      if id == near and other == far {
        samples_stand_in(
          layers,
          is_contested,
          groups.kinds,
          groups.samples[near],
          groups.samples[far],
          a,
          b,
        )
      }
    }

    groups.join(near, far)
  }

  Merged { stands: Patches.of(survey.grid, groups.owner), refusals }
}

fn intersect(survey: Patches, layers: Layers) -> Patches {
  require layers.over.size == survey.owner.size
  claim result.grid == survey.grid
  claim keeps_boundaries(layers, result.owner)

  // A cell's label is the first cell under the same top shapes. The survey only counts where nobody
  // has drawn.
  var first_under = Map<(List<Shape>, Int?), Cell>(), labels = List<Int>()
  for cell, top in layers.top {
    invariant labels.size == cell
    invariant every key, first in first_under { first < cell and layers.top[first] == key.0 }
    invariant every done, first in labels {
      0 <= first < cell and layers.top[first] == layers.top[done]
    }

    surveyed: Int? = if top.is_empty() { survey.owner[cell] } else { none }
    labels.push(first_under.get_or_insert((top, surveyed), cell))
  }

  prove every a in 0..labels.size {
    every b in 0..labels.size {
      if labels[a] == labels[b] { may_share_a_stand(layers.history, a, b) }
    }
  } by {
    same_top_may_share(layers, a, b)
  }

  Patches.of(survey.grid, labels)
}

// The borders that run through some top shape, longest first, and then in the order of their cells.
// That order doesn't depend on the rest of the map, so an edit elsewhere can't change what's
// joined.
fn seams(overlaps: Patches, layers: Layers) -> List<Seam> {
  var found = Map<(Int, Int), Seam>()
  for near, here in overlaps.owner {
    for far in overlaps.grid.neighbors(near) {
      there = overlaps.owner[far]
      if near < far
          and here != there
          and layers.top[near].any(shape => layers.top[far].has(shape)) {
        sides = (min(here, there), max(here, there))
        found.get_or_insert(sides, Seam { near, far, length: 0 }).length += 1
      }
    }
  }

  found.values().sorted_by(seam => (-seam.length, seam.near, seam.far))
}

// For each cell, whether its overlap has a seam.
fn flag_contested(overlaps: Patches, borders: [Seam]) -> List<Bool> {
  claim result.size == overlaps.owner.size
  claim every seam in borders {
    result.get(seam.near) == true and result.get(seam.far) == true
  }

  claim every a, id in overlaps.owner {
    every b, other in overlaps.owner {
      if id == other { result[a] == result[b] }
    }
  }

  var has_seam = List.filled(overlaps.cells.size, false)
  for at, seam in borders {
    invariant every done in borders[..at] {
      done.near < overlaps.owner.size
        and done.far < overlaps.owner.size
        and has_seam[overlaps.owner[done.near]]
        and has_seam[overlaps.owner[done.far]]
    }

    has_seam[overlaps.owner[seam.near]] = true
    has_seam[overlaps.owner[seam.far]] = true
  }

  overlaps.owner.map(overlap => has_seam[overlap])
}

// Finds a split that keeps any of these cells apart from any of those. Reports name it, so it's
// always from the first such pair, going through `those` for each of `these` in turn.
fn boundary_across(layers: Layers, these: [Cell], those: [Cell]) -> Size? {
  claim if result is none {
    every a in these {
      every b in those { may_share_a_stand(layers.history, a, b) }
    }
  }

  // Most groups have one sample, and most boundaries show at the first.
  first = try these.first()
  if boundary_from(layers, first, those) is some(split) { return split }
  if these.size == 1 { return none }

  apart = cells_kept_apart(layers, these[1..], those)
  for near in these[1..] {
    if apart.has(near) and boundary_from(layers, near, those) is some(split) { return split }
  }

  none
}

fn boundary_from(layers: Layers, near: Cell, those: [Cell]) -> Size? {
  claim if result is none {
    every far in those { may_share_a_stand(layers.history, near, far) }
  }

  for far in those {
    if layers.boundary_between(near, far) is some(split) { return split }
  }

  none
}

proof fn samples_stand_in(
  layers: Layers,
  is_contested: [Bool],
  kinds: [Int],
  these: [Cell],
  those: [Cell],
  a: Cell,
  b: Cell,
) {
  require are_kinds(layers.history, is_contested, kinds)
  require has_sample_of(kinds, these, a) and has_sample_of(kinds, those, b)
  require is_contested[a] and is_contested[b]
  require every sample in these { is_contested.get(sample) == true }
  require every sample in those { is_contested.get(sample) == true }
  require every near in these {
    every far in those { may_share_a_stand(layers.history, near, far) }
  }

  claim may_share_a_stand(layers.history, a, b) and may_share_a_stand(layers.history, b, a)

  prove every far in those { may_share_a_stand(layers.history, far, a) }
}
