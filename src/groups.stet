// Keeps track of the overlaps that a merge has joined so far. One large group can have thousands of
// seams, so a join only goes through the cells of the smaller group.
import ./grid { Cell }
import ./patches { Patches }

pub type Groups {
  pub readonly owner: List<Int>,           // the group that each cell is in
  pub readonly kinds: List<Int>,           // the kind of each cell
  pub readonly samples: List<List<Cell>>,  // each group's first cell of each kind
  members: List<List<Cell>>,               // all the cells of each group
}
  claim lists_members(@owner, @members) and @samples.size == @members.size

  // A group has a sample for each of its cells, and its samples are its own.
  claim every cell, id in @owner { has_sample_of(@kinds, @samples[id], cell) }
  claim every id in @owner {
    every sample in @samples[id] { @owner.get(sample) == id }
  }

spec fn lists_members(owner: [Int], members: [List<Cell>]) -> Bool {
  (every cell, id in owner { 0 <= id < members.size and members[id].has(cell) })
    and every id, cells in members {
      every cell in cells { cell < owner.size and owner[cell] == id }
    }
}

// Cells of one kind are kept apart from the same cells, so one can stand for another.
pub spec fn has_sample_of(kinds: [Int], samples: [Cell], cell: Cell) -> Bool {
  cell < kinds.size and any sample in samples { kinds.get(sample) == kinds[cell] }
}

// Each overlap starts as a group of its own.
pub fn Groups.of(overlaps: Patches, take kinds: List<Int>) -> Groups {
  claim result.owner == overlaps.owner and result.kinds == old kinds

  samples = overlaps.cells.map(cells => first_of_each_kind(kinds, cells))
  Groups { owner: overlaps.owner, kinds, samples, members: overlaps.cells }
}

pub fn Groups.join(edit self, near: Int, far: Int) {
  proved require near != far and @owner.has(near) and @owner.has(far)

  // The two groups go on under one of their numbers, and the others are left alone.
  claim @kinds == old @kinds and @owner.size == (old @owner).size
  claim is_joined(old @owner, @owner, near, far) or is_joined(old @owner, @owner, far, near)

  (larger, smaller) = if @members[near].size < @members[far].size {
    (far, near)
  } else {
    (near, far)
  }

  // The samples of `near` come first, whichever is larger. Their order decides what split is
  // blamed.
  @samples[larger] = first_of_each_kind(@kinds, @samples[near] + @samples[far])
  move_members(edit @owner, edit @members, larger, smaller)
}

pub spec fn is_joined(before: [Int], after: [Int], kept: Int, absorbed: Int) -> Bool {
  after.size == before.size and every cell, id in before {
    after[cell] == if id == absorbed { kept } else { id }
  }
}

fn move_members(edit owner: List<Int>, edit members: List<List<Cell>>, kept: Int, absorbed: Int) {
  proved require lists_members(owner, members)
  require 0 <= kept < members.size and 0 <= absorbed < members.size and kept != absorbed
  claim lists_members(owner, members) and is_joined(old owner, owner, kept, absorbed)

  moved = replace(edit members[absorbed], [])
  for at, cell in moved {
    invariant every other, id in old owner {
      owner[other] == if moved[..at].has(other) { kept } else { id }
    }

    owner[cell] = kept
  }

  members[kept].append(moved)
}

fn first_of_each_kind(kinds: [Int], cells: [Cell]) -> List<Cell> {
  claim every cell in cells { has_sample_of(kinds, result, cell) }
  claim every sample in result { cells.has(sample) }

  var met = Set<Int>(), found = List<Cell>()
  for cell in cells {
    invariant every sample in found { sample < kinds.size and cells.has(sample) }
    invariant every kind in met {
      any sample in found { kinds[sample] == kind }
    }

    if not met.has(kinds[cell]) {
      met.add(kinds[cell])
      found.push(cell)
    }
  }

  found
}
