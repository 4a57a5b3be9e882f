// Makes up fieldwork: edits that fit the map a forester sees, with crashes and brief meetings.
import random
import ./atlas { Atlas }
import ./crew { Crew }
import ./edits { Edit }
import ./grid { Cell, Rectangle }
import ./log { Treatment }
import ./script { Step }

pub fn random_step(edit crew: Crew, edit rng: random.Rng) -> Step {
  everyone = crew.everyone()
  id = everyone[rng.below(everyone.size)]
  match rng.below(20) {
    0..=5 if everyone.size > 1 => :sync(rng.sample(everyone, 2), Size(rng.between(1, 20)))
    6 => :crash(id, none)
    7 => :crash(id, random_edit(crew.atlas(id), edit rng))
    else => :make(id, random_edit(crew.atlas(id), edit rng))
  }
}

pub fn random_edit(atlas: Atlas, edit rng: random.Rng) -> Edit {
  cell = Size(rng.below(atlas.stands.owner.size))
  chosen = match rng.below(10) {
    0..=4 => random_split(atlas, cell, edit rng)
    5..=7 => random_combination(atlas, cell, edit rng)
    else => none
  }

  // Work is possible even where there's nothing to split or to combine with.
  chosen else random_work(atlas, cell, edit rng)
}

fn name_at(atlas: Atlas, cell: Cell) -> Str { atlas.spellings[atlas.stands.owner[cell]] }

fn random_work(atlas: Atlas, cell: Cell, edit rng: random.Rng) -> Edit {
  treatment: Treatment = if rng.chance(0.5) { :planting } else { :thinning }
  :treat(treatment, :named(name_at(atlas, cell)), [], none)
}

// Cuts straight across the stand, or now and then cuts out a rectangle.
fn random_split(atlas: Atlas, cell: Cell, edit rng: random.Rng) -> Edit? {
  grid = atlas.stands.grid
  cells = atlas.stands.cells[atlas.stands.owner[cell]]
  corner = cells[rng.below(cells.size)]
  box = Set.of(grid.cells_in(Rectangle { corner, opposite: cell }))
  marked = match rng.below(5) {
    0 | 1 => cells.filter(other => other % grid.width <= cell % grid.width)
    2 | 3 => cells.filter(other => other / grid.width <= cell / grid.width)
    else => cells.filter(other => box.has(other))
  }

  if marked.size == cells.size { return none }
  :split(:named(name_at(atlas, cell)), marked.map(each => Rectangle.of_cell(each)))
}

// Combines the stand with one or two of its neighbors.
fn random_combination(atlas: Atlas, cell: Cell, edit rng: random.Rng) -> Edit? {
  stands = atlas.stands
  stand = stands.owner[cell]
  var neighbors = Set<Int>()
  for inside in stands.cells[stand] {
    for other in stands.grid.neighbors(inside) {
      if stands.owner[other] != stand { neighbors.add(stands.owner[other]) }
    }
  }

  if neighbors.is_empty() { return none }
  count: Size = if rng.chance(0.25) { 2 } else { 1 }
  var chosen = rng.sample(neighbors.keys(), count)
  chosen.insert(0, stand)
  :combine(chosen.map(each => :named(atlas.spellings[each])))
}
