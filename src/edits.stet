// Turns what a forester asks for into an act on cells, using the map that they see.
import ./atlas { Atlas }
import ./grid { Cell }
import ./log { Act, Drawing, Treatment, Work }
import ./patches { Patches }

pub type Choice = named(Text) | at(Cell)

pub type Edit =
  | split(stand: Choice, marked: List<Cell>)  // separate the marked cells from the rest
  | combine(stands: List<Choice>)
  | treat(Treatment, stand: Choice)

pub type Mistake = unknown_stand(Text) | one_side_only(Text) | too_few_stands | not_adjoining

pub table Mistake.message(self) -> Text {
  :unknown_stand(name) => "there's no stand called {name} on this tablet"
  :one_side_only(name) => "a split has to mark some of {name}, but not all of it"
  :too_few_stands      => "a combination needs at least two different stands"
  :not_adjoining       => "those stands wouldn't make one connected stand"
}

pub fn act_for(atlas: Atlas, change: Edit) -> Act {
  // Work is recorded on just the cells that the chosen stand has now.
  claim if succeeds and change is :treat(treatment, choice) {
    result is :work(work)
      and work.treatment == treatment
      and any stand, cells in atlas.stands.cells {
        is_chosen(atlas, choice, stand) and work.cells == cells
      }
  }

  match change {
    :split(choice, marked) => :drawing(split(atlas, find(atlas, choice), marked))
    :combine(choices) => :drawing(combine(atlas, choices))
    :treat(treatment, choice) => {
      stand = find(atlas, choice)
      :work(Work { treatment, stand: atlas.names[stand], cells: atlas.stands.cells[stand] })
    }
  }
}

spec fn is_chosen(atlas: Atlas, choice: Choice, stand: Int) -> Bool {
  match choice {
    :named(name) => atlas.names.get(stand) == name
    :at(cell) => atlas.stands.owner.get(cell) == stand
  }
}

fn find(atlas: Atlas, choice: Choice) -> Int {
  match choice {
    :named(name) => atlas.names.find(name) else fail Mistake.unknown_stand(name)
    :at(cell) => atlas.stands.owner[cell]
  }
}

fn split(atlas: Atlas, stand: Int, marked: [Cell]) -> Drawing {
  var sides = atlas.stands.owner.map(owner => if owner == stand { 1 } else { outside })
  for cell in marked {
    if sides[cell] != outside { sides[cell] = 2 }
  }

  drawing = draw(atlas, [stand], sides)
  if drawing.piece_sizes.size < 2 { fail Mistake.one_side_only(atlas.names[stand]) }
  drawing
}

fn combine(atlas: Atlas, choices: [Choice]) -> Drawing {
  var stands = Set<Int>()
  for choice in choices { stands.add(find(atlas, choice)) }
  if stands.size < 2 { fail Mistake.too_few_stands }

  sides = atlas.stands.owner.map(owner => if stands.has(owner) { 1 } else { outside })
  drawing = draw(atlas, stands.keys(), sides)
  if drawing.piece_sizes.size > 1 { fail Mistake.not_adjoining }
  drawing
}

// The side of a cell that a drawing doesn't cover.
const outside = 0

// Makes a piece of each connected patch of each side.
fn draw(atlas: Atlas, replaced: [Int], sides: [Int]) -> Drawing {
  var piece = Map<Cell, Size>(), piece_sizes = List<Size>()
  for cells in Patches.of(atlas.stands.grid, sides).cells {
    if sides[cells[0]] == outside { continue }
    for cell in cells { piece[cell] = piece_sizes.size }
    piece_sizes.push(cells.size)
  }

  Drawing { replaces: replaced.map(stand => atlas.names[stand]), piece, piece_sizes }
}
