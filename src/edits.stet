// Turns what a forester asks for into an act on cells or on a record, using the map that they see.
import time { Date }
import ./atlas { Atlas }
import ./estate { Estate, ProperName }
import ./grid { Cell, Grid, Rectangle }
import ./log { Act, Correction, Drawing, Entry, EntryId, Naming, Treatment, Work }
import ./names { has_name }
import ./patches { Patches }
import ./strikes { is_struck, unlifted_strikes }

pub type Choice = named(Text) | at(Cell)

pub type Edit =
  | split(stand: Choice, marked: List<Rectangle>)  // separate the marked cells from the rest
  | combine(stands: List<Choice>)
  | treat(Treatment, stand: Choice, marked: List<Rectangle>, Date?)  // no marks mean all of it
  | correct(Correction, record: Text)
  | name(stand: Choice, ProperName)

pub type Mistake =
  | unknown_stand(Text)
  | shared_name(Text, bearers: List<Text>)
  | one_side_only(Text)
  | nothing_marked(Text)
  | too_few_stands
  | not_adjoining
  | unknown_record(Text)
  | already_struck(Text)
  | not_struck(Text)
  | name_taken(Text)

pub table Mistake.message(self) -> Text {
  :unknown_stand(name)        => "there's no stand called {name} on this tablet"
  :shared_name(name, bearers) => "several stands are called {name} on this tablet: {bearers.join(", ")}"
  :one_side_only(name)        => "a split has to mark some of {name}, but not all of it"
  :nothing_marked(name)       => "none of those cells is in {name}"
  :too_few_stands             => "a combination needs at least two different stands"
  :not_adjoining              => "those stands wouldn't make one connected stand"
  :unknown_record(name)       => "there's no record of work called {name} on this tablet"
  :already_struck(name)       => "{name} is already struck on this tablet"
  :not_struck(name)           => "{name} isn't struck on this tablet"
  :name_taken(name)           => "another stand is already called {name} on this tablet"
}

// An edit puts each cell of the map on one of three sides. These are labels for `Patches.of`.
const outside = 0        // not in a chosen stand
const unmarked_side = 1  // in one, and not marked, as is all of a combination
const marked_side = 2

pub fn act_for(estate: Estate, atlas: Atlas, change: Edit) -> Act {
  // Work is recorded on just the marked cells that the chosen stand has now, or on all of them.
  claim if succeeds and change is :treat(treatment, choice, marked, date) {
    result.as_work() is some(work)
      and result.date() == date
      and work.treatment == treatment
      and any stand, cells in atlas.stands.cells {
        stand_meant_by(atlas, choice) == stand
          and are_worked(work.cells, atlas.stands.grid, cells, marked)
      }
  }

  // A split covers just the chosen stand, and no piece has both marked and unmarked cells.
  claim if succeeds and change is :split(choice, marked) {
    result is :drawing(drawing)
      and covers_just(drawing, atlas, [choice])
      and keeps_sides_apart(drawing, atlas.stands.grid, marked)
  }

  // A combination is one shape, which covers just the chosen stands.
  claim if succeeds and change is :combine(choices) {
    result is :drawing(drawing)
      and covers_just(drawing, atlas, choices)
      and every _, piece in drawing.piece { piece == 0 }
  }

  // Only a record of work can be corrected: struck if it's unstruck, and restored if it's struck.
  claim if succeeds and change is :correct(how, name) {
    any entry in atlas.layers.history {
      is_record_called(estate, entry, name)
        and result.corrects(how, entry.id())
        and is_struck(atlas.layers.history, entry.id()) == (how == :restore)
    }
  }

  // A name is given to just the cells that the chosen stand has now, unless another stand has it,
  // with or without an @.
  claim if succeeds and change is :name(choice, name) {
    result is :naming(naming) and naming.name == name and any stand, cells in atlas.stands.cells {
      stand_meant_by(atlas, choice) == stand
        and naming.cells == cells
        and every other, shown in atlas.spellings { other == stand or not has_name(shown, name) }
    }
  }

  claim if succeeds and result is :drawing(drawing) { drawing.has_true_sizes() }

  match change {
    :split(choice, marked) => :drawing(split(atlas, find(atlas, choice), marked))
    :combine(choices) => :drawing(combine(atlas, choices))
    :treat(treatment, choice, marked, date) => {
      stand = find(atlas, choice)
      cells = worked_cells(atlas, stand, marked)
      work = Work { treatment, stand: atlas.spellings[stand], cells }
      if date is some(day) { :dated_work(work, day) } else { :work(work) }
    }
    :correct(how, name) =>
      :correction(how, record_to_correct(estate, atlas.layers.history, how, name))
    :name(choice, name) => :naming(naming_of(atlas, find(atlas, choice), name))
  }
}

spec fn stand_meant_by(atlas: Atlas, choice: Choice) -> Int? {
  match choice {
    :named(name) => if atlas.spellings.find(name) is some(stand) { Int(stand) } else { none }
    :at(cell) => atlas.stands.owner.get(cell)
  }
}

spec fn covers_just(drawing: Drawing, atlas: Atlas, choices: [Choice]) -> Bool {
  every cell: Cell {
    drawing.piece.has(cell)
      == (atlas.stands.owner.get(cell) is some(stand)
        and any choice in choices { stand_meant_by(atlas, choice) == stand })
  }
}

spec fn is_marked(grid: Grid, marked: [Rectangle], cell: Cell) -> Bool {
  any rectangle in marked { grid.is_inside(rectangle, cell) }
}

spec fn are_worked(worked: [Cell], grid: Grid, stand: [Cell], marked: [Rectangle]) -> Bool {
  worked.size > 0
    and worked == stand.filter(cell => marked.size == 0 or is_marked(grid, marked, cell))
}

spec fn keeps_sides_apart(drawing: Drawing, grid: Grid, marked: [Rectangle]) -> Bool {
  every a, piece_of_a in drawing.piece {
    every b, piece_of_b in drawing.piece {
      if piece_of_a == piece_of_b { is_marked(grid, marked, a) == is_marked(grid, marked, b) }
    }
  }
}

fn find(atlas: Atlas, choice: Choice) -> Int {
  claim if succeeds { stand_meant_by(atlas, choice) == result }

  match choice {
    :named(name) => atlas.spellings.find(name) else fail why_not_found(atlas, name)
    :at(cell) => atlas.stands.owner[cell]
  }
}

fn why_not_found(atlas: Atlas, name: Str) -> Mistake {
  bearers = atlas.bearers_of(name).map(stand => atlas.spellings[stand])
  if bearers.is_empty() { :unknown_stand(name) } else { :shared_name(name, bearers) }
}

fn is_record_called(estate: Estate, entry: Entry, name: Str) -> Bool {
  entry.act.as_work() is not none and estate.entry_name(entry) == name
}

fn record_to_correct(
  estate: Estate,
  history: [Frozen<Entry>],
  how: Correction,
  name: Str,
) -> EntryId {
  at = history.find_where(entry => is_record_called(estate, entry, name))
    else fail Mistake.unknown_record(name)
  is_unstruck = unlifted_strikes(history)[at].is_empty()
  match how {
    :strike => if not is_unstruck { fail Mistake.already_struck(name) }
    :restore => if is_unstruck { fail Mistake.not_struck(name) }
  }

  history[at].id()
}

fn naming_of(atlas: Atlas, stand: Int, name: ProperName) -> Naming {
  if atlas.bearers_of(name).any(other => other != stand) { fail Mistake.name_taken(name) }
  Naming { name, stand: atlas.spellings[stand], cells: atlas.stands.cells[stand] }
}

fn split(atlas: Atlas, stand: Int, marked: [Rectangle]) -> Drawing {
  claim if succeeds {
    keeps_sides_apart(result, atlas.stands.grid, marked) and result.has_true_sizes()
  }

  claim if succeeds {
    every cell: Cell {
      result.piece.has(cell) == (atlas.stands.owner.get(cell) == stand)
    }
  }

  drawing = draw(atlas, [stand], sides_of(atlas, stand, marked))
  if drawing.piece_sizes.size < 2 { fail Mistake.one_side_only(atlas.spellings[stand]) }
  drawing
}

fn worked_cells(atlas: Atlas, stand: Int, marked: [Rectangle]) -> List<Cell> {
  claim if succeeds {
    are_worked(result, atlas.stands.grid, atlas.stands.cells[stand], marked)
  }

  if marked.is_empty() { return atlas.stands.cells[stand] }
  sides = sides_of(atlas, stand, marked)
  cells = atlas.stands.cells[stand].filter(cell => sides[cell] == marked_side)
  if cells.is_empty() { fail Mistake.nothing_marked(atlas.spellings[stand]) }
  cells
}

// Which side of the marks each cell of the map is on, if it's in the stand.
fn sides_of(atlas: Atlas, stand: Int, marked: [Rectangle]) -> List<Int> {
  claim are_sides(result, atlas.stands, stand, marked)

  var sides = atlas.stands.owner.map(owner => if owner == stand { unmarked_side } else { outside })
  for rectangle in marked { mark(atlas.stands.grid.cells_in(rectangle), edit sides) }

  sides
}

spec fn are_sides(sides: [Int], stands: Patches, stand: Int, marked: [Rectangle]) -> Bool {
  sides.size == stands.owner.size and every cell, owner in stands.owner {
    sides[cell]
      == if owner != stand {
        outside
      } else if is_marked(stands.grid, marked, cell) {
        marked_side
      } else {
        unmarked_side
      }
  }
}

fn mark(cells: [Cell], edit sides: List<Int>) {
  claim sides.size == (old sides).size
  claim every cell, side in old sides {
    sides[cell] == if side != outside and cells.has(cell) { marked_side } else { side }
  }

  for cell in cells {
    if sides[cell] != outside { sides[cell] = marked_side }
  }
}

fn combine(atlas: Atlas, choices: [Choice]) -> Drawing {
  claim if succeeds {
    covers_just(result, atlas, choices) and result.has_true_sizes()
  }

  claim if succeeds {
    every _, piece in result.piece { piece == 0 }
  }

  var stands = Set<Int>()
  for at, choice in choices {
    invariant every stand: Int {
      stands.has(stand) == any done in choices[..at] { stand_meant_by(atlas, done) == stand }
    }

    stands.add(find(atlas, choice))
  }

  if stands.size < 2 { fail Mistake.too_few_stands }

  sides = atlas.stands.owner.map(owner => if stands.has(owner) { unmarked_side } else { outside })
  drawing = draw(atlas, stands.keys(), sides)
  if drawing.piece_sizes.size > 1 { fail Mistake.not_adjoining }
  drawing
}

// Makes a piece of each connected patch of each side.
fn draw(atlas: Atlas, replaced: [Int], sides: [Int]) -> Drawing {
  claim result.has_true_sizes() and follows(result, sides)
  claim every cell: Cell {
    result.piece.has(cell) == (cell < sides.size and sides[cell] != outside)
  }

  patches = Patches.of(atlas.stands.grid, sides)
  replaces = replaced.map(stand => atlas.spellings[stand])
  var drawing = Drawing { replaces, piece: Map(), piece_sizes: [] }
  for at, cells in patches.cells {
    invariant drawing.has_true_sizes() and follows(drawing, sides)
    invariant every cell: Cell {
      drawing.piece.has(cell)
        == (cell < sides.size and sides[cell] != outside and patches.owner[cell] < at)
    }

    if sides[cells[0]] == outside { continue }
    add_piece(edit drawing, cells)
  }

  drawing
}

// No piece has cells from two sides.
spec fn follows(drawing: Drawing, sides: [Int]) -> Bool {
  every a, piece_of_a in drawing.piece {
    every b, piece_of_b in drawing.piece {
      if piece_of_a == piece_of_b { sides.get(a) == sides.get(b) }
    }
  }
}

fn add_piece(edit drawing: Drawing, cells: [Cell]) {
  proved require drawing.has_true_sizes() and cells.all_distinct(cell => cell)
  proved require every cell in cells { not drawing.piece.has(cell) }
  claim drawing.has_true_sizes()
  claim every cell: Cell {
    drawing.piece.get(cell)
      == if cells.has(cell) { old drawing.piece_sizes.size } else { (old drawing).piece.get(cell) }
  }

  number = drawing.piece_sizes.size
  prove drawing.piece.values().count(each => each == number) == 0
  for at, cell in cells {
    invariant every other: Cell {
      drawing.piece.get(other)
        == if cells[..at].has(other) { number } else { (old drawing).piece.get(other) }
    }

    invariant drawing.piece.values().count(each => each == number) == at
    invariant every piece, size in drawing.piece_sizes {
      size == drawing.piece.values().count(each => each == piece)
    }

    drawing.piece[cell] = number
  }

  drawing.piece_sizes.push(cells.size)
}
