// Names each stand for the ground that it has.
import ./estate { Estate }
import ./grid { Cell, letters }
import ./layers { Layers, Shape }
import ./log { Drawing }
import ./patches { Patches }

pub type Name =
  | surveyed(Int)                        // Ridge
  | drawn(Shape)                         // ann1a
  | overlap(List<Shape>)                 // ann1a+bo1b
  | made_from(List<Shape>, first: Cell)  // ann1b+cy1@e1

pub fn Name.spell(self, estate: Estate, layers: Layers) -> Text {
  match self {
    :surveyed(stand) => estate.survey_names[stand]
    :drawn(shape) => shape_name(estate, layers, shape)
    :overlap(shapes) => joined_names(estate, layers, shapes)
    :made_from(shapes, first) =>
      "{joined_names(estate, layers, shapes)}@{estate.grid().cell_name(first)}"
  }
}

// The combination ann1 draws the shape ann1, and the split ann2 draws ann2a, ann2b and so on.
pub fn shape_name(estate: Estate, layers: Layers, shape: Shape) -> Text {
  entry = layers.history[shape.entry]
  estate.entry_name(entry) + if entry.is_combination() { "" } else { letters(shape.piece) }
}

fn joined_names(estate: Estate, layers: Layers, shapes: [Shape]) -> Text {
  shapes.map(shape => shape_name(estate, layers, shape)).join("+")
}

pub fn name_stands(survey: Patches, layers: Layers, stands: Patches) -> List<Name> {
  var piece_cells: PieceCells = Map(), names = List<Name>()
  for cells in stands.cells {
    names.push(stand_name(survey, layers, cells, edit piece_cells))
  }

  names
}

// A shape that someone drew or surveyed keeps its name. A stand that nobody drew is named for the
// shapes that it came from, and if those don't say which ground it is, for its first cell too.
fn stand_name(
  survey: Patches,
  layers: Layers,
  cells: [Cell],
  edit piece_cells: PieceCells,
) -> Name {
  if layers.over[cells[0]].first_where(shape => is_exactly(layers, shape, cells)) is some(shape) {
    return :drawn(shape)
  }

  surveyed = survey.owner[cells[0]]
  if survey.cells[surveyed].size == cells.size
      and cells.all(cell => survey.owner[cell] == surveyed) {
    return :surveyed(surveyed)
  }

  var sources = Set<Shape>()
  for cell in cells { sources.extend(layers.top[cell]) }

  shapes = sources.keys().sorted_by(shape => (shape.entry, shape.piece))

  // A combination that made no difference to this stand doesn't rename it.
  pieces = shapes.filter(shape => not layers.history[shape.entry].is_combination())
  if is_whole_overlap(layers, pieces, cells, edit piece_cells) { return :overlap(pieces) }
  if is_whole_overlap(layers, shapes, cells, edit piece_cells) { return :overlap(shapes) }
  :made_from(shapes, cells[0])
}

fn drawing_of(layers: Layers, shape: Shape) -> read Drawing {
  :drawing(drawing) = layers.history[shape.entry].act else panic("only a drawing has shapes")
  drawing
}

fn covers(layers: Layers, shape: Shape, cell: Cell) -> Bool {
  layers.history[shape.entry].piece_at(cell) == shape.piece
}

fn is_exactly(layers: Layers, shape: Shape, cells: [Cell]) -> Bool {
  drawing_of(layers, shape).piece_sizes[shape.piece] == cells.size
    and cells.all(cell => covers(layers, shape, cell))
}

// Whether the cells are just those that all of these shapes have in common.
fn is_whole_overlap(
  layers: Layers,
  shapes: [Shape],
  cells: [Cell],
  edit piece_cells: PieceCells,
) -> Bool {
  smallest =
    shapes.min_by(shape => drawing_of(layers, shape).piece_sizes[shape.piece]) else return false
  if not cells.all(cell => covered_by_all(layers, shapes, cell)) { return false }

  if not piece_cells.has(smallest.entry) {
    piece_cells[smallest.entry] = cells_by_piece(drawing_of(layers, smallest))
  }

  candidates = piece_cells[smallest.entry][smallest.piece]
  candidates.count(cell => covered_by_all(layers, shapes, cell)) == cells.size
}

fn covered_by_all(layers: Layers, shapes: [Shape], cell: Cell) -> Bool {
  shapes.all(shape => covers(layers, shape, cell))
}

// The cells of each piece of the drawings that naming has needed so far, by position in the
// history. Without this, a drawing with many pieces would be read through once for each stand.
type PieceCells = Map<Size, List<List<Cell>>>

fn cells_by_piece(drawing: Drawing) -> List<List<Cell>> {
  var cells = List.filled(drawing.piece_sizes.size, List<Cell>())
  for cell, piece in drawing.piece { cells[piece].push(cell) }
  cells
}
