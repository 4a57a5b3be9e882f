// Names each stand for the ground that it has.
import ./estate { Estate }
import ./grid { Cell, letters }
import ./layers { Layers, Shape }
import ./log { Drawing, Naming }
import ./patches { Patches }
import ./shapes {
  covered_by_all, drawing_of, is_common_ground, is_exactly, is_in, same_cells, sizes_are_true,
}

pub type Name =
  | surveyed(Int)                        // Ridge
  | drawn(Shape)                         // ann1a
  | overlap(List<Shape>)                 // ann1a+bo1b
  | made_from(List<Shape>, first: Cell)  // ann1b+cy1@e1
  | given(naming: Size)                  // Oakwood, by a position in the history
  | namesake(naming: Size, first: Cell)  // Oakwood@e1, while another stand has the same name

// Whether this name fits a stand with these cells. Without an @, it fits no other ground, and which
// ground that is depends only on the survey and on the entries that it names.
pub spec fn Name.fits(self, survey: Patches, layers: Layers, cells: [Cell]) -> Bool {
  match self {
    :surveyed(stand) => every cell: Cell { cells.has(cell) == (survey.owner.get(cell) == stand) }
    :drawn(shape) => not sizes_are_true(layers) or is_common_ground(layers, [shape], cells)
    :overlap(shapes) => is_common_ground(layers, shapes, cells)
    :made_from(_, first) => cells.first() == first
    :given(at) | :namesake(at, _) => at < layers.history.size
      and layers.history[at].act is :naming(naming)
      and naming.cells == cells
  }
}

// The position in the history of the naming that this name comes from.
pub spec fn Name.naming(self) -> Size? {
  if self is :given(at) | :namesake(at, _) { at } else { none }
}

pub fn Name.spell(self, estate: Estate, layers: Layers) -> Text {
  match self {
    :surveyed(stand) => estate.survey_names[stand]
    :drawn(shape) => shape_name(estate, layers, shape)
    :overlap(shapes) => joined_names(estate, layers, shapes)
    :made_from(shapes, first) =>
      "{joined_names(estate, layers, shapes)}@{estate.grid().cell_name(first)}"
    :given(at) => naming_at(layers, at).name
    :namesake(at, first) => "{naming_at(layers, at).name}@{estate.grid().cell_name(first)}"
  }
}

pub fn naming_at(layers: Layers, at: Size) -> read Naming {
  :naming(naming) = layers.history[at].act else panic("only a naming gives a name")
  naming
}

// The combination ann1 draws the shape ann1, and the split ann2 draws ann2a, ann2b and so on.
pub fn shape_name(estate: Estate, layers: Layers, shape: Shape) -> Text {
  entry = layers.history[shape.entry]
  estate.entry_name(entry) + if entry.is_combination() { "" } else { letters(shape.piece) }
}

fn joined_names(estate: Estate, layers: Layers, shapes: [Shape]) -> Text {
  shapes.map(shape => shape_name(estate, layers, shape)).join("+")
}

pub fn name_stands(survey: Patches, layers: Layers, stands: Patches) -> List<Name> {
  claim result.size == stands.cells.size
  claim every stand, name in result { name.fits(survey, layers, stands.cells[stand]) }
  claim every name in result { name.naming() is none }

  var piece_cells: PieceCells = Map(), divided: Divided = Set(), names = List<Name>()
  for cells in stands.cells {
    names.push(stand_name(survey, layers, cells, edit piece_cells, edit divided))
  }

  names
}

// No name fits two stands of one map.
pub proof fn names_differ(
  name: Name,
  survey: Patches,
  layers: Layers,
  stands: Patches,
  a: Size,
  b: Size,
) {
  require a < stands.cells.size and b < stands.cells.size and sizes_are_true(layers)
  claim if name.fits(survey, layers, stands.cells[a])
      and name.fits(survey, layers, stands.cells[b]) {
    a == b
  }
}

// A shape that someone drew or surveyed keeps its name. A stand that nobody drew is named for the
// shapes that it came from, and if those don't say which ground it is, for its first cell too.
fn stand_name(
  survey: Patches,
  layers: Layers,
  cells: [Cell],
  edit piece_cells: PieceCells,
  edit divided: Divided,
) -> Name {
  proved require cells.all_distinct(cell => cell) and is_cache_of(layers, piece_cells)
  claim is_cache_of(layers, piece_cells)
  claim result.fits(survey, layers, cells) and result.naming() is none

  if layers.over[cells[0]].first_where(shape => is_exactly(layers, shape, cells)) is some(shape) {
    return :drawn(shape)
  }

  surveyed = survey.owner[cells[0]]
  if is_as_surveyed(survey, surveyed, cells) { return :surveyed(surveyed) }

  var sources = Set<Shape>()
  for cell in cells { sources.extend(layers.top[cell]) }

  shapes = sources.keys().sorted_by(shape => (shape.entry, shape.piece))

  // A combination that made no difference to this stand doesn't rename it.
  pieces = shapes.filter(shape => not layers.history[shape.entry].is_combination())
  if is_whole_overlap(layers, pieces, cells, edit piece_cells, edit divided) {
    return :overlap(pieces)
  }

  if is_whole_overlap(layers, shapes, cells, edit piece_cells, edit divided) {
    return :overlap(shapes)
  }

  :made_from(shapes, cells[0])
}

fn is_as_surveyed(survey: Patches, stand: Int, cells: [Cell]) -> Bool {
  proved require cells.all_distinct(cell => cell)
  claim if result {
    every cell: Cell { cells.has(cell) == (survey.owner.get(cell) == stand) }
  }

  if survey.cells[stand].size != cells.size or not cells.all(cell => survey.owner[cell] == stand) {
    return false
  }

  proof same_cells(cells, survey.cells[stand])
  true
}

// Whether the cells are just those that all of these shapes have in common.
fn is_whole_overlap(
  layers: Layers,
  shapes: [Shape],
  cells: [Cell],
  edit piece_cells: PieceCells,
  edit divided: Divided,
) -> Bool {
  proved require cells.all_distinct(cell => cell) and is_cache_of(layers, piece_cells)
  claim is_cache_of(layers, piece_cells)
  claim if result { is_common_ground(layers, shapes, cells) }

  smallest =
    shapes.min_by(shape => drawing_of(layers, shape).piece_sizes[shape.piece]) else return false
  if divided.has(shapes) or not cells.all(cell => covered_by_all(layers, shapes, cell)) {
    return false
  }

  if not piece_cells.has(smallest.entry) {
    piece_cells[smallest.entry] = cells_by_piece(drawing_of(layers, smallest))
  }

  candidates = piece_cells[smallest.entry][smallest.piece]
  prove every cell: Cell {
    if is_in(layers, smallest, cell) { candidates.has(cell) }
  }

  prove every cell in cells { is_in(layers, smallest, cell) }
  spec common = candidates.filter(cell => covered_by_all(layers, shapes, cell))
  prove every cell in cells { common.has(cell) }
  proof same_cells(cells, common)
  is_whole = candidates.count(cell => covered_by_all(layers, shapes, cell)) == cells.size
  if not is_whole { divided.add(shapes) }
  is_whole
}

// Shapes whose common ground was found to lie in several stands, so that it's none of theirs. Two
// large pieces can cross in thousands of places, and would otherwise be read through for each.
type Divided = Set<List<Shape>>

// The cells of each piece of the drawings that naming has needed so far, by position in the
// history. Without this, a drawing with many pieces would be read through once for each stand.
type PieceCells = Map<Size, List<List<Cell>>>

spec fn is_cache_of(layers: Layers, piece_cells: PieceCells) -> Bool {
  every entry, by_piece in piece_cells {
    entry < layers.history.size
      and layers.history[entry].act is :drawing(drawing)
      and lists_pieces(drawing, by_piece)
  }
}

spec fn lists_pieces(drawing: Drawing, by_piece: [List<Cell>]) -> Bool {
  every cell, piece in drawing.piece { piece < by_piece.size and by_piece[piece].has(cell) }
}

fn cells_by_piece(drawing: Drawing) -> List<List<Cell>> {
  claim lists_pieces(drawing, result)

  var cells = List.filled(drawing.piece_sizes.size, List<Cell>())
  for cell, piece in drawing.piece { cells[piece].push(cell) }
  cells
}
