// The map that a tablet shows: its stands and their names. It depends only on which entries the
// tablet holds, so tablets that hold the same ones agree without any further talk.
import ./estate { Estate }
import ./grid { Cell, letters }
import ./layers { Layers, Shape }
import ./log { Drawing, Log, same_entries_same_log }
import ./merge { Refusal, keeps_boundaries, merge }
import ./patches { Patches }

pub type Atlas {
  pub readonly layers: Layers,
  pub readonly stands: Patches,
  pub readonly names: List<Text>,
  pub readonly refusals: List<Refusal>,
}
  // No stand has ground from both sides of a boundary that its combinations didn't see.
  claim keeps_boundaries(@layers, @stands.owner)

pub fn Atlas.of(estate: Estate, log: Log) -> Atlas {
  claim result.stands.grid == estate.survey.grid
  claim identical(result.layers.history, log.history())

  layers = Layers.of(log.history(), estate.grid().size())
  merged = merge(estate.survey, layers)
  var shape_cells = ShapeCells(), names = List<Text>()
  for cells in merged.stands.cells {
    names.push(stand_name(estate, layers, cells, edit shape_cells))
  }

  Atlas { layers, stands: merged.stands, names, refusals: merged.refusals }
}

// Logs that hold the same entries give the same stands under the same names, however the entries
// reached them. `Tablet.atlas` claims that this is the map that a tablet shows.
pub proof fn same_entries_same_map(estate: Estate, a: Log, b: Log) {
  require a.by_author.size == b.by_author.size and a.holds_all_of(b) and b.holds_all_of(a)
  claim identical(Atlas.of(estate, a), Atlas.of(estate, b))

  same_entries_same_log(a, b)
}

// The combination ann1 draws the shape ann1, and the split ann2 draws ann2a, ann2b and so on.
pub fn shape_name(estate: Estate, layers: Layers, shape: Shape) -> Text {
  entry = layers.history[shape.entry]
  estate.entry_name(entry) + if entry.is_combination() { "" } else { letters(shape.piece) }
}

// A shape that someone drew or surveyed keeps its name. A stand that nobody drew is named for the
// shapes that it came from, and if those don't say which ground it is, for its first cell too.
fn stand_name(estate: Estate, layers: Layers, cells: [Cell], edit shape_cells: ShapeCells) -> Text {
  if layers.over[cells[0]].first_where(shape => is_exactly(layers, shape, cells)) is some(shape) {
    return shape_name(estate, layers, shape)
  }

  survey = estate.survey
  surveyed = survey.owner[cells[0]]
  if survey.cells[surveyed].size == cells.size
      and cells.all(cell => survey.owner[cell] == surveyed) {
    return estate.survey_names[surveyed]
  }

  var sources = Set<Shape>()
  for cell in cells { sources.extend(layers.top[cell]) }

  shapes = sources.keys().sorted_by(shape => (shape.entry, shape.piece))

  // A combination that made no difference to this stand doesn't rename it.
  pieces = shapes.filter(shape => not layers.history[shape.entry].is_combination())
  if is_whole_overlap(layers, pieces, cells, edit shape_cells) {
    return joined_names(estate, layers, pieces)
  }

  name = joined_names(estate, layers, shapes)
  if is_whole_overlap(layers, shapes, cells, edit shape_cells) { return name }
  "{name}@{survey.grid.cell_name(cells[0])}"
}

fn joined_names(estate: Estate, layers: Layers, shapes: [Shape]) -> Text {
  shapes.map(shape => shape_name(estate, layers, shape)).join("+")
}

fn drawing_of(layers: Layers, shape: Shape) -> read Drawing {
  :drawing(drawing) = layers.history[shape.entry].act else panic("only a drawing has shapes")
  drawing
}

fn covers(layers: Layers, shape: Shape, cell: Cell) -> Bool {
  layers.history[shape.entry].piece_at(cell) == shape.piece
}

fn is_exactly(layers: Layers, shape: Shape, cells: [Cell]) -> Bool {
  drawing_of(layers, shape).piece_sizes[shape.piece] == cells.size
    and cells.all(cell => covers(layers, shape, cell))
}

// Whether the cells are just those that all of these shapes have in common.
fn is_whole_overlap(
  layers: Layers,
  shapes: [Shape],
  cells: [Cell],
  edit shape_cells: ShapeCells,
) -> Bool {
  smallest =
    shapes.min_by(shape => drawing_of(layers, shape).piece_sizes[shape.piece]) else return false
  if not cells.all(cell => covered_by_all(layers, shapes, cell)) { return false }

  shape_cells.load(layers, smallest)
  shape_cells.known[smallest].count(cell => covered_by_all(layers, shapes, cell)) == cells.size
}

fn covered_by_all(layers: Layers, shapes: [Shape], cell: Cell) -> Bool {
  shapes.all(shape => covers(layers, shape, cell))
}

// The cells of the shapes that naming has needed so far. Without this, a drawing with many pieces
// would be read through once for each stand.
type ShapeCells { known: Map<Shape, List<Cell>> }

fn ShapeCells.new() -> ShapeCells { ShapeCells { known: Map() } }

fn ShapeCells.load(edit self, layers: Layers, shape: Shape) {
  if @known.has(shape) { return }
  for cell, piece in drawing_of(layers, shape).piece {
    @known.get_or_insert(Shape { entry: shape.entry, piece }, []).push(cell)
  }
}
