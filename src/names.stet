// Names each stand for the ground that it has.
import ./common_areas { CommonAreas, fills_common_ground }
import ./estate { Estate, ProperName, is_proper_name }
import ./grid { Cell, letters }
import ./layers { Layers, Shape }
import ./patches { Patches }
import ./shapes { covered_by_all, is_common_ground, is_exactly, same_cells, sizes_are_true }

pub type Name =
  | surveyed(Int)                        // Ridge
  | drawn(Shape)                         // ann1a
  | overlap(List<Shape>)                 // ann1a+bo1b
  | made_from(List<Shape>, first: Cell)  // ann1b+cy1@e1
  | given(naming: Size)                  // Oakwood, by a position in the history
  | namesake(naming: Size, first: Cell)  // Oakwood@e1, while another stand has the same name

// Whether this name fits a stand with these cells. Without an @, it fits no other ground, and which
// ground that is depends only on the survey and on the entries that it names.
pub spec fn Name.fits(self, survey: Patches, layers: Layers, cells: [Cell]) -> Bool {
  match self {
    :surveyed(stand) => every cell: Cell { cells.has(cell) == (survey.owner.get(cell) == stand) }
    :drawn(shape) => not sizes_are_true(layers) or is_common_ground(layers, [shape], cells)
    :overlap(shapes) => is_common_ground(layers, shapes, cells)
    :made_from(_, first) => cells.first() == first
    :given(at) | :namesake(at, _) => at < layers.history.size
      and layers.history[at].act is :naming(naming)
      and naming.cells == cells
  }
}

// The position in the history of the naming that this name comes from.
pub spec fn Name.naming(self) -> Size? {
  if self is :given(at) | :namesake(at, _) { at } else { none }
}

// The given name or survey name that a stand has, with or without an @.
pub spec fn proper_name_of(estate: Estate, layers: Layers, name: Name) -> Str? {
  match name {
    :surveyed(stand) => estate.survey_names.get(stand)
    :given(at) | :namesake(at, _)
      if layers.history.get(at) is some(entry) and entry.act is :naming(naming) => naming.name
    else => none
  }
}

// The spelling is this name, with or without an @ after it.
pub spec fn has_name(spelling: Str, name: Str) -> Bool { spelling.cut('@').0 == name }

// The spelling begins with the name's proper name, if it has one, and can't be taken for another.
pub spec fn is_spelling_of(estate: Estate, layers: Layers, name: Name, spelling: Str) -> Bool {
  every word: ProperName {
    has_name(spelling, word) == (proper_name_of(estate, layers, name) == word)
  }
}

// A name that's made from entries' names has none, even if it has an @.
pub fn Name.proper_name(self, estate: Estate, layers: Layers) -> Str? {
  claim result == proper_name_of(estate, layers, self)

  match self {
    :surveyed(stand) => estate.survey_names[stand]
    :given(at) | :namesake(at, _) => name_given_at(layers, at)
    :drawn(_) | :overlap(_) | :made_from(_, _) => none
  }
}

pub fn Name.spell(self, estate: Estate, layers: Layers) -> Text {
  claim is_spelling_of(estate, layers, self, result)

  match self {
    :surveyed(stand) => estate.survey_names[stand]
    :drawn(shape) => shape_name(estate, layers, shape)
    :overlap(shapes) => joined_names(estate, layers, shapes)
    :made_from(shapes, first) =>
      "{joined_names(estate, layers, shapes)}@{estate.grid().cell_name(first)}"
    :given(at) => name_given_at(layers, at)
    :namesake(at, first) => "{name_given_at(layers, at)}@{estate.grid().cell_name(first)}"
  }
}

// A naming is saved with plain text, so its type doesn't say that the name is a proper one.
fn name_given_at(layers: Layers, at: Size) -> Str {
  :naming(naming) = layers.history[at].act else panic("only a naming gives a name")
  if not is_proper_name(naming.name) { panic("an edit only gives a proper name") }
  naming.name
}

// The combination ann1 draws the shape ann1, and the split ann2 draws ann2a, ann2b and so on.
pub fn shape_name(estate: Estate, layers: Layers, shape: Shape) -> Text {
  entry = layers.history[shape.entry]
  estate.entry_name(entry) + if entry.is_combination() { "" } else { letters(shape.piece) }
}

fn joined_names(estate: Estate, layers: Layers, shapes: [Shape]) -> Text {
  shapes.map(shape => shape_name(estate, layers, shape)).join("+")
}

pub fn name_stands(survey: Patches, layers: Layers, stands: Patches) -> List<Name> {
  claim result.size == stands.cells.size
  claim every stand, name in result { name.fits(survey, layers, stands.cells[stand]) }
  claim every name in result { name.naming() is none }

  var areas = CommonAreas.of(layers), names = List<Name>()
  for cells in stands.cells { names.push(stand_name(survey, layers, cells, edit areas)) }

  names
}

// No name fits two stands of one map.
pub proof fn names_differ(
  name: Name,
  survey: Patches,
  layers: Layers,
  stands: Patches,
  a: Size,
  b: Size,
) {
  require a < stands.cells.size and b < stands.cells.size and sizes_are_true(layers)
  claim if name.fits(survey, layers, stands.cells[a])
      and name.fits(survey, layers, stands.cells[b]) {
    a == b
  }
}

// A shape that someone drew or surveyed keeps its name. A stand that nobody drew is named for the
// shapes that it came from, and if those don't say which ground it is, for its first cell too.
fn stand_name(survey: Patches, layers: Layers, cells: [Cell], edit areas: CommonAreas) -> Name {
  proved require cells.all_distinct(cell => cell) and identical(areas.layers, layers)
  claim identical(areas.layers, layers)
  claim result.fits(survey, layers, cells) and result.naming() is none

  if layers.over[cells[0]].first_where(shape => is_exactly(layers, shape, cells)) is some(shape) {
    return :drawn(shape)
  }

  surveyed = survey.owner[cells[0]]
  if is_as_surveyed(survey, surveyed, cells) { return :surveyed(surveyed) }

  var sources = Set<Shape>()
  for cell in cells { sources.extend(layers.top[cell]) }

  shapes = sources.keys().sorted_by(shape => (shape.entry, shape.piece))

  // A combination that made no difference to this stand doesn't rename it.
  pieces = shapes.filter(shape => not layers.history[shape.entry].is_combination())
  for crossing in [pieces[..], shapes[..]] {
    if lies_in_all(layers, crossing, cells) and areas.measure(crossing, cells.size) == cells.size {
      proof fills_common_ground(layers, crossing, cells)
      return :overlap(crossing)
    }
  }

  :made_from(shapes, cells[0])
}

fn is_as_surveyed(survey: Patches, stand: Int, cells: [Cell]) -> Bool {
  proved require cells.all_distinct(cell => cell)
  claim if result {
    every cell: Cell { cells.has(cell) == (survey.owner.get(cell) == stand) }
  }

  if survey.cells[stand].size != cells.size or not cells.all(cell => survey.owner[cell] == stand) {
    return false
  }

  proof same_cells(cells, survey.cells[stand])
  true
}

// Whether there are any shapes, and each has all of these cells.
fn lies_in_all(layers: Layers, shapes: [Shape], cells: [Cell]) -> Bool {
  not shapes.is_empty() and cells.all(cell => covered_by_all(layers, shapes, cell))
}
