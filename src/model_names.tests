// What the seasons' model expects of names. README.md has a table of them.
import ./model { Label, Model, Outline, View, letter, stand_called, stands_in }

pub fn check_names(model: Model, known: Set<Int>, view: View) {
  outlines = model.outlines(known)
  for name in Set.of(view) {
    stand = stand_called(view, name)
    if given_name(model, known, view, stand) is some(given) {
      expect name == given
      continue
    }

    expect name == name_for(model, known, outlines, stand)

    // Deeds never change, so this name has the same ground on every tablet, and always will.
    if not name.contains("@") { expect ground_called(model, outlines, name) == stand }
  }
}

// The last naming of just this ground, unless someone who had seen it has drawn that afresh.
fn last_naming(model: Model, known: Set<Int>, stand: Set<Int>) -> Int? {
  redrawings =
    known.filter(at => model.deeds[at].work is none and model.deeds[at].shapes.has(stand))
  model.history(known)
    .filter(at => model.deeds[at].gives is some(label) and label.cells == stand)
    .filter(naming => not redrawings.any(at => model.deeds[at].seen.has(naming)))
    .last()
}

fn label_of(model: Model, naming: Int) -> Label {
  model.deeds[naming].gives else panic("a naming gives a name")
}

// What the stand would be called if it were the only one with that name.
fn bare_name(model: Model, known: Set<Int>, stand: Set<Int>) -> Text {
  naming = last_naming(model, known, stand)
    else return name_for(model, known, model.outlines(known), stand)
  label_of(model, naming).name
}

fn given_name(model: Model, known: Set<Int>, view: View, stand: Set<Int>) -> Text? {
  name = label_of(model, try last_naming(model, known, stand)).name
  bearers = stands_in(view).count(other => bare_name(model, known, other) == name)
  if bearers > 1 { at_first_cell(model, name, stand) } else { name }
}

fn at_first_cell(model: Model, name: Str, stand: Set<Int>) -> Text {
  first = stand.keys()[0]
  "{name}@{letter(first % model.width)}{first / model.width + 1}"
}

// Reads a name as a forester would, without looking at the map.
fn ground_called(model: Model, outlines: [Outline], name: Str) -> Set<Int> {
  if name[0] is 'A'..='Z' { return model.surveyed(name) }
  common_ground(name.split('+').map(part => {
    copy (outlines.first_where(outline => outline.name == part) else panic("nobody drew {part}"))
  }))
}

fn common_ground(outlines: [Outline]) -> Set<Int> {
  first = outlines.first() else return Set()
  first.cells.filter(cell => outlines.all(outline => outline.cells.has(cell)))
}

fn name_for(model: Model, known: Set<Int>, outlines: [Outline], stand: Set<Int>) -> Text {
  if outlines.last_where(outline => outline.cells == stand) is some(drawn) { return drawn.name }

  first = stand.keys()[0]
  surveyed = model.survey[first..=first]
  if model.surveyed(surveyed) == stand { return surveyed }

  sources = outlines.filter(outline => stand.any(cell => model.is_on_top(known, outline, cell)))
  pieces = sources.filter(outline => not model.deeds[outline.deed].is_combination())
  if common_ground(pieces) == stand { return joined(pieces) }
  if common_ground(sources) == stand { return joined(sources) }
  at_first_cell(model, joined(sources), stand)
}

fn joined(outlines: [Outline]) -> Text { outlines.map(outline => outline.name).join("+") }
