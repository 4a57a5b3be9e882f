// What the seasons' model expects of names. README.md has a table of them.
import ./model { Model, Outline, View, letter, stand_called }

pub fn check_names(model: Model, known: Set<Int>, view: View) {
  outlines = model.outlines(known)
  for name in Set.of(view) {
    stand = stand_called(view, name)
    expect name == name_for(model, known, outlines, stand)

    // Deeds never change, so this name has the same ground on every tablet, and always will.
    if not name.contains("@") { expect ground_called(model, outlines, name) == stand }
  }
}

// Reads a name as a forester would, without looking at the map.
fn ground_called(model: Model, outlines: [Outline], name: Str) -> Set<Int> {
  if name[0] is 'A'..='Z' { return model.surveyed(name) }
  common_ground(name.split('+').map(part => {
    copy (outlines.first_where(outline => outline.name == part) else panic("nobody drew {part}"))
  }))
}

fn common_ground(outlines: [Outline]) -> Set<Int> {
  first = outlines.first() else return Set()
  first.cells.filter(cell => outlines.all(outline => outline.cells.has(cell)))
}

fn name_for(model: Model, known: Set<Int>, outlines: [Outline], stand: Set<Int>) -> Text {
  if outlines.last_where(outline => outline.cells == stand) is some(drawn) { return drawn.name }

  first = stand.keys()[0]
  surveyed = model.survey[first..=first]
  if model.surveyed(surveyed) == stand { return surveyed }

  sources = outlines.filter(outline => stand.any(cell => model.is_on_top(known, outline, cell)))
  pieces = sources.filter(outline => not model.deeds[outline.deed].is_combination())
  if common_ground(pieces) == stand { return joined(pieces) }
  if common_ground(sources) == stand { return joined(sources) }
  "{joined(sources)}@{letter(first % model.width)}{first / model.width + 1}"
}

fn joined(outlines: [Outline]) -> Text { outlines.map(outline => outline.name).join("+") }
