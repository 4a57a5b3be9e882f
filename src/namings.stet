// Works out which stands go by names that foresters gave them. A name goes with the ground, so it
// doesn't matter what the stand was called, or which drawings made it.
import ./estate { Estate }
import ./grid { Cell }
import ./layers { Layers }
import ./log { Entry }
import ./names { Name, is_exactly, naming_at }
import ./patches { Patches }

// Puts given names in place of those that the survey and the drawings gave the stands.
pub fn give_names(estate: Estate, layers: Layers, stands: Patches, edit names: List<Name>) {
  last = last_namings(layers, stands)
  if last.is_empty() { return }

  // A surveyed stand that nobody has named has no other name to go by, so it comes first.
  var taken = Set<Text>()
  for stand, name in names {
    if name is :surveyed(surveyed) and not last.has(stand) {
      taken.add(estate.survey_names[surveyed])
    }
  }

  freed_by = edits_by_old_name(layers)
  for stand, at in last {
    name = naming_at(layers, at).name
    cells = stands.cells[stand]

    // An edit leaves the other stands on its map alone, so it doesn't pass the name that it frees
    // to a namesake. Otherwise the next edit that used that name would land on other ground.
    was_namesake = freed_by.get(name) is some(edits)
      and edits.any(freed => saw_as_it_is(layers, layers.history[freed], at, cells))
    if taken.has(name) or was_namesake {
      names[stand] = :namesake(at, cells[0])
    } else {
      names[stand] = :given(at)
      taken.add(name)
    }
  }
}

// For each stand that has one, the last naming of exactly its cells that still counts. These are
// positions in the history, the newest first.
fn last_namings(layers: Layers, stands: Patches) -> Map<Int, Size> {
  var last = Map<Int, Size>()
  for at, entry in reverse layers.history {
    :naming(naming) = entry.act else continue
    stand = stands.owner[naming.cells[0]]
    cells = stands.cells[stand]

    // The same ground is always listed in the same order, whatever the rest of the map is like.
    if not last.has(stand) and naming.cells == cells and not is_redrawn(layers, entry, cells) {
      last[stand] = at
    }
  }

  last
}

// Whether someone who had seen the naming has drawn just these cells as one shape.
fn is_redrawn(layers: Layers, naming: Entry, cells: [Cell]) -> Bool {
  proved require cells.all_distinct(cell => cell)

  layers.over[cells[0]].any(
    shape => layers.history[shape.entry].saw(naming) and is_exactly(layers, shape, cells)
  )
}

// For each name, the positions in the history of the edits that took it from a stand.
fn edits_by_old_name(layers: Layers) -> Map<Text, List<Size>> {
  var edits = Map<Text, List<Size>>()
  for at, entry in layers.history {
    for name in entry.act.old_names() { edits.get_or_insert(name, []).push(at) }
  }

  edits
}

// Whether the entry's author had seen the naming, and every drawing over these cells.
fn saw_as_it_is(layers: Layers, entry: Entry, naming: Size, cells: [Cell]) -> Bool {
  entry.saw(layers.history[naming])
    and cells.all(cell => layers.top[cell].all(shape => entry.saw(layers.history[shape.entry])))
}
