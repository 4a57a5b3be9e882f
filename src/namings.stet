// Works out which stands go by names that foresters gave them. A name goes with the ground, so it
// doesn't matter what the stand was called, or which drawings made it.
import ./estate { Estate }
import ./grid { Cell }
import ./layers { Layers }
import ./log { Entry }
import ./names { Name, is_exactly, naming_at }
import ./patches { Patches }

// Puts given names in place of those that the survey and the drawings gave the stands.
pub fn give_names(estate: Estate, layers: Layers, stands: Patches, edit names: List<Name>) {
  last = last_namings(layers, stands)
  if last.is_empty() { return }

  // A surveyed stand that nobody has named has no other name to go by, so it comes first.
  var taken = Set<Text>()
  for stand, name in names {
    if name is :surveyed(surveyed) and not last.has(stand) {
      taken.add(estate.survey_names[surveyed])
    }
  }

  freed = just_freed(layers.history)
  for stand, at in last {
    name = naming_at(layers, at).name
    if taken.has(name) or (freed.get(name) is some(freed_at) and at < freed_at) {
      names[stand] = :namesake(at, stands.cells[stand][0])
    } else {
      names[stand] = :given(at)
      taken.add(name)
    }
  }
}

// For each stand that has one, the last naming of exactly its cells that still counts. These are
// positions in the history, the newest first.
fn last_namings(layers: Layers, stands: Patches) -> Map<Int, Size> {
  var last = Map<Int, Size>()
  for at, entry in reverse layers.history {
    :naming(naming) = entry.act else continue
    stand = stands.owner[naming.cells[0]]
    cells = stands.cells[stand]

    // The same ground is always listed in the same order, whatever the rest of the map is like.
    if not last.has(stand) and naming.cells == cells and not is_redrawn(layers, entry, cells) {
      last[stand] = at
    }
  }

  last
}

// Whether someone who had seen the naming has drawn just these cells as one shape.
fn is_redrawn(layers: Layers, naming: Entry, cells: [Cell]) -> Bool {
  proved require cells.all_distinct(cell => cell)

  layers.over[cells[0]].any(
    shape => layers.history[shape.entry].saw(naming) and is_exactly(layers, shape, cells)
  )
}

// The names that the latest edits took from stands, each with the position of the last to do so.
//
// An edit leaves the other stands on its map alone, so it can't pass such a name to a namesake.
// That only binds edits that were made on the whole history before them. Once a sync has brought
// together edits that were made apart, the map is one that nobody had, and names are given out
// afresh.
fn just_freed(history: [Frozen<Entry>]) -> Map<Text, Size> {
  var freed = Map<Text, Size>()
  for at, entry in reverse history {
    if entry.seen.sum() < at { break }
    for name in entry.act.old_names() { _ = freed.get_or_insert(name, at) }
  }

  freed
}
