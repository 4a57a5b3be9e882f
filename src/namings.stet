// Works out which stands go by names that foresters gave them. A name goes with the ground, so it
// doesn't matter what the stand was called, or which drawings made it.
import ./estate { Estate }
import ./grid { Cell }
import ./layers { Layers }
import ./log { Entry }
import ./names { Name, proper_name_of }
import ./patches { Patches }
import ./shapes { is_exactly, is_piece }

spec fn was_redrawn(history: [Frozen<Entry>], naming: Entry, cells: [Cell]) -> Bool {
  any later in history {
    later.saw(naming) and later.piece_at(cells[0]) is some(piece) and is_piece(later, piece, cells)
  }
}

// The entry names just these cells, and still counts.
pub spec fn counts_for(history: [Frozen<Entry>], entry: Entry, cells: [Cell]) -> Bool {
  entry.act is :naming(naming)
    and naming.cells == cells
    and cells.size > 0
    and not was_redrawn(history, entry, cells)
}

// `last` is the position of the last naming that counts for these cells, or none if none does.
pub spec fn is_last_naming(history: [Frozen<Entry>], cells: [Cell], last: Size?) -> Bool {
  (if last is some(at) {
    at < history.size and counts_for(history, history[at], cells)
  })
    and every other, entry in history {
      if counts_for(history, entry, cells) { last is some(at) and other <= at }
    }
}

// A given name has an @ just while another stand has the name too, by a naming or from the survey.
pub spec fn marks_just_the_clashes(estate: Estate, layers: Layers, names: [Name]) -> Bool {
  every a, name in names {
    if name.naming() is not none {
      (name is :namesake(_, _)) == any b, other in names {
        a != b and proper_name_of(estate, layers, name) == proper_name_of(estate, layers, other)
      }
    }
  }
}

// Puts given names in place of those that the survey and the drawings gave the stands.
pub fn give_names(estate: Estate, layers: Layers, stands: Patches, edit names: List<Name>) {
  proved require names.size == stands.cells.size and every name in names { name.naming() is none }

  // A stand goes by the last naming that counts for its cells, and otherwise keeps the name it had.
  claim names.size == stands.cells.size
  claim every stand, name in names {
    is_last_naming(layers.history, stands.cells[stand], name.naming())
      and if name.naming() is none { name == (old names)[stand] }
  }

  claim marks_just_the_clashes(estate, layers, names)

  last = last_namings(layers, stands)
  if last.is_empty() { return }

  for stand, at in last {
    invariant every other, name in names {
      if last.get(other) is some(naming) and not _rest.has(other) {
        name == :given(naming)
      } else {
        name == (old names)[other]
      }
    }

    names[stand] = :given(at)
  }

  mark_clashes(estate, layers, stands, edit names)
}

// Adds its first cell to each given name that several stands have. A surveyed stand that nobody has
// named has no other name to go by, so it keeps its own.
fn mark_clashes(estate: Estate, layers: Layers, stands: Patches, edit names: List<Name>) {
  proved require every name in names { name is not :namesake(_, _) }
  claim names.size == (old names).size and marks_just_the_clashes(estate, layers, names)
  claim every stand, name in old names {
    names[stand] == name
      or (name is :given(at) and names[stand] is :namesake(same, _) and same == at)
  }

  words: List<Text?> = names.map(name => name.proper_name(estate, layers))
  shared = repeated(words)
  for stand, word in words {
    if names[stand] is :given(at) and shared.has(word) {
      names[stand] = :namesake(at, stands.cells[stand][0])
    }
  }
}

fn repeated(words: [Text?]) -> Set<Text?> {
  claim every a, word in words {
    result.has(word) == any b, other in words { a != b and other == word }
  }

  var seen = Set<Text?>(), again = Set<Text?>()
  for at, word in words {
    invariant every each: Text? { seen.has(each) == words[..at].has(each) }
    invariant every each in again {
      any a in 0..at {
        any b in 0..a { words[a] == each and words[b] == each }
      }
    }

    invariant every a in 0..at {
      every b in 0..a {
        if words[a] == words[b] { again.has(words[a]) }
      }
    }

    if seen.has(word) { again.add(word) } else { seen.add(word) }
  }

  again
}

// For each stand that has one, the last naming of exactly its cells that still counts. These are
// positions in the history.
fn last_namings(layers: Layers, stands: Patches) -> Map<Int, Size> {
  claim every stand, _ in result { 0 <= stand < stands.cells.size }
  claim every stand, cells in stands.cells {
    is_last_naming(layers.history, cells, result.get(stand))
  }

  var last = Map<Int, Size>()
  for at, entry in reverse layers.history {
    invariant every stand, found in last {
      0 <= stand < stands.cells.size
        and at <= found < layers.history.size
        and counts_for(layers.history, layers.history[found], stands.cells[stand])
    }

    invariant every stand, cells in stands.cells {
      every done in at..layers.history.size {
        if counts_for(layers.history, layers.history[done], cells) {
          last.get(stand) is some(found) and done <= found
        }
      }
    }

    :naming(naming) = entry.act else continue
    stand = stands.owner[naming.cells[0]]
    cells = stands.cells[stand]

    // The same ground is always listed in the same order, whatever the rest of the map is like.
    if not last.has(stand) and naming.cells == cells and not is_redrawn(layers, entry, cells) {
      last[stand] = at
    }
  }

  last
}

// Whether someone who had seen the naming has drawn just these cells as one shape.
fn is_redrawn(layers: Layers, naming: Entry, cells: [Cell]) -> Bool {
  proved require cells.all_distinct(cell => cell)
  claim result == was_redrawn(layers.history, naming, cells)

  layers.over[cells[0]].any(
    shape => layers.history[shape.entry].saw(naming) and is_exactly(layers, shape, cells)
  )
}
