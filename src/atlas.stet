// The map that a tablet shows: its stands and their names. It depends only on which entries the
// tablet holds, so tablets that hold the same ones agree without any further talk.
import ./estate { Estate }
import ./layers { Layers }
import ./log { Log, same_entries_same_log }
import ./merge { Refusal, keeps_boundaries, merge }
import ./names { Name, is_spelling_of, name_stands, proper_name_of }
import ./namings { give_names, is_last_naming, marks_just_the_clashes }
import ./patches { Patches }

pub type Atlas {
  pub readonly layers: Layers,
  pub readonly stands: Patches,
  pub readonly names: List<Name>,
  pub readonly spellings: List<Text>,  // the same names, as a forester reads and writes them
  pub readonly refusals: List<Refusal>,
  estate: Frozen<Estate>,
}
  // No stand has ground from both sides of a boundary that its combinations didn't see.
  claim keeps_boundaries(@layers, @stands.owner)

  // Asking which stands have a name gives those that a forester would read as having it.
  claim @spellings.size == @names.size
    and every stand, name in @names { is_spelling_of(@estate, @layers, name, @spellings[stand]) }

pub fn Atlas.of(estate: Frozen<Estate>, log: Log) -> Atlas {
  claim result.stands.grid == estate.survey.grid
  claim identical(result.layers.history, log.history())

  // Every stand has a name, which fits its ground. It's from the last naming that counts for the
  // stand, if there is one, and then has an @ just if another stand has it too.
  claim result.names.size == result.stands.cells.size
  claim every stand, name in result.names {
    name.fits(estate.survey, result.layers, result.stands.cells[stand])
      and is_last_naming(result.layers.history, result.stands.cells[stand], name.naming())
      and result.spellings[stand] == name.spell(estate, result.layers)
  }

  claim marks_just_the_clashes(estate, result.layers, result.names)

  layers = Layers.of(log.history(), estate.grid().size())
  merged = merge(estate.survey, layers)
  var names = name_stands(estate.survey, layers, merged.stands)
  give_names(estate, layers, merged.stands, edit names)
  spellings = names.map(name => name.spell(estate, layers))
  Atlas { layers, stands: merged.stands, names, spellings, refusals: merged.refusals, estate }
}

// The stands that were surveyed or named as `word`, whether or not they're shown with an @.
pub fn Atlas.bearers_of(self, word: Str) -> List<Int> {
  claim every stand, name in @names {
    result.has(stand) == (proper_name_of(@estate, @layers, name) == word)
  }

  var bearers = List<Int>()
  for stand, name in @names {
    if name.proper_name(@estate, @layers) == word { bearers.push(stand) }
  }

  bearers
}

// Logs that hold the same entries give the same stands under the same names, however the entries
// reached them. `Tablet.atlas` claims that this is the map that a tablet shows.
pub proof fn same_entries_same_map(estate: Frozen<Estate>, a: Log, b: Log) {
  require a.by_author.size == b.by_author.size and a.holds_all_of(b) and b.holds_all_of(a)
  claim identical(Atlas.of(estate, a), Atlas.of(estate, b))

  same_entries_same_log(a, b)
}
