// The map that a tablet shows: its stands and their names. It depends only on which entries the
// tablet holds, so tablets that hold the same ones agree without any further talk.
import ./estate { Estate }
import ./layers { Layers }
import ./log { Log, same_entries_same_log }
import ./merge { Refusal, keeps_boundaries, merge }
import ./names { Name, name_stands }
import ./namings { give_names, is_last_naming, marks_just_the_clashes }
import ./patches { Patches }

pub type Atlas {
  pub readonly layers: Layers,
  pub readonly stands: Patches,
  pub readonly spellings: List<Text>,
  pub readonly refusals: List<Refusal>,
}
  // No stand has ground from both sides of a boundary that its combinations didn't see.
  claim keeps_boundaries(@layers, @stands.owner)

pub fn Atlas.of(estate: Estate, log: Log) -> Atlas {
  claim result.stands.grid == estate.survey.grid
  claim identical(result.layers.history, log.history())

  // Every stand has a name, which fits its ground.
  claim result.spellings.size == result.stands.cells.size
  claim every stand, cells in result.stands.cells {
    any name: Name {
      name.fits(estate.survey, result.layers, cells)
        and result.spellings[stand] == name.spell(estate, result.layers)
    }
  }

  // It's from the last naming that counts for the stand, if there is one, and then has an @ just if
  // another stand has it too.
  claim any unspelled: List<Name> {
    unspelled.size == result.spellings.size
      and marks_just_the_clashes(estate, result.layers, unspelled)
      and every stand, name in unspelled {
        is_last_naming(result.layers.history, result.stands.cells[stand], name.naming())
          and result.spellings[stand] == name.spell(estate, result.layers)
      }
  }

  layers = Layers.of(log.history(), estate.grid().size())
  merged = merge(estate.survey, layers)
  var unspelled = name_stands(estate.survey, layers, merged.stands)
  give_names(estate, layers, merged.stands, edit unspelled)
  names = unspelled.map(name => name.spell(estate, layers))
  Atlas { layers, stands: merged.stands, spellings: names, refusals: merged.refusals }
}

// Logs that hold the same entries give the same stands under the same names, however the entries
// reached them. `Tablet.atlas` claims that this is the map that a tablet shows.
pub proof fn same_entries_same_map(estate: Estate, a: Log, b: Log) {
  require a.by_author.size == b.by_author.size and a.holds_all_of(b) and b.holds_all_of(a)
  claim identical(Atlas.of(estate, a), Atlas.of(estate, b))

  same_entries_same_log(a, b)
}
