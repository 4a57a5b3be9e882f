// What every tablet is given before it goes out: who is in the crew, and the first survey.
import ./grid { Cell, Grid }
import ./log { Entry, EntryId }
import ./patches { Patches }

// These two spellings keep the names that are built from them distinct. A stand can't be surveyed
// or named as ann1a, and a tablet can't be called ann1.
pub type TabletName = Text where not it.is_empty() and it.bytes.all(byte => byte is 'a'..='z')

// A name that a person chose for a stand, in the survey or by a naming.
pub type ProperName = Text where is_proper_name(it)

pub fn is_proper_name(name: Str) -> Bool {
  name.get(0) is some('A'..='Z') and name.bytes.all(byte => byte.is_letter() or byte.is_digit())
}

pub type Estate {
  pub readonly tablets: List<TabletName>,
  pub readonly survey: Patches,
  pub readonly survey_names: List<ProperName>,
}
  claim @survey_names.size == @survey.cells.size

// `stray` is a cell that's cut off from the first cell of its stand.
pub data DisconnectedStand { stray: Cell }

// `stand_at` has the name of each cell's stand.
pub fn Estate.new(take tablets: List<TabletName>, grid: Grid, stand_at: [ProperName]) -> Estate {
  var ids = Map<Text, Int>(), labels = List<Int>()
  for name in stand_at { labels.push(ids.get_or_insert(name, ids.size)) }

  survey = Patches.of(grid, labels)
  survey_names = survey.cells.map(cells => stand_at[cells[0]])
  var named = Set<Text>()
  for stand, name in survey_names {
    if named.has(name) { fail DisconnectedStand { stray: survey.cells[stand][0] } }
    named.add(name)
  }

  Estate { tablets, survey, survey_names }
}

pub fn Estate.grid(self) -> Grid { @survey.grid }

// Ann's entries are ann1, ann2 and so on, so no tablet has to ask another for a fresh name.
pub fn Estate.name_of(self, id: EntryId) -> Text { "{@tablets[id.author]}{id.index + 1}" }

pub fn Estate.entry_name(self, entry: Entry) -> Text { @name_of(entry.id()) }
