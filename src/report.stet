// Puts a tablet's map and records into words.
import unicode
import ./atlas { Atlas }
import ./estate { Estate }
import ./grid { Cell, letters }
import ./layers { Layers }
import ./ledger { Ledger }
import ./log { Entry }
import ./names { shape_name }
import ./picture { legend, picture }
import ./records { Ancestor, Areas, Ground, Share, ancestry, namings_by_stand }

// What an entry did, as in "ann split A".
pub fn describe(estate: Estate, entry: Entry) -> Text {
  author = estate.tablets[entry.author]
  match entry.act {
    :work(work) => "{author} {work.treatment.done} {work.stand}"
    :dated_work(work, date) => "{author} {work.treatment.done} {work.stand} on {date}"
    :correction(how, record) => "{author} {how.done} {estate.name_of(record)}"
    :naming(naming) => "{author} named {naming.stand} {naming.name}"
    :drawing(drawing) => {
      verb = if entry.is_combination() { "combined" } else { "split" }
      "{author} {verb} {drawing.replaces.join(", ")}"
    }
  }
}

// The same, with the entry's name and what came of it.
pub fn confirmation(estate: Estate, entry: Entry) -> Text {
  name = estate.entry_name(entry)
  outcome = match entry.act {
    :work(work) | :dated_work(work, _) => " ({work.cells.size.with_noun("cell", "cells")})"
    :correction(_, _) | :naming(_) => ""
    :drawing(_) if entry.is_combination() => " into {name}"
    :drawing(drawing) => {
      pieces = List.filled_by(drawing.piece_sizes.size, piece => name + letters(Size(piece)))
      " into {pieces.join(", ")}"
    }
  }

  "{name}: {describe(estate, entry)}{outcome}"
}

// The map, then each stand's treated area and past, and then what couldn't be combined.
pub fn report(estate: Estate, atlas: Atlas) -> Text {
  ground = Ground.of(atlas.layers.history, estate.grid().size())
  namings = namings_by_stand(atlas)
  var text = "{picture(atlas.stands, ground)}{legend}\n"
  for stand, cells in atlas.stands.cells {
    text.add("\n{stand_line(atlas, stand, ground.areas(cells))}\n")
    for line in past(estate, atlas, ground, namings[stand], cells).lines() {
      text.add("   {line}\n")
    }
  }

  notes = refusal_notes(estate, atlas)
  if not notes.is_empty() { text.add("\n{notes.join("\n")}\n") }
  text
}

// The stands with counted work, then the whole estate, and then the records.
pub fn ledger_report(estate: Estate, atlas: Atlas, ledger: Ledger) -> Text {
  var text = ""
  for stand, areas in ledger.stands {
    if areas.treated > 0 { text.add("{stand_line(atlas, stand, areas)}\n") }
  }

  text.add("In all: {figures(ledger.in_all)}\n")
  for entry in ledger.counted { text.add("   {confirmation(estate, entry)}\n") }

  names = ledger.left_out.map(entry => estate.entry_name(entry))
  if not names.is_empty() {
    text.add("Left out for having no date: {names.join(", ")}\n")
  }

  text
}

fn stand_line(atlas: Atlas, stand: Int, areas: Areas) -> Text {
  "{stand + 1}. {atlas.spellings[stand]}: {figures(areas)}"
}

fn figures(areas: Areas) -> Text {
  summary = "{areas.cells.with_noun("cell", "cells")}, {areas.treated.with_commas()} treated"
  if areas.treated == 0 { return summary }
  "{summary} ({areas.planted.with_commas()} planted, {areas.thinned.with_commas()} thinned)"
}

// A table with a row for each job, naming and ancestor, and how many of these cells it covered.
fn past(
  estate: Estate,
  atlas: Atlas,
  ground: Ground,
  namings: [Share<Size>],
  cells: [Cell],
) -> Text {
  var listing = Listing { cells: cells.size }
  for job in ground.jobs(cells) {
    entry = ground.history[job.of]
    story = describe(estate, entry) + strike_note(estate, ground, job.of)
    listing.add("work", estate.entry_name(entry), job.cells, story)
  }

  for naming in namings {
    entry = atlas.layers.history[naming.of]
    listing.add("name", estate.entry_name(entry), naming.cells, describe(estate, entry))
  }

  for ancestor in ancestry(estate, atlas, cells) {
    (name, story) = name_and_origin(estate, atlas.layers, ancestor.of)
    listing.add("from", name, ancestor.cells, story)
  }

  unicode.format_table(listing.rows, [:left, :left, :right])
}

// The rows for a stand that has this many cells.
type Listing { cells: Size, rows: List<List<Text>> = [] }

// As in "work  ann2  4 of 7  ann planted ann1b".
fn Listing.add(edit self, kind: Str, take name: Text, covered: Size, take story: Text) {
  @rows.push([kind, name, "{covered.with_commas()} of {@cells.with_commas()}", story])
}

fn name_and_origin(estate: Estate, layers: Layers, ancestor: Ancestor) -> (Text, Text) {
  match ancestor {
    :drawn(shape) =>
      (shape_name(estate, layers, shape), describe(estate, layers.history[shape.entry]))
    :surveyed(stand) => (estate.survey_names[stand], "surveyed")
  }
}

fn strike_note(estate: Estate, ground: Ground, job: Size) -> Text {
  strikes = ground.struck_by[job].map(at => ground.history[at].id())
  if strikes.is_empty() { return "" }

  names = strikes.sorted_by(id => (id.author, id.index)).map(id => estate.name_of(id))
  " (struck by {names.join(", ")})"
}

// The stands that one combination failed to join, and the splits that stopped it.
type Shortfall { stands: Set<Int> = Set(), splits: Set<Size> = Set() }

// Tells a forester why their combination didn't wholly happen.
fn refusal_notes(estate: Estate, atlas: Atlas) -> List<Text> {
  layers = atlas.layers
  var shortfalls = Map<Size, Shortfall>()
  for refusal in atlas.refusals {
    for shape in layers.top[refusal.near] {
      if layers.history[shape.entry].is_combination() and layers.top[refusal.far].has(shape) {
        edit shortfall = shortfalls.get_or_insert(shape.entry, Shortfall {})
        shortfall.stands.add(atlas.stands.owner[refusal.near])
        shortfall.stands.add(atlas.stands.owner[refusal.far])
        shortfall.splits.add(refusal.split)
      }
    }
  }

  shortfalls.entry_list().sorted_by(each => each.key).map(each => {
    combination = estate.entry_name(layers.history[each.key])
    stands = each.value.stands.keys().sorted().map(stand => "{stand + 1}")
    splits =
      each.value.splits.keys().sorted().map(split => estate.entry_name(layers.history[split]))
    "The combination {combination} couldn't join stands {stands.join(", ")}"
      + " across the boundary of {splits.join(" or ")}."
  })
}
