// Adds up a period's work, by the stands on a map.
import ./atlas { Atlas }
import ./grid { Cell }
import ./layers { History }
import ./log { Entry, EntryId, Treatment }
import ./patches { counts_add_up }
import ./records { Areas, Ground, Period, are_areas_of, is_counted, was_treated }
import ./strikes { is_struck }

pub data Ledger {
  stands: List<Areas>,  // for every stand, even one with no counted work
  in_all: Areas,
  counted: List<Frozen<Entry>>,
  left_out: List<Frozen<Entry>>,  // records that might have counted, if they had a date
}

// With no period, it's of all work, dated or not.
pub fn Ledger.of(atlas: Atlas, period: Period?) -> Ledger {
  // Each figure counts just the cells that have had counted work, once each.
  claim are_areas_of(result.in_all, atlas.layers.history, atlas.stands.grid.cells(), period)
  claim result.stands.size == atlas.stands.cells.size and every stand, areas in result.stands {
    are_areas_of(areas, atlas.layers.history, atlas.stands.cells[stand], period)
  }

  // It lists just the records that it counts.
  claim every entry in result.counted {
    atlas.layers.history.has(entry) and is_counted(atlas.layers.history, entry, period)
  }

  claim every entry in atlas.layers.history {
    if is_counted(atlas.layers.history, entry, period) { result.counted.has(entry) }
  }

  // The stands' figures add up to those for the whole estate.
  claim result.stands.sum(areas => areas.treated) == result.in_all.treated
  claim result.stands.sum(areas => areas.planted) == result.in_all.planted
  claim result.stands.sum(areas => areas.thinned) == result.in_all.thinned

  all = atlas.stands.grid.cells()
  ground = Ground.of(atlas.layers.history, all.size)
  var counted = List<Frozen<Entry>>(), left_out = List<Frozen<Entry>>()
  for job, entry in ground.history {
    if ground.counts(job, period) {
      counted.push(entry)
    } else if ground.counts(job, none) and entry.act.date() is none {
      left_out.push(entry)
    }
  }

  proof counts_add_up(
    atlas.stands,
    all,
    cell => was_treated(ground.history, cell, [:planting, :thinning], period),
  )
  proof counts_add_up(
    atlas.stands,
    all,
    cell => was_treated(ground.history, cell, [:planting], period),
  )
  proof counts_add_up(
    atlas.stands,
    all,
    cell => was_treated(ground.history, cell, [:thinning], period),
  )
  Ledger {
    stands: atlas.stands.cells.map(cells => ground.areas(cells, period)),
    in_all: ground.areas(all, period),
    counted: counted.sorted_by(entry => place_in_ledger(entry)),
    left_out: left_out.sorted_by(entry => place_in_ledger(entry)),
  }
}

// No split, combination or naming changes how many of some cells were treated. "In all" is that
// count for every cell of the grid, so none changes it either.
pub proof fn drawings_and_namings_change_no_area(
  a: History,
  b: History,
  cells: [Cell],
  period: Period?,
) {
  require adds_no_records(a, b) and adds_no_records(b, a)
  claim every areas: Areas {
    are_areas_of(areas, a, cells, period) == are_areas_of(areas, b, cells, period)
  }

  prove every record: EntryId { is_struck(a, record) == is_struck(b, record) }
  prove every cell in cells {
    every treatments: List<Treatment> {
      was_treated(a, cell, treatments, period) == was_treated(b, cell, treatments, period)
    }
  }
}

spec fn adds_no_records(history: History, other: History) -> Bool {
  every entry in history {
    entry.act is :drawing(_) | :naming(_) or any same in other { identical(same, entry) }
  }
}

// By date with undated records last, then in the crew's order, then by number.
fn place_in_ledger(entry: Entry) -> (Int, Size, Size) {
  day = if entry.act.date() is some(date) { date.day_number() } else { Int.max_value() }
  (day, entry.author, entry.index())
}
