// Adds up a period's work, by the stands on a map.
import ./atlas { Atlas }
import ./grid { Cell }
import ./log { Entry }
import ./records { Areas, Ground, Period }

pub data Ledger {
  stands: List<Areas>,  // for every stand, even one with no counted work
  in_all: Areas,
  counted: List<Frozen<Entry>>,
  left_out: List<Frozen<Entry>>,  // records that might have counted, if they had a date
}

// With no period, it's of all work, dated or not.
pub fn Ledger.of(atlas: Atlas, period: Period?) -> Ledger {
  cell_count = atlas.stands.owner.size
  ground = Ground.of(atlas.layers.history, cell_count)
  var counted = List<Frozen<Entry>>(), left_out = List<Frozen<Entry>>()
  for job, entry in ground.history {
    if ground.counts(job, period) {
      counted.push(entry)
    } else if ground.counts(job, none) and entry.act.date() is none {
      left_out.push(entry)
    }
  }

  Ledger {
    stands: atlas.stands.cells.map(cells => ground.areas(cells, period)),
    in_all: ground.areas(List.filled_by(cell_count, cell => Cell(cell)), period),
    counted: counted.sorted_by(entry => place_in_ledger(entry)),
    left_out: left_out.sorted_by(entry => place_in_ledger(entry)),
  }
}

// By date with undated records last, then in the crew's order, then by number.
fn place_in_ledger(entry: Entry) -> (Int, Size, Size) {
  day = if entry.act.date() is some(date) { date.day_number() } else { Int.max_value() }
  (day, entry.author, entry.index())
}
