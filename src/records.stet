// A stand's past, which is found from its ground and never handed down by name. So a stand only
// inherits the ancestors and the work of the cells that it really has.
import ./atlas { Atlas }
import ./estate { Estate }
import ./grid { Cell }
import ./layers { Shape }
import ./log { Entry, Treatment }
import ./strikes { is_struck, unlifted_strikes }

// Some of a stand's cells, and where they came from or what was done to them.
pub data Share<T> { of: T, cells: Size }

pub type Ancestor = drawn(Shape) | surveyed(Int)

// Every shape that any of these cells has been in, the newest first.
pub fn ancestry(estate: Estate, atlas: Atlas, cells: [Cell]) -> List<Share<Ancestor>> {
  var counts = Map<Ancestor, Size>()
  for cell in cells {
    for shape in atlas.layers.over[cell] { counts.get_or_insert(:drawn(shape), 0) += 1 }
    counts.get_or_insert(:surveyed(estate.survey.owner[cell]), 0) += 1
  }

  counts
    .map((ancestor, count) => Share { of: ancestor, cells: count })
    .sorted_by(share => match share.of {
      :drawn(shape) => (-shape.entry, Int(shape.piece))
      :surveyed(stand) => (1, stand)
    })
}

spec fn was_done_on(entry: Entry, cell: Cell) -> Bool {
  entry.act.as_work() is some(work) and work.cells.has(cell)
}

spec fn was_treated(history: [Frozen<Entry>], cell: Cell, treatments: [Treatment]) -> Bool {
  any entry in history {
    entry.act.as_work() is some(work)
      and treatments.has(work.treatment)
      and work.cells.has(cell)
      and not is_struck(history, entry.id())
  }
}

// The work that was done on each cell.
pub type Ground {
  pub readonly history: List<Frozen<Entry>>,
  pub readonly work_on: List<List<Size>>,    // positions in the history
  pub readonly struck_by: List<List<Size>>,  // each entry's unlifted strikes, as positions too
}
  // A cell has all the work that was recorded on it, struck or not, and no other.
  claim every cell, jobs in @work_on {
    every job in jobs { job < @history.size and was_done_on(@history[job], cell) }
  }
  claim every cell, jobs in @work_on {
    every job, entry in @history {
      if was_done_on(entry, cell) { jobs.has(job) }
    }
  }

pub fn Ground.of(take history: List<Frozen<Entry>>, cell_count: Size) -> Ground {
  claim identical(result.history, old history) and result.work_on.size == cell_count

  var work_on = List.filled(cell_count, List<Size>())
  for job, entry in history {
    if entry.act.as_work() is some(work) { note(job, work.cells, edit work_on) }
  }

  struck_by = unlifted_strikes(history)
  Ground { history, work_on, struck_by }
}

fn note(job: Size, cells: [Cell], edit work_on: List<List<Size>>) {
  claim work_on.size == (old work_on).size
  claim every cell, before in old work_on {
    work_on[cell] == if cells.has(cell) and before.last() != job { before + [job] } else { before }
  }

  for cell in cells {
    if work_on[cell].last() != job { work_on[cell].push(job) }
  }
}

// Whether the cell has had any of these treatments, by a record that isn't struck.
pub fn Ground.has_had(self, cell: Cell, treatments: [Treatment]) -> Bool {
  claim result == was_treated(@history, cell, treatments)

  @work_on[cell].any(job => {
    @history[job].act.as_work() is some(work)
      and treatments.has(work.treatment)
      and @struck_by[job].is_empty()
  })
}

// A cell counts once, however often it was treated.
pub fn Ground.treated_area(self, cells: [Cell], treatments: [Treatment]) -> Size {
  claim result == cells.count(cell => was_treated(@history, cell, treatments))

  var area: Size = 0
  for cell in cells {
    if @has_had(cell, treatments) { area += 1 }
  }

  area
}

// Each job that was done on any of these cells, as a position in the history, the newest first.
pub fn Ground.jobs(self, cells: [Cell]) -> List<Share<Size>> {
  var counts = Map<Size, Size>()
  for cell in cells {
    for job in @work_on[cell] { counts.get_or_insert(job, 0) += 1 }
  }

  counts.map((job, count) => Share { of: job, cells: count }).sorted_by(share => -share.of)
}
