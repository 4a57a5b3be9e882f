// A stand's past, which is found from its ground and never handed down by name. So a stand only
// inherits the ancestors and the work of the cells that it really has.
import time { Date }
import ./atlas { Atlas }
import ./estate { Estate }
import ./grid { Cell }
import ./layers { Shape }
import ./log { Entry, Treatment }
import ./strikes { are_unlifted_strikes, is_struck, unlifted_strikes }

// Some of a stand's cells, and where they came from or what was done to them.
pub data Share<T> { of: T, cells: Size }

pub type Ancestor = drawn(Shape) | surveyed(Int)

// Every shape that any of these cells has been in, the newest first.
pub fn ancestry(estate: Estate, atlas: Atlas, cells: [Cell]) -> List<Share<Ancestor>> {
  var counts = Map<Ancestor, Size>()
  for cell in cells {
    for shape in atlas.layers.over[cell] { counts.get_or_insert(:drawn(shape), 0) += 1 }
    counts.get_or_insert(:surveyed(estate.survey.owner[cell]), 0) += 1
  }

  counts
    .map((ancestor, count) => Share { of: ancestor, cells: count })
    .sorted_by(share => match share.of {
      :drawn(shape) => (-shape.entry, Int(shape.piece))
      :surveyed(stand) => (1, stand)
    })
}

// For each stand, every naming of any of its cells, as a position in the history, the newest first.
pub fn namings_by_stand(atlas: Atlas) -> List<List<Share<Size>>> {
  var shares = List.filled(atlas.stands.cells.size, List<Share<Size>>())
  for at, entry in reverse atlas.layers.history {
    :naming(naming) = entry.act else continue
    var counts = Map<Int, Size>()
    for cell in naming.cells { counts.get_or_insert(atlas.stands.owner[cell], 0) += 1 }
    for stand, count in counts { shares[stand].push(Share { of: at, cells: count }) }
  }

  shares
}

spec fn was_done_on(entry: Entry, cell: Cell) -> Bool {
  entry.act.as_work() is some(work) and work.cells.has(cell)
}

// Both days are included.
pub data Period { first: Date, last: Date } where first <= last

// The entry is an unstruck record of work, with a date in the period if there is one.
pub spec fn is_counted(history: [Frozen<Entry>], entry: Entry, period: Period?) -> Bool {
  entry.act.as_work() is not none
    and not is_struck(history, entry.id())
    and if period is some(days) {
      entry.act is :dated_work(_, date) and days.first <= date <= days.last
    }
}

pub spec fn was_treated(
  history: [Frozen<Entry>],
  cell: Cell,
  treatments: [Treatment],
  period: Period?,
) -> Bool {
  any entry in history {
    entry.act.as_work() is some(work)
      and treatments.has(work.treatment)
      and work.cells.has(cell)
      and is_counted(history, entry, period)
  }
}

// How many cells there are, and how many of them have had any work, and each kind.
pub data Areas { cells: Size, treated: Size, planted: Size, thinned: Size }

pub spec fn are_areas_of(
  areas: Areas,
  history: [Frozen<Entry>],
  cells: [Cell],
  period: Period?,
) -> Bool {
  areas.cells == cells.size
    and areas.treated
      == cells.count(cell => was_treated(history, cell, [:planting, :thinning], period))
    and areas.planted == cells.count(cell => was_treated(history, cell, [:planting], period))
    and areas.thinned == cells.count(cell => was_treated(history, cell, [:thinning], period))
}

// The work that was done on each cell.
pub type Ground {
  pub readonly history: List<Frozen<Entry>>,
  pub readonly work_on: List<List<Size>>,    // positions in the history
  pub readonly struck_by: List<List<Size>>,  // each entry's unlifted strikes, as positions too
}
  // A cell has all the work that was recorded on it, struck or not, and no other.
  claim every cell, jobs in @work_on {
    every job in jobs { job < @history.size and was_done_on(@history[job], cell) }
  }
  claim every cell, jobs in @work_on {
    every job, entry in @history {
      if was_done_on(entry, cell) { jobs.has(job) }
    }
  }
  claim are_unlifted_strikes(@history, @struck_by)

pub fn Ground.of(take history: List<Frozen<Entry>>, cell_count: Size) -> Ground {
  claim identical(result.history, old history) and result.work_on.size == cell_count

  var work_on = List.filled(cell_count, List<Size>())
  for job, entry in history {
    if entry.act.as_work() is some(work) { note(job, work.cells, edit work_on) }
  }

  struck_by = unlifted_strikes(history)
  Ground { history, work_on, struck_by }
}

fn note(job: Size, cells: [Cell], edit work_on: List<List<Size>>) {
  claim work_on.size == (old work_on).size
  claim every cell, before in old work_on {
    work_on[cell] == if cells.has(cell) and before.last() != job { before + [job] } else { before }
  }

  for cell in cells {
    if work_on[cell].last() != job { work_on[cell].push(job) }
  }
}

// Whether this position in the history has a record that counts in the period. With no period, only
// a strike stops a record from counting.
pub fn Ground.counts(self, job: Size, period: Period?) -> Bool {
  claim result == is_counted(@history, @history[job], period)

  act = @history[job].act
  if act.as_work() is none or not @struck_by[job].is_empty() { return false }
  days = period else return true
  act.date() is some(date) and days.first <= date <= days.last
}

// Whether the cell has had any of these treatments, by a record that counts.
pub fn Ground.has_had(self, cell: Cell, treatments: [Treatment], period: Period? = none) -> Bool {
  claim result == was_treated(@history, cell, treatments, period)

  @work_on[cell].any(job => {
    @history[job].act.as_work() is some(work)
      and treatments.has(work.treatment)
      and @counts(job, period)
  })
}

// A cell counts once, however often it was treated.
pub fn Ground.treated_area(
  self,
  cells: [Cell],
  treatments: [Treatment],
  period: Period? = none,
) -> Size {
  claim result == cells.count(cell => was_treated(@history, cell, treatments, period))

  var area: Size = 0
  for cell in cells {
    if @has_had(cell, treatments, period) { area += 1 }
  }

  area
}

pub fn Ground.areas(self, cells: [Cell], period: Period? = none) -> Areas {
  claim are_areas_of(result, @history, cells, period)

  Areas {
    cells: cells.size,
    treated: @treated_area(cells, [:planting, :thinning], period),
    planted: @treated_area(cells, [:planting], period),
    thinned: @treated_area(cells, [:thinning], period),
  }
}

// Each job that was done on any of these cells, as a position in the history, the newest first.
pub fn Ground.jobs(self, cells: [Cell]) -> List<Share<Size>> {
  var counts = Map<Size, Size>()
  for cell in cells {
    for job in @work_on[cell] { counts.get_or_insert(job, 0) += 1 }
  }

  counts.map((job, count) => Share { of: job, cells: count }).sorted_by(share => -share.of)
}
