// All that a tablet knows: the entries that each forester has made. Entries never change, and the
// map is worked out from them.
import bytes { Bytes }
import time { Date }
import ./grid { Cell }

// A tablet's position in the crew.
pub type TabletId = Size

// How many entries of each tablet are known. This is a vector clock.
pub type Tally = List<Size>

// New shapes for some ground: several pieces for a split, or one for a combination.
pub data Drawing {
  replaces: List<Text>,    // the stands that the forester saw there
  piece: Map<Cell, Size>,  // the piece that each cell is in
  piece_sizes: List<Size>,
}

// This is true of whatever an edit draws. `is_exactly` relies on it to tell when a stand is a whole
// piece.
pub spec fn Drawing.has_true_sizes(self) -> Bool {
  (every _, piece in @piece { piece < @piece_sizes.size })
    and every piece, size in @piece_sizes { size == @piece.values().count(each => each == piece) }
}

pub table Treatment | verb: Str | done: Str {
  planting          | "plant"   | "planted"
  thinning          | "thin"    | "thinned"
}

// Work is tied to its cells. The stand's name only says what the forester saw.
pub data Work { treatment: Treatment, stand: Text, cells: List<Cell> }

// Says that a record of work is wrong, or takes that back.
pub table Correction | done: Str {
  strike             | "struck"
  restore            | "restored"
}

// A name is tied to its cells, as work is. `stand` is what the forester saw them called.
pub data Naming { name: Text, stand: Text, cells: List<Cell> }

// An entry, given by its author and by how many they had made before it.
pub data EntryId { author: TabletId, index: Size }

// The date isn't an optional field of Work, because even a missing one takes up bytes. Where a
// write tears goes by its length, so that would change which edits an old script's crashes lose.
pub type Act =
  | drawing(Drawing)
  | work(Work)
  | dated_work(Work, Date)
  | correction(Correction, record: EntryId)
  | naming(Naming)

// The work that this records, whether or not it's dated.
pub fn Act.as_work(self) -> read Work? {
  match self {
    :work(work) | :dated_work(work, _) => work
    :drawing(_) | :correction(_, _) | :naming(_) => none
  }
}

pub fn Act.date(self) -> Date? {
  if self is :dated_work(_, date) { date } else { none }
}

pub spec fn Act.corrects(self, how: Correction, record: EntryId) -> Bool {
  self is :correction(its_way, its_record) and its_way == how and its_record == record
}

// `seen` is what the author's tablet held when the entry was made.
pub data Entry { author: TabletId, seen: Tally, act: Act } where author < seen.size

pub Entry is Bytes

// How many entries its author made before this one.
pub fn Entry.index(self) -> Size { @seen[@author] }

pub fn Entry.id(self) -> EntryId { EntryId { author: @author, index: @index() } }

pub fn Entry.saw(self, other: Entry) -> Bool {
  other.author < @seen.size and other.index() < @seen[other.author]
}

// Whether this entry saw the other, and all that the other saw. A tablet can't do one without the
// other, but a proof about any list of entries has to be told so.
pub fn Entry.saw_all_up_to(self, other: Entry) -> Bool {
  @saw(other)
    and other.seen.size == @seen.size
    and every author, count in other.seen { count <= @seen[author] }
}

// The piece that this entry puts a cell in, if it's a drawing that covers the cell.
pub fn Entry.piece_at(self, cell: Cell) -> Size? {
  :drawing(drawing) = @act else return none
  drawing.piece.get(cell)
}

pub fn Entry.is_combination(self) -> Bool {
  @act is :drawing(drawing) and drawing.piece_sizes.size == 1
}

// Each author's entries are kept apart, so the order in which they arrived leaves no trace.
pub type Log { pub readonly by_author: List<List<Frozen<Entry>>> }
  // No entry is held twice, and none is skipped.
  claim every author, entries in @by_author {
    every index, entry in entries { entry.author == author and entry.index() == index }
  }

pub fn Log.new(tablets: Size) -> Log { Log { by_author: List.filled(tablets, []) } }

// A copy that was read back from flash counts as the same entry.
pub spec fn Log.holds(self, entry: Entry) -> Bool {
  entry.author < @by_author.size
    and any held in @by_author[entry.author] { bytes.is_copy<Entry>(held, entry) }
}

pub spec fn Log.holds_all_of(self, other: Log) -> Bool {
  every entries in other.by_author {
    every entry in entries { @holds(entry) }
  }
}

// The order in which entries arrived leaves no trace.
pub proof fn same_entries_same_log(a: Log, b: Log) {
  require a.by_author.size == b.by_author.size and a.holds_all_of(b) and b.holds_all_of(a)
  claim identical(a, b)

  maps_go_by_entries()
}

// It has everything that the earlier log had, unchanged.
pub spec fn Log.grew_from(self, earlier: Log) -> Bool {
  @by_author.size == earlier.by_author.size and every author, entries in earlier.by_author {
    entries.size <= @by_author[author].size
      and every index, entry in entries { identical(@by_author[author][index], entry) }
  }
}

pub fn Log.tally(self) -> Tally { @by_author.map(entries => entries.size) }

// Of the entries in this log, `entry` says that it saw just those that the earlier log held.
pub spec fn Log.says_what_it_saw(self, entry: Entry, earlier: Log) -> Bool {
  every entries in @by_author {
    every other in entries { entry.saw(other) == earlier.holds(other) }
  }
}

// An entry that's stamped with a log's tally stays truthful, whatever is added to that log later.
pub proof fn a_tally_stays_true(entry: Entry, then: Log, later: Log) {
  require entry.seen == then.tally() and later.grew_from(then)
  claim later.says_what_it_saw(entry, then)
}

// An entry is only taken after everything that its author had seen, and only once.
pub fn Log.is_ready_for(self, entry: Entry) -> Bool {
  entry.seen.size == @by_author.size
    and entry.index() == @by_author[entry.author].size
    and every author, count in entry.seen { count <= @by_author[author].size }
}

pub fn Log.add(edit self, take entry: Frozen<Entry>) {
  require @is_ready_for(entry)

  // The entry is added, and nothing that was there changes.
  claim @by_author.size == (old @by_author).size
  claim every author, before in old @by_author {
    identical(
      @by_author[author],
      if author == (old entry).author { before + [old entry] } else { before },
    )
  }

  claim every other: Entry {
    @holds(other) == ((old self).holds(other) or bytes.is_copy<Entry>(old entry, other))
  }

  @by_author[entry.author].push(entry)
}

// The entries that a tablet with this tally lacks, in the order of `history`.
pub fn Log.after(self, tally: Tally) -> List<Frozen<Entry>> {
  require tally.size == @by_author.size
  claim every author, entries in @by_author {
    every index, entry in entries { index < tally[author] or result.has(entry) }
  }

  claim every entry in result { @holds(entry) }

  var missing = List<Frozen<Entry>>()
  for author, entries in @by_author {
    if tally[author] < entries.size { missing.extend(entries[tally[author]..]) }
  }

  // An entry has seen more than any entry that it saw. The sort is stable, so ties go by author.
  missing.sort_by_int(entry => entry.seen.sum())
  missing
}

// All the entries, in an order that every tablet agrees on. Each comes after those that it saw.
pub fn Log.history(self) -> List<Frozen<Entry>> {
  claim every entries in @by_author {
    every entry in entries { result.has(entry) }
  }

  claim every entry in result { @holds(entry) }

  @after(List.filled(@by_author.size, 0))
}
