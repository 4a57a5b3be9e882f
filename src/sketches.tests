// Helps tests make entries, edits and estates. Surveys and drawings are written as pictures.
import ./edits { Edit }
import ./estate { Estate, ProperName, TabletName }
import ./grid { Cell, Grid, Rectangle }
import ./log { Drawing, Entry, TabletId, Tally, Treatment, Work }

// The picture has a digit for each cell that's in a piece, and a dot for each other cell. Spaces
// separate its rows.
pub fn sketch(author: TabletId, take seen: Tally, picture: Str) -> Frozen<Entry> {
  var piece = Map<Cell, Size>(), piece_sizes = List<Size>()
  for cell, mark in picture.replace(" ", "").bytes {
    digit = mark.to_digit(10) else continue
    piece[cell] = Size(digit)
    piece_sizes.grow_to(Size(digit) + 1, 0)
    piece_sizes[digit] += 1
  }

  Frozen.of(Entry { author, seen, act: :drawing(Drawing { replaces: [], piece, piece_sizes }) })
}

// A record of work on a stand called A.
pub fn work_entry(
  author: TabletId,
  take seen: Tally,
  treatment: Treatment = :planting,
  cells: [Cell] = [0],
) -> Frozen<Entry> {
  Frozen.of(Entry { author, seen, act: :work(Work { treatment, stand: "A", cells }) })
}

// Marks each of these cells by itself.
pub fn marks(cells: [Cell]) -> List<Rectangle> { cells.map(cell => Rectangle.of_cell(cell)) }

// Work on the whole of a stand.
pub fn planting(stand: Str) -> Edit { :treat(:planting, :named(stand), [], none) }
pub fn thinning(stand: Str) -> Edit { :treat(:thinning, :named(stand), [], none) }

// The picture has a capital letter for each cell, and spaces separate its rows.
pub fn estate_of(take tablets: List<TabletName>, picture: Str) -> Estate {
  rows = picture.words().list()
  names = picture.replace(" ", "").char_list().map(letter => ProperName("{letter}"))
  Estate(tablets, Grid { width: rows[0].size, height: rows.size }, names)
}
