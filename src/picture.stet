// Draws a map with box-drawing characters.
import ./grid { Cell, letters }
import ./patches { Patches }
import ./records { Ground }

pub const legend = "^ planted   / thinned   * both   . untreated"

table work_mark(planted: Bool, thinned: Bool) -> Str {
  true  | true  => "*"
  true  | false => "^"
  false | true  => "/"
  false | false => "."
}

// Indexed by the lines that leave a corner: 1 for up, 2 for down, 4 for left and 8 for right.
const corners: List<Text> = [
  " ", "╵", "╷", "│", "╴", "┘", "┐", "┤", "╶", "└", "┌", "├", "─", "┴", "┬", "┼",
]

// Each stand's number, counted from 1, is in its first cell. Every cell has a mark for its work.
pub fn picture(stands: Patches, ground: Ground) -> Text {
  grid = stands.grid
  digits = max("{stands.cells.size}".size, letters(grid.width - 1).size)
  margin = "{grid.height}".size + 1
  var heading = " ".repeat(margin)
  for x in 0..grid.width { heading.add(" {letters(x).pad_start(digits + 1)} ") }

  var lines: List<Text> = [heading]
  for y in 0..=grid.height {
    lines.push(" ".repeat(margin) + borders_above(stands, y, digits + 2))
    if y < grid.height {
      lines.push("{y + 1} ".pad_start(margin) + row(stands, ground, y, digits))
    }
  }

  lines.map(line => "{line.trim_end()}\n").join("")
}

fn row(stands: Patches, ground: Ground, y: Int, digits: Size) -> Text {
  var line = ""
  for x in 0..stands.grid.width {
    cell: Cell = y * stands.grid.width + x
    stand = stands.owner[cell]
    number = if stands.cells[stand][0] == cell { "{stand + 1}" } else { "" }
    mark = work_mark(ground.has_had(cell, [:planting]), ground.has_had(cell, [:thinning]))
    line.add(if has_border_left(stands, x, y) { "│" } else { " " })
    line.add("{number.pad_start(digits)}{mark} ")
  }

  line + "│"
}

fn borders_above(stands: Patches, y: Int, cell_width: Size) -> Text {
  var line = ""
  for x in 0..=stands.grid.width {
    var corner = 0
    if has_border_left(stands, x, y - 1) { corner += 1 }
    if has_border_left(stands, x, y) { corner += 2 }
    if has_border_above(stands, x - 1, y) { corner += 4 }
    if has_border_above(stands, x, y) { corner += 8 }
    line.add(corners[corner])
    line.add((if has_border_above(stands, x, y) { "─" } else { " " }).repeat(cell_width))
  }

  line
}

fn has_border_left(stands: Patches, x: Int, y: Int) -> Bool {
  stand_at(stands, x - 1, y) != stand_at(stands, x, y)
}

fn has_border_above(stands: Patches, x: Int, y: Int) -> Bool {
  stand_at(stands, x, y - 1) != stand_at(stands, x, y)
}

// Returns none off the map.
fn stand_at(stands: Patches, x: Int, y: Int) -> Int? {
  grid = stands.grid
  if 0 <= x < grid.width and 0 <= y < grid.height { stands.owner[y * grid.width + x] } else { none }
}
