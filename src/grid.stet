// The land is a rectangle of cells, which are named as in a spreadsheet: a1 is at the top left.

// Cells are numbered from 0, along each row in turn.
pub type Cell = Size

pub data Grid { width: Size, height: Size } where width >= 1 and height >= 1

pub fn Grid.size(self) -> Size { @width * @height }

pub fn Grid.cells(self) -> List<Cell> {
  claim result.size == @size() and every at, cell in result { cell == at }

  List.filled_by(@size(), cell => Cell(cell))
}

// Two cells touch if they share a side. Meeting at a corner doesn't count.
pub spec fn Grid.touches(self, a: Int, b: Int) -> Bool {
  (b == a + 1 and b % @width != 0)
    or (a == b + 1 and a % @width != 0)
    or b == a + @width
    or a == b + @width
}

pub fn Grid.neighbors(self, cell: Cell) -> List<Cell> {
  require cell < @size()
  claim every other in result { other < @size() and @touches(cell, other) }
  claim every other in 0..@size() {
    if @touches(cell, other) { result.has(other) }
  }

  var found = List<Cell>()
  if cell >= @width { found.push(cell - @width) }
  if cell % @width != 0 { found.push(cell - 1) }
  if (cell + 1) % @width != 0 { found.push(cell + 1) }
  if cell + @width < @size() { found.push(cell + @width) }
  found
}

// Counts from 0 in letters: a to z, then aa, ab and so on.
pub fn letters(index: Size) -> Text {
  last = Char(u8(Int('a') + index % 26))
  if index < 26 { "{last}" } else { "{letters(index / 26 - 1)}{last}" }
}

pub fn Grid.cell_name(self, cell: Cell) -> Text { "{letters(cell % @width)}{cell / @width + 1}" }

// Returns none unless the name is that of a cell on this grid.
pub fn Grid.cell_named(self, name: Str) -> Cell? {
  var column = 0, at: Size = 0
  while name.get(at) is some(letter) and letter is 'a'..='z' {
    column = column * 26 + Int(letter - 'a') + 1
    if column > @width { return none }
    at += 1
  }

  row = try name.bytes[at..].to_u64()
  if column == 0 or row == 0 or row > @height { return none }
  (Int(row) - 1) * @width + column - 1
}

// The corners can be either pair, and are both the same for one cell.
pub data Rectangle { corner: Cell, opposite: Cell }

pub fn Rectangle.of_cell(cell: Cell) -> Rectangle { Rectangle { corner: cell, opposite: cell } }

pub spec fn Grid.is_inside(self, rectangle: Rectangle, cell: Cell) -> Bool {
  is_between(cell / @width, rectangle.corner / @width, rectangle.opposite / @width)
    and is_between(cell % @width, rectangle.corner % @width, rectangle.opposite % @width)
}

spec fn is_between(n: Int, a: Int, b: Int) -> Bool { a <= n <= b or b <= n <= a }

pub fn Grid.cells_in(self, rectangle: Rectangle) -> List<Cell> {
  claim every cell: Cell { result.has(cell) == @is_inside(rectangle, cell) }

  (a, b) = (rectangle.corner, rectangle.opposite)
  (top, bottom) = (min(a / @width, b / @width), max(a / @width, b / @width))
  (left, right) = (min(a % @width, b % @width), max(a % @width, b % @width))
  var cells = List<Cell>()
  for row in top..bottom + 1 {
    for column in left..right + 1 {
      invariant every cell: Cell {
        cells.has(cell)
          == ((top <= cell / @width < row and left <= cell % @width <= right)
            or (cell / @width == row and left <= cell % @width < column))
      }

      cells.push(row * @width + column)
    }
  }

  cells
}
