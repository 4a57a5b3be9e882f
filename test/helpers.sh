# What the scripts in test/ and slow/ have in common. They read this in, and it isn't run by itself.

# Functions for an awk program that writes a script. Columns and rows count from 0.
awk_helpers='
  function letters(x) { return (x < 26 ? "" : letters(int(x / 26) - 1)) sprintf("%c", 97 + x % 26) }
  function cell(x, y) { return letters(x) (y + 1) }
  function box(x1, y1, x2, y2) { return " " cell(x1, y1) ":" cell(x2, y2) }
  function at(x, y) { return " @" cell(x, y) }

  # A is a square with this many cells a side, at the top left. The rest is B.
  function survey(width, height, side,    x, y) {
    for (y = 0; y < height; y++) {
      printf "row"
      for (x = 0; x < width; x++) printf (x < side && y < side ? " A" : " B")
      print ""
    }
  }

  function cut_columns(tablet, width, height,    x) {
    printf "%s: split @a1", tablet
    for (x = 0; x < width; x += 2) printf "%s", box(x, 0, x, height - 1)
    print ""
  }

  function cut_rows(tablet, width, height,    y) {
    printf "%s: split @a1", tablet
    for (y = 0; y < height; y += 2) printf "%s", box(0, y, width - 1, y)
    print ""
  }

  # Ann makes each straight cut through the square in turn, and combines the pieces again.
  function cut_and_combine(side,    i) {
    for (i = 0; i < side - 1; i++) {
      print "ann: split @a1" box(0, 0, i, side - 1) "\nann: combine @a1" at(side - 1, side - 1)
      print "ann: split @a1" box(0, 0, side - 1, i) "\nann: combine @a1" at(side - 1, side - 1)
    }
  }
'

# Adds up the cells of all the stands in this report.
total_cells() {
  awk '/^[0-9]+\. / { gsub(",", "", $3); total += $3 } END { print total }' "$1"
}
