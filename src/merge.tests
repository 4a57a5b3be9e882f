import random
import ./grid { Grid, Rectangle }
import ./layers { History }
import ./log { Log }
import ./sketches { sketch }

// The pictures have a digit for each cell, and a space after each row. Stands are numbered in the
// order of their first cells.
fn merged(survey: Str, take history: History) -> Text {
  rows = survey.words().list()
  grid = Grid { width: rows[0].size, height: rows.size }
  patches = Patches.of(grid, survey.replace(" ", "").bytes.map(digit => Int(digit)))
  stands = merge(patches, Layers.of(history, grid.size())).stands
  stands.owner.chunks(grid.width).map(row => row.map(stand => "{stand}").join("")).join(" ")
}

expect merged("001 221", []) == "001 221"

test "competing splits are intersected" {
  expect merged("00 00", [sketch(0, [0, 0], "01 01"), sketch(1, [0, 0], "00 11")]) == "01 23"
}

test "an intersection that falls apart gives a stand for each part" {
  history = [sketch(0, [0, 0], "010 000"), sketch(1, [0, 0], "000 111")]
  expect merged("000 000", history) == "012 333"
}

test "a combination can't get around the end of a boundary, and joins the longer border" {
  history = [sketch(0, [0, 0], "00. 11. 11."), sketch(1, [0, 0], "000 000 000")]
  expect merged("001 001 001", history) == "001 111 111"
}

test "of two borders that are equally long, the first on the map is joined" {
  // The middle cell borders one piece to its right and another below, wherever those pieces begin.
  high = [sketch(0, [0, 0], "..0 ..0 .11"), sketch(1, [0, 0], "..0 .00 .00")]
  expect merged("001 021 011", high) == "001 011 022"

  low = [sketch(0, [0, 0], "... ..0 .11"), sketch(1, [0, 0], "... .00 .00")]
  expect merged("000 012 022", low) == "000 011 022"
}

test "borders are joined one at a time, and aren't added up" {
  // The right column borders the split's upper piece for 2 cells and its lower piece for 3. It
  // joins the lower, and brings along the top left, which borders the upper piece for 2 more.
  history = [
    sketch(0, [0, 0, 0], "... ... 00. 00. 11. 11. 11."),
    sketch(1, [0, 0, 0], "..0 ..0 000 000 000 000 000"),
    sketch(2, [0, 0, 0], "000 000 ..0 ..0 ..0 ..0 ..0"),
    sketch(0, [1, 0, 0], "00. 00. 00. 00. ... ... ..."),
  ]
  expect merged("001 001 221 221 221 221 221", history) == "000 000 110 110 000 000 000"
}

test "pieces that don't touch each other still aren't joined by an unaware combination" {
  history = [sketch(0, [0, 0], "0. 1. 2."), sketch(1, [0, 0], "00 00 00")]
  expect merged("01 01 01", history) == "00 10 20"
}

test "a combination that saw the boundary removes it" {
  expect merged("001", [sketch(0, [0, 0], "01."), sketch(1, [1, 0], "000")]) == "000"
}

test "overlapping combinations add up" {
  expect merged("012", [sketch(0, [0, 0], "00."), sketch(1, [0, 0], ".00")]) == "000"
}

test "overlapping combinations don't undo a split that neither forester undid" {
  history = [sketch(0, [0, 0], "01 .."), sketch(0, [1, 0], "0. 00"), sketch(1, [1, 0], ".0 00")]
  expect merged("00 11", history) == "01 00"
}

test "if such combinations share several stands, both can fall short" {
  // The top row has the longer border with the left piece, and the bottom row with the right.
  history = [
    sketch(0, [0, 0], "... 001 011 ..."),
    sketch(0, [1, 0], "000 00. 0.. 000"),
    sketch(1, [1, 0], "000 ..0 .00 000"),
  ]
  expect merged("000 111 111 222", history) == "000 001 011 111"
}

// Compares every cell of one group with every cell of the other, and blames the first boundary that
// it meets.
fn plain_merge(survey: Patches, layers: Layers) -> (List<Int>, List<Refusal>) {
  overlaps = intersect(survey, layers)
  var group = copy overlaps.owner, members = copy overlaps.cells, refusals = List<Refusal>()
  for seam in seams(overlaps, layers) {
    (near, far) = (group[seam.near], group[seam.far])
    if near == far { continue }

    splits =
      members[near].flat_map(a => members[far].filter_map(b => layers.boundary_between(a, b)))
    if splits.first() is some(split) {
      refusals.push(Refusal { near: seam.near, far: seam.far, split })
    } else {
      members[near] = members[near] + members[far]
      for cell in members[far] { group[cell] = near }
    }
  }

  (Patches.of(survey.grid, group).owner, refusals)
}

// Some rectangle, often the whole grid, as one shape or in stripes.
fn random_picture(grid: Grid, edit rng: random.Rng) -> Text {
  var corners: List<Cell> = [0, grid.size() - 1]
  for edit corner in corners {
    if rng.chance(0.5) { corner = Size(rng.below(grid.size())) }
  }

  ground = grid.cells_in(Rectangle { corner: corners[0], opposite: corners[1] })
  stripe = rng.between(1, 3)
  way = rng.below(5)
  grid.cells()
    .map(cell => match way {
      _ if not ground.has(cell) => "."
      0 => "{cell % grid.width / stripe}"
      1 => "{cell / grid.width / stripe}"
      else => "0"
    })
    .join("")
}

// Three foresters draw, and now and then one hears all that another knows.
fn random_history(grid: Grid, edit rng: random.Rng) -> History {
  var known = List.filled(3, List.filled(3, Size(0))), log = Log(3)
  for _ in 0..rng.between(2, 20) {
    author = Size(rng.below(3))
    for other in 0..3 {
      if rng.chance(0.6) {
        known[author] = List.filled_by(3, at => max(known[author][at], known[other][at]))
      }
    }

    log.add(sketch(author, known[author], random_picture(grid, edit rng)))
    known[author][author] += 1
  }

  log.history()
}

test "the stands, and the splits that are blamed, are those of a merge that takes no short cuts" {
  var rng = random.new(each(0..3000))
  grid = Grid { width: 6, height: 5 }
  survey = Patches.of(grid, grid.cells().map(cell => cell / 12))
  layers = Layers.of(random_history(grid, edit rng), grid.size())
  fast = merge(survey, layers)
  expect (fast.stands.owner, fast.refusals) == plain_merge(survey, layers)
}
