// A slow, plain model for the seasons to check against: a list of what each forester did and had
// seen. It shares no logic with the code.
import ./edits { Choice, Edit }
import ./grid { Rectangle }
import ./log { Correction, Treatment }

// `seen` has positions in the season's list of deeds. Work has one shape, and draws nothing. A
// strike, a restore or a naming has none.
pub data Deed {
  author: Int,
  name: Text,
  summary: Text,  // as in "ann split A"
  seen: Set<Int>,
  shapes: List<Set<Int>>,
  work: Treatment?,
  date: Text?,
  corrects: (Correction, Text)?,
  gives: Label?,
}

// A given name, and the ground that it's for.
pub data Label { name: Text, cells: Set<Int> }

// One shape that a deed drew.
pub data Outline { deed: Int, name: Text, cells: Set<Int> }

// What one tablet shows: the name of each cell's stand.
pub type View = List<Text>

pub data Model { crew: List<Text>, width: Int, survey: Text, deeds: List<Deed> = [] }

pub fn Model.cells(self) -> List<Int> { List.filled_by(@survey.size, cell => cell) }

pub fn Model.touch(self, a: Int, b: Int) -> Bool {
  (a % @width - b % @width).abs() + (a / @width - b / @width).abs() == 1
}

// The cells that can be reached from `start` by steps that `may_step` allows.
pub fn Model.reach(self, start: Int, may_step: fn(Int, Int) -> Bool) -> Set<Int> {
  var found: List<Int> = [start], next = 0
  while next < found.size {
    for cell in 0..@survey.size {
      if @touch(found[next], cell) and may_step(found[next], cell) { found.push_unique(cell) }
    }

    next += 1
  }

  Set.of(found)
}

pub fn stand_called(view: View, name: Str) -> Set<Int> {
  Set.of(List.filled_by(view.size, cell => cell).filter(cell => view[cell] == name))
}

// How the stands that have this name are shown, with or without an @.
pub fn bearers_of(view: View, name: Str) -> List<Text> {
  Set.of(view).keys().filter(shown => shown == name or shown.starts_with("{name}@"))
}

// The stands, in the order of their first cells.
pub fn stands_in(view: View) -> List<Set<Int>> {
  Set.of(view).keys().map(name => stand_called(view, name))
}

fn chosen_name(view: View, choice: Choice) -> Text {
  match choice {
    :named(name) => name
    :at(cell) => view[cell]
  }
}

pub fn Model.deed(self, author: Int, take seen: Set<Int>, view: View, change: Edit) -> Deed {
  (verb, choices): (Str, List<Choice>) = match change {
    :split(choice, _) => ("split", [choice])
    :combine(choices) => ("combined", choices)
    :treat(:planting, choice, _, _) => ("planted", [choice])
    :treat(:thinning, choice, _, _) => ("thinned", [choice])
    :correct(:strike, record) => ("struck", [:named(record)])
    :correct(:restore, record) => ("restored", [:named(record)])
    :name(choice, _) => ("named", [choice])
  }

  names = choices.map(choice => chosen_name(view, choice))
  ground = Set.of(@cells().filter(cell => names.has(view[cell])))
  date: Text? = if change is :treat(_, _, _, some(day)) { "{day}" } else { none }
  ending = if change is :name(_, name) { " {name}" } else { date.map(day => " on {day}") else "" }
  Deed {
    author,
    name: "{@crew[author]}{@deeds.count(deed => deed.author == author) + 1}",
    summary: "{@crew[author]} {verb} {names.join(", ")}{ending}",
    seen,
    shapes: match change {
      :split(_, marked) => @pieces(ground, marked)
      :treat(_, _, marked, _) if not marked.is_empty() => [@marked_in(ground, marked)]
      :correct(_, _) | :name(_, _) => []
      else => [ground]
    },
    work: if change is :treat(treatment, _, _, _) { treatment } else { none },
    date,
    corrects: if change is :correct(how, record) { (how, record) } else { none },
    gives: if change is :name(_, name) { Label { name, cells: ground } } else { none },
  }
}

fn Model.is_inside(self, rectangle: Rectangle, cell: Int) -> Bool {
  (a, b) = (rectangle.corner, rectangle.opposite)
  (cell % @width - a % @width) * (cell % @width - b % @width) <= 0
    and (cell / @width - a / @width) * (cell / @width - b / @width) <= 0
}

fn Model.marked_in(self, stand: Set<Int>, rectangles: [Rectangle]) -> Set<Int> {
  Set.of(stand.keys().filter(cell => rectangles.any(rectangle => @is_inside(rectangle, cell))))
}

fn Model.pieces(self, stand: Set<Int>, rectangles: [Rectangle]) -> List<Set<Int>> {
  marked = @marked_in(stand, rectangles)
  var pieces = List<Set<Int>>()
  for start in stand {
    pieces.push_unique(@reach(start, (a, b) => stand.has(b) and marked.has(a) == marked.has(b)))
  }

  pieces
}

// The deeds that a tablet holds, given how many it has from each forester.
pub fn Model.known(self, tally: [Size]) -> Set<Int> {
  var known = Set<Int>()
  for at, deed in @deeds {
    if @deeds[..at].count(earlier => earlier.author == deed.author) < tally[deed.author] {
      known.add(at)
    }
  }

  known
}

// The order that all tablets agree on: by how much the author had seen, and then by author.
pub fn Model.history(self, known: Set<Int>) -> List<Int> {
  known.keys().sorted_by(at => (@deeds[at].seen.size, @deeds[at].author))
}

// The strikes of a record that no restore has seen, in the crew's order.
pub fn Model.strikes_of(self, known: Set<Int>, record: Deed) -> List<Text> {
  restores = known.filter(at => @deeds[at].corrects == (:restore, record.name))
  known.keys()
    .filter(at => @deeds[at].corrects == (:strike, record.name))
    .filter(strike => not restores.any(restore => @deeds[restore].seen.has(strike)))
    .sorted_by(at => (@deeds[at].author, at))
    .map(at => @deeds[at].name)
}

// The records of work that aren't struck, in the order that they were made.
pub fn Model.standing_work(self, known: Set<Int>) -> List<Deed> {
  known.keys()
    .sorted()
    .map(at => @deeds[at])
    .filter(deed => deed.work is not none and @strikes_of(known, deed).is_empty())
}

// Every shape that these deeds drew, the oldest first.
pub fn Model.outlines(self, known: Set<Int>) -> List<Outline> {
  var outlines = List<Outline>()
  for at in @history(known) {
    deed = @deeds[at]
    if deed.work is not none { continue }
    for piece, cells in deed.shapes {
      suffix = if deed.is_combination() { "" } else { letter(piece) }
      outlines.push(Outline { deed: at, name: deed.name + suffix, cells })
    }
  }

  outlines
}

// The seasons' maps are too small for a second letter.
pub fn letter(index: Int) -> Text { "abcdefghijklmnopqrstuvwxyz"[index..=index] }

// Whether the shape has this cell, and nobody who saw it has drawn over it there.
pub fn Model.is_on_top(self, known: Set<Int>, outline: Outline, cell: Int) -> Bool {
  outline.cells.has(cell)
    and not known.any(later => @deeds[later].seen.has(outline.deed) and @deeds[later].covers(cell))
}

pub fn Model.surveyed(self, name: Str) -> Set<Int> {
  Set.of(@cells().filter(cell => @survey[cell..=cell] == name))
}

pub fn Deed.is_combination(self) -> Bool { @work is none and @shapes.size == 1 }

fn Deed.covers(self, cell: Int) -> Bool { @work is none and @shapes.any(shape => shape.has(cell)) }

fn Deed.unites(self, a: Int, b: Int) -> Bool {
  @work is none and @shapes.any(shape => shape.has(a) and shape.has(b))
}

// Whether this deed separated the two cells, and nobody who saw it has drawn them as one.
pub fn Model.keeps_apart(self, known: Set<Int>, split: Int, a: Int, b: Int) -> Bool {
  @deeds[split].covers(a)
    and @deeds[split].covers(b)
    and not @deeds[split].unites(a, b)
    and not known.any(later => @deeds[later].seen.has(split) and @deeds[later].unites(a, b))
}

pub fn Model.has_boundary(self, known: Set<Int>, a: Int, b: Int) -> Bool {
  known.any(split => @keeps_apart(known, split, a, b))
}

// Whether the survey or a forester has these cells together, and nobody has redrawn either since.
fn Model.wants_together(self, known: Set<Int>, a: Int, b: Int) -> Bool {
  redrawings = known.filter(at => @deeds[at].covers(a) or @deeds[at].covers(b))
  if redrawings.is_empty() { return @survey[a] == @survey[b] }
  redrawings.any(
    at => @deeds[at].unites(a, b) and not redrawings.any(later => @deeds[later].seen.has(at))
  )
}

pub fn Model.check_stands(self, known: Set<Int>, view: View) {
  stands = stands_in(view)
  for stand in stands {
    // It's connected, by links that somebody asked for. Two stands with one name would fail here.
    expect @reach(stand.keys()[0], (a, b) => stand.has(b) and @wants_together(known, a, b)) == stand
    expect not stand.any(a => stand.any(b => a < b and @has_boundary(known, a, b)))

    // Only a boundary may stop it from joining a neighbor that somebody wanted it to.
    for other in stands {
      if other != stand
          and stand.any(a => other.any(b => @touch(a, b) and @wants_together(known, a, b))) {
        expect stand.any(a => other.any(b => @has_boundary(known, a, b)))
      }
    }
  }
}

// The forester gets the shapes that they drew or the name that they gave, and every other stand
// keeps its ground and its name. But a given name loses its @ if the edit took its last rival.
pub fn check_own_edit(deed: Deed, before: View, after: View) {
  for cell, name in after {
    if deed.covers(cell) {
      expect deed.shapes.has(stand_called(after, name))
    } else if deed.gives is some(label) and label.cells.has(cell) {
      expect name == label.name and stand_called(after, name) == label.cells
    } else if is_last_bearer(deed, before, cell) {
      expect name == before[cell].cut('@').0
      expect stand_called(after, name) == stand_called(before, before[cell])
    } else {
      expect name == before[cell]
    }
  }
}

// The cell's stand had a given name or a survey name, and the deed has split, combined or renamed
// every other stand that had it.
fn is_last_bearer(deed: Deed, before: View, cell: Int) -> Bool {
  before[cell][0] is 'A'..='Z' and bearers_of(before, before[cell].cut('@').0).all(shown => {
    first = stand_called(before, shown).keys()[0]
    shown == before[cell]
      or deed.covers(first)
      or (deed.gives is some(label) and label.cells.has(first))
  })
}
