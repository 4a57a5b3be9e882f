// What the seasons' model expects `show` and `ledger` to print.
import ./log { Treatment }
import ./model { Deed, Model, Outline, View, stands_in }

pub fn check_report(model: Model, known: Set<Int>, view: View, report: Str) {
  stands = stands_in(view)
  outlines = model.outlines(known)
  paragraphs = report.trim_chars("\n").split_text("\n\n").list()
  work = model.standing_work(known)
  check_picture(model, work, stands, paragraphs[0].lines())

  for at, stand in stands {
    // How the columns line up is left to report.tests.
    lines = paragraphs[at + 1].lines().map(line => line.words().list().join(" "))
    expect lines[0] == "{at + 1}. {view[stand.keys()[0]]}: {areas(work, stand)}"
    expect lines[1..] == past(model, known, outlines, stand)
  }

  notes = paragraphs[stands.size + 1..].flat_map(paragraph => paragraph.lines())
  check_notes(model, known, outlines, stands, notes)
}

// Dates are compared as text. `lines` are those after the heading.
pub fn check_ledger(
  model: Model,
  known: Set<Int>,
  view: View,
  period: (Text, Text)?,
  lines: [Str],
) {
  work = model.standing_work(known).sorted_by(deed => (deed.date else "undated", deed.author))
  counted = work.filter(deed => {
    (first, last) = period else return true
    deed.date is some(day) and first <= day <= last
  })

  var expected = List<Text>()
  for at, stand in stands_in(view) {
    if counted.any(deed => deed.shapes[0].has_any(stand)) {
      expected.push("{at + 1}. {view[stand.keys()[0]]}: {areas(counted, stand)}")
    }
  }

  expected.push("In all: {areas(counted, Set.of(model.cells()))}")
  for deed in counted {
    expected.push(
      "   {deed.name}: {deed.summary} ({deed.shapes[0].size.with_noun("cell", "cells")})"
    )
  }

  undated = work.filter(deed => deed.date is none).map(deed => deed.name)
  if period is not none and not undated.is_empty() {
    expected.push("Left out for having no date: {undated.join(", ")}")
  }

  expect lines.join("\n") == expected.join("\n")
}

fn has_had(work: [Deed], cell: Int, treatment: Treatment) -> Bool {
  work.any(deed => deed.work == treatment and deed.shapes[0].has(cell))
}

fn number_at(stands: [Set<Int>], cell: Int) -> Int {
  1 + (stands.find_where(stand => stand.has(cell)) else panic("every cell is in a stand"))
}

// Reads each cell's number and mark, and the lines to its left and above it.
fn check_picture(model: Model, work: [Deed], stands: [Set<Int>], lines: [Str]) {
  cell_width = if stands.size < 10 { 4 } else { 5 }
  for cell in model.cells() {
    (x, y) = (cell % model.width, cell / model.width)
    left = 2 + x * cell_width
    above = lines[2 * y + 1].char_list()
    row = lines[2 * y + 2].char_list()
    stand = stands[number_at(stands, cell) - 1]
    expect (row[left] == '│') == (x == 0 or not stand.has(cell - 1))
    expect (above[left + 1] == '─') == not stand.has(cell - model.width)

    number = if stand.keys()[0] == cell { "{number_at(stands, cell)}" } else { "" }
    mark = match (has_had(work, cell, :planting), has_had(work, cell, :thinning)) {
      (true, true) => "*"
      (true, false) => "^"
      (false, true) => "/"
      (false, false) => "."
    }

    expect row[left + 1..left + cell_width].map(each => "{each}").join("").trim() == number + mark
  }
}

fn areas(work: [Deed], stand: Set<Int>) -> Text {
  planted = stand.filter(cell => has_had(work, cell, :planting))
  thinned = stand.filter(cell => has_had(work, cell, :thinning))
  treated = planted.union(thinned).size
  "{stand.size} {if stand.size == 1 { "cell" } else { "cells" }}, {treated} treated"
    + if treated == 0 { "" } else { " ({planted.size} planted, {thinned.size} thinned)" }
}

// The jobs, the namings and then the shapes, the newest first, and then the survey.
fn past(model: Model, known: Set<Int>, outlines: [Outline], stand: Set<Int>) -> List<Text> {
  var rows = List<(Text, Set<Int>, Text)>()
  newest_first = model.history(known).reversed()
  for at in newest_first {
    deed = model.deeds[at]
    if deed.work is not none {
      strikes = model.strikes_of(known, deed)
      ending = if strikes.is_empty() { "" } else { " (struck by {strikes.join(", ")})" }
      rows.push(("work {deed.name}", deed.shapes[0], deed.summary + ending))
    }
  }

  for at in newest_first {
    deed = model.deeds[at]
    if deed.gives is some(label) { rows.push(("name {deed.name}", label.cells, deed.summary)) }
  }

  for at in newest_first {
    for outline in outlines {
      if outline.deed == at {
        rows.push(("from {outline.name}", outline.cells, model.deeds[at].summary))
      }
    }
  }

  for name in Set.of(model.survey.char_list()) {
    rows.push(("from {name}", model.surveyed("{name}"), "surveyed"))
  }

  rows
    .filter(((_, cells, _)) => cells.has_any(stand))
    .map(((what, cells, how)) => "{what} {cells.intersection(stand).size} of {stand.size} {how}")
}

// There's a note for just those combinations that a border runs through, where nobody has redrawn
// them.
fn check_notes(
  model: Model,
  known: Set<Int>,
  outlines: [Outline],
  stands: [Set<Int>],
  notes: [Str],
) {
  var checked = 0
  for outline in outlines {
    if not model.deeds[outline.deed].is_combination() { continue }
    ground = outline.cells.filter(cell => model.is_on_top(known, outline, cell))
    var facing = Set<(Int, Int)>()
    for a in ground {
      for b in ground {
        pair = (number_at(stands, a), number_at(stands, b))
        if model.touch(a, b) and pair.0 < pair.1 { facing.add(pair) }
      }
    }

    if facing.is_empty() { continue }
    numbers = Set.of(facing.keys().flat_map(((a, b)) => [a, b])).keys().sorted()
    listed = numbers.map(number => "{number}").join(", ")
    expect checked < notes.size
    (opening, blamed) = notes[checked].trim_suffix(".").cut_text(" across the boundary of ")
    expect opening == "The combination {outline.name} couldn't join stands {listed}"

    pairs = facing.keys().map(((a, b)) => (stands[a - 1], stands[b - 1]))
    check_blame(model, known, pairs, (blamed else "").split_text(" or ").list())
    checked += 1
  }

  expect checked == notes.size
}

// Several splits may keep two stands apart. A note names at least one for each pair, and none that
// had no part in it.
fn check_blame(model: Model, known: Set<Int>, pairs: [(Set<Int>, Set<Int>)], blamed: [Str]) {
  var causes = Set<Text>()
  for (near, far) in pairs {
    splits =
      known.filter(split => near.any(a => far.any(b => model.keeps_apart(known, split, a, b))))
    names = splits.keys().map(split => model.deeds[split].name)
    expect names.any(name => blamed.has(name))
    causes.extend(names)
  }

  expect blamed.all(name => causes.has(name))
}
