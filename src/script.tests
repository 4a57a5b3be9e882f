import ./grid { letters }

const opening = "tablets ann bo cy\nrow A A B\nrow A A B\n"

fn step(line: Str) -> Step { parse(opening + line).steps[0].1 }

fn complaint(text: Str) -> Text {
  _ = parse(text) catch e { return "{e.number}: {e.reason}" }
  "none"
}

test "each kind of line" {
  expect step("bo: split A b2:a2 b1  # a comment")
    == :make(1, :split(:named("A"), [Rectangle { corner: 4, opposite: 3 }, Rectangle.of_cell(1)]))
  expect step("ann: combine A @c2") == :make(0, :combine([:named("A"), :at(5)]))
  expect step("ann: plant a+b@c1") == :make(0, :treat(:planting, :named("a+b@c1"), [], none))
  expect step("cy: crash during thin B") == :crash(2, :treat(:thinning, :named("B"), [], none))
  marked: List<Rectangle> = [Rectangle { corner: 4, opposite: 3 }, Rectangle.of_cell(1)]
  expect step("ann: thin @a1 b2:a2 b1") == :make(0, :treat(:thinning, :at(0), marked, none))
  expect step("bo: strike ann1") == :make(1, :correct(:strike, "ann1"))
  expect step("bo: crash during restore cy12") == :crash(1, :correct(:restore, "cy12"))
  expect step("ann: name ann1b Oakwood") == :make(0, :name(:named("ann1b"), "Oakwood"))
  expect step("bo: crash during name @c2 Top7") == :crash(1, :name(:at(5), "Top7"))
  expect step("cy: crash") == :crash(2, none)
  expect step("\r\n\tcy:\tshow\r\n") == :show(2)
  expect step("faults crash 5% loss 99") == :faults(Faults { loss: 99, crash: 5 })
  expect step("improvise 40") == :improvise(40)
  expect step("sync") == :sync([0, 1, 2], none)
  expect step("sync cy ann for 3") == :sync([2, 0], 3)
}

test "work can end with a date, with or without marks" {
  expect step("ann: plant A on 2024-02-29")
    == :make(0, :treat(:planting, :named("A"), [], Date.of(2024, 2, 29)))
  expect step("bo: crash during thin A b1 on 9999-12-31")
    == :crash(1, :treat(:thinning, :named("A"), [Rectangle.of_cell(1)], Date.of(9999, 12, 31)))
}

test "a date has to be a real day, written in full" {
  date = each(
    "2026-02-29",
    "1900-02-29",
    "2026-04-31",
    "2026-13-01",
    "2026-00-10",
    "2026-01-00",
    "2026-4-12",
    "26-04-12",
    "+026-04-12",
    "2026-+4-12",
    "12026-04-12",
    "2026/04/12",
    "20260412",
    "2026",
  )
  expect complaint(opening + "ann: plant A on {date}")
    == "4: {date} isn't a real day, written as YYYY-MM-DD"
}

test "a ledger is for all dates, a year or two days" {
  expect step("bo: ledger") == :ledger(1, none)
  expect step("bo: ledger 0987") == step("bo: ledger 0987-01-01 0987-12-31")

  day = parse_date("2024-02-29")
  expect step("cy: ledger 2024-02-29 2024-02-29") == :ledger(2, Period { first: day, last: day })
}

test "a mistake in the crew or the survey" {
  expect complaint("# nothing") == "1: the script is empty"
  expect complaint("row A").starts_with("1: a script begins with its crew")
  expect complaint("tablets ann1").starts_with("1: a tablet's name is")
  expect complaint("tablets a a") == "1: there are two tablets called a"
  expect complaint("tablets a\nsync").starts_with("1: the survey has to follow")
  expect complaint("tablets a\nrow").starts_with("2: rows need")
  expect complaint("tablets a\nrow A\n\nrow A A").starts_with("4: rows need")
  expect complaint("tablets a\nrow a1").starts_with("2: a stand's name is")
  expect complaint("tablets a\nrow A\nrow B\nrow A") == "4: the stand A isn't connected"
}

test "a mistake in a step" {
  (line, reason) = each(
    ("dee: show", "there's no tablet called dee"),
    ("ann:", "expected split STAND"),
    ("ann: split A", "expected split STAND"),
    ("ann: crash during", "expected split STAND"),
    ("ann: split A a1:d1", "\"d1\" isn't a cell from a1 to c2"),
    ("ann: plant A a1 d1", "\"d1\" isn't a cell from a1 to c2"),
    ("ann: plant A on", "a date ends the line"),
    ("ann: plant A on 2026-04-12 a1", "a date ends the line"),
    ("ann: plant A 2026-04-12", "\"2026-04-12\" isn't a cell"),
    ("ann: split A a1 on 2026-04-12", "\"on\" isn't a cell"),
    ("ann: name A", "expected split STAND"),
    ("ann: name A Oak Wood", "expected split STAND"),
    ("ann: name A oakwood", "a stand's name is"),
    ("ann: name A 7Oaks", "a stand's name is"),
    ("ann: name A Oak@a1", "a stand's name is"),
    ("ann: name A Chêne", "a stand's name is"),
    ("ann: name @d1 Oak", "\"d1\" isn't a cell"),
    ("ann: strike", "expected split STAND"),
    ("ann: restore ann1 ann2", "expected split STAND"),
    ("ann: ledger 26", "a ledger's period is"),
    ("ann: ledger 02026", "a ledger's period is"),
    ("ann: ledger +026", "a ledger's period is"),
    ("ann: ledger 2026-01-01", "a ledger's period is"),
    ("ann: ledger 2026-01-01 2026-01-02 2026-01-03", "a ledger's period is"),
    ("ann: ledger 2025 2026", "2025 isn't a real day"),
    ("ann: ledger 2026-01-01 2026-02-30", "2026-02-30 isn't a real day"),
    ("ann: ledger 2026-01-02 2026-01-01", "the period ends before it starts"),
    ("ann: crash during ledger", "expected split STAND"),
    ("ann: plant @", "\"\" isn't a cell"),
    ("ann show", "expected faults"),
    ("faults loss 100", "loss needs a percentage"),
    ("faults loss", "loss needs a percentage"),
    ("faults rain 5", "the faults are"),
    ("sync ann", "a sync needs two"),
    ("sync ann bo ann", "a sync needs two"),
    ("sync for -1", "-1 isn't a count"),
    ("sync for 99999999999999999999", "99999999999999999999 isn't a count"),
    ("tablets dee", "the crew and the survey belong at the top"),
  )
  expect complaint(opening + line).starts_with("4: {reason}")
}

// How much a parsed script holds, measured by writing its steps out.
fn size_held(script: Script) -> Size { "{script.steps}".size }

fn square_survey(side: Size) -> Text { "tablets ann\n" + "row{" A".repeat(side)}\n".repeat(side) }

test "a split doesn't hold every cell of every rectangle that it marks" {
  line = "ann: split A" + " a2:z26".repeat(100)
  expect size_held(parse(square_survey(26) + line)) <= 10 * line.size
}

type Column = Size where it < 26
type Row = Size where 1 <= it <= 26

test "what any edit holds goes by its words, and not by the ground that they cover" (
  spots: List<(Column, Row)>,
) {
  cells = ["a1", "z26"] + spots.map(((column, row)) => "{letters(column)}{row}")
  edit_words = each(
    "split A " + cells.join(" "),
    "split @a1 " + cells.map(cell => "{cell}:m13").join(" "),
    "combine " + cells.map(cell => "@{cell}").join(" "),
    "plant @{cells[cells.size - 1]}",
    "thin A " + cells.map(cell => "{cell}:m13").join(" "),
  )
  line = each("ann: ", "ann: crash during ") + edit_words
  expect size_held(parse(square_survey(26) + line)) <= 20 * line.size
}
