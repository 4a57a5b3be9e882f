import ./playback { sayings }

// The lines of the ledger that these steps end with.
fn last_ledger(steps: [Str]) -> List<Text> {
  said = sayings("tablets cy ann\nrow A A B\n" + steps.join("\n"))
  last = said.last() else panic("a ledger was printed")
  expect last.starts_with("\nThe ledger") and last.ends_with("\n\n")
  last.trim().lines().map(line => copy line)
}

test "a period has both its first day and its last, and no day outside them" {
  days = ["2026-02-28", "2026-03-01", "2026-05-31", "2026-06-01"]
  steps = days.map(day => "ann: thin B on {day}") + ["ann: ledger 2026-03-01 2026-05-31"]
  expect last_ledger(steps.map(step => step[..])) == [
    "The ledger on ann's tablet, from 2026-03-01 to 2026-05-31",
    "2. B: 1 cell, 1 treated (0 planted, 1 thinned)",
    "In all: 3 cells, 1 treated (0 planted, 1 thinned)",
    "   ann2: ann thinned B on 2026-03-01 (1 cell)",
    "   ann3: ann thinned B on 2026-05-31 (1 cell)",
  ]
}

test "records go by date with undated ones last, then by the crew's order, then by number" {
  lines = last_ledger([
    "ann: plant A",
    "ann: plant A on 9999-12-31",
    "ann: plant A on 1969-12-31",
    "ann: plant A on 1969-12-31",
    "sync",
    "cy: plant A",
    "cy: plant A on 1969-12-31",
    "cy: plant A on 0001-01-01",
    "cy: ledger",
  ])
  expect lines[3..].map(line => copy line.trim().cut(':').0)
    == ["cy3", "cy2", "ann3", "ann4", "ann2", "cy1", "ann1"]
}

test "the last line names just the undated records that aren't struck, in order" {
  steps: List<Str> = List.filled(10, "ann: plant A")
    + ["ann: strike ann3", "ann: plant B on 2025-01-01", "sync", "cy: thin B", "cy: ledger 2026"]
  expect last_ledger(steps) == [
    "The ledger on cy's tablet, from 2026-01-01 to 2026-12-31",
    "In all: 3 cells, 0 treated",
    "Left out for having no date: cy1, ann1, ann2, ann4, ann5, ann6, ann7, ann8, ann9, ann10",
  ]
}

test "a struck record is nowhere in a ledger" {
  lines = last_ledger([
    "ann: plant A",
    "ann: thin B on 2026-01-01",
    "ann: strike ann1",
    "ann: strike ann2",
    each("ann: ledger", "ann: ledger 2026"),
  ])
  expect lines[1..] == ["In all: 3 cells, 0 treated"]
}
