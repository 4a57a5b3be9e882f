import ./log { Correction, TabletId, Tally }
import ./sketches { work_entry }

// Corrects one of the first tablet's records.
fn corrected(author: TabletId, take seen: Tally, how: Correction, index: Size) -> Frozen<Entry> {
  Frozen.of(Entry { author, seen, act: :correction(how, EntryId { author: 0, index }) })
}

test "a restore lifts the strikes that its author had seen, and no other" {
  history = [
    work_entry(0, [0, 0, 0]),
    corrected(1, [1, 0, 0], :strike, 0),
    corrected(2, [1, 0, 0], :strike, 0),
    corrected(0, [1, 1, 0], :restore, 0),
    corrected(2, [1, 0, 1], :restore, 0),
    corrected(0, [2, 1, 0], :strike, 0),
  ]
  expect unlifted_strikes(history[..3])[0] == [1, 2]
  expect unlifted_strikes(history[..4])[0] == [2]
  expect unlifted_strikes(history[..5])[0] == []
  expect unlifted_strikes(history)[0] == [5]
}

test "a restore leaves the strikes of other records alone" {
  history = [
    work_entry(0, [0]),
    work_entry(0, [1]),
    corrected(0, [2], :strike, 0),
    corrected(0, [3], :strike, 1),
    corrected(0, [4], :restore, 0),
  ]
  expect unlifted_strikes(history) == [[], [3], [], [], []]
}
