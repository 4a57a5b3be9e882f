import ./log { Entry }
import ./sketches { estate_of, sketch }

fn names(survey: Str, entries: [Frozen<Entry>]) -> List<Text> {
  var log = Log(2)
  for entry in entries { log.add(entry) }
  Atlas.of(Frozen.of(estate_of(["ann", "bo"], survey)), log).spellings
}

test "a shape is named for the entry that drew it" {
  expect names("AABC", []) == ["A", "B", "C"]
  expect names("AABC", [sketch(0, [0, 0], "01.."), sketch(1, [0, 0], "..00")])
    == ["ann1a", "ann1b", "bo1"]
}

test "the pieces of competing splits are named for both" {
  expect names("AA AA", [sketch(1, [0, 0], "00 11"), sketch(0, [0, 0], "01 01")])
    == ["ann1a+bo1a", "ann1b+bo1a", "ann1a+bo1b", "ann1b+bo1b"]
}

test "parts of one intersection are told apart by their first cells" {
  expect names("AAA AAA", [sketch(0, [0, 0], "010 000"), sketch(1, [0, 0], "000 111")])
    == ["ann1a+bo1a@a1", "ann1b", "ann1a+bo1a@c1", "bo1b"]
}

test "the same split, made twice, gives one set of names" {
  expect names("AA", [sketch(0, [0, 0], "01"), sketch(1, [0, 0], "01")]) == ["bo1a", "bo1b"]
}

test "a stand whose combination was refused gets its old name back" {
  entries = [sketch(0, [0, 0], "01 .."), sketch(0, [1, 0], "0. 00"), sketch(1, [1, 0], ".0 00")]
  expect names("AA BB", entries) == ["ann2", "ann1b"]
}

test "a stand isn't named for an overlap that only has the same size" {
  // ann1a and bo1a share a1 and c1, and cy's combination joins c1 to d1.
  var log = Log(3)
  for author, picture in ["010. 000.", "000. 111.", "0000 000."] {
    log.add(sketch(author, [0, 0, 0], picture))
  }

  atlas = Atlas.of(Frozen.of(estate_of(["ann", "bo", "cy"], "AAAB AAAC")), log)
  expect atlas.stands.cells[2] == [2, 3] and atlas.spellings[2] == "ann1a+bo1a+cy1@c1"
}
