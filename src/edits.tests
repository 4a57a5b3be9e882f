import ./log { Log }
import ./sketches { estate_of, marks, sketch }

fn act(change: Edit) -> Act {
  estate = Frozen.of(estate_of(["ann"], "AAAB CCDB"))
  act_for(estate, Atlas.of(estate, Log(1)), change)
}

fn draws(change: Edit, picture: Str) -> Bool {
  act(change) is :drawing(made)
    and sketch(0, [0], picture).act is :drawing(expected)
    and (made.piece, made.piece_sizes) == (expected.piece, expected.piece_sizes)
}

test "a split makes a piece of each patch, and ignores marks outside the stand" {
  expect draws(:split(:named("A"), marks([2, 3, 6])), "001. ....")
  expect draws(:split(:at(0), marks([1])), "012. ....")
}

test "a split's rectangles can overlap, and reach outside the stand" {
  marked = [Rectangle { corner: 7, opposite: 2 }, Rectangle { corner: 1, opposite: 2 }]
  expect draws(:split(:named("A"), marked), "011. ....")
}

test "a combination can reach a stand through another" {
  expect draws(:combine([:named("B"), :named("C"), :at(6)]), "...0 0000")
}

test "work is recorded on the cells that the forester sees" {
  expect act(:treat(:thinning, :at(7), [], none))
    == :work(Work { treatment: :thinning, stand: "B", cells: [3, 7] })
}

test "marked work needn't be connected, and has each of the stand's marked cells once" {
  marked = [Rectangle { corner: 7, opposite: 2 }] + marks([0, 2, 0])
  expect act(:treat(:planting, :named("A"), marked, none))
    == :work(Work { treatment: :planting, stand: "A", cells: [0, 2] })
}

test "unlike a split, work can mark all of its stand" {
  expect act(:treat(:planting, :named("A"), [Rectangle { corner: 0, opposite: 7 }], none))
    == act(:treat(:planting, :named("A"), [], none))
}

test "a name is given to the cells that the forester sees" {
  expect act(:name(:at(7), "Oak")) == :naming(Naming { name: "Oak", stand: "B", cells: [3, 7] })
}

test "edits that make no sense are refused" {
  expect act(:treat(:planting, :named("E"), [], none)) fails Mistake.unknown_stand("E")
  expect act(:treat(:planting, :named("A"), marks([3, 4]), none)) fails Mistake.nothing_marked("A")
  expect act(:name(:named("E"), "Oak")) fails Mistake.unknown_stand("E")
  expect act(:split(:named("A"), marks([3]))) fails Mistake.one_side_only("A")
  expect act(:split(:named("A"), marks([0, 1, 2]))) fails Mistake.one_side_only("A")
  expect act(:combine([:named("A"), :at(1)])) fails Mistake.too_few_stands
  expect act(:combine([:named("B"), :named("C")])) fails Mistake.not_adjoining
}
