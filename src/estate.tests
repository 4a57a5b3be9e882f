test "a surveyed stand has to be connected" {
  grid = Grid { width: 2, height: 2 }
  expect Estate(["ann"], grid, ["B", "B", "B", "A"]).survey_names == ["B", "A"]
  expect Estate(["ann"], grid, ["A", "B", "C", "A"]) fails DisconnectedStand { stray: 3 }
}
