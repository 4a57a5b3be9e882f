import ./crew { Crew }
import ./sketches { estate_of, marks, planting, thinning }

// Ann plants A twice and thins C. Bo, unaware, combines A and B and splits off the top row.
fn crew_after_a_redrawing() -> Crew {
  var crew = Crew(Frozen.of(estate_of(["ann", "bo"], "AAB ACB")), 1)
  _ = crew.make(0, planting("A"))
  _ = crew.make(0, planting("A"))
  _ = crew.make(0, thinning("C"))
  _ = crew.make(1, :combine([:named("A"), :named("B")]))
  _ = crew.make(1, :split(:named("bo1"), marks([0, 1, 2])))
  _ = crew.sync([0, 1])
  crew
}

test "work follows its ground into stands that its forester never saw" {
  var crew = crew_after_a_redrawing()
  atlas = crew.atlas(0)
  ground = Ground.of(atlas.layers.history, 6)
  stands = atlas.stands.cells

  expect atlas.spellings == ["bo2a", "bo2b", "C", "bo2c"]
  expect stands.map(cells => ground.treated_area(cells, [:planting])) == [2, 1, 0, 0]
  expect stands.map(cells => ground.treated_area(cells, Treatment.all)) == [2, 1, 1, 0]
  expect ground.jobs(stands[0]) == [Share { of: 2, cells: 2 }, Share { of: 0, cells: 2 }]
}

test "a piece only descends from the stands whose ground it has" {
  var crew = crew_after_a_redrawing()
  atlas = crew.atlas(0)
  expect ancestry(crew.estate, atlas, [5]).map(share => share.of)
    == [:drawn(Shape { entry: 3, piece: 2 }), :drawn(Shape { entry: 1, piece: 0 }), :surveyed(1)]
  expect ancestry(crew.estate, atlas, [0, 1, 2]).map(share => share.cells) == [3, 3, 2, 1]
}
