import ./crew { Crew }
import ./sketches { estate_of, marks, planting, thinning }

test "each edit is confirmed, and the report follows a split that met a combination" {
  var crew = Crew(Frozen.of(estate_of(["ann", "bo"], "AAB AAB AAB")), 1)
  entries = [
    crew.make(0, :split(:named("A"), marks([0, 1]))),
    crew.make(0, planting("ann1b")),
    crew.make(1, :combine([:named("A"), :named("B")])),
    crew.make(1, thinning("bo1")),
  ]
  expect entries.map(entry => confirmation(crew.estate, entry)) == [
    "ann1: ann split A into ann1a, ann1b",
    "ann2: ann planted ann1b (4 cells)",
    "bo1: bo combined A, B into bo1",
    "bo2: bo thinned bo1 (9 cells)",
  ]

  _ = crew.sync([0, 1])
  atlas = crew.atlas(0)
  expect report(crew.estate, atlas) == """
        a   b   c
      ┌───────┬───┐
    1 │1/   / │2/ │
      ├───────┘   │
    2 │ *   *   / │
      │           │
    3 │ *   *   / │
      └───────────┘
    ^ planted   / thinned   * both   . untreated

    1. ann1a: 2 cells, 2 treated (0 planted, 2 thinned)
       work  bo2    2 of 2  bo thinned bo1
       from  bo1    2 of 2  bo combined A, B
       from  ann1a  2 of 2  ann split A
       from  A      2 of 2  surveyed

    2. ann1b+bo1@c1: 7 cells, 7 treated (4 planted, 7 thinned)
       work  bo2    7 of 7  bo thinned bo1
       work  ann2   4 of 7  ann planted ann1b
       from  bo1    7 of 7  bo combined A, B
       from  ann1b  4 of 7  ann split A
       from  A      4 of 7  surveyed
       from  B      3 of 7  surveyed

    The combination bo1 couldn't join stands 1, 2 across the boundary of ann1.

    """
}

test "a combination that happened isn't blamed for one beside it that didn't" {
  var crew = Crew(Frozen.of(estate_of(["ann", "bo"], "AAB AAC")), 1)
  _ = crew.make(0, :split(:named("A"), marks([0, 1])))
  _ = crew.make(0, :combine([:named("ann1a"), :named("B")]))
  _ = crew.make(1, :combine([:named("A"), :named("C")]))
  _ = crew.sync([0, 1])

  atlas = crew.atlas(0)
  expect atlas.stands.owner == [0, 0, 0, 1, 1, 1]
  expect refusal_notes(crew.estate, atlas)
    == ["The combination bo1 couldn't join stands 1, 2 across the boundary of ann1."]
}

test "a naming has a row under each stand that has some of its cells, between work and ancestors" {
  var crew = Crew(Frozen.of(estate_of(["ann", "bo"], "AAAB")), 1)
  _ = crew.make(0, :name(:named("A"), "Oak"))
  _ = crew.make(0, :name(:named("B"), "Elm"))
  _ = crew.make(1, :split(:named("A"), marks([0])))
  _ = crew.make(1, :combine([:named("bo1b"), :named("B")]))
  _ = crew.make(1, planting("bo2"))
  _ = crew.sync([0, 1])

  atlas = crew.atlas(0)
  expect report(crew.estate, atlas).lines()[6..] == [
    "1. bo1a: 1 cell, 0 treated",
    "   name  ann1  1 of 1  ann named A Oak",
    "   from  bo1a  1 of 1  bo split A",
    "   from  A     1 of 1  surveyed",
    "",
    "2. bo2: 3 cells, 3 treated (3 planted, 0 thinned)",
    "   work  bo3   3 of 3  bo planted bo2",
    "   name  ann2  1 of 3  ann named B Elm",
    "   name  ann1  2 of 3  ann named A Oak",
    "   from  bo2   3 of 3  bo combined bo1b, B",
    "   from  bo1b  2 of 3  bo split A",
    "   from  A     2 of 3  surveyed",
    "   from  B     1 of 3  surveyed",
  ]
}

// The seasons' maps are too small for these two.
test "pieces after the 26th get names of their own, which the confirmation gives" {
  var crew = Crew(Frozen.of(estate_of(["ann"], "A".repeat(28))), 1)
  entry = crew.make(0, :split(:named("A"), marks(List.filled_by(14, half => Size(half * 2)))))
  names = "abcdefghijklmnopqrstuvwxyz".char_list().map(last => "ann1{last}") + ["ann1aa", "ann1ab"]
  expect crew.atlas(0).spellings == names
  expect confirmation(crew.estate, entry) == "ann1: ann split A into {names.join(", ")}"
}

test "areas of over a thousand cells are reported in full" {
  var crew = Crew(Frozen.of(estate_of(["ann"], "A".repeat(1100) + "B".repeat(1200))), 1)
  _ = crew.make(0, planting("A"))
  _ = crew.make(0, :combine([:named("A"), :named("B")]))
  atlas = crew.atlas(0)
  expect report(crew.estate, atlas).lines().last_items(5) == [
    "1. ann2: 2,300 cells, 1,100 treated (1,100 planted, 0 thinned)",
    "   work  ann1  1,100 of 2,300  ann planted A",
    "   from  ann2  2,300 of 2,300  ann combined A, B",
    "   from  A     1,100 of 2,300  surveyed",
    "   from  B     1,200 of 2,300  surveyed",
  ]
}
