import ./sketches { estate_of }

const storm = Faults { loss: 50, delay: 50, repeat: 30, crash: 20 }

fn crew_of_three(seed: Int) -> Crew {
  Crew(Frozen.of(estate_of(["ann", "bo", "cy"], "AAB AAB")), seed)
}

test "three foresters edit the same stand at once, and sync through a storm" {
  var crew = crew_of_three(each(0..50))
  crew.faults = storm
  _ = crew.make(0, :split(:named("A"), [0, 3]))
  _ = crew.make(1, :split(:named("A"), [0, 1]))
  _ = crew.make(2, :combine([:named("A"), :named("B")]))
  _ = crew.sync(crew.everyone())

  for id in 0..3 {
    expect crew.atlas(id).names == ["ann1a+bo1a", "ann1b+bo1a+cy1@b1", "ann1a+bo1b", "ann1b+bo1b"]
  }
}

test "an edit travels through a third tablet, and only to those in range" {
  var crew = crew_of_three(1)
  _ = crew.make(0, :treat(:planting, :named("B")))
  _ = crew.sync([0, 1])
  expect crew.log(2).tally() == [0, 0, 0]

  _ = crew.sync([1, 2])
  expect crew.log(2) == crew.log(0)
}

test "a sync can be cut short, and every kind of fault happens" {
  var crew = crew_of_three(1)
  crew.faults = storm
  for _ in 0..40 { _ = crew.make(0, :treat(:thinning, :named("A"))) }
  expect crew.sync([0, 1], max_ticks: 2).ticks == 2 and not crew.agree([0, 1])

  traffic = crew.sync([0, 1])
  expect crew.agree([0, 1]) and traffic.lost > 0 and traffic.repeated > 0 and traffic.crashes > 0
}

test "an edit that a crash interrupts happens wholly or not at all" {
  var outcomes = Set<Bool>()
  for seed in 0..40 {
    var crew = crew_of_three(seed)
    survived = crew.crash_during(0, :combine([:named("A"), :named("B")]))
    outcomes.add(survived)
    expect crew.atlas(0).names.join(" ") == if survived { "ann1" } else { "A B" }
  }

  expect outcomes.size == 2
}
