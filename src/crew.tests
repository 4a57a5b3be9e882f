import ./sketches { estate_of, marks, planting, thinning }

const storm = Faults { loss: 50, delay: 50, repeat: 30, crash: 20 }

fn crew_of_three(seed: Int) -> Crew {
  Crew(Frozen.of(estate_of(["ann", "bo", "cy"], "AAB AAB")), seed)
}

test "three foresters edit the same stand at once, and sync through a storm" {
  var crew = crew_of_three(each(0..50))
  crew.faults = storm
  _ = crew.make(0, :split(:named("A"), marks([0, 3])))
  _ = crew.make(1, :split(:named("A"), marks([0, 1])))
  _ = crew.make(2, :combine([:named("A"), :named("B")]))
  _ = crew.sync(crew.everyone())

  for id in 0..3 {
    expect crew.atlas(id).spellings
      == ["ann1a+bo1a", "ann1b+bo1a+cy1@b1", "ann1a+bo1b", "ann1b+bo1b"]
  }
}

test "an edit travels through a third tablet, and only to those in range" {
  var crew = crew_of_three(1)
  _ = crew.make(0, planting("B"))
  _ = crew.sync([0, 1])
  expect crew.log(2).tally() == [0, 0, 0]

  _ = crew.sync([1, 2])
  expect crew.log(2) == crew.log(0)
}

test "a sync can be cut short, and every kind of fault happens" {
  var crew = crew_of_three(1)
  crew.faults = storm
  for _ in 0..40 { _ = crew.make(0, thinning("A")) }
  expect crew.sync([0, 1], max_ticks: 2).ticks == 2 and not crew.agree([0, 1])

  traffic = crew.sync([0, 1])
  expect crew.agree([0, 1]) and traffic.lost > 0 and traffic.repeated > 0 and traffic.crashes > 0
}

test "an edit that a crash interrupts happens wholly or not at all" {
  var outcomes = Set<Bool>()
  for seed in 0..40 {
    var crew = crew_of_three(seed)
    survived = crew.crash_during(0, :combine([:named("A"), :named("B")]))
    outcomes.add(survived)
    expect crew.atlas(0).spellings.join(" ") == if survived { "ann1" } else { "A B" }
  }

  expect outcomes.size == 2
}

test "a mistake is still refused when the power is about to fail" {
  var crew = crew_of_three(1)
  expect crew.crash_during(0, planting("C")) fails Mistake.unknown_stand("C")
  expect crew.make(0, planting("B")).index() == 0
}

// The seasons would pass on a perfect radio too, so these make sure that the faults are real.
test "each fault of the radio happens about as often as it's set to" {
  fault = each("loss", "delay", "repeat")
  var crew = crew_of_three(1), traffic = Traffic {}
  crew.faults = match fault {
    "loss" => Faults { loss: 30 }
    "delay" => Faults { delay: 30 }
    else => Faults { repeat: 30 }
  }

  // These questions need no answer, so nothing else is sent.
  for _ in 0..1000 {
    crew.send(Packet { from: 0, to: 1, message: :question([0, 0, 0]) }, edit traffic)
  }

  lost = 1000 - crew.in_flight.size
  crew.deliver([0, 1], edit traffic)
  waiting = crew.in_flight.size

  expect traffic.sent == 1000 and traffic.lost == lost
  expect traffic.repeated == if fault == "repeat" { waiting } else { 0 }
  (struck, spared) = if fault == "loss" { (lost, waiting) } else { (waiting, lost) }
  expect 250 <= struck <= 350 and spared == 0
}

// Ann makes two entries, and answers bo with them.
fn answer_from_ann(edit crew: Crew) -> Packet {
  entries = ["A", "B"].map(name => crew.make(0, planting(name)))
  Packet { from: 0, to: 1, message: :answer(copy entries) }
}

test "a crash can tear the write of an entry that has just arrived" {
  var kept = Set<Size>()
  for seed in 0..40 {
    var crew = crew_of_three(seed), traffic = Traffic {}
    crew.faults = Faults { crash: 99 }
    crew.arrive(answer_from_ann(edit crew), edit traffic)
    if traffic.crashes == 1 { kept.add(crew.log(1).tally()[0]) }
  }

  expect kept == Set.of([0, 1])
}

test "a message in flight waits until the same two tablets meet" {
  var crew = crew_of_three(1), traffic = Traffic {}
  crew.send(answer_from_ann(edit crew), edit traffic)
  crew.deliver([0, 2], edit traffic)
  crew.deliver([1, 2], edit traffic)
  expect crew.log(1).tally() == [0, 0, 0]

  crew.deliver([0, 1], edit traffic)
  expect crew.log(1).tally() == [2, 0, 0]
}
