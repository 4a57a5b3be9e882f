import ./crew { Faults }
import ./playback { printed }
import ./script { parse }

const opening = "tablets ann bo cy\nrow A A A B\n"

data OutputLost {}

fn played(steps: Str, seed: Int = 1) -> List<Text> {
  printed(opening + steps, seed).lines().map(line => copy line)
}

test "a sync of two tablets leaves out the third, and agrees without it" {
  lines = played("ann: plant A\nsync ann bo\nbo: crash\ncy: crash")
  expect lines[1].starts_with("sync ann, bo: agreed after ")
  expect lines[2..]
    == ["bo crashes, and restarts with 1 entry", "cy crashes, and restarts with 0 entries"]
}

test "an edit that survives a crash is confirmed by its own name, with all its pieces" {
  fates = List.filled_by(20, seed => played("bo: plant B\nbo: crash during split A b1", seed)[1])
  expect Set.of(fates) == Set.of([
    "bo crashes while saving, and the edit is lost",
    "bo crashes while saving, and the edit survives as bo2: bo split A into bo2a, bo2b, bo2c",
  ])
}

test "a record's date is confirmed, saved with it and shown" {
  lines = played("ann: plant A b1:d1 on 2026-04-02\nann: crash\nann: show")
  expect lines[0] == "ann1: ann planted A on 2026-04-02 (2 cells)"
  expect lines.has("   work  ann1  2 of 3  ann planted A on 2026-04-02")
}

test "a struck record gives no area and no mark, but is still listed" {
  lines =
    played("ann: plant A\nann: thin A b1\nsync\ncy: strike ann1\nbo: strike ann1\nsync\nann: show")
  expect lines[3..5] == ["cy1: cy struck ann1", "bo1: bo struck ann1"]
  expect lines.has("1 │1.   /   . │2. │")
  expect lines.last_items(8)[..4] == [
    "1. A: 3 cells, 1 treated (0 planted, 1 thinned)",
    "   work  ann2  1 of 3  ann thinned A",
    "   work  ann1  3 of 3  ann planted A (struck by bo1, cy1)",
    "   from  A     3 of 3  surveyed",
  ]
}

test "a strike or a restore needs a record of work that this tablet holds, in the other state" {
  (line, reason) = each(
    ("bo: strike ann1", "there's no record of work called ann1 on this tablet"),
    ("ann: strike ann3", "there's no record of work called ann3 on this tablet"),
    ("ann: strike ann4", "there's no record of work called ann4 on this tablet"),
    ("ann: restore ann4", "there's no record of work called ann4 on this tablet"),
    ("ann: strike ann5", "there's no record of work called ann5 on this tablet"),
    ("ann: strike ann01", "there's no record of work called ann01 on this tablet"),
    ("ann: strike dee1", "there's no record of work called dee1 on this tablet"),
    ("ann: strike ann2", "ann2 is already struck on this tablet"),
    ("ann: crash during strike ann2", "ann2 is already struck on this tablet"),
    ("ann: restore ann1", "ann1 isn't struck on this tablet"),
  )
  earlier = "ann: plant A\nann: thin B on 2026-01-01\nann: split A a1\nann: strike ann2\n"
  expect played(earlier + line) fails BadLine { number: 7, reason }
}

test "a restore that a crash interrupts happens wholly or not at all" {
  script = "bo: plant B\nbo: strike bo1\nbo: crash during restore bo1\nbo: show"
  fates = List.filled_by(20, seed => {
    lines = played(script, seed)
    (copy lines[2], lines.has("   work  bo1  1 of 1  bo planted B (struck by bo2)"))
  })

  expect Set.of(fates) == Set.of([
    ("bo crashes while saving, and the edit is lost", true),
    ("bo crashes while saving, and the edit survives as bo3: bo restored bo1", false),
  ])
}

test "a naming is a numbered edit, which is saved and synced, but isn't a record of work" {
  script = "ann: name @a1 Oak\nann: crash\nsync\nbo: crash\n"
  lines = played(script)
  expect lines[..2] == ["ann1: ann named A Oak", "ann crashes, and restarts with 1 entry"]
  expect lines[3] == "bo crashes, and restarts with 1 entry"
  expect played(script + "bo: strike ann1") fails BadLine {
    number: 7,
    reason: "there's no record of work called ann1 on this tablet",
  }
}

test "a naming that a crash interrupts happens wholly or not at all" {
  fates = List.filled_by(20, seed => {
    lines = played("bo: crash during name B Oak\nbo: plant @d1", seed)
    lines.join(" / ")
  })

  expect Set.of(fates) == Set.of([
    "bo crashes while saving, and the edit is lost / bo1: bo planted B (1 cell)",
    "bo crashes while saving, and the edit survives as bo1: bo named B Oak"
      + " / bo2: bo planted Oak (1 cell)",
  ])
}

test "each fault that a script names is set, and lasts until the next such line" {
  script = parse(opening + "faults loss 1 delay 2 repeat 3 crash 4\nfaults delay 5")
  var crew = Crew(Frozen.of(script.estate), 1), rng = random.new(1)
  perform(edit crew, script.steps[0].1, edit rng, _ => {})
  expect crew.faults == Faults { loss: 1, delay: 2, repeat: 3, crash: 4 }

  perform(edit crew, script.steps[1].1, edit rng, _ => {})
  expect crew.faults == Faults { delay: 5 }
}

test "a sync's summary gives each count its own label" {
  crew = Crew(Frozen.of(parse(opening).estate), 1)
  traffic = Traffic { ticks: 1, sent: 2, lost: 3, repeated: 4, crashes: 5 }
  expect sync_summary(crew, [2, 0], traffic)
    == "sync cy, ann: agreed after 1 tick (2 sent, 3 lost, 4 repeated, 5 crashes)"
}

test "improvise takes as many steps as it's asked to" {
  count = each(0, 1, 30)
  expect played("improvise {count}").size == count
}

test "an improvised season is told as it goes, and stops once its output is lost" {
  var told = List<Text>()
  expect play(parse(opening + "improvise 300"), 1, said => {
    told.push(said)
    if told.size == 3 { fail OutputLost {} }
  }) fails OutputLost {}

  expect told.map(said => said.lines().size) == [1, 1, 1]
}

type Few = Int where 0 <= it <= 9
type Line = plant | crash | crash_during | show | ledger | faults | sync | improvise(Few)

test "each step of any script is told by itself" (lines: List<Line>) {
  var script = "", steps = 0
  for line in lines {
    steps += match line {
      :improvise(count) => count
      :faults => 0  // This has nothing to tell.
      else => 1
    }

    script.add(match line {
      :plant => "ann: plant @a1\n"
      :crash => "bo: crash\n"
      :crash_during => "cy: crash during thin @d1\n"
      :show => "bo: show\n"
      :ledger => "ann: ledger 2026\n"
      :faults => "faults loss 20\n"
      :sync => "sync\n"
      :improvise(count) => "improvise {count}\n"
    })
  }

  var told = 0
  play(parse(opening + script), 1, said => {
    told += 1
    expect said.lines().size <= 1
      or said.starts_with("\nThe map on ")
      or said.starts_with("\nThe ledger on ")
  })

  expect told == steps
}
