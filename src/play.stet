// Carries out a script on a simulated crew, and tells what happens.
import random
import ./crew { Crew, Traffic }
import ./improvise { random_step }
import ./log { TabletId }
import ./report { confirmation, report }
import ./script { BadLine, Script, Step }

// Stops at the first edit that a tablet refuses, since later lines would rely on it.
pub fn play<E>(script: Script, seed: Int, say: fn(Str) fails E) {
  var crew = Crew(Frozen.of(script.estate), seed)

  // This is separate from the crew's generator, which only decides faults.
  var rng = random.stream(seed, 1)
  for (number, step) in script.steps {
    said = perform(edit crew, step, edit rng) catch mistake {
      fail BadLine { number, reason: mistake.message() }
    }

    say(said)
  }
}

// Returns the lines to print.
pub fn perform(edit crew: Crew, step: Step, edit rng: random.Rng) -> Text {
  match step {
    :make(id, change) => {
      entry = crew.make(id, change)
      "{confirmation(crew.estate, entry)}\n"
    }
    :crash(id, none) => {
      crew.crash(id)
      "{crew.estate.tablets[id]} crashes, and restarts with {entries_held(crew, id)}\n"
    }
    :crash(id, some(change)) => {
      survived = crew.crash_during(id, change)
      "{crew.estate.tablets[id]} crashes while saving, and {fate_of_edit(crew, id, survived)}\n"
    }
    :show(id) => {
      atlas = crew.atlas(id)
      heading = "The map on {crew.estate.tablets[id]}'s tablet, from {entries_held(crew, id)}"
      "\n{heading}\n\n{report(crew.estate, atlas)}\n"
    }
    :faults(faults) => {
      crew.faults = faults
      ""
    }
    :sync(group, max_ticks) => {
      traffic = crew.sync(group, max_ticks)
      "{sync_summary(crew, group, traffic)}\n"
    }
    :improvise(count) => {
      var said = ""
      for _ in 0..count {
        next = random_step(edit crew, edit rng)
        said.add(perform(edit crew, next, edit rng))
      }

      said
    }
  }
}

fn entries_held(crew: Crew, id: TabletId) -> Text {
  crew.log(id).tally().sum().with_noun("entry", "entries")
}

fn fate_of_edit(crew: Crew, id: TabletId, survived: Bool) -> Text {
  if not survived { return "the edit is lost" }
  entry = crew.log(id).by_author[id].last() else panic("the edit that survived is in the log")
  "the edit survives as {confirmation(crew.estate, entry)}"
}

fn sync_summary(crew: Crew, group: [TabletId], traffic: Traffic) -> Text {
  names = group.map(id => crew.estate.tablets[id]).join(", ")
  outcome = if crew.agree(group) { "agreed" } else { "cut short" }
  "sync {names}: {outcome} after {traffic.ticks.with_noun("tick", "ticks")}"
    + " ({traffic.sent} sent, {traffic.lost} lost, {traffic.repeated} repeated,"
    + " {traffic.crashes.with_noun("crash", "crashes")})"
}
