// Carries out a script on a simulated crew, and tells what happens.
import random
import ./crew { Crew, Traffic }
import ./edits { Mistake }
import ./improvise { random_step }
import ./ledger { Ledger }
import ./log { TabletId }
import ./report { confirmation, ledger_report, report }
import ./script { BadLine, Script, Step }

// Stops at the first edit that a tablet refuses, since later lines would rely on it.
pub fn play<E>(script: Script, seed: Int, say: fn(Str) fails E) {
  var crew = Crew(Frozen.of(script.estate), seed)

  // This is separate from the crew's generator, which only decides faults.
  var rng = random.stream(seed, 1)
  for (number, step) in script.steps {
    perform(edit crew, step, edit rng, say) catch Mistake(mistake) {
      fail BadLine { number, reason: mistake.message() }
    }
  }
}

// Each step's lines are said as soon as it's over, so nobody has to wait for a long season to end.
pub fn perform<E>(edit crew: Crew, step: Step, edit rng: random.Rng, say: fn(Str) fails E) {
  // A crash that loses nothing prints the same as no crash, so no output shows that it happened.
  claim if step is :crash(id, none) { Crew.crash(_, id) called } except [say]

  match step {
    :make(id, change) => {
      entry = crew.make(id, change)
      say("{confirmation(crew.estate, entry)}\n")
    }
    :crash(id, none) => {
      crew.crash(id)
      say("{crew.estate.tablets[id]} crashes, and restarts with {entries_held(crew, id)}\n")
    }
    :crash(id, some(change)) => {
      survived = crew.crash_during(id, change)
      fate = fate_of_edit(crew, id, survived)
      say("{crew.estate.tablets[id]} crashes while saving, and {fate}\n")
    }
    :show(id) => {
      atlas = crew.atlas(id)
      heading = "The map on {crew.estate.tablets[id]}'s tablet, from {entries_held(crew, id)}"
      say("\n{heading}\n\n{report(crew.estate, atlas)}\n")
    }
    :ledger(id, period) => {
      atlas = crew.atlas(id)
      dates = period.map(days => "from {days.first} to {days.last}") else "for all dates"
      heading = "The ledger on {crew.estate.tablets[id]}'s tablet, {dates}"
      say("\n{heading}\n{ledger_report(crew.estate, atlas, Ledger.of(atlas, period))}\n")
    }
    :faults(faults) => crew.faults = faults
    :sync(group, max_ticks) => {
      traffic = crew.sync(group, max_ticks)
      say("{sync_summary(crew, group, traffic)}\n")
    }
    :improvise(count) => for _ in 0..count {
      next = random_step(edit crew, edit rng)
      perform(edit crew, next, edit rng, say)
    }
  }
}

fn entries_held(crew: Crew, id: TabletId) -> Text {
  crew.log(id).tally().sum().with_noun("entry", "entries")
}

fn fate_of_edit(crew: Crew, id: TabletId, survived: Bool) -> Text {
  if not survived { return "the edit is lost" }
  entry = crew.log(id).by_author[id].last() else panic("the edit that survived is in the log")
  "the edit survives as {confirmation(crew.estate, entry)}"
}

fn sync_summary(crew: Crew, group: [TabletId], traffic: Traffic) -> Text {
  names = group.map(id => crew.estate.tablets[id]).join(", ")
  outcome = if crew.agree(group) { "agreed" } else { "cut short" }
  "sync {names}: {outcome} after {traffic.ticks.with_noun("tick", "ticks")}"
    + " ({traffic.sent} sent, {traffic.lost} lost, {traffic.repeated} repeated,"
    + " {traffic.crashes.with_noun("crash", "crashes")})"
}
