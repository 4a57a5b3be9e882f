// Plays whole seasons of edits, syncs and crashes, and checks the rules in NOTES.md after each
// step.
import random
import time { Date }
import ./crew { Crew, Faults }
import ./edits { Edit, Mistake }
import ./estate { ProperName }
import ./grid { Rectangle }
import ./improvise { random_edit }
import ./log { Tally, Treatment }
import ./model { Model, View, bearers_of, check_own_edit, stand_called }
import ./model_borders { check_borders }
import ./model_names { check_names }
import ./model_report { check_ledger, check_report }
import ./play { perform }
import ./records { Ground, Period, ancestry }
import ./sketches { estate_of, planting }

// The history has the model's order, and each entry saw just what its author's tablet then held.
fn check_history(model: Model, known: Set<Int>, crew: Crew, id: Size) {
  entries = crew.log(id).history()
  order = model.history(known)
  expect entries.map(entry => crew.estate.entry_name(entry))
    == order.map(at => model.deeds[at].name)
  for position, entry in entries {
    seen = model.deeds[order[position]].seen
    expect entries.map(other => entry.saw(other)) == order.map(at => seen.has(at))
  }
}

fn check_records(model: Model, known: Set<Int>, edit crew: Crew, id: Size) {
  atlas = crew.atlas(id)
  ground = Ground.of(atlas.layers.history, model.survey.size)
  standing = model.standing_work(known)
  for cell in model.cells() {
    jobs =
      known.filter(at => model.deeds[at].work is not none and model.deeds[at].shapes[0].has(cell))
    expect ground.work_on[cell].size == jobs.size
    for treatment in Treatment.all {
      expect ground.has_had(Size(cell), [treatment])
        == standing.any(deed => deed.work == treatment and deed.shapes[0].has(cell))
    }
  }

  for cells in atlas.stands.cells {
    var shares = List<Int>()
    for at in known {
      if model.deeds[at].work is not none { continue }
      for shape in model.deeds[at].shapes { shares.push(cells.count(cell => shape.has(cell))) }
    }

    for letter in Set.of(model.survey.bytes) {
      shares.push(cells.count(cell => model.survey[cell] == letter))
    }

    expect ancestry(crew.estate, atlas, cells).map(share => Int(share.cells)).sorted()
      == shares.filter(share => share > 0).sorted()
  }
}

fn view_of(edit crew: Crew, id: Size) -> View {
  atlas = crew.atlas(id)
  expect Set.of(atlas.spellings).size == atlas.spellings.size
  atlas.stands.owner.map(stand => atlas.spellings[stand])
}

// There are few enough of these for ties to be common.
const days: List<Text> = [
  "0999-06-15", "2025-12-31", "2026-01-01", "2026-02-10", "2026-10-02", "2026-12-31", "2027-01-01",
]

fn date_of(day: Str) -> Date { Date.parse(day) else panic("the seasons' days are real") }

// Checks the ledger for all dates, and for a period.
fn check_ledgers(model: Model, known: Set<Int>, edit crew: Crew, id: Size) {
  // The season's own generator is left alone, so that checking doesn't change what happens.
  var rng = random.new(known.size)
  ends = [days[rng.below(days.size)], days[rng.below(days.size)]].sorted()
  periods: List<(Text, Text)?> = [none, (ends[0], ends[1])]
  for period in periods {
    asked = period.map(((first, last)) => Period { first: date_of(first), last: date_of(last) })
    var said = ""
    perform(edit crew, :ledger(id, asked), edit rng, lines => said.add(lines))
    check_ledger(model, known, view_of(edit crew, id), period, said.trim().lines()[1..])
  }
}

// `improvise` only records undated work on whole stands, so the other records are made up here.
fn random_record(view: View, edit rng: random.Rng) -> Edit {
  cell = Size(rng.below(view.size))
  var marked = List<Rectangle>()
  for at in 0..rng.below(4) {
    corner = if at == 0 { cell } else { Size(rng.below(view.size)) }
    marked.push(Rectangle { corner, opposite: Size(rng.below(view.size)) })
  }

  date = if rng.chance(0.3) { none } else { Date.parse(days[rng.below(days.size)]) }
  :treat(if rng.chance(0.5) { :planting } else { :thinning }, :at(cell), marked, date)
}

// Keeps to the first few records, so that foresters often correct the same one at the same time.
fn random_correction(model: Model, known: Set<Int>, edit rng: random.Rng) -> Edit? {
  records = known.keys().filter(at => model.deeds[at].work is not none)
  if records.is_empty() { return none }

  record = model.deeds[records[rng.below(min(records.size, 3))]]
  :correct(if model.strikes_of(known, record).is_empty() { :strike } else { :restore }, record.name)
}

// There are few of these, and some are in the surveys, so that stands often get the same one.
const given_names: List<ProperName> = ["Oak", "Elm", "A", "B"]

// Gives none if the tablet refuses the name, which it does just when another stand has it.
fn random_naming(edit crew: Crew, id: Size, view: View, edit rng: random.Rng) -> Edit? {
  cell = Size(rng.below(view.size))
  name = given_names[rng.below(given_names.size)]
  if bearers_of(view, name).all(shown => shown == view[cell]) { return :name(:at(cell), name) }

  expect crew.make(id, :name(:at(cell), name)) fails Mistake.name_taken(name)
  none
}

// Work is never recorded on one of several stands that were given the name that's asked for.
fn check_shared_names(model: Model, edit crew: Crew, id: Size, view: View) {
  for name in given_names {
    bearers = bearers_of(view, name)
    if bearers.size < 2 { continue }

    if bearers.has(name) {
      expect stand_called(view, name) == model.surveyed(name)
    } else {
      var refusal = ""
      _ = crew.make(id, planting(name)) catch mistake { refusal = mistake.message() }
      expect refusal.ends_with(": {bearers.join(", ")}")
    }
  }
}

// What most of a season's edits are about.
type Focus = redrawing | record_keeping | naming

// The real crew, and the model of what it has done.
type Season {
  crew: Crew,
  model: Model,
  focus: Focus,
  rng: random.Rng,
  shown: Map<Tally, (View, Text)> = Map(),  // the map and report that each tally first gave
}

fn Season.new(survey: Str, seed: Int, focus: Focus) -> Season {
  var crew = Crew(Frozen.of(estate_of(["ann", "bo", "cy", "dee"], survey)), seed)
  crew.faults = Faults { loss: 30, delay: 40, repeat: 20, crash: 15 }
  model = Model {
    crew: ["ann", "bo", "cy", "dee"],
    width: crew.estate.grid().width,
    survey: survey.replace(" ", ""),
  }

  Season { crew, model, focus, rng: random.stream(seed, 1) }
}

fn Season.take_random_step(edit self, id: Size) {
  if @rng.chance(0.3) {
    group = @rng.sample(@crew.everyone(), Size(@rng.between(2, 4)))
    _ = @crew.sync(group, Size(@rng.between(1, 12)))
  } else if @rng.chance(0.1) {
    @crew.crash(id)
  } else {
    change = @pick_edit(id)
    @carry_out(id, change)
  }
}

fn Season.known_to(self, id: Size) -> Set<Int> { @model.known(@crew.log(id).tally()) }

fn Season.pick_edit(edit self, id: Size) -> Edit {
  view = view_of(edit @crew, id)
  if @focus == :naming and @rng.chance(0.6) {
    random_naming(edit @crew, id, view, edit @rng) else random_record(view, edit @rng)
  } else if @focus == :record_keeping and @rng.chance(0.8) {
    known = @known_to(id)
    correction = if @rng.chance(0.6) { random_correction(@model, known, edit @rng) } else { none }
    correction else random_record(view, edit @rng)
  } else {
    random_edit(@crew.atlas(id), edit @rng)
  }
}

// Now and then the power fails as the edit is saved. The model only hears of one that survives.
fn Season.carry_out(edit self, id: Size, change: Edit) {
  before = view_of(edit @crew, id)
  deed = @model.deed(id, @known_to(id), before, change)
  if @rng.chance(0.2) {
    if not @crew.crash_during(id, change) { return }
  } else {
    _ = @crew.make(id, change)
  }

  check_own_edit(deed, before, view_of(edit @crew, id))
  @model.deeds.push(deed)
}

// Nothing is forgotten or made up. `held` is the tablet's tally from before the step.
fn Season.check_entries(self, id: Size, held: Tally) {
  tally = @crew.log(id).tally()
  expect every author, count in held { tally[author] >= count }
  expect tally[id] == @model.deeds.count(deed => deed.author == id)
  for author, entries in @crew.log(id).by_author {
    expect entries == @crew.log(author).by_author[author][..entries.size]
  }
}

// The same entries always give the same map, so the model is only asked the first time.
fn Season.check_map(edit self, id: Size) {
  tally = @crew.log(id).tally()
  view = view_of(edit @crew, id)
  var said = ""
  perform(edit @crew, :show(id), edit @rng, lines => said.add(lines))
  (heading, some(report)) = said.trim_start().cut('\n') else panic("a map has a heading")
  expect heading.starts_with("The map on {@model.crew[id]}'s tablet, from {tally.sum()} ")
  if @shown.get(tally) is some(earlier) {
    expect view == earlier.0 and report == earlier.1
  } else {
    check_against(@model, edit @crew, id, view, report)
    @shown[tally] = (view, report)
  }
}

fn check_against(model: Model, edit crew: Crew, id: Size, view: View, report: Str) {
  known = model.known(crew.log(id).tally())
  check_history(model, known, crew, id)
  model.check_stands(known, view)
  check_borders(model, known, view)
  check_names(model, known, view)
  check_shared_names(model, edit crew, id, view)
  check_records(model, known, edit crew, id)
  check_report(model, known, view, report)
  check_ledgers(model, known, edit crew, id)
}

// Takes this many random steps and then syncs everyone, checking every tablet each time.
fn play_season(survey: Str, seed: Int, steps: Int, focus: Focus = :redrawing) {
  var season = Season(survey, seed, focus)
  everyone = season.crew.everyone()
  for step in 0..=steps {
    id = Size(season.rng.below(everyone.size))
    held = everyone.map(each => season.crew.log(each).tally())
    if step < steps {
      season.take_random_step(id)
    } else {
      _ = season.crew.sync(everyone)
      expect season.known_to(id).size == season.model.deeds.size
    }

    for tablet in everyone {
      season.check_entries(tablet, held[tablet])
      season.check_map(tablet)
    }
  }
}

test "the rules hold all season" {
  set_time_limit(120s)
  play_season(
    each("A", "AABBCC", "AAAA AAAA AAAA", "AABB AABB CCCD CEED", "AAAAA ABBCA AAAAA"),
    each(0..40),
    50,
  )
}

test "the rules hold all through a long season" {
  set_time_limit(120s)
  play_season("AAABBB AAABBB CCCCDD CCCCDD", each(0..3), 300)
}

test "the rules hold through a season of record-keeping" {
  set_time_limit(120s)
  play_season(each("A", "AABBCC", "AABB AABB CCCD CEED"), each(0..20), 70, :record_keeping)
}

test "the rules hold through a season of naming" {
  set_time_limit(120s)
  play_season(each("A", "ABC", "AABBCC", "AB CD", "AABB AABB CCCD CEED"), each(0..20), 70, :naming)
}

// A drawing beside some named ground makes it a stand again, after its name was used elsewhere.
test "the rules hold when named ground comes back without being drawn over" {
  play_season("AABB AABB CCCD CEED", 1193, 70, :naming)
}
