// Plays whole seasons of edits, syncs and crashes, and checks the rules in NOTES.md after each
// step. The model is a plain list of what each forester did and had seen. It shares no logic with
// the code.
import random
import ./crew { Crew, Faults }
import ./edits { Choice, Edit }
import ./improvise { random_edit }
import ./log { Treatment }
import ./records { Ground, ancestry }
import ./sketches { estate_of }

// `seen` has positions in the season's list of deeds. Work has one shape, and draws nothing.
data Deed { author: Int, seen: Set<Int>, shapes: List<Set<Int>>, work: Treatment? }

// What one tablet shows: the name of each cell's stand.
type View = List<Text>

type Model { width: Int, survey: Text, deeds: List<Deed> = [] }

fn Model.cells(self) -> List<Int> { List.filled_by(@survey.size, cell => cell) }

fn Model.touch(self, a: Int, b: Int) -> Bool {
  (a % @width - b % @width).abs() + (a / @width - b / @width).abs() == 1
}

// The cells that can be reached from `start` by steps that `may_step` allows.
fn Model.reach(self, start: Int, may_step: fn(Int, Int) -> Bool) -> Set<Int> {
  var found: List<Int> = [start], next = 0
  while next < found.size {
    for cell in 0..@survey.size {
      if @touch(found[next], cell) and may_step(found[next], cell) { found.push_unique(cell) }
    }

    next += 1
  }

  Set.of(found)
}

fn stand_called(view: View, name: Str) -> Set<Int> {
  Set.of(List.filled_by(view.size, cell => cell).filter(cell => view[cell] == name))
}

fn chosen(view: View, choice: Choice) -> Set<Int> {
  match choice {
    :named(name) => stand_called(view, name)
    :at(cell) => stand_called(view, view[cell])
  }
}

fn Model.deed(self, author: Int, take seen: Set<Int>, view: View, change: Edit) -> Deed {
  var shapes = List<Set<Int>>(), work: Treatment? = none
  match change {
    :split(choice, marked) => {
      stand = chosen(view, choice)
      for start in stand {
        shapes.push_unique(
          @reach(start, (a, b) => stand.has(b) and marked.has(Size(a)) == marked.has(Size(b)))
        )
      }
    }
    :combine(choices) =>
      shapes.push(Set.of(choices.flat_map(choice => chosen(view, choice).keys())))
    :treat(treatment, choice) => {
      shapes.push(chosen(view, choice))
      work = treatment
    }
  }

  Deed { author, seen, shapes, work }
}

// The deeds that a tablet holds, given how many it has from each forester.
fn Model.known(self, tally: [Size]) -> Set<Int> {
  var known = Set<Int>()
  for at, deed in @deeds {
    if @deeds[..at].count(earlier => earlier.author == deed.author) < tally[deed.author] {
      known.add(at)
    }
  }

  known
}

fn Deed.covers(self, cell: Int) -> Bool { @work is none and @shapes.any(shape => shape.has(cell)) }

fn Deed.unites(self, a: Int, b: Int) -> Bool {
  @work is none and @shapes.any(shape => shape.has(a) and shape.has(b))
}

fn Model.has_boundary(self, known: Set<Int>, a: Int, b: Int) -> Bool {
  known.any(split => {
    @deeds[split].covers(a)
      and @deeds[split].covers(b)
      and not @deeds[split].unites(a, b)
      and not known.any(later => @deeds[later].seen.has(split) and @deeds[later].unites(a, b))
  })
}

// Whether the survey or a forester has these cells together, and nobody has redrawn either since.
fn Model.wants_together(self, known: Set<Int>, a: Int, b: Int) -> Bool {
  redrawings = known.filter(at => @deeds[at].covers(a) or @deeds[at].covers(b))
  if redrawings.is_empty() { return @survey[a] == @survey[b] }
  redrawings.any(
    at => @deeds[at].unites(a, b) and not redrawings.any(later => @deeds[later].seen.has(at))
  )
}

fn Model.check_stands(self, known: Set<Int>, view: View) {
  stands = Set.of(view).keys().map(name => stand_called(view, name))
  for stand in stands {
    // It's connected, by links that somebody asked for. Two stands with one name would fail here.
    expect @reach(stand.keys()[0], (a, b) => stand.has(b) and @wants_together(known, a, b)) == stand
    expect not stand.any(a => stand.any(b => a < b and @has_boundary(known, a, b)))

    // Only a boundary may stop it from joining a neighbor that somebody wanted it to.
    for other in stands {
      if other != stand
          and stand.any(a => other.any(b => @touch(a, b) and @wants_together(known, a, b))) {
        expect stand.any(a => other.any(b => @has_boundary(known, a, b)))
      }
    }
  }
}

fn Model.check_records(self, known: Set<Int>, edit crew: Crew, id: Size) {
  atlas = crew.atlas(id)
  ground = Ground.of(atlas.layers.history, @survey.size)
  for cell in @cells() {
    jobs = known.filter(at => @deeds[at].work is not none and @deeds[at].shapes[0].has(cell))
    expect ground.work_on[cell].size == jobs.size
    for treatment in Treatment.all {
      expect ground.has_had(Size(cell), [treatment]) == jobs.any(at => @deeds[at].work == treatment)
    }
  }

  for cells in atlas.stands.cells {
    var shares = List<Int>()
    for at in known {
      if @deeds[at].work is not none { continue }
      for shape in @deeds[at].shapes { shares.push(cells.count(cell => shape.has(cell))) }
    }

    for letter in Set.of(@survey.bytes) {
      shares.push(cells.count(cell => @survey[cell] == letter))
    }

    expect ancestry(crew.estate, atlas, cells).map(share => Int(share.cells)).sorted()
      == shares.filter(share => share > 0).sorted()
  }
}

// The forester gets the shapes that they drew, and every other stand keeps its ground and its name.
fn check_own_edit(deed: Deed, before: View, after: View) {
  for cell, name in after {
    if deed.covers(cell) {
      expect deed.shapes.has(stand_called(after, name))
    } else {
      expect name == before[cell]
    }
  }
}

fn view_of(edit crew: Crew, id: Size) -> View {
  atlas = crew.atlas(id)
  atlas.stands.owner.map(stand => atlas.names[stand])
}

fn play_season(survey: Str, seed: Int, steps: Int) {
  var crew = Crew(Frozen.of(estate_of(["ann", "bo", "cy", "dee"], survey)), seed)
  crew.faults = Faults { loss: 30, delay: 40, repeat: 20, crash: 15 }
  var model = Model { width: crew.estate.grid().width, survey: survey.replace(" ", "") }
  var rng = random.stream(seed, 1), views = Map<List<Size>, View>()

  for step in 0..=steps {
    id = Size(rng.below(4))
    held = crew.everyone().map(each => crew.log(each).tally())
    if step == steps {
      _ = crew.sync(crew.everyone())
      expect model.known(crew.log(id).tally()).size == model.deeds.size
    } else if rng.chance(0.3) {
      _ = crew.sync(rng.sample(crew.everyone(), Size(rng.between(2, 4))), Size(rng.between(1, 12)))
    } else if rng.chance(0.1) {
      crew.crash(id)
    } else {
      before = view_of(edit crew, id)
      change = random_edit(crew.atlas(id), edit rng)
      deed = model.deed(id, model.known(held[id]), before, change)
      var happened = true
      if rng.chance(0.2) {
        happened = crew.crash_during(id, change)
      } else {
        _ = crew.make(id, change)
      }

      if happened {
        check_own_edit(deed, before, view_of(edit crew, id))
        model.deeds.push(deed)
      }
    }

    for tablet in crew.everyone() {
      // Nothing is forgotten or made up, and the same entries always give the same map.
      tally = crew.log(tablet).tally()
      expect every author, count in held[tablet] { tally[author] >= count }
      expect tally[tablet] == model.deeds.count(deed => deed.author == tablet)

      view = view_of(edit crew, tablet)
      if views.get(tally) is some(earlier) {
        expect view == earlier
      } else {
        model.check_stands(model.known(tally), view)
        model.check_records(model.known(tally), edit crew, tablet)
        views[tally] = view
      }
    }
  }
}

test "the rules hold all season" {
  set_time_limit(120s)
  play_season(
    each("A", "AABBCC", "AAAA AAAA AAAA", "AABB AABB CCCD CEED", "AAAAA ABBCA AAAAA"),
    each(0..40),
    50,
  )
}

test "the rules hold all through a long season" {
  set_time_limit(120s)
  play_season("AAABBB AAABBB CCCCDD CCCCDD", each(0..3), 300)
}
