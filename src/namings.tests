import random
import ./crew { Crew }
import ./edits { Mistake }
import ./play { perform }
import ./script { parse }

// The names on ann's map after these steps, which are separated by semicolons.
fn names_after(steps: Str) -> Text {
  script = parse("tablets ann bo cy\nrow A A B C\nrow A A B C\n" + steps.replace(";", "\n"))
  var crew = Crew(Frozen.of(script.estate), 1), rng = random.new(1)
  for (_, step) in script.steps {
    perform(edit crew, step, edit rng, _ => {})
  }

  crew.atlas(0).spellings.join(" ")
}

test "a stand goes by the last name that it was given" {
  expect names_after("ann: name A Oak") == "Oak B C"
  expect names_after("ann: name A Oak; ann: name Oak Elm") == "Elm B C"
  expect names_after("ann: name A Oak; ann: name Oak Oak") == "Oak B C"
  expect names_after("ann: name A Oak; ann: name Oak A") == "A B C"
  expect names_after("ann: name A Oak; bo: name A Elm; sync") == "Elm B C"
  expect names_after("ann: name A Oak; ann: plant A") fails Mistake.unknown_stand("A")
}

test "neither a part of the ground nor more than all of it has its name" {
  expect names_after("ann: name A Oak; ann: split Oak a1") == "ann2a ann2b B C"
  expect names_after("ann: name A Oak; ann: combine Oak B") == "ann2 C"
}

test "ground of the same size, with the same first cell, doesn't have the name" {
  expect names_after(
    "ann: split A a1:a2; ann: name ann1a Oak; ann: combine Oak ann1b; ann: split ann3 a1:b1"
  ) == "ann4a B C ann4b"
}

test "a naming only ends when someone who had seen it draws the same ground" {
  redraw = "bo: combine @a1 B; bo: split bo1 c1:c2"
  expect names_after("ann: name A Oak; sync; {redraw}; sync") == "bo2a bo2b C"
  expect names_after("ann: name A Oak; {redraw}; sync") == "Oak bo2b C"

  // Bo never saw cy's naming, which is earlier in the history than ann's.
  expect names_after("cy: name A Elm; ann: plant C; ann: name A Oak; sync ann bo; {redraw}; sync")
    == "Elm bo2b C"
}

test "ground that comes back without being drawn afresh still has its name" {
  expect names_after(
    "ann: name B Oak; ann: combine Oak C; bo: combine B C; bo: split bo1 c1:c2; sync"
  ) == "A Oak bo2b"
}

test "the same ground is recognized, in whatever order it was put together" {
  expect names_after(
    "ann: combine C B A; ann: name ann1 Oak; bo: combine A B; cy: combine C B; sync"
  ) == "Oak"
}

test "a name that another stand has is refused" {
  expect names_after("ann: name A B") fails Mistake.name_taken("B")
  expect names_after("ann: name A Oak; ann: name B Oak") fails Mistake.name_taken("Oak")
  expect names_after("bo: name A Oak; sync; ann: crash during name B Oak") fails Mistake.name_taken(
    "Oak"
  )
}

test "a name that no stand has now can be given again" {
  expect names_after("ann: split A a1; ann: name ann1b A") == "ann1a A B C"
  expect names_after("ann: name A Oak; ann: split Oak a1; ann: name ann2a Oak") == "Oak ann2b B C"
  expect names_after("ann: name A Oak; ann: name B A; ann: name Oak B") == "B A C"
}

test "stands that were given one name apart all add their first cells" {
  apart = "ann: name A Oak; bo: name C Oak; cy: name B Oak; sync"
  expect names_after(apart) == "Oak@a1 Oak@c1 Oak@d1"
  expect names_after("{apart}; ann: name Oak@d1 Elm") == "Oak@a1 Oak@c1 Elm"
}

test "no edit can choose one of them by the bare name" {
  edit_line = each(
    "plant Oak",
    "thin Oak a1",
    "split Oak a1",
    "combine @d1 Oak",
    "name Oak Elm",
    "crash during plant Oak",
  )
  expect names_after(
    "ann: name A Oak; bo: name B Oak; cy: name C Oakwood; sync; ann: {edit_line}"
  ) fails Mistake.shared_name("Oak", ["Oak@a1", "Oak@c1"])
}

test "a name that's made of entries' names is still unknown without its @" {
  crossed = "ann: combine A B; bo: combine B C; sync"
  expect names_after(crossed) == "ann1+bo1@a1"
  expect names_after("{crossed}; ann: plant ann1+bo1") fails Mistake.unknown_stand("ann1+bo1")
}

test "a name that was given twice is no trouble if only one stand ends up with it" {
  expect names_after("ann: name A Oak; bo: name B Oak; bo: name Oak Elm; sync") == "Oak Elm C"
  expect names_after("ann: name A Oak; bo: name B Oak; cy: split B c1; sync") == "Oak cy1a C cy1b"
}

// Ann has no B left, and uses its name. But bo and cy each draw one side of B, so it comes back.
const b_comes_back = "ann: combine B C; ann: name A B; bo: combine A B C; bo: split bo1 a1:b2;"
  + " cy: combine A B C; cy: split cy1 d1:d2; sync"

test "a surveyed stand that comes back keeps its name" {
  expect names_after(b_comes_back) == "B@a1 B cy2b"
  expect names_after("{b_comes_back}; ann: combine B cy2b") == "B ann3"
  expect names_after("{b_comes_back}; ann: name B B") fails Mistake.name_taken("B")
}

test "the @ goes as soon as the last other stand is renamed, split or combined" {
  both = "ann: name A Oak; bo: name B Oak; sync"
  expect names_after("{both}; ann: name Oak@c1 Elm") == "Oak Elm C"
  expect names_after("{both}; ann: split Oak@c1 c1") == "Oak ann2a C ann2b"
  expect names_after("{both}; bo: combine C Oak@c1; sync") == "Oak bo2"
  expect names_after("{both}; ann: combine Oak@a1 Oak@c1") == "ann2 C"
  expect names_after("{b_comes_back}; ann: name B Elm") == "B Elm cy2b"
  expect names_after("{both}; ann: name Oak@c1 Elm; ann: plant Oak@a1") fails Mistake.unknown_stand(
    "Oak@a1"
  )
}

test "it stays away, whether later edits are made together or apart" {
  freed = "ann: name A Oak; bo: name B Oak; sync; ann: name Oak@c1 Elm"
  expect names_after("{freed}; ann: split C d1; sync; bo: plant Elm; sync") == "Oak Elm ann3a ann3b"
  expect names_after("{freed}; bo: plant C; sync") == "Oak Elm C"
}

test "a name that stands share can't be given to any stand, until only one has it" {
  both = "ann: name A Oak; bo: name B Oak; sync"
  stand = each("Oak@a1", "Oak@c1", "C")
  expect names_after("{both}; ann: name {stand} Oak") fails Mistake.name_taken("Oak")
  expect names_after("{both}; ann: name Oak@c1 Elm; ann: name Oak Oak") == "Oak Elm C"
}

test "a name that was used while its ground wasn't a stand comes back with the ground" {
  expect names_after(
    "bo: split A a1; sync bo cy; ann: name A Oak; sync ann bo; ann: name B Oak; ann: name Oak Elm;"
      + " cy: combine bo1a bo1b; sync"
  ) == "Oak Elm C"
}

test "settling a clash gives the name back, whatever else the sync brings" {
  settled = "ann: name A Oak; bo: name B Oak; sync; bo: name @c1 Elm"
  expect names_after("{settled}; sync; ann: plant Oak") == "Oak Elm C"
  expect names_after("{settled}; cy: thin C; sync; ann: plant Oak") == "Oak Elm C"
}
