import ./journal { PowerCut, Tear }
import ./sketches { estate_of, marks, planting }

type Device { tablet: Tablet, flash: Flash }

fn Device.new(id: TabletId) -> Device {
  var flash = Flash()
  tablet = Tablet.start(id, Frozen.of(estate_of(["ann", "bo"], "AAB")), edit flash)
  Device { tablet, flash }
}

fn Device.make(edit self, change: Edit) { _ = @tablet.make(change, edit @flash) }
fn Device.hear(edit self, message: Message) -> Message? { @tablet.receive(message, edit @flash) }

fn Device.restart(edit self) {
  @tablet = Tablet.start(@tablet.id, @tablet.estate, edit @flash)
}

fn Device.answer_for(edit self, asker: Device) -> Message {
  @hear(asker.tablet.question()) else panic("the test left nothing to send")
}

test "answers can be repeated or early, and what they bring survives a crash" {
  var ann = Device(0), bo = Device(1)
  ann.make(:split(:named("A"), marks([0])))
  first = ann.answer_for(bo)
  ann.make(:combine([:named("ann1b"), :named("B")]))
  second = ann.hear(:question([1, 0])) else panic("ann2 is new")

  expect bo.hear(second) is none and bo.tablet.atlas().spellings == ["A", "B"]
  for message in [first, first, second, first] { _ = bo.hear(message) }
  expect bo.tablet.atlas().spellings == ["ann1a", "ann2"]

  bo.restart()
  expect bo.tablet.log == ann.tablet.log
  expect ann.hear(bo.tablet.question()) is none
}

test "an edit that wasn't saved is never sent" {
  var ann = Device(0)
  ann.flash.fail_next_write(Tear { unwritten: 5, leaves_zeros: false })
  expect ann.make(:split(:named("A"), marks([0]))) fails PowerCut {}
  expect ann.hear(:question([0, 0])) is none

  ann.restart()
  expect ann.tablet.atlas().spellings == ["A", "B"]
}

test "a long backlog comes in several answers" {
  var ann = Device(0), bo = Device(1)
  for _ in 0..20 { ann.make(planting("A")) }
  for expected in [8, 16, 20] {
    _ = bo.hear(ann.answer_for(bo))
    expect bo.tablet.log.tally() == [expected, 0]
  }
}
