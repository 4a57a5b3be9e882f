// The simulation: a crew's tablets, and the unreliable radio between them. A seed decides every
// fault.
import random
import ./atlas { Atlas }
import ./edits { Edit, Mistake }
import ./estate { Estate }
import ./journal { Flash, PowerCut, Tear }
import ./log { Entry, Log, TabletId }
import ./tablet { Message, Tablet }

// At 100, a sync could never finish.
pub type Percent = Int where 0 <= it <= 99

// The chance of each fault, for each message.
pub data Faults {
  loss: Percent = 0,    // it never arrives
  delay: Percent = 0,   // it waits another tick, so later ones may overtake it
  repeat: Percent = 0,  // it arrives again later
  crash: Percent = 0,   // its receiver loses power while handling it
}

// What happened during one sync.
pub data Traffic {
  ticks: Size = 0,
  sent: Size = 0,
  lost: Size = 0,
  repeated: Size = 0,
  crashes: Size = 0,
}

type Device { tablet: Tablet, flash: Flash }
  // A tablet never holds an entry that a crash could take away.
  claim @tablet.is_saved_on(@flash)

type Packet { from: TabletId, to: TabletId, message: Message }

pub type Crew {
  pub readonly estate: Frozen<Estate>,
  pub faults: Faults = Faults {},
  devices: List<Device>,
  in_flight: List<Packet> = [],
  rng: random.Rng,
}
  claim every id, device in @devices {
    device.tablet.id == id and identical(device.tablet.estate, @estate)
  }

pub fn Crew.new(take estate: Frozen<Estate>, seed: Int) -> Crew {
  devices = List.filled_by(estate.tablets.size, id => {
    var flash = Flash()
    tablet = Tablet.start(id, estate, edit flash)
    Device { tablet, flash }
  })

  Crew { estate, devices, rng: random.new(seed) }
}

pub fn Crew.everyone(self) -> List<TabletId> { List.filled_by(@devices.size, id => Size(id)) }
pub fn Crew.log(self, id: TabletId) -> read Log { @devices[id].tablet.log }

// Every tablet still holds all that it held.
spec fn Crew.lost_nothing_since(self, earlier: Crew) -> Bool {
  @devices.size == earlier.devices.size and every id, device in earlier.devices {
    @devices[id].tablet.log.holds_all_of(device.tablet.log)
  }
}

pub fn Crew.atlas(edit self, id: TabletId) -> Frozen<Atlas> {
  claim identical(result, Atlas.of(@estate, @log(id)))

  @devices[id].tablet.atlas()
}

pub fn Crew.make(edit self, id: TabletId, change: Edit) -> Frozen<Entry> {
  claim @lost_nothing_since(old self)
  claim if succeeds { @log(id).holds(result) }

  edit device = @devices[id]
  device.tablet.make(change, edit device.flash) catch PowerCut {} {
    panic("no power cut was arranged")
  }
}

// Throws away the tablet's memory, and starts it again from its flash.
pub fn Crew.crash(edit self, id: TabletId) {
  claim @lost_nothing_since(old self)

  edit device = @devices[id]
  device.tablet = Tablet.start(id, @estate, edit device.flash)
}

// Cuts the power as the tablet saves an edit, and returns whether the edit survived.
pub fn Crew.crash_during(edit self, id: TabletId, change: Edit) -> Bool {
  claim @lost_nothing_since(old self)

  made_before = @log(id).tally()[id]
  @arrange_power_cut(id)
  edit device = @devices[id]
  _ = device.tablet.make(change, edit device.flash) catch failure {
    @crash(id)
    if failure is Mistake(mistake) { fail mistake }
    return @log(id).tally()[id] > made_before
  }

  panic("a power cut stops the save")
}

pub fn Crew.agree(self, group: [TabletId]) -> Bool {
  group.all(id => @log(id).tally() == @log(group[0]).tally())
}

// Brings these tablets into range of each other, until they agree or the ticks run out. Messages
// that are still in flight then turn up when their sender and receiver next meet.
pub fn Crew.sync(edit self, group: [TabletId], max_ticks: Size? = none) -> Traffic {
  claim @lost_nothing_since(old self)
  claim result.ticks == max_ticks or every a in group {
    every b in group { @log(a).tally() == @log(b).tally() }
  }

  var traffic = Traffic {}
  while not @agree(group) and traffic.ticks != max_ticks {
    for at, from in group {
      to = group[(at + 1 + @rng.below(group.size - 1)) % group.size]
      @send(Packet { from, to, message: @devices[from].tablet.question() }, edit traffic)
    }

    @deliver(group, edit traffic)
    traffic.ticks += 1
  }

  traffic
}

fn Crew.send(edit self, take packet: Packet, edit traffic: Traffic) {
  traffic.sent += 1
  if @happens(@faults.loss) { traffic.lost += 1 } else { @in_flight.push(packet) }
}

fn Crew.deliver(edit self, group: [TabletId], edit traffic: Traffic) {
  claim @lost_nothing_since(old self)

  var packets = replace(edit @in_flight, [])
  @rng.shuffle(edit packets)
  for packet in take packets {
    if not group.has(packet.from) or not group.has(packet.to) or @happens(@faults.delay) {
      @in_flight.push(packet)
      continue
    }

    @arrive(packet, edit traffic)
    if @happens(@faults.repeat) {
      traffic.repeated += 1
      @in_flight.push(packet)
    }
  }
}

fn Crew.arrive(edit self, packet: Packet, edit traffic: Traffic) {
  claim @lost_nothing_since(old self)

  will_crash = @happens(@faults.crash)
  if will_crash { @arrange_power_cut(packet.to) }

  edit device = @devices[packet.to]
  reply = device.tablet.receive(packet.message, edit device.flash) catch PowerCut {} { none }
  if will_crash {
    traffic.crashes += 1
    @crash(packet.to)
  } else if reply is some(message) {
    @send(Packet { from: packet.to, to: packet.from, message }, edit traffic)
  }
}

// One time in four, the power fails just after the last byte, so the entry is saved but the tablet
// never learns that it was.
fn Crew.arrange_power_cut(edit self, id: TabletId) {
  unwritten = if @rng.below(4) == 0 { 0 } else { @rng.below(1 << 32) }
  @devices[id].flash.fail_next_write(Tear { unwritten, leaves_zeros: @rng.chance(0.5) })
}

fn Crew.happens(edit self, chance: Percent) -> Bool { @rng.below(100) < chance }
